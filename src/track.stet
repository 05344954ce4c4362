// A proposed track, and the weather along it.
import ./chart { Chart }
import ./coverage { Coverage, Minute, Position }
import ./edges { add_crossings, mark_at }
import ./route { Route }
import ./sheet { BadInput, Sheet }
import ./weather { Weather, unknown_weather }

// `arrivals` has the time at which the ship finishes each leg of the route.
pub type Track { route: Route, arrivals: List<Minute> }

pub fn Track.at_speed(take route: Route, departure: Minute, knots: F64) -> Track {
  var arrivals = List<Minute>(), miles = 0.0
  for leg in route.legs {
    miles += leg.miles
    arrival = (F64(departure) + 60.0 * miles / knots).round().to_int(0, 60 * coverage.last_hour)
      else fail BadInput { problem: "at that speed, the ship arrives after the year 9999" }
    arrivals.push(arrival)
  }

  Track { route, arrivals }
}

// Reads waypoints that each have a time.
pub fn Track.parse(file: [u8]) -> Track {
  var sheet = Sheet(["lat", "lon", "time"])
  var waypoints = List<Position>(), arrivals = List<Minute>()
  for line in file.split('\n') {
    if not sheet.add_line(line) { continue }
    arrival = sheet.minute(2)
    if arrivals.last() is some(previous) and arrival <= previous {
      fail sheet.mistake("each time must be later than the one before")
    }

    waypoints.push(sheet.position(0))
    arrivals.push(arrival)
  }

  Track { route: Route.through(waypoints), arrivals }
}

pub fn Track.departure(self) -> Minute { @arrivals[0] }
pub fn Track.arrival(self) -> Minute { @arrivals[@arrivals.size - 1] }

pub fn Track.position_at(self, minute: Minute) -> Position {
  at = @arrivals.partition_point(arrival => arrival < minute)
  if at == 0 { return @route.origin }
  @route.legs[at].position_after(@miles_along(at, minute))
}

// Returns how much of a leg the ship has sailed by a minute. The leg has to take some time.
fn Track.miles_along(self, at: Size, minute: Int) -> F64 {
  share = F64(minute - @arrivals[at - 1]) / F64(@arrivals[at] - @arrivals[at - 1])
  min(share, 1.0) * @route.legs[at].miles
}

// Returns each place where the ship crosses the edge of a cell, from this minute until `end`.
// That's the next minute, or the same one for just the legs that take no time.
pub fn Track.crossings(self, coverage: Coverage, minute: Minute, end: Int) -> List<Position> {
  var crossings = List<Position>(), position = @position_at(minute)
  for at in max(@arrivals.partition_point(arrival => arrival < minute), 1)..@arrivals.size {
    if @arrivals[at - 1] > minute { break }
    leg = @route.legs[at]

    // Arrivals are rounded to the minute, so a short leg may take no time.
    (first, last) = if @arrivals[at - 1] == @arrivals[at] {
      (0.0, leg.miles)
    } else {
      (@miles_along(at, minute), @miles_along(at, end))
    }

    // At a pole, a leg may begin at another longitude than the last one ended at.
    var from = mark_at(leg, first)
    if not coverage.is_undivided(position, from.position) { crossings.push(from.position) }
    if leg.miles_to_turn() is some(miles) and first < miles < last {
      turn = mark_at(leg, miles)
      add_crossings(edit crossings, coverage, leg, from, turn)
      from = turn
    }

    to = mark_at(leg, last)
    add_crossings(edit crossings, coverage, leg, from, to)
    position = to.position
  }

  crossings
}

pub data Reading { minute: Minute, position: Position, weather: Weather }

pub spec fn is_read_from(reading: Reading, chart: Chart) -> Bool {
  reading.weather == chart.weather_at(reading.minute, reading.position)
}

// Whether the ship gets to a reading's place during the coverage's period. A reading's minute is
// rounded down, so that alone doesn't tell.
pub spec fn is_reached_in_period(reading: Reading, track: Track, coverage: Coverage) -> Bool {
  Reading { minute, position, .. } = reading
  end = 60 * coverage.hours.end()
  60 * coverage.hours.start <= minute <= end
    and (position == track.position_at(minute)
      or track.crossings(coverage, minute, min(minute + 1, end)).has(position))
}

fn look_up(chart: Chart, minute: Minute, position: Position) -> Reading {
  Reading { minute, position, weather: chart.weather_at(minute, position) }
}

// Reports the departure, the arrival, every `interval` minutes between them, and each change in the
// weather. A change is reported at the next whole minute, or if it's over by then, at the place
// where it began. So no storm hides between two readings.
pub fn Track.each_reading(self, chart: Chart, interval: Int, report: fn(Reading)) {
  require interval > 0

  (departure, arrival) = (@departure(), @arrival())
  var reading = look_up(chart, departure, @position_at(departure)), shown: Weather? = none
  while reading.minute < arrival {
    since_regular = (reading.minute - departure) % interval
    if since_regular == 0 or reading.weather != shown { report(reading) }
    next_regular = min(reading.minute - since_regular + interval, arrival)
    minute = chart.next_possible_change(reading.minute, next_regular)
    next = look_up(chart, minute, @position_at(minute))
    var changes = @changes_after(reading, chart)
    if changes.last()?.weather == next.weather { _ = changes.pop() }
    for change in changes { report(change) }
    shown = changes.last()?.weather else reading.weather
    reading = next
  }

  report(reading)
  for change in @changes_after(reading, chart) { report(change) }
}

// Returns the changes in the weather from one whole minute's reading until the next minute.
fn Track.changes_after(self, reading: Reading, chart: Chart) -> List<Reading> {
  claim every change in result { is_read_from(change, chart) }
  claim every change in result {
    change.weather == unknown_weather or is_reached_in_period(change, self, chart.coverage)
  }

  end = if chart.has_ended(reading.minute) { reading.minute } else { reading.minute + 1 }
  var changes = List<Reading>(), weather = reading.weather
  for position in @crossings(chart.coverage, reading.minute, end) {
    entered = look_up(chart, reading.minute, position)
    if entered.weather != weather { changes.push(entered) }
    weather = entered.weather
  }

  changes
}

// Returns all the weather that the ship meets during a minute. That includes the minute's start,
// but its end only if the ship arrives then.
pub fn Track.weather_during(self, chart: Chart, minute: Minute) -> List<Weather> {
  require minute <= @arrival()

  // Nothing is left out, unless it's been counted as unknown.
  claim result.has(chart.weather_at(minute, @position_at(minute)))
  claim result.has(unknown_weather) or has_all_from(minute, result, self, chart)
  claim if minute + 1 == @arrival() { has_all_from(@arrival(), result, self, chart) }

  is_late = chart.has_ended(minute)
  has_arrived = minute == @arrival()
  var met = @weather_passed(chart, minute, if is_late or has_arrived { minute } else { minute + 1 })
  if is_late and not has_arrived { met.push(unknown_weather) }
  if minute + 1 == @arrival() { met.append(@weather_passed(chart, @arrival(), @arrival())) }
  met
}

// Whether a list has the weather where the ship is at a minute, and in each cell that it enters
// before the next.
spec fn has_all_from(minute: Minute, met: [Weather], track: Track, chart: Chart) -> Bool {
  met.has(chart.weather_at(minute, track.position_at(minute)))
    and every place in track.crossings(chart.coverage, minute, min(minute + 1, track.arrival())) {
      met.has(chart.weather_at(minute, place))
    }
}

// Returns this minute's weather in each cell that the ship is in from then until `end`.
fn Track.weather_passed(self, chart: Chart, minute: Minute, end: Int) -> List<Weather> {
  positions = [@position_at(minute)] + @crossings(chart.coverage, minute, end)
  positions.map(position => chart.weather_at(minute, position))
}
