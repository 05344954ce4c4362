// A proposed track, and the weather along it.
import ./chart { Chart }
import ./coverage { Coverage, Minute, Position }
import ./edges { add_crossings, mark_at }
import ./route { Route, Waypoints }
import ./sheet { BadInput }
import ./weather { Weather, unknown_weather }

// `arrivals` has the time at which the ship finishes each leg of the route.
pub type Track { route: Route, arrivals: List<Minute> }

pub fn Track.at_speed(take route: Route, departure: Minute, knots: F64) -> Track {
  var arrivals = List<Minute>(), miles = 0.0
  for leg in route.legs {
    miles += leg.miles
    arrival = (F64(departure) + 60.0 * miles / knots).round().to_int(0, 60 * coverage.last_hour)
      else fail BadInput { problem: "at that speed, the ship arrives after the year 9999" }
    arrivals.push(arrival)
  }

  Track { route, arrivals }
}

// Reads waypoints that each have a time.
pub fn Track.parse(file: [u8]) -> Track {
  Waypoints { route, times } = Waypoints.parse(file, :required)
  Track { route, arrivals: times }
}

// A track as its file gives it. One with no `time` column still needs a departure and a speed.
pub type Proposal = timed(Track) | untimed(Route)

pub fn Proposal.parse(file: [u8]) -> Proposal {
  Waypoints { route, times } = Waypoints.parse(file, :optional)
  if times.is_empty() { :untimed(route) } else { :timed(Track { route, arrivals: times }) }
}

pub fn Track.departure(self) -> Minute { @arrivals[0] }
pub fn Track.arrival(self) -> Minute { @arrivals[@arrivals.size - 1] }

pub fn Track.position_at(self, minute: Minute) -> Position {
  at = @arrivals.partition_point(arrival => arrival < minute)
  if at == 0 { return @route.origin }
  @route.legs[at].position_after(@miles_along(at, minute))
}

// Returns how much of a leg the ship has sailed by a minute. The leg has to take some time.
fn Track.miles_along(self, at: Size, minute: Int) -> F64 {
  share = F64(minute - @arrivals[at - 1]) / F64(@arrivals[at] - @arrivals[at - 1])
  min(share, 1.0) * @route.legs[at].miles
}

// Returns each place where the ship crosses the edge of a cell, from this minute until `end`.
// That's the next minute, or the same one for just the legs that take no time.
pub fn Track.crossings(self, coverage: Coverage, minute: Minute, end: Int) -> List<Position> {
  var crossings = List<Position>(), position = @position_at(minute)
  for at in max(@arrivals.partition_point(arrival => arrival < minute), 1)..@arrivals.size {
    if @arrivals[at - 1] > minute { break }
    leg = @route.legs[at]

    // Arrivals are rounded to the minute, so a short leg may take no time.
    (first, last) = if @arrivals[at - 1] == @arrivals[at] {
      (0.0, leg.miles)
    } else {
      (@miles_along(at, minute), @miles_along(at, end))
    }

    // At a pole, a leg may begin at another longitude than the last one ended at.
    var from = mark_at(leg, first)
    if not coverage.is_undivided(position, from.position) { crossings.push(from.position) }
    if leg.miles_to_turn() is some(miles) and first < miles < last {
      turn = mark_at(leg, miles)
      add_crossings(edit crossings, coverage, leg, from, turn)
      from = turn
    }

    to = mark_at(leg, last)
    add_crossings(edit crossings, coverage, leg, from, to)
    position = to.position
  }

  crossings
}

pub data Reading { minute: Minute, position: Position, weather: Weather }

pub spec fn is_read_from(reading: Reading, chart: Chart) -> Bool {
  reading.weather == chart.weather_at(reading.minute, reading.position)
}

// Whether the ship gets to a reading's place during the coverage's period. A reading's minute is
// rounded down, so that alone doesn't tell.
pub spec fn is_reached_in_period(reading: Reading, track: Track, coverage: Coverage) -> Bool {
  Reading { minute, position, .. } = reading
  end = 60 * coverage.hours.end()
  until = min(minute + 1, min(end, track.arrival()))
  60 * coverage.hours.start <= minute <= end
    and (position == track.position_at(minute)
      or track.crossings(coverage, minute, until).has(position))
}

fn look_up(chart: Chart, minute: Minute, position: Position) -> Reading {
  Reading { minute, position, weather: chart.weather_at(minute, position) }
}

fn Track.reading_at(self, chart: Chart, minute: Minute) -> Reading {
  look_up(chart, minute, @position_at(minute))
}

// Follows the ship through a minute, for both `show` and `compare`, and returns where it enters
// each cell. The minute is cut short to an instant if the ship arrives or the chart has ended.
fn Track.crossings_during(self, chart: Chart, minute: Minute) -> List<Position> {
  require minute <= @arrival()

  end = if minute == @arrival() or chart.has_ended(minute) { minute } else { minute + 1 }
  @crossings(chart.coverage, minute, end)
}

// Reports the departure, the arrival, every `interval` minutes between them, and each change in the
// weather. A change is reported at the next whole minute, or if it's over by then, at the place
// where it began. So no storm hides between two readings.
pub fn Track.each_reading(self, chart: Chart, interval: Int, report: fn(Reading)) {
  require interval > 0

  var reading = @reading_at(chart, @departure())
  report(reading)
  while reading.minute < @arrival() {
    regular = @next_regular_minute(reading.minute, interval)
    next = @reading_at(chart, chart.next_possible_change(reading.minute, regular))

    // A change that lasts until the next reading is left for that one to report.
    var changes = @changes_after(reading, chart)
    if changes.last()?.weather == next.weather { _ = changes.pop() }
    for change in changes { report(change) }

    last_reported = changes.last()?.weather else reading.weather
    if next.minute == regular or next.weather != last_reported { report(next) }
    reading = next
  }

  // The last legs may take no time.
  for change in @changes_after(reading, chart) { report(change) }
}

// Returns the next minute that's a whole number of intervals from the departure, or the arrival.
fn Track.next_regular_minute(self, minute: Minute, interval: Int) -> Minute {
  min(minute + interval - (minute - @departure()) % interval, @arrival())
}

// Returns the changes in the weather from one whole minute's reading until the next minute.
fn Track.changes_after(self, reading: Reading, chart: Chart) -> List<Reading> {
  claim every change in result { is_read_from(change, chart) }
  claim every change in result {
    change.weather == unknown_weather or is_reached_in_period(change, self, chart.coverage)
  }

  var changes = List<Reading>(), weather = reading.weather
  for position in @crossings_during(chart, reading.minute) {
    entered = look_up(chart, reading.minute, position)
    if entered.weather != weather { changes.push(entered) }
    weather = entered.weather
  }

  changes
}

// Returns all the weather that the ship meets during a minute. That includes the minute's start,
// but its end only if the ship arrives then.
pub fn Track.weather_during(self, chart: Chart, minute: Minute) -> List<Weather> {
  require minute <= @arrival()

  // Nothing is left out, unless it's been counted as unknown.
  claim result.has(chart.weather_at(minute, @position_at(minute)))
  claim result.has(unknown_weather) or has_all_from(minute, result, self, chart)
  claim if minute + 1 == @arrival() { has_all_from(@arrival(), result, self, chart) }

  var met = @weather_passed(chart, minute)
  if chart.has_ended(minute) and minute < @arrival() { met.push(unknown_weather) }
  if minute + 1 == @arrival() { met.append(@weather_passed(chart, @arrival())) }
  met
}

// Whether a list has the weather where the ship is at a minute, and in each cell that it enters
// before the next.
spec fn has_all_from(minute: Minute, met: [Weather], track: Track, chart: Chart) -> Bool {
  met.has(chart.weather_at(minute, track.position_at(minute)))
    and every place in track.crossings(chart.coverage, minute, min(minute + 1, track.arrival())) {
      met.has(chart.weather_at(minute, place))
    }
}

// Returns the weather where the ship is at a minute, and in each cell that it then enters.
fn Track.weather_passed(self, chart: Chart, minute: Minute) -> List<Weather> {
  positions = [@position_at(minute)] + @crossings_during(chart, minute)
  positions.map(position => chart.weather_at(minute, position))
}
