// A proposed track, and the weather along it.
import ./chart { Chart }
import ./coverage { Minute, Position }
import ./route { Route }
import ./sheet { BadInput, Sheet }
import ./weather { Weather }

// `arrivals` has the time at which the ship finishes each leg of the route.
pub type Track { route: Route, arrivals: List<Minute> }

pub fn Track.at_speed(take route: Route, departure: Minute, knots: F64) -> Track {
  var arrivals = List<Minute>(), miles = 0.0
  for leg in route.legs {
    miles += leg.miles
    arrival = (F64(departure) + 60.0 * miles / knots).round().to_int(0, 60 * coverage.last_hour)
      else fail BadInput { problem: "at that speed, the ship arrives after the year 9999" }
    arrivals.push(arrival)
  }

  Track { route, arrivals }
}

// Reads waypoints that each have a time.
pub fn Track.parse(file: [u8]) -> Track {
  var sheet = Sheet(["lat", "lon", "time"])
  var waypoints = List<Position>(), arrivals = List<Minute>()
  for line in file.split('\n') {
    if not sheet.add_line(line) { continue }
    arrival = sheet.minute(2)
    if arrivals.last() is some(previous) and arrival <= previous {
      fail sheet.mistake("each time must be later than the one before")
    }

    waypoints.push(sheet.position(0))
    arrivals.push(arrival)
  }

  Track { route: Route.through(waypoints), arrivals }
}

fn Track.position_at(self, minute: Minute) -> Position {
  at = @arrivals.partition_point(arrival => arrival < minute)
  leg = @route.legs[at]
  if at == 0 { return @route.origin }
  share = F64(minute - @arrivals[at - 1]) / F64(@arrivals[at] - @arrivals[at - 1])
  leg.position_after(share * leg.miles)
}

pub data Reading { minute: Minute, position: Position, weather: Weather }

// Reports the departure, the arrival, every `interval` minutes between them, and each minute at
// which the weather changes. So a reading holds until the next, and no storm hides between two.
pub fn Track.each_reading(self, chart: Chart, interval: Int, report: fn(Reading)) {
  require interval > 0

  departure = @arrivals[0]
  arrival = @arrivals[@arrivals.size - 1]
  var minute: Int = departure, previous: Weather? = none
  loop {
    position = @position_at(minute)
    weather = chart.weather_at(minute, position)
    since_regular = (minute - departure) % interval
    if since_regular == 0 or minute == arrival or weather != previous {
      report(Reading { minute, position, weather })
    }

    if minute == arrival { return }
    previous = weather
    next_regular = min(minute - since_regular + interval, arrival)
    minute = min(next_possible_change(chart, minute) else next_regular, next_regular)
  }
}

// Before and after a chart's period, everything is unknown.
fn next_possible_change(chart: Chart, minute: Minute) -> Int? {
  hours = chart.coverage.hours
  if minute > 60 * hours.end() { none } else { max(minute + 1, 60 * hours.start) }
}
