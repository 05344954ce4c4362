// Reads the waypoints of a route or a track.
import ./coverage { Minute, Position }
import ./sheet { BadInput, Sheet }
import ./sphere { Leg }

// There's a leg to each waypoint. The first has no length, so that even one waypoint is a route.
pub data Route { origin: Position, legs: List<Leg> }

pub fn Route.through(waypoints: [Position]) -> Route {
  origin = waypoints.first() else fail BadInput { problem: "there are no waypoints" }
  var legs = List<Leg>()
  for at, waypoint in waypoints {
    leg = Leg.between(waypoints[max(at - 1, 0)], waypoint)
      else fail BadInput { problem: "waypoints {at} and {at + 1} are opposite, so add one between" }
    legs.push(leg)
  }

  Route { origin, legs }
}

pub fn Route.parse(file: [u8]) -> Route { Waypoints.parse(file, :ignored).route }

// What to make of a file's `time` column.
pub type TimeColumn = ignored | optional | required

// `times` has one for each waypoint, or is empty if no `time` column was read.
pub data Waypoints { route: Route, times: List<Minute> }

pub fn Waypoints.parse(file: [u8], time_column: TimeColumn) -> Waypoints {
  var sheet = match time_column {
    :ignored => Sheet(["lat", "lon"])
    :optional => Sheet(["lat", "lon"], optional_name: "time")
    :required => Sheet(["lat", "lon", "time"])
  }

  var positions = List<Position>(), times = List<Minute>()
  for line in file.split('\n') {
    if not sheet.add_line(line) { continue }
    if sheet.has_column(2) {
      time = sheet.minute(2)
      if times.last() is some(previous) and time <= previous {
        fail sheet.mistake("each time must be later than the one before")
      }

      times.push(time)
    }

    positions.push(sheet.position(0))
  }

  Waypoints { route: Route.through(positions), times }
}
