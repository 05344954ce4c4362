// Reads the waypoints of a route.
import ./coverage { Position }
import ./sheet { BadInput, Sheet }
import ./sphere { Leg }

// There's a leg to each waypoint. The first has no length, so that even one waypoint is a route.
pub data Route { origin: Position, legs: List<Leg> }

pub fn Route.through(waypoints: [Position]) -> Route {
  origin = waypoints.first() else fail BadInput { problem: "there are no waypoints" }
  var legs = List<Leg>()
  for at, waypoint in waypoints {
    leg = Leg.between(waypoints[max(at - 1, 0)], waypoint)
      else fail BadInput { problem: "waypoints {at} and {at + 1} are opposite, so add one between" }
    legs.push(leg)
  }

  Route { origin, legs }
}

pub fn Route.parse(file: [u8]) -> Route {
  var sheet = Sheet(["lat", "lon"]), waypoints = List<Position>()
  for line in file.split('\n') {
    if sheet.add_line(line) { waypoints.push(sheet.position(0)) }
  }

  Route.through(waypoints)
}
