test "a route has a leg to each waypoint" {
  route = Route.parse("\u{feff}lat,lon\r\n1,0\r\n\r\n2,0\r\n4,0\r\n")
  expect route.origin == Position { latitude: 3600, longitude: 0 }
  expect route.legs.map(leg => leg.miles.round()) == [0.0, 60.0, 120.0]
}

test "a route that's empty or ambiguous is refused" {
  expect Route.parse(each("", "lat,lon\n")) fails BadInput { problem: "there are no waypoints" }
  expect Route.parse("lat,lon\n5,5\n0,0\n0,180") fails BadInput {
    problem: "waypoints 2 and 3 are opposite, so add one between",
  }
}

test "a route's time column is ignored, whatever it holds" {
  expect Route.parse("time,lat,lon,time\n,1,0,soon\n").legs.size == 1
}
