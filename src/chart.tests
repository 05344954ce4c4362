import ./coverage { Axis, Span, degree, full_circle }

const calm = Weather { wind: 1, wave: 1, from: 0 }
const gale = Weather { wind: 20, wave: 30, from: 12 }

// Hours 100 to 106, from 10°S to 10°N and from 170°E to 170°W, with a gale east of 180°.
fn pacific() -> Chart {
  coverage = Coverage {
    hours: Axis { start: 100, step: 3, cells: 2 },
    latitudes: Axis { start: -10 * degree, step: 10 * degree, cells: 2 },
    longitudes: Axis { start: 170 * degree, step: 10 * degree, cells: 2 },
  }

  west = Extent { ..coverage.extent(), columns: Span { low: 0, high: 1 } }
  east = Extent { ..coverage.extent(), columns: Span { low: 1, high: 2 } }
  boxes: List<WeatherBox> = [
    WeatherBox { extent: west, weather: calm },
    WeatherBox { extent: east, weather: gale },
  ]
  Chart { coverage, boxes }
}

fn look_up(minute: Minute, latitude: Int, longitude: Int) -> Weather {
  pacific().weather_at(minute, Position { latitude, longitude: longitude.floor_mod(full_circle) })
}

test "a chart can cross the date line" {
  expect look_up(6100, 0, 179 * degree) == calm
  expect look_up(6100, 0, -179 * degree) == gale
}

test "the edges are covered" {
  expect look_up(6000, -10 * degree, 170 * degree) == calm
  expect look_up(6360, 10 * degree, -170 * degree) == gale
}

test "a step past any edge is unknown" {
  expect look_up(each(5999, 6361), 0, 175 * degree) == unknown_weather
  expect look_up(6100, each(-10 * degree - 1, 10 * degree + 1), 175 * degree) == unknown_weather
  expect look_up(6100, 0, each(170 * degree - 1, -170 * degree + 1, 0)) == unknown_weather
}
