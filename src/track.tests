import ./chart { WeatherBox }
import ./coverage { Axis, Coverage, Extent, Span, degree }
import ./weather { unknown }

// Hours 10 to 20 on the equator, from 0°E to 3°E. It's calm, but for a storm from 1°E to 1.1°E.
fn narrow_storm() -> Chart {
  coverage = Coverage {
    hours: Axis { start: 10, step: 10, cells: 1 },
    latitudes: Axis { start: -degree, step: 2 * degree, cells: 1 },
    longitudes: Axis { start: 0, step: degree / 10, cells: 30 },
  }

  boxes = [(0, 10, u8(1)), (10, 11, u8(30)), (11, 30, u8(1))].map(
    ((low, high, wind)) => WeatherBox {
      extent: Extent { ..coverage.extent(), columns: Span { low, high } },
      weather: Weather { wind, wave: 1, from: 0 },
    }
  )
  Chart { coverage, boxes }
}

// Returns the minute and the wind level of each reading, with regular ones every six hours.
fn winds_along(track: Track) -> List<(Int, u8)> {
  var winds = List<(Int, u8)>()
  track.each_reading(
    narrow_storm(),
    360,
    reading => winds.push((reading.minute, reading.weather.wind)),
  )
  winds
}

test "a storm between two regular readings is reported" {
  track = Track.at_speed(Route.parse("lat,lon\n0,0\n0,2"), 600, 15.0)
  expect winds_along(track) == [(600, 1), (840, 30), (864, 1), (960, 1), (1080, 1)]
}

test "a track that sails out of the coverage becomes unknown" {
  track = Track.at_speed(Route.parse("lat,lon\n0,2\n2,2"), 600, 15.0)
  expect winds_along(track) == [(600, 1), (841, unknown), (960, unknown), (1080, unknown)]
}

test "a ship at anchor knows the weather only during the chart's period" {
  track = Track.parse("time,lat,lon\n1970-01-01T08:00Z,0,2\n1970-01-01T22:00Z,0,2")
  expect winds_along(track)
    == [(480, unknown), (600, 1), (840, 1), (1200, 1), (1201, unknown), (1320, unknown)]
}

test "each leg of a timed track has its own speed" {
  track =
    Track.parse("time,lat,lon\n1970-01-01T00:00Z,0,0\n1970-01-01T04:00Z,0,1\n1970-01-01T14:00Z,1,1")
  expect track.position_at(120) == Position { latitude: 0, longitude: degree / 2 }
  expect track.position_at(540) == Position { latitude: degree / 2, longitude: degree }
}

test "one waypoint gives one reading" {
  expect winds_along(Track.parse("time,lat,lon\n1970-01-01T12:00Z,0,1.05")) == [(720, 30)]
}

test "time can't run backward, or past the calendar" {
  expect Track.parse("time,lat,lon\n1970-01-01T08:00Z,0,2\n1970-01-01T08:00Z,0,3") fails BadInput {
    problem: "line 3: each time must be later than the one before",
  }

  expect Track.at_speed(Route.parse("lat,lon\n0,0\n0,2"), 0, 1e-300) fails BadInput { .. }
}
