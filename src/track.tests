import random
import ./chart { WeatherBox }
import ./coverage { Axis, Extent, Span, degree, full_circle }
import ./sphere { miles_between, point_of }
import ./weather { unknown }

// Hours 10 to 20 on the equator, from 0°E to 3°E. It's calm, but for a storm from 1°E to 1.1°E.
fn narrow_storm() -> Chart {
  coverage = Coverage {
    hours: Axis { start: 10, step: 10, cells: 1 },
    latitudes: Axis { start: -degree, step: 2 * degree, cells: 1 },
    longitudes: Axis { start: 0, step: degree / 10, cells: 30 },
  }

  boxes = [(0, 10, u8(1)), (10, 11, u8(30)), (11, 30, u8(1))].map(
    ((low, high, wind)) => WeatherBox {
      extent: Extent { ..coverage.extent(), columns: Span { low, high } },
      weather: Weather { wind, wave: 1, from: 0 },
    }
  )
  Chart { coverage, boxes }
}

// Returns the minute and the wind level of each reading, with regular ones every six hours.
fn winds_along(track: Track) -> List<(Int, u8)> {
  var winds = List<(Int, u8)>()
  track.each_reading(
    narrow_storm(),
    360,
    reading => winds.push((reading.minute, reading.weather.wind)),
  )
  winds
}

test "a storm between two regular readings is reported" {
  track = Track.at_speed(Route.parse("lat,lon\n0,0\n0,2"), 600, 15.0)
  expect winds_along(track) == [(600, 1), (840, 30), (864, 1), (960, 1), (1080, 1)]
}

test "a track that sails out of the coverage becomes unknown" {
  track = Track.at_speed(Route.parse("lat,lon\n0,2\n2,2"), 600, 15.0)
  expect winds_along(track) == [(600, 1), (841, unknown), (960, unknown), (1080, unknown)]
}

test "a ship at anchor knows the weather only during the chart's period" {
  track = Track.parse("time,lat,lon\n1970-01-01T08:00Z,0,2\n1970-01-01T22:00Z,0,2")
  expect winds_along(track)
    == [(480, unknown), (600, 1), (840, 1), (1200, 1), (1201, unknown), (1320, unknown)]
}

test "the period's last instant is covered, but not a storm that's entered just after it" {
  track = Track.parse("time,lat,lon\n1970-01-01T20:00Z,0,0.99\n1970-01-01T20:01Z,0,1.01")
  expect winds_along(track) == [(1200, 1), (1201, unknown)]
}

test "each leg of a timed track has its own speed" {
  track =
    Track.parse("time,lat,lon\n1970-01-01T00:00Z,0,0\n1970-01-01T04:00Z,0,1\n1970-01-01T14:00Z,1,1")
  expect track.position_at(120) == Position { latitude: 0, longitude: degree / 2 }
  expect track.position_at(540) == Position { latitude: degree / 2, longitude: degree }
}

test "one waypoint gives one reading" {
  expect winds_along(Track.parse("time,lat,lon\n1970-01-01T12:00Z,0,1.05")) == [(720, 30)]
}

test "time can't run backward, or past the calendar" {
  expect Track.parse("time,lat,lon\n1970-01-01T08:00Z,0,2\n1970-01-01T08:00Z,0,3") fails BadInput {
    problem: "line 3: each time must be later than the one before",
  }

  expect Track.at_speed(Route.parse("lat,lon\n0,0\n0,2"), 0, 1e-300) fails BadInput { .. }
}

test "a track is timed just if it has a time column, which it can't have twice" {
  expect Proposal.parse("eta,lat,lon\n1970-01-01T08:00Z,0,2") is :untimed(_)
  expect Proposal.parse("lat,lon, time\n0,2,1970-01-01T08:00Z") is :timed(track)
    and track.arrivals == [480]
  expect Proposal.parse("time,lat,lon,time\n1970-01-01T08:00Z,0,2,") fails BadInput {
    problem: "there are several columns named time",
  }
}

test "a storm that's crossed between two minutes is reported, in either direction" {
  (from, to) = each(("0.5", "1.5"), ("1.5", "0.5"))
  track = Track.parse("time,lat,lon\n1970-01-01T12:00Z,0,{from}\n1970-01-01T12:01Z,0,{to}")
  expect winds_along(track) == [(720, 1), (720, 30), (721, 1)]
}

test "a whole coverage that's crossed between two minutes is reported" {
  track = Track.parse("time,lat,lon\n1970-01-01T12:00Z,0,-1\n1970-01-01T12:01Z,0,4")
  expect winds_along(track) == [(720, unknown), (720, 1), (720, 30), (720, 1), (721, unknown)]
}

test "a leg that bends out of the coverage and back within a minute is unknown meanwhile" {
  var wide = narrow_storm(), winds = List<u8>()
  wide.coverage.longitudes.step = 20 * degree
  wide.coverage.longitudes.cells = 1
  bent = Track.parse("time,lat,lon\n1970-01-01T12:00Z,0.99,1\n1970-01-01T12:01Z,0.99,19")
  bent.each_reading(wide, 360, reading => winds.push(reading.weather.wind))
  expect winds == [1, unknown, 1]
}

test "a leg that's too short to take a minute is still followed" {
  there = Track.at_speed(Route.parse("lat,lon\n0,0.9995\n0,1.0005"), 600, 15.0)
  expect winds_along(there) == [(600, 1), (600, 30)]
  and_back = Track.at_speed(Route.parse("lat,lon\n0,0.9995\n0,1.0005\n0,0.9995\n0,0.9"), 600, 15.0)
  expect winds_along(and_back) == [(600, 1), (600, 30), (601, 1), (624, 1)]
}

// Hours 10 to 12, in 4 by 4 cells of a degree. Each cell has a box and a wind of its own.
fn checkerboard(south: Int, west: Int) -> Chart {
  coverage = Coverage {
    hours: Axis { start: 10, step: 1, cells: 2 },
    latitudes: Axis { start: south * degree, step: degree, cells: 4 },
    longitudes: Axis { start: west * degree, step: degree, cells: 4 },
  }

  boxes = List.filled_by(32, at => WeatherBox {
    extent: Extent {
      times: one_cell(at / 16),
      rows: one_cell(at / 4 % 4),
      columns: one_cell(at % 4),
    },
    weather: Weather { wind: u8(at), wave: 1, from: 0 },
  })

  Chart { coverage, boxes }
}

fn one_cell(index: Int) -> Span { Span { low: index, high: index + 1 } }

// Sails a random, fast track in and around a checkerboard, and looks at the weather every second.
fn expect_every_look_reported(seed: Int, departures: [Minute; 2] = [595, 655]) {
  var rng = random.new(seed)
  (south, west) = [(-2, 358), (60, 178), (-70, 20), (86, 0)][rng.below(4)]
  chart = checkerboard(south, west)
  var waypoints = List<Position>(), arrivals: List<Minute> = [departures[rng.below(2)]]
  for at in 0..5 {
    latitude = min((south - 1) * degree + rng.below(6 * degree), 90 * degree)
    longitude = ((west - 1) * degree + rng.below(6 * degree)).floor_mod(full_circle)
    waypoints.push(Position { latitude, longitude })
    if at > 0 { arrivals.push(arrivals[at - 1] + 1 + rng.below(5)) }
  }

  track = Track { route: Route.through(waypoints), arrivals }
  var readings = List<Reading>()
  track.each_reading(chart, 360, reading => readings.push(reading))

  var looks = List<Reading>(), reached = 0
  for at in 1..5 {
    leg = track.route.legs[at]
    seconds = 60 * (arrivals[at] - arrivals[at - 1])
    for second in 0..seconds {
      minute = arrivals[at - 1] + second / 60
      position = leg.position_after(leg.miles * F64(second) / F64(seconds))
      is_in_period = 10 * 3600 <= 60 * arrivals[at - 1] + second <= 12 * 3600
      weather = if is_in_period { chart.weather_at(minute, position) } else { unknown_weather }
      looks.push(Reading { minute, position, weather })
    }
  }

  // Each look's weather is reported in its turn, and no more than a minute late.
  for look in looks {
    while readings.get(reached) is some(reading) and reading.weather != look.weather {
      reached += 1
    }

    expect readings.get(reached) is some(reading) and reading.minute <= look.minute + 1
  }

  for look in looks {
    expect track.weather_during(chart, look.minute).has(look.weather)
  }

  // The ship runs up to 9 miles between two looks.
  for reading in readings[..readings.size - 1] {
    expect looks.any(
      look => look.minute == reading.minute
        and miles_between(point_of(look.position), point_of(reading.position)) < 9.0
    )
  }

  // Of the minute that starts as the period ends, only the first instant is covered. Places are
  // compared by distance, since a pole has every longitude.
  for reading in readings {
    expect reading.weather == unknown_weather
      or 600 <= reading.minute < 720
      or (reading.minute == 720
        and miles_between(point_of(reading.position), point_of(track.position_at(720))) < 1e-9)
  }
}

test "the readings have all the weather that a look every second finds" (seed: u32) {
  expect_every_look_reported(seed)
}

test "so do those of a track that has two waypoints at the pole" { expect_every_look_reported(260) }

test "a track that outlasts the period has all the weather until its end, and none after" (
  seed: u32,
) {
  expect_every_look_reported(seed, [715, 720])
}

test "so does one that's at the pole as the period ends" {
  expect_every_look_reported(1_571_525_088, [715, 720])
}
