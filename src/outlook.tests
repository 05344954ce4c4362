import random
import ./chart { WeatherBox }
import ./coverage { Axis, Coverage, Extent, Span, degree }
import ./route { Route }
import ./track { Reading }
import ./weather { land, unknown }

const near_gale = Limits { knots: 34.0, meters: 4.0 }
const breeze = Weather { wind: 5, wave: 5, from: 0 }
const gale = Weather { wind: 20, wave: 15, from: 0 }

// Hours 10 to 12 on the equator, from 0°E to 3°E, in cells of an hour and a degree.
fn chart_of(cells: [Weather; 6]) -> Chart {
  coverage = Coverage {
    hours: Axis { start: 10, step: 1, cells: 2 },
    latitudes: Axis { start: -degree, step: 2 * degree, cells: 1 },
    longitudes: Axis { start: 0, step: degree, cells: 3 },
  }

  boxes = List.filled_by(6, at => WeatherBox {
    extent: Extent {
      ..coverage.extent(),
      times: Span { low: at / 3, high: at / 3 + 1 },
      columns: Span { low: at % 3, high: at % 3 + 1 },
    },
    weather: cells[at],
  })

  Chart { coverage, boxes }
}

// There's a gale from 1°E to 2°E, which moves a degree east at 11:00.
fn past_gale(track: Track) -> Outlook {
  Outlook.of(track, chart_of([breeze, gale, breeze, breeze, breeze, gale]), near_gale)
}

// Each waypoint is a time of day and a longitude.
fn timed(waypoints: [Str]) -> Outlook {
  past_gale(Track.parse("lat,time,lon\n" + waypoints.map(row => "0,1970-01-01T{row}\n").join("")))
}

fn Outlook.times(self) -> (Verdict, Int, Int, Minute?) {
  (@verdict, @minutes_over, @minutes_unknown, @clear_until)
}

test "a minute includes its start, and only the last includes its end" {
  expect timed(["10:30,1.5", "11:30,1.5"]).times() == (:over, 30, 0, 630)
  expect timed(["10:30,2.5", "11:30,2.5"]).times() == (:over, 30, 0, 660)
  expect timed(["10:30,2.5", "11:00,2.5"]).times() == (:over, 1, 0, 659)
  expect timed(["11:00,1.5", "11:30,1.5"]).times() == (:clear, 0, 0, none)
}

test "the message's period includes its first and last instants" {
  expect timed(["08:00,1.5", "10:00,1.5"]).times() == (:over, 1, 120, 480)
  expect timed(["10:00,0.5", "12:00,0.5"]).times() == (:clear, 0, 0, none)
  expect timed(["10:00,0.5", "12:05,0.5"]).times() == (:unknown, 0, 5, 720)
  expect timed(["12:00,2.5", "12:05,2.5"]).times() == (:over, 1, 5, 720)
}

test "a gale's cell that's entered just after the period is unknown, and not over" {
  outlook = timed(["12:00,1.9", "12:01,2.1", "12:05,2.5"])
  expect outlook.times() == (:unknown, 0, 5, 720)
  expect outlook.wind == Peak { highest: 10, has_unknown: true }
}

test "a gale that's crossed between two minutes counts for one" {
  expect timed(["10:00,0.5", "10:20,0.9", "10:21,2.1", "10:30,2.5"]).times() == (:over, 1, 0, 620)
}

test "a track that takes no time is judged by all its weather" {
  expect timed(["10:30,1.5"]).times() == (:over, 0, 0, 630)
  expect timed(["12:00,1.5"]).times() == (:clear, 0, 0, none)
  expect timed(["12:01,1.5"]).times() == (:unknown, 0, 0, 721)
  minute: Minute = each(690, 720)
  dart = Track.at_speed(Route.parse("lat,lon\n0,1.9995\n0,2.0002\n0,1.9995"), minute, 15.0)
  expect past_gale(dart).times() == (:over, 0, 0, minute)
}

test "last legs that take no time count for the last minute" {
  route = Route.parse("lat,lon\n0,1.9745\n0,1.9995\n0,2.0002\n0,1.9995")
  expect past_gale(Track.at_speed(route, 714, 15.0)).times() == (:over, 1, 0, 719)
}

test "a track of thousands of years isn't followed a minute at a time" {
  track = Track.parse("time,lat,lon\n1970-01-01T00:00Z,0,1.5\n9999-01-01T00:00Z,0,1.5")
  expect past_gale(track).times() == (:over, 60, track.arrival() - 120, 0)
}

// A fast track in and around a random chart. Some of its legs take no time.
fn random_passage(seed: Int) -> (Track, Chart) {
  var rng = random.new(seed), cells = [breeze; 6], waypoints = "lat,lon\n"
  for edit cell in cells {
    cell.wind = [unknown].get(rng.below(20)) else u8(rng.below(20))
    cell.wave = [unknown, land].get(rng.below(30)) else u8(1 + rng.below(22))
  }

  for _ in 0..1 + rng.below(4) {
    waypoints.add("{2.1 * rng.float() - 1.05},{3.2 * rng.float() - 0.1}\n")
  }

  knots = [90.0, 600.0, 20_000.0][rng.below(3)]
  (Track.at_speed(Route.parse(waypoints), 590 + rng.below(135), knots), chart_of(cells))
}

test "the outlook is what a look at each minute in turn gives" (seed: u32) {
  (track, chart) = random_passage(seed)
  length = track.arrival() - track.departure()
  minutes =
    List.filled_by(max(length, 1), at => track.weather_during(chart, track.departure() + at))
  winds = minutes.map(met => met.map(weather => weather.wind))
  waves = minutes.map(met => met.map(each => if each.wave == land { unknown } else { each.wave }))
  verdicts = List.filled_by(
    minutes.size,
    at => (
      winds[at].any(level => 17 < level < unknown) or waves[at].any(level => 20 < level < unknown),
      winds[at].has(unknown) or waves[at].has(unknown),
    ),
  )

  first = verdicts.find_where(pair => pair != (false, false))
  expect Outlook.of(track, chart, near_gale) == Outlook {
    verdict: if first is none {
      :clear
    } else if verdicts.any(pair => pair.0) {
      :over
    } else {
      :unknown
    },
    wind: plain_peak(winds.join([])),
    waves: plain_peak(waves.join([])),
    minutes_over: verdicts[..length].count(pair => pair.0),
    minutes_unknown: verdicts[..length].count(pair => pair.1),
    clear_until: first.map(at => track.departure() + at),
  }
}

fn plain_peak(levels: [u8]) -> Peak {
  known = levels.filter(level => level != unknown).map(level => 2 * Int(level))
  Peak { highest: known.max(), has_unknown: levels.has(unknown) }
}

test "a track is clear just when every line that show prints for it is" (seed: u32) {
  (track, chart) = random_passage(seed)
  var readings = List<Reading>()
  track.each_reading(chart, 360, reading => readings.push(reading))
  expect (Outlook.of(track, chart, near_gale).verdict is :clear)
    == readings.all(reading => reading.weather.wind <= 17 and land < reading.weather.wave <= 20)
}
