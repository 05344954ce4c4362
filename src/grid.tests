import random
import ./coverage { Axis, degree }
import ./weather { land }

const calm = Weather { wind: 1, wave: 1, from: 0 }
const gale = Weather { wind: 20, wave: 30, from: 12 }

// A grid that's one row of these cells, for one step of time.
pub fn row_of(cells: [Weather]) -> Grid {
  one = Axis { start: 0, step: 1, cells: 1 }
  coverage = Coverage { hours: one, latitudes: one, longitudes: Axis { ..one, cells: cells.size } }
  Grid { coverage, cells: copy cells }
}

fn sampled(weather: Weather) -> SampleWeather {
  deciknots = if weather.wind == unknown { unknown_deciknots } else { 20 * u16(weather.wind) }
  SampleWeather { deciknots, wave: weather.wave, from: weather.from }
}

// Latitudes 0°, 1° and 2°, and longitudes every 90°. It's calm except at one point.
fn samples_with(hours: [i32], odd_point: (i32, Int, Int), odd: Weather) -> List<Sample> {
  var samples = List<Sample>()
  for hour in hours {
    for north in 0..3 {
      for east in 0..360 by 90 {
        weather = sampled(if (hour, north, east) == odd_point { odd } else { calm })
        latitude = i32(north * degree)
        samples.push(Sample { hour, latitude, longitude: i32(east * degree), weather })
      }
    }
  }

  samples
}

fn whole_grid(take samples: List<Sample>) -> Grid {
  forecast = Forecast.of(samples)
  Grid.of(forecast, forecast.coverage, 6)
}

fn Grid.offsets_of(self, weather: Weather) -> List<Int> {
  List.filled_by(@cells.size, at => at).filter(at => @cells[at] == weather)
}

test "a point raises the eight cells around it, even across the seam of a global grid" {
  grid = whole_grid(samples_with([0, 3, 6, 9], (3, 1, 0), gale))
  expect grid.offsets_of(gale) == [0, 3, 4, 7, 8, 11, 12, 15]
  expect grid.offsets_of(calm).size == 16
}

test "a missing point makes the cells around it unknown" {
  var samples = samples_with([0, 3], (0, 0, 90), gale)
  samples.retain(sample => sample.weather != sampled(gale))
  expect whole_grid(samples).offsets_of(unknown_weather) == [0, 1]
}

test "land beside the sea has the sea's waves" {
  grid = whole_grid(samples_with([0, 3], (0, 0, 90), Weather { ..calm, wave: land }))
  expect grid.cells.all(cell => cell == calm)
}

test "a longer step is bounded by both of its ends, unless it's too long" {
  grid = whole_grid(samples_with([0, 3, 9, 18], (9, 0, 0), gale))
  column = List.filled_by(6, time => grid.at(Cell { time, row: 0, column: 0 }))
  expect column == [calm, gale, gale, unknown_weather, unknown_weather, unknown_weather]
}

test "a part of the forecast may begin and end inside a longer step" {
  forecast = Forecast.of(samples_with([0, 1, 6, 7], (each(i32(1), i32(6)), 2, 0), gale))
  part = Coverage {
    hours: Axis { start: 3, step: 1, cells: 1 },
    latitudes: Axis { start: degree, step: degree, cells: 1 },
    longitudes: Axis { start: 270 * degree, step: 90 * degree, cells: 3 },
  }

  expect Grid.of(forecast, part, 6).cells == [gale, gale, calm]
}

test "of two samples for one point, the higher number counts, and a blank doesn't" {
  wind_only = Weather { ..gale, wave: unknown }
  wave_only = Weather { ..unknown_weather, wave: gale.wave }
  (a, b) = each((wind_only, wave_only), (gale, calm), (gale, unknown_weather))
  expect merged(sampled(a), sampled(b)) == sampled(gale)
  expect merged(sampled(b), sampled(a)) == sampled(gale)
}

// The highest level among some samples, or unknown if they're all blank or there are none.
fn highest(levels: [u8]) -> u8 { levels.filter(level => level != unknown).max() else unknown }

// The claims say that a cell is no lower than its corners. This says that it's no higher either.
test "a cell is exactly the worst of its corners, among repeated, blank and missing samples" (
  seed: u32,
) {
  var rng = random.new(seed), samples = List<Sample>()
  hours: [i32] = [0, 2, 6, 14]
  for sample in samples_with(hours, (0, 0, 0), calm) {
    for _ in 0..if rng.below(40) == 0 { 0 } else { 1 + rng.below(2) } {
      wind = [unknown].get(rng.below(30)) else u8(rng.below(100))
      wave = [unknown, land, land].get(rng.below(30)) else u8(rng.below(100))
      samples.push(Sample { ..sample, weather: sampled(Weather { wind, wave, from: 0 }) })
    }
  }

  rng.shuffle(edit samples)
  part = Coverage {
    hours: Axis { start: 2 * rng.below(2), step: 2, cells: 1 + rng.below(6) },
    latitudes: Axis { start: rng.below(2) * degree, step: degree, cells: 1 },
    longitudes: Axis {
      start: rng.below(4) * 90 * degree,
      step: 90 * degree,
      cells: 1 + rng.below(4),
    },
  }

  grid = Grid.of(Forecast.of(samples), part, 6)
  for time in 0..part.hours.cells {
    start = part.hours.start + 2 * time
    around = if start < 2 { [0, 2] } else if start < 6 { [2, 6] } else { [6, 14] }
    for column in 0..part.longitudes.cells {
      var wind = u8(0), wave = u8(0)
      for corner in 0..8 {
        latitude = part.latitudes.start + corner / 2 % 2 * degree
        longitude = (part.longitudes.start + (column + corner % 2) * 90 * degree) % full_circle
        at_corner = samples.filter(
          sample => sample.hour == around[corner / 4]
            and sample.latitude == latitude
            and sample.longitude == longitude
        )
        wind = max(wind, highest(at_corner.map(sample => sample.weather.rounded().wind)))
        wave = max(wave, highest(at_corner.map(sample => sample.weather.wave)))
      }

      expected = if start < 6 { Weather { wind, wave, from: 0 } } else { unknown_weather }
      expect grid.at(Cell { time, row: 0, column }) == expected
    }
  }
}
