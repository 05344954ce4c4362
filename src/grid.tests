import ./coverage { Axis, degree }
import ./forecast { Sample }
import ./weather { land }

const calm = Weather { wind: 1, wave: 1, from: 0 }
const gale = Weather { wind: 20, wave: 30, from: 12 }

// Latitudes 0°, 1° and 2°, and longitudes every 90°. It's calm except at one point.
fn samples_with(hours: [i32], odd_point: (i32, Int, Int), odd: Weather) -> List<Sample> {
  var samples = List<Sample>()
  for hour in hours {
    for north in 0..3 {
      for east in 0..360 by 90 {
        weather = if (hour, north, east) == odd_point { odd } else { calm }
        latitude = i32(north * degree)
        samples.push(Sample { hour, latitude, longitude: i32(east * degree), weather })
      }
    }
  }

  samples
}

fn whole_grid(take samples: List<Sample>) -> Grid {
  forecast = Forecast.of(samples)
  Grid.of(forecast, forecast.coverage, 6)
}

fn Grid.offsets_of(self, weather: Weather) -> List<Int> {
  List.filled_by(@cells.size, at => at).filter(at => @cells[at] == weather)
}

test "a point raises the eight cells around it, even across the seam of a global grid" {
  grid = whole_grid(samples_with([0, 3, 6, 9], (3, 1, 0), gale))
  expect grid.offsets_of(gale) == [0, 3, 4, 7, 8, 11, 12, 15]
  expect grid.offsets_of(calm).size == 16
}

test "a missing point makes the cells around it unknown" {
  var samples = samples_with([0, 3], (0, 0, 90), gale)
  samples.retain(sample => sample.weather != gale)
  expect whole_grid(samples).offsets_of(unknown_weather) == [0, 1]
}

test "land beside the sea has the sea's waves" {
  grid = whole_grid(samples_with([0, 3], (0, 0, 90), Weather { ..calm, wave: land }))
  expect grid.cells.all(cell => cell == calm)
}

test "a longer step is bounded by both of its ends, unless it's too long" {
  grid = whole_grid(samples_with([0, 3, 9, 18], (9, 0, 0), gale))
  column = List.filled_by(6, time => grid.at(Cell { time, row: 0, column: 0 }))
  expect column == [calm, gale, gale, unknown_weather, unknown_weather, unknown_weather]
}

test "a part of the forecast may begin and end inside a longer step" {
  forecast = Forecast.of(samples_with([0, 1, 6, 7], (each(i32(1), i32(6)), 2, 0), gale))
  part = Coverage {
    hours: Axis { start: 3, step: 1, cells: 1 },
    latitudes: Axis { start: degree, step: degree, cells: 1 },
    longitudes: Axis { start: 270 * degree, step: 90 * degree, cells: 3 },
  }

  expect Grid.of(forecast, part, 6).cells == [gale, gale, calm]
}

test "of two rows for one point, the higher number counts, and a blank doesn't" {
  wind_only = Weather { ..gale, wave: unknown }
  wave_only = Weather { ..unknown_weather, wave: gale.wave }
  (a, b) = each((wind_only, wave_only), (gale, calm), (gale, unknown_weather))
  expect merged(a, b) == gale and merged(b, a) == gale
}
