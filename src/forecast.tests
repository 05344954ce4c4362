import random
import ./coverage { degree }

fn read_sample(line: Str) -> Sample? {
  var reader = SampleReader.new()
  _ = reader.read("time,lat,lon,wind_kt,wind_from,wave_m")
  reader.read(line)
}

fn weather_of(cells: Str) -> Weather? {
  read_sample("1970-01-01T03:00Z,0,0,{cells}")?.weather.rounded()
}

fn coverage_of(hours: [i32], latitudes: [i32], longitudes: [i32]) -> Coverage {
  var samples = List<Sample>()
  for hour in hours {
    for latitude in latitudes {
      for east in longitudes {
        longitude = i32((Int(east) * degree).floor_mod(full_circle))
        samples.push(Sample { hour, latitude, longitude, weather: blank_weather })
      }
    }
  }

  Forecast.of(samples).coverage
}

test "a sample's wind and waves are rounded up" {
  weather = SampleWeather { deciknots: 341, wave: 21, from: 12 }
  expect read_sample("1970-01-02T03:00Z,1,2,34.1,268,4.01")
    == Sample { hour: 27, latitude: 3600, longitude: 7200, weather }
}

test "a missing number is unknown, and land is not" {
  missing = each("", "NaN", "nan", "NA")
  expect weather_of("{missing},{missing},1") == Weather { wind: unknown, wave: 5, from: 0 }
  expect weather_of("10,90,{missing}") == Weather { wind: 5, wave: unknown, from: 4 }
  expect weather_of("10,90,land") == Weather { wind: 5, wave: land, from: 4 }
}

test "a code for missing data is refused, and so is a time off the hour" {
  expect weather_of(
    each("-999,0,1", "9999,0,1", "10,0,-1", "10,0,9.999e20", "10,,1")
  ) fails BadInput { .. }
  expect read_sample(each("1970-01-01T03:30Z,0,0,1,1,1", ",0,0,1,1,1")) fails BadInput { .. }
}

test "the grid is found from samples in any order, with uneven times" {
  expect coverage_of([12, 0, 3, 6], [900, -900, 0], [-175, 175, 180]) == Coverage {
    hours: Axis { start: 0, step: 3, cells: 4 },
    latitudes: Axis { start: -900, step: 900, cells: 2 },
    longitudes: Axis { start: 175 * degree, step: 5 * degree, cells: 2 },
  }
}

test "a grid may cross Greenwich, or go all the way around" {
  expect coverage_of([0, 1], [0, 1], [-10, 0, 10]).longitudes
    == Axis { start: 350 * degree, step: 10 * degree, cells: 2 }
  expect coverage_of([0, 1], [0, 1], [-180, -90, 0, 90, 180]).longitudes
    == Axis { start: 0, step: 90 * degree, cells: 4 }
}

test "a grid may go nearly around, in steps that don't divide the circle" {
  expect coverage_of([0, 1], [0, 1], List.filled_by(52, at => i32(7 * at))).longitudes
    == Axis { start: 0, step: 7 * degree, cells: 51 }
}

test "any evenly spaced grid is found, wherever it starts and however far around it goes" (
  seed: u32,
) {
  var rng = random.new(seed), samples = List<Sample>()
  step = [degree + rng.below(60 * degree), (1 + rng.below(60)) * degree][rng.below(2)]
  most = (full_circle - 1) / step
  longitudes = Axis {
    start: rng.below(full_circle),
    step,
    cells: [most, 1 + rng.below(most)][rng.below(2)],
  }

  latitudes = Axis {
    start: -rng.below(90 * degree),
    step: 1 + rng.below(degree),
    cells: 1 + rng.below(2),
  }

  hours = Axis { start: rng.below(1000), step: 1 + rng.below(6), cells: 1 + rng.below(2) }

  // A meridian may have no samples, as if it were all land.
  skipped = if longitudes.cells > 4 and rng.below(2) == 0 {
    2 + rng.below(longitudes.cells - 3)
  } else {
    -1
  }

  for time in 0..=hours.cells {
    for row in 0..=latitudes.cells {
      for column in 0..=longitudes.cells {
        if column == skipped { continue }
        samples.push(Sample {
          hour: i32(hours.edge(time)),
          latitude: i32(latitudes.edge(row)),
          longitude: i32(longitudes.edge(column) % full_circle),
          weather: blank_weather,
        })
      }
    }
  }

  found = Forecast.of(samples).coverage
  expect found.hours == hours and found.latitudes == latitudes
  room = full_circle - longitudes.cells * step
  if room == step and skipped < 0 {
    expect found.longitudes == Axis { start: longitudes.start % step, step, cells: most + 1 }
  } else if skipped >= 0 and (room == step or room == 2 * step) {
    // It may as well begin after the meridian that has no samples.
    expect found.longitudes.step == step and found.longitudes.cells == most - 1
  } else {
    expect found.longitudes == longitudes
  }
}

// Reads a grid of 30 by 30 points, whose step is in millionths of a degree.
fn read_grid(step: Int) -> Coverage {
  var reader = SampleReader.new(), samples = List<Sample>()
  _ = reader.read("time,lat,lon,wind_kt,wind_from,wave_m")
  for at in 0..2 * 30 * 30 {
    place = "{at / 30 % 30 * step}e-6,{at % 30 * step}e-6"
    sample = reader.read("1970-01-01T0{at / 900}:00Z,{place},20,270,2") else panic("it's a sample")
    samples.push(sample)
  }

  Forecast.of(samples).coverage
}

test "an even grid is read if its step is whole seconds of arc, and is told so if not" {
  step = each(1..=128) * 1_000_000 / each(64, 80)
  if step * degree % 1_000_000 == 0 {
    axis = Axis { start: 0, step: step * degree / 1_000_000, cells: 29 }
    coverage = read_grid(step)
    expect coverage.latitudes == axis and coverage.longitudes == axis
  } else {
    _ = read_grid(step) catch e {
      expect e.problem.contains("whole seconds of arc")
      return
    }

    panic("it should have been refused")
  }
}

test "samples that make no cells, or no even grid, are refused" {
  expect coverage_of([0], [0, 900], [0, 1]) fails BadInput { .. }
  expect coverage_of([0, 3], [0, 900, 1801], [0, 1]) fails BadInput { .. }
}

test "columns are found by name, and each sample has its own time" {
  var reader = SampleReader.new()
  _ = reader.read("wave_m,lon,gust_kt,wind_from,lat,wind_kt,time")
  weather = SampleWeather { deciknots: 341, wave: 21, from: 12 }
  for hour in [i32(3), 3, 6, 3] {
    expect reader.read("4.01,2,50,268,1,34.1,1970-01-01T0{hour}:00Z")
      == Sample { hour, latitude: 3600, longitude: 7200, weather }
  }
}
