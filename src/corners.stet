// What a forecast's samples say about a cell. This is for claims: it's slow and plain, and shares
// no code with grid.stet, which it judges.
import ./coverage { Axis, Cell, Coverage, full_circle, is_arc_of, is_part_of }
import ./forecast { Forecast, is_on_line, is_on_meridian }
import ./sample { Sample }
import ./weather { Level, Weather, unknown, wave_decimeters }

// Whether this weather is no lower than any sample at the cell's corners, at the forecast times
// before and after it, and is unknown if one of those is missing or they're too far apart.
pub spec fn bounds_forecast(
  weather: Weather,
  forecast: Forecast,
  coverage: Coverage,
  cell: Cell,
  max_gap: Int,
) -> Bool {
  any at in 1..forecast.hours.size {
    is_bounded_by_step(weather, forecast, coverage, cell, max_gap, at)
  }
}

// The same, given that the cell is in the step of the forecast that ends at its time number `at`.
pub spec fn is_bounded_by_step(
  weather: Weather,
  forecast: Forecast,
  coverage: Coverage,
  cell: Cell,
  max_gap: Int,
  at: Int,
) -> Bool {
  require 1 <= at < forecast.hours.size

  (before, after) = (forecast.hours[at - 1], forecast.hours[at])
  start = coverage.hours.edge(cell.time)
  if start < before or after < start + coverage.hours.step { return false }
  if after - before > max_gap { return weather.wind == unknown and weather.wave == unknown }
  bounds_corners(weather, forecast.samples, before, coverage, cell.row, cell.column)
    and bounds_corners(weather, forecast.samples, after, coverage, cell.row, cell.column)
}

pub spec fn bounds_corners(
  weather: Weather,
  samples: [Sample],
  hour: Int,
  coverage: Coverage,
  row: Int,
  column: Int,
) -> Bool {
  bounds_point(weather, samples, grid_point_at(coverage, hour, row, column))
    and bounds_point(weather, samples, grid_point_at(coverage, hour, row, column + 1))
    and bounds_point(weather, samples, grid_point_at(coverage, hour, row + 1, column))
    and bounds_point(weather, samples, grid_point_at(coverage, hour, row + 1, column + 1))
}

// Whether a sample gives a wave height at one of a cell's corners, at the forecast time before or
// after it.
pub spec fn has_waves(forecast: Forecast, coverage: Coverage, cell: Cell) -> Bool {
  any at in 1..forecast.hours.size { has_waves_in_step(forecast, coverage, cell, at) }
}

spec fn has_waves_in_step(forecast: Forecast, coverage: Coverage, cell: Cell, at: Int) -> Bool {
  require 1 <= at < forecast.hours.size

  (before, after) = (forecast.hours[at - 1], forecast.hours[at])
  before <= coverage.hours.edge(cell.time) < after
    and (has_waves_at(forecast.samples, before, coverage, cell.row, cell.column)
      or has_waves_at(forecast.samples, after, coverage, cell.row, cell.column))
}

pub spec fn has_waves_at(
  samples: [Sample],
  hour: Int,
  coverage: Coverage,
  row: Int,
  column: Int,
) -> Bool {
  is_height(wave_at(samples, grid_point_at(coverage, hour, row, column)))
    or is_height(wave_at(samples, grid_point_at(coverage, hour, row, column + 1)))
    or is_height(wave_at(samples, grid_point_at(coverage, hour, row + 1, column)))
    or is_height(wave_at(samples, grid_point_at(coverage, hour, row + 1, column + 1)))
}

pub spec fn is_height(wave: Level) -> Bool { wave_decimeters(wave) is not none }

pub spec data GridPoint { hour: Int, latitude: Int, longitude: Int }

pub spec fn grid_point_at(coverage: Coverage, hour: Int, row: Int, column: Int) -> GridPoint {
  GridPoint {
    hour,
    latitude: coverage.latitudes.start + row * coverage.latitudes.step,
    longitude: coverage.longitudes.start + column * coverage.longitudes.step,
  }
}

pub spec fn is_at(sample: Sample, point: GridPoint) -> Bool {
  sample.hour == point.hour
    and sample.latitude == point.latitude
    and (sample.longitude - point.longitude).floor_mod(full_circle) == 0
}

spec fn bounds_point(weather: Weather, samples: [Sample], point: GridPoint) -> Bool {
  weather.wind >= wind_at(samples, point) and weather.wave >= wave_at(samples, point)
}

// The highest wind that any sample gives for a point, or unknown if none gives one.
pub spec fn wind_at(samples: [Sample], point: GridPoint) -> Level {
  claim every sample in samples {
    if is_at(sample, point) and sample.weather.rounded().wind != unknown {
      sample.weather.rounded().wind <= result < unknown
    }
  }

  claim result == unknown or any sample in samples {
    is_at(sample, point) and sample.weather.rounded().wind == result
  }

  last = samples.last() else return unknown
  earlier = wind_at(samples[..samples.size - 1], point)
  if is_at(last, point) { higher(earlier, last.weather.rounded().wind) } else { earlier }
}

// The same for waves.
pub spec fn wave_at(samples: [Sample], point: GridPoint) -> Level {
  claim every sample in samples {
    if is_at(sample, point) and sample.weather.wave != unknown {
      sample.weather.wave <= result < unknown
    }
  }

  claim result == unknown
    or any sample in samples { is_at(sample, point) and sample.weather.wave == result }

  last = samples.last() else return unknown
  earlier = wave_at(samples[..samples.size - 1], point)
  if is_at(last, point) { higher(earlier, last.weather.wave) } else { earlier }
}

spec fn higher(a: Level, b: Level) -> Level {
  if a == unknown { b } else if b == unknown { a } else { max(a, b) }
}

// Whether a coverage is within a forecast's times and on its lines, so that no sample falls inside
// a cell, where it wouldn't be a corner.
pub spec fn is_on_grid(coverage: Coverage, forecast: Forecast) -> Bool {
  forecast.coverage.hours.start <= coverage.hours.start
    and coverage.hours.end() <= forecast.coverage.hours.end()
    and coverage.longitudes.cells * coverage.longitudes.step <= full_circle
    and (every hour in forecast.hours { is_on_line(coverage.hours, hour) })
    and every sample in forecast.samples {
      is_on_line(coverage.latitudes, sample.latitude)
        and is_on_meridian(coverage.longitudes, sample.longitude)
    }
}

pub proof fn a_part_is_on_the_grid(part: Coverage, forecast: Forecast) {
  require is_part_of(part, forecast.coverage)
  claim is_on_grid(part, forecast)

  prove every sample in forecast.samples {
    is_on_line(part.latitudes, sample.latitude)
      and is_on_meridian(part.longitudes, sample.longitude)
  } by {
    shares_meridians(part.longitudes, forecast.coverage.longitudes, sample.longitude)
  }
}

proof fn shares_meridians(part: Axis, whole: Axis, longitude: Int) {
  require whole.cells * whole.step <= full_circle,
    is_arc_of(part, whole),
    is_on_meridian(whole, longitude)
  claim is_on_meridian(part, longitude)
}
