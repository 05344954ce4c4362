// Turns a forecast's points into cells. A cell's weather is the worst of its eight corners, so it
// bounds whatever could be interpolated between them.
import ./corners {
  GridPoint, bounds_corners, bounds_forecast, has_waves, has_waves_at, is_height,
  is_bounded_by_step, is_at, is_on_grid, grid_point_at, wave_at, wind_at,
}
import ./coverage { Cell, Coverage, full_circle }
import ./forecast { Forecast, is_on_line, is_on_meridian, is_rising }
import ./layout
import ./sample { Sample, SampleWeather, blank_weather, unknown_deciknots }
import ./weather { Weather, unknown, unknown_weather }

// `cells` is in the order of `layout.offset_of`.
pub data Grid { coverage: Coverage, cells: List<Weather> }
  where cells.size == layout.cell_count(coverage)

pub fn Grid.at(self, cell: Cell) -> Weather { @cells[layout.offset_of(@coverage, cell)] }

// Between two forecast times that are more than `max_gap` hours apart, the weather is unknown.
pub fn Grid.of(forecast: Forecast, coverage: Coverage, max_gap: Int) -> Grid {
  proved require is_on_grid(coverage, forecast)
  claim result.coverage == coverage
  claim every cell: Cell {
    if coverage.extent().has(cell) {
      bounds_forecast(result.at(cell), forecast, coverage, cell, max_gap)
    }
  }

  claim every cell: Cell {
    if coverage.extent().has(cell) and is_height(result.at(cell).wave) {
      has_waves(forecast, coverage, cell)
    }
  }

  first = forecast.hours.partition_point(hour => hour <= coverage.hours.start) - 1
  last = forecast.hours.partition_point(hour => hour < coverage.hours.end())
  hours = forecast.hours[first..=last]
  layers = point_layers(forecast.samples, coverage, hours)

  var cells = List<Weather>()
  cells.reserve(layout.cell_count(coverage))
  spec map_size = coverage.latitudes.cells * coverage.longitudes.cells
  for time in 0..coverage.hours.cells {
    invariant cells.size == time * map_size

    // The cells of all the earlier times bound their corners.
    invariant every cell: Cell {
      if coverage.extent().has(cell) and cell.time < time {
        bounds_forecast(
          cells[cell.time * map_size + place_on_map(coverage, cell)],
          forecast,
          coverage,
          cell,
          max_gap,
        )
      }
    }

    after = hours.partition_point(hour => hour <= coverage.hours.edge(time))
    prove hours[after - 1] == forecast.hours[first + after - 1]
      and hours[after] == forecast.hours[first + after]
    prove coverage.hours.edge(time) + coverage.hours.step <= hours[after]

    map = if hours[after] - hours[after - 1] > max_gap {
      List.filled(layout.map_size(coverage), unknown_weather)
    } else {
      cells_between(layers[after - 1], layers[after], coverage)
    }

    prove every cell: Cell {
      if coverage.extent().has(cell) and cell.time == time {
        bounds_forecast(map[place_on_map(coverage, cell)], forecast, coverage, cell, max_gap)
      }
    } by {
      spec weather = map[place_on_map(coverage, cell)]
      spec samples = forecast.samples
      square_bounds_corners(weather, layers[after - 1], samples, coverage, hours[after - 1], cell)
      square_bounds_corners(weather, layers[after], samples, coverage, hours[after], cell)

      // This is the step of the forecast that the cell is in.
      prove is_bounded_by_step(weather, forecast, coverage, cell, max_gap, first + after)
    }

    prove every cell: Cell {
      if coverage.extent().has(cell)
          and cell.time == time
          and is_height(map[place_on_map(coverage, cell)].wave) {
        has_waves(forecast, coverage, cell)
      }
    } by {
      spec weather = map[place_on_map(coverage, cell)]
      spec samples = forecast.samples
      corner_has_waves(weather, layers[after - 1], samples, coverage, hours[after - 1], cell)
      corner_has_waves(weather, layers[after], samples, coverage, hours[after], cell)
    }

    cells.append(map)
  }

  Grid { coverage, cells }
}

spec fn place_on_map(coverage: Coverage, cell: Cell) -> Int {
  claim if coverage.extent().has(cell) {
    0 <= result < coverage.latitudes.cells * coverage.longitudes.cells
  }

  cell.row * coverage.longitudes.cells + cell.column
}

// The weather at each of a coverage's grid points at one time, by row and then column.
type Layer = List<List<SampleWeather>>

spec fn has_every_point(layer: Layer, coverage: Coverage) -> Bool {
  layer.size == coverage.latitudes.cells + 1
    and every points in layer { points.size == coverage.longitudes.cells + 1 }
}

spec fn is_given_at(weather: Weather, samples: [Sample], point: GridPoint) -> Bool {
  weather.wind == wind_at(samples, point) and weather.wave == wave_at(samples, point)
}

spec fn is_layer_of(layer: Layer, samples: [Sample], coverage: Coverage, hour: Int) -> Bool {
  has_every_point(layer, coverage) and every row in 0..layer.size {
    every column in 0..layer[row].size {
      is_given_at(layer[row][column].rounded(), samples, grid_point_at(coverage, hour, row, column))
    }
  }
}

// Returns a layer for each of these hours.
fn point_layers(samples: [Sample], coverage: Coverage, hours: [Int]) -> List<Layer> {
  proved require is_rising(hours) and hours.size > 0
  proved require coverage.longitudes.cells * coverage.longitudes.step <= full_circle
  proved require every sample in samples {
    is_on_line(coverage.latitudes, sample.latitude)
      and is_on_meridian(coverage.longitudes, sample.longitude)
      and if hours[0] <= sample.hour <= hours[hours.size - 1] { hours.has(sample.hour) }
  }

  claim result.size == hours.size
  claim every at in 0..hours.size { is_layer_of(result[at], samples, coverage, hours[at]) }

  Coverage { latitudes, longitudes, .. } = coverage
  empty = List.filled(latitudes.cells + 1, List.filled(longitudes.cells + 1, blank_weather))
  var layers = List.filled(hours.size, empty)
  for done, sample in samples {
    invariant every at in 0..hours.size {
      is_layer_of(layers[at], samples[..done], coverage, hours[at])
    }

    spec before = layers
    if latitudes.start <= sample.latitude <= latitudes.end()
        and hours[0] <= sample.hour <= hours[hours.size - 1] {
      found = hours.partition_point(hour => hour < sample.hour)
      prove hours[found] == sample.hour
      add_sample(edit layers[found], sample, coverage)
    }

    prove every at in 0..hours.size {
      is_layer_of(layers[at], samples[..done + 1], coverage, hours[at])
    } by {
      layer_takes_sample(before[at], layers[at], samples[..done + 1], coverage, hours[at])
    }
  }

  layers
}

// Whether a sample has been merged into its own points of a layer, and no others.
spec fn has_taken(
  before: Layer,
  after: Layer,
  sample: Sample,
  coverage: Coverage,
  hour: Int,
) -> Bool {
  has_every_point(before, coverage)
    and has_every_point(after, coverage)
    and every row in 0..after.size {
      every column in 0..after[row].size {
        after[row][column]
          == if is_at(sample, grid_point_at(coverage, hour, row, column)) {
            merged(before[row][column], sample.weather)
          } else {
            before[row][column]
          }
      }
    }
}

proof fn layer_takes_sample(
  before: Layer,
  after: Layer,
  samples: [Sample],
  coverage: Coverage,
  hour: Int,
) {
  require samples.size > 0
  require is_layer_of(before, samples[..samples.size - 1], coverage, hour)
  require has_taken(before, after, samples[samples.size - 1], coverage, hour)
  claim is_layer_of(after, samples, coverage, hour)
}

inline fn add_sample(edit layer: Layer, sample: Sample, coverage: Coverage) {
  proved require has_every_point(layer, coverage)
  proved require coverage.longitudes.cells * coverage.longitudes.step <= full_circle
  proved require is_on_line(coverage.latitudes, sample.latitude)
    and is_on_meridian(coverage.longitudes, sample.longitude)
  proved require coverage.latitudes.start <= sample.latitude <= coverage.latitudes.end()
  claim has_taken(old layer, layer, sample, coverage, sample.hour)

  Coverage { latitudes, longitudes, .. } = coverage
  northward = Int(sample.latitude) - latitudes.start
  eastward = (Int(sample.longitude) - longitudes.start).floor_mod(full_circle)
  width = longitudes.cells * longitudes.step
  if eastward > width { return }
  edit points = layer[northward / latitudes.step]
  column = eastward / longitudes.step
  points[column] = merged(points[column], sample.weather)

  // If the coverage goes all the way around, its first longitude is also its last.
  if eastward == 0 and width == full_circle {
    points[longitudes.cells] = merged(points[longitudes.cells], sample.weather)
  }
}

// Where several samples give one point, the highest number counts, and a blank adds nothing.
fn merged(a: SampleWeather, b: SampleWeather) -> SampleWeather {
  windier = if b.deciknots == unknown_deciknots {
    a
  } else if a.deciknots == unknown_deciknots {
    b
  } else {
    a.worst(b)
  }

  rougher = if a.wave == unknown or (b.wave != unknown and b.wave > a.wave) { b } else { a }
  SampleWeather { ..windier, wave: rougher.wave }
}

// Two samples for one point give it the same weather, whichever comes first.
pub proof fn samples_merge_in_any_order(point: SampleWeather, a: SampleWeather, b: SampleWeather) {
  claim merged(merged(point, a), b) == merged(merged(point, b), a)
}

spec fn bounds_square(weather: Weather, layer: Layer, row: Int, column: Int) -> Bool {
  require 0 <= row < layer.size - 1,
    0 <= column < layer[row].size - 1,
    column < layer[row + 1].size - 1

  weather.bounds(layer[row][column].rounded())
    and weather.bounds(layer[row][column + 1].rounded())
    and weather.bounds(layer[row + 1][column].rounded())
    and weather.bounds(layer[row + 1][column + 1].rounded())
}

proof fn square_bounds_corners(
  weather: Weather,
  layer: Layer,
  samples: [Sample],
  coverage: Coverage,
  hour: Int,
  cell: Cell,
) {
  require is_layer_of(layer, samples, coverage, hour), coverage.extent().has(cell)
  claim if bounds_square(weather, layer, cell.row, cell.column) {
    bounds_corners(weather, samples, hour, coverage, cell.row, cell.column)
  }
}

spec fn has_corner_waves(weather: Weather, layer: Layer, row: Int, column: Int) -> Bool {
  require 0 <= row < layer.size - 1,
    0 <= column < layer[row].size - 1,
    column < layer[row + 1].size - 1

  weather.wave == layer[row][column].wave
    or weather.wave == layer[row][column + 1].wave
    or weather.wave == layer[row + 1][column].wave
    or weather.wave == layer[row + 1][column + 1].wave
}

proof fn corner_has_waves(
  weather: Weather,
  layer: Layer,
  samples: [Sample],
  coverage: Coverage,
  hour: Int,
  cell: Cell,
) {
  require is_layer_of(layer, samples, coverage, hour), coverage.extent().has(cell)
  claim if is_height(weather.wave) and has_corner_waves(weather, layer, cell.row, cell.column) {
    has_waves_at(samples, hour, coverage, cell.row, cell.column)
  }
}

// Returns the cells for a step of time, a row after another.
fn cells_between(before: Layer, after: Layer, coverage: Coverage) -> List<Weather> {
  proved require has_every_point(before, coverage) and has_every_point(after, coverage)
  claim result.size == coverage.latitudes.cells * coverage.longitudes.cells
  claim every row in 0..coverage.latitudes.cells {
    every column in 0..coverage.longitudes.cells {
      bounds_square(result[row * coverage.longitudes.cells + column], before, row, column)
        and bounds_square(result[row * coverage.longitudes.cells + column], after, row, column)
    }
  }

  claim every row in 0..coverage.latitudes.cells {
    every column in 0..coverage.longitudes.cells {
      has_corner_waves(result[row * coverage.longitudes.cells + column], before, row, column)
        or has_corner_waves(result[row * coverage.longitudes.cells + column], after, row, column)
    }
  }

  var cells = List<Weather>()
  for row in 0..coverage.latitudes.cells { cells.append(row_between(before, after, row, coverage)) }

  cells
}

fn row_between(before: Layer, after: Layer, row: Size, coverage: Coverage) -> List<Weather> {
  proved require has_every_point(before, coverage) and has_every_point(after, coverage)
  proved require row < coverage.latitudes.cells
  claim result.size == coverage.longitudes.cells
  claim every column in 0..result.size {
    bounds_square(result[column], before, row, column)
      and bounds_square(result[column], after, row, column)
  }

  claim every column in 0..result.size {
    has_corner_waves(result[column], before, row, column)
      or has_corner_waves(result[column], after, row, column)
  }

  edges = List.filled_by(
    coverage.longitudes.cells + 1,
    column => worst_on_edge(before, after, row, column),
  )
  List.filled_by(
    coverage.longitudes.cells,
    column => edges[column].worst(edges[column + 1]).rounded(),
  )
}

// Returns the worst of a point and the one north of it, at both times.
fn worst_on_edge(before: Layer, after: Layer, row: Size, column: Size) -> SampleWeather {
  before[row][column]
    .worst(before[row + 1][column])
    .worst(after[row][column].worst(after[row + 1][column]))
}
