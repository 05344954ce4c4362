// Turns a forecast's points into cells. A cell's weather is the worst of its eight corners, so it
// bounds whatever could be interpolated between them.
import ./coverage { Cell, Coverage, full_circle }
import ./forecast { Forecast }
import ./layout
import ./weather { Weather, unknown, unknown_weather }

// `cells` is in the order of `layout.offset_of`.
pub data Grid { coverage: Coverage, cells: List<Weather> }
  where cells.size == layout.cell_count(coverage)

pub fn Grid.at(self, cell: Cell) -> Weather { @cells[layout.offset_of(@coverage, cell)] }

// The coverage has to be a part of the forecast's. Between two forecast times that are more than
// `max_gap` hours apart, the weather is unknown.
pub fn Grid.of(forecast: Forecast, coverage: Coverage, max_gap: Int) -> Grid {
  first = forecast.hours.partition_point(hour => hour <= coverage.hours.start) - 1
  last = forecast.hours.partition_point(hour => hour < coverage.hours.end())
  hours = forecast.hours[first..=last]
  layers = point_layers(forecast, coverage, hours)

  var cells = List<Weather>(), before = 0
  cells.reserve(layout.cell_count(coverage))
  for time in 0..coverage.hours.cells {
    if hours[before + 1] <= coverage.hours.edge(time) { before += 1 }
    if hours[before + 1] - hours[before] > max_gap {
      cells.grow_by(layout.map_size(coverage), unknown_weather)
    } else {
      add_cells(edit cells, layers[before], layers[before + 1], coverage.longitudes.cells + 1)
    }
  }

  Grid { coverage, cells }
}

// Returns the coverage's grid points at each of these hours, a row at a time.
fn point_layers(forecast: Forecast, coverage: Coverage, hours: [Int]) -> List<List<Weather>> {
  Coverage { latitudes, longitudes, .. } = coverage
  width = longitudes.cells + 1
  var layers = List.filled(hours.size, List.filled((latitudes.cells + 1) * width, unknown_weather))
  for sample in forecast.samples {
    northward = Int(sample.latitude) - latitudes.start
    eastward = (Int(sample.longitude) - longitudes.start).floor_mod(full_circle)
    if not (0 <= northward <= latitudes.cells * latitudes.step) { continue }
    if not (hours[0] <= sample.hour <= hours[hours.size - 1]) { continue }
    edit layer = layers[hours.partition_point(hour => hour < sample.hour)]

    // If the coverage goes all the way around, its first longitude is also its last.
    for offset in eastward..=longitudes.cells * longitudes.step by full_circle {
      edit point = layer[northward / latitudes.step * width + offset / longitudes.step]
      point = merged(point, sample.weather)
    }
  }

  layers
}

// Where several rows give one point, the highest number counts, and a blank adds nothing.
fn merged(a: Weather, b: Weather) -> Weather {
  windier = if a.wind == unknown or (b.wind != unknown and b.wind > a.wind) { b } else { a }
  rougher = if a.wave == unknown or (b.wave != unknown and b.wave > a.wave) { b } else { a }
  Weather { ..windier, wave: rougher.wave }
}

fn add_cells(edit cells: List<Weather>, before: [Weather], after: [Weather], width: Size) {
  for row_start in 0..before.size - width by width {
    var west = worst_on_edge(before, after, row_start, width)
    for at in row_start + 1..row_start + width {
      east = worst_on_edge(before, after, at, width)
      cells.push(west.worst(east))
      west = east
    }
  }
}

// Returns the worst of a point and the one north of it, at both times.
fn worst_on_edge(before: [Weather], after: [Weather], at: Size, width: Size) -> Weather {
  before[at].worst(before[at + width]).worst(after[at].worst(after[at + width]))
}
