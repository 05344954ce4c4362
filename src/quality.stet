// How close a chart comes to the forecast where the ship could be, so that the operator can judge
// whether more bytes would be worth their price.
import ./chart { Chart }
import ./coverage { Cell }
import ./grid { Grid }
import ./layout
import ./limits { Limits }
import ./weather { Weather, land, wave_decimeters, wind_knots }

// The reachable cells, for either wind or waves. `excess` is the total by which the known ones are
// overstated, in knots or decimeters.
pub data Accuracy { known: Int = 0, unknown: Int = 0, excess: Int = 0 }

pub data Quality { wind: Accuracy = Accuracy {}, waves: Accuracy = Accuracy {} }

pub fn Quality.of(chart: Chart, grid: Grid, is_reachable: [Bool]) -> Quality {
  var quality = Quality {}
  each_reachable(chart, grid, is_reachable, (shown, actual) => {
    quality.wind.add(wind_knots(shown.wind), wind_knots(actual.wind))
    quality.waves.add(wave_decimeters(shown.wave), wave_decimeters(actual.wave))
  })

  quality
}

// Passes on the weather of each reachable cell's box, and then the cell's own.
fn each_reachable(chart: Chart, grid: Grid, is_reachable: [Bool], visit: fn(Weather, Weather)) {
  for box in chart.boxes {
    for time in box.extent.times.low..box.extent.times.high {
      for row in box.extent.rows.low..box.extent.rows.high {
        for column in box.extent.columns.low..box.extent.columns.high {
          at = layout.offset_of(grid.coverage, Cell { time, row, column })
          actual = grid.cells[at]
          if is_reachable[at] and actual.wave != land { visit(box.weather, actual) }
        }
      }
    }
  }
}

fn Accuracy.add(edit self, shown: Int?, actual: Int?) {
  if shown is some(bound) and actual is some(value) {
    @known += 1
    @excess += bound - value
  } else {
    @unknown += 1
  }
}

pub fn Quality.report(self) -> Text {
  "Where the ship could be, wind is {@wind.describe(1.0, "kt", 1)},\n"
    + "and waves are {@waves.describe(0.1, "m", 2)}."
}

fn Accuracy.describe(self, scale: F64, unit: Str, places: Int) -> Text {
  if @known == 0 { return "unknown" }
  average =
    "overstated by {(scale * F64(@excess) / F64(@known)).to_fixed(places)} {unit} on average"
  percent = (100 * @unknown).ceil_div(@known + @unknown)
  if percent == 0 { average } else { "{average}, but unknown in {percent}% of the cells" }
}

expect Accuracy { known: 4, excess: 10 }.describe(1.0, "kt", 1) == "overstated by 2.5 kt on average"
expect Accuracy { unknown: 3 }.describe(1.0, "kt", 1) == "unknown"
expect Accuracy { known: 999, unknown: 1 }.describe(1.0, "kt", 1).ends_with("in 1% of the cells")

// The reachable cells whose own weather is clear, and how many of those are in a box that isn't.
pub data FalseAlarms { count: Int = 0, clear_cells: Int = 0 }

pub fn FalseAlarms.of(
  chart: Chart,
  grid: Grid,
  is_reachable: [Bool],
  limits: Limits,
) -> FalseAlarms {
  var alarms = FalseAlarms {}
  each_reachable(chart, grid, is_reachable, (shown, actual) => {
    if not limits.is_clear(actual) { return }
    alarms.clear_cells += 1
    if not limits.is_clear(shown) { alarms.count += 1 }
  })

  alarms
}

pub fn FalseAlarms.report(self) -> Text {
  percent = if @clear_cells == 0 { 0 } else { (100 * @count).ceil_div(@clear_cells) }
  "False alarms: {percent}% of the clear cells."
}

expect FalseAlarms { count: 1, clear_cells: 999 }.report() == "False alarms: 1% of the clear cells."
expect FalseAlarms {}.report() == "False alarms: 0% of the clear cells."
