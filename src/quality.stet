// How close a chart comes to the forecast where the ship could be, so that the operator can judge
// whether more bytes would be worth their price.
import ./chart { Chart }
import ./coverage { Cell }
import ./grid { Grid }
import ./layout
import ./weather { land, wave_decimeters, wind_knots }

// The reachable cells, for either wind or waves. `excess` is the total by which the known ones are
// overstated, in knots or decimeters.
pub data Accuracy { known: Int = 0, unknown: Int = 0, excess: Int = 0 }

pub data Quality { wind: Accuracy = Accuracy {}, waves: Accuracy = Accuracy {} }

pub fn Quality.of(chart: Chart, grid: Grid, is_reachable: [Bool]) -> Quality {
  var quality = Quality {}
  for box in chart.boxes {
    for time in box.extent.times.low..box.extent.times.high {
      for row in box.extent.rows.low..box.extent.rows.high {
        for column in box.extent.columns.low..box.extent.columns.high {
          at = layout.offset_of(grid.coverage, Cell { time, row, column })
          actual = grid.cells[at]
          if not is_reachable[at] or actual.wave == land { continue }
          quality.wind.add(wind_knots(box.weather.wind), wind_knots(actual.wind))
          quality.waves.add(wave_decimeters(box.weather.wave), wave_decimeters(actual.wave))
        }
      }
    }
  }

  quality
}

fn Accuracy.add(edit self, shown: Int?, actual: Int?) {
  if shown is some(bound) and actual is some(value) {
    @known += 1
    @excess += bound - value
  } else {
    @unknown += 1
  }
}

pub fn Quality.report(self) -> Text {
  "Where the ship could be, wind is {@wind.describe(1.0, "kt", 1)},\n"
    + "and waves are {@waves.describe(0.1, "m", 2)}."
}

fn Accuracy.describe(self, scale: F64, unit: Str, places: Int) -> Text {
  if @known == 0 { return "unknown" }
  average =
    "overstated by {(scale * F64(@excess) / F64(@known)).to_fixed(places)} {unit} on average"
  percent = (100 * @unknown).ceil_div(@known + @unknown)
  if percent == 0 { average } else { "{average}, but unknown in {percent}% of the cells" }
}

expect Accuracy { known: 4, excess: 10 }.describe(1.0, "kt", 1) == "overstated by 2.5 kt on average"
expect Accuracy { unknown: 3 }.describe(1.0, "kt", 1) == "unknown"
expect Accuracy { known: 999, unknown: 1 }.describe(1.0, "kt", 1).ends_with("in 1% of the cells")
