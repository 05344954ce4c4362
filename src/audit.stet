// The check that a message has to pass before it's sent. It unpacks the message as the ship will,
// so the splitter and the encoder needn't be trusted.
import ./chart { Chart, WeatherBox }
import ./corners { bounds_forecast, has_waves, is_height, is_on_grid }
import ./coverage { Cell }
import ./forecast { Forecast }
import ./grid { Grid }
import ./straits { Square, is_in }

// In every cell of the grid, the chart shows at least its wind and its waves.
pub spec fn never_understates(chart: Chart, grid: Grid) -> Bool {
  chart.coverage == grid.coverage and every cell: Cell {
    if grid.coverage.extent().has(cell) { chart.weather_in(cell).bounds(grid.at(cell)) }
  }
}

// In every cell, the chart shows at least what the forecast's own samples give.
pub spec fn never_understates_samples(chart: Chart, forecast: Forecast, max_gap: Int) -> Bool {
  is_on_grid(chart.coverage, forecast) and every cell: Cell {
    if chart.coverage.extent().has(cell) {
      bounds_forecast(chart.weather_in(cell), forecast, chart.coverage, cell, max_gap)
    }
  }
}

// In these squares, at every time, the chart shows a wave height only if a corner has one.
pub spec fn invents_no_waves(chart: Chart, forecast: Forecast, squares: [Square]) -> Bool {
  every cell: Cell {
    if chart.coverage.extent().has(cell)
        and is_in(cell, squares)
        and is_height(chart.weather_in(cell).wave) {
      has_waves(forecast, chart.coverage, cell)
    }
  }
}

pub fn is_safe(chart: Chart, grid: Grid) -> Bool {
  claim if result { never_understates(chart, grid) }

  chart.coverage == grid.coverage and chart.boxes.all(box => bounds_its_cells(box, grid))
}

fn bounds_its_cells(box: WeatherBox, grid: Grid) -> Bool {
  claim if result {
    every cell: Cell {
      if box.extent.has(cell) { box.weather.bounds(grid.at(cell)) }
    }
  }

  for time in box.extent.times.low..box.extent.times.high {
    for row in box.extent.rows.low..box.extent.rows.high {
      for column in box.extent.columns.low..box.extent.columns.high {
        if not box.weather.bounds(grid.at(Cell { time, row, column })) { return false }
      }
    }
  }

  true
}
