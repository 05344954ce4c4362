import random
import ./chart { Chart }
import ./coverage { Axis, Cell, Coverage }
import ./layout
import ./weather { Weather, land, unknown }

type Side = Int where 1 <= it <= 6

// Rough weather with holes and islands in it, of which about half is reachable.
fn random_grid(seed: Int, sides: [Side; 3]) -> (Grid, List<Bool>) {
  axes = sides.map(cells => Axis { start: 0, step: 1, cells })
  coverage = Coverage { hours: axes[0], latitudes: axes[1], longitudes: axes[2] }
  var rng = random.new(seed), cells = List<Weather>(), is_reachable = List<Bool>()
  for _ in 0..layout.cell_count(coverage) {
    wind = if rng.below(30) == 0 { unknown } else { u8(1 + rng.below(150)) }
    wave = [land, unknown].get(rng.below(30)) else u8(rng.below(201))
    cells.push(Weather { wind, wave, from: if wind == unknown { 0 } else { u8(rng.below(16)) } })
    is_reachable.push(rng.below(2) == 0)
  }

  (Grid { coverage, cells }, is_reachable)
}

// Returns what the chart shows for each cell, in the order of a grid's.
fn shown_by(chart: Chart) -> List<Weather> {
  var shown = List<Weather>()
  for time in 0..chart.coverage.hours.cells {
    for row in 0..chart.coverage.latitudes.cells {
      for column in 0..chart.coverage.longitudes.cells {
        shown.push(chart.weather_in(Cell { time, row, column }))
      }
    }
  }

  shown
}

test "at any limit, the message fits and understates nothing" (
  seed: u32,
  sides: [Side; 3],
  spare_bytes: u8,
) {
  (grid, is_reachable) = random_grid(seed, sides)
  bytes = pack(grid, is_reachable, 18 + spare_bytes)
  expect bytes.size <= 18 + Int(spare_bytes)
  for at, shown in shown_by(decode(bytes)) {
    expect shown.wind >= grid.cells[at].wind and shown.wave >= grid.cells[at].wave
  }
}

test "with bytes to spare, every cell is exact" (seed: u32, sides: [Side; 3]) {
  (grid, is_reachable) = random_grid(seed, sides)
  expect shown_by(decode(pack(grid, is_reachable, 100_000))) == grid.cells
}

test "a tight limit is used nearly to the last byte" {
  (grid, is_reachable) = random_grid(1, [6, 6, 6])
  limit = each(30..300)
  expect pack(grid, is_reachable, limit).size > limit - 10
}

test "a limit that's too small says what would do" {
  (grid, is_reachable) = random_grid(1, [6, 6, 6])
  expect pack(grid, is_reachable, each(0, 15)) fails LimitTooSmall { least_bytes: 16 }
  expect pack(grid, is_reachable, 16).size == 16
}

test "the audit refuses a chart that's low in any one cell, or is in the wrong place" {
  (grid, is_reachable) = random_grid(1, [2, 3, 4])
  chart = decode(pack(grid, is_reachable, 1000))
  expect is_safe(chart, grid)
  for at, cell in grid.cells {
    var windier = copy grid, rougher = copy grid
    if cell.wind != unknown { windier.cells[at].wind += 1 }
    if cell.wave != unknown { rougher.cells[at].wave += 1 }
    expect is_safe(chart, windier) == (cell.wind == unknown)
    expect is_safe(chart, rougher) == (cell.wave == unknown)
  }

  var late = copy chart
  late.coverage.hours.start += 1
  expect not is_safe(late, grid)
}

test "limits never add false alarms, nor break the byte limit or the bounds" (
  seed: u32,
  sides: [Side; 3],
  spare_bytes: u8,
) {
  (grid, is_reachable) = random_grid(seed, sides)
  limits = Limits { knots: 270.0, meters: 36.0 }
  counts = [none, some(limits)].map(given => {
    bytes = pack(grid, is_reachable, 18 + spare_bytes, given)
    expect bytes.size <= 18 + Int(spare_bytes)
    var alarms = FalseAlarms {}
    for at, shown in shown_by(decode(bytes)) {
      own = grid.cells[at]
      expect shown.wind >= own.wind and shown.wave >= own.wave
      if is_reachable[at] and own.wind <= 135 and land < own.wave <= 180 {
        alarms.clear_cells += 1
        if shown.wind > 135 or shown.wave > 180 { alarms.count += 1 }
      }
    }

    expect FalseAlarms.of(decode(bytes), grid, is_reachable, limits) == alarms
    alarms.count
  })

  expect counts[1] <= counts[0]
}

test "when aiming at false alarms leaves more of them, the message is the one without limits" {
  limits = Limits { knots: 270.0, meters: 36.0 }
  var backfires = 0
  for seed in 0..300 {
    (grid, is_reachable) = random_grid(seed, [3, 3, 3])
    plain = pack(grid, is_reachable, 30)
    counts = [plain, fullest_message(grid, is_reachable, 30, limits)].map(bytes => {
      FalseAlarms.of(decode(bytes), grid, is_reachable, limits).count
    })

    expect (pack(grid, is_reachable, 30, limits) == plain) == (counts[1] >= counts[0])
    if counts[1] > counts[0] { backfires += 1 }
  }

  expect backfires > 0
}
