// Sums up the cells of a box, to give its weather and a measure of how much that overstates them.
import ./coverage { Cell, Extent }
import ./grid { Grid }
import ./layout
import ./weather { CompassPoint, Level, Weather, compass_points, land, unknown }

// How much a box overstates its reachable cells, and then the others. Since these compare in that
// order, no gain elsewhere outweighs one where the ship could be. It's zero only for an exact box.
pub type Waste = (Int, Int)

// A forecast, with how much each of its cells matters.
pub type Survey { pub readonly grid: read Grid, is_reachable: [Bool], weights: List<Int> }

// The reachable cells at each time share about this much weight. So a cell counts for more early in
// the voyage, when there are few places where the ship could be.
const weight_per_time = 1 << 16

pub fn Survey.new(grid: Grid, is_reachable: [Bool]) -> Survey {
  require is_reachable.size == grid.cells.size

  maps = is_reachable.chunks(layout.map_size(grid.coverage))
  weights = maps.map(map => weight_per_time / (map.count(flag => flag) + 1) + 1)
  Survey { grid, is_reachable, weights }
}

// Danger grows with the square of a level, so a knot too many matters more in a storm. Past
// hurricane force it barely grows, or else a hole in the forecast, which has the top level, would
// take all the bytes.
const wind_danger = List.filled_by(256, level => 3 * min(level, 40).pow(2) + level)
const wave_danger = List.filled_by(256, level => min(level, 70).pow(2) + level)

fn danger(wind: Level, wave: Level) -> Int { wind_danger[wind] + wave_danger[wave] }

// What it costs to be one compass point off, for each level of wind.
const cost_of_turn = 3

// Weighted sums over some cells. `winds` has the strength of the wind from each direction.
type Tally { weight: Int = 0, danger: Int = 0, winds: [Int; compass_points] = [0; compass_points] }

inline fn Tally.add_cell(edit self, cell: Weather, weight: Int) {
  @weight += weight
  @danger += weight * danger(cell.wind, cell.wave)
  if cell.wind != unknown { @winds[cell.from] += weight * cell.wind }
}

fn Tally.add(edit self, other: Tally) {
  @weight += other.weight
  @danger += other.danger
  for point in 0..compass_points { @winds[point] += other.winds[point] }
}

fn Tally.misdirection(self, from: Int) -> Int {
  var total = 0
  for point, strength in @winds {
    apart = (point - from).abs()
    total += strength * min(apart, compass_points - apart)
  }

  total
}

fn Tally.best_direction(self) -> CompassPoint {
  var best = 0, least = @misdirection(0)
  for from in 1..compass_points {
    error = @misdirection(from)
    if error < least { (best, least) = (from, error) }
  }

  u8(best)
}

fn Tally.waste(self, bound: Weather) -> Int {
  excess = @weight * danger(bound.wind, bound.wave) - @danger
  if bound.wind == unknown { excess } else { excess + cost_of_turn * @misdirection(bound.from) }
}

pub type Summary {
  wind: Level = 0,
  wave: Level = 0,
  reachable: Tally = Tally {},
  others: Tally = Tally {},
}

pub fn Survey.summarize(self, extent: Extent) -> Summary {
  var summary = Summary {}
  for time in extent.times.low..extent.times.high {
    for row in extent.rows.low..extent.rows.high {
      start = layout.offset_of(@grid.coverage, Cell { time, row, column: extent.columns.low })
      end = start + extent.columns.length()
      summary.add_row(@grid.cells[start..end], @is_reachable[start..end], @weights[time])
    }
  }

  summary
}

fn Summary.add_row(edit self, cells: [Weather], is_reachable: [Bool], weight: Int) {
  require is_reachable.size == cells.size

  for at, cell in cells {
    @wind = max(@wind, cell.wind)
    @wave = max(@wave, cell.wave)
    if is_reachable[at] and cell.wave != land {
      @reachable.add_cell(cell, weight)
    } else {
      @others.add_cell(cell, 1)
    }
  }
}

pub fn Summary.of_all(parts: [Summary]) -> Summary {
  var total = Summary {}
  for part in parts {
    total.wind = max(total.wind, part.wind)
    total.wave = max(total.wave, part.wave)
    total.reachable.add(part.reachable)
    total.others.add(part.others)
  }

  total
}

// The direction is the one that best fits the wind where the ship could be, if there's any.
pub fn Summary.weather(self) -> Weather {
  tally = if @reachable.winds.any(strength => strength > 0) { @reachable } else { @others }
  Weather { wind: @wind, wave: @wave, from: tally.best_direction() }
}

pub fn Summary.waste(self) -> Waste {
  bound = @weather()
  (@reachable.waste(bound), @others.waste(bound))
}
