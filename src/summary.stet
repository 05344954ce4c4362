// Sums up the cells of a box, to give its weather and a measure of how much that overstates them.
import ./coverage { Cell, Extent }
import ./grid { Grid }
import ./layout
import ./weather { CompassPoint, Level, Weather, compass_points, land, unknown }

// How much a box overstates its reachable cells, and then the others. Since these compare in that
// order, no gain elsewhere outweighs one where the ship could be. It's zero only for an exact box.
pub type Waste = (Int, Int)

// A forecast, with how much each of its cells matters.
pub type Survey { pub readonly grid: read Grid, is_reachable: [Bool], weights: List<Int> }

// The reachable cells at each time share about this much weight. So a cell counts for more early in
// the voyage, when there are few places where the ship could be.
const weight_per_time = 1 << 16

pub fn Survey.new(grid: Grid, is_reachable: [Bool]) -> Survey {
  require is_reachable.size == grid.cells.size

  maps = is_reachable.chunks(layout.map_size(grid.coverage))
  weights = maps.map(map => weight_per_time / (map.count(flag => flag) + 1) + 1)
  Survey { grid, is_reachable, weights }
}

// Danger grows with the square of a level, so a knot too many matters more in a storm. But a hole
// in the forecast has the top level, and would take all the bytes. So the growth past hurricane
// force is added up apart, and counts only in a box that's known.
const hurricane_wind = 40
const hurricane_wave = 70
const wind_danger = List.filled_by(256, level => 3 * min(level, hurricane_wind).pow(2) + level)
const wave_danger = List.filled_by(256, level => min(level, hurricane_wave).pow(2) + level)

fn danger(wind: Level, wave: Level) -> Int { wind_danger[wind] + wave_danger[wave] }

fn wind_beyond(level: Level) -> Int {
  3 * max(Int(level) * level - hurricane_wind * hurricane_wind, 0)
}

fn wave_beyond(level: Level) -> Int { max(Int(level) * level - hurricane_wave * hurricane_wave, 0) }

// What it costs to show a bound for a cell, apart from its direction.
spec fn cost(bound: Weather, cell: Weather) -> Int {
  danger(bound.wind, bound.wave)
    - danger(cell.wind, cell.wave)
    + (if bound.wind == unknown { 0 } else { wind_beyond(bound.wind) - wind_beyond(cell.wind) })
    + (if bound.wave == unknown { 0 } else { wave_beyond(bound.wave) - wave_beyond(cell.wave) })
}

// Any wind or waves that a bound overstates have a cost.
pub proof fn overstating_is_never_free(bound: Weather, cell: Weather) {
  require bound.bounds(cell)
  claim cost(bound, cell) >= 0
  claim (cost(bound, cell) == 0) == (bound.wind == cell.wind and bound.wave == cell.wave)

  danger_is_a_square(bound.wind)
  danger_is_a_square(bound.wave)
  danger_is_a_square(cell.wind)
  danger_is_a_square(cell.wave)
}

// Overstating by the same amount costs more where the wind or the waves are higher.
pub proof fn storms_cost_more(fair: Level, stormy: Level, too_many: Level, other: Weather) {
  require fair < stormy, too_many > 0, Int(stormy) + too_many < unknown
  claim cost(Weather { ..other, wind: stormy + too_many }, Weather { ..other, wind: stormy })
    > cost(Weather { ..other, wind: fair + too_many }, Weather { ..other, wind: fair })
  claim cost(Weather { ..other, wave: stormy + too_many }, Weather { ..other, wave: stormy })
    > cost(Weather { ..other, wave: fair + too_many }, Weather { ..other, wave: fair })

  danger_is_a_square(fair)
  danger_is_a_square(stormy)
  danger_is_a_square(fair + too_many)
  danger_is_a_square(stormy + too_many)
}

// So does hiding them in a box that's unknown.
pub proof fn hidden_storms_cost_more(fair: Level, stormy: Level, other: Weather) {
  require fair < stormy < unknown
  claim cost(Weather { ..other, wind: unknown }, Weather { ..other, wind: stormy })
    > cost(Weather { ..other, wind: unknown }, Weather { ..other, wind: fair })
  claim cost(Weather { ..other, wave: unknown }, Weather { ..other, wave: stormy })
    > cost(Weather { ..other, wave: unknown }, Weather { ..other, wave: fair })
}

proof fn danger_is_a_square(level: Level) {
  claim wind_danger[level] + wind_beyond(level) == 3 * level * level + level
  claim wave_danger[level] + wave_beyond(level) == level * level + level
  claim wind_danger[level] == 3 * min(level, 40) * min(level, 40) + level
  claim wave_danger[level] == min(level, 70) * min(level, 70) + level
}

// What it costs to be one compass point off, for each level of wind.
const cost_of_turn = 3

// Weighted sums over some cells. `winds` has the strength of the wind from each direction.
type Tally {
  weight: Int = 0,
  danger: Int = 0,
  wind_beyond: Int = 0,
  wave_beyond: Int = 0,
  winds: [Int; compass_points] = [0; compass_points],
}

// The weighted cost of showing one bound for all of a tally's cells.
spec fn total_cost(tally: Tally, bound: Weather) -> Int {
  tally.weight * danger(bound.wind, bound.wave)
    - tally.danger
    + (if bound.wind == unknown {
      0
    } else {
      tally.weight * wind_beyond(bound.wind) - tally.wind_beyond
    })
    + (if bound.wave == unknown {
      0
    } else {
      tally.weight * wave_beyond(bound.wave) - tally.wave_beyond
    })
}

inline fn Tally.add_cell(edit self, cell: Weather, weight: Int) {
  claim every bound: Weather {
    total_cost(self, bound) == total_cost(old self, bound) + weight * cost(bound, cell)
  }

  @weight += weight
  @danger += weight * danger(cell.wind, cell.wave)
  if cell.wind > hurricane_wind { @wind_beyond += weight * wind_beyond(cell.wind) }
  if cell.wave > hurricane_wave { @wave_beyond += weight * wave_beyond(cell.wave) }
  if cell.wind != unknown { @winds[cell.from] += weight * cell.wind }
}

fn Tally.add(edit self, other: Tally) {
  claim every bound: Weather {
    total_cost(self, bound) == total_cost(old self, bound) + total_cost(other, bound)
  }

  @weight += other.weight
  @danger += other.danger
  @wind_beyond += other.wind_beyond
  @wave_beyond += other.wave_beyond
  for point in 0..compass_points { @winds[point] += other.winds[point] }
}

fn Tally.misdirection(self, from: Int) -> Int {
  var total = 0
  for point, strength in @winds {
    apart = (point - from).abs()
    total += strength * min(apart, compass_points - apart)
  }

  total
}

fn Tally.best_direction(self) -> CompassPoint {
  var best = 0, least = @misdirection(0)
  for from in 1..compass_points {
    error = @misdirection(from)
    if error < least { (best, least) = (from, error) }
  }

  u8(best)
}

fn Tally.waste(self, bound: Weather) -> Int {
  claim result
    == total_cost(self, bound)
      + if bound.wind == unknown { 0 } else { cost_of_turn * @misdirection(bound.from) }

  var excess = @weight * danger(bound.wind, bound.wave) - @danger
  if bound.wind != unknown { excess += @weight * wind_beyond(bound.wind) - @wind_beyond }
  if bound.wave != unknown { excess += @weight * wave_beyond(bound.wave) - @wave_beyond }
  if bound.wind == unknown { excess } else { excess + cost_of_turn * @misdirection(bound.from) }
}

pub type Summary {
  wind: Level = 0,
  wave: Level = 0,
  reachable: Tally = Tally {},
  others: Tally = Tally {},
}

pub fn Survey.summarize(self, extent: Extent) -> Summary {
  var summary = Summary {}
  for time in extent.times.low..extent.times.high {
    for row in extent.rows.low..extent.rows.high {
      start = layout.offset_of(@grid.coverage, Cell { time, row, column: extent.columns.low })
      end = start + extent.columns.length()
      summary.add_row(@grid.cells[start..end], @is_reachable[start..end], @weights[time])
    }
  }

  summary
}

fn Summary.add_row(edit self, cells: [Weather], is_reachable: [Bool], weight: Int) {
  require is_reachable.size == cells.size

  for at, cell in cells {
    @wind = max(@wind, cell.wind)
    @wave = max(@wave, cell.wave)
    if is_reachable[at] and cell.wave != land {
      @reachable.add_cell(cell, weight)
    } else {
      @others.add_cell(cell, 1)
    }
  }
}

pub fn Summary.of_all(parts: [Summary]) -> Summary {
  var total = Summary {}
  for part in parts {
    total.wind = max(total.wind, part.wind)
    total.wave = max(total.wave, part.wave)
    total.reachable.add(part.reachable)
    total.others.add(part.others)
  }

  total
}

// The direction is the one that best fits the wind where the ship could be, if there's any.
pub fn Summary.weather(self) -> Weather {
  tally = if @reachable.winds.any(strength => strength > 0) { @reachable } else { @others }
  Weather { wind: @wind, wave: @wave, from: tally.best_direction() }
}

pub fn Summary.waste(self) -> Waste {
  bound = @weather()
  (@reachable.waste(bound), @others.waste(bound))
}
