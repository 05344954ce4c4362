// Sums up the cells of a box, to give its weather and a measure of how much that overstates them.
import ./coverage { Cell, Extent }
import ./grid { Grid }
import ./layout
import ./limits { Limits }
import ./weather { CompassPoint, Level, Weather, compass_points, land, unknown }

// How much a box overstates its reachable cells, and then the others. Since these compare in that
// order, no gain elsewhere outweighs one where the ship could be. It's zero only for an exact box.
pub type Waste = (Int, Int)

// A forecast, with how much each of its cells matters.
pub type Survey {
  pub readonly grid: read Grid,
  pub readonly limits: Limits?,
  is_reachable: [Bool],
  weights: List<Int>,
}

// The reachable cells at each time share about this much weight. So a cell counts for more early in
// the voyage, when there are few places where the ship could be.
const weight_per_time = 1 << 16

pub fn Survey.new(grid: Grid, is_reachable: [Bool], limits: Limits? = none) -> Survey {
  require is_reachable.size == grid.cells.size

  maps = is_reachable.chunks(layout.map_size(grid.coverage))
  weights = maps.map(map => weight_per_time / (map.count(flag => flag) + 1) + 1)
  Survey { grid, limits, is_reachable, weights }
}

// `hurricane` is the level of 80 knots or 14 m.
table Measure | scale: Int | hurricane: Level {
  wind        | 3          | 40
  wave        | 1          | 70
}

// Danger grows with the square of a level, so a knot too many matters more in a storm.
inline fn Measure.danger(self, level: Level) -> Int { @scale * level * level + level }

// What it costs to show a bound for a level. To show it as unknown costs all the danger that's
// hidden, and as much again as a hurricane's, since the ship has to allow for one. That's far less
// than `unknown` would cost as a level, so a hole in the forecast can't take all the bytes.
spec fn Measure.cost(self, bound: Level, level: Level) -> Int {
  if level == unknown { return 0 }
  if bound == unknown { return @danger(@hurricane) + @danger(level) }
  @danger(bound) - @danger(level)
}

// What it costs to show a bound for a cell, apart from its direction.
spec fn cost(bound: Weather, cell: Weather) -> Int {
  Measure.wind.cost(bound.wind, cell.wind) + Measure.wave.cost(bound.wave, cell.wave)
}

// Any wind or waves that a bound overstates have a cost.
pub proof fn overstating_is_never_free(bound: Weather, cell: Weather) {
  require bound.bounds(cell)
  claim cost(bound, cell) >= 0
  claim (cost(bound, cell) == 0) == (bound.wind == cell.wind and bound.wave == cell.wave)
}

// Overstating by the same amount costs more where the wind or the waves are higher.
pub proof fn storms_cost_more(fair: Level, stormy: Level, too_many: Level, other: Weather) {
  require fair < stormy, too_many > 0, Int(stormy) + too_many < unknown
  claim cost(Weather { ..other, wind: stormy + too_many }, Weather { ..other, wind: stormy })
    > cost(Weather { ..other, wind: fair + too_many }, Weather { ..other, wind: fair })
  claim cost(Weather { ..other, wave: stormy + too_many }, Weather { ..other, wave: stormy })
    > cost(Weather { ..other, wave: fair + too_many }, Weather { ..other, wave: fair })
}

// So does hiding them in a box that's unknown.
pub proof fn hidden_storms_cost_more(fair: Level, stormy: Level, other: Weather) {
  require fair < stormy < unknown
  claim cost(Weather { ..other, wind: unknown }, Weather { ..other, wind: stormy })
    > cost(Weather { ..other, wind: unknown }, Weather { ..other, wind: fair })
  claim cost(Weather { ..other, wave: unknown }, Weather { ..other, wave: stormy })
    > cost(Weather { ..other, wave: unknown }, Weather { ..other, wave: fair })
}

// What it costs to be one compass point off, for each level of wind.
const cost_of_turn = 3

// On the demo, half as much would barely halve the false alarms, and more would remove few others
// for the detail that it takes from storms.
const cost_of_false_alarm = 15_000

// Weighted sums for wind or for waves, over the cells in which that's known.
type Sums { weight: Int = 0, danger: Int = 0 }

inline fn Sums.add_level(edit self, measure: Measure, level: Level, weight: Int) {
  if level == unknown { return }
  @weight += weight
  @danger += weight * measure.danger(level)
}

fn Sums.plus(self, other: Sums) -> Sums {
  Sums { weight: @weight + other.weight, danger: @danger + other.danger }
}

fn Sums.waste(self, measure: Measure, bound: Level) -> Int {
  if bound == unknown { return @weight * measure.danger(measure.hurricane) + @danger }
  @weight * measure.danger(bound) - @danger
}

// Weighted sums over some cells. `winds` has the strength of the wind from each direction.
type Tally {
  wind: Sums = Sums {},
  wave: Sums = Sums {},
  winds: [Int; compass_points] = [0; compass_points],
}

// The weighted cost of showing one bound for all of a tally's cells.
spec fn total_cost(tally: Tally, bound: Weather) -> Int {
  summed_cost(tally.wind, :wind, bound.wind) + summed_cost(tally.wave, :wave, bound.wave)
}

spec fn summed_cost(sums: Sums, measure: Measure, bound: Level) -> Int {
  sums.weight * measure.cost(bound, 0) + if bound == unknown { sums.danger } else { -sums.danger }
}

inline fn Tally.add_cell(edit self, cell: Weather, weight: Int) {
  claim every bound: Weather {
    total_cost(self, bound) == total_cost(old self, bound) + weight * cost(bound, cell)
  }

  @wind.add_level(:wind, cell.wind, weight)
  @wave.add_level(:wave, cell.wave, weight)
  if cell.wind != unknown { @winds[cell.from] += weight * cell.wind }
}

fn Tally.add(edit self, other: Tally) {
  claim every bound: Weather {
    total_cost(self, bound) == total_cost(old self, bound) + total_cost(other, bound)
  }

  @wind = @wind.plus(other.wind)
  @wave = @wave.plus(other.wave)
  for point in 0..compass_points { @winds[point] += other.winds[point] }
}

fn Tally.misdirection(self, from: Int) -> Int {
  var total = 0
  for point, strength in @winds {
    apart = (point - from).abs()
    total += strength * min(apart, compass_points - apart)
  }

  total
}

fn Tally.best_direction(self) -> CompassPoint {
  var best = 0, least = @misdirection(0)
  for from in 1..compass_points {
    error = @misdirection(from)
    if error < least { (best, least) = (from, error) }
  }

  u8(best)
}

fn Tally.waste(self, bound: Weather) -> Int {
  claim result
    == total_cost(self, bound)
      + if bound.wind == unknown { 0 } else { cost_of_turn * @misdirection(bound.from) }

  excess = @wind.waste(:wind, bound.wind) + @wave.waste(:wave, bound.wave)
  if bound.wind == unknown { excess } else { excess + cost_of_turn * @misdirection(bound.from) }
}

// With limits, `clear_weight` is that of the reachable cells that are clear. `alarm_weight` is that
// of the cells that aren't clear, reachable or not.
pub type Summary {
  wind: Level = 0,
  wave: Level = 0,
  reachable: Tally = Tally {},
  others: Tally = Tally {},
  clear_weight: Int = 0,
  alarm_weight: Int = 0,
}

pub fn Survey.summarize(self, extent: Extent) -> Summary {
  var summary = Summary {}
  for time in extent.times.low..extent.times.high {
    for row in extent.rows.low..extent.rows.high {
      start = layout.offset_of(@grid.coverage, Cell { time, row, column: extent.columns.low })
      end = start + extent.columns.length()
      (cells, is_reachable) = (@grid.cells[start..end], @is_reachable[start..end])
      summary.add_row(cells, is_reachable, @weights[time])
      if @limits is some(limits) {
        summary.judge_row(cells, is_reachable, @weights[time], limits)
      }
    }
  }

  summary
}

fn Summary.add_row(edit self, cells: [Weather], is_reachable: [Bool], weight: Int) {
  require is_reachable.size == cells.size

  for at, cell in cells {
    @wind = max(@wind, cell.wind)
    @wave = max(@wave, cell.wave)
    if is_reachable[at] and cell.wave != land {
      @reachable.add_cell(cell, weight)
    } else {
      @others.add_cell(cell, 1)
    }
  }
}

fn Summary.judge_row(
  edit self,
  cells: [Weather],
  is_reachable: [Bool],
  weight: Int,
  limits: Limits,
) {
  require is_reachable.size == cells.size

  for at, cell in cells {
    if not limits.is_clear(cell) {
      @alarm_weight += weight
    } else if is_reachable[at] {
      @clear_weight += weight
    }
  }
}

pub fn Summary.of_all(parts: [Summary]) -> Summary {
  var total = Summary {}
  for part in parts {
    total.wind = max(total.wind, part.wind)
    total.wave = max(total.wave, part.wave)
    total.reachable.add(part.reachable)
    total.others.add(part.others)
    total.clear_weight += part.clear_weight
    total.alarm_weight += part.alarm_weight
  }

  total
}

// The direction is the one that best fits the wind where the ship could be, if there's any.
pub fn Summary.weather(self) -> Weather {
  tally = if @reachable.winds.any(strength => strength > 0) { @reachable } else { @others }
  Weather { wind: @wind, wave: @wave, from: tally.best_direction() }
}

pub fn Summary.waste(self, limits: Limits? = none) -> Waste {
  bound = @weather()
  (@reachable.waste(bound) + cost_of_false_alarm * @false_alarms(limits), @others.waste(bound))
}

// Returns the weight of the box's false alarms.
fn Summary.false_alarms(self, limits: Limits?) -> Int {
  given = limits else return 0
  if given.is_clear(Weather { wind: @wind, wave: @wave, from: 0 }) { 0 } else { @clear_weight }
}

// A cut removes no false alarm unless a whole part is clear, which often takes several cuts. This
// cost leads toward that, since it's highest when half of a box is clear (it's the Gini impurity).
pub fn Summary.cost_of_mixing(self, limits: Limits?) -> F64 {
  (clear, alarming) = (F64(@false_alarms(limits)), F64(@alarm_weight))
  if clear == 0.0 { return 0.0 }
  F64(cost_of_false_alarm) * 2.0 * clear * alarming / (clear + alarming)
}
