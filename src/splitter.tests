import random
import ./coverage { Axis, Cell, Coverage }
import ./grid { Grid, row_of }
import ./weather { Weather, land, unknown }

// A row of cells with these wind levels.
fn row_of_winds(winds: [u8]) -> Grid {
  row_of(winds.map(wind => Weather { wind, wave: 1, from: 0 }))
}

// Returns the wind level that each cell has after some splits.
fn winds_after(splits: Int, winds: [u8], is_reachable: [Bool]) -> List<u8> {
  grid = row_of_winds(winds)
  survey = Survey(grid, is_reachable)
  var splitter = Splitter(survey)
  for _ in 0..splits { expect splitter.split_next(survey) }
  List.filled_by(winds.size, column => {
    box = splitter.tree.last_where(node => node.extent.has(Cell { time: 0, row: 0, column }))
    box?.weather.wind else panic("the root has every cell")
  })
}

test "a stormy box is split before a calm one" {
  expect winds_after(2, [2, 4, 28, 30], [true; 4]) == [4, 4, 28, 30]
}

test "a hurricane is split before a breeze" {
  expect winds_after(2, [5, 7, 45, 70], [true; 4]) == [7, 7, 45, 70]
}

test "a hurricane that a hole makes unknown is shown before a breeze that one does" {
  (west, east) = each((u8(50), u8(5)), (u8(5), u8(50)))
  winds = [[unknown], List.filled(8, west), List.filled(8, east), [unknown]].join([])
  for splits in 1..=4 {
    shown = winds_after(splits, winds, [true; 18])
    (in_hurricane, in_breeze) = if west > east {
      (shown[4], shown[13])
    } else {
      (shown[13], shown[4])
    }

    expect in_hurricane == 50 or in_breeze == unknown
  }
}

test "a reachable breeze is split before a hurricane that's out of reach" {
  is_reachable = [true, true, false, false]
  expect winds_after(2, [2, 3, 20, 60], is_reachable) == [2, 3, 60, 60]
  expect winds_after(3, [2, 3, 20, 60], is_reachable) == [2, 3, 20, 60]
}

test "weather that's the same everywhere is never split" {
  grid = row_of_winds([7; 9])
  survey = Survey(grid, [true; 9])
  var splitter = Splitter(survey)
  expect not splitter.split_next(survey)
}

test "when no cut helps at once, the box is halved" {
  grid = row_of_winds([9, 1, 1, 1, 1, 1, 1, 9])
  survey = Survey(grid, [true; 8])
  var splitter = Splitter(survey)
  expect splitter.split_next(survey)
  expect splitter.tree[1..].map(node => node.extent.columns.length()) == [4, 4]
}

// A cell of a test's grid, with all that the order of splits depends on.
type Spot { cell: Cell, weather: Weather, is_reachable: Bool }

// Lists a block's cells in the order of a grid's.
fn cells_of(sides: [Int]) -> List<Cell> {
  List.filled_by(sides[0] * sides[1] * sides[2], at => Cell {
    time: at / sides[2] / sides[1],
    row: at / sides[2] % sides[1],
    column: at % sides[2],
  })
}

// Splits until every box is exact. Returns the tree, and its nodes in the order they were split.
fn split_all(sides: [Int], spots: [Spot], limits: Limits?) -> (List<Node>, List<Size>) {
  axes = sides.map(cells => Axis { start: 0, step: 1, cells })
  coverage = Coverage { hours: axes[0], latitudes: axes[1], longitudes: axes[2] }
  grid = Grid { coverage, cells: spots.map(spot => spot.weather) }
  is_reachable = spots.map(spot => spot.is_reachable)
  survey = Survey(grid, is_reachable, limits)
  var splitter = Splitter(survey), order = List<Size>()
  while splitter.split_next(survey) {
    at = splitter.tree.find_where(node => node.split?.first_part == splitter.tree.size - 2)
    order.push(at else panic("the newest parts have a parent"))
  }

  (copy splitter.tree, order)
}

// What it costs to show one level for another, where `scale` is 3 for wind and 1 for waves.
fn plain_cost(shown: Int, actual: Int, scale: Int, hurricane: Int) -> Int {
  if shown == actual { return 0 }
  if shown == unknown {
    return scale * (hurricane.pow(2) + actual.pow(2)) + hurricane + actual
  }

  scale * (shown.pow(2) - actual.pow(2)) + shown - actual
}

fn is_plainly_clear(weather: Weather, limits: Limits) -> Bool {
  weather.wind != unknown
    and land < weather.wave < unknown
    and 2.0 * F64(weather.wind) <= limits.knots
    and F64(weather.wave) <= 5.0 * limits.meters
}

// Works out a box's waste a cell at a time.
fn plain_waste(box: Node, spots: [Spot], limits: Limits?) -> Waste {
  var reachable = 0, others = 0
  for spot in spots.filter(each => box.extent.has(each.cell)) {
    apart = (Int(box.weather.from) - spot.weather.from).abs()
    cost = plain_cost(box.weather.wind, spot.weather.wind, 3, 40)
      + plain_cost(box.weather.wave, spot.weather.wave, 1, 70)
      + if box.weather.wind == unknown { 0 } else { 3 * min(apart, 16 - apart) * spot.weather.wind }
    if spot.is_reachable and spot.weather.wave != land {
      sharing = spots.count(each => each.is_reachable and each.cell.time == spot.cell.time)
      is_false_alarm = limits is some(given)
        and is_plainly_clear(spot.weather, given)
        and not is_plainly_clear(box.weather, given)
      reachable += (cost + 15_000 * Int(is_false_alarm)) * (65_536 / (sharing + 1) + 1)
    } else {
      others += cost
    }
  }

  (reachable, others)
}

fn is_wrong_in_reach(box: Node, spots: [Spot]) -> Bool {
  spots.any(spot => {
    has_direction = spot.weather.wind != 0 and spot.weather.wind != unknown
    shown = if has_direction {
      box.weather
    } else {
      Weather { ..box.weather, from: spot.weather.from }
    }

    box.extent.has(spot.cell)
      and spot.is_reachable
      and spot.weather.wave != land
      and shown != spot.weather
  })
}

test "in any weather, the box that's split is the most wasteful, and reach comes first" (
  seed: u32,
) {
  var rng = random.new(seed), spots = List<Spot>()
  var sides: List<Int> = [1 + rng.below(3), 1 + rng.below(3), 1 + rng.below(11)]
  rng.shuffle(edit sides)
  for cell in cells_of(sides) {
    wind = [unknown, 0].get(rng.below(30)) else u8(rng.below([4, 151][seed % 2]))
    wave = [unknown, land, land].get(rng.below(30)) else u8(1 + rng.below([200, 3][seed / 2 % 2]))
    weather = Weather { wind, wave, from: u8(rng.below([1, 16][seed / 4 % 2])) }
    spots.push(Spot { cell, weather, is_reachable: rng.below(3) == 0 })
  }

  limits: Limits? = each(none, Limits { knots: [4.0, 200.0][seed % 2], meters: 30.0 })
  (tree, order) = split_all(sides, spots, limits)
  wastes = tree.map(node => plain_waste(node, spots, limits))
  is_wrong = tree.map(node => is_wrong_in_reach(node, spots))
  var boxes: List<Size> = [0]
  for done, at in order {
    expect boxes.all(other => wastes[other] <= wastes[at])
    expect is_wrong[at] or not boxes.any(other => is_wrong[other])
    boxes.retain(other => other != at)
    boxes.extend([2 * done + 1, 2 * done + 2])
  }

  expect boxes.all(at => wastes[at] == (0, 0))
}

test "of two boxes of a size, the stormy one is split first, in wind or waves, wherever it lies" {
  (axis, stormy_half, is_wind) = (each(0..3), each(0..2), each(true, false))
  storm = each(17, 40, 100)
  var sides = [2, 2, 2]
  sides[axis] = 4

  // Each half is a checkerboard of two levels.
  spots = cells_of(sides).map(cell => {
    is_stormy = [cell.time, cell.row, cell.column][axis] / 2 == stormy_half
    level = u8((if is_stormy { storm } else { 4 }) + (cell.time + cell.row + cell.column) % 2)
    weather = if is_wind {
      Weather { wind: level, wave: 1, from: 0 }
    } else {
      Weather { wind: 1, wave: level, from: 0 }
    }

    Spot { cell, weather, is_reachable: true }
  })

  (tree, order) = split_all(sides, spots, each(none, Limits { knots: 20.0, meters: 2.0 }))
  for (size, each_half) in [(8, 1), (4, 2), (2, 4)] {
    boxes = order
      .map(at => tree[at])
      .filter(box => spots.count(spot => box.extent.has(spot.cell)) == size)
    expect boxes.map(box => max(box.weather.wind, box.weather.wave) >= storm)
      == List.filled(each_half, true) + List.filled(each_half, false)
  }
}
