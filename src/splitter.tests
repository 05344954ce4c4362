import ./coverage { Axis, Cell, Coverage }
import ./grid { Grid }
import ./weather { Weather }

// A row of cells with these wind levels.
fn row_of(winds: [u8]) -> Grid {
  one = Axis { start: 0, step: 1, cells: 1 }
  coverage = Coverage { hours: one, latitudes: one, longitudes: Axis { ..one, cells: winds.size } }
  Grid { coverage, cells: winds.map(wind => Weather { wind, wave: 1, from: 0 }) }
}

// Returns the wind level that each cell has after some splits.
fn winds_after(splits: Int, winds: [u8], is_reachable: [Bool]) -> List<u8> {
  grid = row_of(winds)
  survey = Survey(grid, is_reachable)
  var splitter = Splitter(survey)
  for _ in 0..splits { expect splitter.split_next(survey) }
  List.filled_by(winds.size, column => {
    box = splitter.tree.last_where(node => node.extent.has(Cell { time: 0, row: 0, column }))
    box?.weather.wind else panic("the root has every cell")
  })
}

test "a stormy box is split before a calm one" {
  expect winds_after(2, [2, 4, 28, 30], [true; 4]) == [4, 4, 28, 30]
}

test "a hurricane is split before a breeze" {
  expect winds_after(2, [5, 7, 45, 70], [true; 4]) == [7, 7, 45, 70]
}

test "a reachable breeze is split before a hurricane that's out of reach" {
  is_reachable = [true, true, false, false]
  expect winds_after(2, [2, 3, 20, 60], is_reachable) == [2, 3, 60, 60]
  expect winds_after(3, [2, 3, 20, 60], is_reachable) == [2, 3, 20, 60]
}

test "weather that's the same everywhere is never split" {
  grid = row_of([7; 9])
  survey = Survey(grid, [true; 9])
  var splitter = Splitter(survey)
  expect not splitter.split_next(survey)
}

test "when no cut helps at once, the box is halved" {
  grid = row_of([9, 1, 1, 1, 1, 1, 1, 9])
  survey = Survey(grid, [true; 8])
  var splitter = Splitter(survey)
  expect splitter.split_next(survey)
  expect splitter.tree[1..].map(node => node.extent.columns.length()) == [4, 4]
}
