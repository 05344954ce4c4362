import random
import ./grid { row_of }

const breeze = Weather { wind: 5, wave: 5, from: 2 }
const gale = Weather { wind: 20, wave: 30, from: 12 }

fn summary_of(cells: [Weather], is_reachable: [Bool]) -> Summary {
  grid = row_of(cells)
  Survey(grid, is_reachable).summarize(grid.coverage.extent())
}

test "a box is bounded by all its cells, and takes its direction from the reachable ones" {
  expect summary_of([breeze, gale], [true, false]).weather() == Weather { ..gale, from: 2 }
  expect summary_of([breeze, gale], [false, false]).weather() == gale
}

test "winds either side of north average to north" {
  cells = [Weather { ..gale, from: 15 }, Weather { ..gale, from: 0 }, Weather { ..gale, from: 1 }]
  expect summary_of(cells, [true; 3]).weather().from == 0
}

test "only an exact box has no waste" (a: Weather, b: Weather, is_reachable: [Bool; 2]) {
  has_one_direction = a.from == b.from or a.wind == 0 or a.wind == unknown
  is_exact = a.wind == b.wind and a.wave == b.wave and has_one_direction
  expect (summary_of([a, b], is_reachable).waste() == (0, 0)) == is_exact
}

test "two knots too many matter more in a gale" {
  in_gale = summary_of([gale, Weather { ..gale, wind: 21 }], [true; 2]).waste()
  in_breeze = summary_of([breeze, Weather { ..breeze, wind: 6 }], [true; 2]).waste()
  expect in_gale > in_breeze
}

test "so does a level too many in the worst wind and waves, however far past hurricane force" {
  level = each(u8(21), 40, 70, 149)
  mild = summary_of([gale, Weather { ..gale, wind: 21 }], [true; 2]).waste()
  wild = [Weather { ..gale, wind: level }, Weather { ..gale, wind: level + 1 }]
  expect summary_of(wild, [true; 2]).waste() > mild
  low = summary_of([breeze, Weather { ..breeze, wave: 6 }], [true; 2]).waste()
  high = [Weather { ..breeze, wave: level }, Weather { ..breeze, wave: level + 1 }]
  expect summary_of(high, [true; 2]).waste() > low
}

test "a box matters more if all its wind or waves are raised, with or without holes" (seed: u32) {
  var rng = random.new(seed), levels = List<Level>()
  for _ in 0..2 + rng.below(6) {
    levels.push(if rng.below(4) == 0 { unknown } else { u8(1 + rng.below(75)) })
  }

  if levels.all(level => level == levels[0]) { return }  // It's exact.
  rise = u8(1 + rng.below(75))
  (is_wind, is_reachable) = (each(true, false), List.filled(levels.size, each(true, false)))
  wastes = [0, rise].map(more => {
    cells = levels.map(level => {
      raised = if level == unknown { unknown } else { level + more }
      if is_wind { Weather { ..breeze, wind: raised } } else { Weather { ..breeze, wave: raised } }
    })

    summary_of(cells, is_reachable).waste()
  })

  expect wastes[1] > wastes[0]
}

test "a hole in the forecast doesn't outweigh a hurricane" {
  hole = summary_of([gale, Weather { ..gale, wind: unknown }], [true; 2])
  hurricane = summary_of([Weather { ..gale, wind: 45 }, Weather { ..gale, wind: 70 }], [true; 2])
  expect hole.waste() < hurricane.waste()
}

test "the ship can't be on land" {
  expect summary_of([Weather { ..breeze, wave: land }, gale], [true; 2]).waste().0 == 0
}
