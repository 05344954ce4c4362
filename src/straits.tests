import random

// Cells of a degree, from 0°N 0°E to 4°N 4°E.
const patch = Coverage {
  hours: Axis { start: 0, step: 3, cells: 2 },
  latitudes: Axis { start: 0, step: degree, cells: 4 },
  longitudes: Axis { start: 0, step: degree, cells: 4 },
}

// Returns the row and the column of each square.
fn squares_of(waypoints: Str, coverage: Coverage) -> List<(Int, Int)> {
  squares_along(Route.parse("lat,lon\n{waypoints}"), coverage)
    .map(square => (Int(square.row), Int(square.column)))
    .sorted()
}

test "a route has the squares that it enters, however briefly" {
  expect squares_of("1.5,2.5", patch) == [(1, 2)]
  expect squares_of("0.9,1.102\n1.102,0.9", patch) == [(0, 1), (1, 0), (1, 1)]
  expect squares_of("2.5,-9\n2.5,9", patch) == [(2, 0), (2, 1), (2, 2), (2, 3)]
  expect squares_of("9,9\n9,-9", patch) == []
}

test "an edge has the squares on both sides, and a corner has all four" {
  expect squares_of("0.5,2\n1.5,2", patch) == [(0, 1), (0, 2), (1, 1), (1, 2)]
  expect squares_of("3,3", patch) == [(2, 2), (2, 3), (3, 2), (3, 3)]
}

test "a leg has the square that it bends into, and a pole has all of its row" {
  arctic = Coverage {
    ..patch,
    latitudes: Axis { start: 86 * degree, step: degree, cells: 4 },
    longitudes: Axis { start: 0, step: 90 * degree, cells: 4 },
  }

  expect squares_of("86.9,10\n86.9,80", arctic) == [(0, 0), (1, 0)]
  expect squares_of("89.5,45\n89.5,225", arctic) == [(3, 0), (3, 1), (3, 2), (3, 3)]
}

test "on any grid, a route has every square that it's in, and none that it's a cell clear of" (
  seed: u32,
) {
  var rng = random.new(seed), waypoints = List<Position>()
  (height, width) = (degree / [1, 4, 12][rng.below(3)], degree / [1, 4, 12][rng.below(3)])
  coverage = Coverage {
    ..patch,
    latitudes: Axis { start: [-1, 55, 75, -82][rng.below(4)] * degree, step: height, cells: 8 },
    longitudes: Axis { start: [0, 180, 359][rng.below(3)] * degree, step: width, cells: 12 },
  }

  grain = [1, 150][rng.below(2)]  // The coarse one often puts a waypoint on an edge.
  for _ in 0..1 + rng.below(3) {
    east = coverage.longitudes.start + rng.below(14 * width) / grain * grain - width
    waypoints.push(Position {
      latitude: coverage.latitudes.start + rng.below(8 * height) / grain * grain,
      longitude: east.floor_mod(full_circle),
    })
  }

  route = Route.through(waypoints)
  squares = squares_along(route, coverage)
  looks = route.legs.flat_map(leg => {
    List.filled_by(501, step => leg.position_after(leg.miles * F64(step) / 500.0))
  })

  for look in looks {
    cell = coverage.cell_at(0, look) else continue
    expect squares.has(Square { row: cell.row, column: cell.column })
  }

  // The looks are far less than half a cell apart.
  for square in squares {
    expect looks.any(look => {
      north = look.latitude - coverage.latitudes.edge(square.row)
      east = look.longitude - coverage.longitudes.edge(square.column)
      (north - height / 2).abs() < height and (east + width / 2).floor_mod(full_circle) < 2 * width
    })
  }
}

test "a square that's land only at times keeps the waves that it has" {
  ashore = Weather { wind: 9, wave: land, from: 3 }
  afloat = Weather { ..ashore, wave: 2 }
  var grid = Grid { coverage: patch, cells: List.filled(16, ashore) + List.filled(16, afloat) }
  var expected = copy grid.cells
  expected[6].wave = unknown
  mark(edit grid, [Square { row: 1, column: 2 }])
  expect grid.cells == expected
}
