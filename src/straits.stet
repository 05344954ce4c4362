// A coarse wave model calls a strait or a harbor land. Where the route goes through such a cell,
// it's water after all, and its waves are unknown.
import ./coverage { Axis, Cell, Coverage, Index, Latitude, Position, degree, full_circle }
import ./edges { add_crossings, mark_at }
import ./grid { Grid }
import ./layout
import ./route { Route }
import ./weather { Weather, land, unknown }

// A cell of the map, at any time.
pub data Square { row: Index, column: Index }

spec fn is_on_map(square: Square, coverage: Coverage) -> Bool {
  square.row < coverage.latitudes.cells and square.column < coverage.longitudes.cells
}

// The ship's lookup rounds a position, and gives an edge to just one of its cells. So this returns
// the squares that the route touches, or misses by a second of arc, as well as those that it
// enters.
pub fn squares_along(route: Route, coverage: Coverage) -> List<Square> {
  claim every square in result { is_on_map(square, coverage) }

  var squares = Set<Square>()
  for place in places_along(route, coverage) {
    for near in places_near(place, coverage.longitudes) {
      cell = coverage.cell_at(60 * coverage.hours.start, near) else continue
      squares.add(Square { row: cell.row, column: cell.column })
    }
  }

  squares.keys()
}

// Returns the waypoints, and where each leg turns or crosses an edge. So there's a place in each
// square that the route enters.
fn places_along(route: Route, coverage: Coverage) -> List<Position> {
  var places = List<Position>()
  for leg in route.legs {
    from = mark_at(leg, 0.0)
    turn = mark_at(leg, (leg.miles_to_turn() else 0.0).clamp(0.0, leg.miles))
    to = mark_at(leg, leg.miles)
    places.extend([from.position, turn.position, to.position])
    add_crossings(edit places, coverage, leg, from, turn)
    add_crossings(edit places, coverage, leg, turn, to)
  }

  places
}

// Returns a place and those a second of arc from it. A pole is on every meridian.
fn places_near(place: Position, meridians: Axis) -> List<Position> {
  longitudes = if place.latitude.abs() == 90 * degree {
    List.filled_by(meridians.cells, column => meridians.edge(column))
  } else {
    List.filled_by(3, at => place.longitude + at - 1)
  }

  var places = List<Position>()
  for north in place.latitude - 1..=place.latitude + 1 {
    latitude = Latitude.of(north) else continue
    for east in longitudes {
      places.push(Position { latitude, longitude: east.floor_mod(full_circle) })
    }
  }

  places
}

// Since these cells are then no longer land, they're reachable like any sea.
pub fn mark(edit grid: Grid, squares: [Square]) {
  proved require every square in squares { is_on_map(square, grid.coverage) }
  claim grid.coverage == old grid.coverage

  // Land in these squares gets unknown waves at every time, and nothing else changes.
  claim every cell: Cell {
    if grid.coverage.extent().has(cell) {
      grid.at(cell) == marked((old grid).at(cell), is_in(cell, squares))
    }
  }

  for time in 0..grid.coverage.hours.cells {
    for done, square in squares {
      invariant every cell: Cell {
        if grid.coverage.extent().has(cell) {
          grid.at(cell) == marked(
            (old grid).at(cell),
            (cell.time < time and is_in(cell, squares))
              or (cell.time == time and is_in(cell, squares[..done])),
          )
        }
      }

      at = layout.offset_of(grid.coverage, Cell { time, row: square.row, column: square.column })
      if grid.cells[at].wave == land { grid.cells[at].wave = unknown }
    }
  }
}

pub spec fn is_in(cell: Cell, squares: [Square]) -> Bool {
  squares.has(Square { row: cell.row, column: cell.column })
}

spec fn marked(weather: Weather, is_on_route: Bool) -> Weather {
  if is_on_route and weather.wave == land { Weather { ..weather, wave: unknown } } else { weather }
}
