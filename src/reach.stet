// Works out which cells the ship could be in at each step of time.
import ./coverage { Axis, Cell, Coverage, Extent, Index, Minute, Span, full_circle, is_part_of }
import ./layout
import ./route { Route }
import ./sphere { Leg, Point, Radius, miles_between, point_at, point_of }

// The speeds are in knots made good along the route, and the corridor is how many miles the ship
// may stray to either side of it.
pub data Voyage { route: Route, departure: Minute, slowest: F64, fastest: F64, corridor: F64 }
  where 0.0 <= slowest <= fastest and fastest > 0.0 and corridor >= 0.0

// `is_reachable` has an item for each cell of the coverage, in the order of `layout.offset_of`.
pub data Reach { coverage: Coverage, is_reachable: List<Bool> }

// The times at which the ship could be in one cell of the map.
type Visit { row: Index, column: Index, times: Span }

spec fn is_within(visit: Visit, forecast: Coverage) -> Bool {
  visit.row < forecast.latitudes.cells
    and visit.column < forecast.longitudes.cells
    and visit.times.high <= forecast.hours.cells
}

// The voyage at this place in the list reaches no cell of the forecast.
pub data OutsideForecast { at: Size }

// Returns the smallest part of the forecast that has every cell that's reachable on any voyage.
pub fn find(voyages: [Voyage], forecast: Coverage) -> Reach fails OutsideForecast {
  require not voyages.is_empty()
  proved require forecast.longitudes.cells * forecast.longitudes.step <= full_circle
  claim if succeeds { is_part_of(result.coverage, forecast) }

  // No cell that the geometry finds is lost by joining visits, cropping or going around the Earth.
  claim every cell: Cell {
    every at, voyage in voyages {
      if forecast.extent().has(cell) and could_be_in(voyage, forecast, cell) {
        if succeeds {
          is_marked(result, forecast, cell)
        } else {
          fails OutsideForecast(outside) and outside.at != at
        }
      }
    }
  }

  var visits = List<Visit>()
  for at, voyage in voyages {
    invariant every cell: Cell {
      every done in 0..at {
        if forecast.extent().has(cell) and could_be_in(voyages[done], forecast, cell) {
          has_cell(visits, cell)
        }
      }
    }

    found = find_visits(voyage, forecast)
    if found.is_empty() { fail OutsideForecast { at } }
    visits.append(found)
  }

  Reach.of(visits, forecast)
}

fn Reach.of(visits: [Visit], forecast: Coverage) -> Reach {
  proved require forecast.longitudes.cells * forecast.longitudes.step <= full_circle
  proved require every visit in visits { is_within(visit, forecast) }
  claim is_part_of(result.coverage, forecast)
  claim every cell: Cell {
    if has_cell(visits, cell) { is_marked(result, forecast, cell) }
  }

  times = enclosing(visits, visit => visit.times)
  rows = enclosing(visits, visit => Span { low: visit.row, high: visit.row + 1 })
  columns = enclosing_columns(visits, forecast.longitudes)
  longitudes = cropped(forecast.longitudes, columns)
  coverage = Coverage {
    hours: cropped(forecast.hours, times),
    latitudes: cropped(forecast.latitudes, rows),
    longitudes: Axis { ..longitudes, start: longitudes.start % full_circle },
  }

  block = Extent { times, rows, columns }
  Reach { coverage, is_reachable: marks(visits, coverage, block, forecast) }
}

// Whether the geometry puts the ship in a cell of the forecast, on any of its legs.
pub spec fn could_be_in(voyage: Voyage, forecast: Coverage, cell: Cell) -> Bool {
  any leg in 0..voyage.route.legs.size { could_be_in_on(voyage, forecast, cell, leg) }
}

spec fn could_be_in_on(voyage: Voyage, forecast: Coverage, cell: Cell, leg: Size) -> Bool {
  require leg < voyage.route.legs.size

  cell_radius = radius_of_cells(forecast, cell.row)
  circle = Circle {
    center: center_of(forecast, cell.row, cell.column),
    miles: cell_radius,
    with_corridor: Radius(voyage.corridor + cell_radius),
  }

  times_near(
    voyage,
    point_of(voyage.route.origin),
    voyage.route.legs[leg],
    miles_in(voyage.route.legs[..leg]),
    circle,
    forecast.hours,
  ) is some(times) and times.has(cell.time)
}

spec fn miles_in(legs: [Leg]) -> F64 {
  last = legs.last() else return 0.0
  miles_in(legs[..legs.size - 1]) + last.miles
}

// Whether a cell of the forecast is in a reach's coverage, and is marked as reachable there.
pub spec fn is_marked(reach: Reach, forecast: Coverage, cell: Cell) -> Bool {
  any own: Cell {
    reach.coverage.extent().has(own)
      and is_same_cell(reach.coverage, own, forecast, cell)
      and is_set(reach.is_reachable, reach.coverage, own)
  }
}

spec fn is_same_cell(part: Coverage, own: Cell, whole: Coverage, cell: Cell) -> Bool {
  part.hours.edge(own.time) == whole.hours.edge(cell.time)
    and part.latitudes.edge(own.row) == whole.latitudes.edge(cell.row)
    and (part.longitudes.edge(own.column) - whole.longitudes.edge(cell.column)).floor_mod(
      full_circle
    ) == 0
}

spec fn is_set(flags: [Bool], coverage: Coverage, cell: Cell) -> Bool {
  at = (cell.time * coverage.latitudes.cells + cell.row) * coverage.longitudes.cells + cell.column
  at < flags.size and flags[at]
}

spec fn has_cell(visits: [Visit], cell: Cell) -> Bool {
  any visit in visits {
    visit.row == cell.row and visit.column == cell.column and visit.times.has(cell.time)
  }
}

// Returns where a cell of the forecast is in a block of it, which may run on past the last column.
fn moved(cell: Cell, block: Extent, forecast: Coverage) -> Cell {
  require block.times.low <= cell.time, block.rows.low <= cell.row

  Cell {
    time: cell.time - block.times.low,
    row: cell.row - block.rows.low,
    column: (cell.column - block.columns.low).floor_mod(forecast.longitudes.cells),
  }
}

// Returns whether each cell of the coverage, which is this block of the forecast, has a visit.
fn marks(visits: [Visit], coverage: Coverage, block: Extent, forecast: Coverage) -> List<Bool> {
  claim every cell: Cell {
    if has_cell(visits, cell) {
      block.times.low <= cell.time
        and block.rows.low <= cell.row
        and is_set(result, coverage, moved(cell, block, forecast))
    }
  }

  var flags = List.filled(layout.cell_count(coverage), false)
  for done, visit in visits {
    for time in visit.times.low..visit.times.high {
      invariant every cell: Cell {
        if has_cell(visits[..done], cell)
            or (cell.row == visit.row
              and cell.column == visit.column
              and visit.times.low <= cell.time < time) {
          block.times.low <= cell.time
            and block.rows.low <= cell.row
            and is_set(flags, coverage, moved(cell, block, forecast))
        }
      }

      own = moved(Cell { time, row: visit.row, column: visit.column }, block, forecast)
      flags[layout.offset_of(coverage, own)] = true
    }
  }

  flags
}

// Each cell is treated as the circle around it, so rounding can only add cells.
type Circle { center: Point, miles: F64, with_corridor: Radius }

fn find_visits(voyage: Voyage, forecast: Coverage) -> List<Visit> {
  claim every visit in result { is_within(visit, forecast) }
  claim every cell: Cell {
    if forecast.extent().has(cell) and could_be_in(voyage, forecast, cell) {
      has_cell(result, cell)
    }
  }

  origin = point_of(voyage.route.origin)
  var visits = List<Visit>()
  for row in 0..forecast.latitudes.cells {
    invariant every visit in visits { is_within(visit, forecast) }
    invariant every cell: Cell {
      if forecast.extent().has(cell) and cell.row < row and could_be_in(voyage, forecast, cell) {
        has_cell(visits, cell)
      }
    }

    miles = radius_of_cells(forecast, row)
    with_corridor = Radius(voyage.corridor + miles)
    for column in 0..forecast.longitudes.cells {
      invariant every visit in visits { is_within(visit, forecast) }
      invariant every cell: Cell {
        if forecast.extent().has(cell)
            and (cell.row, cell.column) < (row, column)
            and could_be_in(voyage, forecast, cell) {
          has_cell(visits, cell)
        }
      }

      circle = Circle { center: center_of(forecast, row, column), miles, with_corridor }
      spec earlier = visits
      var miles_before = 0.0
      for at, leg in voyage.route.legs {
        invariant every visit in visits { is_within(visit, forecast) }
        invariant identical(miles_before, miles_in(voyage.route.legs[..at]))
        invariant every cell: Cell {
          if has_cell(earlier, cell) { has_cell(visits, cell) }
        }

        invariant every cell: Cell {
          every done in 0..at {
            if cell.row == row
                and cell.column == column
                and could_be_in_on(voyage, forecast, cell, done) {
              has_cell(visits, cell)
            }
          }
        }

        if times_near(voyage, origin, leg, miles_before, circle, forecast.hours) is some(times) {
          add_visit(edit visits, Visit { row, column, times })
        }

        miles_before += leg.miles
      }
    }
  }

  visits
}

// Returns the cells of time in which a ship on this leg could be in a circle.
fn times_near(
  voyage: Voyage,
  origin: Point,
  leg: Leg,
  miles_before: F64,
  circle: Circle,
  hours: Axis,
) -> Span? {
  claim if result is some(times) { times.high <= hours.cells }

  (first, last) = try leg.stretch_near(circle.center, circle.with_corridor)

  // Straying from the route takes time too, which matters near the start.
  direct_miles = miles_between(origin, circle.center) - circle.miles
  times_to_run(voyage, max(miles_before + first, direct_miles), miles_before + last, hours)
}

// Many short legs can pass one cell, so visits that overlap are joined, to save memory and time.
fn add_visit(edit visits: List<Visit>, visit: Visit) {
  claim every cell: Cell {
    has_cell(visits, cell) == (has_cell(old visits, cell) or has_cell([visit], cell))
  }

  claim every forecast: Coverage {
    if is_within(visit, forecast)
        and (every earlier in old visits { is_within(earlier, forecast) }) {
      every kept in visits { is_within(kept, forecast) }
    }
  }

  if edit visits.last() is some(last) and (last.row, last.column) == (visit.row, visit.column) {
    if last.times.low <= visit.times.low <= last.times.high {
      last.times.high = max(last.times.high, visit.times.high)
      return
    }
  }

  visits.push(visit)
}

fn center_of(forecast: Coverage, row: Index, column: Index) -> Point {
  point_at(middle(forecast.latitudes, row), middle(forecast.longitudes, column))
}

fn middle(axis: Axis, index: Index) -> F64 { F64(axis.edge(index)) + F64(axis.step) / 2.0 }

// Returns the miles from the center of a cell in this row to its farthest corner, and a little
// more.
fn radius_of_cells(forecast: Coverage, row: Index) -> F64 {
  center = point_at(middle(forecast.latitudes, row), F64(forecast.longitudes.step) / 2.0)
  south = point_at(F64(forecast.latitudes.edge(row)), 0.0)
  north = point_at(F64(forecast.latitudes.edge(row + 1)), 0.0)
  max(miles_between(center, south), miles_between(center, north)) + 0.1
}

// Returns the cells of time from when the fastest ship has run `least_miles` until the slowest has
// run `most_miles`.
fn times_to_run(voyage: Voyage, least_miles: F64, most_miles: F64, hours: Axis) -> Span? {
  departure = F64(voyage.departure) / 60.0 - F64(hours.start)
  earliest = departure + least_miles / voyage.fastest
  latest = if voyage.slowest > 0.0 {
    departure + most_miles / voyage.slowest
  } else {
    F64.infinity()
  }

  if earliest > latest or latest < 0.0 or earliest > F64(hours.cells * hours.step) { return none }
  Span { low: nearest_time(hours, earliest), high: nearest_time(hours, latest) + 1 }
}

fn nearest_time(hours: Axis, since_start: F64) -> Index {
  (since_start / F64(hours.step)).floor().to_int_clamped(0, hours.cells - 1)
}

fn enclosing(visits: [Visit], span_of: fn(Visit) -> Span) -> Span {
  claim every visit in visits {
    result.low <= span_of(visit).low and span_of(visit).high <= result.high
  }

  claim any visit in visits { span_of(visit).high == result.high }

  var span = span_of(visits[0])
  for visit in visits {
    other = span_of(visit)
    span = Span { low: min(span.low, other.low), high: max(span.high, other.high) }
  }

  span
}

// If the forecast goes all the way around, the result may run on past its last column.
fn enclosing_columns(visits: [Visit], longitudes: Axis) -> Span {
  proved require every visit in visits { visit.column < longitudes.cells }
  claim result.low < longitudes.cells and result.high <= result.low + longitudes.cells
  claim if longitudes.cells * longitudes.step < full_circle { result.high <= longitudes.cells }
  claim every visit in visits {
    result.has(visit.column) or result.has(visit.column + longitudes.cells)
  }

  if longitudes.cells * longitudes.step < full_circle {
    return enclosing(visits, visit => Span { low: visit.column, high: visit.column + 1 })
  }

  columns = Set.of(visits.map(visit => Int(visit.column))).keys().sorted()
  (first, last) = layout.shortest_arc(columns, longitudes.cells)
  Span { low: first, high: last + 1 }
}

fn cropped(axis: Axis, span: Span) -> Axis {
  Axis { start: axis.edge(span.low), step: axis.step, cells: span.length() }
}
