// Works out which cells the ship could be in at each step of time.
import ./coverage { Axis, Cell, Coverage, Index, Minute, Position, Span, full_circle, is_part_of }
import ./layout
import ./sphere { Leg, Radius, miles_between, point_at, point_of }

// The speeds are in knots made good along the route, and the corridor is how many miles the ship
// may stray to either side of it.
pub data Voyage {
  origin: Position,
  legs: List<Leg>,
  departure: Minute,
  slowest: F64,
  fastest: F64,
  corridor: F64,
} where 0.0 <= slowest <= fastest and fastest > 0.0 and corridor >= 0.0

// `is_reachable` has an item for each cell of the coverage, in the order of `layout.offset_of`.
pub data Reach { coverage: Coverage, is_reachable: List<Bool> }

// The times at which the ship could be in one cell of the map.
type Visit { row: Index, column: Index, times: Span }

spec fn is_within(visit: Visit, forecast: Coverage) -> Bool {
  visit.row < forecast.latitudes.cells
    and visit.column < forecast.longitudes.cells
    and visit.times.high <= forecast.hours.cells
}

// Returns the smallest part of the forecast that has every reachable cell, or none if there are no
// such cells.
pub fn find(voyage: Voyage, forecast: Coverage) -> Reach? {
  proved require forecast.longitudes.cells * forecast.longitudes.step <= full_circle
  claim if result is some(reach) { is_part_of(reach.coverage, forecast) }

  visits = find_visits(voyage, forecast)
  if visits.is_empty() { return none }
  times = enclosing(visits, visit => visit.times)
  rows = enclosing(visits, visit => Span { low: visit.row, high: visit.row + 1 })
  columns = enclosing_columns(visits, forecast.longitudes)
  longitudes = cropped(forecast.longitudes, columns)
  coverage = Coverage {
    hours: cropped(forecast.hours, times),
    latitudes: cropped(forecast.latitudes, rows),
    longitudes: Axis { ..longitudes, start: longitudes.start % full_circle },
  }

  var is_reachable = List.filled(layout.cell_count(coverage), false)
  for visit in visits {
    row = visit.row - rows.low
    column = (visit.column - columns.low).floor_mod(forecast.longitudes.cells)
    for time in visit.times.low..visit.times.high {
      is_reachable[layout.offset_of(coverage, Cell { time: time - times.low, row, column })] = true
    }
  }

  Reach { coverage, is_reachable }
}

// Each cell is treated as the circle around it, so rounding can only add cells.
fn find_visits(voyage: Voyage, forecast: Coverage) -> List<Visit> {
  claim every visit in result { is_within(visit, forecast) }

  Coverage { hours, latitudes, longitudes } = forecast
  origin = point_of(voyage.origin)
  var visits = List<Visit>()
  for row in 0..latitudes.cells {
    invariant every visit in visits { is_within(visit, forecast) }

    cell_radius = radius_of_cells(forecast, row)
    radius = Radius(voyage.corridor + cell_radius)
    for column in 0..longitudes.cells {
      invariant every visit in visits { is_within(visit, forecast) }

      center = point_at(middle(latitudes, row), middle(longitudes, column))
      var miles_before = 0.0
      for leg in voyage.legs {
        invariant every visit in visits { is_within(visit, forecast) }

        if leg.stretch_near(center, radius) is some((first, last)) {
          // Straying from the route takes time too, which matters near the start.
          least_miles = max(miles_before + first, miles_between(origin, center) - cell_radius)
          if times_to_run(voyage, least_miles, miles_before + last, hours) is some(times) {
            add_visit(edit visits, Visit { row, column, times })
          }
        }

        miles_before += leg.miles
      }
    }
  }

  visits
}

// Many short legs can pass one cell, so visits that overlap are joined, to save memory and time.
fn add_visit(edit visits: List<Visit>, visit: Visit) {
  if edit visits.last() is some(last) and (last.row, last.column) == (visit.row, visit.column) {
    if last.times.low <= visit.times.low <= last.times.high {
      last.times.high = max(last.times.high, visit.times.high)
      return
    }
  }

  visits.push(visit)
}

fn middle(axis: Axis, index: Index) -> F64 { F64(axis.edge(index)) + F64(axis.step) / 2.0 }

// Returns the miles from the center of a cell in this row to its farthest corner, and a little
// more.
fn radius_of_cells(forecast: Coverage, row: Index) -> F64 {
  center = point_at(middle(forecast.latitudes, row), F64(forecast.longitudes.step) / 2.0)
  south = point_at(F64(forecast.latitudes.edge(row)), 0.0)
  north = point_at(F64(forecast.latitudes.edge(row + 1)), 0.0)
  max(miles_between(center, south), miles_between(center, north)) + 0.1
}

// Returns the cells of time from when the fastest ship has run `least_miles` until the slowest has
// run `most_miles`.
fn times_to_run(voyage: Voyage, least_miles: F64, most_miles: F64, hours: Axis) -> Span? {
  departure = F64(voyage.departure) / 60.0 - F64(hours.start)
  earliest = departure + least_miles / voyage.fastest
  latest = if voyage.slowest > 0.0 {
    departure + most_miles / voyage.slowest
  } else {
    F64.infinity()
  }

  if earliest > latest or latest < 0.0 or earliest > F64(hours.cells * hours.step) { return none }
  Span { low: nearest_time(hours, earliest), high: nearest_time(hours, latest) + 1 }
}

fn nearest_time(hours: Axis, since_start: F64) -> Index {
  (since_start / F64(hours.step)).floor().to_int_clamped(0, hours.cells - 1)
}

fn enclosing(visits: [Visit], span_of: fn(Visit) -> Span) -> Span {
  claim every visit in visits {
    result.low <= span_of(visit).low and span_of(visit).high <= result.high
  }

  claim any visit in visits { span_of(visit).high == result.high }

  var span = span_of(visits[0])
  for visit in visits {
    other = span_of(visit)
    span = Span { low: min(span.low, other.low), high: max(span.high, other.high) }
  }

  span
}

// If the forecast goes all the way around, the result may run on past its last column.
fn enclosing_columns(visits: [Visit], longitudes: Axis) -> Span {
  proved require every visit in visits { visit.column < longitudes.cells }
  claim result.low < longitudes.cells and result.high <= result.low + longitudes.cells
  claim if longitudes.cells * longitudes.step < full_circle { result.high <= longitudes.cells }
  claim every visit in visits {
    result.has(visit.column) or result.has(visit.column + longitudes.cells)
  }

  if longitudes.cells * longitudes.step < full_circle {
    return enclosing(visits, visit => Span { low: visit.column, high: visit.column + 1 })
  }

  columns = Set.of(visits.map(visit => Int(visit.column))).keys().sorted()
  (first, last) = layout.shortest_arc(columns, longitudes.cells)
  Span { low: first, high: last + 1 }
}

fn cropped(axis: Axis, span: Span) -> Axis {
  Axis { start: axis.edge(span.low), step: axis.step, cells: span.length() }
}
