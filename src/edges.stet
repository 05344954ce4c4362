// Finds where a leg crosses the edges of cells.
import ./coverage { Coverage, Position }
import ./sphere { Leg }

// A place on a leg, and how far along it that is.
pub data Mark { miles: F64, position: Position }

pub fn mark_at(leg: Leg, miles: F64) -> Mark { Mark { miles, position: leg.position_after(miles) } }

// About two millimeters, which is far less than the second of arc that positions are rounded to.
const crossing_precision = 1e-6

// The leg mustn't turn between the marks, so that it stays in the rectangle that they're corners
// of.
pub fn add_crossings(
  edit crossings: List<Position>,
  coverage: Coverage,
  leg: Leg,
  from: Mark,
  to: Mark,
) {
  if coverage.is_undivided(from.position, to.position) { return }
  if to.miles - from.miles < crossing_precision {
    crossings.push(to.position)
    return
  }

  halfway = mark_at(leg, (from.miles + to.miles) / 2.0)
  add_crossings(edit crossings, coverage, leg, from, halfway)
  add_crossings(edit crossings, coverage, leg, halfway, to)
}
