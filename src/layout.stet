// How the shore's half lays out a coverage's cells. The ship's half never lists them, and a
// message's header can describe more cells than these sums allow.
import ./coverage { Cell, Coverage }

pub fn map_size(coverage: Coverage) -> Size { coverage.latitudes.cells * coverage.longitudes.cells }

pub fn cell_count(coverage: Coverage) -> Size { coverage.hours.cells * map_size(coverage) }

// Returns a cell's place in a list of them all, which is ordered by time, then row, then column.
pub fn offset_of(coverage: Coverage, cell: Cell) -> Int {
  (cell.time * coverage.latitudes.cells + cell.row) * coverage.longitudes.cells + cell.column
}

// Returns the ends of the shortest arc that has all these places on a circle. They have to be
// sorted. If the arc passes zero, its second end is beyond `period`.
pub fn shortest_arc(places: [Int], period: Int) -> (Int, Int) {
  require not places.is_empty()
  claim if places.is_sorted() and (every place in places { 0 <= place < period }) {
    0 <= result.0 < period
      and result.0 <= result.1 < result.0 + period
      and every place in places { result.0 <= place <= result.1 or place + period <= result.1 }
  }

  var first = places[0], last = places[places.size - 1]
  for at in 1..places.size {
    if places[at - 1] + period - places[at] < last - first {
      (first, last) = (places[at], places[at - 1] + period)
    }
  }

  (first, last)
}
