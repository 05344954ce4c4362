// The region and period that a message covers, as a grid of cells. A cell is the space between four
// neighboring grid points, for one step of time.
must not panic

// Angles are in seconds of arc, in which the usual grid steps, such as 0.1° and 1/12°, are whole.
pub const degree = 3600
pub const full_circle = 360 * degree

pub type Latitude = Int where -90 * degree <= it <= 90 * degree
pub type Longitude = Int where 0 <= it < full_circle  // east of Greenwich
pub data Position { latitude: Latitude, longitude: Longitude }

// Times are counted from the start of 1970, in UTC. This is the start of the year 10000.
pub const last_hour = 70_389_528
pub type Minute = Int where 0 <= it <= 60 * last_hour

pub type Edge = Int where -90 * degree <= it <= last_hour
pub type Count = Int where 1 <= it <= last_hour
pub type Index = Int where 0 <= it <= last_hour

// A line of equal cells, measured in hours or in seconds of arc.
pub data Axis { start: Edge, step: Count, cells: Count }

pub data Coverage { hours: Axis, latitudes: Axis, longitudes: Axis }

// A row is a band of latitude, and a column is a band of longitude.
pub data Cell { time: Index, row: Index, column: Index }

// The cells from `low` up to, but not including, `high`.
pub data Span { low: Index, high: Index }

// A block of cells.
pub data Extent { times: Span, rows: Span, columns: Span }

pub fn Axis.edge(self, index: Index) -> Int { @start + index * @step }
pub fn Axis.end(self) -> Int { @edge(@cells) }

// Whether it lies on the Earth and in the calendar, and goes around at most once.
pub fn Coverage.is_possible(self) -> Bool {
  0 <= @hours.start
    and @hours.end() <= last_hour
    and @latitudes.end() <= 90 * degree
    and 0 <= @longitudes.start < full_circle
    and @longitudes.cells * @longitudes.step <= full_circle
}

pub fn Coverage.extent(self) -> Extent {
  Extent {
    times: Span { low: 0, high: @hours.cells },
    rows: Span { low: 0, high: @latitudes.cells },
    columns: Span { low: 0, high: @longitudes.cells },
  }
}

// Whether one coverage is a block of another's cells.
pub spec fn is_part_of(part: Coverage, whole: Coverage) -> Bool {
  is_stretch_of(part.hours, whole.hours)
    and is_stretch_of(part.latitudes, whole.latitudes)
    and is_arc_of(part.longitudes, whole.longitudes)
}

pub spec fn is_stretch_of(part: Axis, whole: Axis) -> Bool {
  part.step == whole.step
    and whole.start <= part.start
    and part.end() <= whole.end()
    and (part.start - whole.start) % whole.step == 0
}

// If the whole goes all the way around, the part may run on past its end.
pub spec fn is_arc_of(part: Axis, whole: Axis) -> Bool {
  eastward = (part.start - whole.start).floor_mod(full_circle)
  width = whole.cells * whole.step
  part.step == whole.step
    and part.cells <= whole.cells
    and eastward % whole.step == 0
    and (width == full_circle or eastward + part.cells * part.step <= width)
}

pub spec fn is_covered(coverage: Coverage, minute: Minute, position: Position) -> Bool {
  Coverage { hours, latitudes, longitudes } = coverage
  60 * hours.start <= minute <= 60 * (hours.start + hours.cells * hours.step)
    and 0 <= position.latitude - latitudes.start <= latitudes.cells * latitudes.step
    and (position.longitude - longitudes.start).floor_mod(full_circle)
      <= longitudes.cells * longitudes.step
}

pub fn Coverage.cell_at(self, minute: Minute, position: Position) -> Cell? {
  claim (result is not none) == is_covered(self, minute, position)

  // The cell is one that the time and place are in.
  claim if result is some(cell) {
    @extent().has(cell)
      and 60 * @hours.edge(cell.time) <= minute <= 60 * @hours.edge(cell.time + 1)
      and @latitudes.edge(cell.row) <= position.latitude <= @latitudes.edge(cell.row + 1)
      and cell.column * @longitudes.step
        <= (position.longitude - @longitudes.start).floor_mod(full_circle)
        <= (cell.column + 1) * @longitudes.step
  }

  eastward = (position.longitude - @longitudes.start).floor_mod(full_circle)
  Cell {
    time: try index_at(minute - 60 * @hours.start, 60 * @hours.step, @hours.cells),
    row: try index_at(position.latitude - @latitudes.start, @latitudes.step, @latitudes.cells),
    column: try index_at(eastward, @longitudes.step, @longitudes.cells),
  }
}

// Whether no edge of a cell lies between two places. They may both be outside the coverage.
pub fn Coverage.is_undivided(self, a: Position, b: Position) -> Bool {
  // Every place between them gets the same answer from a lookup.
  claim if result {
    every minute: Minute {
      every place: Position {
        if is_between(a, place, b) { @cell_at(minute, place) == @cell_at(minute, a) }
      }
    }
  }

  a_east = (a.longitude - @longitudes.start).floor_mod(full_circle)
  b_east = (b.longitude - @longitudes.start).floor_mod(full_circle)
  @latitudes.band(a.latitude - @latitudes.start) == @latitudes.band(b.latitude - @latitudes.start)
    and @longitudes.band(a_east) == @longitudes.band(b_east)
    and (a_east - b_east).abs() < full_circle / 2
}

// Whether a place is in the rectangle that has these corners, going the short way around.
spec fn is_between(a: Position, place: Position, b: Position) -> Bool {
  (west, east) = if (b.longitude - a.longitude).floor_mod(full_circle) <= full_circle / 2 {
    (a.longitude, b.longitude)
  } else {
    (b.longitude, a.longitude)
  }

  min(a.latitude, b.latitude) <= place.latitude <= max(a.latitude, b.latitude)
    and (place.longitude - west).floor_mod(full_circle) <= (east - west).floor_mod(full_circle)
}

// Numbers the cells, and the outside at each end of them.
fn Axis.band(self, offset: Int) -> Int {
  index_at(offset, @step, @cells) else if offset < 0 { -1 } else { @cells }
}

// The far edge of the last cell belongs to it, so that the last grid point is covered.
fn index_at(offset: Int, step: Int, cells: Count) -> Index? {
  require 1 <= step <= 60 * last_hour
  claim (result is not none) == (0 <= offset <= cells * step)
  claim if result is some(index) {
    index < cells and index * step <= offset <= (index + 1) * step
  }

  if offset < 0 or offset > cells * step { return none }
  min(offset / step, cells - 1)
}

pub fn Span.length(self) -> Int { @high - @low }
pub fn Span.has(self, index: Int) -> Bool { @low <= index < @high }

pub fn Extent.has(self, cell: Cell) -> Bool {
  @times.has(cell.time) and @rows.has(cell.row) and @columns.has(cell.column)
}
