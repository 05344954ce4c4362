// The ways to cut a box in two.
must not panic

import ./coverage { Extent, Span }

pub type Dimension = times | rows | columns

// A span is cut where two of its slices meet. It has this many, unless it has fewer cells.
pub const max_slices = 8

// `place` is 0 for a cut after the first slice, 1 for one after the second, and so on.
pub data Cut { dimension: Dimension, place: Place }

pub type Place = Int where 0 <= it < max_slices - 1

pub fn span_of(extent: Extent, dimension: Dimension) -> Span {
  match dimension {
    :times => extent.times
    :rows => extent.rows
    :columns => extent.columns
  }
}

fn with_span(extent: Extent, dimension: Dimension, span: Span) -> Extent {
  match dimension {
    :times => Extent { ..extent, times: span }
    :rows => Extent { ..extent, rows: span }
    :columns => Extent { ..extent, columns: span }
  }
}

pub fn slice_count(extent: Extent, dimension: Dimension) -> Int {
  min(span_of(extent, dimension).length(), max_slices)
}

// Returns the slices from `first` up to, but not including, `end`.
pub fn slices(extent: Extent, dimension: Dimension, first: Int, end: Int) -> Extent {
  require 0 <= first < end <= slice_count(extent, dimension)

  span = span_of(extent, dimension)
  count = slice_count(extent, dimension)
  low = span.low + span.length() * first / count
  high = span.low + span.length() * end / count
  with_span(extent, dimension, Span { low, high })
}

pub fn Cut.fits(self, extent: Extent) -> Bool { @place + 1 < slice_count(extent, @dimension) }

pub fn Cut.parts(self, extent: Extent) -> (Extent, Extent) {
  require @fits(extent)

  // No cell is lost, and none is in both parts.
  claim every cell: coverage.Cell {
    extent.has(cell) == (result.0.has(cell) or result.1.has(cell))
      and not (result.0.has(cell) and result.1.has(cell))
  }

  (
    slices(extent, @dimension, 0, @place + 1),
    slices(extent, @dimension, @place + 1, slice_count(extent, @dimension)),
  )
}
