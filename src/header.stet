// A message's header, which gives its coverage. For hours, latitudes and longitudes in turn, it has
// the start, the step and the number of cells, as LEB128 numbers. Starts are zigzag encoded.
must not panic

import leb128
import ./coverage { Axis, Count, Coverage, Edge }

pub fn write(edit out: List<u8>, coverage: Coverage) {
  for axis in [coverage.hours, coverage.latitudes, coverage.longitudes] {
    leb128.put_zigzag(edit out, axis.start)
    leb128.put(edit out, u64(axis.step))
    leb128.put(edit out, u64(axis.cells))
  }
}

// Returns the coverage and the bytes that follow it, or none if the header is impossible.
pub fn read(bytes: [u8]) -> (Coverage, [u8])? {
  var at = 0
  hours = try read_axis(bytes, edit at)
  latitudes = try read_axis(bytes, edit at)
  longitudes = try read_axis(bytes, edit at)
  coverage = Coverage { hours, latitudes, longitudes }
  if not coverage.is_possible() { return none }
  (coverage, try bytes.slice(at, bytes.size))
}

fn read_axis(bytes: [u8], edit at: Int) -> Axis? {
  start = try Edge.of(leb128.from_zigzag(try leb128.read(bytes, edit at)))
  step = try Count.of(try leb128.read(bytes, edit at))
  cells = try Count.of(try leb128.read(bytes, edit at))
  Axis { start, step, cells }
}
