import ./coverage { degree }

const globe = Coverage {
  hours: Axis { start: 499_800, step: 3, cells: 80 },
  latitudes: Axis { start: -90 * degree, step: degree / 4, cells: 720 },
  longitudes: Axis { start: 180 * degree, step: degree / 4, cells: 1440 },
}

fn written(coverage: Coverage) -> List<u8> {
  var out = List<u8>()
  write(edit out, coverage)
  out
}

test "a header reads back, and leaves what follows it" {
  bytes = concat([written(globe), "more"])
  expect bytes.size == 19 + 4
  expect read(bytes) is some((coverage, rest)) and coverage == globe and rest == "more".bytes
}

test "a header that's cut short is refused" {
  bytes = written(globe)
  for size in 0..bytes.size { expect read(bytes[..size]) is none }
}

test "a coverage that's off the Earth or the calendar is refused" {
  expect read(written(Coverage { ..globe, hours: Axis { ..globe.hours, start: -1 } })) is none
  past_pole = Axis { ..globe.latitudes, cells: 721 }
  expect read(written(Coverage { ..globe, latitudes: past_pole })) is none
  overlapping = Axis { ..globe.longitudes, cells: 1441 }
  expect read(written(Coverage { ..globe, longitudes: overlapping })) is none
}
