// Returns the start and end of each step that's warned of, for a message from `start` to `end`.
fn suspects(hours: [Int], start: Int, end: Int, max_gap: Int) -> List<(Int, Int)> {
  period = Axis { start, step: 1, cells: end - start }
  suspect_steps(hours, period, max_gap).map(step => (step.start, step.end))
}

test "steps that are even, or only lengthen, aren't suspect" {
  expect suspects([0, 3, 6, 12, 18], 0, 18, 6) == []
  expect suspects([0, 6, 12], 0, 12, 6) == []
  expect suspects([0, 6], 0, 6, 6) == []
}

test "the shorter step needn't be the next one, or be in the message's period" {
  expect suspects([0, 6, 12, 18, 21], 0, 12, 6) == [(0, 6), (6, 12)]
}

test "a step that isn't bridged, or only touches the period, gets no warning" {
  hours = [0, 3, 9, 12]
  expect suspects(hours, 0, 12, 5) == []
  expect suspects(hours, 0, 3, 6) == [] and suspects(hours, 9, 12, 6) == []
  expect suspects(hours, 0, 4, 6) == [(3, 9)] and suspects(hours, 8, 12, 6) == [(3, 9)]
}

test "any one time that's left out of even steps is noticed, unless it's at an end" {
  (step, missing) = (each(1..=3), each(1..8))
  var hours = List.filled_by(10, at => at * step)
  _ = hours.remove(missing)
  expect suspects(hours, 0, 9 * step, 6) == [((missing - 1) * step, (missing + 1) * step)]
}
