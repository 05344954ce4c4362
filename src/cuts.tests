fn with_rows(low: Int, high: Int) -> Extent {
  one = Span { low: 0, high: 1 }
  Extent { times: one, rows: Span { low, high }, columns: one }
}

test "a long span is cut at any of its eighths" {
  place = each(0..7)
  at = [12, 15, 17, 20, 22, 25, 27][place]
  expect Cut { dimension: :rows, place }.parts(with_rows(10, 30))
    == (with_rows(10, at), with_rows(at, 30))
}

test "a short span is cut between any two cells" {
  expect Cut { dimension: :rows, place: 1 }.parts(with_rows(0, 3))
    == (with_rows(0, 2), with_rows(2, 3))
  expect not Cut { dimension: :rows, place: 2 }.fits(with_rows(0, 3))
  expect not Cut { dimension: :times, place: 0 }.fits(with_rows(0, 3))
}
