fn with_rows(low: Int, high: Int) -> Extent {
  one = Span { low: 0, high: 1 }
  Extent { times: one, rows: Span { low, high }, columns: one }
}

test "a long span is cut at a quarter, a half or three quarters" {
  place = each(0..3)
  at = [12, 15, 17][place]
  expect Cut { dimension: :rows, place }.parts(with_rows(10, 20))
    == (with_rows(10, at), with_rows(at, 20))
}

test "a short span is cut between any two cells" {
  expect Cut { dimension: :rows, place: 1 }.parts(with_rows(0, 3))
    == (with_rows(0, 2), with_rows(2, 3))
  expect not Cut { dimension: :rows, place: 2 }.fits(with_rows(0, 3))
  expect not Cut { dimension: :times, place: 0 }.fits(with_rows(0, 3))
}
