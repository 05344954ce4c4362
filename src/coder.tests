import random

type Item = choice(Bool) | number(u8, u8) | byte(u8)

fn expect_round_trip(items: [Item]) -> Size {
  var writer = Writer.new(), odds = even_odds, number_odds = even_number_odds
  for item in items {
    match item {
      :choice(is_yes) => writer.choice(edit odds, is_yes)
      :number(a, b) => writer.number(edit number_odds, min(a, b), max(a, b))
      :byte(byte) => writer.byte(byte)
    }
  }

  bytes = writer.finish()
  var reader = Reader.new(bytes)
  odds = even_odds
  number_odds = even_number_odds
  for item in items {
    match item {
      :choice(is_yes) => expect reader.choice(edit odds) == is_yes
      :number(a, b) => expect reader.number(edit number_odds, max(a, b)) == min(a, b)
      :byte(byte) => expect reader.byte() == byte
    }
  }

  expect reader.is_at_end()
  bytes.size
}

test "what's written reads back" (items: List<Item>) { _ = expect_round_trip(items) }

test "a choice that's nine times in ten the same takes about half a bit" {
  var rng = random.new(1), items = List<Item>()
  for _ in 0..80_000 { items.push(:choice(rng.below(10) == 0)) }
  expect 4600 < expect_round_trip(items) < 4900  // Its entropy is 4,690 bytes.
}

test "an interval that shrinks to one number settles four bytes" {
  var interval = Interval { low: 0x12ff_ffff, high: 0x1300_0000 }
  settled = interval.narrow(interval.last_yes(even_odds), false)
  expect settled == Settled { bytes: [0x13, 0, 0, 0], count: 4 }
  expect interval == Interval {}
}

fn read_choices(bytes: [u8], count: Int) {
  var reader = Reader.new(bytes), odds = even_odds
  for _ in 0..count { _ = reader.choice(edit odds) }
}

test "a few bytes can't be read forever" {
  expect read_choices([each(u8(0), u8(255)); 4], 2000) fails OutOfBytes {}
}
