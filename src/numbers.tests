test "the usual ways to write a number" {
  expect parse_millionths("12") == 12_000_000
  expect parse_millionths("+12.5") == 12_500_000
  expect parse_millionths("-.25") == -250_000
  expect parse_millionths("7.") == 7_000_000
  expect parse_millionths("3e-05") == 30
  expect parse_millionths("1.25E+2") == 125_000_000
  expect parse_millionths("-0.0") == 0
}

test "no digit is too small to round a number up" {
  expect parse_millionths("34.000000000000000000000000000") == 34_000_000
  expect parse_millionths("34.000000000000000000000000001") == 34_000_001
  expect parse_millionths("1e-300") == 1
}

test "anything else isn't a number" {
  expect parse_millionths(each("", "-", ".", "1.2.3", "1e", "e5", "1 ", "0x1", "inf")) is none
  expect parse_millionths(each("9.999e20", "1000000001", "1e99999")) is none
}

test "agrees with whole-number arithmetic" (whole: u16, billionths: u32) {
  fraction = Int(billionths) % 1_000_000_000
  expected = Int(whole) * 1_000_000 + (fraction + 999) / 1000
  expect parse_millionths("{whole}.{fraction.zero_pad(9)}") == expected
}

test "the quick way agrees with the general one" (picks: List<u8>) {
  text = picks.first_items(10).map(pick => "0159.-e".bytes[pick % 7])
  expect parse_millionths(text) == parse_any(text)
}

expect parse_short("99999999") == 99_999_999_000_000 and parse_short("-1.000001") == -1_000_001
