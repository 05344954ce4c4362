// Reads decimal numbers without going through a float, which could round a forecast down.
must not panic

const largest = 1_000_000_000_000_000

// Returns a number such as -12.5 or 3e-05 in millionths, rounded away from zero. Returns none if
// it isn't a number, or is beyond a billion.
pub inline fn parse_millionths(text: [u8]) -> Int? {
  claim if result is some(number) { number == millionths_in(text) }

  parse_short(text) else parse_any(text)
}

// The value of a number's text in millionths, rounded away from zero, however many digits it has.
pub spec fn millionths_in(text: [u8]) -> Int {
  match text.first() {
    some('-') => -unsigned_millionths(text[1..])
    some('+') => unsigned_millionths(text[1..])
    else => unsigned_millionths(text)
  }
}

spec fn unsigned_millionths(text: [u8]) -> Int {
  end = text.find_where(byte => byte == 'e' or byte == 'E') else text.size
  exponent = if end < text.size { parsed_int(text[end + 1..]) else 0 } else { 0 }
  times_ten_to(digits_in(text[..end]), 6 + exponent - places_in(text[..end]))
}

// The whole number that the digits make if the point is left out.
spec fn digits_in(text: [u8]) -> Int {
  claim result >= 0

  last = text.last() else return 0
  before = digits_in(text[..text.size - 1])
  if '0' <= last <= '9' { 10 * before + (last - '0') } else { before }
}

// The number of digits after the point.
spec fn places_in(text: [u8]) -> Int {
  point = text.find_where(byte => byte == '.') else return 0
  text.size - point - 1
}

// A number times a power of ten, rounded up.
spec fn times_ten_to(number: Int, exponent: Int) -> Int {
  decreases exponent.abs()
  claim if exponent >= 0 { result == number * Int(10).power(exponent) }
  claim if exponent <= 0 {
    (result - 1) * Int(10).power(-exponent) < number <= result * Int(10).power(-exponent)
  }

  if exponent > 0 { return times_ten_to(10 * number, exponent - 1) }
  if exponent < 0 { return times_ten_to(number.ceil_div(10), exponent + 1) }
  number
}

// Rounding up twice is the same as rounding up once.
proof fn rounds_up_in_two_steps(number: Int, first: Int, second: Int) {
  require first <= 0, second <= 0
  decreases -first
  claim times_ten_to(times_ten_to(number, first), second) == times_ten_to(number, first + second)

  if first < 0 {
    rounds_up_in_two_steps(number.ceil_div(10), first + 1, second)
  }
}

// The millionths that a digit stands for, by how many places it is after the point.
const place_values: [u32; 7] = [1_000_000, 100_000, 10_000, 1000, 100, 10, 1]

// A forecast has tens of millions of numbers, nearly all like -12.25. This reads those, and
// returns none for the rest.
inline fn parse_short(text: [u8]) -> Int? {
  claim if result is some(number) { number == millionths_in(text) }

  is_negative = text.first() == '-'
  unsigned = if is_negative { text[1..] } else { text }
  if unsigned.size > 8 or not (try unsigned.first()).is_digit() { return none }

  var digits = u32(0), places: Int? = none
  for at, byte in unsigned {
    invariant digits == digits_in(unsigned[..at])
      and digits < [1, 10, 100, 1000, 10_000, 100_000, 1_000_000, 10_000_000, 100_000_000][at]
    invariant every i in 0..at { unsigned[i] != 'e' and unsigned[i] != 'E' }
    invariant if places is some(count) {
      count == places_in(unsigned)
    } else {
      every i in 0..at { unsigned[i] != '.' }
    }

    if byte.is_digit() {
      digits = digits *% 10 +% u32(byte - '0')  // Eight digits can't wrap.
    } else if byte == '.' and places is none {
      places = unsigned.size - at - 1
    } else {
      return none
    }
  }

  size = Int(digits) * Int(try place_values.get(places else 0))
  prove size == times_ten_to(digits, 6 - (places else 0))
  if is_negative { -size } else { size }
}

fn parse_any(text: [u8]) -> Int? {
  claim if result is some(number) { number == millionths_in(text) }

  is_negative = text.first() == '-'
  unsigned = if is_negative or text.first() == '+' { text[1..] } else { text }

  // The number is `digits` times ten to the `scale`, in millionths, and a little more if inexact.
  var digits = 0, scale = 6, is_inexact = false, has_digit = false, has_point = false
  spec var dropped = 0  // the digits that there was no room for
  spec var end = 0      // where the exponent begins
  for at, byte in unsigned {
    invariant end == at and every i in 0..at { unsigned[i] != 'e' and unsigned[i] != 'E' }
    invariant has_point == unsigned[..at].has('.')
    invariant scale == 6 - places_in(unsigned[..at]) + dropped
    invariant dropped >= 0 and (dropped == 0 or digits >= 10 * largest)
    invariant times_ten_to(digits_in(unsigned[..at]), -dropped) == digits + Int(is_inexact)
    invariant times_ten_to(digits_in(unsigned[..at]) + 1, -dropped) == digits + 1

    if byte.is_digit() {
      has_digit = true
      if has_point { scale -= 1 }
      if digits < 10 * largest {
        digits = digits * 10 + Int(byte - '0')
      } else {
        scale += 1
        spec dropped += 1
        if byte != '0' { is_inexact = true }
      }
    } else if byte == '.' and not has_point {
      has_point = true
    } else if byte is 'e' | 'E' {
      scale += try i16.of(try unsigned[at + 1..].to_int())
      break
    } else {
      return none
    }

    spec end += 1
  }

  if not has_digit { return none }
  size = try scaled_up(digits + Int(is_inexact), scale)
  prove if scale <= 0 {
    size == times_ten_to(digits_in(unsigned[..end]), scale - dropped)
  } by {
    rounds_up_in_two_steps(digits_in(unsigned[..end]), -dropped, scale)
  }

  if is_negative { -size } else { size }
}

// Multiplies by ten to the `scale`, and rounds up.
fn scaled_up(digits: Int, scale: Int) -> Int? {
  require 0 <= digits <= 100 * largest
  claim if result is some(size) { 0 <= size <= largest }
  claim if result is some(size) { size == times_ten_to(digits, scale) }
  claim if scale > 0 and digits > largest { result is none }

  var size = digits
  for exponent in scale..0 {
    invariant times_ten_to(size, exponent) == times_ten_to(digits, scale)

    size = size.ceil_div(10)
  }

  for done in 0..scale {
    invariant times_ten_to(size, max(scale, 0) - done) == times_ten_to(digits, scale)

    if size > largest { return none }
    size *= 10
  }

  if size > largest { none } else { size }
}
