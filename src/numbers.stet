// Reads decimal numbers without going through a float, which could round a forecast down.
must not panic

const largest = 1_000_000_000_000_000

// Returns a number such as -12.5 or 3e-05 in millionths, rounded away from zero. Returns none if
// it isn't a number, or is beyond a billion.
pub inline fn parse_millionths(text: [u8]) -> Int? { parse_short(text) else parse_any(text) }

// The millionths that a digit stands for, by how many places it is after the point.
const place_values: [u32; 7] = [1_000_000, 100_000, 10_000, 1000, 100, 10, 1]

// A forecast has tens of millions of numbers, nearly all like -12.25. This reads those, and
// returns none for the rest.
inline fn parse_short(text: [u8]) -> Int? {
  is_negative = text.first() == '-'
  unsigned = if is_negative { text[1..] } else { text }
  if unsigned.size > 8 or not (try unsigned.first()).is_digit() { return none }

  var digits = u32(0), places: Int? = none
  for at, byte in unsigned {
    if byte.is_digit() {
      digits = digits *% 10 +% u32(byte - '0')  // Eight digits can't wrap.
    } else if byte == '.' and places is none {
      places = unsigned.size - at - 1
    } else {
      return none
    }
  }

  size = Int(digits) * Int(try place_values.get(places else 0))
  if is_negative { -size } else { size }
}

fn parse_any(text: [u8]) -> Int? {
  is_negative = text.first() == '-'
  unsigned = if is_negative or text.first() == '+' { text[1..] } else { text }

  // The number is `digits` times ten to the `scale`, in millionths, and a little more if inexact.
  var digits = 0, scale = 6, is_inexact = false, has_digit = false, has_point = false
  for at, byte in unsigned {
    if byte.is_digit() {
      has_digit = true
      if has_point { scale -= 1 }
      if digits < 10 * largest {
        digits = digits * 10 + Int(byte - '0')
      } else {
        scale += 1
        if byte != '0' { is_inexact = true }
      }
    } else if byte == '.' and not has_point {
      has_point = true
    } else if byte is 'e' | 'E' {
      scale += try i16.of(try unsigned[at + 1..].to_int())
      break
    } else {
      return none
    }
  }

  if not has_digit { return none }
  size = try scaled_up(digits + Int(is_inexact), scale)
  if is_negative { -size } else { size }
}

// Multiplies by ten to the `scale`, and rounds up.
fn scaled_up(digits: Int, scale: Int) -> Int? {
  require 0 <= digits <= 100 * largest
  claim if result is some(size) { 0 <= size <= largest }

  var size = digits
  for _ in scale..0 { size = size.ceil_div(10) }
  for _ in 0..scale {
    if size > largest { return none }
    size *= 10
  }

  if size > largest { none } else { size }
}
