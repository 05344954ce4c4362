import ./message

// A gale that rises over half a day, from 40°N 60°W to 42°N 53°W.
pub const text_message = """
  sIE9BgKAyhGQHAKA64MBkBwH5NkEBAGBIQtDjPOu2E7OLZooEeqnZM60NOMEU+36
  gGNev3BVukkldA==

  """

const unwrapped = text_message.replace("\n", "")

test "a space, a tab, a CR or an LF may be added anywhere, but no other byte" {
  chart = decode_either(unwrapped)
  at = each(0..=unwrapped.size)
  for byte in 0..256 {
    text = concat([unwrapped[..at], [u8(byte)], unwrapped[at..]])
    if byte is 32 | 9 | 13 | 10 {
      expect decode_either(text) == chart
    } else {
      expect decode_either(text) fails :bad_checksum
    }
  }
}

// That includes `-` for `+`, and the last character's spare bits, which the checksum can't see.
test "text with any one character changed is refused" {
  at = each(0..unwrapped.size)
  for byte in 0..256 {
    text = concat([unwrapped[..at], [u8(byte)], unwrapped[at + 1..]])
    if text != unwrapped.bytes { expect decode_either(text) fails :bad_checksum }
  }
}

test "text that's cut short is refused" {
  expect decode_either(unwrapped[..each(0..unwrapped.size)]) fails :bad_checksum
}

test "padding has to be just right" {
  expect from_text("Zg==") == "f".bytes and from_text("Zm8=") == "fo".bytes
  expect from_text(each("Zg", "Zg=", "Zg===", "Zm8", "Zm8==", "Zm9v=", "Zm9v====", "Zg==Zg=="))
    is none
}

test "a binary message that happens to be Base64 is still read as binary" {
  message = "BAABAABAA0loGp67"
  expect from_text(message) is not none
  expect decode_either(message) == decode(message)
}

test "text is still read if its indent happens to give it a binary message's checksum" {
  text = "\t\t\t \t\t\t\t \t   \t\t\t \t\t\t\t \t\t \t \t \t\t\t  {unwrapped}"
  expect decode(text) fails :malformed
  expect decode_either(text) == decode_either(unwrapped)
}

test "a malformed message is called that in either form" {
  bytes = message.checksum([]).be_bytes()
  expect decode_either(bytes) fails :malformed
  expect decode_either(codec.base64(bytes)) fails :malformed
}

test "text is in lines of 64, has the size that was expected, and converts back" {
  bytes = List.filled_by(each(1..200), at => u8.wrap(37 * at))
  text = to_text(bytes)
  lines = text.utf8_lossy().lines()
  expect text == "{lines.join("\n")}\n".bytes and lines.join("") == codec.base64(bytes)
  expect lines[..lines.size - 1].all(line => line.size == 64)
  expect 1 <= lines[lines.size - 1].size <= 64
  expect text.size == text_size(bytes.size)
  expect from_text(text) == bytes
}
