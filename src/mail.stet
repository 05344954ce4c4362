// A message as plain text, for mail that carries nothing else. The text is standard Base64.
must not panic

import codec { base64_standard }
import ./chart { Chart }
import ./decoder { Refusal, decode }

const line_width = 64

pub fn to_text(bytes: [u8]) -> List<u8> {
  codec.base64_wrapped(bytes, line_width, "\n").into_bytes()
}

// Returns the size of the text for this many bytes, with its padding and line feeds.
pub fn text_size(byte_count: Size) -> Int {
  characters = 4 * byte_count.ceil_div(3)
  characters + characters.ceil_div(line_width)
}

// Returns the most bytes whose text is within a limit.
pub fn capacity(max_text_size: Size) -> Size {
  line_feeds = max_text_size.ceil_div(line_width + 1)
  (max_text_size - line_feeds) / 4 * 3
}

// Returns the bytes that a text stands for, or none if it has a stray character or wrong padding.
pub fn from_text(text: [u8]) -> List<u8>? {
  characters = text.filter(byte => byte is not ' ' | '\t' | '\r' | '\n')
  codec.from_base64_exact(characters, base64_standard)
}

// Unpacks a binary message or a text one. A binary message has no mark to tell it by, and may look
// like text, so it's tried first.
pub fn decode_either(file: [u8]) -> Chart fails Refusal {
  decode(file) catch refusal { decode(from_text(file) else fail refusal) }
}
