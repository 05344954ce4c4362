// A message as plain text, for mail that carries nothing else. The text is standard Base64.
must not panic

import codec { base64_standard }
import ./chart { Chart }
import ./decoder { Refusal, decode }

// Returns the bytes that a text stands for, or none if it has a stray character or wrong padding.
pub fn from_text(text: [u8]) -> List<u8>? {
  characters = text.filter(byte => byte is not ' ' | '\t' | '\r' | '\n')
  codec.from_base64_exact(characters, base64_standard)
}

// Unpacks a binary message or a text one. A binary message has no mark to tell it by, and may look
// like text, so it's tried first.
pub fn decode_either(file: [u8]) -> Chart fails Refusal {
  decode(file) catch refusal { decode(from_text(file) else fail refusal) }
}
