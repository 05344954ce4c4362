// A message as plain text, for mail that carries nothing else. The text is standard Base64.
must not panic

import codec { base64_standard }
import ./chart { Chart }
import ./decoder { Refusal, decode }

const line_width = 64

// How a message is saved.
pub type Form = binary | text

pub fn Form.contents(self, message: [u8]) -> List<u8> {
  match self {
    :binary => copy message
    :text => to_text(message)
  }
}

// Returns the size of the contents for a message of this many bytes.
pub fn Form.saved_size(self, byte_count: Size) -> Int {
  match self {
    :binary => byte_count
    :text => text_size(byte_count)
  }
}

// Returns the most bytes that a message may have, if its contents are to be within a limit.
pub fn Form.room(self, max_saved_size: Size) -> Size {
  match self {
    :binary => max_saved_size
    :text => capacity(max_saved_size)
  }
}

// `codec.base64_wrapped` gives the same text, but claims nothing that would prove the byte limit.
pub fn to_text(bytes: [u8]) -> List<u8> {
  claim result.size == text_size(bytes.size)
  claim without_blanks(result) == codec.standard_base64_of(bytes)
  claim converted(result) == bytes

  characters = codec.base64(bytes).into_bytes()
  var text = List<u8>(), done = 0
  while done < characters.size {
    invariant 0 <= done <= characters.size and (done % line_width == 0 or done == characters.size)
    invariant text.size == done + done.ceil_div(line_width)

    // Apart from its line feeds, the text is the characters so far.
    invariant without_blanks(text) == characters[..done]

    line = characters[done..].first_items(line_width)
    prove without_blanks(line) == line by { filter_all(line, byte => byte is not 32 | 9 | 13 | 10) }
    text.extend(line)
    text.push('\n')
    done += line.size
  }

  text
}

// Returns the size of the text for this many bytes, with its padding and line feeds.
fn text_size(byte_count: Size) -> Int {
  characters = 4 * byte_count.ceil_div(3)
  characters + characters.ceil_div(line_width)
}

// Returns the most bytes whose text is within a limit.
fn capacity(max_text_size: Size) -> Size {
  claim every count: Size { (count <= result) == (text_size(count) <= max_text_size) }

  line_feeds = max_text_size.ceil_div(line_width + 1)
  (max_text_size - line_feeds) / 4 * 3
}

// Returns the bytes that a text stands for, or none if it has a stray character or wrong padding.
pub fn from_text(text: [u8]) -> List<u8>? {
  claim result == converted(text)

  characters = text.filter(byte => byte is not ' ' | '\t' | '\r' | '\n')
  codec.from_base64_exact(characters, base64_standard)
}

// What a strict Base64 tool makes of a text, once its blanks are gone.
pub spec fn converted(text: [u8]) -> List<u8>? {
  codec.base64_decoded_strict(without_blanks(text), base64_standard)
}

spec fn without_blanks(text: [u8]) -> [u8] { text.filter(byte => byte is not 32 | 9 | 13 | 10) }

// Unpacks a binary message or a text one. A binary message has no mark to tell it by, and may look
// like text, so it's tried first.
pub fn decode_either(file: [u8]) -> Chart fails Refusal {
  claim never panics
  claim if decode(file) succeeds { succeeds and result == decode(file) }

  // Any other file is read just as if it had been converted by hand, or refused if it can't be.
  claim if decode(file) fails and from_text(file) is some(bytes) {
    if decode(bytes) succeeds { succeeds and result == decode(bytes) } else { fails }
  }

  claim if decode(file) fails and from_text(file) is none { fails }

  decode(file) catch refusal { decode(from_text(file) else fail refusal) }
}
