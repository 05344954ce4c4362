// The messages in kept/ were made by the program that ships already have. If one of these tests
// fails, a ship would misread a new message. So undo the change, or else change `format_name`, and
// keep new messages under that name. Never replace a kept message.
import ./decoder { decode }
import ./trees { random_message }

const rough_message: [u8] = embed "kept/seacast-1-rough.message"

test "a tree is written with the bytes that were kept, and they're read as that tree" {
  (bytes, chart) = random_message(:rough, 1)
  expect bytes == rough_message
  expect decode(rough_message) == chart
}

test "a message under another format's name is refused" {
  content = rough_message[..rough_message.size - 4]
  renamed = concat([content, crc.crc32(0, concat(["seacast 0", content])).be_bytes()])
  expect decode(renamed) fails :bad_checksum
}
