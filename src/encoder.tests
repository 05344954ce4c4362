import ./decoder { decode }
import ./trees { Mix, atlantic, random_message }

fn with_checksum(content: [u8]) -> List<u8> { concat([content, checksum(content).be_bytes()]) }

test "any tree unpacks to its own boxes" (seed: u32) {
  (bytes, chart) = random_message(each(Mix.all), seed)
  expect decode(bytes) == chart
}

test "a message with any bit flipped, or cut short anywhere, or extended, is refused" {
  (bytes, _) = random_message(:ragged, each(0..4))
  for bit in 0..bytes.size * 8 {
    var damaged = copy bytes
    damaged[bit / 8] ^= u8(1) << (bit % 8)
    expect decode(damaged) fails :bad_checksum
  }

  for size in 0..bytes.size { expect decode(bytes[..size]) fails :bad_checksum }
  expect decode(concat([bytes, "\n"])) fails :bad_checksum
}

test "a body of the wrong length is refused, even with a good checksum" {
  (bytes, _) = random_message(:ragged, 1)
  content = bytes[..bytes.size - 4]
  expect decode(with_checksum(concat([content, [0]]))) fails :malformed
  expect decode(with_checksum(content[..each(0, 10, 18, 19)])) fails :malformed
}

test "whatever a body holds, the boxes that it gives fill the coverage" (forged: List<u8>) {
  var content = List<u8>()
  header.write(edit content, atlantic)
  chart = decode(with_checksum(concat([content, forged]))) catch _ { return }
  cells = chart.boxes.sum(box => {
    box.extent.times.length() * box.extent.rows.length() * box.extent.columns.length()
  })

  expect cells == 9 * 2 * 120
}
