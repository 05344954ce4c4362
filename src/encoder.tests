import random
import ./chart { Chart, WeatherBox }
import ./coverage { Axis, degree }
import ./cuts { Dimension, max_slices }
import ./decoder { decode }
import ./weather { land }

const atlantic = Coverage {
  hours: Axis { start: 499_800, step: 3, cells: 9 },
  latitudes: Axis { start: 40 * degree, step: degree / 2, cells: 2 },
  longitudes: Axis { start: 300 * degree, step: degree / 2, cells: 120 },
}

fn random_level(edit rng: random.Rng) -> Level {
  match rng.below(12) {
    0 => unknown
    1 => land
    else => u8(rng.below(40))
  }
}

// Grows a random tree below a node, and lists its boxes in the order of a message.
fn grow(
  edit rng: random.Rng,
  edit tree: List<Node>,
  at: Size,
  depth: Int,
  edit boxes: List<WeatherBox>,
) {
  extent = tree[at].extent
  cut = Cut { dimension: Dimension.all[rng.below(3)], place: rng.below(max_slices - 1) }
  if depth == 0 or not cut.fits(extent) {
    wind = random_level(edit rng)
    from = if wind == unknown { u8(0) } else { u8(rng.below(compass_points)) }
    tree[at].weather = Weather { wind, wave: random_level(edit rng), from }
    boxes.push(WeatherBox { extent, weather: tree[at].weather })
    return
  }

  first_part = tree.size
  (first, second) = cut.parts(extent)
  for part in [first, second] { tree.push(Node { ..tree[at], extent: part }) }
  for part in [first_part, first_part + 1] {
    grow(edit rng, edit tree, part, depth - 1, edit boxes)
  }

  tree[at].split = Split { cut, first_part }
  (a, b) = (tree[first_part].weather, tree[first_part + 1].weather)
  tree[at].weather = Weather { wind: max(a.wind, b.wind), wave: max(a.wave, b.wave), from: 0 }
}

fn random_message(seed: Int) -> (List<u8>, Chart) {
  var rng = random.new(seed), boxes = List<WeatherBox>()
  var tree: List<Node> = [Node { extent: atlantic.extent(), weather: weather.unknown_weather }]
  grow(edit rng, edit tree, 0, 8, edit boxes)
  (encode(atlantic, tree), Chart { coverage: atlantic, boxes })
}

fn with_checksum(content: [u8]) -> List<u8> { concat([content, checksum(content).be_bytes()]) }

test "any tree unpacks to its own boxes" (seed: u32) {
  (bytes, chart) = random_message(seed)
  expect decode(bytes) == chart
}

test "a message with any bit flipped, or cut short anywhere, or extended, is refused" {
  (bytes, _) = random_message(each(0..4))
  for bit in 0..bytes.size * 8 {
    var damaged = copy bytes
    damaged[bit / 8] ^= u8(1) << (bit % 8)
    expect decode(damaged) fails :bad_checksum
  }

  for size in 0..bytes.size { expect decode(bytes[..size]) fails :bad_checksum }
  expect decode(concat([bytes, "\n"])) fails :bad_checksum
}

test "a body of the wrong length is refused, even with a good checksum" {
  (bytes, _) = random_message(1)
  content = bytes[..bytes.size - 4]
  expect decode(with_checksum(concat([content, [0]]))) fails :malformed
  expect decode(with_checksum(content[..each(0, 10, 18, 19)])) fails :malformed
}

test "whatever a body holds, the boxes that it gives fill the coverage" (forged: List<u8>) {
  var content = List<u8>()
  header.write(edit content, atlantic)
  chart = decode(with_checksum(concat([content, forged]))) catch _ { return }
  cells = chart.boxes.sum(box => {
    box.extent.times.length() * box.extent.rows.length() * box.extent.columns.length()
  })

  expect cells == 9 * 2 * 120
}
