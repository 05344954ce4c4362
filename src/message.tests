// The messages in kept/ were made by the program that ships already have. If one of these tests
// fails, a ship would misread a new message. So undo the change, or else change `format_name`, and
// keep new messages under that name. Never replace a kept message.
import random
import ./chart { Chart, WeatherBox }
import ./coverage { Axis, Coverage, degree }
import ./cuts { Cut }
import ./decoder { decode }
import ./encoder { Node, Split, encode }
import ./weather { Weather, land, unknown, unknown_weather }

const rough_message: [u8] = embed "kept/seacast-1-rough.message"

const south_pacific = Coverage {
  hours: Axis { start: 499_800, step: 3, cells: 21 },
  latitudes: Axis { start: -50 * degree, step: degree / 4, cells: 5 },
  longitudes: Axis { start: 170 * degree, step: degree / 2, cells: 120 },
}

fn rough_level(edit rng: random.Rng) -> Level {
  match rng.below(40) {
    0 => unknown
    1 => land
    2 => u8(rng.below(151))
    else => u8(10 + rng.below(6))
  }
}

// Grows a tree below a node, and lists its boxes. It doesn't use the splitter, which is free to
// change.
fn grow(edit rng: random.Rng, edit tree: List<Node>, at: Size, depth: Int) -> List<WeatherBox> {
  extent = tree[at].extent
  dimensions = [Dimension.times, :rows, :columns].filter(each => slice_count(extent, each) > 1)
  if depth == 0 or dimensions.is_empty() {
    wind = rough_level(edit rng)
    from = if wind == unknown { u8(0) } else { u8(rng.below(16)) }
    tree[at].weather = Weather { wind, wave: rough_level(edit rng), from }
    return [WeatherBox { extent, weather: tree[at].weather }]
  }

  dimension = dimensions[rng.below(dimensions.size)]
  cut = Cut { dimension, place: rng.below(slice_count(extent, dimension) - 1) }
  first_part = tree.size
  (first, second) = cut.parts(extent)
  for part in [first, second] { tree.push(Node { extent: part, weather: unknown_weather }) }
  var boxes = grow(edit rng, edit tree, first_part, depth - 1)
  boxes.append(grow(edit rng, edit tree, first_part + 1, depth - 1))
  tree[at].split = Split { cut, first_part }
  (a, b) = (tree[first_part].weather, tree[first_part + 1].weather)
  tree[at].weather = Weather { wind: max(a.wind, b.wind), wave: max(a.wave, b.wave), from: 0 }
  boxes
}

// Returns a few hundred boxes, with every kind of cut, level and turn, and their message.
fn rough_chart(seed: Int) -> (Chart, List<u8>) {
  var rng = random.new(seed)
  var tree: List<Node> = [Node { extent: south_pacific.extent(), weather: unknown_weather }]
  boxes = grow(edit rng, edit tree, 0, 9)
  (Chart { coverage: south_pacific, boxes }, encode(south_pacific, tree))
}

test "a tree is written with the bytes that were kept, and they're read as that tree" {
  (chart, bytes) = rough_chart(1)
  expect bytes == rough_message
  expect decode(rough_message) == chart
}

test "any large tree unpacks to its own boxes" (seed: u32) {
  (chart, bytes) = rough_chart(seed)
  expect decode(bytes) == chart
}

test "a message under another format's name is refused" {
  content = rough_message[..rough_message.size - 4]
  renamed = concat([content, crc.crc32(0, concat(["seacast 0", content])).be_bytes()])
  expect decode(renamed) fails :bad_checksum
}
