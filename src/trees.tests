// Random trees of boxes, for the tests of the format. They don't come from the splitter, which is
// free to change. A kept message was made from the `rough` tree of seed 1, so that has to make the
// same draws in the same order.
import random
import ./chart { Chart, WeatherBox }
import ./coverage { Axis, Coverage, Extent, degree }
import ./cuts { Cut, Dimension, max_slices, slice_count }
import ./encoder { Node, Split, encode }
import ./weather { Level, Weather, land, unknown, unknown_weather }

// A `ragged` tree may stop at any depth, and its levels are evenly spread. A `rough` one has a few
// hundred boxes, with every kind of cut, level and turn, and most of its levels are close together.
pub type Mix = ragged | rough

pub const atlantic = Coverage {
  hours: Axis { start: 499_800, step: 3, cells: 9 },
  latitudes: Axis { start: 40 * degree, step: degree / 2, cells: 2 },
  longitudes: Axis { start: 300 * degree, step: degree / 2, cells: 120 },
}

const south_pacific = Coverage {
  hours: Axis { start: 499_800, step: 3, cells: 21 },
  latitudes: Axis { start: -50 * degree, step: degree / 4, cells: 5 },
  longitudes: Axis { start: 170 * degree, step: degree / 2, cells: 120 },
}

// Returns the message for a random tree, and the chart that it should unpack to.
pub fn random_message(mix: Mix, seed: Int) -> (List<u8>, Chart) {
  (coverage, depth) = match mix {
    :ragged => (atlantic, 8)
    :rough => (south_pacific, 9)
  }

  var rng = random.new(seed)
  var tree: List<Node> = [Node { extent: coverage.extent(), weather: unknown_weather }]
  boxes = grow(edit rng, mix, edit tree, 0, depth)
  (encode(coverage, tree), Chart { coverage, boxes })
}

// Grows a tree below a node, and lists its boxes in the order of a message.
fn grow(
  edit rng: random.Rng,
  mix: Mix,
  edit tree: List<Node>,
  at: Size,
  depth: Int,
) -> List<WeatherBox> {
  extent = tree[at].extent
  cut = pick_cut(edit rng, mix, extent, depth) else {
    wind = pick_level(edit rng, mix)
    from = if wind == unknown { u8(0) } else { u8(rng.below(16)) }
    tree[at].weather = Weather { wind, wave: pick_level(edit rng, mix), from }
    return [WeatherBox { extent, weather: tree[at].weather }]
  }

  first_part = tree.size
  (first, second) = cut.parts(extent)
  for part in [first, second] { tree.push(Node { extent: part, weather: unknown_weather }) }
  var boxes = grow(edit rng, mix, edit tree, first_part, depth - 1)
  boxes.append(grow(edit rng, mix, edit tree, first_part + 1, depth - 1))
  tree[at].split = Split { cut, first_part }
  (a, b) = (tree[first_part].weather, tree[first_part + 1].weather)
  tree[at].weather = Weather { wind: max(a.wind, b.wind), wave: max(a.wave, b.wave), from: 0 }
  boxes
}

// Returns none to leave the box whole.
fn pick_cut(edit rng: random.Rng, mix: Mix, extent: Extent, depth: Int) -> Cut? {
  match mix {
    :ragged => {
      cut = Cut { dimension: Dimension.all[rng.below(3)], place: rng.below(max_slices - 1) }
      if depth > 0 and cut.fits(extent) { cut } else { none }
    }
    :rough => {
      dimensions = [Dimension.times, :rows, :columns].filter(each => slice_count(extent, each) > 1)
      if depth == 0 or dimensions.is_empty() { return none }
      dimension = dimensions[rng.below(dimensions.size)]
      Cut { dimension, place: rng.below(slice_count(extent, dimension) - 1) }
    }
  }
}

fn pick_level(edit rng: random.Rng, mix: Mix) -> Level {
  match rng.below(if mix is :ragged { 12 } else { 40 }) {
    0 => unknown
    1 => land
    _ if mix is :ragged => u8(rng.below(40))
    2 => u8(rng.below(151))
    else => u8(10 + rng.below(6))
  }
}
