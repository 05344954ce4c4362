// Writes a tree of boxes as a message. Each `write_` function has a `read_` in decoder.stet.
import ./coder { Writer }
import ./coverage { Coverage, Extent }
import ./cuts { Cut, slice_count }
import ./header
import ./message { LevelOdds, Model, checksum, dimensions_to_cut, wave_context }
import ./weather { CompassPoint, Level, Weather, compass_points, unknown }

// A tree is a list of nodes with the root first. A split counts only if its parts are in the list,
// so that the start of a tree is a coarser tree.
pub data Node { extent: Extent, weather: Weather, split: Split? = none }

// The second part comes right after the first.
pub data Split { cut: Cut, first_part: Size }

pub fn encode(coverage: Coverage, tree: [Node]) -> List<u8> {
  require tree.size % 2 == 1

  var bytes = List<u8>()
  header.write(edit bytes, coverage)
  bytes.append(body(tree))
  bytes.put_be32(checksum(bytes))
  bytes
}

fn body(tree: [Node]) -> List<u8> {
  var writer = Writer.new(), model = Model {}
  writer.byte(tree[0].weather.wind)
  writer.byte(tree[0].weather.wave)
  var pending: List<Size> = [0]
  while pending.pop() is some(at) {
    node = tree[at]
    if node.split is some(split) and split.first_part < tree.size {
      write_cut(edit writer, edit model, node.extent, split.cut)
      first = tree[split.first_part].weather
      second = tree[split.first_part + 1].weather
      winds = (first.wind, second.wind)
      waves = (first.wave, second.wave)
      write_levels(edit writer, edit model.wind, node.weather.wind, winds)
      write_levels(edit writer, edit model.wave[wave_context(winds)], node.weather.wave, waves)
      pending.extend([split.first_part + 1, split.first_part])
    } else {
      write_cut(edit writer, edit model, node.extent, none)
      if node.weather.wind != unknown {
        write_direction(edit writer, edit model, node.weather.from)
      }
    }
  }

  writer.finish()
}

fn write_cut(edit writer: Writer, edit model: Model, extent: Extent, cut: Cut?) {
  dimensions = dimensions_to_cut(extent)
  if not dimensions.is_empty() { writer.choice(edit model.is_cut, cut is not none) }
  Cut { dimension, place } = cut else return
  chosen = dimensions.find(dimension) else panic("a box is only cut where it has several cells")
  writer.number(edit model.dimension, chosen, dimensions.size - 1)
  writer.number(edit model.place, place, slice_count(extent, dimension) - 2)
}

fn write_levels(edit writer: Writer, edit odds: LevelOdds, whole: Level, parts: (Level, Level)) {
  require whole == max(parts.0, parts.1)

  lower = min(parts.0, parts.1)
  if whole != unknown {
    writer.number(edit odds.drop, whole - lower, whole)
  } else {
    writer.choice(edit odds.is_unknown, lower == unknown)
    if lower != unknown { writer.byte(lower) }
  }

  if lower != whole { writer.choice(edit odds.is_first_lower, parts.0 == lower) }
}

fn write_direction(edit writer: Writer, edit model: Model, from: CompassPoint) {
  clockwise = (Int(from) - model.last_from).floor_mod(compass_points)
  turn = min(clockwise, compass_points - clockwise)
  writer.number(edit model.turn, turn, compass_points / 2)
  if turn != 0 { writer.choice(edit model.is_clockwise, turn == clockwise) }
  model.last_from = from
}
