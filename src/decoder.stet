// Unpacks a message. It may have come from anywhere, so no bytes can make this panic.
must not panic

import ./chart { Chart, WeatherBox }
import ./coder { Reader }
import ./coverage { Extent }
import ./cuts { Cut, slice_count }
import ./header
import ./message { LevelOdds, Model, checksum, dimensions_to_cut, wave_context }
import ./weather { CompassPoint, Level, Weather, compass_points, unknown }

pub table Refusal | text: Str {
  bad_checksum    | "the message is damaged or incomplete, or isn't in this version's format"
  malformed       | "the message has the right checksum, but is malformed"
}

pub fn decode(bytes: [u8]) -> Chart fails Refusal {
  claim never panics

  // Nothing is unpacked from a message whose checksum is wrong.
  claim if succeeds {
    bytes.size >= 4 and bytes.be32(bytes.size - 4) == checksum(bytes[..bytes.size - 4])
  }

  content = bytes.slice(0, bytes.size - 4) else fail :bad_checksum
  if bytes.be32(content.size) != checksum(content) { fail :bad_checksum }
  (coverage, body) = header.read(content) else fail :malformed
  var reader = Reader.new(body)
  boxes = read_boxes(edit reader, coverage.extent()) catch _ { fail :malformed }
  if not reader.is_at_end() { fail :malformed }
  Chart { coverage, boxes }
}

fn read_boxes(edit reader: Reader, whole: Extent) -> List<WeatherBox> {
  var model = Model {}, boxes = List<WeatherBox>()
  whole_wind = reader.byte()
  whole_wave = reader.byte()
  var pending: List<(Extent, Level, Level)> = [(whole, whole_wind, whole_wave)]
  while pending.pop() is some((extent, wind, wave)) {
    if read_cut(edit reader, edit model, extent) is some(cut) {
      (first, second) = cut.parts(extent)
      winds = read_levels(edit reader, edit model.wind, wind)
      waves = read_levels(edit reader, edit model.wave[wave_context(winds)], wave)
      pending.push((second, winds.1, waves.1))
      pending.push((first, winds.0, waves.0))
    } else {
      from = if wind == unknown { 0 } else { read_direction(edit reader, edit model) }
      boxes.push(WeatherBox { extent, weather: Weather { wind, wave, from } })
    }
  }

  boxes
}

fn read_cut(edit reader: Reader, edit model: Model, extent: Extent) -> Cut? {
  claim if succeeds and result is some(cut) { cut.fits(extent) }

  dimensions = dimensions_to_cut(extent)
  if dimensions.is_empty() or not reader.choice(edit model.is_cut) { return none }
  dimension = dimensions[reader.number(edit model.dimension, dimensions.size - 1)]
  Cut { dimension, place: reader.number(edit model.place, slice_count(extent, dimension) - 2) }
}

fn read_levels(edit reader: Reader, edit odds: LevelOdds, whole: Level) -> (Level, Level) {
  lower = if whole != unknown {
    whole - u8(reader.number(edit odds.drop, whole))
  } else if reader.choice(edit odds.is_unknown) {
    unknown
  } else {
    reader.byte()
  }

  is_first_lower = lower != whole and reader.choice(edit odds.is_first_lower)
  if is_first_lower { (lower, whole) } else { (whole, lower) }
}

fn read_direction(edit reader: Reader, edit model: Model) -> CompassPoint {
  turn = reader.number(edit model.turn, compass_points / 2)
  is_clockwise = turn == 0 or reader.choice(edit model.is_clockwise)
  from = Int(model.last_from) + if is_clockwise { turn } else { -turn }
  model.last_from = u8(from.floor_mod(compass_points))
  model.last_from
}
