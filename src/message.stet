// The message format, and what its encoder and decoder share:
//
//   header    the coverage (see header.stet)
//   body      a tree of boxes, as choices for the arithmetic coder
//   4 bytes   a CRC-32 of the format's name, the header and the body, highest byte first
//
// The body begins with a byte each for the wind and wave levels of the whole coverage. Then comes
// each box, depth first, with whether it's cut. If it is, there follow the cut and the levels of
// its two parts. If it isn't, there follows its direction, as a turn from the one before.
//
// A box's level is the higher of its parts', so only the lower one has to be sent.
must not panic

import crc
import ./coder { NumberOdds, Odds, even_number_odds, even_odds }
import ./coverage { Extent }
import ./cuts { Dimension, slice_count }
import ./weather { CompassPoint, Level }

// This isn't sent, but it's in the checksum. Change it whenever the format changes, so that a ship
// with the old program refuses a message and doesn't misread it. message.tests keeps messages in
// this format, and fails if they're written or read in another way.
const format_name = "seacast 1"

// All that both ends learn about a message as they go through it.
pub data Model {
  is_cut: Odds = even_odds,
  dimension: NumberOdds = even_number_odds,
  place: NumberOdds = even_number_odds,
  wind: LevelOdds = LevelOdds {},
  wave: [LevelOdds; 3] = [LevelOdds {}; 3],  // by `wave_context`
  turn: NumberOdds = even_number_odds,
  is_clockwise: Odds = even_odds,
  last_from: CompassPoint = 0,
}

pub data LevelOdds {
  drop: NumberOdds = even_number_odds,
  is_first_lower: Odds = even_odds,
  is_unknown: Odds = even_odds,
}

// Waves tend to be lower in the part that has less wind.
pub fn wave_context(winds: (Level, Level)) -> Size {
  if winds.0 == winds.1 { 0 } else if winds.0 < winds.1 { 1 } else { 2 }
}

pub fn dimensions_to_cut(extent: Extent) -> List<Dimension> {
  Dimension.all.filter(dimension => slice_count(extent, dimension) > 1)
}

pub fn checksum(content: [u8]) -> u32 { crc.crc32(crc.crc32(0, format_name), content) }
