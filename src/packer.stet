// Fits as many boxes as it can into a message of a given size.
import ./audit { is_safe, never_understates }
import ./chart { Chart }
import ./decoder { decode }
import ./encoder { encode }
import ./grid { Grid }
import ./limits { Limits }
import ./quality { FalseAlarms }
import ./splitter { Splitter }
import ./summary { Survey }

// Not even a message with one box fits.
pub data LimitTooSmall { least_bytes: Size }

pub fn pack(grid: Grid, is_reachable: [Bool], max_bytes: Size, limits: Limits? = none) -> List<u8>
    fails LimitTooSmall {
  claim if succeeds { result.size <= max_bytes }
  claim if succeeds { never_understates(decode(result), grid) }

  // With limits, there are never more false alarms than in the message that's returned without.
  claim if succeeds and limits is none {
    result == fullest_message(grid, is_reachable, max_bytes, none)
  }

  claim if succeeds and limits is some(given) {
    plain = fullest_message(grid, is_reachable, max_bytes, none)
    FalseAlarms.of(decode(result), grid, is_reachable, given).count
      <= FalseAlarms.of(decode(plain), grid, is_reachable, given).count
  }

  var bytes = fullest_message(grid, is_reachable, max_bytes, none)
  if limits is some(given) {
    // Splitting is greedy, so aiming at false alarms can leave more of them.
    aimed = fullest_message(grid, is_reachable, max_bytes, given)
    if FalseAlarms.of(unpack(aimed), grid, is_reachable, given).count
        < FalseAlarms.of(unpack(bytes), grid, is_reachable, given).count {
      bytes = aimed
    }
  }

  if not is_safe(unpack(bytes), grid) { panic("every box bounds its cells") }
  bytes
}

pub fn unpack(bytes: [u8]) -> Chart {
  decode(bytes) catch _ { panic("a message that was just packed can be unpacked") }
}

// What a split costs depends on all the others, so the only way to know a size is to encode. The
// number of splits doubles until it's too many, and then the gap is halved.
fn fullest_message(grid: Grid, is_reachable: [Bool], max_bytes: Size, limits: Limits?) -> List<u8> {
  claim if succeeds { result.size <= max_bytes }

  survey = Survey(grid, is_reachable, limits)
  var splitter = Splitter(survey)
  var best = encode(grid.coverage, splitter.tree)
  if best.size > max_bytes { fail LimitTooSmall { least_bytes: best.size } }

  var fitting = 0, too_many: Int? = none
  loop {
    wanted = if too_many is some(limit) { (fitting + limit) / 2 } else { 2 * fitting + 1 }
    while splitter.tree.size / 2 < wanted and splitter.split_next(survey) {}
    splits = min(wanted, splitter.tree.size / 2)
    if splits == fitting { return best }
    bytes = encode(grid.coverage, splitter.tree[..2 * splits + 1])
    if bytes.size <= max_bytes {
      best = bytes
      fitting = splits
    } else {
      too_many = splits
    }
  }
}
