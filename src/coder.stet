// A binary arithmetic coder, which spends a fraction of a bit on a choice that's easy to predict.
// It learns the odds as it goes, so a message carries no tables. It uses only integers, so the ship
// and the shore agree on any machine.
//
// Both ends keep an interval of 32-bit numbers, and each choice narrows it. Once the interval's
// ends have the same top byte, that byte is sent and shifted out.
must not panic

const certain = 4096

// No choice is ever free, which limits how much a short message can unpack to.
const least_chance = 64

// The odds follow about this many of the latest choices.
const memory = 60

type Chance = Int where least_chance <= it <= certain - least_chance
type Experience = Int where 0 <= it <= memory

// What's been learned about one kind of yes-or-no choice.
pub type Odds { of_yes: Chance, seen: Experience }

pub const even_odds = Odds { of_yes: certain / 2, seen: 0 }

fn Odds.learn(edit self, is_yes: Bool) {
  target = if is_yes { certain - least_chance } else { least_chance }
  @of_yes += (target - @of_yes) / (@seen + 3)
  @seen = min(@seen + 1, memory)
}

// A number is a series of choices: is it above 0? above 1? The last odds serve for all the rest.
pub type NumberOdds = [Odds; 8]

pub const even_number_odds: NumberOdds = [even_odds; 8]

type Interval { low: u32 = 0, high: u32 = 0xffff_ffff } where low < high

// Returns the last number of the part that stands for yes.
fn Interval.last_yes(self, odds: Odds) -> u32 {
  claim @low <= result < @high

  @low + u32(Int(@high - @low) * odds.of_yes / certain)
}

// Keeps the part of the interval that stands for a choice, and returns the bytes that this settles.
fn Interval.narrow(edit self, last_yes: u32, is_yes: Bool) -> Settled {
  require @low <= last_yes < @high

  var low = if is_yes { @low } else { last_yes + 1 }
  var high = if is_yes { last_yes } else { @high }
  bytes = low.be_bytes()
  for count in 0..4 {
    if low >> 24 != high >> 24 {
      self = Interval { low, high }
      return Settled { bytes, count }
    }

    low = (low % (1 << 24)) * 256
    high = (high % (1 << 24)) * 256 + 255
  }

  self = Interval {}
  Settled { bytes, count: 4 }
}

// Only the first `count` of the bytes are settled.
type Settled { bytes: [u8; 4], count: Size } where count <= 4

pub type Writer { interval: Interval, bytes: List<u8> }

pub fn Writer.new() -> Writer { Writer { interval: Interval {}, bytes: [] } }

pub fn Writer.choice(edit self, edit odds: Odds, is_yes: Bool) {
  settled = @interval.narrow(@interval.last_yes(odds), is_yes)
  @bytes.extend(settled.bytes[..settled.count])
  odds.learn(is_yes)
}

// Writes a number from 0 to `most`. Small ones are cheapest, and it's free if `most` is 0.
pub fn Writer.number(edit self, edit odds: NumberOdds, number: Int, most: Int) {
  require 0 <= number <= most

  for step in 0..most {
    @choice(edit odds[min(step, odds.size - 1)], number > step)
    if number == step { break }
  }
}

// Writes a byte that can't be predicted.
pub fn Writer.byte(edit self, byte: u8) {
  for shift in reverse 0..8 {
    var odds = even_odds
    @choice(edit odds, (byte >> shift) & 1 == 1)
  }
}

// One more byte is enough to name a number in the interval, since the reader adds three zeros.
pub fn Writer.finish(take self) -> List<u8> {
  var bytes = take @bytes
  bytes.push(u8(@interval.high >> 24))
  bytes
}

const implied_zeros = 3

pub type OutOfBytes {}

// `window` has the four bytes before `next`.
pub type Reader { interval: Interval, bytes: [u8], next: Int, window: u32 }

pub fn Reader.new(bytes: [u8]) -> Reader {
  var window = u32(0)
  for at in 0..4 { window = (window <<% 8) | u32(bytes.get(at) else 0) }
  Reader { interval: Interval {}, bytes, next: 4, window }
}

pub fn Reader.choice(edit self, edit odds: Odds) -> Bool fails OutOfBytes {
  if @next > @bytes.size + implied_zeros { fail OutOfBytes {} }
  last_yes = @interval.last_yes(odds)
  is_yes = @window <= last_yes
  settled = @interval.narrow(last_yes, is_yes)
  for offset in 0..settled.count {
    @window = (@window <<% 8) | u32(@bytes.get(@next + offset) else 0)
  }

  @next += settled.count
  odds.learn(is_yes)
  is_yes
}

pub fn Reader.number(edit self, edit odds: NumberOdds, most: Int) -> Int fails OutOfBytes {
  require most >= 0
  claim if succeeds { 0 <= result <= most }

  for step in 0..most {
    if not @choice(edit odds[min(step, odds.size - 1)]) { return step }
  }

  most
}

pub fn Reader.byte(edit self) -> u8 fails OutOfBytes {
  var byte = u8(0)
  for _ in 0..8 {
    var odds = even_odds
    byte = (byte <<% 1) | u8(@choice(edit odds))
  }

  byte
}

// Whether it has read exactly the bytes that a writer makes of the same choices.
pub fn Reader.is_at_end(self) -> Bool { @next == @bytes.size + implied_zeros }
