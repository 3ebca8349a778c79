// The numbers that std's random.stream gives, with a stream in each lane of a vector. That's
// xoshiro256**, seeded by SplitMix64, which std promises not to change.
import ./boards { Words, lanes }

// A game's generator, before it's given a lane.
pub type Die { a: u64, b: u64, c: u64, d: u64, pub readonly is_doubtful: Bool = false }

const golden_ratio: u64 = 0x9e37_79b9_7f4a_7c15

inline fn split_mix(seed: Int, position: u64) -> u64 {
  var mixed = u64.wrap(seed) +% golden_ratio *% position
  mixed = (mixed ^ (mixed >> 30)) *% 0xbf58_476d_1ce4_e5b9
  mixed = (mixed ^ (mixed >> 27)) *% 0x94d0_49bb_1331_11eb
  mixed ^ (mixed >> 31)
}

pub inline fn Die.new(seed: Int, stream: Size) -> Die {
  first = 4 * u64(stream)
  Die {
    a: split_mix(seed, first + 1),
    b: split_mix(seed, first + 2),
    c: split_mix(seed, first + 3),
    d: split_mix(seed, first + 4),
  }
}

inline fn Die.next(self) -> Die {
  Die {
    ..self,
    a: @a ^ @d ^ @b,
    b: @b ^ @c ^ @a,
    c: @c ^ @a ^ (@b <<% 17),
    d: (@d ^ @b).rotate_left(45),
  }
}

// The number that a generator draws depends only on its `b`.
pub inline fn drawn_from(b: u64) -> u64 {
  turned = (b +% (b <<% 2)).rotate_left(7)
  turned +% (turned <<% 3)
}

// To be fair, std throws away a few draws, fewer than one in 2^57. Nothing here draws again, so a
// game with such a draw is doubtful, and has to be made by the plain generator.
pub inline fn may_be_thrown_away(drawn: u64, count: u64) -> Bool { drawn *% count < count }

pub inline fn scale(drawn: u64, count: u8) -> u8 { u8(drawn.mul_high(count)) }

pub inline fn Die.below(edit self, count: u8) -> u8 {
  drawn = drawn_from(@b)
  self = Die { ..@next(), is_doubtful: @is_doubtful or may_be_thrown_away(drawn, count) }
  scale(drawn, count)
}

type Longs = [u64; lanes]

const no_longs: Longs = [0; lanes]

pub type Dice { a: Longs = no_longs, b: Longs = no_longs, c: Longs = no_longs, d: Longs = no_longs }

pub inline fn Dice.new() -> Dice { Dice {} }

pub inline fn Dice.set(edit self, lane: Size, die: Die) {
  (@a[lane], @b[lane], @c[lane], @d[lane]) = (die.a, die.b, die.c, die.d)
}

// What a player draws to look for a move, a bit for each lane. Those that `wander` go back to an
// earlier move, which is chosen by `drawn_from(choice[lane])`.
pub data Throw {
  wander: u32 = 0,
  is_doubtful: Bool = false,
  choice: Longs = no_longs,
  steps: [u32; lanes] = [0; lanes],
}

// A player who is `stuck` always wanders, and the others first draw to see if they do, which
// happens one time in `odds`. `steps` is the low half of the last draw.
pub inline fn Dice.throw(edit self, stuck: u32, odds: u64, edit throw: Throw) {
  var wander: u32 = 0, least = [u64.max_value(); 8]
  for part in 0..lanes / 8 {
    var draws = [u64(0); 8]
    for k in 0..8 { draws[k] = drawn_from(@b[8 * part + k]) }
    var switches: u32 = 0
    for k in 0..8 {
      switches |= if draws[k] <= u64.max_value() / odds { u32(1) << k } else { 0 }
    }

    is_stuck = u8.wrap(stuck >> (8 * part))
    draws_three = u8.wrap(switches) & ~is_stuck
    wander |= u32(u8.wrap(switches) | is_stuck) << (8 * part)
    for k in 0..8 {
      lane = 8 * part + k
      first = Die { a: @a[lane], b: @b[lane], c: @c[lane], d: @d[lane] }
      second = first.next()
      third = second.next()
      fourth = third.next()
      is_longer = (draws_three >> k) & 1 != 0
      least[k] = min(least[k], draws[k] *% odds)
      throw.choice[lane] = if is_longer { second.b } else { first.b }
      throw.steps[lane] = u32.wrap(drawn_from(if is_longer { third.b } else { second.b }))
      @a[lane] = if is_longer { fourth.a } else { third.a }
      @b[lane] = if is_longer { fourth.b } else { third.b }
      @c[lane] = if is_longer { fourth.c } else { third.c }
      @d[lane] = if is_longer { fourth.d } else { third.d }
    }
  }

  var doubts: u32 = 0
  for k in 0..8 {
    doubts |= if least[k] < odds { u32(1) << k } else { 0 }
  }

  throw.wander = wander
  throw.is_doubtful = doubts != 0
}
