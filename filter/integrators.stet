// The integrators, which take in every bit. A long run of bits goes in 512 bytes at a time with
// vectors, and a short one 64 bits at a time from constant tables.

must not panic

import ./registers { Registers, advance, bit_spreads, byte_spreads, step }
import ./runs
import ./settings { max_stages }

// Fewer bits than this are quicker one at a time.
const min_bits_for_tables = 4

// And fewer than this are quicker from the tables.
const min_bits_for_vectors = 320

type BitCount = Int where 1 <= it <= 64

pub type Integrators { registers: Registers }

pub fn Integrators.new() -> Integrators { Integrators { registers: [0; max_stages] } }

// Returns the last integrator of a filter with n stages.
pub inline fn Integrators.output<n>(self) -> u64 { @registers[n - 1] }

// Takes in bits start..end of bytes, where each byte's highest bit comes first. Only the first n
// registers are sure to be kept up, so pass the same number each time.
pub inline fn Integrators.add_bits<n>(edit self, bytes: [u8], start: Int, end: Int) {
  require 0 <= start <= end <= 8 * bytes.size

  if end - start < min_bits_for_tables {
    for at in start..end {
      step<n>(edit @registers, u64((bytes[at / 8] >> (7 - at % 8)) & 1))
    }
  } else if end - start < min_bits_for_vectors {
    add_words<n>(edit @registers, bytes, start, end)
  } else {
    @add_many_bits<n>(bytes, start, end)
  }
}

simd fn Integrators.add_many_bits<n>(edit self, bytes: [u8], start: Int, end: Int) {
  require 0 <= start, start + 8 <= end <= 8 * bytes.size

  first_byte = (start + 7) / 8
  @add_part_byte<n>(bytes[start / 8], 8 * first_byte - start)
  for at in first_byte..end / 8 by runs.max_size {
    @add_run<n>(bytes[at..min(at + runs.max_size, end / 8)])
  }

  if end % 8 > 0 { @add_part_byte<n>(bytes[end / 8] >> (8 - end % 8), end % 8) }
}

// Takes in the low `count` bits of a byte.
inline fn Integrators.add_part_byte<n>(edit self, byte: u8, count: Int) {
  require 0 <= count < 8

  if count > 0 {
    add_word<n>(edit @registers, u64(byte) & ((1 << count) - 1), count)
  }
}

// Takes in a run of whole bytes with vectors, so call it from a `simd fn`.
pub inline fn Integrators.add_run<n>(edit self, run: [u8]) {
  require 1 <= run.size <= runs.max_size

  @add_effect<n>(byte_spreads[run.size], runs.effect<n>(run))
}

// Takes in bits that have that spread and that effect.
pub inline fn Integrators.add_effect<n>(edit self, spread: Registers, effect: Registers) {
  advance<n>(edit @registers, spread, effect)
}

inline fn add_words<n>(edit state: Registers, bytes: [u8], start: Int, end: Int) {
  require 0 <= start <= end <= 8 * bytes.size

  var at = start
  while at < end {
    decreases end - at

    skipped = at % 8
    if skipped == 0 and end - at >= 64 {
      add_word<n>(edit state, bytes.load_be64(at / 8), 64)
      at += 64
    } else {
      // This stops at a byte's edge if it can, so that whole words can follow.
      count = min(64 - skipped, end - at)
      window = bytes[at / 8..].load_le64_padded().swap_bytes()
      add_word<n>(edit state, (window <<% skipped) >> (64 - count), count)
      at += count
    }
  }
}

// Takes the low `count` bits of word into the first n registers, highest first. The word's other
// bits must be 0.
inline fn add_word<n>(edit state: Registers, word: u64, count: BitCount) {
  var packed = Packed { low: 0, high: 0 }
  for place in 0..8 {
    byte = u8.wrap(word >> (8 * place))
    packed.low = packed.low +% byte_effects.low[place][byte]
    if n > 4 { packed.high = packed.high +% byte_effects.high[place][byte] }
  }

  advance<n>(edit state, bit_spreads[count], packed.unpack())
}

// What one word puts into empty registers, with several to a u64 so that one addition serves them
// all. No field carries into the next, since a word of ones gives the most: 64, 2,080, 45,760 and
// 766,480 in low's 8, 16, 16 and 24 bits, and 10,424,128 and 119,877,472 in high's two halves.
type Packed { low: u64, high: u64 }

fn Packed.of(effect: Registers) -> Packed {
  [a, b, c, d, e, f] = effect
  Packed { low: a | (b <<% 8) | (c <<% 24) | (d <<% 40), high: e | (f <<% 32) }
}

inline fn Packed.unpack(self) -> Registers {
  [
    @low & 0xff,
    (@low >> 8) & 0xffff,
    (@low >> 24) & 0xffff,
    @low >> 40,
    @high & 0xffff_ffff,
    @high >> 32,
  ]
}

// The Packed effect of each value of a byte, when `place` more bytes follow it. The halves are kept
// apart so that a filter with up to four stages reads only 16 KB.
type ByteEffects { low: [[u64; 256]; 8], high: [[u64; 256]; 8] }

const byte_effects = make_byte_effects()

fn make_byte_effects() -> ByteEffects {
  var effects = ByteEffects { low: [[0; 256]; 8], high: [[0; 256]; 8] }
  for byte in 0..256 {
    var state: Registers = [0; max_stages]
    for bit in reverse 0..8 { step<max_stages>(edit state, u64((byte >> bit) & 1)) }

    for place in 0..8 {
      packed = Packed.of(state)
      effects.low[place][byte] = packed.low
      effects.high[place][byte] = packed.high
      for _ in 0..8 { step<max_stages>(edit state, 0) }
    }
  }

  effects
}
