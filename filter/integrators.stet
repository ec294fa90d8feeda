// The integrators, which take in every bit. They're meant to wrap.
//
// They're linear, even as they wrap, so up to 64 bits can go in at once. Afterward each register
// holds what it would if the bits had all been zeros, plus what the bits would have put into empty
// registers. Both parts come from constant tables, which are made by running `step`.

must not panic

import ./settings { max_stages }

// Fewer bits than this are quicker one at a time.
const min_bits_for_tables = 4

type Registers = [u64; max_stages]
type BitCount = Int where 1 <= it <= 64

pub type Integrators { registers: Registers }

pub fn Integrators.new() -> Integrators { Integrators { registers: [0; max_stages] } }

// Returns the last integrator of a filter with n stages.
pub inline fn Integrators.output<n>(self) -> u64 { @registers[n - 1] }

// Takes in bits start..end of bytes, where each byte's highest bit comes first. Only the first n
// registers are sure to be kept up, so pass the same number each time.
pub inline fn Integrators.add_bits<n>(edit self, bytes: [u8], start: Int, end: Int) {
  require 0 <= start <= end <= 8 * bytes.size

  if end - start < min_bits_for_tables {
    for at in start..end {
      step<n>(edit @registers, u64((bytes[at / 8] >> (7 - at % 8)) & 1))
    }
  } else {
    @registers = after_range<n>(@registers, bytes, start, end)
  }
}

inline fn after_range<n>(before: Registers, bytes: [u8], start: Int, end: Int) -> Registers {
  require 0 <= start <= end <= 8 * bytes.size

  var registers = before, at = start
  while at < end {
    decreases end - at

    skipped = at % 8
    if skipped == 0 and end - at >= 64 {
      registers = after_word<n>(registers, bytes.load_be64(at / 8), 64)
      at += 64
    } else {
      // This stops at a byte's edge if it can, so that whole words can follow.
      count = min(64 - skipped, end - at)
      window = bytes[at / 8..].load_le64_padded().swap_bytes()
      registers = after_word<n>(registers, (window <<% skipped) >> (64 - count), count)
      at += count
    }
  }

  registers
}

// Returns the first n registers after they take in the low `count` bits of word, highest first. The
// word's other bits must be 0.
inline fn after_word<n>(before: Registers, word: u64, count: BitCount) -> Registers {
  var packed = Packed { low: 0, high: 0 }
  for place in 0..8 {
    byte = u8.wrap(word >> (8 * place))
    packed.low = packed.low +% byte_effects.low[place][byte]
    if n > 4 { packed.high = packed.high +% byte_effects.high[place][byte] }
  }

  // This is written out because, as a loop, it isn't unrolled and takes several times as long.
  added = packed.unpack()
  [a, b, c, d, e, f] = before
  [_, s1, s2, s3, s4, s5] = spread[count]
  [
    added[0] +% a,
    if n > 1 { added[1] +% b +% a *% s1 } else { b },
    if n > 2 { added[2] +% c +% b *% s1 +% a *% s2 } else { c },
    if n > 3 { added[3] +% d +% c *% s1 +% b *% s2 +% a *% s3 } else { d },
    if n > 4 { added[4] +% e +% d *% s1 +% c *% s2 +% b *% s3 +% a *% s4 } else { e },
    if n > 4 {
      added[5] +% f +% e *% s1 +% d *% s2 +% c *% s3 +% b *% s4 +% a *% s5
    } else {
      f
    },
  ]
}

// What one word puts into empty registers, with several to a u64 so that one addition serves them
// all. No field carries into the next, since a word of ones gives the most: 64, 2,080, 45,760 and
// 766,480 in low's 8, 16, 16 and 24 bits, and 10,424,128 and 119,877,472 in high's two halves.
type Packed { low: u64, high: u64 }

fn Packed.of(registers: Registers) -> Packed {
  [a, b, c, d, e, f] = registers
  Packed { low: a | (b <<% 8) | (c <<% 24) | (d <<% 40), high: e | (f <<% 32) }
}

inline fn Packed.unpack(self) -> Registers {
  [
    @low & 0xff,
    (@low >> 8) & 0xffff,
    (@low >> 24) & 0xffff,
    @low >> 40,
    @high & 0xffff_ffff,
    @high >> 32,
  ]
}

// The Packed effect of each value of a byte, when `place` more bytes follow it. The halves are kept
// apart so that a filter with up to four stages reads only 16 KB.
type ByteEffects { low: [[u64; 256]; 8], high: [[u64; 256]; 8] }

const byte_effects = make_byte_effects()

fn make_byte_effects() -> ByteEffects {
  var effects = ByteEffects { low: [[0; 256]; 8], high: [[0; 256]; 8] }
  for byte in 0..256 {
    var registers: Registers = [0; max_stages]
    for bit in reverse 0..8 { step<max_stages>(edit registers, u64((byte >> bit) & 1)) }

    for place in 0..8 {
      packed = Packed.of(registers)
      effects.low[place][byte] = packed.low
      effects.high[place][byte] = packed.high
      for _ in 0..8 { step<max_stages>(edit registers, 0) }
    }
  }

  effects
}

// Over `count` bits, a register is added spread[count][d] times to the one that's d stages later.
const spread = make_spread()

fn make_spread() -> [Registers; 65] {
  var rows: [Registers; 65] = [[1, 0, 0, 0, 0, 0]; 65]
  for count in 1..=64 {
    rows[count] = rows[count - 1]
    step<max_stages>(edit rows[count], 0)
  }

  rows
}

// Takes one bit into the first n registers.
inline fn step<n>(edit registers: Registers, bit: u64) {
  registers[0] = registers[0] +% bit
  for stage in 1..n { registers[stage] = registers[stage] +% registers[stage - 1] }
}
