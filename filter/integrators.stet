// The integrators, which take in every bit. A long run of bits goes in 512 bytes at a time with
// vectors, and a short one 64 bits at a time from constant tables.

must not panic

part proofs/integrators

import ./model { Bits, bits_of }
import ./proofs/exact
import ./proofs/spreads { zeros }
import ./registers { Registers, advance, bit_spreads, byte_spreads, holds, is_spread, step }
import ./runs
import ./settings { max_stages }

// Fewer bits than this are quicker one at a time.
const min_bits_for_tables = 4

// And fewer than this are quicker from the tables.
const min_bits_for_vectors = 320

type BitCount = Int where 1 <= it <= 64

// `bits` is every bit that they've taken in. Only the proofs keep it.
pub type Integrators { registers: Registers, pub readonly bits: ProofOnly<Bits> = proof_only([]) }

pub spec fn Integrators.are_right(self, n: Int) -> Bool { holds(@registers, n, @bits) }

pub spec fn Integrators.have_taken(self, more: Bits, n: Int, before: Integrators) -> Bool {
  @bits == before.bits + more and (not before.are_right(n) or @are_right(n))
}

pub fn Integrators.new() -> Integrators {
  claim result.bits == [], result.are_right(max_stages)

  Integrators { registers: [0; max_stages] }
}

// Returns the last integrator of a filter with n stages.
pub inline fn Integrators.output<n>(self) -> u64 { @registers[n - 1] }

// Takes in bits start..end of bytes, where each byte's highest bit comes first. Only the first n
// registers are sure to be kept up, so pass the same number each time.
pub inline fn Integrators.add_bits<n>(edit self, bytes: [u8], start: Int, end: Int) {
  require 0 <= start <= end <= 8 * bytes.size

  claim @have_taken(bits_of(bytes)[start..end], n, old self)

  if end - start < min_bits_for_tables {
    for at in start..end { @add_bit<n>((bytes[at / 8] >> (7 - at % 8)) & 1) }
  } else if end - start < min_bits_for_vectors {
    @add_words<n>(bytes, start, end)
  } else {
    @add_many_bits<n>(bytes, start, end)
  }
}

inline fn Integrators.add_bit<n>(edit self, bit: u8) {
  proved require bit <= 1

  claim @have_taken([bit == 1], n, old self)

  step<n>(edit @registers, u64(bit))
  @bits = proof_only(@bits + [bit == 1])
}

simd fn Integrators.add_many_bits<n>(edit self, bytes: [u8], start: Int, end: Int) {
  require 0 <= start, start + 8 <= end <= 8 * bytes.size

  claim @have_taken(bits_of(bytes)[start..end], n, old self)

  first_byte = (start + 7) / 8
  @add_part_byte<n>(bytes[start / 8], 8 * first_byte - start)
  spec var done = first_byte
  for at in first_byte..end / 8 by runs.max_size {
    invariant done == min(at, end / 8), @have_taken(bits_of(bytes)[start..8 * done], n, old self)

    @add_run<n>(bytes[at..min(at + runs.max_size, end / 8)])
    spec done = min(at + runs.max_size, end / 8)
    proof spreads.bits_of_slice(bytes, at, done)
  }

  if end % 8 > 0 {
    @add_part_byte<n>(bytes[end / 8] >> (8 - end % 8), end % 8)
    proof the_start_of_a_byte(bytes, end)
  }
}

// Takes in the low `count` bits of a byte.
inline fn Integrators.add_part_byte<n>(edit self, byte: u8, count: Int) {
  require 0 <= count < 8

  claim @have_taken(low_bits(byte, count), n, old self)

  if count > 0 { @add_word<n>(u64(byte) & ((1 << count) - 1), count) }
}

// Takes in a run of whole bytes with vectors, so call it from a `simd fn`.
pub inline fn Integrators.add_run<n>(edit self, run: [u8]) {
  require 1 <= run.size <= runs.max_size

  claim @have_taken(bits_of(run), n, old self)

  proof registers.byte_spreads_are_right(run.size)
  @add_effect<n>(byte_spreads[run.size], runs.effect<n>(run), proof_only(bits_of(run)))
}

// Takes in bits that have that spread and that effect.
pub inline fn Integrators.add_effect<n>(
  edit self,
  spread: Registers,
  effect: Registers,
  bits: ProofOnly<Bits>,
) {
  claim if is_spread(spread, bits.size) and holds(effect, n, bits) {
    @have_taken(bits, n, old self)
  }

  advance<n>(edit @registers, spread, effect)
  proof if is_spread(spread, bits.size) and holds(effect, n, bits) {
    registers.advancing_takes_bits(old @registers, @registers, n, spread, effect, @bits, bits)
  }

  @bits = proof_only(@bits + bits)
}

inline fn Integrators.add_words<n>(edit self, bytes: [u8], start: Int, end: Int) {
  require 0 <= start <= end <= 8 * bytes.size

  claim @have_taken(bits_of(bytes)[start..end], n, old self)

  var at = start
  while at < end {
    decreases end - at

    skipped = at % 8
    if skipped == 0 and end - at >= 64 {
      proof a_word_has_the_bits(bytes, at)
      @add_word<n>(bytes.load_be64(at / 8), 64)
      at += 64
    } else {
      // This stops at a byte's edge if it can, so that whole words can follow.
      count = min(64 - skipped, end - at)
      window = bytes[at / 8..].load_le64_padded().swap_bytes()
      proof a_window_has_the_bits(bytes, at, count, window)
      @add_word<n>((window <<% skipped) >> (64 - count), count)
      at += count
    }
  }
}

// Takes the low `count` bits of word into the first n registers, highest first.
inline fn Integrators.add_word<n>(edit self, word: u64, count: BitCount) {
  proved require fits_in(word, count)

  claim @have_taken(low_bits(word, count), n, old self)

  var packed = Packed { low: 0, high: 0 }
  for place in 0..8 {
    invariant packed.low == low_fields(low_bits(word, 8 * place))
    invariant n <= 4 or packed.high == high_fields(low_bits(word, 8 * place))

    byte = u8.wrap(word >> (8 * place))
    proof a_byte_adds_to_the_fields(word, place)
    packed.low = packed.low +% byte_effects.low[place][byte]
    if n > 4 { packed.high = packed.high +% byte_effects.high[place][byte] }
  }

  proof fields_unpack(packed, word, count, n)
  proof registers.bit_spreads_are_right(count)
  @add_effect<n>(bit_spreads[count], packed.unpack(), proof_only(low_bits(word, count)))
}

// What one word puts into empty registers, with several to a u64 so that one addition serves them
// all. No field carries into the next, since a word of ones gives the most: 64, 2,080, 45,760 and
// 766,480 in low's 8, 16, 16 and 24 bits, and 10,424,128 and 119,877,472 in high's two halves.
type Packed { low: u64, high: u64 }

fn Packed.of(effect: Registers) -> Packed {
  [a, b, c, d, e, f] = effect
  Packed { low: a | (b <<% 8) | (c <<% 24) | (d <<% 40), high: e | (f <<% 32) }
}

inline fn Packed.unpack(self) -> Registers {
  [
    @low & 0xff,
    (@low >> 8) & 0xffff,
    (@low >> 24) & 0xffff,
    @low >> 40,
    @high & 0xffff_ffff,
    @high >> 32,
  ]
}

// The Packed effect of each value of a byte, when `place` more bytes follow it. The halves are kept
// apart so that a filter with up to four stages reads only 16 KB.
type ByteEffects { low: [[u64; 256]; 8], high: [[u64; 256]; 8] }
  claim every byte in 0..256 {
    every place in 0..8 { is_entry(@low[place][byte], @high[place][byte], byte, place) }
  }

const byte_effects = make_byte_effects()

fn make_byte_effects() -> ByteEffects {
  var low = [[u64(0); 256]; 8], high = [[u64(0); 256]; 8]
  for byte in 0..256 {
    invariant every done in 0..byte {
      every place in 0..8 { is_entry(low[place][done], high[place][done], done, place) }
    }

    for place in 0..8 {
      packed = byte_effect(u8(byte), place)
      low[place][byte] = packed.low
      high[place][byte] = packed.high
    }
  }

  ByteEffects { low, high }
}

fn byte_effect(byte: u8, place: Int) -> Packed {
  require 0 <= place < 8

  claim is_entry(result.low, result.high, byte, place)

  var integrators = Integrators.new()
  for at in 0..8 + 8 * place {
    invariant integrators.bits == padded(byte, place)[..at], integrators.are_right(max_stages)

    integrators.add_bit<max_stages>(if at < 8 { (byte >> (7 - at)) & 1 } else { 0 })
  }

  proof fields_pack(integrators.registers, padded(byte, place))
  Packed.of(integrators.registers)
}
