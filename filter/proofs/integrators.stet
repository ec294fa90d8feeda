// Which bits a word holds, and why the tables of packed fields give their effect.

part of integrators

// Returns a word's low `count` bits, highest first.
spec fn low_bits(word: u64, count: Int) -> Bits {
  opaque

  require 0 <= count <= 64
  claim result.size == count
  claim every at in 0..count { result[at] == has_bit(word, count - 1 - at) }

  range_list(0, count).map(at => has_bit(word, count - 1 - at))
}

spec fn has_bit(word: u64, place: Int) -> Bool { 0 <= place < 64 and (word >> place) & 1 == 1 }

spec fn fits_in(word: u64, count: Int) -> Bool {
  require 0 <= count <= 64

  count == 64 or word >> count == 0
}

proof fn the_start_of_a_byte(bytes: [u8], end: Int) {
  require 0 <= end < 8 * bytes.size, end % 8 > 0

  spec shifted = bytes[end / 8] >> (8 - end % 8)
  claim low_bits(shifted, end % 8) == bits_of(bytes)[end / 8 * 8..end]
}

proof fn a_word_has_the_bits(bytes: [u8], at: Int) {
  require 0 <= at, at % 8 == 0, at + 64 <= 8 * bytes.size
  claim low_bits(bytes.load_be64(at / 8), 64) == bits_of(bytes)[at..at + 64]
}

proof fn a_window_has_the_bits(bytes: [u8], at: Int, count: Int, window: u64) {
  require 0 <= at, 1 <= count <= 64 - at % 8, at + count <= 8 * bytes.size
  require window == bytes[at / 8..].load_le64_padded().swap_bytes()

  spec word = (window <<% (at % 8)) >> (64 - count)
  claim fits_in(word, count), low_bits(word, count) == bits_of(bytes)[at..at + count]

  prove every k in 0..min(8, bytes.size - at / 8) {
    byte_of(window, 7 - k) == bytes[at / 8 + k]
  } by {
    cases k
  }

  prove every k in 0..count { has_bit(word, count - 1 - k) == bits_of(bytes)[at + k] } by {
    shifting_moves_bits(window, at % 8, count, k)
    a_bit_is_in_its_byte(window, 63 - at % 8 - k)
  }
}

proof fn shifting_moves_bits(window: u64, skipped: Int, count: Int, k: Int) {
  require 0 <= skipped < 8, 1 <= count <= 64 - skipped, 0 <= k < count
  claim has_bit((window <<% skipped) >> (64 - count), count - 1 - k)
    == has_bit(window, 63 - skipped - k)
}

spec fn byte_of(word: u64, place: Int) -> u8 {
  require 0 <= place < 8

  u8.wrap(word >> (8 * place))
}

proof fn a_bit_is_in_its_byte(word: u64, place: Int) {
  require 0 <= place < 64
  claim has_bit(word, place) == model.is_set(byte_of(word, place / 8), 7 - place % 8)
}

spec fn low_fields(bits: Bits) -> Int {
  exact.effect(bits, 0)
    + (1 << 8) * exact.effect(bits, 1)
    + (1 << 24) * exact.effect(bits, 2)
    + (1 << 40) * exact.effect(bits, 3)
}

spec fn high_fields(bits: Bits) -> Int { exact.effect(bits, 4) + (1 << 32) * exact.effect(bits, 5) }

spec fn padded(byte: u8, place: Int) -> Bits { bits_of([byte]) + zeros(8 * place) }

spec fn is_entry(low: u64, high: u64, byte: Int, place: Int) -> Bool {
  opaque

  low == low_fields(padded(u8.wrap(byte), place))
    and high == high_fields(padded(u8.wrap(byte), place))
}

proof fn fields_fit(bits: Bits) {
  require bits.size <= 64
  claim 0 <= exact.effect(bits, 0) <= 64, 0 <= exact.effect(bits, 1) <= 2_080
  claim 0 <= exact.effect(bits, 2) <= 45_760, 0 <= exact.effect(bits, 3) <= 766_480
  claim 0 <= exact.effect(bits, 4) <= 10_424_128, 0 <= exact.effect(bits, 5) <= 119_877_472

  prove every stage in 0..6 {
    0 <= exact.effect(bits, stage) <= spreads.spread(stage + 1, 64)
  } by {
    spreads.ones_have_the_most_effect(bits, 64, stage)
  }
}

proof fn fields_pack(effect: Registers, bits: Bits) {
  require bits.size <= 64, holds(effect, max_stages, bits)
  claim Packed.of(effect).low == low_fields(bits), Packed.of(effect).high == high_fields(bits)

  fields_fit(bits)
}

proof fn a_byte_adds_to_the_fields(word: u64, place: Int) {
  require 0 <= place < 8

  spec byte = byte_of(word, place)
  spec before = low_bits(word, 8 * place)
  spec after = low_bits(word, 8 * place + 8)
  claim u64.wrap(low_fields(before) + byte_effects.low[place][byte]) == low_fields(after)
  claim u64.wrap(high_fields(before) + byte_effects.high[place][byte]) == high_fields(after)

  prove after == bits_of([byte]) + before
  prove every stage in 0..6 {
    exact.effect(after, stage)
      == exact.effect(before, stage) + exact.effect(padded(byte, place), stage)
  } by {
    spreads.effects_join(bits_of([byte]), before, stage)
    spreads.effects_join(bits_of([byte]), zeros(8 * place), stage)
    spreads.zeros_have_no_effect(zeros(8 * place), stage)
  }

  prove is_entry(byte_effects.low[place][byte], byte_effects.high[place][byte], byte, place)
  fields_fit(after)
}

proof fn fields_unpack(packed: Packed, word: u64, count: Int, n: Int) {
  require 1 <= count <= 64, fits_in(word, count), packed.low == low_fields(low_bits(word, 64))
  require n <= 4 or packed.high == high_fields(low_bits(word, 64))
  claim holds(packed.unpack(), n, low_bits(word, count))

  bits = low_bits(word, 64)
  fields_fit(bits)
  prove every stage in 0..min(n, max_stages) {
    packed.unpack()[stage] == exact.effect(low_bits(word, count), stage)
  } by {
    spreads.leading_zeros_have_no_effect(64 - count, low_bits(word, count), stage)
  }
}
