// Packs chunks of any number of bits into whole bytes.
//
// If a ratio is a multiple of 8, every period ends with a byte of the stream. So holding back the
// bits of an unfinished byte never delays a weight.

must not panic

import ./model { Bits, bits_of, is_set }
import ./proofs/spreads

const scratch_size = 256

// The unfinished byte is the low `count` bits of `bits`.
pub type Packer { bits: u8, pub readonly count: Int } where 0 <= count < 8

pub spec fn Packer.held(self) -> Bits { bits_of([@bits])[8 - @count..] }

pub fn Packer.new() -> Packer { Packer { bits: 0, count: 0 } }

// Takes in at least one bit from `at` on, and passes on_bytes the bytes that it completes, which
// may be none. It stops at `end`, or after `limit` bytes.
//
// The claims are on its three helpers, since a claim can't say what on_bytes is given.
pub inline fn Packer.pack(
  edit self,
  bytes: [u8],
  edit at: Int,
  end: Int,
  limit: Int,
  on_bytes: fn([u8]),
) {
  require 0 <= at < end <= 8 * bytes.size, limit >= 1

  if @count > 0 or end - at < 8 {
    if @fill_byte(bytes, edit at, end) { on_bytes([@bits]) }
  } else if at % 8 == 0 {
    on_bytes(aligned_bytes(bytes, edit at, min((end - at) / 8, limit)))
  } else {
    size = min(min((end - at) / 8, limit), scratch_size)
    var scratch = [u8(0); scratch_size]
    shift_bytes(bytes, edit at, edit scratch[..size])
    on_bytes(scratch[..size])
  }
}

// Adds bits to the unfinished byte, and returns whether they finish it.
inline fn Packer.fill_byte(edit self, bytes: [u8], edit at: Int, end: Int) -> Bool {
  require 0 <= at < end <= 8 * bytes.size

  claim old at < at <= end, not result or @count == 0
  claim (old self).held() + bits_of(bytes)[old at..at]
    == if result { bits_of([@bits]) } else { @held() }

  size = min(8 - @count, end - at)
  next = u8.wrap(bytes[at / 8..].load_le64_padded().swap_bytes() >> (56 - at % 8))
  byte = u8.wrap((u64(@bits) << size) | (u64(next) >> (8 - size)))
  proof a_window_has_the_next_bits(bytes, at, next)
  proof joining_keeps_the_bits(@bits, next, size, byte)
  prove bits_of([byte])[8 - @count - size..] == @held() + bits_of(bytes)[at..at + size]
  at += size
  is_whole = @count + size == 8
  (@bits, @count) = (byte, (@count + size) % 8)
  is_whole
}

// Takes `size` bytes from bit `at` on, where that's the edge of a byte.
inline fn aligned_bytes(bytes: [u8], edit at: Int, size: Int) -> [u8] {
  require at >= 0, at % 8 == 0, size >= 0, at / 8 + size <= bytes.size

  claim at == old at + 8 * size, result.size == size, bits_of(result) == bits_of(bytes)[old at..at]

  first = at / 8
  at += 8 * size
  bytes[first..first + size]
}

// Fills `shifted` from bit `at` on, where that's inside a byte.
inline fn shift_bytes(bytes: [u8], edit at: Int, edit shifted: [u8]) {
  require at >= 0, at % 8 > 0, at / 8 + shifted.size < bytes.size

  claim at == old at + 8 * shifted.size, bits_of(shifted) == bits_of(bytes)[old at..at]

  (first, shift) = (at / 8, at % 8)
  for k in 0..shifted.size {
    shifted[k] = (bytes[first + k] <<% shift) | (bytes[first + k + 1] >> (8 - shift))
  }

  at += 8 * shifted.size
}

proof fn a_window_has_the_next_bits(bytes: [u8], at: Int, next: u8) {
  require 0 <= at < 8 * bytes.size
  require next == u8.wrap(bytes[at / 8..].load_le64_padded().swap_bytes() >> (56 - at % 8))
  claim every place in 0..min(8, 8 * bytes.size - at) {
    is_set(next, place) == bits_of(bytes)[at + place]
  }

  window = bytes[at / 8..].load_le64_padded().swap_bytes()
  (first, second) = (u8.wrap(window >> 56), u8.wrap(window >> 48))
  prove first == bytes[at / 8], at / 8 + 1 == bytes.size or second == bytes[at / 8 + 1]
  prove every place in 0..8 {
    is_set(next, place)
      == is_set(if at % 8 + place < 8 { first } else { second }, (at % 8 + place) % 8)
  }
}

proof fn joining_keeps_the_bits(held: u8, next: u8, size: Int, byte: u8) {
  require 1 <= size <= 8, byte == u8.wrap(u64(u64(held) << size) | (u64(next) >> (8 - size)))
  claim every place in 0..8 - size { is_set(byte, place) == is_set(held, place + size) }
  claim every place in 8 - size..8 { is_set(byte, place) == is_set(next, place + size - 8) }
}
