// Packs chunks of any number of bits into whole bytes.
//
// If a ratio is a multiple of 8, every period ends with a byte of the stream. So holding back the
// bits of an unfinished byte never delays a weight.

must not panic

const scratch_size = 256

// The unfinished byte is the low `count` bits of `bits`.
pub type Packer { bits: u8, pub readonly count: Int } where 0 <= count < 8

pub fn Packer.new() -> Packer { Packer { bits: 0, count: 0 } }

// Takes in at least one bit from `at` on, and passes on_bytes the bytes that it completes, which
// may be none. It stops at `end`, or after `limit` bytes.
pub inline fn Packer.pack(
  edit self,
  bytes: [u8],
  edit at: Int,
  end: Int,
  limit: Int,
  on_bytes: fn([u8]),
) {
  require 0 <= at < end <= 8 * bytes.size, limit >= 1

  first = at / 8
  shift = at % 8
  if @count > 0 or end - at < 8 {
    size = min(8 - @count, end - at)
    next = u8.wrap(bytes[first..].load_le64_padded().swap_bytes() >> (56 - shift))
    byte = u8.wrap((u64(@bits) << size) | (u64(next) >> (8 - size)))
    at += size
    is_whole = @count + size == 8
    (@bits, @count) = (byte, (@count + size) % 8)
    if is_whole { on_bytes([byte]) }
  } else if shift == 0 {
    size = min((end - at) / 8, limit)
    at += 8 * size
    on_bytes(bytes[first..first + size])
  } else {
    size = min(min((end - at) / 8, limit), scratch_size)
    var scratch = [u8(0); scratch_size]
    for k in 0..size {
      scratch[k] = (bytes[first + k] <<% shift) | (bytes[first + k + 1] >> (8 - shift))
    }

    at += 8 * size
    on_bytes(scratch[..size])
  }
}
