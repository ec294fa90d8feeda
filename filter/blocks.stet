// Blocks of 64 bytes, which stand for vectors.

must not panic

pub type Block = [u8; 64]
pub type BlockSize = Int where 0 <= it <= 64

// Returns the first 64 bytes, with zeros for any that are missing.
pub inline fn load(bytes: [u8]) -> Block {
  claim every k in 0..64 { result[k] == (bytes.get(k) else 0) }

  var block: Block = [0; 64]
  if bytes.size >= 64 {
    for k in 0..64 { block[k] = bytes[k] }
  } else {
    block[..bytes.size].copy_from(bytes)
  }

  block
}

// Returns the last `count` bytes of `before`, and then as much of `after` as fits.
pub inline fn join(before: Block, after: Block, count: BlockSize) -> Block {
  claim every k in 0..64 {
    result[k] == if k < count { before[64 - count + k] } else { after[k - count] }
  }

  var joined: Block = [0; 64]
  for k in 0..64 {
    from = Int((u8(k) -% u8(count)) & 63)
    joined[k] = if u8(k) < u8(count) { before[from] } else { after[from] }
  }

  joined
}

// Asks for the bytes that will be needed a while after bytes[at]. They may be past the end, which
// is harmless, and where a caller's next chunks often are.
pub inline fn prefetch_ahead(bytes: [u8], at: Int) {
  require at <= bytes.size + 2048

  bytes.prefetch(at + 2048)
}
