test "chunks of any bits are packed back into the stream's bytes" (
  stream: [u8],
  sizes: [u16],
  limit: u16,
) {
  var packer = Packer.new(), packed = List<u8>(), at = 0
  for size in sizes.map(size => Int(size)) + [8 * stream.size] {
    end = min(at + size, 8 * stream.size)
    while at < end {
      packer.pack(stream[..end.ceil_div(8)], edit at, end, Int(limit) + 1, bytes => {
        expect bytes.size <= Int(limit) + 1
        packed.extend(bytes)
      })
    }

    expect packed == stream[..end / 8]
  }
}

test "bytes that straddle the caller's are shifted into place" {
  var packer = Packer.new(), packed = List<u8>(), at = 4
  bytes = [u8(0x12), 0x34, 0x56].repeat(200)
  while at < 8 * bytes.size {
    packer.pack(bytes, edit at, 8 * bytes.size, 1000, more => packed.extend(more))
  }

  expect packed == [u8(0x23), 0x45, 0x61].repeat(200)[..599]
  expect packer.count == 4
}
