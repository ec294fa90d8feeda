import random
import ./plain { plain_effect }

fn blocks_of<count>(bytes: [u8]) -> [Block; count] {
  var loaded: [Block; count] = [[0; 64]; count]
  for block in 0..count { loaded[block] = blocks.load(bytes[64 * block..]) }
  loaded
}

fn wide_agrees<shift>(bytes: [u8]) -> Bool {
  batch = wide<max_stages, shift>(blocks_of<1 << shift>(bytes))
  plain = bytes[..64 << shift].chunks(8 << shift).map(plain_effect)
  [0, 1, 2, 3, 4, 5].all(stage => batch.wide_effects(stage) == plain.map(step => step[stage]))
}

fn narrow_agrees(bytes: [u8]) -> Bool {
  batch = narrow<4>(blocks_of<2>(bytes))
  plain = bytes[..128].chunks(8).map(plain_effect)
  [0, 1, 2, 3].all(stage => batch.narrow_effects(stage) == plain.map(step => u32(step[stage])))
}

fn single_agrees<count>(bytes: [u8]) -> Bool {
  single_effect<max_stages, count>(blocks_of<count>(bytes)) == plain_effect(bytes[..64 * count])
}

fn every_shape_agrees(bytes: [u8]) -> Bool {
  wide_agrees<0>(bytes)
    and wide_agrees<1>(bytes)
    and wide_agrees<2>(bytes)
    and narrow_agrees(bytes)
    and single_agrees<1>(bytes)
    and single_agrees<2>(bytes)
}

test "each step has the effect of its bits, one at a time" (seed: Int) {
  var rng = random.new(seed)
  expect every_shape_agrees(rng.bytes(256))
}

// Ones have the largest effect, so they show that it fits where a stage has just one column. A step
// is like the end of a run, so runs.tests covers the columns of two digits.
test "every byte is right in every place" {
  for byte in 0..256 { expect every_shape_agrees([u8(byte); 256]) }
}
