import random
import ./test/support/moving_sums { MovingSums }

type AnyStages = Int where 1 <= it <= 6
type SmallRatio = Int where 1 <= it <= 200

fn slow_weights(stages: AnyStages, ratio: Int, bytes: [u8]) -> List<Int> {
  var slow = MovingSums.new(stages, ratio)
  slow.add_bytes(bytes)
  slow.weights()
}

fn weights_of(stages: Int, ratio: Int, bytes: [u8]) -> List<Int> {
  var filter = Decimator.new(stages, ratio)
  filter.push(bytes).map(weight => Int(weight))
}

// Returns stretches of zeros, of ones and of noise, which are long enough for about 20 sums, and
// for many more at a small ratio.
fn rough_stream(seed: Int, ratio: Int) -> List<u8> {
  var rng = random.new(seed), bytes = List<u8>()
  while 8 * bytes.size < 20 * ratio + 10_000 {
    size = 1 + rng.below(ratio)
    match rng.below(4) {
      0 => bytes.grow_by(size, 0x00)
      1 => bytes.grow_by(size, 0xff)
      else => bytes.append(rng.bytes(size))
    }
  }

  bytes
}

test "a step gives the weights that were worked out by hand" {
  // The sums are 0 0 0 4 4 4 of 4, so the levels are 0, -4, 100 and 96 of 96.
  expect weights_of(1, 4, [0x00, 0x0f, 0xff]) == [0, 0, 1_048_575, 1_048_575]

  // The sums are 1 1 3 3 of 4, so the levels are 22 and 74 of 96.
  expect weights_of(1, 4, [0x18, 0x7e]) == [240_298, 808_277]
}

test "a step comes through two stages in chunks, and an empty chunk completes nothing" {
  var filter = Decimator.new(stages: 2, ratio: 4)
  expect filter.push([0x11]) == []
  expect filter.push([]) == []
  expect filter.push([0x17, 0x77]) == [234_837, 600_746, 802_815]
  expect filter.push([]) == []
  expect filter.push([0x77]) == [786_431, 786_431]
}

test "the weights are those of the moving sums" (stages: AnyStages, ratio: SmallRatio, seed: Int) {
  bytes = rough_stream(seed, ratio)
  expect weights_of(stages, ratio, bytes) == slow_weights(stages, ratio, bytes)
}

// Each power of two and its neighbors, and other ratios around the sizes of words and vectors.
const edge_ratios = [
  1, 2, 7, 8, 32, 56, 63, 64, 65, 72, 127, 128, 129, 200, 255, 256, 257, 504, 511, 512, 513, 520,
  1000, 1023, 1024, 1025, 1032, 1624, 1625,
]

test "any ratio gives the same weights in chunks of any size" {
  stages = each(1..=6)
  for ratio in edge_ratios {
    bytes = rough_stream(ratio, ratio)
    expected = slow_weights(stages, ratio, bytes)
    for chunk_size in [1, 7, 63, 64, 65, 125, 128, 129, 300, 4096] {
      var filter = Decimator.new(stages, ratio), weights = List<Int>()
      for chunk in bytes.chunks(chunk_size) {
        for weight in filter.push(chunk) { weights.push(weight) }
      }

      expect weights == expected
    }
  }
}

test "whole bytes and odd bits can be mixed, and each weight is on time" (
  stages: AnyStages,
  choice: u8,
  seed: Int,
) {
  ratio = edge_ratios[choice % edge_ratios.size]
  bytes = rough_stream(seed, ratio)
  var rng = random.new(seed), filter = Decimator.new(stages, ratio), weights = List<Int>(), at = 0
  while at < 8 * bytes.size {
    size = min(rng.below(1 << rng.below(15)), 8 * bytes.size - at)
    if size >= 8 and rng.below(2) == 0 {
      for weight in filter.push(copy_bits(bytes, at, size / 8 * 8, 0)) { weights.push(weight) }
      at += size / 8 * 8
    } else {
      start = rng.below(2) * rng.below(20)
      buffer = copy_bits(bytes, at, size, start)
      filter.push_bits(buffer, start, start + size, weight => weights.push(weight))
      at += size
    }

    expect weights.size == max(at / ratio - stages - 1, 0)
  }

  expect weights == slow_weights(stages, ratio, bytes)
}

// Returns a buffer that has `size` bits of the stream from its bit `start` on, and ones around
// them.
fn copy_bits(stream: [u8], from: Int, size: Int, start: Int) -> List<u8> {
  var buffer = List.filled((start + size).ceil_div(8), u8(0xff))
  for offset in 0..size {
    bit = (stream[(from + offset) / 8] >> (7 - (from + offset) % 8)) & 1
    buffer[(start + offset) / 8] ^= (1 - bit) << (7 - (start + offset) % 8)
  }

  buffer
}

test "the registers wrap without harm when the sums only just fit" {
  (stages, ratio) = each((5, 7_131), (6, 1_625))
  var rng = random.new(1)
  bytes = List.filled(ratio + 1, u8(0xff)) + rng.bytes(ratio / 2)
  weights = weights_of(stages, ratio, bytes)
  expect weights[0] == max_weight
  expect weights == slow_weights(stages, ratio, bytes)
}

test "chunks of any number of bits give the same weights" (
  stages: AnyStages,
  ratio: SmallRatio,
  seed: Int,
  chunk_sizes: [u8],
) {
  bytes = rough_stream(seed, ratio)
  var filter = Decimator.new(stages, ratio), weights = List<Int>(), at = 0
  for size in chunk_sizes {
    end = min(at + size, 8 * bytes.size)

    // The filter only gets the bytes that hold this chunk, as it would from a real buffer.
    buffer = bytes[at / 8..end.ceil_div(8)]
    filter.push_bits(buffer, at % 8, at % 8 + end - at, weight => weights.push(weight))
    at = end
  }

  filter.push_bits(bytes, at, 8 * bytes.size, weight => weights.push(weight))
  expect weights == weights_of(stages, ratio, bytes)
}

test "each weight comes out with the bit that completes it" {
  stages = each(1..=6)
  ratio = each(1, 3, 64, 65)
  var filter = Decimator.new(stages, ratio), arrivals = List<Int>()
  for count in 1..=(stages + 4) * ratio {
    filter.push_bits([0xff], 3, 4, _ => arrivals.push(count))
  }

  expect arrivals == [(stages + 2) * ratio, (stages + 3) * ratio, (stages + 4) * ratio]
}

test "a steady load reads true from the first weight" {
  (byte, weight) = each((0x00, 0), (0x11, 262_144), (0xb5, 655_359), (0xff, 1_048_575))
  stages = each(1..=6)

  // These reach any_ratio, each size of short and of medium period, and long periods.
  ratio = each(8, 64, 128, 256, 72, 1000, 1624)
  bytes = List.filled(ratio / 8 * (stages + 5), u8(byte))
  expect weights_of(stages, ratio, bytes) == List.filled(4, weight)
}

test "any period that repeats reads as its share of ones, at any ratio" (
  stages: AnyStages,
  seed: Int,
) {
  var rng = random.new(seed)
  for ratio in edge_ratios {
    period = rng.bytes(ratio.ceil_div(8))
    var ones = 0
    for at in 0..ratio { ones += (period[at / 8] >> (7 - at % 8)) & 1 }

    var filter = Decimator.new(stages, ratio), weights = List<Int>()
    for _ in 0..stages + 5 {
      filter.push_bits(period, 0, ratio, weight => weights.push(weight))
    }

    expect weights == List.filled(4, (2 * ones * 1_048_575 + ratio) / (2 * ratio))
  }
}

test "a new load reads true once it has been steady for as long as the first weight takes" (
  stages: AnyStages,
  seed: Int,
) {
  for ratio in [8, 64, 256, 1000, 1624] {
    bytes =
      rough_stream(seed, ratio)[..10 * ratio / 8] + List.filled((stages + 2) * ratio / 8, u8(0xb5))
    expect weights_of(stages, ratio, bytes).last() == 655_359
  }
}

test "a refusal says what to change" {
  expect Decimator.new(4, 65_536) fails :registers_too_narrow
  expect "{Refusal.stages_out_of_range}" == "the filter must have from 1 to 6 stages"
}

test "a refused ratio says why" {
  (ratio, reason) = each(
    (0, "the decimation ratio must be at least 1"),
    (
      65_536,
      "the ratio to the power of the stages must fit in a 64-bit register, so lower one of them",
    ),
  )
  _ = Decimator.new(4, ratio) catch e {
    expect "{e}" == reason
    return
  }

  panic("the ratio was accepted")
}
