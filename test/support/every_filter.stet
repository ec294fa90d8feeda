// Compares every kind of filter with the moving sums. vector_builds.sh and plain_avx2.sh run it.

import decimator { Decimator }
import random
import decimator/simulator { Sensor }
import ./moving_sums { MovingSums }

const ratios = [3, 64, 72, 100, 128, 256, 333, 512, 520, 1000, 1024, 1032, 1625, 7128, 50_000]

// A negative size stands for that many bits.
const chunk_sizes = [1, 8, 63, 125, 129, 4096, -13, -1001, -40_000]

fn main() -> u8 {
  var sensor = Sensor.new(seed: 5), rng = random.new(6)
  stream = List.filled(9_000, u8(0xff))
    + sensor.sample(38_500_000, 40_000)
    + rng.bytes(20_000)
    + List.filled(9_000, u8(0))

  for stages in 1..=6 {
    for ratio in ratios {
      if ratio == 7128 and stages > 5 or ratio == 50_000 and stages > 4 { continue }

      var slow = MovingSums.new(stages, ratio)
      slow.add_bytes(stream)
      expected = slow.weights()
      for chunk_size in chunk_sizes {
        if weights_of(stream, stages, ratio, chunk_size) != expected {
          Log.line("{stages} stages at a ratio of {ratio} are wrong in chunks of {chunk_size}")
          return 1
        }
      }
    }
  }

  0
}

fn weights_of(stream: [u8], stages: Int, ratio: Int, chunk_size: Int) -> List<Int> {
  var filter = Decimator.new(stages, ratio), weights = List<Int>()
  if chunk_size > 0 {
    for chunk in stream.chunks(chunk_size) {
      for weight in filter.push(chunk) { weights.push(weight) }
    }
  } else {
    var at = 0
    while at < 8 * stream.size {
      end = min(at - chunk_size, 8 * stream.size)
      filter.push_bits(stream, at, end, weight => weights.push(weight))
      at = end
    }
  }

  weights
}
