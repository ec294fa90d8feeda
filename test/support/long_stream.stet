// Checks streams that are too long for the ordinary tests. long_stream.sh runs it.

import decimator { Decimator, Weight, max_weight }
import parallel
import random
import decimator/simulator { Lorry, Sensor }
import ./loops { one_for_each_loop }
import ./moving_sums { MovingSums }

// The largest sums that each loop can be given. One stage has no largest ratio, so it gets one that
// needs more than 32 bits.
const fullest_filters = [
  // any_ratio
  (1, 4_294_967_297),
  (2, 4_294_967_295),
  (3, 2_642_245),
  (4, 65_535),
  (5, 7_131),
  (6, 1_625),
  // long_periods
  (1, 4_294_967_304),
  (2, 4_294_967_288),
  (3, 2_642_240),
  (4, 65_528),
  (5, 7_128),
  (6, 1_624),
  // medium_periods
  (6, 1_024),
  (6, 512),
  // short_periods
  (6, 256),
  (6, 128),
  (6, 64),
  (4, 64),
]

// Sends 300 million bits of traffic through a filter, in chunks that are cut at random bits.
fn traffic_matches_moving_sums(stages: Size, ratio: Int) -> Bool {
  var sensor = Sensor.new(seed: 3), rng = random.new(4)
  var filter = Decimator.new(stages, ratio), slow = MovingSums.new(stages, ratio)
  var weights = List<Int>(), bit_count = 0

  while bit_count < 300_000_000 {
    axles_kg = List.filled_by(2 + rng.below(5), _ => u16(1_000 + rng.below(11_000)))
    sensor.cross(Lorry { axles_kg }, chunk => {
      cut = rng.below(8 * chunk.size + 1)
      filter.push_bits(chunk, 0, cut, weight => weights.push(weight))
      filter.push_bits(chunk, cut, 8 * chunk.size, weight => weights.push(weight))
      slow.add_bytes(chunk)
      bit_count += 8 * chunk.size
    })
  }

  weights.size == bit_count / ratio - stages - 1 and weights == slow.weights()
}

// A stream of ones gives the largest sum, so it's the first to go wrong if a register is too
// narrow.
fn ones_read_as_full(stages: Int, ratio: Int) -> Bool {
  ones = List.filled(1 << 16, u8(0xff))
  var filter = Decimator.new(stages, ratio), weights = List<Weight>()
  var bits_left = (stages + 2) * ratio
  while bits_left > 0 {
    count = min(bits_left, 8 * ones.size)
    filter.push_bits(ones, 0, count, weight => weights.push(weight))
    bits_left -= count
  }

  weights == [max_weight]
}

fn main() -> u8 {
  matches =
    parallel.map(one_for_each_loop, ((stages, ratio)) => traffic_matches_moving_sums(stages, ratio))
  for index, (stages, ratio) in one_for_each_loop {
    if not matches[index] {
      Log.line("{stages} stages at a ratio of {ratio} differ from the moving sums")
      return 1
    }
  }

  for (stages, ratio) in fullest_filters {
    if not ones_read_as_full(stages, ratio) {
      Log.line("{stages} stages at a ratio of {ratio} misread a stream of ones")
      return 1
    }
  }

  0
}
