// What follows from the claims in decimator.stet, in an instrument maker's terms.

import ./decimator { Decimator, Weight }
import ./filter/model {
  Bits, ago, bits_of, latest_weight, moving_sum, period_weights, weight_of, weights,
}
import ./filter/proofs/spreads
import ./indicator { Indicator }

// However a stream is cut into chunks, the real filter gives the slow version's weights for the
// whole of it. The rules below are about those weights.
pub fn chunks_change_nothing(stages: Int, ratio: Int, chunks: [List<u8>]) -> List<Weight> {
  claim if succeeds {
    result == weights(bits_of(chunks.flat_map(chunk => chunk)), stages, ratio)
  }

  var filter = Decimator.new(stages, ratio), found = List<Weight>()
  for done, chunk in chunks {
    invariant filter.stages() == stages, filter.ratio() == ratio, found == filter.readings()
    invariant filter.stream() == bits_of(chunks[..done].flat_map(each => each))

    proof spreads.bits_join(chunks[..done].flat_map(each => each), chunk)
    found.append(filter.push(chunk))
  }

  found
}

// These claims aren't on push_bits itself, where they would limit a caller's closure too.
pub fn pushing_bits_ends_off_the_heap(edit filter: Decimator, bytes: [u8], start: Int, end: Int) {
  require 0 <= start <= end <= 8 * bytes.size

  claim terminates
  claim never allocates

  filter.push_bits(bytes, start, end, _ => {})
}

// A Plain value owns no memory, so this only compiles while a filter has nothing that could grow.
pub fn the_state_has_a_fixed_size(filter: Decimator) { require_plain(filter) }

pub fn the_indicator_has_a_fixed_size(indicator: Indicator) { require_plain(indicator) }

fn require_plain<T: Plain>(_value: T) {}

// The first weight comes after (stages + 2) * ratio bits, and then there's one every `ratio` bits.
pub proof fn weights_come_on_time(bits: Bits, stages: Int, ratio: Int) {
  require stages >= 1, ratio >= 1
  claim weights(bits, stages, ratio).size == max(bits.size / ratio - stages - 1, 0)
}

// Says that every run of `ratio` bits has from `low` to `high` ones, in the stages + 2 periods that
// end with weight number `index`. The load may be anything before those, and after them.
pub spec fn load_stays_within(
  bits: Bits,
  stages: Int,
  ratio: Int,
  low: Int,
  high: Int,
  index: Int,
) -> Bool {
  require stages >= 1, ratio >= 1

  runs_stay_within(bits, ratio, low, high, index * ratio, (index + stages + 2) * ratio)
}

// Says that of every run in bits[from..to].
spec fn runs_stay_within(bits: Bits, ratio: Int, low: Int, high: Int, from: Int, to: Int) -> Bool {
  require ratio >= 1

  0 <= from and to <= bits.size and every end in from + ratio..to + 1 {
    low <= bits[end - ratio..end].count(bit => bit) <= high
  }
}

// Once a load has been steady for that long, its weight is the count that's nearest to ones / ratio
// of the scale. That goes for the first weight too.
pub proof fn a_steady_load_reads_true(bits: Bits, stages: Int, ratio: Int, ones: Int, index: Int) {
  require 1 <= stages <= 6, ratio >= 1, load_stays_within(bits, stages, ratio, ones, ones, index)
  require 0 <= index < weights(bits, stages, ratio).size

  spec weight = weights(bits, stages, ratio)[index]
  claim (2 * weight - 1) * ratio <= 2 * ones * 1_048_575 < (2 * weight + 1) * ratio

  weight_lies_within(bits, stages, ratio, ones, ones, index)
  steady_sums_give_their_share(ones, stages, ratio, ratio.power(stages - 1))
}

// Nothing wraps around. However roughly the load moves, a deck that stays at least three quarters
// full reads in the top half of the scale, and one that's at most a quarter full in the bottom
// half.
pub proof fn full_and_empty_are_never_confused(
  bits: Bits,
  stages: Int,
  ratio: Int,
  low: Int,
  high: Int,
  index: Int,
) {
  require 1 <= stages <= 6, ratio >= 1, 0 <= low <= high <= ratio
  require load_stays_within(bits, stages, ratio, low, high, index)
  require 0 <= index < weights(bits, stages, ratio).size
  claim if 4 * low >= 3 * ratio { weights(bits, stages, ratio)[index] >= 1 << 19 }
  claim if 4 * high <= ratio { weights(bits, stages, ratio)[index] < 1 << 19 }

  weight_lies_within(bits, stages, ratio, low, high, index)
  scale = ratio.power(stages - 1)
  far_sums_keep_to_their_half(low * scale, high * scale, stages, ratio.power(stages))
}

proof fn weight_lies_within(bits: Bits, stages: Int, ratio: Int, low: Int, high: Int, index: Int) {
  require 1 <= stages <= 6, ratio >= 1, load_stays_within(bits, stages, ratio, low, high, index)
  require 0 <= index < weights(bits, stages, ratio).size

  spec least = low * ratio.power(stages - 1)
  spec most = high * ratio.power(stages - 1)
  spec gain = ratio.power(stages)
  claim weight_of(most, least, most, stages, gain) <= weights(bits, stages, ratio)[index]
  claim weights(bits, stages, ratio)[index] <= weight_of(least, most, least, stages, gain)

  end = (index + stages + 2) * ratio
  prove weights(bits, stages, ratio)[index] == latest_weight(bits[..end], stages, ratio)

  sum_lies_within(bits, stages, ratio, low, high, end)
  sum_lies_within(bits, stages, ratio, low, high, end - ratio)
  sum_lies_within(bits, stages, ratio, low, high, end - 2 * ratio)
  oldest = moving_sum(bits[..end - 2 * ratio], stages, ratio)
  middle = moving_sum(bits[..end - ratio], stages, ratio)
  newest = moving_sum(bits[..end], stages, ratio)
  taps_keep_order([most, least, most], [oldest, middle, newest], stages, gain)
  taps_keep_order([oldest, middle, newest], [least, most, least], stages, gain)
}

proof fn sum_lies_within(bits: Bits, stages: Int, ratio: Int, low: Int, high: Int, end: Int) {
  require stages >= 1, ratio >= 1
  require runs_stay_within(bits, ratio, low, high, end - stages * ratio, end)
  decreases stages
  claim low * ratio.power(stages - 1) <= moving_sum(bits[..end], stages, ratio)
  claim moving_sum(bits[..end], stages, ratio) <= high * ratio.power(stages - 1)

  if stages == 1 {
    first_sum_counts_ones(bits[..end], ratio, ratio)
  } else {
    scale = ratio.power(stages - 2)
    prove every count in 0..ratio {
      low * scale <= moving_sum(ago(bits[..end], count), stages - 1, ratio) <= high * scale
    } by {
      sum_lies_within(bits, stages - 1, ratio, low, high, end - count)
    }

    sum_bounds(
      range_list(0, ratio),
      count => moving_sum(ago(bits[..end], count), stages - 1, ratio),
      low * scale,
      high * scale,
    )
  }
}

proof fn first_sum_counts_ones(bits: Bits, ratio: Int, size: Int) {
  require 0 <= size <= bits.size
  decreases size
  claim range_list(0, size).sum(count => moving_sum(ago(bits, count), 0, ratio))
    == bits[bits.size - size..].count(bit => bit)

  if size > 0 { first_sum_counts_ones(bits, ratio, size - 1) }
}

proof fn taps_keep_order(lower: [Int], higher: [Int], stages: Int, gain: Int) {
  require 1 <= stages <= 6, gain >= 1, lower.size == 3, higher.size == 3
  require lower[0] >= higher[0], lower[1] <= higher[1], lower[2] >= higher[2]
  claim weight_of(lower[0], lower[1], lower[2], stages, gain)
    <= weight_of(higher[0], higher[1], higher[2], stages, gain)
}

proof fn steady_sums_give_their_share(ones: Int, stages: Int, ratio: Int, scale: Int) {
  require ratio >= 1, scale >= 1, 0 <= ones <= ratio

  spec weight = weight_of(ones * scale, ones * scale, ones * scale, stages, ratio * scale)
  claim (2 * weight - 1) * ratio <= 2 * ones * 1_048_575 < (2 * weight + 1) * ratio
}

proof fn far_sums_keep_to_their_half(least: Int, most: Int, stages: Int, gain: Int) {
  require 1 <= stages <= 6, gain >= 1, 0 <= least <= most <= gain
  claim if 4 * least >= 3 * gain { weight_of(most, least, most, stages, gain) >= 1 << 19 }
  claim if 4 * most <= gain { weight_of(least, most, least, stages, gain) < 1 << 19 }
}
