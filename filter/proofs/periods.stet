// How the model's weights grow as more bits arrive.

import ../model { Bits, ago, latest_weight, period_weights }

// Says that going from the stream `before` to `after` completes just those weights.
pub spec fn completes(before: Bits, after: Bits, weights: [Int], stages: Int, ratio: Int) -> Bool {
  require stages >= 0, ratio >= 1

  period_weights(after, stages, ratio) == period_weights(before, stages, ratio) + weights
}

// Returns the stream as it was when its latest period ended.
pub spec fn whole_periods(bits: Bits, ratio: Int) -> Bits {
  require ratio >= 1

  ago(bits, bits.size % ratio)
}

pub proof fn periods_add_up(size: Int, more: Int, ratio: Int) {
  require size >= 0, more >= 0, ratio >= 1
  claim (size + more) / ratio == size / ratio + (size % ratio + more) / ratio
  claim (size + more) % ratio == (size % ratio + more) % ratio
}

pub proof fn bytes_complete_periods(size: Int, byte_count: Int, period_size: Int, ratio: Int) {
  require size >= 0,
    byte_count >= 0,
    period_size >= 1,
    ratio == 8 * period_size,
    size % ratio % 8 == 0
  claim (size + 8 * byte_count) / ratio
    == size / ratio + (size % ratio / 8 + byte_count) / period_size
}

// Bits that don't go past the end of their period either leave the weights alone, or add one.
pub proof fn more_bits_arrive(bits: Bits, more: Bits, stages: Int, ratio: Int) {
  require stages >= 0, ratio >= 1, bits.size % ratio + more.size <= ratio

  spec after = bits + more
  claim if bits.size % ratio + more.size < ratio {
    after.size % ratio == bits.size % ratio + more.size
      and whole_periods(after, ratio) == whole_periods(bits, ratio)
      and completes(bits, after, [], stages, ratio)
  } else {
    after.size % ratio == 0
      and whole_periods(after, ratio) == after
      and ago(after, ratio) == whole_periods(bits, ratio)
      and completes(bits, after, [latest_weight(after, stages, ratio)], stages, ratio)
  }
}

pub proof fn many_periods_end(bits: Bits, more: Bits, weights: [Int], stages: Int, ratio: Int) {
  require stages >= 0, ratio >= 1, bits.size % ratio == 0, weights.size == more.size / ratio
  require every at in 0..weights.size {
    end = bits.size + (at + 1) * ratio
    0 <= end <= bits.size + more.size
      and weights[at] == latest_weight((bits + more)[..end], stages, ratio)
  }

  claim completes(bits, bits + more, weights, stages, ratio)
}

pub proof fn readings_stay(bits: Bits, more: Bits, stages: Int, ratio: Int) {
  require stages >= 0, ratio >= 1
  claim model.weights(bits, stages, ratio).is_prefix_of(model.weights(bits + more, stages, ratio))
}
