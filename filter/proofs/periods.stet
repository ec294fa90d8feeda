// How the model's weights grow as more bits arrive.

import ../model { Bits, ago, latest_weight, period_weights }

// Says that going from the stream `before` to `after` completes just those weights.
pub spec fn completes(before: Bits, after: Bits, weights: [Int], stages: Int, ratio: Int) -> Bool {
  require stages >= 0, ratio >= 1

  period_weights(after, stages, ratio) == period_weights(before, stages, ratio) + weights
}

// Returns the stream as it was when its latest period ended.
pub spec fn whole_periods(bits: Bits, ratio: Int) -> Bits {
  require ratio >= 1

  ago(bits, bits.size % ratio)
}

pub proof fn periods_add_up(size: Int, more: Int, ratio: Int) {
  require size >= 0, more >= 0, ratio >= 1
  claim (size + more) / ratio == size / ratio + (size % ratio + more) / ratio
  claim (size + more) % ratio == (size % ratio + more) % ratio
}

pub proof fn bytes_complete_periods(size: Int, byte_count: Int, period_size: Int, ratio: Int) {
  require size >= 0,
    byte_count >= 0,
    period_size >= 1,
    ratio == 8 * period_size,
    size % ratio % 8 == 0
  claim (size + 8 * byte_count) / ratio
    == size / ratio + (size % ratio / 8 + byte_count) / period_size

  periods_add_up(size, 8 * byte_count, ratio)
}

pub proof fn earlier_weights_stay(bits: Bits, more: Bits, stages: Int, ratio: Int) {
  require stages >= 0, ratio >= 1
  claim bits.size / ratio <= (bits + more).size / ratio
  claim period_weights(bits + more, stages, ratio)[..bits.size / ratio]
    == period_weights(bits, stages, ratio)

  periods_add_up(bits.size, more.size, ratio)
  prove every index in 0..bits.size / ratio {
    period_weights(bits + more, stages, ratio)[index] == period_weights(bits, stages, ratio)[index]
  } by {
    a_weight_is_its_periods(bits, index, stages, ratio)
    a_weight_is_its_periods(bits + more, index, stages, ratio)
    prove (bits + more)[..(index + 1) * ratio] == bits[..(index + 1) * ratio]
  }
}

proof fn a_weight_is_its_periods(bits: Bits, index: Int, stages: Int, ratio: Int) {
  require stages >= 0, ratio >= 1, 0 <= index < bits.size / ratio
  claim (index + 1) * ratio <= bits.size
  claim period_weights(bits, stages, ratio)[index]
    == latest_weight(bits[..(index + 1) * ratio], stages, ratio)
}

// Bits that don't go past the end of their period either leave the weights alone, or add one.
pub proof fn more_bits_arrive(bits: Bits, more: Bits, stages: Int, ratio: Int) {
  require stages >= 0, ratio >= 1, bits.size % ratio + more.size <= ratio

  spec after = bits + more
  claim if bits.size % ratio + more.size < ratio {
    after.size % ratio == bits.size % ratio + more.size
      and whole_periods(after, ratio) == whole_periods(bits, ratio)
      and completes(bits, after, [], stages, ratio)
  } else {
    after.size % ratio == 0
      and whole_periods(after, ratio) == after
      and ago(after, ratio) == whole_periods(bits, ratio)
      and completes(bits, after, [latest_weight(after, stages, ratio)], stages, ratio)
  }

  periods_add_up(bits.size, more.size, ratio)
  earlier_weights_stay(bits, more, stages, ratio)
  if bits.size % ratio + more.size == ratio {
    a_weight_is_its_periods(after, bits.size / ratio, stages, ratio)
    prove after[..(bits.size / ratio + 1) * ratio] == after
  }
}

pub proof fn many_periods_end(bits: Bits, more: Bits, weights: [Int], stages: Int, ratio: Int) {
  require stages >= 0, ratio >= 1, bits.size % ratio == 0, weights.size == more.size / ratio
  require every at in 0..weights.size {
    end = bits.size + (at + 1) * ratio
    0 <= end <= bits.size + more.size
      and weights[at] == latest_weight((bits + more)[..end], stages, ratio)
  }

  claim completes(bits, bits + more, weights, stages, ratio)

  first = bits.size / ratio
  periods_add_up(bits.size, more.size, ratio)
  earlier_weights_stay(bits, more, stages, ratio)
  prove every index in first..first + weights.size {
    period_weights(bits + more, stages, ratio)[index] == weights[index - first]
  } by {
    a_weight_is_its_periods(bits + more, index, stages, ratio)
    prove (index + 1) * ratio == bits.size + (index - first + 1) * ratio
  }
}

pub proof fn periods_end_with_bytes(size: Int, ratio: Int) {
  require size >= 0, ratio >= 1, size % 8 == 0, ratio % 8 == 0
  claim size % ratio + 8 <= ratio

  prove size % ratio == 8 * (size / 8 - size / ratio * (ratio / 8))
}

pub proof fn early_weights_are_skipped(
  before: Bits,
  after: Bits,
  weights: [Int],
  stages: Int,
  ratio: Int,
) {
  require stages >= 0, ratio >= 1, completes(before, after, weights, stages, ratio)

  spec early = (stages + 1 - before.size / ratio).clamp(0, weights.size)
  claim after.size / ratio == before.size / ratio + weights.size
  claim model.weights(after, stages, ratio)
    == model.weights(before, stages, ratio) + weights[early..]
}

pub proof fn readings_stay(bits: Bits, more: Bits, stages: Int, ratio: Int) {
  require stages >= 0, ratio >= 1
  claim model.weights(bits, stages, ratio).is_prefix_of(model.weights(bits + more, stages, ratio))

  earlier_weights_stay(bits, more, stages, ratio)
}
