// The slow, obvious filter, in numbers that have no limit. The claims say that the code gives these
// weights. None of this is compiled, and it shares nothing with the code.

pub type Bits = List<Bool>

// Each byte's highest bit comes first.
pub spec fn bits_of(bytes: [u8]) -> Bits {
  opaque

  claim result.size == 8 * bytes.size
  claim every at in 0..result.size { result[at] == is_set(bytes[at / 8], at % 8) }

  range_list(0, 8 * bytes.size).map(at => is_set(bytes[at / 8], at % 8))
}

pub spec fn is_set(byte: u8, place: Int) -> Bool {
  require 0 <= place < 8

  (byte >> (7 - place)) & 1 == 1
}

// Returns the stream as it was `count` bits ago.
pub spec fn ago(bits: Bits, count: Int) -> Bits { bits[..(bits.size - count).clamp(0, bits.size)] }

// Returns the latest output of a chain of moving sums, which each add up their last `ratio` inputs.
pub spec fn moving_sum(bits: Bits, stages: Int, ratio: Int) -> Int {
  decreases stages

  if stages <= 0 { return Int(bits.last() else false) }
  range_list(0, ratio).sum(count => moving_sum(ago(bits, count), stages - 1, ratio))
}

// Applies the taps to three sums, and returns the nearest count that's on the scale.
pub spec fn weight_of(oldest: Int, middle: Int, newest: Int, stages: Int, gain: Int) -> Int {
  opaque

  require gain >= 1

  level = -stages * oldest + (24 + 2 * stages) * middle - stages * newest
  (2 * level * 1_048_575 + 24 * gain).floor_div(48 * gain).clamp(0, 1_048_575)
}

// Returns the weight of a period that has just ended.
pub spec fn latest_weight(bits: Bits, stages: Int, ratio: Int) -> Int {
  opaque

  require stages >= 0, ratio >= 1

  weight_of(
    moving_sum(ago(bits, 2 * ratio), stages, ratio),
    moving_sum(ago(bits, ratio), stages, ratio),
    moving_sum(bits, stages, ratio),
    stages,
    ratio.power(stages),
  )
}

// Returns a weight for each whole period of `ratio` bits, from the very first.
pub spec fn period_weights(bits: Bits, stages: Int, ratio: Int) -> List<Int> {
  opaque

  require stages >= 0, ratio >= 1
  claim result.size == bits.size / ratio

  range_list(1, bits.size / ratio + 1)
    .map(period => latest_weight(bits[..period * ratio], stages, ratio))
}

// Returns all of a stream's readings. Those from while the filter is filling are left out.
pub spec fn weights(bits: Bits, stages: Int, ratio: Int) -> List<Int> {
  require stages >= 0, ratio >= 1

  all = period_weights(bits, stages, ratio)
  all[min(stages + 1, all.size)..]
}
