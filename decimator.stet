// Turns a weighbridge sensor's fast stream of single bits into a slow series of twenty-bit weights.
//
//   bits -> integrators -> keep one in `ratio` -> combs -> droop correction -> weights
//
// Bits are packed eight to a byte, and each byte's highest bit comes first.

pub module

must not panic

import ./filter/correction
import ./filter/integrators { Integrators }
import ./filter/settings { Settings, max_stages }

// The density of ones in the stream, from 0 for none of them to max_weight for all.
pub type Weight = correction.Weight
pub const max_weight = correction.max_weight

pub type Refusal = settings.Refusal

// A "sum" is an output of the last comb. There's one for every `ratio` bits.
pub type Decimator {
  settings: Settings,
  integrators: Integrators,
  comb_delays: [u64; max_stages],
  recent_sums: [u64; 3],
  bits_until_sum: Int,
  sums_to_skip: Size,
} where bits_until_sum >= 1

// Makes a filter that gives a weight for every `ratio` bits. The first comes after
// (stages + 2) * ratio bits, since earlier ones would be too low.
pub fn Decimator.new(stages: Int, ratio: Int) -> Decimator fails Refusal {
  claim succeeds == (1 <= stages <= 6 and ratio >= 1 and ratio.power(stages) < 1 << 64)
  claim never allocates

  Decimator {
    settings: Settings.new(stages, ratio),
    integrators: Integrators.new(),
    comb_delays: [0; max_stages],
    recent_sums: [0; 3],
    bits_until_sum: ratio,
    // The combs are full by sum number `stages`, and the correction needs two more after that.
    sums_to_skip: stages + 1,
  }
}

// Takes in the next bytes of the stream, and returns the weights that they complete.
pub fn Decimator.push(edit self, bytes: [u8]) -> List<Weight> {
  claim terminates

  var weights = List<Weight>()
  @push_bits(bytes, 0, 8 * bytes.size, weight => weights.push(weight))
  weights
}

// Takes in bits start..end of bytes, and passes each weight that they complete to on_weight. Use
// this for a chunk that isn't whole bytes, or to stay off the heap.
pub fn Decimator.push_bits(edit self, bytes: [u8], start: Int, end: Int, on_weight: fn(Weight)) {
  require 0 <= start <= end <= 8 * bytes.size

  var at = start
  while @next_weight(bytes, edit at, end) is some(weight) {
    decreases end - at

    on_weight(weight)
  }
}

// Takes in bits from `at` until they complete a weight, or reach `end` without one. This is apart
// from push_bits so that its claims put no limits on a caller's on_weight.
inline fn Decimator.next_weight(edit self, bytes: [u8], edit at: Int, end: Int) -> Weight? {
  require 0 <= at <= end <= 8 * bytes.size

  claim if result is none { at == end } else { old at < at <= end }
  claim never allocates
  claim terminates

  while end - at >= @bits_until_sum {
    @integrators.add_bits(bytes, at, at + @bits_until_sum, @settings.stages)
    at += @bits_until_sum
    @bits_until_sum = @settings.ratio
    if @finish_sum() is some(weight) { return weight }
  }

  @integrators.add_bits(bytes, at, end, @settings.stages)
  @bits_until_sum -= end - at
  at = end
  none
}

// Runs the combs and the correction once. Returns none while they're still filling.
fn Decimator.finish_sum(edit self) -> Weight? {
  // The true sum is less than 2^64, so these wrapping differences undo the integrators' wrapping.
  var sum = @integrators.output(@settings.stages)
  for stage in 0..@settings.stages { sum = sum -% replace(edit @comb_delays[stage], sum) }
  @recent_sums = [@recent_sums[1], @recent_sums[2], sum]

  if @sums_to_skip > 0 {
    @sums_to_skip -= 1
    return none
  }

  correction.corrected_weight(@recent_sums, @settings.stages, @settings.gain)
}
