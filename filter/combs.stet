// The combs, which run once for every `ratio` bits, and the correction that follows them.
//
// A "sum" is an output of the last comb.

must not panic

import ./correction { Weight }
import ./settings { Gain, max_stages }

pub type Combs { delays: [u64; max_stages], recent_sums: [u64; 2] }

pub fn Combs.new() -> Combs { Combs { delays: [0; max_stages], recent_sums: [0; 2] } }

// Takes the next output of the last of n integrators, and returns its weight.
pub inline fn Combs.weigh<n>(edit self, integrated: u64, gain: Gain) -> Weight {
  // The true sum is less than 2^64, so these wrapping differences undo the integrators' wrapping.
  var sum = integrated
  for stage in 0..n { sum = sum -% replace(edit @delays[stage], sum) }

  [oldest, middle] = @recent_sums
  @recent_sums = [middle, sum]
  correction.corrected_weight([oldest, middle, sum], n, gain)
}
