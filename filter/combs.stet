// The combs, which run once for every `ratio` bits, and the correction that follows them.
//
// A "sum" is an output of the last comb.

must not panic

import ./correction { Weight }
import ./integrators { Integrators }
import ./model { Bits, ago, latest_weight, moving_sum }
import ./proofs/exact { combed }
import ./proofs/periods { whole_periods }
import ./settings { Settings, max_stages }

pub type Combs { delays: [u64; max_stages], recent_sums: [u64; 2] }

// Says that the combs hold what they should when a period ends with those bits.
pub spec fn Combs.are_right(self, bits: Bits, settings: Settings) -> Bool {
  opaque

  (n, ratio) = (settings.stages, settings.ratio)
  (every stage in 0..n { @delays[stage] == u64.wrap(combed(bits, n, stage, ratio)) })
    and @recent_sums[0] == moving_sum(ago(bits, ratio), n, ratio)
    and @recent_sums[1] == moving_sum(bits, n, ratio)
}

// Says that the integrators are right, and that the combs were last run when their period began.
pub spec fn Combs.keep_up_with(self, integrators: Integrators, settings: Settings) -> Bool {
  integrators.are_right(settings.stages)
    and @are_right(whole_periods(integrators.bits, settings.ratio), settings)
}

pub fn Combs.new() -> Combs {
  claim every settings: Settings { result.are_right([], settings) } by {
    exact.no_bits_give_nothing(settings.stages, settings.ratio)
  }

  Combs { delays: [0; max_stages], recent_sums: [0; 2] }
}

// Takes the output of the last of n integrators at the end of a period, and returns its weight.
pub inline fn Combs.weigh<n>(edit self, integrators: Integrators, settings: Settings) -> Weight {
  spec bits = integrators.bits
  spec ratio = settings.ratio
  spec is_due = n == settings.stages
    and integrators.are_right(n)
    and (old self).are_right(ago(bits, ratio), settings)

  claim if is_due {
    @are_right(bits, settings) and result == latest_weight(bits, n, ratio)
  }

  // The true sum is less than 2^64, so these wrapping differences undo the integrators' wrapping.
  var sum = integrators.output<n>()
  for stage in 0..n {
    invariant if is_due { sum == u64.wrap(combed(bits, n, stage, ratio)) }
    invariant if is_due {
      every done in 0..stage { @delays[done] == u64.wrap(combed(bits, n, done, ratio)) }
    }

    sum = sum -% replace(edit @delays[stage], sum)
  }

  proof if is_due {
    exact.combs_give_the_moving_sum(bits, n, ratio)
    exact.a_sum_is_at_most_the_gain(bits, n, ratio)
    exact.ago_adds_up(bits, ratio, ratio)
    correction.the_correction_is_the_models(
      [@recent_sums[0], @recent_sums[1], sum],
      n,
      settings.gain,
    )
  }

  [oldest, middle] = @recent_sums
  @recent_sums = [middle, sum]
  correction.corrected_weight([oldest, middle, sum], n, settings.gain)
}
