// The integrators and the combs in numbers that never wrap, and why they give the moving sums.

import ../model { Bits, ago, moving_sum }

// Returns what the bits would put into that stage of empty integrators. The first stage is 0.
pub spec fn effect(bits: Bits, stage: Int) -> Int {
  decreases bits.size + stage

  if stage < 0 or bits.is_empty() { return 0 }
  input = if stage == 0 { Int(bits[bits.size - 1]) } else { effect(bits, stage - 1) }
  effect(bits[..bits.size - 1], stage) + input
}

// Returns the output of some integrators that are followed by some combs.
pub spec fn combed(bits: Bits, integrators: Int, combs: Int, ratio: Int) -> Int {
  decreases combs

  if combs > 0 {
    combed(bits, integrators, combs - 1, ratio)
      - combed(ago(bits, ratio), integrators, combs - 1, ratio)
  } else if integrators > 0 {
    effect(bits, integrators - 1)
  } else {
    Int(bits.last() else false)
  }
}

pub proof fn ago_adds_up(bits: Bits, first: Int, second: Int) {
  require first >= 0, second >= 0
  claim ago(ago(bits, first), second) == ago(bits, first + second)
}

proof fn a_difference_undoes_an_integrator(bits: Bits, integrators: Int, combs: Int, ratio: Int) {
  require integrators >= 1, combs >= 0, ratio >= 1
  decreases combs
  claim combed(bits, integrators, combs, ratio) - combed(ago(bits, 1), integrators, combs, ratio)
    == combed(bits, integrators - 1, combs, ratio)

  if combs > 0 {
    a_difference_undoes_an_integrator(bits, integrators, combs - 1, ratio)
    a_difference_undoes_an_integrator(ago(bits, ratio), integrators, combs - 1, ratio)
  }
}

proof fn a_comb_adds_up_its_window(bits: Bits, stages: Int, ratio: Int, size: Int) {
  require stages >= 1, ratio >= 1, size >= 0
  decreases (stages, size)
  claim combed(bits, stages, stages - 1, ratio) - combed(ago(bits, size), stages, stages - 1, ratio)
    == range_list(0, size).sum(count => moving_sum(ago(bits, count), stages - 1, ratio))

  if size > 0 {
    a_comb_adds_up_its_window(bits, stages, ratio, size - 1)
    before = ago(bits, size - 1)
    a_difference_undoes_an_integrator(before, stages, stages - 1, ratio)
    if stages > 1 { a_comb_adds_up_its_window(before, stages - 1, ratio, ratio) }
  }
}

pub proof fn combs_give_the_moving_sum(bits: Bits, stages: Int, ratio: Int) {
  require stages >= 1, ratio >= 1
  claim combed(bits, stages, stages, ratio) == moving_sum(bits, stages, ratio)

  a_comb_adds_up_its_window(bits, stages, ratio, ratio)
}

pub proof fn a_sum_is_at_most_the_gain(bits: Bits, stages: Int, ratio: Int) {
  require stages >= 0, ratio >= 1
  decreases stages
  claim 0 <= moving_sum(bits, stages, ratio) <= ratio.power(stages)

  if stages > 0 {
    most = ratio.power(stages - 1)
    prove every count in 0..ratio {
      0 <= moving_sum(ago(bits, count), stages - 1, ratio) <= most
    } by {
      a_sum_is_at_most_the_gain(ago(bits, count), stages - 1, ratio)
    }
  }
}

pub proof fn no_bits_give_nothing(stages: Int, ratio: Int) {
  require stages >= 1, ratio >= 1
  claim every combs in 0..stages + 1 { combed([], stages, combs, ratio) == 0 }
  claim moving_sum([], stages, ratio) == 0, ago([], ratio) == []
}
