// Why the integrators can take in many bits at once.

import ../model { Bits, bits_of }
import ./exact { effect }

// Returns how many times `count` bits add a register to the one that's `distance` stages later.
pub spec fn spread(distance: Int, count: Int) -> Int {
  decreases distance + count
  claim result >= 0

  if distance <= 0 { return 1 }
  if count <= 0 { return 0 }
  spread(distance, count - 1) + spread(distance - 1, count)
}

// Returns what a stage would hold if `count` zeros followed the bits.
pub spec fn carried(bits: Bits, count: Int, stage: Int) -> Int {
  effect(bits, stage)
    + spread(1, count) * effect(bits, stage - 1)
    + spread(2, count) * effect(bits, stage - 2)
    + spread(3, count) * effect(bits, stage - 3)
    + spread(4, count) * effect(bits, stage - 4)
    + spread(5, count) * effect(bits, stage - 5)
}

pub spec fn zeros(count: Int) -> Bits {
  opaque

  claim result.size == max(count, 0), every bit in result { not bit }

  range_list(0, count).map(_ => false)
}

pub proof fn effects_join(before: Bits, after: Bits, stage: Int) {
  require stage < 6
  decreases after.size + stage
  claim effect(before + after, stage) == effect(after, stage) + carried(before, after.size, stage)

  if stage >= 0 and after.size > 0 {
    shorter = after[..after.size - 1]
    effects_join(before, shorter, stage)
    effects_join(before, after, stage - 1)
    carrying_is_a_step(before, after.size, stage)
  }
}

proof fn carrying_is_a_step(bits: Bits, count: Int, stage: Int) {
  require count >= 1, stage < 6
  claim carried(bits, count, stage)
    == carried(bits, count - 1, stage) + carried(bits, count, stage - 1)

  prove every distance in 1..6 {
    spread(distance, count) == spread(distance, count - 1) + spread(distance - 1, count)
  }
}

pub proof fn zeros_have_no_effect(bits: Bits, stage: Int) {
  require every bit in bits { not bit }
  decreases bits.size + stage
  claim effect(bits, stage) == 0

  if stage >= 0 and bits.size > 0 {
    zeros_have_no_effect(bits[..bits.size - 1], stage)
    zeros_have_no_effect(bits, stage - 1)
  }
}

pub proof fn leading_zeros_have_no_effect(count: Int, bits: Bits, stage: Int) {
  require stage < 6
  claim effect(zeros(count) + bits, stage) == effect(bits, stage)
}

pub proof fn ones_have_the_most_effect(bits: Bits, count: Int, stage: Int) {
  require stage >= 0, bits.size <= count
  decreases count + stage
  claim 0 <= effect(bits, stage) <= spread(stage + 1, count)

  if bits.size > 0 {
    ones_have_the_most_effect(bits[..bits.size - 1], count - 1, stage)
    if stage > 0 { ones_have_the_most_effect(bits, count, stage - 1) }
  }
}

pub proof fn spreads_grow(distance: Int, count: Int, more: Int) {
  require count <= more
  decreases more - count
  claim spread(distance, count) <= spread(distance, more)

  if count < more { spreads_grow(distance, count, more - 1) }
}

pub proof fn spreads_are_binomials(m: Int) {
  require m >= 0
  decreases m
  claim spread(1, m) == m
  claim 2 * spread(2, m) == m * (m + 1)
  claim 6 * spread(3, m) == m * (m + 1) * (m + 2)
  claim 24 * spread(4, m) == m * (m + 1) * (m + 2) * (m + 3)
  claim 120 * spread(5, m) == m * (m + 1) * (m + 2) * (m + 3) * (m + 4)
  claim 720 * spread(6, m) == m * (m + 1) * (m + 2) * (m + 3) * (m + 4) * (m + 5)

  if m > 0 { spreads_are_binomials(m - 1) }
}

pub proof fn bits_join(before: [u8], after: [u8]) {
  claim bits_of(before + after) == bits_of(before) + bits_of(after)
}

pub proof fn bits_of_slice(bytes: [u8], from: Int, to: Int) {
  require 0 <= from <= to <= bytes.size
  claim bits_of(bytes[from..to]) == bits_of(bytes)[8 * from..8 * to]
}

pub proof fn bits_go_on(bytes: [u8], from: Int, to: Int) {
  require 0 <= from <= to <= bytes.size
  claim bits_of(bytes[..to]) == bits_of(bytes[..from]) + bits_of(bytes[from..to])
}
