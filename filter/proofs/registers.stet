// Why stepping and advancing keep the registers right, even as they wrap.

part of registers

pub spec fn is_step(before: Registers, after: Registers, n: Int, bit: u64) -> Bool {
  after[0] == before[0] +% bit
    and every stage in 1..min(n, max_stages) { after[stage] == before[stage] +% after[stage - 1] }
}

pub spec fn is_advance(
  before: Registers,
  after: Registers,
  n: Int,
  spread: Registers,
  effect: Registers,
) -> Bool {
  every stage in 0..min(n, max_stages) { after[stage] == advanced(before, spread, effect, stage) }
}

spec fn advanced(before: Registers, spread: Registers, effect: Registers, stage: Int) -> u64 {
  require 0 <= stage < max_stages

  effect[stage]
    +% before[stage]
    +% register_at(before, stage - 5) *% spread[5]
    +% register_at(before, stage - 4) *% spread[4]
    +% register_at(before, stage - 3) *% spread[3]
    +% register_at(before, stage - 2) *% spread[2]
    +% register_at(before, stage - 1) *% spread[1]
}

spec fn register_at(registers: Registers, stage: Int) -> u64 { registers.get(stage) else 0 }

pub proof fn advancing_takes_bits(
  before: Registers,
  after: Registers,
  n: Int,
  spread: Registers,
  effect: Registers,
  bits: Bits,
  more: Bits,
) {
  require is_advance(before, after, n, spread, effect),
    is_spread(spread, more.size),
    holds(effect, n, more)
  claim if holds(before, n, bits) { holds(after, n, bits + more) }

  if holds(before, n, bits) {
    prove every stage in 0..min(n, max_stages) {
      after[stage] == u64.wrap(exact.effect(bits + more, stage))
    } by {
      spreads.effects_join(bits, more, stage)
      wrapping_keeps_carries(before, spread, effect, bits, more, stage)
    }
  }
}

proof fn wrapping_keeps_carries(
  before: Registers,
  spread: Registers,
  effect: Registers,
  bits: Bits,
  more: Bits,
  stage: Int,
) {
  require 0 <= stage < max_stages, holds(before, stage + 1, bits), is_spread(spread, more.size)
  require effect[stage] == u64.wrap(exact.effect(more, stage))
  claim advanced(before, spread, effect, stage)
    == u64.wrap(exact.effect(more, stage) + spreads.carried(bits, more.size, stage))

  prove every distance in 1..max_stages {
    register_at(before, stage - distance) *% spread[distance]
      == u64.wrap(spreads.spread(distance, more.size) * exact.effect(bits, stage - distance))
  }
}

pub proof fn bit_spreads_are_right(count: Int) {
  require 0 <= count <= 64
  claim is_spread(bit_spreads[count], count)
}

pub proof fn byte_spreads_are_right(size: Int) {
  require 0 <= size <= 512
  claim is_spread(byte_spreads[size], 8 * size)

  binomials_are_spreads(byte_spreads[size], 8 * size)
}

proof fn binomials_are_spreads(row: Registers, count: Int) {
  require 0 <= count <= 4096, is_binomial_row(row, count)
  claim is_spread(row, count)

  spreads.spreads_are_binomials(count)
}
