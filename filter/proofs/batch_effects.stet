// Why a batch's columns fit in their lanes, and make each step's effect.

part of batches

pub spec fn step_effect(bytes: [u8], size: Int, step: Int, stage: Int) -> Int {
  exact.effect(bits_of(step_of(bytes, size, step)), stage)
}

spec fn fits(total: Int) -> Bool { i32.min_value() <= total <= i32.max_value() }

// Steps are short, so their spreads have fewer digits than a run's.
proof fn a_steps_columns(run: [u8], stage: Int) {
  require run.size <= 128, 0 <= stage < max_stages

  spec effect = exact.effect(bits_of(run), stage)
  claim effect == column_total(run, stage, 0, 6)
  claim effect == column_total(run, stage, 0, 2) + (1 << 16) * column_total(run, stage, 2, 6)
  claim column_total(run, stage, 2, 6)
    == column_total(run, stage, 2, 4) + (1 << 16) * column_total(run, stage, 4, 6)
  claim if stage <= 3 {
    effect == column_total(run, stage, 0, 4) and column_total(run, stage, 4, 6) == 0
  }

  claim fits(column_total(run, stage, 0, 2)),
    fits(column_total(run, stage, 2, 4)),
    fits(column_total(run, stage, 4, 6))

  digits.digits_make_the_effect(run, stage)
  limits.a_pair_fits(run, stage, 0)
  limits.a_pair_fits(run, stage, 2)
  limits.a_pair_fits(run, stage, 4)
  a_high_digit_is_zero(run, stage, 6)
}

proof fn a_high_digit_is_zero(run: [u8], stage: Int, digit: Int) {
  require run.size <= 128, 0 <= stage < max_stages, digit == 6 or stage <= 3 and digit is 4 | 5
  claim digit_total(run, stage, digit) == 0

  spreads.spreads_are_binomials(1024)
  prove every distance in 0..max_stages {
    products(run, run.size, stage, distance, digit) == 0
  } by {
    if distance <= stage {
      prove every size in 1..129 { spread_digit(distance, size, digit) == 0 } by {
        spreads.spreads_grow(distance, 8 * size, 1024)
        prove spreads.spread(distance, 1024) < place_value(digit)
      }
    }

    limits.products_are_zero(run, run.size, stage, distance, digit, 0)
  }
}

proof fn wide_columns_fit(bytes: [u8], shift: Int, stage: Int) {
  require 0 <= shift <= 2, 0 <= stage < max_stages
  claim every step in 0..8 {
    run = run_of(bytes, shift, step)
    effect = step_effect(bytes, 8 << shift, step, stage)
    if stage < small_stage_counts[shift] {
      effect == column_total(run, stage, 0, 6) and fits(effect)
    } else {
      (low, high) = (column_total(run, stage, 0, 2), column_total(run, stage, 2, 6))
      effect == low + (1 << 16) * high and fits(low) and fits(high)
    }
  } by {
    a_steps_columns(step_of(bytes, 8 << shift, step), stage)
    a_wide_effect_is_small(step_of(bytes, 8 << shift, step), shift, stage)
  }
}

proof fn a_wide_effect_is_small(run: [u8], shift: Int, stage: Int) {
  require 0 <= shift <= 2, 0 <= stage < max_stages, run.size == 8 << shift
  claim 0
    <= exact.effect(bits_of(run), stage)
    < if stage < small_stage_counts[shift] { 1 << 31 } else { 1 << 40 }

  spreads.ones_have_the_most_effect(bits_of(run), 64 << shift, stage)
  spreads.spreads_are_binomials(64)
  spreads.spreads_are_binomials(128)
  spreads.spreads_are_binomials(256)
}

proof fn narrow_columns_are_effects(bytes: [u8], stage: Int) {
  require 0 <= stage < max_stages
  claim every step in 0..16 {
    step_effect(bytes, 8, step, stage)
      == column_total(run_of(bytes, narrow_shape, step), stage, 0, 6)
  } by {
    a_steps_columns(step_of(bytes, 8, step), stage)
  }
}

spec fn has_single_columns(
  totals: [Lanes; max_columns],
  bytes: [u8],
  shape: Int,
  stage: Int,
) -> Bool {
  require 0 <= stage < max_stages

  at = first_columns[stage]
  if stage < 3 { return is_column(totals[at], bytes, shape, stage, 0, 4) }
  is_column(totals[at], bytes, shape, stage, 0, 2)
    and is_column(totals[at + 1], bytes, shape, stage, 2, 4)
    and (stage == 3 or is_column(totals[at + 2], bytes, shape, stage, 4, 6))
}

proof fn columns_make_a_single_effect(
  totals: [Lanes; max_columns],
  packed: Lanes,
  bytes: [u8],
  shape: Int,
  n: Int,
) {
  require 1 <= n <= max_stages, shape is 4 | 5, bytes.size == 64 * blocks_in(shape)
  require every stage in 0..n { has_single_columns(totals, bytes, shape, stage) }
  require every column in 0..first_columns[n] {
    packed[column] == columns.total(totals[column], 64, 0)
  }

  claim holds(columns.effect_of(packed, first_columns), n, bits_of(bytes))

  prove run_of(bytes, shape, 0) == bytes

  spreads.spreads_are_binomials(1024)
  prove every stage in 0..n {
    columns.effect_of(packed, first_columns)[stage] == u64.wrap(exact.effect(bits_of(bytes), stage))
  } by {
    at = first_columns[stage]
    a_steps_columns(bytes, stage)
    prove has_single_columns(totals, bytes, shape, stage)
    if stage < 3 {
      spreads.ones_have_the_most_effect(bits_of(bytes), 1024, stage)
      prove fits(exact.effect(bits_of(bytes), stage))
      prove packed[at] == column_total(bytes, stage, 0, 4)
    } else {
      prove packed[at] == column_total(bytes, stage, 0, 2)
      prove packed[at + 1] == column_total(bytes, stage, 2, 4)
      prove stage == 3 or packed[at + 2] == column_total(bytes, stage, 4, 6)
    }
  }
}
