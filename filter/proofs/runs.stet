// How far the loops of `effect` have got, and why each pass gets them further.

part of runs

type DigitSums = [[Lanes; 2]; max_digits]

spec fn block_start(run: [u8], blocks_after: Int) -> Int { run.size - 64 * blocks_after - 64 }

spec fn is_block_of(block: Block, run: [u8], blocks_after: Int) -> Bool {
  every k in 0..64 { block[k] == byte_at(run, block_start(run, blocks_after) + k) }
}

// Says that the sums have the products of the earlier blocks, and those of this block that come
// before `next`, which is a stage, a distance and a digit.
spec fn are_summed(sums: [DigitSums], run: [u8], blocks_after: Int, next: [Int]) -> Bool {
  opaque

  require next.size == 3

  every stage in 0..sums.size {
    every digit in 0..max_digits {
      both_totals(sums[stage][digit])
        == i32.wrap(summed(run, blocks_after, stage, digit, distances_done(stage, digit, next)))
    }
  }
}

spec fn both_totals(pair: [Lanes; 2]) -> i32 { total(pair[0], 64, 0) +% total(pair[1], 64, 0) }

spec fn distances_done(stage: Int, digit: Int, next: [Int]) -> Int {
  require next.size == 3

  if stage < next[0] { return max_stages }
  if stage > next[0] { return 0 }
  if digit < next[2] { next[1] + 1 } else { next[1] }
}

spec fn summed(run: [u8], blocks_after: Int, stage: Int, digit: Int, distances: Int) -> Int {
  opaque

  start = block_start(run, blocks_after)
  products(run, if distances > 0 { start + 64 } else { start }, stage, 0, digit)
    + products(run, if distances > 1 { start + 64 } else { start }, stage, 1, digit)
    + products(run, if distances > 2 { start + 64 } else { start }, stage, 2, digit)
    + products(run, if distances > 3 { start + 64 } else { start }, stage, 3, digit)
    + products(run, if distances > 4 { start + 64 } else { start }, stage, 4, digit)
    + products(run, if distances > 5 { start + 64 } else { start }, stage, 5, digit)
}

proof fn a_digit_is_summed(
  before: [DigitSums],
  after: [DigitSums],
  run: [u8],
  blocks_after: Int,
  block: Block,
  effects: [SignedBlock],
  stage: Int,
  distance: Int,
  digit: Int,
) {
  require before.size == after.size == effects.size, before.size <= max_stages, run.size <= max_size
  require 0 <= stage < before.size, 0 <= distance < before.size, 0 <= digit < max_digits
  require 0 <= blocks_after < max_blocks, is_block_of(block, run, blocks_after)
  require every earlier in 0..effects.size { is_rewound(effects[earlier], block, earlier) }
  require are_summed(before, run, blocks_after, [stage, distance, digit])

  spec half = (stage - distance) / 2 % 2

  require if distance <= stage and digit < digit_counts[distance] {
    columns.has_added_products(
      before[stage][digit][half],
      after[stage][digit][half],
      spread_digits[blocks_after][distance][digit],
      effects[stage - distance],
    ) and after[stage][digit][1 - half] == before[stage][digit][1 - half]
  } else {
    after[stage][digit] == before[stage][digit]
  }

  require every other in 0..before.size {
    every place in 0..max_digits {
      if other != stage or place != digit { after[other][place] == before[other][place] }
    }
  }

  claim are_summed(after, run, blocks_after, [stage, distance, digit + 1])

  start = block_start(run, blocks_after)
  factors = Factors { run, start, stage, distance, digit }
  prove both_totals(after[stage][digit])
      == i32.wrap(both_totals(before[stage][digit]) + factors.sum(64)) by {
    if distance <= stage and digit < digit_counts[distance] {
      row = spread_digits[blocks_after][distance][digit]
      the_digits_are_right(blocks_after, distance, digit)
      columns.adding_products_adds_to_totals(
        before[stage][digit][half],
        after[stage][digit][half],
        row,
        effects[stage - distance],
        factors,
        64,
        0,
      )
    } else {
      limits.high_products_are_zero(run, start, stage, distance, digit)
    }
  }

  prove both_totals(before[stage][digit])
    == i32.wrap(summed(run, blocks_after, stage, digit, distance))
  prove both_totals(after[stage][digit])
    == i32.wrap(summed(run, blocks_after, stage, digit, distance + 1))
  unfold are_summed(before, run, blocks_after, [stage, distance, digit])
}

proof fn the_digits_are_right(blocks_after: Int, distance: Int, digit: Int) {
  require 0 <= blocks_after < max_blocks, 0 <= distance < max_stages, 0 <= digit < max_digits
  claim every k in 0..64 {
    spread_digits[blocks_after][distance][digit][k]
      == digits.spread_digit(distance, 64 * blocks_after + 64 - k, digit)
  } by {
    limits.the_table_gives_the_digit(distance, 64 * blocks_after + 64 - k, digit)
  }
}

proof fn a_distance_is_summed(
  sums: [DigitSums],
  run: [u8],
  blocks_after: Int,
  stage: Int,
  distance: Int,
) {
  require are_summed(sums, run, blocks_after, [stage, distance, max_digits])
  claim are_summed(sums, run, blocks_after, [stage, distance + 1, 0])
}

proof fn a_stage_is_summed(sums: [DigitSums], run: [u8], blocks_after: Int, stage: Int) {
  require 0 <= stage < sums.size <= max_stages, run.size <= max_size
  require are_summed(sums, run, blocks_after, [stage, sums.size, 0])
  claim are_summed(sums, run, blocks_after, [stage + 1, 0, 0])

  start = block_start(run, blocks_after)
  prove every digit in 0..max_digits {
    summed(run, blocks_after, stage, digit, sums.size)
      == summed(run, blocks_after, stage, digit, max_stages)
  } by {
    prove every distance in sums.size..max_stages {
      products(run, start, stage, distance, digit)
        == products(run, start + 64, stage, distance, digit)
    } by {
      limits.high_products_are_zero(run, start, stage, distance, digit)
    }
  }
}

proof fn a_block_is_summed(sums: [DigitSums], run: [u8], blocks_after: Int) {
  require are_summed(sums, run, blocks_after, [sums.size, 0, 0])
  claim are_summed(sums, run, blocks_after - 1, [0, 0, 0])
}

proof fn both_sums_make_a_digit(sums: [DigitSums], sum: Lanes, run: [u8], stage: Int, digit: Int) {
  require 0 <= stage < sums.size, 0 <= digit < max_digits, are_summed(sums, run, -1, [0, 0, 0])
  require columns.has_added(sums[stage][digit][0], sum, sums[stage][digit][1], 1)
  claim total(sum, 64, 0) == i32.wrap(digit_total(run, stage, digit))

  columns.adding_lanes_adds_totals(sums[stage][digit][0], sum, sums[stage][digit][1], 1, 64, 0)
  prove summed(run, -1, stage, digit, 0) == digit_total(run, stage, digit)
}

// Says that the columns have the totals of the earlier stages, and of this one's first digits.
spec fn are_totaled(
  totals: [Lanes; max_columns],
  run: [u8],
  next_stage: Int,
  next_digit: Int,
) -> Bool {
  every stage in 0..max_stages {
    every pair in 0..(most_digits(stage) + 1) / 2 {
      count = if stage < next_stage {
        max_digits
      } else if stage == next_stage {
        next_digit
      } else {
        0
      }

      if 2 * pair < count {
        total(totals[first_columns[stage] + pair], 64, 0)
          == i32.wrap(totaled(run, stage, 2 * pair, min(count, most_digits(stage))))
      }
    }
  }
}

spec fn totaled(run: [u8], stage: Int, digit: Int, count: Int) -> Int {
  opaque

  if digit + 1 < count { pair_total(run, stage, digit) } else { digit_total(run, stage, digit) }
}

proof fn a_digit_is_totaled(
  before: [Lanes; max_columns],
  after: [Lanes; max_columns],
  sum: Lanes,
  run: [u8],
  stage: Int,
  digit: Int,
) {
  require 0 <= stage < max_stages,
    0 <= digit < most_digits(stage),
    are_totaled(before, run, stage, digit)
  require total(sum, 64, 0) == i32.wrap(digit_total(run, stage, digit))

  spec column = first_columns[stage] + digit / 2

  require if digit % 2 == 0 {
    after[column] == sum
  } else {
    columns.has_added(before[column], after[column], sum, 256)
  }

  require every other in 0..max_columns {
    if other != column { after[other] == before[other] }
  }

  claim are_totaled(after, run, stage, digit + 1)

  if digit % 2 == 1 {
    columns.adding_lanes_adds_totals(before[column], after[column], sum, 256, 64, 0)
  }
}

proof fn columns_make_the_effect(totals: [Lanes; max_columns], packed: Lanes, run: [u8], n: Int) {
  require 1 <= n <= max_stages, run.size <= max_size, are_totaled(totals, run, n, 0)
  require every column in 0..first_columns[n] { packed[column] == total(totals[column], 64, 0) }
  claim holds(columns.effect_of(packed, first_columns), n, bits_of(run))

  prove every stage in 0..n {
    columns.effect_of(packed, first_columns)[stage] == u64.wrap(exact.effect(bits_of(run), stage))
  } by {
    digits.digits_make_the_effect(run, stage)
    prove every digit in most_digits(stage)..8 { digit_total(run, stage, digit) == 0 } by {
      limits.high_digits_are_zero(run, stage, digit)
    }

    prove every pair in 0..(most_digits(stage) + 1) / 2 {
      packed[first_columns[stage] + pair] == pair_total(run, stage, 2 * pair)
    } by {
      limits.a_pair_fits(run, stage, 2 * pair)
    }
  }
}
