// Why no column of two digits can overflow an i32, and which products are sure to be zero.

import ../registers { byte_spreads }
import ./digits {
  digit_total, highest_rewound, lowest_rewound, most_digits, pair_total, products, spread_digit,
}
import ./spreads { spread }

pub proof fn a_pair_fits(run: [u8], stage: Int, digit: Int) {
  require run.size <= 512, 0 <= stage < 6, digit is 0 | 2 | 4 | 6
  claim i32.min_value() <= pair_total(run, stage, digit) <= i32.max_value()

  prove every distance in 0..6 {
    is_within_totals(run, stage, distance, digit)
      and is_within_totals(run, stage, distance, digit + 1)
  } by {
    products_are_limited(run, run.size, stage, distance, digit)
    products_are_limited(run, run.size, stage, distance, digit + 1)
    totals_grow(distance, run.size, 512, digit)
    totals_grow(distance, run.size, 512, digit + 1)
  }
}

spec fn is_within_totals(run: [u8], stage: Int, distance: Int, digit: Int) -> Bool {
  require 0 <= distance < 6, 0 <= digit < 8

  total = digit_totals.of[distance][digit]
  lowest_rewound(stage - distance) * total
    <= products(run, run.size, stage, distance, digit)
    <= highest_rewound(stage - distance) * total
}

// Adds up a digit of the spreads over 1 to `size` bytes.
spec fn total_up_to(distance: Int, size: Int, digit: Int) -> Int {
  decreases size
  claim result >= 0

  if size <= 0 { return 0 }
  total_up_to(distance, size - 1, digit) + spread_digit(distance, size, digit)
}

// The same for the longest run. The build works these out, and only the proofs read them.
const digit_totals = make_digit_totals()

type DigitTotals { of: [[Int; 8]; 6] }
  claim every distance in 0..6 {
    every digit in 0..8 { @of[distance][digit] == total_up_to(distance, 512, digit) }
  }

fn make_digit_totals() -> DigitTotals {
  var totals = [[0; 8]; 6]
  for distance in 0..6 {
    for digit in 0..8 { totals[distance][digit] = add_up_digits(distance, digit) }
  }

  DigitTotals { of: totals }
}

fn add_up_digits(distance: Int, digit: Int) -> Int {
  require 0 <= distance < 6, 0 <= digit < 8

  claim result == total_up_to(distance, 512, digit)

  var total = 0
  for done in 0..512 {
    proof the_table_gives_the_digit(distance, done + 1, digit)
    total += u8.wrap(byte_spreads[done + 1][distance] >> (8 * digit))
  }

  total
}

pub proof fn the_table_gives_the_digit(distance: Int, size: Int, digit: Int) {
  require 0 <= distance < 6, 0 <= size <= 512, 0 <= digit < 8
  claim u8.wrap(byte_spreads[size][distance] >> (8 * digit)) == spread_digit(distance, size, digit)

  registers.byte_spreads_are_right(size)
  prove byte_spreads[size][distance] == spread(distance, 8 * size)

  cases digit
}

proof fn totals_grow(distance: Int, size: Int, larger: Int, digit: Int) {
  require size <= larger
  decreases larger - size
  claim total_up_to(distance, size, digit) <= total_up_to(distance, larger, digit)

  if size < larger { totals_grow(distance, size, larger - 1, digit) }
}

proof fn products_are_limited(run: [u8], end: Int, stage: Int, distance: Int, digit: Int) {
  require 0 <= end <= run.size
  decreases end

  spec total = total_up_to(distance, run.size, digit) - total_up_to(distance, run.size - end, digit)
  claim lowest_rewound(stage - distance) * total <= products(run, end, stage, distance, digit)
  claim products(run, end, stage, distance, digit) <= highest_rewound(stage - distance) * total

  if end > 0 { products_are_limited(run, end - 1, stage, distance, digit) }
}

// The code skips these products.
pub proof fn products_are_zero(
  run: [u8],
  end: Int,
  stage: Int,
  distance: Int,
  digit: Int,
  from: Int,
) {
  require from <= end
  require distance > stage or every size in run.size - end + 1..run.size - from + 1 {
    spread_digit(distance, size, digit) == 0
  }

  decreases end - from
  claim products(run, end, stage, distance, digit) == products(run, from, stage, distance, digit)

  if from < end {
    products_are_zero(run, end - 1, stage, distance, digit, from)
  }
}

pub proof fn high_products_are_zero(run: [u8], end: Int, stage: Int, distance: Int, digit: Int) {
  require run.size <= 512, 0 <= distance < 6, distance > stage or digit >= most_digits(distance)
  decreases end
  claim products(run, end, stage, distance, digit) == 0

  if end > 0 {
    high_products_are_zero(run, end - 1, stage, distance, digit)
    digits.spreads_are_short(distance, run.size - (end - 1))
  }
}

pub proof fn high_digits_are_zero(run: [u8], stage: Int, digit: Int) {
  require run.size <= 512, 0 <= stage < 6, digit >= most_digits(stage)
  claim digit_total(run, stage, digit) == 0

  prove every distance in 0..6 { products(run, run.size, stage, distance, digit) == 0 } by {
    high_products_are_zero(run, run.size, stage, distance, digit)
  }
}
