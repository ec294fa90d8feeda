test "a steady level passes unchanged" {
  stages = each(1..=6)
  expect corrected_weight([0, 0, 0], stages, 1000) == 0
  expect corrected_weight([200, 200, 200], stages, 1000) == 209_715
  expect corrected_weight([1000, 1000, 1000], stages, 1000) == 1_048_575
}

test "a tie rounds up" { expect corrected_weight([1, 1, 1], 4, 2) == 524_288 }

test "four stages have the taps -1/6, 8/6 and -1/6" {
  expect corrected_weight([1600, 1000, 1000], 4, 1_048_575) == 900
  expect corrected_weight([1000, 1600, 1000], 4, 1_048_575) == 1800
  expect corrected_weight([1000, 1000, 1600], 4, 1_048_575) == 900
}

test "an overshoot stops at the end of the scale, even with the largest sums" {
  top = u64.max_value()
  expect corrected_weight([0, top, 0], 6, top) == 1_048_575
  expect corrected_weight([top, 0, top], 6, top) == 0
  expect corrected_weight([top / 5, top / 5, top / 5], 6, top) == 209_715
}

// Sums at the ends of the scale, around the tie at its middle, and anywhere between.
fn sum_up_to(gain: u64, choice: u64) -> u64 {
  [0, 1, gain / 2 - 1, gain / 2, gain - 1, gain, choice % gain, choice / 8 % gain][Int(choice % 8)]
}

fn wide_agrees<n, gain_bits>(choices: [u64; 3]) -> Bool {
  gain = u64(1) << gain_bits
  [a, b, c] = choices
  sums = [sum_up_to(gain, a), sum_up_to(gain, b), sum_up_to(gain, c)]
  wide_weight<n, gain_bits>(sums[0], sums[1], sums[2]) == corrected_weight(sums, n, gain)
    and wide_weight<n, gain_bits>(sums[1], sums[1], sums[1])
      == corrected_weight([sums[1]; 3], n, gain)
}

test "the forms for vectors give the same weights" (choices: [u64; 3]) {
  expect wide_agrees<1, 7>(choices) and wide_agrees<5, 40>(choices)
  expect wide_agrees<6, 42>(choices) and wide_agrees<6, 48>(choices)

  [a, b, c] = choices
  sums = [sum_up_to(1 << 24, a), sum_up_to(1 << 24, b), sum_up_to(1 << 24, c)]
  narrow = narrow_weight<4, 24>(u32(sums[0]), u32(sums[1]), u32(sums[2]))
  expect narrow == corrected_weight(sums, 4, 1 << 24)
}
