test "a steady level passes unchanged" {
  stages = each(1..=6)
  expect corrected_weight([0, 0, 0], stages, 1000) == 0
  expect corrected_weight([200, 200, 200], stages, 1000) == 209_715
  expect corrected_weight([1000, 1000, 1000], stages, 1000) == 1_048_575
}

test "a tie rounds up" { expect corrected_weight([1, 1, 1], 4, 2) == 524_288 }

test "four stages have the taps -1/6, 8/6 and -1/6" {
  expect corrected_weight([1600, 1000, 1000], 4, 1_048_575) == 900
  expect corrected_weight([1000, 1600, 1000], 4, 1_048_575) == 1800
  expect corrected_weight([1000, 1000, 1600], 4, 1_048_575) == 900
}

test "an overshoot stops at the end of the scale, even with the largest sums" {
  top = u64.max_value()
  expect corrected_weight([0, top, 0], 6, top) == 1_048_575
  expect corrected_weight([top, 0, top], 6, top) == 0
  expect corrected_weight([top / 5, top / 5, top / 5], 6, top) == 209_715
}
