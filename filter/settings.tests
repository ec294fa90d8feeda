expect Settings.new(4, 50_000).gain == 6_250_000_000_000_000_000

test "the largest ratio that fits is accepted, and the next is refused" {
  (stages, largest) = each((2, 4_294_967_295), (3, 2_642_245), (4, 65_535), (5, 7_131), (6, 1_625))
  expect Settings.new(stages, largest).ratio == largest
  expect Settings.new(stages, largest + 1) fails :registers_too_narrow
  expect Settings.new(stages, Int.max_value()) fails :registers_too_narrow
}

test "one stage can have any ratio" {
  expect Settings.new(1, Int.max_value()).gain == 0x7fff_ffff_ffff_ffff
}

test "settings that describe no filter are refused" {
  expect Settings.new(each(Int.min_value(), 0, 7, Int.max_value()), 2) fails :stages_out_of_range
  expect Settings.new(4, each(Int.min_value(), -2, 0)) fails :ratio_below_one
}
