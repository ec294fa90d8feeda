// Ten counts to the kilogram.
const usual = Settings {
  division_kg: 20,
  capacity_kg: 60_000,
  empty_count: 200_000,
  test_count: 600_000,
  test_load_kg: 40_000,
  window: 3,
}

fn moving(kg: Int) -> Display {
  :weights(Weights { gross_kg: kg, net_kg: kg, is_steady: false })
}

fn steady(kg: Int) -> Display {
  :weights(Weights { gross_kg: kg, net_kg: kg, is_steady: true })
}

fn Indicator.displays(edit self, counts: [Int]) -> List<Display> {
  counts.map(count => @push(count))
}

test "a first count is rounded, or is out of range, and isn't steady" {
  (count, display) = each(
    (200_099, moving(0)),
    (200_100, moving(20)),
    (199_900, moving(-20)),
    (801_899, moving(60_180)),
    (195_901, moving(-400)),
    (801_900, Display.overload),
    (195_900, Display.underload),
    (0, Display.sensor_fault),
    (1_048_575, Display.sensor_fault),
  )
  var indicator = Indicator.new(usual)
  expect indicator.displays([count]) == [display]
}

test "a steady reading shows the window's mean, and any other the latest count" {
  var indicator = Indicator.new(usual)
  expect indicator.displays([500_000, 500_000, 500_200, 499_999])
    == [moving(30_000), moving(30_000), steady(30_000), moving(30_000)]
}

test "nothing is steady until a fault has left the window" {
  fault = each(0, 1_048_575, -1, 1_048_576, Int.min_value(), Int.max_value())
  var indicator = Indicator.new(usual)
  expect indicator.displays([500_000, 500_000, fault, 500_000, 500_000, 500_000]) == [
    moving(30_000),
    moving(30_000),
    :sensor_fault,
    moving(30_000),
    moving(30_000),
    steady(30_000),
  ]
}

test "wrong settings are refused at the start, saying why" {
  _ = Indicator.new(Settings { ..usual, window: 1 }) catch e {
    expect "{e}" == "the window must be from 2 to 1,000 counts"
    return
  }

  panic("a window of 1 was accepted")
}

test "the zero key needs a steady level within 2% of the calibration's empty count" {
  var indicator = Indicator.new(usual)
  expect indicator.set_zero() fails :not_steady
  _ = indicator.displays([203_000; 2])
  expect indicator.set_zero() fails :not_steady
  expect indicator.displays([203_000]) == [steady(300)]
  indicator.set_zero()
  expect indicator.displays([203_000]) == [steady(0)]

  for count in [206_000, 209_000, 212_000] {
    _ = indicator.displays([count; 3])
    indicator.set_zero()
  }

  _ = indicator.displays([212_001; 3])
  expect indicator.set_zero() fails :out_of_range
  expect indicator.displays([215_000; 3]).last() == steady(300)
}

test "the zero key can take a steady underload, down to 2% below the empty count" {
  var indicator = Indicator.new(usual)
  _ = indicator.displays([187_999; 3])
  expect indicator.set_zero() fails :out_of_range
  expect indicator.displays([188_000; 3]).last() == :underload
  indicator.set_zero()
  expect indicator.displays([188_000]) == [steady(0)]
}

test "the zero key is refused after a sensor fault" {
  var indicator = Indicator.new(usual)
  _ = indicator.displays([203_000, 203_000, 203_000, 0])
  expect indicator.set_zero() fails :not_steady
}

test "a tare is whole divisions up to the capacity, and a refused one changes nothing" {
  var indicator = Indicator.new(usual)
  indicator.set_tare(60_000)
  expect indicator.set_tare(12_510) fails :not_whole_divisions
  expect indicator.set_tare(each(-20, 60_020, Int.min_value())) fails :out_of_range
  expect indicator.displays([300_000])
    == [:weights(Weights { gross_kg: 10_000, net_kg: -50_000, is_steady: false })]

  indicator.set_tare(0)
  expect indicator.displays([300_000]) == [moving(10_000)]
}
