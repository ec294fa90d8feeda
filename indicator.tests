// Ten counts to the kilogram.
const usual = Settings {
  division_kg: 20,
  capacity_kg: 60_000,
  empty_count: 200_000,
  test_count: 600_000,
  test_load_kg: 40_000,
  window: 3,
}

fn moving(kg: Int) -> Display {
  :weights(Weights { gross_kg: kg, net_kg: kg, is_steady: false })
}

fn steady(kg: Int) -> Display {
  :weights(Weights { gross_kg: kg, net_kg: kg, is_steady: true })
}

fn Indicator.displays(edit self, counts: [Int]) -> List<Display> {
  counts.map(count => @push(count))
}

test "a first count is rounded, or is out of range, and isn't steady" {
  (count, display) = each(
    (200_099, moving(0)),
    (200_100, moving(20)),
    (199_900, moving(-20)),
    (801_899, moving(60_180)),
    (195_901, moving(-400)),
    (801_900, Display.overload),
    (195_900, Display.underload),
    (0, Display.sensor_fault),
    (1_048_575, Display.sensor_fault),
  )
  var indicator = Indicator.new(usual)
  expect indicator.displays([count]) == [display]
}

test "a steady reading shows the window's mean, and any other the latest count" {
  var indicator = Indicator.new(usual)
  expect indicator.displays([500_000, 500_000, 500_200, 499_999])
    == [moving(30_000), moving(30_000), steady(30_000), moving(30_000)]
}

test "nothing is steady until a fault has left the window" {
  fault = each(0, 1_048_575, -1, 1_048_576, Int.min_value(), Int.max_value())
  var indicator = Indicator.new(usual)
  expect indicator.displays([500_000, 500_000, fault, 500_000, 500_000, 500_000]) == [
    moving(30_000),
    moving(30_000),
    :sensor_fault,
    moving(30_000),
    moving(30_000),
    steady(30_000),
  ]
}

test "wrong settings are refused at the start, saying why" {
  _ = Indicator.new(Settings { ..usual, window: 1 }) catch e {
    expect "{e}" == "the window must be from 2 to 1,000 counts"
    return
  }

  panic("a window of 1 was accepted")
}
