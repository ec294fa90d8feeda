import ./weighing/usual { usual }

// ---- Counts ----

const empty: List<Int> = [200_000; 3]

// This weighs 43,700 kg.
const lorry: List<Int> = [637_000; 3]

// This weighs 17,500 kg.
const van: List<Int> = [375_000; 3]

// Returns every count after the first, up or down to the last.
fn creep(first: Int, last: Int) -> List<Int> {
  List.filled_by((last - first).abs(), at => first + (at + 1) * (last - first).sign())
}

// Returns a window of one count, and then a window of the other.
fn waver(high: Int, low: Int) -> List<Int> { [high; 3][..] + [low; 3] }

// ---- Indicators to start from ----

fn tared() -> Indicator {
  var indicator = Indicator.new(usual)
  indicator.set_tare(12_500)
  indicator
}

fn tracking() -> Indicator {
  var indicator = Indicator.new(usual)
  indicator.set_zero_tracking(true)
  indicator
}

// Tracking has followed 1,200 kg of mud, which has then been swept off.
fn swept() -> Indicator {
  var indicator = tracking()
  _ = indicator.displays(creep(200_000, 212_000) + [212_000; 9] + empty)
  indicator
}

// ---- Giving counts ----

// Returns what those counts display, and checks that they issue no ticket.
fn Indicator.displays(edit self, counts: [Int]) -> List<Display> {
  counts.map(count => {
    (display, ticket) = @push(count)
    expect ticket is none
    display
  })
}

// Returns the gross that each of those counts displays, and checks that they issue no ticket.
fn Indicator.grosses(edit self, counts: [Int]) -> List<Int> {
  @displays(counts).map(display => {
    :weights(shown) = display else panic("no weight was displayed")
    shown.gross_kg
  })
}

// Returns the ticket that the last of those counts issues, and checks that no other issues one.
fn Indicator.ticket_after(edit self, runs: [List<Int>]) -> Ticket? {
  counts = runs.flat_map(run => run)
  _ = @displays(counts[..counts.size - 1])
  @push(counts[counts.size - 1]).1
}

// Returns each ticket that those counts issue, as it's printed.
fn Indicator.printed(edit self, runs: [List<Int>]) -> List<Text> {
  runs.flat_map(run => run).filter_map(count => @push(count).1).map(ticket => "{ticket}")
}

// Shows whether tracking has moved the zero. This load weighs 43,700 kg if the zero is at 200,090,
// and 43,720 kg if it's still at 200,000.
fn Indicator.weigh_borderline_load(edit self) -> Ticket? {
  @ticket_after([[637_140; 3], [200_090; 3]])
}

// ---- What to expect ----

fn moving(kg: Int) -> Display {
  :weights(Weights { gross_kg: kg, net_kg: kg, is_steady: false })
}

fn steady(kg: Int) -> Display {
  :weights(Weights { gross_kg: kg, net_kg: kg, is_steady: true })
}

fn weighed(
  number: Int,
  gross_kg: Int,
  tare_kg: Int,
  net_kg: Int,
  empty_deck_kg: Int = 0,
) -> Ticket {
  Ticket { number, outcome: :weighed(Weighing { gross_kg, tare_kg, net_kg, empty_deck_kg }) }
}

// ---- Settings and the display ----

test "wrong settings are refused at the start, saying why" {
  _ = Indicator.new(Settings { ..usual, window: 1 }) catch e {
    expect "{e}" == "the window must be from 2 to 1,000 counts"
    return
  }

  panic("a window of 1 was accepted")
}

test "a first count is rounded, or is out of range, and isn't steady" {
  (count, display) = each(
    (200_099, moving(0)),
    (200_100, moving(20)),
    (199_900, moving(-20)),
    (801_899, moving(60_180)),
    (195_901, moving(-400)),
    (801_900, Display.overload),
    (195_900, Display.underload),
    (0, Display.sensor_fault),
    (1_048_575, Display.sensor_fault),
  )
  var indicator = Indicator.new(usual)
  expect indicator.displays([count]) == [display]
}

test "a steady reading shows the window's mean, and any other the latest count" {
  var indicator = Indicator.new(usual)
  expect indicator.displays([500_000, 500_000, 500_200, 499_999])
    == [moving(30_000), moving(30_000), steady(30_000), moving(30_000)]
}

test "nothing is steady until a fault has left the window" {
  fault = each(0, 1_048_575, -1, 1_048_576, Int.min_value(), Int.max_value())
  var indicator = Indicator.new(usual)
  expect indicator.displays([500_000, 500_000, fault, 500_000, 500_000, 500_000]) == [
    moving(30_000),
    moving(30_000),
    :sensor_fault,
    moving(30_000),
    moving(30_000),
    steady(30_000),
  ]
}

// ---- The zero key ----

test "the zero key needs a steady level within 2% of the calibration's empty count" {
  var indicator = Indicator.new(usual)
  expect indicator.set_zero() fails :not_steady
  _ = indicator.displays([203_000; 2])
  expect indicator.set_zero() fails :not_steady
  expect indicator.displays([203_000]) == [steady(300)]
  indicator.set_zero()
  expect indicator.displays([203_000]) == [steady(0)]

  for count in [206_000, 209_000, 212_000] {
    _ = indicator.displays([count; 3])
    indicator.set_zero()
  }

  _ = indicator.displays([212_001; 3])
  expect indicator.set_zero() fails :out_of_range
  expect indicator.displays([215_000; 3]).last() == steady(300)
}

test "the zero key can take a steady underload, down to 2% below the empty count" {
  var indicator = Indicator.new(usual)
  _ = indicator.displays([187_999; 3])
  expect indicator.set_zero() fails :out_of_range
  expect indicator.displays([188_000; 3]).last() == :underload
  indicator.set_zero()
  expect indicator.displays([188_000]) == [steady(0)]
}

test "the zero key is refused after a sensor fault" {
  var indicator = Indicator.new(usual)
  _ = indicator.displays([203_000; 3])
  _ = indicator.displays([0])
  expect indicator.set_zero() fails :not_steady
}

test "a refused zero says why" {
  (times, reason) = each(
    (0, "can't zero until the reading is steady"),
    (3, "can't zero more than 2% of the capacity away from the calibrated empty deck"),
  )
  var indicator = Indicator.new(usual)
  _ = indicator.displays(List.filled(times, 212_001))
  indicator.set_zero() catch e {
    expect "{e}" == reason
    return
  }

  panic("the zero was accepted")
}

test "zeroing during a visit can end it, and the ticket has the gross that was displayed" {
  var indicator = Indicator.new(usual)
  expect indicator.displays([210_000; 3]).last() == steady(1_000)
  indicator.set_tare(1_200)
  _ = indicator.displays([210_000])
  indicator.set_zero()
  expect indicator.ticket_after([[210_000]]) == weighed(1, 1_000, 1_200, -200)
}

// ---- A visit's start and end ----

test "a visit starts at 20 divisions, and a fault before that isn't part of it" {
  var indicator = Indicator.new(usual)
  expect indicator.ticket_after([[0], [203_899; 3], empty, [0]]) is none
  expect indicator.ticket_after([[203_900; 3], [203_000], [203_699; 3]]) == weighed(1, 400, 0, 400)
}

test "a visit ends at a steady 18 divisions, and not at 19" {
  var indicator = Indicator.new(usual)
  expect indicator.displays(lorry + [203_700; 3]).last() == steady(380)

  // The window's mean is 203,699 from the second of these.
  expect indicator.ticket_after([[203_699, 203_699]]) == weighed(1, 43_700, 0, 43_700)
  expect indicator.displays([203_699]) == [steady(360)]
}

test "a steady underload ends a visit" {
  var indicator = Indicator.new(usual)
  expect indicator.ticket_after([[300_000; 3], [100_000; 3]]) == weighed(1, 10_000, 0, 10_000)
}

test "a steady 19 divisions is one of the visit's steady readings, for its gross and its tare" {
  var indicator = Indicator.new(usual)
  indicator.set_tare(100)
  expect indicator.ticket_after([[204_000], [203_750; 3], empty]) == weighed(1, 380, 100, 280)
  expect indicator.displays([200_000]) == [steady(0)]
}

test "a load that wavers around 20 divisions gets one ticket" {
  var indicator = Indicator.new(usual)
  wavering = List.filled(4, waver(203_900, 203_899))
  expect indicator.ticket_after(wavering + [empty]) == weighed(1, 400, 0, 400)
}

test "rain that wavers as it creeps past 20 divisions, and then dries, gets one ticket" {
  var indicator = Indicator.new(usual)
  levels = creep(203_800, 204_000) + creep(204_000, 203_800)
  wavering = levels.flat_map(count => waver(count + 20, count - 20))
  expect indicator.ticket_after([wavering, empty]) == weighed(1, 400, 0, 400, empty_deck_kg: 380)
}

test "lorries with no steady empty deck between them share a ticket, for the heavier" {
  var indicator = Indicator.new(usual)
  expect indicator.ticket_after([[600_000; 3], [200_000, 200_000], [300_000; 3], empty])
    == weighed(1, 40_000, 0, 40_000)
}

// ---- Tickets ----

test "a visit that was unsettled, overloaded or faulty gets a ticket with no weight" {
  var indicator = Indicator.new(usual)
  expect indicator.ticket_after([[264_000; 3], [637_040], empty])
    == Ticket { number: 1, outcome: :unsettled }
  expect indicator.ticket_after([[264_000; 3], [900_000; 3], empty])
    == Ticket { number: 2, outcome: :overload }
  expect indicator.ticket_after([[637_040; 3], [1_048_575], empty])
    == Ticket { number: 3, outcome: :sensor_fault }
  expect indicator.ticket_after([[600_000; 3], [640_000], empty]) == weighed(4, 40_000, 0, 40_000)
  expect indicator.ticket_after([[600_000; 3], [640_100], empty])
    == Ticket { number: 5, outcome: :unsettled }
}

test "a load that keeps moving gets no weight on its ticket" {
  // A division is 131 counts, and each window of the load spans 133.
  settings = Settings { ..usual, empty_count: 262_144, test_count: 524_288, window: 20 }
  var indicator = Indicator.new(settings)
  rising = List.filled_by(100, at => 300_000 + 7 * at)
  expect indicator.ticket_after([rising, [262_144; 20]])
    == Ticket { number: 1, outcome: :unsettled }
}

test "a fault outranks an overload, and only a steady overload outranks being unsettled" {
  var indicator = Indicator.new(usual)
  expect indicator.ticket_after([[900_000; 3], [0], empty])?.outcome == :sensor_fault
  expect indicator.ticket_after([[810_000; 3], [1_000_000], empty])?.outcome == :overload
  expect indicator.ticket_after([[900_000], empty])?.outcome == :unsettled
  expect indicator.ticket_after([[810_000], [790_000; 3], empty]) == weighed(4, 59_000, 0, 59_000)
}

test "a ticket can be printed" {
  expect "{weighed(1, 43_700, 12_500, 31_200)}"
    == "Ticket 1: gross 43700 kg, tare 12500 kg, net 31200 kg"
  (outcome, text) =
    each((Outcome.sensor_fault, "Sensor fault"), (:overload, "Overload"), (:unsettled, "Unsettled"))
  ticket = Ticket { number: 2, outcome }
  expect "{ticket}" == "Ticket 2: {text}"
}

// ---- The tare ----

test "a tare is whole divisions up to the capacity, and a refused one changes nothing" {
  var indicator = Indicator.new(usual)
  indicator.set_tare(60_000)
  expect indicator.set_tare(12_510) fails :not_whole_divisions
  expect indicator.set_tare(each(-20, 60_020, Int.min_value())) fails :out_of_range
  expect indicator.displays([300_000])
    == [:weights(Weights { gross_kg: 10_000, net_kg: -50_000, is_steady: false })]

  indicator.set_tare(0)
  expect indicator.displays([300_000]) == [moving(10_000)]
}

test "a refused tare says why, and gives its range first if it breaks both rules" {
  (kg, reason) = each(
    (12_510, "the tare must be a whole number of divisions"),
    (60_010, "the tare must be from 0 to the capacity"),
  )
  var indicator = Indicator.new(usual)
  indicator.set_tare(kg) catch e {
    expect "{e}" == reason
    return
  }

  panic("the tare was accepted")
}

test "two lorries get a ticket each, and the first one's clears the tare" {
  var indicator = Indicator.new(usual)
  indicator.set_tare(12_500)
  expect indicator.displays(empty).last()
    == :weights(Weights { gross_kg: 0, net_kg: -12_500, is_steady: true })

  first = [[264_000; 3], [650_000], [637_040; 3], [203_000, 300_000], empty]
  expect indicator.ticket_after(first) == weighed(1, 43_700, 12_500, 31_200)
  expect indicator.ticket_after([[234_150; 3], empty]) == weighed(2, 3_420, 0, 3_420)
}

test "a ticket has the heaviest steady gross, and the tare of the last steady reading" {
  var indicator = tared()
  _ = indicator.displays(lorry)
  indicator.set_tare(8_000)
  expect indicator.ticket_after([van, empty]) == weighed(1, 43_700, 8_000, 35_700)
  expect indicator.ticket_after([lorry, empty]) == weighed(2, 43_700, 0, 43_700)
}

test "a tare that's entered before the lorry's last steady reading is its own" {
  var indicator = tared()
  _ = indicator.displays(lorry)
  indicator.set_tare(8_000)
  expect indicator.ticket_after([[637_000], empty]) == weighed(1, 43_700, 8_000, 35_700)
  expect indicator.ticket_after([van, empty]) == weighed(2, 17_500, 0, 17_500)
}

test "a tare that's entered while the empty deck is still ringing is the next lorry's" {
  var indicator = tared()
  _ = indicator.displays(lorry + [200_000])
  indicator.set_tare(8_000)
  expect indicator.displays([200_000])
    == [:weights(Weights { gross_kg: 0, net_kg: -8_000, is_steady: false })]
  expect indicator.ticket_after([[200_000]]) == weighed(1, 43_700, 12_500, 31_200)
  expect indicator.ticket_after([van, empty]) == weighed(2, 17_500, 8_000, 9_500)
  expect indicator.ticket_after([lorry, empty]) == weighed(3, 43_700, 0, 43_700)
}

test "a tare that's entered after that reading stays in force, even if it's the same amount" {
  var indicator = tared()
  _ = indicator.displays(lorry)
  indicator.set_tare(12_500)
  expect indicator.ticket_after([empty]) == weighed(1, 43_700, 12_500, 31_200)
  expect indicator.ticket_after([van, empty]) == weighed(2, 17_500, 12_500, 5_000)
}

test "a tare that's refused after that reading doesn't keep the old one in force" {
  var indicator = tared()
  _ = indicator.displays(lorry)
  expect indicator.set_tare(8_010) fails :not_whole_divisions
  expect indicator.ticket_after([empty]) == weighed(1, 43_700, 12_500, 31_200)
  expect indicator.ticket_after([van, empty]) == weighed(2, 17_500, 0, 17_500)
}

test "a ticket with no weight clears a tare that a load stood under, from the next count on" {
  var indicator = Indicator.new(usual)
  indicator.set_tare(1_000)
  _ = indicator.displays([300_000; 3])
  _ = indicator.displays([400_000, 200_000, 200_000])
  (display, ticket) = indicator.push(200_000)
  expect display == :weights(Weights { gross_kg: 0, net_kg: -1_000, is_steady: true })
  expect ticket == Ticket { number: 1, outcome: :unsettled }
  expect indicator.displays([200_000]) == [steady(0)]
}

test "a fault under a lorry that stood steady uses up its tare" {
  var indicator = tared()
  expect indicator.ticket_after([lorry, [0], empty]) == Ticket { number: 1, outcome: :sensor_fault }
  expect indicator.ticket_after([lorry, empty]) == weighed(2, 43_700, 0, 43_700)
}

test "a steady overload uses up the tare" {
  var indicator = tared()
  expect indicator.printed([[900_000; 3], empty, lorry, empty])
    == ["Ticket 1: Overload", "Ticket 2: gross 43700 kg, tare 0 kg, net 43700 kg"]
}

test "an overload that's never steady leaves the tare for the lorry" {
  var indicator = tared()
  expect indicator.printed([[900_000], empty, lorry, empty])
    == ["Ticket 1: Unsettled", "Ticket 2: gross 43700 kg, tare 12500 kg, net 31200 kg"]
}

test "a glitch on an empty deck gets a ticket, but leaves the tare for the lorry" {
  glitches: List<(List<Int>, Outcome)> = [
    ([211_000, 0, 211_000], :sensor_fault),
    ([211_000], :unsettled),
  ]
  (glitch, outcome) = each(glitches)
  var indicator = tared()
  expect indicator.ticket_after([empty, glitch, empty]) == Ticket { number: 1, outcome }
  expect indicator.ticket_after([lorry, empty]) == weighed(2, 43_700, 12_500, 31_200)
}

test "an empty deck that shows 19 divisions is taken for the last lorry, as the README warns" {
  var indicator = tared()
  _ = indicator.displays(lorry + [203_800; 3])
  indicator.set_tare(8_000)
  expect indicator.ticket_after([[203_800], empty]) == weighed(1, 43_700, 8_000, 35_700)
}

// ---- What the empty deck read ----

test "a ticket says what the empty deck read, even if that was an underload" {
  var indicator = swept()
  expect indicator.printed([lorry, empty])
    == ["Ticket 1: gross 42500 kg, tare 0 kg, net 42500 kg, empty deck read -1200 kg"]
}

test "the empty deck's reading is the rounded gross from before the visit" {
  var indicator = Indicator.new(usual)
  expect indicator.printed([[200_100; 3], [637_100; 3], empty, lorry, empty]) == [
    "Ticket 1: gross 43720 kg, tare 0 kg, net 43720 kg, empty deck read 20 kg",
    "Ticket 2: gross 43700 kg, tare 0 kg, net 43700 kg",
  ]

  indicator = Indicator.new(usual)
  expect indicator.printed([[200_099; 3], lorry, [203_000; 3]])
    == ["Ticket 1: gross 43700 kg, tare 0 kg, net 43700 kg"]
}

test "the reading that ends one visit is the next one's empty deck" {
  var indicator = Indicator.new(usual)
  expect indicator.printed([lorry, [203_000; 3], lorry, empty]) == [
    "Ticket 1: gross 43700 kg, tare 0 kg, net 43700 kg",
    "Ticket 2: gross 43700 kg, tare 0 kg, net 43700 kg, empty deck read 300 kg",
  ]
}

test "a ticket doesn't mention an empty deck that was then zeroed" {
  var indicator = swept()
  indicator.set_zero()
  expect indicator.printed([lorry, empty]) == ["Ticket 1: gross 43700 kg, tare 0 kg, net 43700 kg"]
}

test "a ticket mentions an empty deck that moved after it was zeroed" {
  var indicator = Indicator.new(usual)
  _ = indicator.displays([199_000; 3])
  indicator.set_zero()
  expect indicator.printed([[198_000; 3], [636_000; 3], [199_000; 3]])
    == ["Ticket 1: gross 43700 kg, tare 0 kg, net 43700 kg, empty deck read -100 kg"]
}

test "zeroing under a car shows on the next lorry's ticket" {
  var indicator = Indicator.new(usual)
  _ = indicator.displays([211_000; 3])
  indicator.set_zero()
  expect indicator.printed([[211_000; 3], empty, lorry, empty]) == [
    "Ticket 1: gross 1100 kg, tare 0 kg, net 1100 kg",
    "Ticket 2: gross 42600 kg, tare 0 kg, net 42600 kg, empty deck read -1100 kg",
  ]
}

test "zeroing during a visit doesn't change what its empty deck read" {
  var indicator = Indicator.new(usual)
  _ = indicator.displays([199_000; 3])
  _ = indicator.displays([211_000; 3])
  indicator.set_zero()
  expect indicator.printed([[211_000]])
    == ["Ticket 1: gross 1100 kg, tare 0 kg, net 1100 kg, empty deck read -100 kg"]
}

test "a fault, a moving reading and a refused zero don't change what the empty deck read" {
  var indicator = Indicator.new(usual)
  _ = indicator.displays([187_000; 3])
  expect indicator.set_zero() fails :out_of_range
  expect indicator.printed([[0, 200_000], lorry, empty])
    == ["Ticket 1: gross 43700 kg, tare 0 kg, net 43700 kg, empty deck read -1300 kg"]
}

// ---- Tracking's run ----

test "tracking is off in a new indicator" {
  var indicator = Indicator.new(usual)
  _ = indicator.displays([200_090; 5])
  expect indicator.weigh_borderline_load() == weighed(1, 43_720, 0, 43_720)
}

test "tracking moves the zero after a window of steady readings with a gross of 0" {
  (times, kg) = each((5, 43_700), (4, 43_720))
  var indicator = tracking()
  _ = indicator.displays(List.filled(times, 200_090))
  expect indicator.weigh_borderline_load() == weighed(1, kg, 0, kg)
}

test "tracking moves the zero to the level, and not to the latest count" {
  var indicator = tracking()
  _ = indicator.displays([200_000, 200_000, 200_000, 200_000, 200_180])
  expect indicator.zero == 200_060
}

test "tracking's run starts afresh once it has moved the zero" {
  (times, kg) = each((3, 43_700), (2, 43_720))
  var indicator = tracking()
  _ = indicator.displays([200_090; 5])
  expect indicator.ticket_after([List.filled(times, 200_180), [637_240; 3], [200_180; 3]])
    == weighed(1, kg, 0, kg)
}

test "tracking follows less than half a division, up or down" {
  (first, second) = each((200_099, 200_198), (199_901, 199_802))
  var indicator = tracking()
  expect indicator.grosses([first; 5]) == [0; 5]
  expect indicator.grosses([second; 9]) == [0; 9]
}

test "tracking never follows half a division" {
  (count, kg) = each((200_100, 20), (199_900, -20))
  var indicator = tracking()
  expect indicator.grosses([count; 30]) == [kg; 30]
}

test "a sensor fault breaks tracking's run" {
  var indicator = tracking()
  _ = indicator.displays([200_090, 200_090, 200_090, 200_090, 0])
  _ = indicator.displays([200_090; 4])
  expect indicator.weigh_borderline_load() == weighed(1, 43_720, 0, 43_720)
}

test "turning tracking off breaks its run" {
  var indicator = tracking()
  _ = indicator.displays([200_090; 4])
  indicator.set_zero_tracking(false)
  indicator.set_zero_tracking(true)
  _ = indicator.displays([200_090; 2])
  expect indicator.weigh_borderline_load() == weighed(1, 43_720, 0, 43_720)
}

test "turning tracking off leaves the zero where it is" {
  var indicator = tracking()
  _ = indicator.displays([200_090; 5])
  indicator.set_zero_tracking(false)
  expect indicator.grosses([200_180; 9]) == [0; 9]
  expect indicator.displays([200_190; 9]).last() == steady(20)
}

test "turning tracking on again doesn't break its run" {
  var indicator = tracking()
  _ = indicator.displays([200_090; 4])
  indicator.set_zero_tracking(true)
  _ = indicator.displays([200_090])
  expect indicator.weigh_borderline_load() == weighed(1, 43_700, 0, 43_700)
}

test "the zero key and a tare don't break tracking's run" {
  var indicator = tracking()
  _ = indicator.displays([200_060; 4])
  indicator.set_zero()
  indicator.set_tare(12_500)
  _ = indicator.displays([200_150])
  expect indicator.zero == 200_090
}

test "the reading that ends a visit counts towards tracking's run" {
  var indicator = tracking()
  expect indicator.weigh_borderline_load() == weighed(1, 43_720, 0, 43_720)
  _ = indicator.displays([200_090; 2])
  expect indicator.weigh_borderline_load() == weighed(2, 43_700, 0, 43_700)
}

test "tracking carries on from where the zero key left the zero" {
  var indicator = tracking()
  expect indicator.grosses([203_000; 3]) == [300; 3]
  indicator.set_zero()
  expect indicator.ticket_after([[203_090; 5], [640_140; 3], [203_090; 3]])
    == weighed(1, 43_700, 0, 43_700)
}

test "tracking works with a tare in force, and leaves it alone" {
  var indicator = tracking()
  indicator.set_tare(12_500)
  _ = indicator.displays([200_090; 5])
  expect indicator.weigh_borderline_load() == weighed(1, 43_700, 12_500, 31_200)
}

test "tracking doesn't follow a net of 0" {
  var indicator = tracking()
  indicator.set_tare(12_500)
  expect indicator.displays([325_090; 9]).all(each => each is :weights(shown) and shown.net_kg == 0)
  expect indicator.ticket_after([[637_140; 3], empty]) == weighed(1, 43_720, 12_500, 31_220)
}

// ---- Tracking rain and mud ----

test "tracking keeps rain off the display and the ticket" {
  var indicator = tracking()
  expect indicator.grosses(creep(200_000, 204_320)).all(kg => kg == 0)
  expect indicator.ticket_after([[641_270; 3], [204_320; 3]]) == weighed(1, 43_700, 0, 43_700)
}

test "without tracking, that rain stops the tickets" {
  var indicator = Indicator.new(usual)
  _ = indicator.displays(creep(200_000, 204_320))
  expect indicator.grosses([641_270; 3]) == [44_120; 3]
  expect indicator.grosses([204_320; 3]) == [440; 3]
}

test "tracking hides no more than 2% of the capacity, up or down" {
  (last, kg) = each((215_000, 300), (185_000, -300))
  var indicator = tracking()
  expect indicator.displays(creep(200_000, last)).last() == steady(kg)
}

test "tracking and the zero key share the 2%, and a run that ends past it moves nothing" {
  var indicator = tracking()
  _ = indicator.displays([211_950; 3])
  indicator.set_zero()

  // That much on the deck had started a visit, which now ends.
  expect indicator.ticket_after([[212_001]]) == weighed(1, 1_200, 0, 1_200)
  _ = indicator.displays([212_001; 8])
  expect indicator.zero == 211_950

  // That run started afresh all the same, and the edge itself is in range.
  _ = indicator.displays([212_000; 2])
  expect indicator.zero == 211_950
  _ = indicator.displays([212_000])
  expect indicator.zero == 212_000
}

test "rain past the 2% stops the tickets at 19 divisions, and not at 18" {
  (count, tickets) = each((215_700, 0), (215_699, 2))
  var indicator = tracking()
  _ = indicator.displays(creep(200_000, 212_000) + [212_000; 9])
  wet = [count; 3]
  expect indicator.printed([wet, lorry, wet, lorry, wet]).size == tickets
}

test "a slow load is taken for rain, and tickets are light once it's suddenly gone" {
  var indicator = tracking()
  expect indicator.grosses(creep(200_000, 202_000) + [202_000; 6]).all(kg => kg == 0)
  expect indicator.grosses([200_000; 30]) == [-200; 30]
  expect indicator.ticket_after([[600_000; 3], empty])
    == weighed(1, 39_800, 0, 39_800, empty_deck_kg: -200)
}

test "tracking doesn't catch up with half a division that a lorry leaves behind" {
  var indicator = tracking()
  expect indicator.ticket_after([[600_000; 3], [200_100; 3]]) == weighed(1, 40_000, 0, 40_000)
  expect indicator.grosses([200_100; 30]) == [20; 30]
}

// ---- Restarts ----

test "a restart on a wet deck keeps the zero, and carries on with the tickets' numbers" {
  var indicator = tracking()
  expect indicator.printed([creep(200_000, 204_320), [204_320; 9], [641_320; 3], [204_320; 3]])
    == ["Ticket 1: gross 43700 kg, tare 0 kg, net 43700 kg"]
  expect indicator.zero == 204_320 and indicator.tickets_issued == 1

  indicator = Indicator.restart(usual, indicator.zero, indicator.tickets_issued)
  expect indicator.displays([204_320; 3]) == [moving(0), moving(0), steady(0)]
  expect indicator.printed([[641_320; 3], [204_320; 3]])
    == ["Ticket 2: gross 43700 kg, tare 0 kg, net 43700 kg"]
}

test "a restart loses the visit and the tare, and tracking is off" {
  var indicator = tracking()
  indicator.set_tare(12_500)
  _ = indicator.displays(lorry)
  indicator = Indicator.restart(usual, indicator.zero, indicator.tickets_issued)
  expect indicator.displays([200_090; 9]).last() == steady(0)
  expect indicator.weigh_borderline_load() == weighed(1, 43_720, 0, 43_720)
}

test "a lorry that's on the deck through a power cut gets one ticket, with no tare" {
  var indicator = tared()
  _ = indicator.displays([199_000; 3] + lorry)
  indicator = Indicator.restart(usual, indicator.zero, indicator.tickets_issued)
  expect indicator.printed([lorry, empty]) == ["Ticket 1: gross 43700 kg, tare 0 kg, net 43700 kg"]
}

test "a restart gives the zero key no fresh 2%" {
  var indicator = Indicator.restart(usual, 212_000, 7)
  expect indicator.displays([212_001; 3]).last() == steady(0)
  expect indicator.set_zero() fails :out_of_range
  expect indicator.displays([188_000; 3]).last() == :underload
  indicator.set_zero()
  expect indicator.displays([188_000]) == [steady(0)]
  expect indicator.zero == 188_000 and indicator.tickets_issued == 7
}

test "a restart takes a zero up to 2% from the empty count, and up to 10^15 tickets" {
  zero = each(188_000, 212_000)
  issued = each(0, 1_000_000_000_000_000)
  var indicator = Indicator.restart(usual, zero, issued)
  expect indicator.ticket_after([[zero + 437_000; 3], [zero; 3]])
    == weighed(issued + 1, 43_700, 0, 43_700)
}

test "a restart refuses any other zero or number, and wrong settings" {
  expect Indicator.restart(usual, each(187_999, 212_001), 0) fails RestartRefusal.zero_out_of_range
  expect Indicator.restart(
    usual,
    200_000,
    each(-1, 1_000_000_000_000_001, Int.max_value()),
  ) fails RestartRefusal.tickets_out_of_range
  expect Indicator.restart(
    Settings { ..usual, window: 1 },
    200_000,
    0,
  ) fails Refusal.window_out_of_range
}

test "a restart refuses a zero that's a sensor fault, even within the 2%" {
  low = Settings { ..usual, empty_count: 1 }
  expect Indicator.restart(low, 1, 0).zero == 1
  expect Indicator.restart(low, each(0, Int.min_value()), 0) fails RestartRefusal.zero_not_a_count

  high = Settings { ..usual, empty_count: 1_048_573, test_count: 1_048_574, test_load_kg: 1 }
  expect Indicator.restart(high, 1_048_574, 0).zero == 1_048_574
  expect Indicator.restart(high, 1_048_575, 0) fails RestartRefusal.zero_not_a_count
}

test "a refused restart says why" {
  (zero, issued, reason) = each(
    (0, 0, "the zero must be from 1 to 1,048,574"),
    (212_001, 0, "the zero must be within 2% of the capacity of the calibrated empty deck"),
    (200_000, -1, "the number of tickets issued must be from 0 to 10^15"),
  )
  _ = Indicator.restart(usual, zero, issued) catch e {
    expect "{e}" == reason
    return
  }

  panic("the restart was accepted")
}
