fn Weighbridge.tickets(edit self, lorry: Lorry) -> List<Text> {
  @cross(lorry).1.map(ticket => "{ticket}")
}

const too_heavy = Lorry { axles_kg: [25_000, 25_000, 25_000, 25_000, 25_000, 25_000] }

test "the three lorries get their tickets, and one of 150 tonnes is an overload" {
  var bridge = Weighbridge.new(settings)
  expect lorries.map(((_, lorry)) => bridge.tickets(lorry)) == [
    ["Ticket 1: gross 3420 kg, tare 0 kg, net 3420 kg"],
    ["Ticket 2: gross 31980 kg, tare 0 kg, net 31980 kg"],
    ["Ticket 3: gross 43700 kg, tare 0 kg, net 43700 kg"],
  ]
  expect bridge.tickets(too_heavy) == ["Ticket 4: Overload"]
}

test "a lorry that crosses is weighed to within a kilogram" {
  var bridge = Weighbridge.new(Settings {
    ..settings,
    division_kg: 2,
    capacity_kg: 20_000,
    test_count: 393_216,
    test_load_kg: 20_000,
  })

  expect bridge.tickets(Lorry { axles_kg: [6_000, 11_500] })
    == ["Ticket 1: gross 17500 kg, tare 0 kg, net 17500 kg"]
}

test "a capacity as high as the sensor's saturation hides an overload, as the README warns" {
  var bridge = Weighbridge.new(Settings { ..settings, capacity_kg: 100_000 })
  expect bridge.tickets(too_heavy) == ["Ticket 1: gross 100000 kg, tare 0 kg, net 100000 kg"]
}

// Returns the tickets that those bits issue.
fn Weighbridge.tickets_from(edit self, bits: [u8]) -> List<Text> {
  @filter.push(bits).filter_map(count => @indicator.push(count).1).map(ticket => "{ticket}")
}

test "a sensor that drops out on an empty deck leaves the tare for the lorry" {
  second = simulator.bits_per_second / 8
  var bridge = Weighbridge.new(settings)
  bridge.indicator.set_tare(12_500)
  before = bridge.sensor.sample(grams: 0, byte_count: 3 * second)
  after = bridge.sensor.sample(grams: 0, byte_count: 3 * second)
  expect bridge.tickets_from(before + List.filled(second / 2, u8(0)) + after)
    == ["Ticket 1: Sensor fault"]
  expect bridge.tickets(Lorry { axles_kg: [6_850, 6_920, 9_140, 9_075] })
    == ["Ticket 2: gross 31980 kg, tare 12500 kg, net 19480 kg"]
}

test "a load on the edge of starting a visit gets one ticket, however the noise takes it" {
  var bridge = Weighbridge.new(settings)
  expect bridge.tickets(Lorry { axles_kg: [390] })
    == ["Ticket 1: gross 400 kg, tare 0 kg, net 400 kg"]
}
