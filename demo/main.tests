test "a lorry that crosses is weighed to within a kilogram" {
  var sensor = Sensor.new(seed: 1), filter = Decimator.new(4, ratio), readings = List<Int>()
  sensor.cross(Lorry { axles_kg: [6_000, 11_500] }, chunk => {
    for weight in filter.push(chunk) { readings.push(simulator.to_grams(weight)) }
  })

  grams = heaviest_steady_load(readings) else panic("the load never settled")
  expect (grams - 17_500_000).abs() < 1000
}

test "a load that keeps moving gets no weight on its ticket" {
  readings = List.filled_by(100, at => at * 1000)
  expect ticket("Van", Lorry { axles_kg: [1] }, readings) == "Van: the load never settled"
}
