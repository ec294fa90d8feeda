import math { tau }
import ./decimator { Decimator }

type Load = Int where -20_000_000 <= it <= 100_000_000

// Returns the first three readings, in grams, of a filter that has four stages.
fn readings(edit sensor: Sensor, grams: Int, ratio: Int) -> List<Int> {
  var filter = Decimator.new(4, ratio)
  filter.push(sensor.sample(grams, ratio)).map(weight => to_grams(weight))
}

test "without noise, any load reads true to within a count" (grams: Load) {
  var sensor = Sensor.new(1, noise_grams: 0)
  found = readings(edit sensor, grams, 2048)
  expect found.size == 3
  for reading in found { expect (reading - grams).abs() <= 153 }
}

// The other tests read the sensor through to_grams, which shares its scale.
test "the density of ones is 1/4 for an empty deck, 3/4 at 80 tonnes, and from 1/8 to 7/8" {
  (grams, eighths) = each((0, 2), (80_000_000, 6), (-50_000_000, 1), (200_000_000, 7))
  var sensor = Sensor.new(1, noise_grams: 0)
  ones = sensor.sample(grams, 1000).sum(byte => byte.count_ones())
  expect (ones - 1000 * eighths).abs() <= 2
}

test "20 kg of noise leaves less than 1 kg at 20 readings a second" {
  var sensor = Sensor.new(each(1, 2))
  for reading in readings(edit sensor, 38_500_000, 50_000) {
    expect (reading - 38_500_000).abs() < 1000
  }
}

test "the sensor saturates under an impossible load, and recovers" {
  (grams, limit) = each((Int.min_value(), -20_000_000), (Int.max_value(), 100_000_000))
  var sensor = Sensor.new(1, noise_grams: 0)
  for reading in readings(edit sensor, grams, 2048) { expect (reading - limit).abs() <= 153 }
  for reading in readings(edit sensor, 0, 2048) { expect reading.abs() <= 153 }
}

test "the modulator stays stable under the most violent loads" (seed: Int, period: u8) {
  var sensor = Sensor.new(seed, noise_grams: 1_000_000)
  for turn in 0..100 {
    _ = sensor.sample(if turn % 2 == 0 { min_grams } else { max_grams }, 1 + period % 16)
    expect sensor.second_sum.abs() < 1000 * grams_per_scale
  }
}

// Swings the load from one end of the sensor's range to the other, a tenth more slowly each time.
fn shake(edit sensor: Sensor, slowest_bytes: Int) {
  var bytes = 1.0, is_high = false
  while bytes.to_int() is some(byte_count) and 1 <= byte_count < slowest_bytes {
    _ = sensor.sample(if is_high { max_grams } else { min_grams }, byte_count)
    (bytes, is_high) = (1.1 * bytes, not is_high)
  }
}

test "a load reads true as soon as the deck stops shaking" {
  var sensor = Sensor.new(1)
  shake(edit sensor, 3000)
  for reading in readings(edit sensor, 38_500_000, 50_000) {
    expect (reading - 38_500_000).abs() < 1000
  }
}

test "a seed repeats its stream, however it's asked for" {
  var whole = Sensor.new(5), pieces = Sensor.new(5), other = Sensor.new(6)
  stream = whole.sample(1000, 500)
  expect stream == pieces.sample(1000, 123) + pieces.sample(1000, 377)
  expect stream != other.sample(1000, 500)
}

test "the deck is empty, then bears the whole lorry, then is empty again" {
  lorry = Lorry { axles_kg: [6_000, 11_500] }
  expect lorry.grams() == 17_500_000
  expect lorry.crossing_time() == 18.2s
  expect lorry.load_at(2s) == 0
  expect (lorry.load_at(11s) - 17_500_000).abs() < 10
  expect lorry.load_at(18.2s).abs() < 1000
}

test "a lorry bounces as it comes to rest" {
  lorry = Lorry { axles_kg: [10_000] }
  expect lorry.load_at(2.42s) < 9_500_000
  expect lorry.load_at(2.69s) > 10_400_000
}

// Without the correction, one stage would lose 1.6% of this sway, and six would lose 9.4%.
test "a sway at a tenth of the reading rate keeps its size to within 1%" {
  stages = each(1..=6)
  var sensor = Sensor.new(1, noise_grams: 0), filter = Decimator.new(stages, 1600)
  var found = List<F64>()
  for at in 0..200 * (stages + 11) {
    sway = (30_000_000.0 * (tau * F64(at) / 2000.0).sin()).to_int() else panic("a sine is finite")
    for weight in filter.push(sensor.sample(40_000_000 + sway, 1)) {
      found.push(F64(to_grams(weight) - 40_000_000))
    }
  }

  // These ten readings cover one period, and a sine's mean square is half its amplitude's square.
  expect found.size == 10
  amplitude = (2.0 * found.sum(grams => grams * grams) / 10.0).sqrt()
  expect 29_700_000.0 < amplitude < 30_300_000.0
}
