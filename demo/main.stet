// Drives three lorries over the simulated weighbridge, and draws what the filter reads.

import decimator { Decimator }
import decimator/simulator { Lorry, Sensor }

const ratio = 50_000
const readings_per_second = simulator.bits_per_second / ratio

// A load counts as steady when a second's readings are all this close together.
const steady_grams = 2_000

const chart_rows = 8
const readings_per_column = 6

fn main() {
  var sensor = Sensor.new(seed: 1)
  var filter = Decimator.new(stages: 4, ratio: ratio)

  for (name, lorry) in [
    ("Box van", Lorry { axles_kg: [1_480, 1_935] }),
    ("Gravel tipper", Lorry { axles_kg: [6_850, 6_920, 9_140, 9_075] }),
    ("Timber lorry", Lorry { axles_kg: [6_400, 5_210, 10_330, 7_260, 7_305, 7_190] }),
  ] {
    var readings = List<Int>()
    sensor.cross(lorry, chunk => {
      for weight in filter.push(chunk) { readings.push(simulator.to_grams(weight)) }
    })

    Console.print(ticket(name, lorry, readings))
    Console.print(chart(readings))
  }
}

fn ticket(name: Str, lorry: Lorry, readings: [Int]) -> Text {
  grams = heaviest_steady_load(readings) else return "{name}: the load never settled"
  "{name}: weighed {kilograms(grams)} kg, really {kilograms(lorry.grams())} kg"
}

// Returns the mean of the heaviest second in which the readings were steady.
fn heaviest_steady_load(readings: [Int]) -> Int? {
  var loads = List<Int>()
  for end in readings_per_second..=readings.size {
    second = readings[end - readings_per_second..end].sorted()
    if second[second.size - 1] - second[0] <= steady_grams {
      loads.push(second.sum() / second.size)
    }
  }

  loads.max()
}

fn kilograms(grams: Int) -> Text { (F64(grams) / 1000.0).to_fixed(1) }

// Draws the readings against time, scaled to the heaviest.
fn chart(readings: [Int]) -> Text {
  blocks = " ▁▂▃▄▅▆▇█".char_list()
  peak = max(readings.max() else 0, 1)
  var text = ""
  for row in reverse 0..chart_rows {
    var line = "  │"
    for at in 0..readings.size by readings_per_column {
      eighths = (readings[at] * 8 * chart_rows + peak / 2) / peak - 8 * row
      line.push_char(blocks[eighths.clamp(0, 8)])
    }

    text.add("{line.trim_end()}\n")
  }

  axis = "─".repeat(readings.size.ceil_div(readings_per_column))
  text + "  └{axis} {readings.size / readings_per_second} s\n"
}
