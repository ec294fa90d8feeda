// Drives three lorries over the simulated weighbridge, prints their tickets, and draws what the
// filter reads.

import decimator { Decimator }
import decimator/indicator { Indicator, Settings, Ticket }
import decimator/simulator { Lorry, Sensor }

const ratio = 50_000
const readings_per_second = simulator.bits_per_second / ratio

const settings = Settings {
  division_kg: 20,
  capacity_kg: 60_000,
  empty_count: 262_144,
  test_count: 524_288,
  test_load_kg: 40_000,
  window: readings_per_second,
}

const chart_rows = 8
const readings_per_column = 6

const lorries: List<(Text, Lorry)> = [
  ("Box van", Lorry { axles_kg: [1_480, 1_935] }),
  ("Gravel tipper", Lorry { axles_kg: [6_850, 6_920, 9_140, 9_075] }),
  ("Timber lorry", Lorry { axles_kg: [6_400, 5_210, 10_330, 7_260, 7_305, 7_190] }),
]

type Weighbridge { sensor: Sensor, filter: Decimator, indicator: Indicator }

fn main() {
  var bridge = Weighbridge.new(settings)
  for (name, lorry) in lorries {
    (readings, tickets) = bridge.cross(lorry)
    Console.print("{name}, really {lorry.grams() / 1000} kg")
    for ticket in tickets { Console.print("{ticket}") }
    Console.print(chart(readings))
  }
}

fn Weighbridge.new(chosen: Settings) -> Weighbridge {
  Weighbridge {
    sensor: Sensor.new(seed: 1),
    filter: Decimator.new(stages: 4, ratio: ratio),
    indicator: Indicator.new(chosen),
  }
}

// Drives a lorry across, and returns the filter's readings in grams, and the indicator's tickets.
fn Weighbridge.cross(edit self, lorry: Lorry) -> (List<Int>, List<Ticket>) {
  var readings = List<Int>(), tickets = List<Ticket>()
  @sensor.cross(lorry, chunk => {
    for count in @filter.push(chunk) {
      readings.push(simulator.to_grams(count))
      if @indicator.push(count) is (_, some(ticket)) { tickets.push(ticket) }
    }
  })

  (readings, tickets)
}

// Draws the readings against time, scaled to the heaviest.
fn chart(readings: [Int]) -> Text {
  blocks = " ▁▂▃▄▅▆▇█".char_list()
  peak = max(readings.max() else 0, 1)
  var text = ""
  for row in reverse 0..chart_rows {
    var line = "  │"
    for at in 0..readings.size by readings_per_column {
      eighths = (readings[at] * 8 * chart_rows + peak / 2) / peak - 8 * row
      line.push_char(blocks[eighths.clamp(0, 8)])
    }

    text.add("{line.trim_end()}\n")
  }

  axis = "─".repeat(readings.size.ceil_div(readings_per_column))
  text + "  └{axis} {readings.size / readings_per_second} s\n"
}
