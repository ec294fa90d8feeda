// Weighs a queue of lorries with the longest window, and the largest capacity and division.

import decimator/indicator { Indicator, Settings, Ticket, Weighing }
import ./support/holding { hold }

// One count is one division.
const settings = Settings {
  division_kg: 100,
  capacity_kg: 1_000_000,
  empty_count: 1_038_565,
  test_count: 1_048_565,
  test_load_kg: 1_000_000,
  window: 1_000,
}

fn main() -> u8 {
  var indicator = Indicator.new(settings)
  for number in 1..=200 {
    // The first lorry is as heavy as can be displayed, and its count is the highest that's no
    // fault.
    divisions = 10_009 - 50 * (number - 1)
    indicator.set_tare(1_000_000)
    loaded = hold(edit indicator, settings.empty_count + divisions, settings.window)
    emptied = hold(edit indicator, settings.empty_count, settings.window)
    tickets = loaded.tickets + emptied.tickets

    gross_kg = 100 * divisions
    weighing = Weighing { gross_kg, tare_kg: 1_000_000, net_kg: gross_kg - 1_000_000 }
    if tickets != [Ticket { number, outcome: :weighed(weighing) }] {
      Log.line("lorry {number} didn't get one ticket for {gross_kg} kg")
      return 1
    }
  }

  0
}
