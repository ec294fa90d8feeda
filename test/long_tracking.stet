// Tracks rain to the edge of the 2% and beyond, with the longest window, and the largest capacity
// and division.

import decimator/indicator { Indicator, Settings, Ticket, Weighing }
import ./support/holding { Held, hold }

// One count is one kilogram.
const settings = Settings {
  division_kg: 100,
  capacity_kg: 1_000_000,
  empty_count: 20_000,
  test_count: 1_020_000,
  test_load_kg: 1_000_000,
  window: 1_000,
}

fn count_for(kg: Int) -> Int { settings.empty_count + kg }

fn main() -> u8 {
  var indicator = Indicator.new(settings)
  indicator.set_zero_tracking(true)
  _ = hold(edit indicator, count_for(0), settings.window)

  // It rains 40 kg in each window, which is just under half a division.
  for rain_kg in 1..=21_000 {
    Held { gross_kg, tickets } = hold(edit indicator, count_for(rain_kg), 25)
    if not tickets.is_empty() or (rain_kg <= 20_000 and gross_kg != 0) {
      Log.line("{rain_kg} kg of rain wasn't tracked")
      return 1
    }
  }

  // The last 1,000 kg were past the 2%, so they go on the ticket, which says so.
  loaded = hold(edit indicator, count_for(21_000 + 999_000), settings.window)
  emptied = hold(edit indicator, count_for(21_000), settings.window)
  tickets = loaded.tickets + emptied.tickets
  weighing = Weighing { gross_kg: 1_000_000, tare_kg: 0, net_kg: 1_000_000, empty_deck_kg: 1_000 }
  if tickets != [Ticket { number: 1, outcome: :weighed(weighing) }] {
    Log.line("the lorry didn't get one ticket for 1,000,000 kg")
    return 1
  }

  0
}
