// Tracks rain to the edge of the 2% and beyond, with the longest window, and the largest capacity
// and division.

import decimator/indicator { Indicator, Settings, Ticket, Weighing }

// One count is one kilogram.
const settings = Settings {
  division_kg: 100,
  capacity_kg: 1_000_000,
  empty_count: 20_000,
  test_count: 1_020_000,
  test_load_kg: 1_000_000,
  window: 1_000,
}

// Holds a load for some readings, and returns the last one's gross, and any tickets.
fn hold(edit indicator: Indicator, kg: Int, readings: Size) -> (Int?, List<Ticket>) {
  results = List.filled_by(readings, _ => indicator.push(settings.empty_count + kg))
  gross_kg = if results.last() is some((:weights(shown), _)) { some(shown.gross_kg) } else { none }
  (gross_kg, results.filter_map(each => each.1))
}

fn main() -> u8 {
  var indicator = Indicator.new(settings)
  indicator.set_zero_tracking(true)
  _ = hold(edit indicator, 0, settings.window)

  // It rains 40 kg in each window, which is just under half a division.
  for rain_kg in 1..=21_000 {
    (gross_kg, tickets) = hold(edit indicator, rain_kg, 25)
    if not tickets.is_empty() or (rain_kg <= 20_000 and gross_kg != 0) {
      Log.line("{rain_kg} kg of rain wasn't tracked")
      return 1
    }
  }

  // The last 1,000 kg were past the 2%, so they go on the ticket, which says so.
  loaded = hold(edit indicator, 21_000 + 999_000, settings.window).1
  tickets = loaded + hold(edit indicator, 21_000, settings.window).1
  weighing = Weighing { gross_kg: 1_000_000, tare_kg: 0, net_kg: 1_000_000, empty_deck_kg: 1_000 }
  if tickets != [Ticket { number: 1, outcome: :weighed(weighing) }] {
    Log.line("the lorry didn't get one ticket for 1,000,000 kg")
    return 1
  }

  0
}
