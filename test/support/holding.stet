// Holds a load on the deck, for the scripts that give an indicator many counts.

import decimator/indicator { Indicator, Ticket }

// The gross is the last reading's, or none if that displayed no weight.
pub data Held { gross_kg: Int?, tickets: List<Ticket> }

// Gives the indicator the same count for that many readings.
pub fn hold(edit indicator: Indicator, count: Int, readings: Size) -> Held {
  results = List.filled_by(readings, _ => indicator.push(count))
  gross_kg = if results.last() is some((:weights(shown), _)) { some(shown.gross_kg) } else { none }
  Held { gross_kg, tickets: results.filter_map(each => each.1) }
}
