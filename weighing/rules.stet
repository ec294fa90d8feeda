// The indicator's rules, in the terms that its claims use. They have their own numbers, so that a
// slip in the code can't change them too.

part of indicator

spec fn Indicator.latest_counts(self) -> [Int] { @counts[max(@counts.size - @scale.window, 0)..] }

spec fn Indicator.is_steady(self) -> Bool { are_steady(@latest_counts(), @scale) }

// Says that a level is within a fiftieth of the capacity of the calibration's empty count.
spec fn Indicator.is_near_empty(self, level: Int) -> Bool {
  50 * (level - @scale.empty_count).abs() * @scale.test_load_kg <= @scale.capacity_kg * @scale.span
}

// Returns the reading for the latest count, given where the zero was when it came.
spec fn Indicator.reading(self, count: Int, zero: Count) -> Reading {
  if not (0 < count < 1_048_575) { return :sensor_fault }
  if @steady_level is some(level) { return :steady(@scale.gross(level, zero)) }
  :moving(@scale.gross(count, zero))
}

// Says that a reading is displayed as it should be.
spec fn Indicator.shows(self, reading: Reading, display: Display) -> Bool {
  :moving(kg) | :steady(kg) = reading else return display is :sensor_fault
  if kg > @scale.capacity_kg + 9 * @scale.division_kg { return display is :overload }
  if kg < -20 * @scale.division_kg { return display is :underload }

  display is :weights(shown)
    and shown.gross_kg == kg
    and shown.net_kg == kg - @tare.kg
    and shown.is_steady == (reading is :steady(_))
}

// Returns the readings of the visit so far. There are none between visits.
spec fn Indicator.visit_readings(self) -> [Reading] {
  if @visit is some(current) { current.readings } else { [] }
}

spec fn Indicator.has_stood_steady(self) -> Bool {
  any reading in @visit_readings() { reading is :steady(_) }
}

// Says what a reading does to the visit and the tickets, given how they were before.
spec fn Indicator.has_followed(self, reading: Reading, issued: Ticket?, before: Indicator) -> Bool {
  seen = before.visit_readings()
  if seen.size > 0 and reading is :steady(kg) and kg < 19 * @scale.division_kg {
    return issued is some(ticket)
      and ticket.number == before.tickets_issued + 1
      and is_outcome(ticket.outcome, seen, before.tare.last_used_kg(), @scale)
      and @tickets_issued == ticket.number
      and @visit_readings() == []
  }

  least_kg = 20 * @scale.division_kg
  is_visit = seen.size > 0 or (reading is :moving(kg) | :steady(kg) and kg >= least_kg)
  issued is none
    and @tickets_issued == before.tickets_issued
    and @visit_readings() == if is_visit { seen + [reading] } else { [] }
}

// Says what a reading does to the tare, and to the one that the visit's ticket will take.
spec fn Indicator.has_tared(self, reading: Reading, issued: Ticket?, before: Indicator) -> Bool {
  if issued is not none {
    return not @tare.is_used()
      and @tare.kg == if before.tare.is_used() { 0 } else { before.tare.kg }
  }

  if @tare.kg != before.tare.kg { return false }
  if @visit is not none and reading is :steady(_) {
    return @tare.is_used() and @tare.last_used_kg() == @tare.kg
  }

  @tare.is_used() == before.tare.is_used() and @tare.last_used_kg() == before.tare.last_used_kg()
}

// Says what a reading does to the empty deck's reading, and that a ticket gives the one from
// before.
spec fn Indicator.has_read_deck(
  self,
  reading: Reading,
  issued: Ticket?,
  before: Indicator,
) -> Bool {
  read_kg = before.empty_deck_kg
  if issued?.outcome is some(:weighed(weighing)) and weighing.empty_deck_kg != read_kg {
    return false
  }

  @empty_deck_kg == if @visit is none and reading is :steady(kg) { kg } else { read_kg }
}

// Says what a reading does to tracking's run and the zero, given how they were before.
spec fn Indicator.has_tracked(self, reading: Reading, before: Indicator) -> Bool {
  if not before.is_tracking { return @run == before.run and @zero == before.zero }
  if reading is not :steady(0) { return @run == 0 and @zero == before.zero }
  if before.run + 1 < @scale.window { return @run == before.run + 1 and @zero == before.zero }

  @run == 0
    and @steady_level is some(level)
    and @zero == if @is_near_empty(level) { level } else { before.zero }
}
