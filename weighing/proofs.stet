// What follows from the indicator's claims, over any series of counts, keys and power cuts.

part of indicator

type Action = count(Int) | zero | tare(Int) | tracking(Bool) | power_cut

// What came of an action. Each proof below names only the events that it watches.
type Event = counted(Int, Display, Ticket?) | zeroed | tared | tracking_set | refused | restarted

fn Indicator.perform(edit self, action: Action, settings: Settings) -> Event {
  match action {
    :count(count) => {
      (display, issued) = @push(count)
      :counted(count, display, issued)
    }
    :zero => {
      @set_zero() catch _ { return :refused }
      :zeroed
    }
    :tare(kg) => {
      @set_tare(kg) catch _ { return :refused }
      :tared
    }
    :tracking(is_on) => {
      @set_zero_tracking(is_on)
      :tracking_set
    }
    :power_cut => {
      self = @after_power_cut(settings)
      :restarted
    }
  }
}

// Starts again, from a zero and a number of tickets that were saved up to date.
fn Indicator.after_power_cut(self, settings: Settings) -> Indicator {
  claim if succeeds {
    result.zero == @zero and result.tickets_issued == @tickets_issued
  }

  // Wherever the key and tracking have left the zero, it's never refused.
  claim if settings.are_valid()
      and @scale.has_settings(settings)
      and 0 <= @tickets_issued <= 1_000_000_000_000_000 {
    succeeds
  }

  Indicator.restart(settings, @zero, @tickets_issued)
}

// A ticket, and everything that was displayed between the previous ticket and this one.
data Issue { ticket: Ticket, displays: List<Display> }

// Whatever the counts, keys and power cuts, tickets are numbered in turn from 1. A ticket's gross
// was displayed as steady since the last ticket, and is too heavy to end a visit, so it belongs to
// this one.
fn tickets_repeat_the_display(settings: Settings, actions: [Action]) -> List<Issue> {
  claim if succeeds {
    every at, issue in result { is_honest(issue, at + 1, settings) }
  }

  var indicator = Indicator.new(settings), issues = List<Issue>(), displays = List<Display>()
  for action in actions {
    invariant indicator.scale.has_settings(settings), indicator.tickets_issued == issues.size

    // The tickets so far are honest, and any gross that the next could take has been displayed.
    invariant every at, issue in issues { is_honest(issue, at + 1, settings) }
    invariant every reading in indicator.visit_readings() {
      if reading is :steady(kg) and kg <= settings.capacity_kg + 9 * settings.division_kg {
        kg >= 19 * settings.division_kg and was_steady(kg, displays)
      }
    }

    if indicator.perform(action, settings) is :counted(_, display, issued) {
      if issued is some(ticket) {
        issues.push(Issue { ticket, displays: replace(edit displays, []) })
      } else {
        displays.push(display)
      }
    }
  }

  issues
}

spec fn is_honest(issue: Issue, number: Int, settings: Settings) -> Bool {
  issue.ticket.number == number
    and if issue.ticket.outcome is :weighed(weighing) {
      weighing.gross_kg >= 19 * settings.division_kg
        and was_steady(weighing.gross_kg, issue.displays)
    } else {
      true
    }
}

spec fn was_steady(kg: Int, displays: [Display]) -> Bool {
  any display in displays {
    display is :weights(shown) and shown.is_steady and shown.gross_kg == kg
  }
}

// A count moved the zero this far. A visit may have been under way just before it, or just after.
data Step { counts: Int, is_in_visit: Bool }

// Whatever the counts, keys and power cuts, no count moves the zero during a visit, or by as much
// as half a division. None moves it at all unless tracking has been turned on.
fn tracking_is_gentle(settings: Settings, actions: [Action]) -> List<Step> {
  claim if succeeds {
    every step in result { is_gentle(step, settings) }
  }

  claim if succeeds and not actions.has(:tracking(true)) { result == [] }

  var indicator = Indicator.new(settings), steps = List<Step>()
  for at, action in actions {
    invariant indicator.scale.has_settings(settings)
    invariant every step in steps { is_gentle(step, settings) }
    invariant actions[..at].has(:tracking(true)) or (not indicator.is_tracking and steps == [])

    // A run's first reading ends any visit, and a window is longer than one reading.
    invariant indicator.run == 0 or indicator.visit is none

    zero = indicator.zero
    was_in_visit = indicator.visit is not none
    if indicator.perform(action, settings) is :counted(_, _, _) and indicator.zero != zero {
      is_in_visit = was_in_visit or indicator.visit is not none
      steps.push(Step { counts: indicator.zero - zero, is_in_visit })
    }
  }

  steps
}

spec fn is_gentle(step: Step, settings: Settings) -> Bool {
  span = settings.test_count - settings.empty_count
  not step.is_in_visit
    and 2 * step.counts.abs() * settings.test_load_kg < settings.division_kg * span
}

// What a ticket says that the empty deck read, and what it really did.
data Deck { told_kg: Int, read_kg: Int }

// Whatever the counts, keys and power cuts, a ticket with weights gives the deck's last steady
// gross between visits, unless the deck was then zeroed or the power was cut.
fn tickets_tell_of_the_deck(settings: Settings, actions: [Action]) -> List<Deck> {
  claim if succeeds {
    every deck in result { deck.told_kg == deck.read_kg }
  }

  var indicator = Indicator.new(settings), decks = List<Deck>(), read_kg = 0
  for action in actions {
    invariant every deck in decks { deck.told_kg == deck.read_kg }
    invariant indicator.empty_deck_kg == read_kg

    zero = indicator.zero
    match indicator.perform(action, settings) {
      :zeroed => if indicator.visit is none { read_kg = 0 }
      :restarted => read_kg = 0
      :counted(_, _, issued) => {
        if issued?.outcome is some(:weighed(weighing)) {
          decks.push(Deck { told_kg: weighing.empty_deck_kg, read_kg })
        }

        if indicator.visit is none and indicator.steady_level is some(level) {
          read_kg = indicator.scale.gross(level, zero)
        }
      }
      else => {}
    }
  }

  decks
}

// Whatever the counts, keys and power cuts, a tare is never put on a ticket, or cleared, unless a
// load has stood steady while it was in force, and since the last ticket. Returns whether one had,
// each time.
fn tares_wait_for_a_load(settings: Settings, actions: [Action]) -> List<Bool> {
  claim if succeeds { not result.has(false) }

  var indicator = Indicator.new(settings), had_loads = List<Bool>()

  // The last load stood under this tare, which is still in force if no other has been accepted.
  var loaded_kg: Int? = none, is_in_force = false
  for action in actions {
    invariant not had_loads.has(false), indicator.tare.is_used() == is_in_force
    invariant every reading in indicator.visit_readings() {
      if reading is :steady(_) { loaded_kg == indicator.tare.last_used_kg() }
    }

    tare_kg = indicator.tare.kg
    match indicator.perform(action, settings) {
      :tared | :restarted => is_in_force = false
      :counted(_, _, issued) => {
        if issued?.outcome is some(:weighed(weighing)) {
          had_loads.push(loaded_kg == weighing.tare_kg)
        }

        if indicator.tare.kg != tare_kg { had_loads.push(is_in_force) }

        if issued is not none {
          loaded_kg = none
          is_in_force = false
        } else if indicator.visit is not none and indicator.steady_level is not none {
          loaded_kg = tare_kg
          is_in_force = true
        }
      }
      else => {}
    }
  }

  had_loads
}

// Whatever the counts, keys and power cuts, a visit ends more than a division below the level that
// started it, unless the zero key was accepted during it. Returns each of those falls, in counts.
fn visits_outlast_a_waver(settings: Settings, actions: [Action]) -> List<Int> {
  claim if succeeds {
    every fall in result { is_over_a_division(fall, settings) }
  }

  var indicator = Indicator.new(settings), falls = List<Int>(), first_level: Count? = none
  for action in actions {
    invariant indicator.scale.has_settings(settings)
    invariant every fall in falls { is_over_a_division(fall, settings) }

    // The zero hasn't moved since the visit started.
    invariant if first_level is some(level) {
      indicator.visit is not none
        and indicator.run == 0
        and indicator.scale.gross(level, indicator.zero) >= 20 * settings.division_kg
    }

    spec zero = indicator.zero
    was_in_visit = indicator.visit is not none
    match indicator.perform(action, settings) {
      :zeroed | :restarted => first_level = none
      :counted(count, _, _) => {
        level = indicator.steady_level else count
        if indicator.visit is none {
          if first_level is some(first) {
            proof grosses_are_apart(indicator.scale, first, Count(level), zero)
            falls.push(first - level)
          }

          first_level = none
        } else if not was_in_visit {
          first_level = Count(level)
        }
      }
      else => {}
    }
  }

  falls
}

spec fn is_over_a_division(counts: Int, settings: Settings) -> Bool {
  span = settings.test_count - settings.empty_count
  counts * settings.test_load_kg > settings.division_kg * span
}

// A gross of 20 divisions is at least 19.5 before rounding, and one below 19 is less than 18.5.
proof fn grosses_are_apart(scale: Scale, high: Count, low: Count, zero: Count) {
  require scale.gross(high, zero) >= 20 * scale.division_kg
  require scale.gross(low, zero) < 19 * scale.division_kg

  claim (high - low) * scale.test_load_kg > scale.division_kg * scale.span
}
