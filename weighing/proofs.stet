// What follows from the indicator's claims, in terms of only what its operator sees.

part of indicator

type Action = count(Int) | zero | tare(Int) | tracking(Bool)

// A ticket, and everything that was displayed between the previous ticket and this one.
data Issue { ticket: Ticket, displays: List<Display> }

// Whatever the counts and keys, tickets are numbered in turn from 1. A ticket's gross was displayed
// as steady since the last ticket, and is enough to start a visit, so it belongs to this one.
fn tickets_repeat_the_display(settings: Settings, actions: [Action]) -> List<Issue> {
  claim if succeeds {
    every at, issue in result { is_honest(issue, at + 1, settings) }
  }

  var indicator = Indicator.new(settings), issues = List<Issue>(), displays = List<Display>()
  for action in actions {
    invariant indicator.scale.has_settings(settings), indicator.tickets_issued == issues.size

    // The tickets so far are honest, and any gross that the next could take has been displayed.
    invariant every at, issue in issues { is_honest(issue, at + 1, settings) }
    invariant every reading in indicator.visit_readings() {
      if reading is :steady(kg) and kg <= settings.capacity_kg + 9 * settings.division_kg {
        kg >= 20 * settings.division_kg and was_steady(kg, displays)
      }
    }

    match action {
      :zero => indicator.set_zero() catch _ {}
      :tare(kg) => indicator.set_tare(kg) catch _ {}
      :tracking(is_on) => indicator.set_zero_tracking(is_on)
      :count(count) => {
        (display, issued) = indicator.push(count)
        if issued is some(ticket) {
          issues.push(Issue { ticket, displays: replace(edit displays, []) })
        } else {
          displays.push(display)
        }
      }
    }
  }

  issues
}

spec fn is_honest(issue: Issue, number: Int, settings: Settings) -> Bool {
  issue.ticket.number == number
    and if issue.ticket.outcome is :weighed(weighing) {
      weighing.gross_kg >= 20 * settings.division_kg
        and was_steady(weighing.gross_kg, issue.displays)
    } else {
      true
    }
}

spec fn was_steady(kg: Int, displays: [Display]) -> Bool {
  any display in displays {
    display is :weights(shown) and shown.is_steady and shown.gross_kg == kg
  }
}
