// Compares the indicator with a slow version that keeps every count, and every gross of a visit.

import random
import decimator/indicator { Display, Indicator, Outcome, Settings, Ticket, Weighing, Weights }

// A reading in a visit, with the tare that was in force, and how many had been accepted by then.
data Seen { kg: Int, is_steady: Bool, tare_kg: Int, tares_accepted: Int }

type Model {
  settings: Settings,
  zero: Int,
  tare_kg: Int = 0,
  tares_accepted: Int = 0,
  // This is the tare that each ticket left in force.
  tares_left: List<Int> = [],
  counts: List<Int> = [],
  // A sensor fault is none. The list is empty between visits.
  visit: List<Seen?> = [],
  // These are the steady grosses outside visits, with a 0 wherever the empty deck was zeroed.
  empty_decks: List<Int> = [],
  tickets: List<Ticket> = [],
  is_tracking: Bool = false,
  // These are the levels of tracking's run so far.
  run: List<Int> = [],
  // This is each step that tracking has taken, in counts, or none where the 2% stopped it.
  steps: List<Int?> = [],
}

fn is_fault(count: Int) -> Bool { count == 0 or count == 1_048_575 }

// Returns the whole number nearest to a / b, with halves away from nought.
fn nearest(a: Int, b: Int) -> Int {
  a / b + if 2 * (a % b).abs() >= b { a.sign() } else { 0 }
}

fn span(settings: Settings) -> Int { settings.test_count - settings.empty_count }

fn Model.steady_level(self) -> Int? {
  last = @counts.last_items(@settings.window).sorted()
  if last.size < @settings.window or last.any(is_fault) { return none }

  spread = last[last.size - 1] - last[0]
  if spread * @settings.test_load_kg > @settings.division_kg * span(@settings) { return none }
  nearest(last.sum(), last.size)
}

fn Model.is_overload(self, kg: Int) -> Bool {
  kg > @settings.capacity_kg + 9 * @settings.division_kg
}

fn Model.push(edit self, count: Int) -> (Display, Ticket?) {
  @counts.push(count)
  if is_fault(count) {
    @run = []
    if not @visit.is_empty() { @visit.push(none) }
    return (:sensor_fault, none)
  }

  division = @settings.division_kg
  level = @steady_level()
  is_steady = level is not none
  load = ((level else count) - @zero) * @settings.test_load_kg
  kg = nearest(load, span(@settings) * division) * division
  display: Display = if @is_overload(kg) {
    :overload
  } else if kg < -20 * division {
    :underload
  } else {
    :weights(Weights { gross_kg: kg, net_kg: kg - @tare_kg, is_steady })
  }

  if @is_tracking and kg == 0 and level is some(steady) { @track(steady) } else { @run = [] }

  if @visit.is_empty() and kg < 20 * division {
    if is_steady { @empty_decks.push(kg) }
    return (display, none)
  }

  if kg >= 19 * division or not is_steady {
    @visit.push(Seen { kg, is_steady, tare_kg: @tare_kg, tares_accepted: @tares_accepted })
    return (display, none)
  }

  @tickets.push(Ticket { number: @tickets.size + 1, outcome: @outcome() })
  if @last_steady() is some(seen) and seen.tares_accepted == @tares_accepted { @tare_kg = 0 }
  @tares_left.push(@tare_kg)
  @visit = []
  @empty_decks.push(kg)
  (display, @tickets.last())
}

fn Model.last_steady(self) -> Seen? {
  @visit.filter_map(seen => seen).filter(seen => seen.is_steady).last()
}

fn Model.outcome(self) -> Outcome {
  if @visit.any(seen => seen is none) { return :sensor_fault }

  all = @visit.filter_map(seen => seen)
  steady = all.filter(seen => seen.is_steady).map(seen => seen.kg)
  if steady.any(kg => @is_overload(kg)) { return :overload }

  gross_kg = steady.max() else return :unsettled
  if all.any(seen => 10 * (seen.kg - gross_kg) > gross_kg) { return :unsettled }

  tare_kg = @last_steady()?.tare_kg else panic("the gross was steady")
  empty_deck_kg = @empty_decks.last() else 0
  :weighed(Weighing { gross_kg, tare_kg, net_kg: gross_kg - tare_kg, empty_deck_kg })
}

fn Model.would_hide_too_much(self, level: Int) -> Bool {
  away = (level - @settings.empty_count).abs() * @settings.test_load_kg
  50 * away > @settings.capacity_kg * span(@settings)
}

fn Model.set_zero(edit self) -> Bool {
  level = @steady_level() else return false
  if @would_hide_too_much(level) { return false }
  @zero = level
  if @visit.is_empty() { @empty_decks.push(0) }
  true
}

fn Model.track(edit self, level: Int) {
  @run.push(level)
  if @run.size != @settings.window { return }

  @run = []
  if @would_hide_too_much(level) {
    @steps.push(none)
  } else {
    @steps.push(level - @zero)
    @zero = level
  }
}

fn Model.set_zero_tracking(edit self, is_on: Bool) {
  if @is_tracking and not is_on { @run = [] }
  @is_tracking = is_on
}

fn Model.set_tare(edit self, kg: Int) -> Bool {
  if kg < 0 or kg > @settings.capacity_kg or kg % @settings.division_kg != 0 { return false }
  @tare_kg = kg
  @tares_accepted += 1
  true
}

// Only the zero and the tickets outlast a power cut. The other lists that it keeps are for the
// tests.
fn Model.after_power_cut(self) -> Model {
  Model {
    settings: @settings,
    zero: @zero,
    tickets: @tickets,
    tares_left: @tares_left,
    steps: @steps,
  }
}

fn any_settings(edit rng: random.Rng) -> Settings {
  division_kg = [1, 2, 5, 10, 20, 50, 100][rng.below(7)]
  capacity_kg = division_kg * [100, 10_000, 100 + rng.below(9_901)][rng.below(3)]
  test_load_kg = [1, capacity_kg, 1 + rng.below(capacity_kg)][rng.below(3)]
  empty_count = 1 + rng.below(400_000)
  least_span = test_load_kg.ceil_div(division_kg)
  test_count = empty_count + least_span * (1 + rng.below(40)) + rng.below(2)
  Settings {
    division_kg,
    capacity_kg,
    empty_count,
    test_count,
    test_load_kg,
    window: 2 + rng.below(4),
  }
}

// Returns a few counts that lie within about a division, near a load where some rule changes.
fn any_counts(edit rng: random.Rng, settings: Settings, zero: Int) -> List<Int> {
  Settings { division_kg, capacity_kg, test_load_kg, .. } = settings
  loads_kg = [
    0,
    0,
    19 * division_kg,
    20 * division_kg,
    -20 * division_kg,
    capacity_kg / 50,
    -capacity_kg / 50,
    capacity_kg / 2,
    capacity_kg * 11 / 20,
    capacity_kg + 9 * division_kg,
    rng.below(2 * capacity_kg),
  ]
  base = [zero, settings.empty_count][rng.below(2)]
  middle = base + loads_kg[rng.below(loads_kg.size)] * span(settings) / test_load_kg
  division = division_kg * span(settings) / test_load_kg
  lowest = middle - rng.below(division + 2)
  List.filled_by(1 + rng.below(2 * settings.window), _ => {
    (lowest + rng.below(division + 2)).clamp(0, 1_048_575)
  })
}

// Returns up to three windows of counts that lie within about half a division of the zero.
fn counts_near_zero(edit rng: random.Rng, settings: Settings, zero: Int) -> List<Int> {
  half = settings.division_kg * span(settings) / settings.test_load_kg / 2 + 1
  middle = zero - half + rng.below(2 * half + 1)
  List.filled_by(1 + rng.below(3 * settings.window), _ => {
    (middle - 1 + rng.below(3)).clamp(0, 1_048_575)
  })
}

// An action is chosen in proportion to its share.
table Action     | share: Int {
  zero_key       | 4
  tare_key       | 4
  sensor_fault   | 1
  any_load       | 31
  tracking_key   | 8
  load_near_zero | 32
  power_cut      | 4
}

const basic_actions: List<Action> = [:zero_key, :tare_key, :sensor_fault, :any_load]
const tracking_actions: List<Action> = basic_actions + [Action.tracking_key, :load_near_zero]

const actions_per_comparison = 210

// Gives both the same random series of those actions, and returns the slow version as it ends up.
fn compare(seed: Int, actions: [Action]) -> Model {
  var rng = random.new(seed)
  settings = any_settings(edit rng)
  choices = actions.flat_map(action => List.filled(action.share, action))
  var real = Indicator.new(settings), model = Model { settings, zero: settings.empty_count }
  for _ in 0..actions_per_comparison {
    match choices[rng.below(choices.size)] {
      :zero_key => expect accepts_zero(edit real) == model.set_zero()
      :tare_key => {
        kg = settings.division_kg * (rng.below(200) - 10) + rng.below(2)
        expect accepts_tare(edit real, kg) == model.set_tare(kg)
      }
      :sensor_fault => {
        fault = [0, 1_048_575][rng.below(2)]
        expect real.push(fault) == model.push(fault)
      }
      :any_load => for count in any_counts(edit rng, settings, model.zero) {
        expect real.push(count) == model.push(count)
      }
      :tracking_key => {
        is_on = rng.below(4) > 0
        real.set_zero_tracking(is_on)
        model.set_zero_tracking(is_on)
      }
      :load_near_zero => for count in counts_near_zero(edit rng, settings, model.zero) {
        expect real.push(count) == model.push(count)
      }
      :power_cut => {
        real = Indicator.restart(settings, real.zero, real.tickets_issued)
        model = model.after_power_cut()
      }
    }
  }

  model
}

fn accepts_zero(edit indicator: Indicator) -> Bool {
  indicator.set_zero() catch _ { return false }
  true
}

fn accepts_tare(edit indicator: Indicator, kg: Int) -> Bool {
  indicator.set_tare(kg) catch _ { return false }
  true
}

test "the indicator agrees with the slow version" (seed: Int) { _ = compare(seed, basic_actions) }

test "it still agrees as tracking is turned on and off" (seed: Int) {
  _ = compare(seed, tracking_actions)
}

test "it still agrees across power cuts" (seed: Int) { _ = compare(seed, Action.all) }

test "those comparisons reach every kind of ticket" {
  actions = each(basic_actions, tracking_actions)
  models = List.filled_by(20, seed => compare(seed, actions))
  outcomes = models.flat_map(model => model.tickets.map(ticket => ticket.outcome))
  for sign in -1..=1 {
    expect outcomes.count(each => each is :weighed(got) and got.empty_deck_kg.sign() == sign) >= 10
  }

  for kind in [Outcome.sensor_fault, :overload, :unsettled] {
    expect outcomes.count(outcome => outcome == kind) >= 10
  }
}

test "those comparisons have tracking go up, go down, and stop at the 2%" {
  steps = List.filled_by(40, seed => compare(seed, tracking_actions)).flat_map(run => run.steps)
  expect steps.count(step => step is some(counts) and counts > 0) >= 10
  expect steps.count(step => step is some(counts) and counts < 0) >= 10
  expect steps.count(step => step is none) >= 10
}

test "those comparisons have weighings and unsettled visits that leave a tare in force" {
  var outcomes = List<Outcome>()
  for seed in 0..60 {
    model = compare(seed, basic_actions)
    for at, ticket in model.tickets {
      if model.tares_left[at] > 0 { outcomes.push(ticket.outcome) }
    }
  }

  expect outcomes.count(outcome => outcome is :weighed(_)) >= 10
  expect outcomes.count(outcome => outcome is :unsettled) >= 10
}
