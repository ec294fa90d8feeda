// Takes the filter's counts one at a time, says what to display, and issues a ticket for each
// lorry.
//
//   counts -> window -> level -> less the zero -> gross -> less the tare -> net

pub module

// Only the count of tickets is left unproved, and it would take 2^63 lorries to overflow it.
must only panic explicitly

part weighing/rules, weighing/proofs

import ./weighing/scale { Gross, Scale }
import ./weighing/tare { Tare }
import ./weighing/visit { Reading, Visit, is_outcome }
import ./weighing/window { Window, are_steady, is_mean }

pub type Count = scale.Count
pub type Settings = scale.Settings
pub type Refusal = scale.Refusal

pub data Weights { gross_kg: Int, net_kg: Int, is_steady: Bool }
pub type Display = weights(Weights) | sensor_fault | overload | underload

pub type Weighing = visit.Weighing
pub type Outcome = visit.Outcome
pub data Ticket { number: Int, outcome: Outcome }

Ticket is Shown {
  fn text(self) -> Text {
    outcome = match @outcome {
      :weighed(Weighing { gross_kg, tare_kg, net_kg, empty_deck_kg }) => {
        warning = if empty_deck_kg == 0 { "" } else { ", empty deck read {empty_deck_kg} kg" }
        "gross {gross_kg} kg, tare {tare_kg} kg, net {net_kg} kg{warning}"
      }
      :sensor_fault => "Sensor fault"
      :overload => "Overload"
      :unsettled => "Unsettled"
    }

    "Ticket {@number}: {outcome}"
  }
}

pub type ZeroRefusal = not_steady | out_of_range
pub type TareRefusal = not_whole_divisions | out_of_range

ZeroRefusal is Shown {
  fn text(self) -> Text {
    match self {
      :not_steady => "can't zero until the reading is steady"
      :out_of_range => "can't zero more than 2% of the capacity away from the calibrated empty deck"
    }
  }
}

TareRefusal is Shown {
  fn text(self) -> Text {
    match self {
      :not_whole_divisions => "the tare must be a whole number of divisions"
      :out_of_range => "the tare must be from 0 to the capacity"
    }
  }
}

pub type RestartRefusal = zero_not_a_count | zero_out_of_range | tickets_out_of_range

RestartRefusal is Shown {
  fn text(self) -> Text {
    match self {
      :zero_not_a_count => "the zero must be from 1 to 1,048,574"
      :zero_out_of_range =>
        "the zero must be within 2% of the capacity of the calibrated empty deck"
      :tickets_out_of_range => "the number of tickets issued must be from 0 to 10^15"
    }
  }
}

const max_restart_tickets = 1_000_000_000_000_000

pub type Indicator {
  scale: Scale,
  window: Window,
  // A program saves this and tickets_issued, to restart from them after a power cut.
  pub readonly zero: Count,
  is_tracking: Bool,
  // Tracking has counted this many readings in a row that were steady with a gross of 0.
  run: Size,
  tare: Tare,
  visit: Visit?,
  pub readonly tickets_issued: Int,
  // This is the latest reading's level, or none if that wasn't steady.
  steady_level: Count?,
  // This is the last steady gross outside a visit, or 0 if there was none or it was then zeroed.
  empty_deck_kg: Gross,
  // This is every count so far. Only the proofs keep it.
  counts: ProofOnly<List<Int>>,
}
  claim @window.follows(@counts, @scale)
  claim (@steady_level is not none) == @is_steady()
  claim if @steady_level is some(level) { is_mean(level, @latest_counts()) }
  claim @is_near_empty(@zero)
  claim @run < @scale.window, @is_tracking or @run == 0
  claim if @visit is some(current) { current.readings.size > 0 }
  claim (@tare.last_used_kg() is not none) == @has_stood_steady()

pub fn Indicator.new(settings: Settings) -> Indicator fails Refusal {
  claim succeeds == settings.are_valid()
  claim if succeeds { result.scale.has_settings(settings) and result.counts == [] }
  claim if succeeds { result.zero == settings.empty_count }
  claim if succeeds { result.tare.kg == 0 and not result.tare.is_used() }
  claim if succeeds { result.visit_readings() == [] and result.tickets_issued == 0 }
  claim if succeeds { not result.is_tracking and result.empty_deck_kg == 0 }
  claim never allocates

  checked = Scale.new(settings)
  Indicator {
    scale: checked,
    window: Window.new(),
    zero: checked.empty_count,
    is_tracking: false,
    run: 0,
    tare: Tare.new(),
    visit: none,
    tickets_issued: 0,
    steady_level: none,
    empty_deck_kg: 0,
    counts: proof_only([]),
  }
}

// Starts an indicator from the zero and the number of tickets that an earlier one had. All else is
// as in a new one, so tracking is off, and there's no tare or visit.
pub fn Indicator.restart(settings: Settings, zero: Int, tickets_issued: Int) -> Indicator
    fails Refusal | RestartRefusal {
  claim succeeds
    == (settings.are_valid()
      and 1 <= zero <= 1_048_574
      and Indicator.new(settings).is_near_empty(zero)
      and 0 <= tickets_issued <= 1_000_000_000_000_000)
  claim if succeeds {
    identical(result, Indicator { ..Indicator.new(settings), zero, tickets_issued })
  }

  claim never allocates

  fresh = Indicator.new(settings)
  level = Count.of(zero) else fail RestartRefusal.zero_not_a_count
  if not fresh.scale.is_in_zero_range(level) { fail RestartRefusal.zero_out_of_range }
  if tickets_issued < 0 or tickets_issued > max_restart_tickets {
    fail RestartRefusal.tickets_out_of_range
  }

  Indicator { ..fresh, zero: level, tickets_issued }
}

// Takes in the filter's next count. Returns what to display, and a ticket if a visit has just
// ended.
pub fn Indicator.push(edit self, count: Int) -> (Display, Ticket?) {
  claim @counts == old @counts + [count], @scale == old @scale, @is_tracking == old @is_tracking
  claim (old self).shows(@reading(count, old @zero), result.0)
  claim @has_followed(@reading(count, old @zero), result.1, old self)
  claim @has_tared(@reading(count, old @zero), result.1, old self)
  claim @has_read_deck(@reading(count, old @zero), result.1, old self)
  claim @has_tracked(@reading(count, old @zero), old self)

  // Wherever the zero is, the gross is within 2% of the capacity of what the calibration makes of
  // the level, give or take the half division of rounding.
  claim if result.0 is :weights(shown) {
    load = ((@steady_level else count) - @scale.empty_count) * @scale.test_load_kg
    100 * (load - shown.gross_kg * @scale.span).abs()
      <= (2 * @scale.capacity_kg + 50 * @scale.division_kg) * @scale.span
  }

  claim never allocates
  claim terminates

  reading = @measure(count)
  display = @display(reading)
  ticket = @follow_visit(reading)
  @watch_empty_deck(reading)
  @track_zero(reading)
  (display, ticket)
}

fn Indicator.measure(edit self, count: Int) -> Reading {
  @counts = proof_only(@counts + [count])
  latest = Count.of(count) else {
    @window.clear()
    @steady_level = none
    return :sensor_fault
  }

  @steady_level = @window.add(latest, @scale)
  level = @steady_level else return :moving(@scale.gross(latest, @zero))
  :steady(@scale.gross(level, @zero))
}

fn Indicator.display(self, reading: Reading) -> Display {
  :moving(gross_kg) | :steady(gross_kg) = reading else return :sensor_fault
  if @scale.is_overload(gross_kg) { return :overload }
  if @scale.is_underload(gross_kg) { return :underload }
  :weights(Weights { gross_kg, net_kg: gross_kg - @tare.kg, is_steady: reading is :steady(_) })
}

fn Indicator.follow_visit(edit self, reading: Reading) -> Ticket? {
  if reading.ends_visit(@scale) { return @end_visit() }
  if @visit is not none or reading.starts_visit(@scale) { @add_to_visit(reading) }
  none
}

// Starts a visit if there's none under way.
fn Indicator.add_to_visit(edit self, reading: Reading) {
  require not reading.ends_visit(@scale)

  if @visit is none { @visit = Visit.new() }
  if edit @visit is some(current) { current.add(reading) }
  if reading is :steady(_) { @tare.mark_used() }
}

// Returns the visit's ticket, or none if there was no visit under way.
fn Indicator.end_visit(edit self) -> Ticket? {
  ended = try @visit.take()
  tare_kg = @tare.end_visit()
  @tickets_issued += 1
  Ticket { number: @tickets_issued, outcome: ended.outcome(tare_kg, @empty_deck_kg, @scale) }
}

// This comes after follow_visit, since the reading that ends a visit is the next one's empty deck.
fn Indicator.watch_empty_deck(edit self, reading: Reading) {
  if @visit is none and reading is :steady(kg) { @empty_deck_kg = kg }
}

fn Indicator.track_zero(edit self, reading: Reading) {
  if not @is_tracking { return }

  @run = if reading is :steady(0) { @run + 1 } else { 0 }
  if @run < @scale.window { return }

  @run = 0

  // This has the zero key's limit, or a load of any size could be hidden, a step at a time.
  if @steady_level is some(level) and @scale.is_in_zero_range(level) { @zero = level }
}

// Turns zero tracking on or off. While it's on, a whole window of readings in a row that are steady
// with a gross of 0 moves the zero to the last one's level, if the zero key could take that level.
pub fn Indicator.set_zero_tracking(edit self, is_on: Bool) {
  claim @is_tracking == is_on, @run == if is_on { old @run } else { 0 }
  claim identical(self, Indicator { ..old self, is_tracking: @is_tracking, run: @run })
  claim never allocates

  @is_tracking = is_on
  if not is_on { @run = 0 }
}

// The zero key. It moves the zero to the latest reading's level, for later readings.
pub fn Indicator.set_zero(edit self) fails ZeroRefusal {
  claim succeeds == (old @steady_level is some(level) and @is_near_empty(level))
  claim if succeeds { @steady_level == @zero } else { @zero == old @zero }
  claim @empty_deck_kg == if succeeds and @visit is none { 0 } else { old @empty_deck_kg }
  claim identical(self, Indicator { ..old self, zero: @zero, empty_deck_kg: @empty_deck_kg })
  claim never allocates

  level = @steady_level else fail :not_steady
  if not @scale.is_in_zero_range(level) { fail :out_of_range }
  @zero = level
  if @visit is none { @empty_deck_kg = 0 }
}

// Enters a tare, which replaces any earlier one. It stays in force until the end of a visit that
// has a steady reading after this.
pub fn Indicator.set_tare(edit self, kg: Int) fails TareRefusal {
  claim succeeds == (0 <= kg <= @scale.capacity_kg and kg % @scale.division_kg == 0)
  claim @tare.kg == if succeeds { kg } else { old @tare.kg }
  claim @tare.is_used() == (fails and (old @tare).is_used())
  claim @tare.last_used_kg() == (old @tare).last_used_kg()
  claim identical(self, Indicator { ..old self, tare: @tare })
  claim never allocates

  if kg < 0 or kg > @scale.capacity_kg { fail :out_of_range }
  if kg % @scale.division_kg != 0 { fail :not_whole_divisions }
  @tare.enter(kg)
}
