// Checks an indicator's settings, and turns counts into kilograms by its calibration.

must not panic

import ../decimator { max_weight }

// A count from a sensor that's working. One at either end of the filter's scale is a fault.
pub type Count = Int where 0 < it < max_weight

const divisions_kg = [1, 2, 5, 10, 20, 50, 100]
const min_divisions = 100
const max_divisions = 10_000

const min_window = 2
pub const max_window = 1_000
pub type WindowSize = Int where min_window <= it <= max_window

// The zero may be this far from the calibration's empty count, as a share of the capacity.
const zero_range_percent = 2

// A weight is displayed from this far below nought to this far above the capacity.
const underload_divisions = 20
const overload_divisions = 9

pub type Division = Int where 1 <= it <= 100
pub type Load = Int where 1 <= it <= 100 * max_divisions
pub type TareKg = Int where 0 <= it <= 100 * max_divisions

// A count is never more than a division, so any two are less than max_weight divisions apart.
pub type Gross = Int where -100 * max_weight <= it <= 100 * max_weight

pub data Settings {
  division_kg: Int,
  capacity_kg: Int,
  // The calibration is the empty deck's count, and the count under a known test load.
  empty_count: Int,
  test_count: Int,
  test_load_kg: Int,
  // A reading is steady when this many counts agree.
  window: Int,
}

pub spec fn Settings.are_valid(self) -> Bool {
  @division_kg is 1 | 2 | 5 | 10 | 20 | 50 | 100
    and @capacity_kg % @division_kg == 0
    and 100 <= @capacity_kg / @division_kg <= 10_000
    and 0 < @empty_count < @test_count < 1_048_575
    and 1 <= @test_load_kg <= @capacity_kg
    and @division_kg * (@test_count - @empty_count) >= @test_load_kg
    and 2 <= @window <= 1_000
}

pub type Refusal =
  | unknown_division
  | capacity_not_whole_divisions
  | capacity_out_of_range
  | count_out_of_range
  | test_count_not_higher
  | test_load_out_of_range
  | division_below_one_count
  | window_out_of_range

Refusal is Shown {
  fn text(self) -> Text {
    match self {
      :unknown_division => "the division must be 1, 2, 5, 10, 20, 50 or 100 kg"
      :capacity_not_whole_divisions => "the capacity must be a whole number of divisions"
      :capacity_out_of_range => "the capacity must be from 100 to 10,000 divisions"
      :count_out_of_range => "the empty count and the test count must be from 1 to 1,048,574"
      :test_count_not_higher => "the test count must be higher than the empty count"
      :test_load_out_of_range => "the test load must be from 1 kg up to the capacity"
      :division_below_one_count => "a division must span at least one count"
      :window_out_of_range => "the window must be from 2 to 1,000 counts"
    }
  }
}

// Settings that have been checked.
pub type Scale {
  pub readonly division_kg: Division,
  pub readonly capacity_kg: Load,
  pub readonly empty_count: Count,
  // The test load adds this many counts.
  pub readonly span: Count,
  pub readonly test_load_kg: Load,
  pub readonly window: WindowSize,
}
  claim @division_kg * @span >= @test_load_kg

pub spec fn Scale.has_settings(self, settings: Settings) -> Bool {
  @division_kg == settings.division_kg
    and @capacity_kg == settings.capacity_kg
    and @empty_count == settings.empty_count
    and @span == settings.test_count - settings.empty_count
    and @test_load_kg == settings.test_load_kg
    and @window == settings.window
}

pub fn Scale.new(settings: Settings) -> Scale fails Refusal {
  claim succeeds == settings.are_valid()
  claim if succeeds { result.has_settings(settings) }

  Settings { division_kg, capacity_kg, test_load_kg, .. } = settings
  if not divisions_kg.has(division_kg) { fail :unknown_division }
  if capacity_kg % division_kg != 0 { fail :capacity_not_whole_divisions }
  if capacity_kg < min_divisions * division_kg or capacity_kg > max_divisions * division_kg {
    fail :capacity_out_of_range
  }

  empty_count = Count.of(settings.empty_count) else fail :count_out_of_range
  test_count = Count.of(settings.test_count) else fail :count_out_of_range
  if test_count <= empty_count { fail :test_count_not_higher }
  if test_load_kg < 1 or test_load_kg > capacity_kg { fail :test_load_out_of_range }

  span = test_count - empty_count
  if division_kg * span < test_load_kg { fail :division_below_one_count }

  window = WindowSize.of(settings.window) else fail :window_out_of_range
  Scale { division_kg, capacity_kg, empty_count, span, test_load_kg, window }
}

// Says that `kg` is the whole division nearest to that many counts, with halves away from nought.
pub spec fn Scale.rounds_to(self, counts: Int, kg: Int) -> Bool {
  error = 2 * (kg * @span - counts * @test_load_kg)
  half = @division_kg * @span
  kg % @division_kg == 0 and if counts >= 0 { -half < error <= half } else { -half <= error < half }
}

pub fn Scale.gross(self, level: Count, zero: Count) -> Gross {
  claim @rounds_to(level - zero, result)

  // Both of these are in kilograms times the span, so that nothing is rounded before the end.
  load = (level - zero).abs() * @test_load_kg
  division = @division_kg * @span
  kg = (2 * load + division) / (2 * division) * @division_kg
  if level < zero { -kg } else { kg }
}

pub fn Scale.is_within_a_division(self, lowest: Count, highest: Count) -> Bool {
  (highest - lowest) * @test_load_kg <= @division_kg * @span
}

pub fn Scale.is_in_zero_range(self, level: Count) -> Bool {
  100 * (level - @empty_count).abs() * @test_load_kg <= zero_range_percent * @capacity_kg * @span
}

pub fn Scale.is_overload(self, kg: Gross) -> Bool {
  kg > @capacity_kg + overload_divisions * @division_kg
}

pub fn Scale.is_underload(self, kg: Gross) -> Bool { kg < -underload_divisions * @division_kg }
