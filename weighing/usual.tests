// The settings that most of the indicator's tests start from.

import ./scale { Settings }

// Ten counts to the kilogram, so a division is 200 counts.
pub const usual = Settings {
  division_kg: 20,
  capacity_kg: 60_000,
  empty_count: 200_000,
  test_count: 600_000,
  test_load_kg: 40_000,
  window: 3,
}
