import ./usual { usual }

test "wrong settings are refused, with the reason" {
  (settings, reason) = each(
    (Settings { ..usual, division_kg: 25 }, Refusal.unknown_division),
    (Settings { ..usual, division_kg: 0 }, Refusal.unknown_division),
    (Settings { ..usual, division_kg: 5 }, Refusal.capacity_out_of_range),
    (Settings { ..usual, capacity_kg: 60_010 }, Refusal.capacity_not_whole_divisions),
    (Settings { ..usual, capacity_kg: 1_980 }, Refusal.capacity_out_of_range),
    (Settings { ..usual, capacity_kg: 200_020 }, Refusal.capacity_out_of_range),
    (Settings { ..usual, empty_count: 0 }, Refusal.count_out_of_range),
    (Settings { ..usual, test_count: 1_048_575 }, Refusal.count_out_of_range),
    (Settings { ..usual, test_count: 200_000 }, Refusal.test_count_not_higher),
    (Settings { ..usual, test_count: 201_999 }, Refusal.division_below_one_count),
    (Settings { ..usual, test_load_kg: 0 }, Refusal.test_load_out_of_range),
    (Settings { ..usual, test_load_kg: 60_001 }, Refusal.test_load_out_of_range),
    (Settings { ..usual, window: 1 }, Refusal.window_out_of_range),
    (Settings { ..usual, window: 1_001 }, Refusal.window_out_of_range),
  )
  expect Scale.new(settings) fails reason
}

test "settings at each limit are accepted" {
  settings = each(
    Settings { ..usual, test_count: 202_000 },
    Settings { ..usual, capacity_kg: 2_000, test_load_kg: 2_000 },
    Settings { ..usual, capacity_kg: 200_000, test_load_kg: 1 },
    Settings { ..usual, empty_count: 1, test_count: 1_048_574 },
    Settings { ..usual, window: 2 },
    Settings { ..usual, window: 1_000 },
  )
  expect Scale.new(settings).capacity_kg == settings.capacity_kg
}

test "a gross is rounded to the nearest division, with halves away from nought" {
  (level, kg) = each((200_099, 0), (200_100, 20), (199_901, 0), (199_900, -20), (637_040, 43_700))
  expect Scale.new(usual).gross(level, zero: 200_000) == kg
}

test "the largest settings can weigh the whole range of counts" {
  scale = Scale.new(Settings {
    division_kg: 100,
    capacity_kg: 1_000_000,
    empty_count: 1,
    test_count: 10_001,
    test_load_kg: 1_000_000,
    window: 1_000,
  })

  expect scale.gross(1_048_574, zero: 1) == 104_857_300
  expect scale.gross(1, zero: 1_048_574) == -104_857_300
}
