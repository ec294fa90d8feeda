// The settings for a script that has to try each of the filter's loops.

// These are stages and ratios.
pub const one_for_each_loop = [
  (4, 65_535),  // any_ratio
  (4, 65_528),  // long_periods
  (6, 1_024),   // medium_periods
  (6, 256),     // short_periods, in wide batches
  (4, 64),      // short_periods, in narrow batches
]
