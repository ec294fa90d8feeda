// Keeps the last few counts, and decides whether they're steady.

must not panic

import ./scale { Count, Scale, max_window }

// counts[..filled] has the latest counts, oldest first. It only goes back as far as the last sensor
// fault, so a window that's full holds none.
pub type Window { counts: [Count; max_window], filled: Size } where filled <= max_window

pub spec fn Window.held(self) -> [Int] { @counts[..@filled] }

// Says that it holds as many of the latest counts as it can, without going back past a fault.
pub spec fn Window.follows(self, counts: [Int], scale: Scale) -> Bool {
  start = counts.size - @filled
  start >= 0
    and @filled <= scale.window
    and @held() == counts[start..]
    and (@filled == scale.window or start == 0 or not (0 < counts[start - 1] < 1_048_575))
}

pub fn Window.new() -> Window {
  claim result.held() == []

  Window { counts: [1; max_window], filled: 0 }
}

pub fn Window.clear(edit self) {
  claim @held() == []

  @filled = 0
}

// Adds a count. Returns the window's mean if it's now steady, and otherwise none.
pub fn Window.add(edit self, count: Count, scale: Scale) -> Count? {
  spec all = (old self).held() + [count]

  claim @held() == all[max(all.size - scale.window, 0)..]
  claim (result is not none) == are_steady(@held(), scale)
  claim if result is some(level) { is_mean(level, @held()) }

  kept = min(@filled, scale.window - 1)
  @counts.copy_items(@filled - kept, 0, kept)
  @counts[kept] = count
  @filled = kept + 1
  if @filled < scale.window { return none }

  steady_level(@counts[..@filled], scale)
}

fn steady_level(counts: [Count], scale: Scale) -> Count? {
  require counts.size == scale.window

  claim (result is not none) == are_steady(counts, scale)
  claim if result is some(level) { is_mean(level, counts) }

  if not scale.is_within_a_division(try counts.min(), try counts.max()) { return none }
  (2 * counts.sum(count => Int(count)) + counts.size) / (2 * counts.size)
}

// Says that the counts fill a window, none is a fault, and no two are more than a division apart.
pub spec fn are_steady(counts: [Int], scale: Scale) -> Bool {
  counts.size == scale.window and every a in counts {
    0 < a < 1_048_575 and every b in counts {
      (a - b) * scale.test_load_kg <= scale.division_kg * scale.span
    }
  }
}

// Says that the level is the counts' mean, to the nearest count, with halves up.
pub spec fn is_mean(level: Int, counts: [Int]) -> Bool {
  (2 * level - 1) * counts.size <= 2 * counts.sum() < (2 * level + 1) * counts.size
}
