// Checks that each loop is as fast as SPEC.md asks. speed.sh runs it.

import decimator { Decimator }
import random
import ./loops { one_for_each_loop }

// SPEC.md allows seconds, and these take a small part of one, so a busy machine won't fail this.
fn is_fast_enough(stages: Int, ratio: Int) -> Bool {
  var filter = Decimator.new(stages, ratio), rng = random.new(5), count = 0
  chunk = rng.bytes(125)
  start = Clock.monotonic()
  for _ in 0..300_000 { count += filter.push(chunk).size }

  Clock.monotonic() - start < 5s and count == 300_000_000 / ratio - stages - 1
}

fn main() -> u8 {
  for (stages, ratio) in one_for_each_loop {
    if not is_fast_enough(stages, ratio) {
      Log.line("{stages} stages at a ratio of {ratio} didn't filter 300 million bits in 5 seconds")
      return 1
    }
  }

  0
}
