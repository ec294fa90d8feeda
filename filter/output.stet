// Stores weights in a slice that's proved to have room for them.
//
// The `if`s here are always true. A plain index would keep a guard in their place, and a caller's
// `must not panic` would reject it, since it can't use this package's proofs to rule a guard out.

must not panic

import ./correction { Weight }

pub inline fn store(edit weights: [Weight], at: Size, weight: Weight) {
  proved require at < weights.size

  if at < weights.size { weights[at] = weight }
}

pub inline fn store_row<lanes>(edit weights: [Weight], at: Size, weight_in: fn(Int) -> Weight) {
  proved require at + lanes <= weights.size

  if at + lanes <= weights.size {
    for k in 0..lanes { weights[at + k] = weight_in(k) }
  }
}
