// Corrects the droop in the passband, and scales the result to twenty bits.
//
// At w radians a reading, n stages pass about 1 - n·w²/24 of a signal. The three taps
// [-n, 24 + 2n, -n] / 24 pass about 1 + n·w²/24, which cancels that. They add up to 1, so they
// leave a steady load alone.

must not panic

import ./model { weight_of }
import ./settings { Gain, Stages }

const tap_total = 24

// A stream of zeros weighs 0, and a stream of ones weighs this.
pub const max_weight = (1 << 20) - 1

pub type Weight = Int where 0 <= it <= max_weight

// Within these limits, 64 bits are enough to work out a weight.
const small_sum_limit = 1 << 56
const max_small_gain = 1 << 41

// Returns the weight for three consecutive outputs of the last comb, oldest first.
pub inline fn corrected_weight(sums: [u64; 3], stages: Stages, gain: Gain) -> Weight {
  spec level = 24 * sums[1] + stages * (2 * sums[1] - sums[0] - sums[2])

  claim if 0 <= level <= 24 * gain { is_nearest_weight(result, level, 24 * gain) }
  claim if level < 0 { result == 0 }
  claim if level > 24 * gain { result == 1_048_575 }

  // The correction never biases a steady load, or one that changes at a steady rate.
  claim if sums[1] - sums[0] == sums[2] - sums[1] and sums[1] <= gain {
    is_nearest_weight(result, sums[1], gain)
  }

  if (sums[0] | sums[1] | sums[2]) < small_sum_limit and gain <= max_small_gain {
    level_64 = Int(sums[1]) * (tap_total + 2 * stages) - (Int(sums[0]) + Int(sums[2])) * stages
    return small_weight(u64(level_64.clamp(0, tap_total * Int(gain))), gain)
  }

  large_weight(sums, stages, gain)
}

fn large_weight(sums: [u64; 3], stages: Stages, gain: Gain) -> Weight {
  corrected = i128(sums[1]) * (tap_total + 2 * stages) - (i128(sums[0]) + sums[2]) * stages
  full_scale = i128(gain) * tap_total

  // The taps overshoot a sudden step, which can take the level past either end of the scale.
  if corrected <= 0 { return 0 }
  if corrected >= full_scale { return max_weight }

  Int((corrected * max_weight + full_scale / 2) / full_scale)
}

// Returns the weight for a corrected level. 3 divides both max_weight and tap_total, and canceling
// it makes room for a larger gain. It also leaves only a shift if the gain is a power of two.
inline fn small_weight(level: u64, gain: Gain) -> Weight {
  require gain <= max_small_gain, level <= tap_total * gain

  Int((level * (max_weight / 3) + gain * (tap_total / 6)) / (gain * (tap_total / 3)))
}

// Like corrected_weight for n stages and a gain of 2^gain_bits, in a form that suits vectors. The
// taps can wrap on the way, like the combs before them, since true sums give a level that fits.
pub inline fn wide_weight<n, gain_bits>(oldest: u64, middle: u64, newest: u64) -> Weight {
  claim if max(oldest, max(middle, newest)) <= 1 << gain_bits {
    result == corrected_weight([oldest, middle, newest], n, 1 << gain_bits)
  }

  corrected = Int.wrap(middle *% u64(tap_total + 2 * n) -% (oldest +% newest) *% u64(n))
  level = u64(corrected.clamp(0, tap_total << gain_bits))
  if 1 << gain_bits <= max_small_gain {
    small_weight(level, 1 << gain_bits)
  } else {
    // This is small_weight's sum without its low 32 bits, which its division would drop.
    high = (level >> 32) * (max_weight / 3) + (((level & 0xffff_ffff) * (max_weight / 3)) >> 32)
    Int((high + (1 << (gain_bits - 30))) >> (gain_bits - 29))
  }
}

// The same in 32 bits, for a gain of up to 2^24.
pub inline fn narrow_weight<n, gain_bits>(oldest: u32, middle: u32, newest: u32) -> Weight {
  claim if max(oldest, max(middle, newest)) <= 1 << gain_bits {
    result == corrected_weight([oldest, middle, newest], n, 1 << gain_bits)
  }

  corrected = i32.wrap(middle *% u32(tap_total + 2 * n) -% (oldest +% newest) *% u32(n))
  small_weight(u32(corrected.clamp(0, i32(tap_total << gain_bits))), 1 << gain_bits)
}

pub proof fn the_correction_is_the_models(sums: [u64; 3], stages: Stages, gain: Gain) {
  claim corrected_weight(sums, stages, gain) == weight_of(sums[0], sums[1], sums[2], stages, gain)

  level = 24 * sums[1] + stages * (2 * sums[1] - sums[0] - sums[2])
  rounding_gives_the_nearest(corrected_weight(sums, stages, gain), level, gain)
}

proof fn rounding_gives_the_nearest(weight: Int, level: Int, gain: Int) {
  require gain >= 1

  spec rounded = (2 * level * 1_048_575 + 24 * gain).floor_div(48 * gain)
  claim if is_nearest_weight(weight, level, 24 * gain) { rounded == weight }
  claim if level < 0 { rounded <= 0 }
  claim if level > 24 * gain { rounded >= 1_048_575 }
}

// Says that weight is part / whole of the twenty-bit scale, to the nearest count. A tie rounds up.
spec fn is_nearest_weight(weight: Int, part: Int, whole: Int) -> Bool {
  (2 * weight - 1) * whole <= 2 * part * 1_048_575 < (2 * weight + 1) * whole
}
