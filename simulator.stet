// A simulated weighbridge, for trying the filter without a real one.

pub module

import random
import ./decimator { Weight, max_weight }

pub const bits_per_second = 1_000_000

// The density of ones is 1/4 for an empty deck, and rises by 1/2 at the rated 80 tonnes. That
// leaves room at both ends, so that a deck that rebounds or is overloaded still reads true.
const grams_per_scale = 160_000_000
const empty_deck_grams = grams_per_scale / 4

// The sensor saturates at densities of 1/8 and 7/8, which keeps its modulator stable.
const min_grams = -20_000_000
const max_grams = 100_000_000

pub type NoiseGrams = Int where 0 <= it <= 1_000_000

// A load cell and a second-order delta-sigma modulator, which pushes the error of its one-bit
// output up to high frequencies, where the filter removes it.
pub type Sensor { noise_grams: NoiseGrams, rng: random.Rng, first_sum: Int, second_sum: Int }

// Each byte's load is off by a random amount of up to noise_grams. A seed repeats a stream exactly.
pub fn Sensor.new(seed: Int, noise_grams: NoiseGrams = 20_000) -> Sensor {
  Sensor { noise_grams, rng: random.new(seed), first_sum: 0, second_sum: 0 }
}

// Returns the next 8 * byte_count bits, with a load of `grams` on the deck.
pub fn Sensor.sample(edit self, grams: Int, byte_count: Size) -> List<u8> {
  level = empty_deck_grams + grams.clamp(min_grams, max_grams)
  var bytes = List<u8>()
  for _ in 0..byte_count {
    noise = @rng.below(2 * @noise_grams + 1) - @noise_grams
    bytes.push(@modulate(level + noise))
  }

  bytes
}

// Returns eight bits whose density follows level / grams_per_scale.
fn Sensor.modulate(edit self, level: Int) -> u8 {
  var byte: u8 = 0
  for _ in 0..8 {
    bit = Int(@second_sum > 0)
    @first_sum += level - bit * grams_per_scale
    @second_sum += @first_sum - bit * grams_per_scale + grams_per_scale / 2
    byte = (byte << 1) | u8(bit)
  }

  byte
}

// Returns the load that a weight from this sensor stands for. One count is about 153 g.
pub fn to_grams(weight: Weight) -> Int {
  (weight * grams_per_scale + max_weight / 2) / max_weight - empty_deck_grams
}
