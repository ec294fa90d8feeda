// A simulated weighbridge, for trying the filter without a real one.

pub module

import math { tau }
import random
import ./decimator { Weight, max_weight }

pub const bits_per_second = 1_000_000

// The density of ones is 1/4 for an empty deck, and rises by 1/2 at the rated 80 tonnes. That
// leaves room at both ends, so that a deck that rebounds or is overloaded still reads true.
const grams_per_scale = 160_000_000
const empty_deck_grams = grams_per_scale / 4

// The sensor saturates at densities of 1/8 and 7/8, which leaves its modulator room for the noise.
const min_grams = -20_000_000
const max_grams = 100_000_000

// The modulator's second sum saturates too, as a real one's does, or a load that swings in step
// with it would build it up without limit. A steady load takes it to about an eighth of this.
const max_second_sum = 32 * grams_per_scale

pub type NoiseGrams = Int where 0 <= it <= 1_000_000

// A load cell and a second-order delta-sigma modulator, which pushes the error of its one-bit
// output up to high frequencies, where the filter removes it.
pub type Sensor { noise_grams: NoiseGrams, rng: random.Rng, first_sum: Int, second_sum: Int }
  // The first sum is all the load that the ones haven't yet made up for, so it's never clamped. It
  // stays small because the second sum changes sign, and turns it back, before it can grow further.
  claim @second_sum.abs() <= max_second_sum
  claim @first_sum.abs() <= max_second_sum + 2 * grams_per_scale
  claim if @second_sum > 0 { @first_sum >= -max_second_sum - grams_per_scale }
  claim if @second_sum <= 0 { @first_sum <= max_second_sum + grams_per_scale }

// Each byte's load is off by a random amount of up to noise_grams. A seed repeats a stream exactly.
pub fn Sensor.new(seed: Int, noise_grams: NoiseGrams = 20_000) -> Sensor {
  Sensor { noise_grams, rng: random.new(seed), first_sum: 0, second_sum: 0 }
}

// Returns the next 8 * byte_count bits, with a load of `grams` on the deck.
pub fn Sensor.sample(edit self, grams: Int, byte_count: Size) -> List<u8> {
  spec ones = result.sum(byte => byte.count_ones())
  spec load = 40_000_000 + grams.clamp(-20_000_000, 100_000_000)

  // Whatever loads came before, the ones are this load's share of the bits, give or take the noise
  // and 70 more.
  claim result.size == byte_count
  claim (160_000_000 * ones - 8 * byte_count * load).abs()
    <= 8 * byte_count * old @noise_grams + 160_000_000 * 70
  claim never panics

  level = empty_deck_grams + grams.clamp(min_grams, max_grams)
  var bytes = List<u8>()
  for done in 0..byte_count {
    // The first sum has kept whatever the ones so far fall short by.
    invariant bytes.size == done
    invariant (
      @first_sum
        - old @first_sum
        + grams_per_scale * bytes.sum(byte => byte.count_ones())
        - 8 * done * level
    ).abs() <= 8 * done * @noise_grams

    noise = @rng.below(2 * @noise_grams + 1) - @noise_grams
    bytes.push(@modulate(level + noise))
  }

  bytes
}

// Returns eight bits whose density follows level / grams_per_scale.
fn Sensor.modulate(edit self, level: Int) -> u8 {
  require 0 <= level <= grams_per_scale

  claim @first_sum == old @first_sum + 8 * level - result.count_ones() * grams_per_scale

  var byte: u8 = 0
  for done in 0..8 {
    invariant byte < 1 << done
    invariant @first_sum == old @first_sum + done * level - byte.count_ones() * grams_per_scale

    bit = Int(@second_sum > 0)
    @first_sum += level - bit * grams_per_scale
    rise = @first_sum - bit * grams_per_scale + grams_per_scale / 2
    @second_sum = (@second_sum + rise).clamp(-max_second_sum, max_second_sum)
    byte = (byte << 1) | u8(bit)
  }

  byte
}

// Returns the load that a weight from this sensor stands for. One count is about 153 g.
pub fn to_grams(weight: Weight) -> Int {
  (weight * grams_per_scale + max_weight / 2) / max_weight - empty_deck_grams
}

// A crossing starts with an empty deck. The axles roll on one by one, the lorry stands, they roll
// off in the same order, and the deck is left to settle.
const approach_time = 2s
const axle_gap = 800ms
const standing_time = 8s
const settling_time = 5s

// An axle takes a moment to roll over the edge, and sets the lorry bouncing on its springs.
const roll_seconds = 0.3
const bounce_share = 0.15
const bounce_hertz = 1.8
const bounce_decay_seconds = 0.6

// The axles are listed from the front.
pub data Lorry { axles_kg: List<u16> }

pub fn Lorry.grams(self) -> Int { 1000 * @axles_kg.sum(kg => Int(kg)) }

pub fn Lorry.crossing_time(self) -> Duration {
  approach_time + axle_gap * (2 * @axles_kg.size) + standing_time + settling_time
}

// Returns the load on the deck in grams, at that time after the crossing starts.
pub fn Lorry.load_at(self, elapsed: Duration) -> Int {
  time_on_deck = axle_gap * @axles_kg.size + standing_time
  var kg = 0.0
  for index, axle_kg in @axles_kg {
    since_arrival = elapsed - approach_time - axle_gap * index
    kg += F64(axle_kg)
      * (axle_response(since_arrival) - axle_response(since_arrival - time_on_deck))
  }

  (1000.0 * kg).round().to_int() else panic("a lorry's grams fit in an Int")
}

// Returns the share of an axle's weight that the deck feels, at that time after they meet.
fn axle_response(elapsed: Duration) -> F64 {
  seconds = elapsed.float_seconds()
  if seconds <= 0.0 { return 0.0 }

  bounce = (-seconds / bounce_decay_seconds).exp() * (tau * bounce_hertz * seconds).sin()
  min(seconds / roll_seconds, 1.0) * (1.0 + bounce_share * bounce)
}

// Drives a lorry across, and passes the stream to on_chunk a millisecond at a time.
pub fn Sensor.cross(edit self, lorry: Lorry, on_chunk: fn([u8])) {
  for ms in 0..lorry.crossing_time().ms() {
    on_chunk(@sample(lorry.load_at(Duration.from_ms(ms)), bits_per_second / 8 / 1000))
  }
}
