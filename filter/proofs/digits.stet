// Why the products of columns.stet add up to a run's effect.

import ../model { bits_of, is_set }
import ./exact { effect }
import ./spreads { carried, spread }

// A byte's effect, rewound to just before its first bit. The factors are binomials.
pub spec fn rewound(byte: u8, stage: Int) -> Int {
  opaque

  claim lowest_rewound(stage) <= result <= highest_rewound(stage)
  claim if byte == 0 { result == 0 }

  [a, b, c, d, e, f, g, h] = [
    bit(byte, 0),
    bit(byte, 1),
    bit(byte, 2),
    bit(byte, 3),
    bit(byte, 4),
    bit(byte, 5),
    bit(byte, 6),
    bit(byte, 7),
  ]
  match stage {
    0 => a + b + c + d + e + f + g + h
    1 => -(b + 2 * c + 3 * d + 4 * e + 5 * f + 6 * g + 7 * h)
    2 => c + 3 * d + 6 * e + 10 * f + 15 * g + 21 * h
    3 => -(d + 4 * e + 10 * f + 20 * g + 35 * h)
    4 => e + 5 * f + 15 * g + 35 * h
    5 => -(f + 6 * g + 21 * h)
    else => 0
  }
}

spec fn bit(byte: u8, place: Int) -> Int {
  require 0 <= place < 8

  Int(is_set(byte, place))
}

pub spec fn lowest_rewound(stage: Int) -> Int {
  match stage {
    1 | 5 => -28
    3 => -70
    else => 0
  }
}

pub spec fn highest_rewound(stage: Int) -> Int {
  match stage {
    0 => 8
    2 | 4 => 56
    else => 0
  }
}

// Returns what a digit of that rank is worth.
pub spec fn place_value(digit: Int) -> Int {
  match digit {
    0 => 1
    1 => 1 << 8
    2 => 1 << 16
    3 => 1 << 24
    4 => 1 << 32
    5 => 1 << 40
    6 => 1 << 48
    else => 1 << 56
  }
}

// Returns a base-256 digit of the spread over some bytes.
pub spec fn spread_digit(distance: Int, byte_count: Int, digit: Int) -> Int {
  opaque

  claim 0 <= result < 256

  spread(distance, 8 * byte_count) / place_value(digit) % 256
}

// Zeros in front of a run have no effect, so a run may be read from before its start.
pub spec fn byte_at(run: [u8], at: Int) -> u8 { run.get(at) else 0 }

pub spec fn product(run: [u8], at: Int, stage: Int, distance: Int, digit: Int) -> Int {
  opaque

  spread_digit(distance, run.size - at, digit) * rewound(byte_at(run, at), stage - distance)
}

// Adds up the products of the bytes before `end`.
pub spec fn products(run: [u8], end: Int, stage: Int, distance: Int, digit: Int) -> Int {
  decreases end

  if end <= 0 { return 0 }
  products(run, end - 1, stage, distance, digit) + product(run, end - 1, stage, distance, digit)
}

// Adds up all the products that have that digit.
pub spec fn digit_total(run: [u8], stage: Int, digit: Int) -> Int {
  products(run, run.size, stage, 0, digit)
    + products(run, run.size, stage, 1, digit)
    + products(run, run.size, stage, 2, digit)
    + products(run, run.size, stage, 3, digit)
    + products(run, run.size, stage, 4, digit)
    + products(run, run.size, stage, 5, digit)
}

// The total of a column for two digits.
pub spec fn pair_total(run: [u8], stage: Int, digit: Int) -> Int {
  digit_total(run, stage, digit) + 256 * digit_total(run, stage, digit + 1)
}

spec fn all_digits(run: [u8], end: Int, stage: Int) -> Int {
  all_products(run, end, stage, 0)
    + all_products(run, end, stage, 1)
    + all_products(run, end, stage, 2)
    + all_products(run, end, stage, 3)
    + all_products(run, end, stage, 4)
    + all_products(run, end, stage, 5)
}

spec fn all_products(run: [u8], end: Int, stage: Int, distance: Int) -> Int {
  opaque

  products(run, end, stage, distance, 0)
    + (1 << 8) * products(run, end, stage, distance, 1)
    + (1 << 16) * products(run, end, stage, distance, 2)
    + (1 << 24) * products(run, end, stage, distance, 3)
    + (1 << 32) * products(run, end, stage, distance, 4)
    + (1 << 40) * products(run, end, stage, distance, 5)
    + (1 << 48) * products(run, end, stage, distance, 6)
}

pub proof fn digits_make_the_effect(run: [u8], stage: Int) {
  require run.size <= 512, 0 <= stage < 6
  claim effect(bits_of(run), stage)
    == pair_total(run, stage, 0)
      + (1 << 16) * pair_total(run, stage, 2)
      + (1 << 32) * pair_total(run, stage, 4)
      + (1 << 48) * digit_total(run, stage, 6)

  bytes_add_up(run, run.size, stage)
}

proof fn bytes_add_up(run: [u8], end: Int, stage: Int) {
  require 0 <= end <= run.size <= 512, 0 <= stage < 6
  decreases end
  claim effect(bits_of(run), stage)
    == all_digits(run, end, stage) + effect(bits_of(run[end..]), stage)

  if end > 0 {
    bytes_add_up(run, end - 1, stage)
    byte = run[end - 1]
    spreads.bits_join([byte], run[end..])
    spreads.effects_join(bits_of([byte]), bits_of(run[end..]), stage)
    rewinding_is_carrying(byte, 8 * (run.size - end), 8 * (run.size - (end - 1)), stage)

    // The byte's digits make up its share at each distance.
    prove every distance in 0..6 {
      all_products(run, end, stage, distance)
        == all_products(run, end - 1, stage, distance)
          + share(byte, 8 * (run.size - (end - 1)), stage, distance)
    } by {
      a_byte_adds_its_share(run, end, stage, distance)
    }
  }
}

spec fn share(byte: u8, count: Int, stage: Int, distance: Int) -> Int {
  opaque

  spread(distance, count) * rewound(byte, stage - distance)
}

proof fn a_byte_adds_its_share(run: [u8], end: Int, stage: Int, distance: Int) {
  require 1 <= end <= run.size <= 512, 0 <= distance < 6

  spec left = run.size - (end - 1)
  claim all_products(run, end, stage, distance)
    == all_products(run, end - 1, stage, distance) + share(run[end - 1], 8 * left, stage, distance)

  spreads_are_short(distance, left)
  prove spread(distance, 8 * left)
    == spread_digit(distance, left, 0)
      + (1 << 8) * spread_digit(distance, left, 1)
      + (1 << 16) * spread_digit(distance, left, 2)
      + (1 << 24) * spread_digit(distance, left, 3)
      + (1 << 32) * spread_digit(distance, left, 4)
      + (1 << 40) * spread_digit(distance, left, 5)
      + (1 << 48) * spread_digit(distance, left, 6)
}

// How many digits a spread over 512 bytes has.
pub spec fn most_digits(distance: Int) -> Int {
  if distance < 3 { distance + 1 } else { distance + 2 }
}

pub proof fn spreads_are_short(distance: Int, byte_count: Int) {
  require 0 <= distance < 6, byte_count <= 512
  claim spread(distance, 8 * byte_count) < place_value(most_digits(distance))

  spreads.spreads_are_binomials(4096)
  spreads.spreads_grow(distance, 8 * byte_count, 4096)
}

proof fn rewinding_is_carrying(byte: u8, count: Int, longer: Int, stage: Int) {
  require count >= 0, longer == count + 8, 0 <= stage < 6
  claim carried(bits_of([byte]), count, stage)
    == share(byte, longer, stage, 0)
      + share(byte, longer, stage, 1)
      + share(byte, longer, stage, 2)
      + share(byte, longer, stage, 3)
      + share(byte, longer, stage, 4)
      + share(byte, longer, stage, 5)

  a_byte_more(count)
  effect_of_a_byte(byte)
  cases stage
}

proof fn a_byte_more(m: Int) {
  require m >= 0
  claim spread(1, m + 8) == spread(1, m) + 8
  claim spread(2, m + 8) == spread(2, m) + 8 * spread(1, m) + 36
  claim spread(3, m + 8) == spread(3, m) + 8 * spread(2, m) + 36 * spread(1, m) + 120
  claim spread(4, m + 8)
    == spread(4, m) + 8 * spread(3, m) + 36 * spread(2, m) + 120 * spread(1, m) + 330
  claim spread(5, m + 8)
    == spread(5, m)
      + 8 * spread(4, m)
      + 36 * spread(3, m)
      + 120 * spread(2, m)
      + 330 * spread(1, m)
      + 792
}

proof fn effect_of_a_byte(byte: u8) {
  claim every stage in 0..6 { effect(bits_of([byte]), stage) == unwound(byte, stage) }
}

spec fn unwound(byte: u8, stage: Int) -> Int {
  rewound(byte, stage)
    + 8 * rewound(byte, stage - 1)
    + 36 * rewound(byte, stage - 2)
    + 120 * rewound(byte, stage - 3)
    + 330 * rewound(byte, stage - 4)
    + 792 * rewound(byte, stage - 5)
}
