// The vector steps that work out what many bytes would put into empty integrators.
//
// 1. Look up each byte's own effect, rewound to just before its first bit. That fits in an i8.
// 2. Multiply those by the spread from each byte to the end of its run, and add up the products in
//    16 lanes. The processor multiplies bytes, so a spread is cut into base-256 digits, and each
//    two digits of a stage get their own "column" of lanes.
// 3. Add up each column's lanes, and put a stage's columns together in 64 bits.
//
// A column's total always fits in an i32, as proofs/limits.stet shows.

must not panic

part proofs/columns

import ./blocks { Block }
import ./proofs/digits { byte_at, products, rewound, spread_digit }
import ./registers { Registers }
import ./settings { max_stages }

pub type Lanes = [i32; 16]
pub type SignedBlock = [i8; 64]

// Where each stage's columns start, and where the last one's end.
pub type FirstColumns = [Column; max_stages + 1]
type Column = Int where 0 <= it < 16

// Once it's rewound, a byte's first bit only affects stage 0, and its second only stages 0 and 1.
// So tables of 64 entries will do, and a vector can hold one of those.
pub inline fn rewound_effects<n>(bytes: Block) -> [SignedBlock; n] {
  claim every stage in 0..n { is_rewound(result[stage], bytes, stage) }

  var effects: [SignedBlock; n] = [[0; 64]; n]
  for k in 0..64 { effects[0][k] = i8(bytes[k].count_ones()) }
  prove is_rewound(effects[0], bytes, 0) by { ones_are_counted(effects[0], bytes) }
  for stage in 1..n {
    for k in 0..64 {
      invariant every done in 0..k { effects[stage][done] == rewound(bytes[done], stage) }

      effect = six_bit_effects[stage][Int(bytes[k] & 63)]
      proof six_bits_are_enough(bytes[k], stage)
      effects[stage][k] = if stage == 1 and bytes[k] & 64 != 0 { effect -% 1 } else { effect }
    }
  }

  effects
}

// Adds four products to each lane. With this shape it's a single instruction.
pub inline fn add_products(edit lanes: Lanes, a: Block, b: SignedBlock) {
  claim has_added_products(old lanes, lanes, a, b)

  for k in 0..16 {
    lanes[k] = lanes[k] +% (
      i32(a[4 * k]) * i32(b[4 * k]) + i32(a[4 * k + 1]) * i32(b[4 * k + 1])
        + i32(a[4 * k + 2]) * i32(b[4 * k + 2]) + i32(a[4 * k + 3]) * i32(b[4 * k + 3])
    )
  }
}

// Adds lanes that stand for 2^shift times as much.
pub inline fn add_shifted<shift>(edit lanes: Lanes, more: Lanes) {
  claim has_added(old lanes, lanes, more, 1 << shift)

  for k in 0..16 { lanes[k] = lanes[k] +% (more[k] <<% shift) }
}

// Each round adds neighboring lanes in pairs, so this many make one total of a column's 16.
const pairing_rounds = 4

// Adds up the lanes of each of the first `used` columns, and packs the totals, in order, into
// columns[0]. It takes the columns two at a time, so there has to be an even number.
pub inline fn add_neighbors<size>(edit columns: [Lanes; size], used: Int) {
  proved require size % 2 == 0, 1 <= used <= size <= 16

  claim every column in 0..used { columns[0][column] == total((old columns)[column], 64, 0) }

  spec before = columns
  for round in 1..pairing_rounds + 1 {
    invariant are_grouped(columns, before, round - 1, 0, used * (16 >> (round - 1)))

    for row in 0..size / 2 {
      invariant are_grouped(columns, before, round, 0, min(16 * row, used * (16 >> round)))

      if row << round < used {
        columns[row] = pair_sums(columns[2 * row], columns[2 * row + 1])
      }
    }
  }
}

inline fn pair_sums(a: Lanes, b: Lanes) -> Lanes {
  claim every k in 0..8 { result[k] == a[2 * k] +% a[2 * k + 1] }
  claim every k in 8..16 { result[k] == b[2 * k - 16] +% b[2 * k - 15] }

  var sums: Lanes = [0; 16]
  for k in 0..16 {
    sums[k] = if k < 8 { a[2 * k] +% a[2 * k + 1] } else { b[2 * k - 16] +% b[2 * k - 15] }
  }

  sums
}

// Puts an effect together from the columns' totals.
pub inline fn effect_of(totals: Lanes, first_columns: FirstColumns) -> Registers {
  [
    on_stage(totals, first_columns[0], first_columns[1]),
    on_stage(totals, first_columns[1], first_columns[2]),
    on_stage(totals, first_columns[2], first_columns[3]),
    on_stage(totals, first_columns[3], first_columns[4]),
    on_stage(totals, first_columns[4], first_columns[5]),
    on_stage(totals, first_columns[5], first_columns[6]),
  ]
}

// A column can be negative, since rewound effects can, but a stage's sum never is.
inline fn on_stage(totals: Lanes, first: Column, end: Column) -> u64 {
  var sum = Int(totals[first])
  if first + 1 < end { sum = sum +% (Int(totals[first + 1]) <<% 16) }
  if first + 2 < end { sum = sum +% (Int(totals[first + 2]) <<% 32) }
  if first + 3 < end { sum = sum +% (Int(totals[first + 3]) <<% 48) }
  u64.wrap(sum)
}

// Cuts the spread for place k of a block into digits, which are by distance and then lowest first.
pub fn set_digits<count>(edit digits: [[Block; count]; max_stages], k: Int, spread: Registers) {
  require 0 <= k < 64

  for distance in 0..max_stages {
    for digit in 0..count {
      digits[distance][digit][k] = u8.wrap(spread[distance] >> (8 * digit))
    }
  }
}

// The rewound effect on each stage of each byte below 64.
const six_bit_effects = make_six_bit_effects()

fn make_six_bit_effects() -> [SignedBlock; max_stages] {
  var effects: [SignedBlock; max_stages] = [[0; 64]; max_stages]
  for byte in 0..64 {
    var effect: Registers = [0; max_stages]
    for bit in reverse 0..8 {
      registers.step<max_stages>(edit effect, u64((byte >> bit) & 1))
    }

    for _ in 0..8 { registers.step_back(edit effect) }
    for stage in 0..max_stages { effects[stage][byte] = i8.wrap(effect[stage]) }
  }

  effects
}
