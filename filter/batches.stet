// Works out with vectors what each "step" of a batch would put into empty integrators. The top of
// columns.stet explains how. A wide batch has eight steps of 8, 16 or 32 bytes, whose effects are
// u64s. A narrow one has sixteen steps of 8 bytes, whose effects are u32s. A longer step goes
// alone.

must not panic

import ./blocks { Block }
import ./columns { Lanes, SignedBlock, add_products }
import ./registers { Registers, byte_spreads }
import ./settings { max_stages }

// A batch is shuffled so that each of its blocks has `width` bytes from every step. Then all of a
// step's products land in the same lanes.
data Shape { width: Int, block_count: Int }

// The first three are wide, and their index is their `scale`. Then come the narrow one, and single
// steps of one block and of two.
const shapes = [
  Shape { width: 8, block_count: 1 },
  Shape { width: 8, block_count: 2 },
  Shape { width: 8, block_count: 4 },
  Shape { width: 4, block_count: 2 },
  Shape { width: 64, block_count: 1 },
  Shape { width: 64, block_count: 2 },
]

const shape_count = 6
const narrow_shape = 3
const max_blocks = 4
const max_digits = 6

// The rewound effects of each shuffled block on n stages.
pub type Batch<n, block_count> { rewound: [[SignedBlock; n]; block_count] }

// Starts on a wide batch, whose steps have 8 << scale bytes.
pub inline fn wide<n, scale>(bytes: [Block; 1 << scale]) -> Batch<n, 1 << scale> {
  var shuffled = copy bytes
  for _ in 0..scale {
    before = shuffled
    for pair in 0..(1 << scale) / 2 {
      [evens, odds] = unzipped<8>(before[2 * pair], before[2 * pair + 1])
      shuffled[pair] = evens
      shuffled[(1 << scale) / 2 + pair] = odds
    }
  }

  Batch.of_shuffled(shuffled)
}

pub inline fn narrow<n>(bytes: [Block; 2]) -> Batch<n, 2> {
  Batch.of_shuffled(unzipped<4>(bytes[0], bytes[1]))
}

inline fn Batch.of_shuffled(shuffled: [Block; block_count]) -> Batch<n, block_count> {
  var rewound: [[SignedBlock; n]; block_count] = [[[0; 64]; n]; block_count]
  for block in 0..block_count { rewound[block] = columns.rewound_effects<n>(shuffled[block]) }
  Batch { rewound }
}

// Cuts two blocks into pieces of `width` bytes, and returns the even pieces and the odd ones.
inline fn unzipped<width>(first: Block, second: Block) -> [Block; 2] {
  var halves: [Block; 2] = [[0; 64]; 2]
  for half in 0..2 {
    for k in 0..64 {
      at = (2 * (k / width) + half) * width + k % width
      halves[half][k] = if at < 64 { first[at] } else { second[at - 64] }
    }
  }

  halves
}

// Returns the effect of each step of a wide batch on one stage.
pub inline fn Batch.wide_effects<n, block_count, scale>(self, stage: Int) -> [u64; 8] {
  require 0 <= stage < n

  if stage < small_stage_counts[scale] { return pair_totals(@column<scale, 0, max_digits>(stage)) }

  var effects = pair_totals(@column<scale, 0, 2>(stage))
  high = pair_totals(@column<scale, 2, max_digits>(stage))
  for k in 0..8 { effects[k] = effects[k] +% (high[k] <<% 16) }
  effects
}

// On this many stages, by scale, any effect fits in an i32. So one column can take all their
// digits.
const small_stage_counts = [6, 5, 4]

// Returns the effect of each step of a narrow batch on one stage.
pub inline fn Batch.narrow_effects(self, stage: Int) -> [u32; 16] {
  require 0 <= stage < n

  column = @column<narrow_shape, 0, max_digits>(stage)
  var effects = [u32(0); 16]
  for k in 0..16 { effects[k] = u32.wrap(column[k]) }
  effects
}

// Returns the effect of a single step that fills one or two blocks.
pub inline fn single_effect<n, block_count>(bytes: [Block; block_count]) -> Registers {
  batch = Batch<n, block_count>.of_shuffled(bytes)
  var totals: [Lanes; 12] = [[0; 16]; 12]
  for stage in 0..n {
    at = first_columns[stage]
    if stage < 3 {
      // Any effect on the first three stages fits in an i32, so one column takes all their digits.
      totals[at] = batch.column<narrow_shape + block_count, 0, 4>(stage)
    } else {
      totals[at] = batch.column<narrow_shape + block_count, 0, 2>(stage)
      totals[at + 1] = batch.column<narrow_shape + block_count, 2, 4>(stage)
      if stage > 3 {
        totals[at + 2] = batch.column<narrow_shape + block_count, 4, 6>(stage)
      }
    }
  }

  columns.add_neighbors<4, 12>(edit totals, first_columns[n])
  columns.effect_of(totals[0], first_columns)
}

// The columns of a single step.
const first_columns: columns.FirstColumns = [0, 1, 2, 3, 5, 8, 11]

// Returns the part of the effects on a stage that comes from digits first..end of the spreads.
inline fn Batch.column<n, block_count, shape, first, end>(self, stage: Int) -> Lanes {
  require 0 <= stage < n

  var total: Lanes = [0; 16]
  for digit in first..end {
    if digit >= digit_counts[shape][0][stage] { continue }

    // A long chain of multiplications would hold everything up, so it's shared among several sums.
    product_count = (stage + 1 - digit) * block_count
    sum_count = if product_count > 8 { 4 } else if product_count > 4 { 2 } else { 1 }
    var sums: [Lanes; 4] = [[0; 16]; 4]
    for distance in reverse 0..n {
      for block in 0..block_count {
        if distance <= stage and digit < digit_counts[shape][block][distance] {
          digits = spread_digits[shape][block][distance][digit]
          add_products(edit sums[block % sum_count], digits, @rewound[block][stage - distance])
        }
      }
    }

    for k in 0..16 {
      sum = (sums[0][k] +% sums[1][k]) +% (sums[2][k] +% sums[3][k])
      total[k] = total[k] +% (sum <<% (8 * (digit - first) % 32))
    }
  }

  total
}

// Adds up each pair of lanes. Going through bytes costs nothing, and lets a pair be one u64.
inline fn pair_totals(lanes: Lanes) -> [u64; 8] {
  var bytes: Block = [0; 64], totals = [u64(0); 8]
  for k in 0..16 { bytes.store_le32(4 * k, u32.wrap(lanes[k])) }
  for k in 0..8 {
    pair = bytes.load_le64(8 * k)
    totals[k] = u64.wrap(Int.wrap(pair +% (pair <<% 32)) >> 32)
  }

  totals
}

// The spread from the start of each byte to the end of its step, by shape, block, the distance
// between stages, and digit.
type SpreadDigits = [[[[Block; max_digits]; max_stages]; max_blocks]; shape_count]

const spread_digits = make_spread_digits()

fn make_spread_digits() -> SpreadDigits {
  var digits: SpreadDigits = [[[[[0; 64]; max_digits]; max_stages]; max_blocks]; shape_count]
  for index, shape in shapes {
    for block in 0..shape.block_count {
      for k in 0..64 {
        spread = byte_spreads[(shape.block_count - block) * shape.width - k % shape.width]
        columns.set_digits(edit digits[index][block], k, spread)
      }
    }
  }

  digits
}

// How many of those digits have to be multiplied, since the rest are all zeros.
const digit_counts = make_digit_counts()

fn make_digit_counts() -> [[[Int; max_stages]; max_blocks]; shape_count] {
  var counts = [[[0; max_stages]; max_blocks]; shape_count]
  for shape in 0..shape_count {
    for block in 0..max_blocks {
      for distance, digits in spread_digits[shape][block] {
        if digits.find_last_where(row => row != [0; 64]) is some(last) {
          counts[shape][block][distance] = last + 1
        }
      }
    }
  }

  counts
}
