// Works out with vectors what each "step" of a batch would put into empty integrators. The top of
// columns.stet explains how. A wide batch has eight steps of 8, 16 or 32 bytes, whose effects are
// u64s. A narrow one has sixteen steps of 8 bytes, whose effects are u32s. A longer step goes
// alone.

must not panic

part proofs/batch_columns, proofs/batch_effects

import ./blocks { Block }
import ./columns { Factors, Lanes, SignedBlock, add_products }
import ./proofs/digits { byte_at, digit_total, place_value, products, rewound, spread_digit }
import ./proofs/exact
import ./proofs/limits
import ./proofs/spreads
import ./model { bits_of }
import ./registers { Registers, byte_spreads, holds }
import ./settings { max_stages }

// A batch is shuffled so that each of its blocks has `width` bytes from every step. Then all of a
// step's products land in the same lanes.
data Shape { width: Int, block_count: Int }

// The first three are wide, and their index is their `shift`. Then come the narrow one, and single
// steps of one block and of two.
const shapes = [
  Shape { width: 8, block_count: 1 },
  Shape { width: 8, block_count: 2 },
  Shape { width: 8, block_count: 4 },
  Shape { width: 4, block_count: 2 },
  Shape { width: 64, block_count: 1 },
  Shape { width: 64, block_count: 2 },
]

const shape_count = 6
const narrow_shape = 3
const one_block_shape = 4
const two_block_shape = 5
const max_blocks = 4
const max_digits = 6

// The rewound effects of each shuffled block on n stages. The proofs also keep the bytes, in their
// own order.
pub type Batch<n, block_count, shape> {
  rewound: [[SignedBlock; n]; block_count],
  pub readonly bytes: ProofOnly<List<u8>>,
}
  claim are_rewound(@rewound, @bytes, shape)

// Starts on a wide batch, whose steps have 8 << shift bytes.
pub inline fn wide<n, shift>(bytes: [Block; 1 << shift]) -> Batch<n, 1 << shift, shift> {
  require shift <= 2

  claim result.bytes == bytes_of(bytes)

  var shuffled = copy bytes
  for _ in 0..shift {
    before = shuffled
    for pair in 0..(1 << shift) / 2 {
      [evens, odds] = unzipped<8>(before[2 * pair], before[2 * pair + 1])
      shuffled[pair] = evens
      shuffled[(1 << shift) / 2 + pair] = odds
    }
  }

  prove is_shuffle(shuffled, bytes_of(bytes), shift)
  Batch.of_shuffled(shuffled, proof_only(bytes_of(bytes)))
}

pub inline fn narrow<n>(bytes: [Block; 2]) -> Batch<n, 2, narrow_shape> {
  claim result.bytes == bytes_of(bytes)

  Batch.of_shuffled(unzipped<4>(bytes[0], bytes[1]), proof_only(bytes_of(bytes)))
}

inline fn Batch.of_shuffled(
  shuffled: [Block; block_count],
  bytes: ProofOnly<List<u8>>,
) -> Batch<n, block_count, shape> {
  proved require shape < shape_count,
    block_count == blocks_in(shape),
    is_shuffle(shuffled, bytes, shape)

  claim result.bytes == bytes

  var rewound: [[SignedBlock; n]; block_count] = [[[0; 64]; n]; block_count]
  for block in 0..block_count {
    invariant every done in 0..block {
      every stage in 0..n {
        is_rewound_shuffle(rewound[done][stage], bytes, shape, done, stage)
      }
    }

    rewound[block] = columns.rewound_effects<n>(shuffled[block])
  }

  Batch { rewound, bytes }
}

// Cuts two blocks into pieces of `width` bytes, and returns the even pieces and the odd ones.
inline fn unzipped<width>(first: Block, second: Block) -> [Block; 2] {
  claim every half in 0..2 {
    every k in 0..64 {
      at = (2 * (k / width) + half) * width + k % width
      result[half][k] == if at < 64 { first[at] } else { second[at - 64] }
    }
  }

  var halves: [Block; 2] = [[0; 64]; 2]
  for half in 0..2 {
    for k in 0..64 {
      at = (2 * (k / width) + half) * width + k % width
      halves[half][k] = if at < 64 { first[at] } else { second[at - 64] }
    }
  }

  halves
}

// Returns the effect of each step of a wide batch on one stage. Its shape is its shift.
pub inline fn Batch.wide_effects(self, stage: Int) -> [u64; 8] {
  require 0 <= stage < n <= max_stages, shape <= 2

  claim every step in 0..8 {
    result[step] == u64.wrap(step_effect(@bytes, 8 << shape, step, stage))
  }

  proof wide_columns_fit(@bytes, shape, stage)
  if stage < small_stage_counts[shape] { return pair_totals(@column<0, max_digits>(stage)) }

  var effects = pair_totals(@column<0, 2>(stage))
  high = pair_totals(@column<2, max_digits>(stage))
  for k in 0..8 { effects[k] = effects[k] +% (high[k] <<% 16) }
  effects
}

// On this many stages, by shift, any effect fits in an i32. So one column can take all their
// digits.
const small_stage_counts = [6, 5, 4]

// Returns the effect of each step of a narrow batch on one stage.
pub inline fn Batch.narrow_effects(self, stage: Int) -> [u32; 16] {
  require 0 <= stage < n <= 4, shape == narrow_shape

  claim every step in 0..16 {
    result[step] == u32.wrap(step_effect(@bytes, 8, step, stage))
  }

  column = @column<0, max_digits>(stage)
  proof columns.narrow_totals(column)
  proof narrow_columns_are_effects(@bytes, stage)
  var effects = [u32(0); 16]
  for k in 0..16 { effects[k] = u32.wrap(column[k]) }
  effects
}

// Returns the effect of a single step that fills one or two blocks.
pub inline fn single_effect<n, block_count>(bytes: [Block; block_count]) -> Registers {
  require n <= max_stages, block_count <= 2

  claim holds(result, n, bits_of(bytes_of(bytes)))

  if block_count == 1 {
    effect_in_shape<n, block_count, one_block_shape>(bytes)
  } else {
    effect_in_shape<n, block_count, two_block_shape>(bytes)
  }
}

inline fn effect_in_shape<n, block_count, shape>(bytes: [Block; block_count]) -> Registers {
  require n <= max_stages

  claim holds(result, n, bits_of(bytes_of(bytes)))

  batch = Batch<n, block_count, shape>.of_shuffled(bytes, proof_only(bytes_of(bytes)))
  var totals: [Lanes; max_columns] = [[0; 16]; max_columns]
  for stage in 0..n {
    at = first_columns[stage]
    if stage < 3 {
      // Any effect on the first three stages fits in an i32, so one column takes all their digits.
      totals[at] = batch.column<0, 4>(stage)
    } else {
      totals[at] = batch.column<0, 2>(stage)
      totals[at + 1] = batch.column<2, 4>(stage)
      if stage > 3 { totals[at + 2] = batch.column<4, 6>(stage) }
    }
  }

  spec unpacked = totals
  columns.add_neighbors<max_columns>(edit totals, first_columns[n])
  proof columns_make_a_single_effect(unpacked, totals[0], bytes_of(bytes), shape, n)
  columns.effect_of(totals[0], first_columns)
}

// A single step has one column for each of the first three stages. Over its 128 bytes at most, the
// other three have spreads of 4, 5 and 6 digits, at two to a column. That's 1, 1, 1, 2, 3 and 3
// columns, and these are their running totals.
const first_columns: columns.FirstColumns = [0, 1, 2, 3, 5, 8, 11]

// This has one to spare, since add_neighbors needs an even number.
const max_columns = 12

// Returns the part of the effects on a stage that comes from digits first..end of the spreads.
inline fn Batch.column<n, block_count, shape, first, end>(self, stage: Int) -> Lanes {
  require 0 <= stage < n <= max_stages
  proved require end <= max_digits, min(digit_counts[shape][0][stage], end) <= first + 4

  claim is_column(result, @bytes, shape, stage, first, end)

  var total: Lanes = [0; 16]
  proof no_digits_make_a_column(@bytes, shape, stage, first)
  for digit in first..end {
    invariant is_column(total, @bytes, shape, stage, first, digit)

    spec goal = Goal { bytes: @bytes, shape, stage, digit }
    if digit >= digit_counts[shape][0][stage] {
      proof goal.is_all_zeros(total, first)
      continue
    }

    // A long chain of multiplications would hold everything up, so it's shared among several sums.
    product_count = (stage + 1 - digit) * block_count
    sum_count = if product_count > 8 { 4 } else if product_count > 4 { 2 } else { 1 }
    var sums: [Lanes; 4] = [[0; 16]; 4]
    proof goal.starts(n)
    for distance in reverse 0..n {
      for block in 0..block_count {
        invariant goal.is_reached(sums, distance, block)

        if distance <= stage and digit < digit_counts[shape][block][distance] {
          spec before = sums
          digits = spread_digits[shape][block][distance][digit]
          add_products(edit sums[block % sum_count], digits, @rewound[block][stage - distance])
          proof goal.multiplies(
            before,
            sums,
            @rewound[block][stage - distance],
            distance,
            block,
            block % sum_count,
          )
        } else {
          proof goal.skips(sums, distance, block)
        }
      }
    }

    spec lower_digits = total
    for k in 0..16 {
      sum = (sums[0][k] +% sums[1][k]) +% (sums[2][k] +% sums[3][k])
      total[k] = total[k] +% (sum <<% (8 * (digit - first) % 32))
    }

    proof goal.joins_its_column(lower_digits, total, sums, first)
  }

  total
}

// Adds up each pair of lanes. Going through bytes costs nothing, and lets a pair be one u64.
inline fn pair_totals(lanes: Lanes) -> [u64; 8] {
  claim every k in 0..8 { result[k] == u64.wrap(columns.total(lanes, 8, k)) }

  proof columns.narrow_totals(lanes)
  var bytes: Block = [0; 64], totals = [u64(0); 8]
  for k in 0..16 {
    invariant every done in 0..k { bytes.load_le32(4 * done) == u32.wrap(lanes[done]) }

    bytes.store_le32(4 * k, u32.wrap(lanes[k]))
  }

  for k in 0..8 {
    pair = bytes.load_le64(8 * k)
    totals[k] = u64.wrap(Int.wrap(pair +% (pair <<% 32)) >> 32)
  }

  totals
}

// The spread from the start of each byte to the end of its step, by shape, block, the distance
// between stages, and digit.
type SpreadDigits = [[[[Block; max_digits]; max_stages]; max_blocks]; shape_count]

// The proofs know the table by this type, and the build checks each entry against it.
type CheckedDigits = SpreadDigits
  where every shape in 0..shape_count {
    every block in 0..shapes[shape].block_count {
      every distance in 0..max_stages {
        every digit in 0..max_digits {
          every k in 0..64 {
            it[shape][block][distance][digit][k]
              == u8.wrap(byte_spreads[bytes_left(shape, block, k)][distance] >> (8 * digit))
          }
        }
      }
    }
  }

// Returns how many bytes there are from place k of a shuffled block to the end of its step.
fn bytes_left(shape: Int, block: Int, k: Int) -> Int {
  require 0 <= shape < shape_count, 0 <= block < max_blocks, 0 <= k < 64

  (shapes[shape].block_count - block) * shapes[shape].width - k % shapes[shape].width
}

const spread_digits: CheckedDigits = make_spread_digits()

fn make_spread_digits() -> SpreadDigits {
  var digits: SpreadDigits = [[[[[0; 64]; max_digits]; max_stages]; max_blocks]; shape_count]
  for index, shape in shapes {
    for block in 0..shape.block_count {
      for k in 0..64 {
        spread = byte_spreads[bytes_left(index, block, k)]
        columns.set_digits(edit digits[index][block], k, spread)
      }
    }
  }

  digits
}

// How many of those digits have to be multiplied, since the rest are all zeros.
type DigitCounts = [[[Int; max_stages]; max_blocks]; shape_count]

// The first block's count for a stage also covers every block, and every distance up to that stage.
type CheckedCounts = DigitCounts
  where every shape in 0..shape_count {
    every block in 0..max_blocks {
      every distance in 0..max_stages {
        count = it[shape][block][distance]
        (every stage in distance..max_stages { count <= it[shape][0][stage] })
          and every digit in 0..max_digits {
            digit < count or spread_digits[shape][block][distance][digit] == [0; 64]
          }
      }
    }
  }

const digit_counts: CheckedCounts = make_digit_counts()

fn make_digit_counts() -> DigitCounts {
  var counts = [[[0; max_stages]; max_blocks]; shape_count]
  for shape in 0..shape_count {
    for block in 0..max_blocks {
      for distance, digits in spread_digits[shape][block] {
        if digits.find_last_where(row => row != [0; 64]) is some(last) {
          counts[shape][block][distance] = last + 1
        }
      }
    }
  }

  counts
}
