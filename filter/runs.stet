// Works out with vectors what a run of up to 512 bytes would put into empty integrators. The top of
// columns.stet explains how.

must not panic

part proofs/runs

import ./blocks { Block }
import ./columns { Factors, Lanes, SignedBlock, add_products, add_shifted, is_rewound, total }
import ./model { bits_of }
import ./proofs/digits { byte_at, digit_total, most_digits, pair_total, products }
import ./proofs/exact
import ./proofs/limits
import ./registers { Registers, byte_spreads, holds }
import ./settings { max_stages }

const max_blocks = 8
pub const max_size = 64 * max_blocks

// How many digits a spread can have, by the distance between its stages.
const digit_counts = [1, 2, 3, 5, 6, 7]
const max_digits = 7

// A stage has a column for every two digits of its longest spread, so half of each of digit_counts,
// rounded up. That's 1, 1, 2, 3, 3 and 4 columns, and these are their running totals.
const first_columns: columns.FirstColumns = [0, 1, 2, 4, 7, 10, 14]
const max_columns = 14

// Returns the effect of the bytes on the first n stages.
pub inline fn effect<n>(bytes: [u8]) -> Registers {
  require 1 <= bytes.size <= max_size, n <= max_stages

  claim holds(result, n, bits_of(bytes))

  // Each digit has two sums, since a long chain of multiplications would hold up the loop.
  var sums: [[[Lanes; 2]; max_digits]; n] = [[[[0; 16]; 2]; max_digits]; n]

  // The blocks line up with the run's end. The first gets zeros in front, which have no effect.
  var blocks_after = (bytes.size - 1) >> 6
  var block = blocks.join([0; 64], blocks.load(bytes), 64 * (blocks_after + 1) - bytes.size)
  loop {
    invariant is_block_of(block, bytes, blocks_after),
      are_summed(sums, bytes, blocks_after, [0, 0, 0])
    decreases blocks_after

    blocks.prefetch_ahead(bytes, bytes.size - 64 * blocks_after)
    effects = columns.rewound_effects<n>(block)
    for stage in 0..n {
      for distance in 0..n {
        for digit in 0..max_digits {
          // The sums have every product that comes before this one.
          invariant are_summed(sums, bytes, blocks_after, [stage, distance, digit])

          spec before = sums
          if distance <= stage and digit < digit_counts[distance] {
            digits = spread_digits[blocks_after][distance][digit]
            add_products(
              edit sums[stage][digit][(stage - distance) / 2 % 2],
              digits,
              effects[stage - distance],
            )
          }

          proof a_digit_is_summed(
            before, sums, bytes, blocks_after, block, effects, stage, distance, digit,
          )
        }

        proof a_distance_is_summed(sums, bytes, blocks_after, stage, distance)
      }

      proof a_stage_is_summed(sums, bytes, blocks_after, stage)
    }

    proof a_block_is_summed(sums, bytes, blocks_after)
    if blocks_after == 0 { break }
    block = blocks.load(bytes[bytes.size - 64 * blocks_after..])
    blocks_after -= 1
  }

  var totals: [Lanes; max_columns] = [[0; 16]; max_columns]
  for stage in 0..n {
    invariant are_totaled(totals, bytes, stage, 0)

    for digit in 0..max_digits {
      invariant are_totaled(totals, bytes, stage, digit)

      if digit < digit_counts[stage] {
        var sum = sums[stage][digit][0]
        add_shifted<0>(edit sum, sums[stage][digit][1])
        proof both_sums_make_a_digit(sums, sum, bytes, stage, digit)
        spec before = totals
        column = first_columns[stage] + digit / 2
        if digit % 2 == 0 { totals[column] = sum } else { add_shifted<8>(edit totals[column], sum) }
        proof a_digit_is_totaled(before, totals, sum, bytes, stage, digit)
      }
    }
  }

  spec unpacked = totals
  columns.add_neighbors<max_columns>(edit totals, first_columns[n])
  proof columns_make_the_effect(unpacked, totals[0], bytes, n)
  columns.effect_of(totals[0], first_columns)
}

// The spread from the start of each byte to the end of the run, by how many blocks follow the
// byte's own, by the distance between stages, and by digit.
type SpreadDigits = [[[Block; max_digits]; max_stages]; max_blocks]

// The proofs know the table by this type, and the build checks each entry against it.
type CheckedDigits = SpreadDigits
  where every blocks_after in 0..max_blocks {
    every distance in 0..max_stages {
      every digit in 0..max_digits {
        every k in 0..64 {
          it[blocks_after][distance][digit][k]
            == u8.wrap(byte_spreads[64 * blocks_after + 64 - k][distance] >> (8 * digit))
        }
      }
    }
  }

const spread_digits: CheckedDigits = make_spread_digits()

fn make_spread_digits() -> SpreadDigits {
  var digits: SpreadDigits = [[[[0; 64]; max_digits]; max_stages]; max_blocks]
  for blocks_after in 0..max_blocks {
    for k in 0..64 {
      columns.set_digits(edit digits[blocks_after], k, byte_spreads[64 * blocks_after + 64 - k])
    }
  }

  digits
}
