// The arithmetic of the integrators' registers, which are meant to wrap.
//
// They're linear, even as they wrap, so many bits can go in at once. Afterward each register holds
// what it would if the bits had all been zeros, plus the bits' "effect", which is what they would
// have put into empty registers.

must not panic

part proofs/registers

import ./model { Bits }
import ./proofs/exact
import ./proofs/spreads
import ./settings { max_stages }

pub type Registers = [u64; max_stages]

// Says that the first n registers hold the bits' effect, as far as it fits.
pub spec fn holds(registers: Registers, n: Int, bits: Bits) -> Bool {
  every stage in 0..min(n, max_stages) { registers[stage] == u64.wrap(exact.effect(bits, stage)) }
}

pub spec fn is_spread(spread: Registers, bit_count: Int) -> Bool {
  opaque

  every distance in 0..max_stages { spread[distance] == spreads.spread(distance, bit_count) }
}

// Takes one bit into the first n registers.
pub inline fn step<n>(edit registers: Registers, bit: u64) {
  claim is_step(old registers, registers, n, bit)

  registers[0] = registers[0] +% bit
  for stage in 1..n { registers[stage] = registers[stage] +% registers[stage - 1] }
}

// Undoes a step whose bit was 0.
pub fn step_back(edit registers: Registers) {
  for stage in reverse 1..max_stages { registers[stage] = registers[stage] -% registers[stage - 1] }
}

// Over a run of bits, a register is added spread[d] times to the one that's d stages later. These
// are the spreads of up to 64 bits, and of up to 512 bytes.
pub const bit_spreads: BitSpreads = make_spreads<65>(1)
pub const byte_spreads: ByteSpreads = make_spreads<513>(8)

// The proofs know a large table by its type, and the build checks each entry against that.
type BitSpreads = [Registers; 65] where every count in 0..65 { is_binomial_row(it[count], count) }

type ByteSpreads = [Registers; 513]
  where every size in 0..513 { is_binomial_row(it[size], 8 * size) }

fn is_binomial_row(row: Registers, count: Int) -> Bool {
  require 0 <= count <= 4096

  m = i128(count)
  row[0] == 1
    and row[1] == m
    and 2 * i128(row[2]) == m * (m + 1)
    and 6 * i128(row[3]) == m * (m + 1) * (m + 2)
    and 24 * i128(row[4]) == m * (m + 1) * (m + 2) * (m + 3)
    and 120 * i128(row[5]) == m * (m + 1) * (m + 2) * (m + 3) * (m + 4)
}

fn make_spreads<size>(bits_apart: Int) -> [Registers; size] {
  var rows: [Registers; size] = [[1, 0, 0, 0, 0, 0]; size]
  for row in 1..size {
    rows[row] = rows[row - 1]
    for _ in 0..bits_apart { step<max_stages>(edit rows[row], 0) }
  }

  rows
}

// Takes a run of bits with that spread and that effect into the first n registers.
pub inline fn advance<n>(edit registers: Registers, spread: Registers, effect: Registers) {
  claim is_advance(old registers, registers, n, spread, effect)

  // This is written out because, as a loop, it takes several times as long.
  [a, b, c, d, e, f] = registers
  [_, s1, s2, s3, s4, s5] = spread
  registers[0] = effect[0] +% a
  if n > 1 { registers[1] = effect[1] +% b +% a *% s1 }
  if n > 2 { registers[2] = effect[2] +% c +% a *% s2 +% b *% s1 }
  if n > 3 {
    registers[3] = effect[3] +% d +% a *% s3 +% b *% s2 +% c *% s1
  }

  if n > 4 {
    registers[4] = effect[4] +% e +% a *% s4 +% b *% s3 +% c *% s2 +% d *% s1
  }

  if n > 5 {
    registers[5] = effect[5] +% f +% a *% s5 +% b *% s4 +% c *% s3 +% d *% s2 +% e *% s1
  }
}
