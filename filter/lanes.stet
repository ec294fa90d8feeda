// The integrators and the combs, run on several periods at once, with a lane of a vector for each.

must not panic

part proofs/lanes

import ./model { Bits, ago }
import ./proofs/exact { combed, effect }
import ./proofs/spreads
import ./registers { Registers, is_spread }
import ./settings { max_stages }

// A number that wraps. u32 will do for a small gain, and gives twice as many lanes.
pub trait Register: Plain {
  from(number: u64) -> Self
  widened(self) -> u64
  plus(self, other: Self) -> Self
  minus(self, other: Self) -> Self
  times(self, other: Self) -> Self
}

pub u32 is Register {
  fn from(number: u64) -> u32 { u32.wrap(number) }
  fn widened(self) -> u64 { self }
  fn plus(self, other: u32) -> u32 { self +% other }
  fn minus(self, other: u32) -> u32 { self -% other }
  fn times(self, other: u32) -> u32 { self *% other }
}

pub u64 is Register {
  fn from(number: u64) -> u64 { number }
  fn widened(self) -> u64 { self }
  fn plus(self, other: u64) -> u64 { self +% other }
  fn minus(self, other: u64) -> u64 { self -% other }
  fn times(self, other: u64) -> u64 { self *% other }
}

// What a filter keeps between chunks.
pub type Saved { registers: Registers, delays: [u64; max_stages], recent_sums: [u64; 2] }

pub fn Saved.new() -> Saved {
  claim every n in 1..max_stages + 1 {
    every ratio in 1..257 {
      result.is_right<u32>([], n, ratio) and result.is_right<u64>([], n, ratio)
    }
  }

  Saved { registers: [0; max_stages], delays: [0; max_stages], recent_sums: [0; 2] }
}

// The same numbers for n stages, each copied to every lane of a vector.
pub type Cascade<R: Register, lanes, n> {
  registers: [[R; lanes]; n],
  delays: [[R; lanes]; n],
  recent_sums: [[R; lanes]; 2],
}

pub inline fn Cascade.load(
  saved: Saved,
  bits: ProofOnly<Bits>,
  ratio: ProofOnly<Int>,
) -> Cascade<R, lanes, n> {
  claim if saved.is_right<R>(bits, n, ratio) {
    result.has_integrated(bits) and result.has_combed(bits, ratio)
  }

  zeros = [R.from(0); lanes]
  var registers = [zeros; n], delays = [zeros; n]
  for stage in 0..n {
    registers[stage] = [R.from(saved.registers[stage]); lanes]
    delays[stage] = [R.from(saved.delays[stage]); lanes]
  }

  [oldest, middle] = saved.recent_sums
  Cascade { registers, delays, recent_sums: [[R.from(oldest); lanes], [R.from(middle); lanes]] }
}

pub inline fn Cascade.save(self, edit saved: Saved, bits: ProofOnly<Bits>, ratio: ProofOnly<Int>) {
  claim if @has_integrated(bits) and @has_combed(bits, ratio) { saved.is_right<R>(bits, n, ratio) }

  for stage in 0..n {
    saved.registers[stage] = @registers[stage][0].widened()
    saved.delays[stage] = @delays[stage][0].widened()
  }

  saved.recent_sums = [@recent_sums[0][0].widened(), @recent_sums[1][0].widened()]
}

// Takes in `count` steps that each have that spread, and returns the last integrator after each.
// effects_on gives the steps' effects on a stage.
pub inline fn Cascade.integrate(
  edit self,
  count: Int,
  spread: Registers,
  steps: ProofOnly<Steps>,
  effects_on: fn(Int) -> [R; lanes],
) -> [R; lanes] {
  require 1 <= count <= lanes, n <= max_stages
  proved require steps.has(count), is_spread(spread, steps.size), @has_integrated(steps.through(0))
  proved require every stage in 0..n { are_added(effects_on(stage), steps, count, stage, 0) }

  claim @has_integrated(steps.through(count)), are_integrated(result, steps, count, n - 1, 1)
  claim @delays == old @delays, @recent_sums == old @recent_sums

  var after = [R.from(0); lanes], before = [after; n], next = effects_on(0)
  for stage in 0..n {
    invariant stage == n or are_added(next, steps, count, stage, 0)
    invariant stage == 0 or are_integrated(after, steps, count, stage - 1, 1)
    invariant every done in 0..stage { are_integrated(before[done], steps, count, done, 0) }

    // Asking a stage ahead gives the processor work to do while it waits for each running sum.
    var added = copy next
    if stage + 1 < n { next = effects_on(stage + 1) }

    for earlier in 0..n {
      invariant are_added(added, steps, count, stage, min(earlier, stage))

      if earlier < stage {
        spec so_far = added
        factor = R.from(spread[stage - earlier])
        for k in 0..lanes { added[k] = added[k].plus(before[earlier][k].times(factor)) }
        proof an_earlier_stage_is_added(
          so_far,
          added,
          before[earlier],
          spread[stage - earlier],
          steps,
          count,
          stage,
          earlier,
        )
      }
    }

    after = running_sums(added)
    spec sums = after
    for k in 0..lanes { after[k] = after[k].plus(@registers[stage][k]) }
    before[stage] = differences(after, added)
    proof a_stage_is_integrated(
      added,
      sums,
      @registers[stage],
      after,
      before[stage],
      steps,
      count,
      stage,
    )
    @registers[stage] = in_every_lane(after, count - 1)
  }

  after
}

// Takes the last integrator's output for `count` periods. Returns the three sums that the
// correction needs for each, oldest first.
pub inline fn Cascade.comb(
  edit self,
  count: Int,
  integrated: [R; lanes],
  periods: ProofOnly<Steps>,
) -> [[R; lanes]; 3] {
  require 1 <= count <= lanes
  proved require periods.has(count), @has_combed(periods.through(0), periods.size)
  proved require are_integrated(integrated, periods, count, n - 1, 1)

  claim @has_combed(periods.through(count), periods.size), @registers == old @registers
  claim are_oldest(result[0], periods, count, n), are_combed(result[1], periods, count, n, n, 0)
  claim are_combed(result[2], periods, count, n, n, 1)

  // A true sum fits in a register, so these wrapping differences undo the integrators' wrapping.
  var sums = copy integrated
  for stage in 0..n {
    invariant are_combed(sums, periods, count, n, stage, 1)

    spec inputs = sums
    previous = delayed(sums, count, edit @delays[stage])
    sums = differences(sums, previous)
    proof a_comb_takes_differences(inputs, previous, sums, periods, count, n, stage)
  }

  prove every k in 1..count + 1 {
    ago(periods.through(k), periods.size) == periods.through(k - 1)
  }

  middle = delayed(sums, count, edit @recent_sums[1])
  [delayed(middle, count, edit @recent_sums[0]), middle, sums]
}

inline fn differences<R: Register, lanes>(row: [R; lanes], less: [R; lanes]) -> [R; lanes] {
  claim every k in 0..lanes { result[k] == row[k].minus(less[k]) }

  var left = copy row
  for k in 0..lanes { left[k] = left[k].minus(less[k]) }
  left
}

// Moves a row along by a lane. `delay` fills the gap, and then keeps the last of `count` values.
inline fn delayed<R: Register, lanes>(
  row: [R; lanes],
  count: Int,
  edit delay: [R; lanes],
) -> [R; lanes] {
  require 1 <= count <= lanes

  claim result[0] == (old delay)[lanes - 1], every k in 1..lanes { result[k] == row[k - 1] }
  claim every k in 0..lanes { delay[k] == row[count - 1] }

  var moved = [R.from(0); lanes]
  for k in 0..lanes {
    moved[k] = if k == 0 { delay[lanes - 1] } else { row[k - 1] }
  }

  delay = in_every_lane(row, count - 1)
  moved
}

// The row of indexes makes this one shuffle, where row[lane] would go through memory.
inline fn in_every_lane<R: Register, lanes>(row: [R; lanes], lane: Int) -> [R; lanes] {
  require 0 <= lane < lanes

  claim every k in 0..lanes { result[k] == row[lane] }

  indexes = [lane; lanes]
  var copies = [R.from(0); lanes]
  for k in 0..lanes { copies[k] = row[indexes[k]] }
  copies
}

inline fn running_sums<R: Register, lanes>(row: [R; lanes]) -> [R; lanes] {
  require lanes <= 16

  claim are_running_sums(result, row)

  sums = carried<R, lanes, 4>(carried<R, lanes, 2>(carried<R, lanes, 1>(row)))
  if lanes > 8 { carried<R, lanes, 8>(sums) } else { sums }
}

// Given running sums that start again every `size` lanes, returns ones that go twice as far.
inline fn carried<R: Register, lanes, size>(sums: [R; lanes]) -> [R; lanes] {
  claim every k in 0..lanes {
    result[k]
      == if k % (2 * size) >= size { sums[k].plus(sums[k / size * size - 1]) } else { sums[k] }
  }

  var carries = [R.from(0); lanes]
  for k in 0..lanes {
    carries[k] = if k % (2 * size) >= size { sums[k / size * size - 1] } else { R.from(0) }
  }

  for k in 0..lanes { carries[k] = sums[k].plus(carries[k]) }
  carries
}
