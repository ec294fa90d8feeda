// The integrators and the combs, run on several periods at once, with a lane of a vector for each.

must not panic

import ./registers { Registers }
import ./settings { max_stages }

// A number that wraps. u32 will do for a small gain, and gives twice as many lanes.
pub trait Register: Plain {
  from(number: u64) -> Self
  widened(self) -> u64
  plus(self, other: Self) -> Self
  minus(self, other: Self) -> Self
  times(self, other: Self) -> Self
}

pub u32 is Register {
  fn from(number: u64) -> u32 { u32.wrap(number) }
  fn widened(self) -> u64 { self }
  fn plus(self, other: u32) -> u32 { self +% other }
  fn minus(self, other: u32) -> u32 { self -% other }
  fn times(self, other: u32) -> u32 { self *% other }
}

pub u64 is Register {
  fn from(number: u64) -> u64 { number }
  fn widened(self) -> u64 { self }
  fn plus(self, other: u64) -> u64 { self +% other }
  fn minus(self, other: u64) -> u64 { self -% other }
  fn times(self, other: u64) -> u64 { self *% other }
}

// What a filter keeps between chunks.
pub type Saved { registers: Registers, delays: [u64; max_stages], recent_sums: [u64; 2] }

pub fn Saved.new() -> Saved {
  Saved { registers: [0; max_stages], delays: [0; max_stages], recent_sums: [0; 2] }
}

// The same numbers for n stages, each copied to every lane of a vector.
pub type Cascade<R: Register, lanes, n> {
  registers: [[R; lanes]; n],
  delays: [[R; lanes]; n],
  recent_sums: [[R; lanes]; 2],
}

pub inline fn Cascade.load(saved: Saved) -> Cascade<R, lanes, n> {
  zeros = [R.from(0); lanes]
  var registers = [zeros; n], delays = [zeros; n]
  for stage in 0..n {
    registers[stage] = [R.from(saved.registers[stage]); lanes]
    delays[stage] = [R.from(saved.delays[stage]); lanes]
  }

  [oldest, middle] = saved.recent_sums
  Cascade { registers, delays, recent_sums: [[R.from(oldest); lanes], [R.from(middle); lanes]] }
}

pub inline fn Cascade.save(self, edit saved: Saved) {
  for stage in 0..n {
    saved.registers[stage] = @registers[stage][0].widened()
    saved.delays[stage] = @delays[stage][0].widened()
  }

  saved.recent_sums = [@recent_sums[0][0].widened(), @recent_sums[1][0].widened()]
}

// Takes in `count` steps that each have that spread, and returns the last integrator after each.
// effects_on gives the steps' effects on a stage.
pub inline fn Cascade.integrate(
  edit self,
  count: Int,
  spread: Registers,
  effects_on: fn(Int) -> [R; lanes],
) -> [R; lanes] {
  require 1 <= count <= lanes

  var after = [R.from(0); lanes], before = [after; n], next = effects_on(0)
  for stage in 0..n {
    // Asking a stage ahead gives the processor work to do while it waits for each running sum.
    var added = copy next
    if stage + 1 < n { next = effects_on(stage + 1) }

    for earlier in 0..n {
      if earlier < stage {
        factor = R.from(spread[stage - earlier])
        for k in 0..lanes { added[k] = added[k].plus(before[earlier][k].times(factor)) }
      }
    }

    after = running_sums(added)
    for k in 0..lanes { after[k] = after[k].plus(@registers[stage][k]) }
    for k in 0..lanes { before[stage][k] = after[k].minus(added[k]) }
    @registers[stage] = in_every_lane(after, count - 1)
  }

  after
}

// Takes the last integrator's output for `count` periods. Returns the three sums that the
// correction needs for each, oldest first.
pub inline fn Cascade.comb(edit self, count: Int, integrated: [R; lanes]) -> [[R; lanes]; 3] {
  require 1 <= count <= lanes

  // A true sum fits in a register, so these wrapping differences undo the integrators' wrapping.
  var sums = copy integrated
  for stage in 0..n {
    previous = delayed(sums, count, edit @delays[stage])
    for k in 0..lanes { sums[k] = sums[k].minus(previous[k]) }
  }

  middle = delayed(sums, count, edit @recent_sums[1])
  [delayed(middle, count, edit @recent_sums[0]), middle, sums]
}

// Moves a row along by a lane. `delay` fills the gap, and then keeps the last of `count` values.
inline fn delayed<R: Register, lanes>(
  row: [R; lanes],
  count: Int,
  edit delay: [R; lanes],
) -> [R; lanes] {
  require 1 <= count <= lanes

  var moved = [R.from(0); lanes]
  for k in 0..lanes {
    moved[k] = if k == 0 { delay[lanes - 1] } else { row[k - 1] }
  }

  delay = in_every_lane(row, count - 1)
  moved
}

// The row of indexes makes this one shuffle, where row[lane] would go through memory.
inline fn in_every_lane<R: Register, lanes>(row: [R; lanes], lane: Int) -> [R; lanes] {
  require 0 <= lane < lanes

  indexes = [lane; lanes]
  var copies = [R.from(0); lanes]
  for k in 0..lanes { copies[k] = row[indexes[k]] }
  copies
}

inline fn running_sums<R: Register, lanes>(row: [R; lanes]) -> [R; lanes] {
  sums = carried<R, lanes, 4>(carried<R, lanes, 2>(carried<R, lanes, 1>(row)))
  if lanes > 8 { carried<R, lanes, 8>(sums) } else { sums }
}

// Given running sums that start again every `size` lanes, returns ones that go twice as far.
inline fn carried<R: Register, lanes, size>(sums: [R; lanes]) -> [R; lanes] {
  var carries = [R.from(0); lanes]
  for k in 0..lanes {
    carries[k] = if k % (2 * size) >= size { sums[k / size * size - 1] } else { R.from(0) }
  }

  for k in 0..lanes { carries[k] = sums[k].plus(carries[k]) }
  carries
}
