// What each vector step does to the total of some lanes.
//
// A block may hold `width` bytes from each of several steps, and a lane stands for four bytes.

part of columns

pub spec fn is_rewound(effects: SignedBlock, bytes: Block, stage: Int) -> Bool {
  every k in 0..64 { effects[k] == rewound(bytes[k], stage) }
}

proof fn ones_are_counted(effects: SignedBlock, bytes: Block) {
  require every k in 0..64 { effects[k] == bytes[k].count_ones() }
  claim is_rewound(effects, bytes, 0)
}

proof fn six_bits_are_enough(byte: u8, stage: Int) {
  require 1 <= stage < 6
  claim rewound(byte, stage)
    == six_bit_effects[stage][Int(byte & 63)] - Int(stage == 1 and byte & 64 != 0)
}

pub spec fn is_step_of_block(width: Int, step: Int) -> Bool {
  width == 4 and 0 <= step < 16 or width == 8 and 0 <= step < 8 or width == 64 and step == 0
}

// Adds up the lanes that belong to a step.
pub spec fn total(lanes: Lanes, width: Int, step: Int) -> i32 {
  opaque

  i32.wrap(lane_sum(lanes, first_lane(width, step), first_lane(width, step + 1)))
}

spec fn first_lane(width: Int, step: Int) -> Int {
  if width == 4 { step } else if width == 8 { 2 * step } else { 16 * step }
}

spec fn lane_sum(lanes: Lanes, first: Int, end: Int) -> Int {
  decreases end - first

  if end <= first {
    0
  } else {
    lane_sum(lanes, first, end - 1) + (lanes.get(end - 1) else 0)
  }
}

pub proof fn narrow_totals(lanes: Lanes) {
  claim every step in 0..16 { total(lanes, 4, step) == lanes[step] }
  claim every step in 0..8 {
    total(lanes, 8, step) == lanes[2 * step] +% lanes[2 * step + 1]
  }
}

pub spec fn has_added(before: Lanes, after: Lanes, more: Lanes, factor: Int) -> Bool {
  every k in 0..16 { after[k] == i32.wrap(before[k] + factor * more[k]) }
}

pub proof fn adding_lanes_adds_totals(
  before: Lanes,
  after: Lanes,
  more: Lanes,
  factor: Int,
  width: Int,
  step: Int,
) {
  require has_added(before, after, more, factor), factor is 1 | 0x100 | 0x1_0000 | 0x100_0000
  claim total(after, width, step)
    == i32.wrap(total(before, width, step) + factor * total(more, width, step))

  adding_lanes_adds_sums(
    before,
    after,
    more,
    factor,
    first_lane(width, step),
    first_lane(width, step + 1),
  )
}

proof fn adding_lanes_adds_sums(
  before: Lanes,
  after: Lanes,
  more: Lanes,
  factor: Int,
  first: Int,
  end: Int,
) {
  require has_added(before, after, more, factor)
  decreases end - first
  claim i32.wrap(lane_sum(after, first, end))
    == i32.wrap(lane_sum(before, first, end) + factor * lane_sum(more, first, end))

  if first < end {
    adding_lanes_adds_sums(before, after, more, factor, first, end - 1)
  }
}

pub spec fn has_added_products(before: Lanes, after: Lanes, a: Block, b: SignedBlock) -> Bool {
  every k in 0..16 {
    after[k] == i32.wrap(
      before[k]
        + Int(a[4 * k]) * b[4 * k]
        + Int(a[4 * k + 1]) * b[4 * k + 1]
        + Int(a[4 * k + 2]) * b[4 * k + 2]
        + Int(a[4 * k + 3]) * b[4 * k + 3]
    )
  }
}

// Which products a step's part of a block gives: those of `width` bytes of a run, from `start` on.
pub spec data Factors { run: List<u8>, start: Int, stage: Int, distance: Int, digit: Int }

pub spec fn Factors.are_in(self, a: Block, b: SignedBlock, width: Int, step: Int) -> Bool {
  require is_step_of_block(width, step)

  first = 4 * first_lane(width, step)
  every k in first..first + width {
    a[k] == spread_digit(@distance, @run.size - (@start + k - first), @digit)
      and b[k] == rewound(byte_at(@run, @start + k - first), @stage - @distance)
  }
}

pub spec fn Factors.sum(self, size: Int) -> Int {
  products(@run, @start + size, @stage, @distance, @digit)
    - products(@run, @start, @stage, @distance, @digit)
}

pub proof fn adding_products_adds_to_totals(
  before: Lanes,
  after: Lanes,
  a: Block,
  b: SignedBlock,
  factors: Factors,
  width: Int,
  step: Int,
) {
  require is_step_of_block(width, step),
    has_added_products(before, after, a, b),
    factors.are_in(a, b, width, step)
  claim total(after, width, step) == i32.wrap(total(before, width, step) + factors.sum(width))

  adding_products_adds_to_sums(before, after, a, b, factors, width, step, width / 4)
}

proof fn adding_products_adds_to_sums(
  before: Lanes,
  after: Lanes,
  a: Block,
  b: SignedBlock,
  factors: Factors,
  width: Int,
  step: Int,
  count: Int,
) {
  require is_step_of_block(width, step),
    has_added_products(before, after, a, b),
    factors.are_in(a, b, width, step)
  require 0 <= 4 * count <= width
  decreases count

  spec first = first_lane(width, step)
  claim i32.wrap(lane_sum(after, first, first + count))
    == i32.wrap(lane_sum(before, first, first + count) + factors.sum(4 * count))

  if count > 0 {
    adding_products_adds_to_sums(before, after, a, b, factors, width, step, count - 1)
    prove every size in 4 * count - 4..4 * count {
      factors.sum(size + 1) == factors.sum(size) + Int(a[4 * first + size]) * b[4 * first + size]
    }
  }
}

// add_neighbors treats its columns as one long row of lanes.
spec fn lane_at(columns: [Lanes], at: Int) -> Int {
  if 0 <= at < 16 * columns.size { Int(columns[at / 16][at % 16]) } else { 0 }
}

// Adds up a group of 2^rounds lanes.
spec fn group(columns: [Lanes], rounds: Int, at: Int) -> Int {
  decreases rounds

  if rounds <= 0 { return lane_at(columns, at) }
  group(columns, rounds - 1, 2 * at) + group(columns, rounds - 1, 2 * at + 1)
}

spec fn are_grouped(columns: [Lanes], before: [Lanes], rounds: Int, first: Int, end: Int) -> Bool {
  every at in first..end { lane_at(columns, at) == i32.wrap(group(before, rounds, at)) }
}
