// Which bytes each lane of a batch stands for, and what `column` adds up for each step.

part of batches

pub spec fn bytes_of(blocks: [Block]) -> List<u8> {
  opaque

  claim result.size == 64 * blocks.size
  claim every at in 0..result.size { result[at] == blocks[at / 64][at % 64] }

  range_list(0, 64 * blocks.size).map(at => blocks[at / 64][at % 64])
}

// Returns one of the steps of `size` bytes.
pub spec fn step_of(bytes: [u8], size: Int, step: Int) -> List<u8> {
  opaque

  claim result.size == max(size, 0)
  claim every at in 0..size { result[at] == byte_at(bytes, step * size + at) }

  range_list(0, size).map(at => byte_at(bytes, step * size + at))
}

spec fn width_of(shape: Int) -> Int {
  if shape < 3 { 8 } else if shape == 3 { 4 } else { 64 }
}

spec fn blocks_in(shape: Int) -> Int {
  match shape {
    0 | 4 => 1
    2 => 4
    else => 2
  }
}

spec fn steps_in(shape: Int) -> Int {
  if shape < 3 { 8 } else if shape == 3 { 16 } else { 1 }
}

// Returns where a place of a shuffled block came from.
spec fn source(shape: Int, block: Int, k: Int) -> Int {
  match shape {
    0 => k
    1 => k / 8 * 16 + 8 * block + k % 8
    2 => k / 8 * 32 + 8 * block + k % 8
    3 => k / 4 * 8 + 4 * block + k % 4
    else => 64 * block + k
  }
}

spec fn is_shuffle(shuffled: [Block], bytes: [u8], shape: Int) -> Bool {
  every block in 0..shuffled.size {
    every k in 0..64 {
      shuffled[block][k] == byte_at(bytes, source(shape, block, k))
    }
  }
}

spec fn are_rewound<n>(effects: [[SignedBlock; n]], bytes: [u8], shape: Int) -> Bool {
  opaque

  0 <= shape < shape_count and effects.size == blocks_in(shape) and every block in 0..effects.size {
    every stage in 0..n {
      is_rewound_shuffle(effects[block][stage], bytes, shape, block, stage)
    }
  }
}

spec fn is_rewound_shuffle(
  effects: SignedBlock,
  bytes: [u8],
  shape: Int,
  block: Int,
  stage: Int,
) -> Bool {
  every k in 0..64 {
    effects[k] == rewound(byte_at(bytes, source(shape, block, k)), stage)
  }
}

spec fn run_of(bytes: [u8], shape: Int, step: Int) -> List<u8> {
  step_of(
    bytes,
    match shape {
      0 | 3 => 8
      1 => 16
      2 => 32
      4 => 64
      else => 128
    },
    step,
  )
}

// Returns what digits first..end add up to.
spec fn column_total(run: [u8], stage: Int, first: Int, end: Int) -> Int {
  decreases end - first

  if end <= first { return 0 }
  column_total(run, stage, first, end - 1)
    + place_value(end - 1 - first) * digit_total(run, stage, end - 1)
}

spec fn is_column(lanes: Lanes, bytes: [u8], shape: Int, stage: Int, first: Int, end: Int) -> Bool {
  opaque

  every step in 0..steps_in(shape) {
    columns.total(lanes, width_of(shape), step)
      == i32.wrap(column_total(run_of(bytes, shape, step), stage, first, end))
  }
}

// Adds up a digit's products for that distance and the longer ones.
spec fn from_distance(run: [u8], stage: Int, digit: Int, distance: Int) -> Int {
  decreases max_stages - distance

  if distance >= max_stages { return 0 }
  products(run, run.size, stage, distance, digit) + from_distance(run, stage, digit, distance + 1)
}

spec fn four_totals(sums: [Lanes; 4], width: Int, step: Int) -> i32 {
  i32.wrap(
    Int(columns.total(sums[0], width, step))
      + columns.total(sums[1], width, step)
      + columns.total(sums[2], width, step)
      + columns.total(sums[3], width, step)
  )
}

// What one digit's sums are about.
spec data Goal { bytes: List<u8>, shape: Int, stage: Int, digit: Int }

spec fn Goal.is_valid(self) -> Bool {
  0 <= @shape < shape_count and 0 <= @stage < max_stages and 0 <= @digit < max_digits
}

// Says that the sums have the products of the longer distances, and of this one's first blocks.
spec fn Goal.is_reached(self, sums: [Lanes; 4], distance: Int, block: Int) -> Bool {
  opaque

  every step in 0..steps_in(@shape) {
    run = run_of(@bytes, @shape, step)
    four_totals(sums, width_of(@shape), step) == i32.wrap(
      from_distance(run, @stage, @digit, distance + 1)
        + products(run, block * width_of(@shape), @stage, distance, @digit)
    )
  }
}

proof fn no_digits_make_a_column(bytes: [u8], shape: Int, stage: Int, first: Int) {
  claim is_column([0; 16], bytes, shape, stage, first, first)
}

proof fn Goal.starts(self, n: Int) {
  require @is_valid(), @stage < n <= max_stages
  claim @is_reached([[0; 16]; 4], n - 1, 0)

  prove every step in 0..steps_in(@shape) {
    columns.total([0; 16], width_of(@shape), step) == 0
      and from_distance(run_of(@bytes, @shape, step), @stage, @digit, n) == 0
  } by {
    far_distances_add_nothing(run_of(@bytes, @shape, step), @stage, @digit, n)
  }
}

proof fn far_distances_add_nothing(run: [u8], stage: Int, digit: Int, distance: Int) {
  require run.size <= 512, 0 <= stage < distance
  decreases max_stages - distance
  claim from_distance(run, stage, digit, distance) == 0

  if distance < max_stages { far_distances_add_nothing(run, stage, digit, distance + 1) }
}

proof fn the_digits_are_right(shape: Int, block: Int, distance: Int, digit: Int, k: Int) {
  require 0 <= shape < shape_count, 0 <= block < blocks_in(shape), 0 <= distance < max_stages
  require 0 <= digit < max_digits, 0 <= k < 64

  spec left = (blocks_in(shape) - block) * width_of(shape) - k % width_of(shape)
  claim spread_digits[shape][block][distance][digit][k] == spread_digit(distance, left, digit)

  prove left == bytes_left(shape, block, k) and 0 <= left <= 128
  limits.the_table_gives_the_digit(distance, left, digit)
}

proof fn Goal.multiplies(
  self,
  before: [Lanes; 4],
  after: [Lanes; 4],
  effects: SignedBlock,
  distance: Int,
  block: Int,
  chosen: Int,
) {
  require @is_valid(), 0 <= distance <= @stage, 0 <= block < blocks_in(@shape), 0 <= chosen < 4
  require @is_reached(before, distance, block),
    is_rewound_shuffle(effects, @bytes, @shape, block, @stage - distance)

  spec row = spread_digits[@shape][block][distance][@digit]

  require columns.has_added_products(before[chosen], after[chosen], row, effects)
  require every other in 0..4 { other == chosen or after[other] == before[other] }

  claim @is_reached(after, distance, block + 1)

  width = width_of(@shape)
  prove every step in 0..steps_in(@shape) {
    four_totals(after, width, step)
      == i32.wrap(four_totals(before, width, step) + @factors(distance, block, step).sum(width))
  } by {
    @has_its_factors(effects, distance, block, step)
    columns.adding_products_adds_to_totals(
      before[chosen],
      after[chosen],
      row,
      effects,
      @factors(distance, block, step),
      width,
      step,
    )
  }
}

spec fn Goal.factors(self, distance: Int, block: Int, step: Int) -> Factors {
  Factors {
    run: run_of(@bytes, @shape, step),
    start: block * width_of(@shape),
    stage: @stage,
    distance,
    digit: @digit,
  }
}

proof fn Goal.has_its_factors(self, effects: SignedBlock, distance: Int, block: Int, step: Int) {
  require @is_valid(),
    0 <= distance <= @stage,
    0 <= block < blocks_in(@shape),
    0 <= step < steps_in(@shape)
  require is_rewound_shuffle(effects, @bytes, @shape, block, @stage - distance)

  spec row = spread_digits[@shape][block][distance][@digit]
  claim @factors(distance, block, step).are_in(row, effects, width_of(@shape), step)

  width = width_of(@shape)
  prove every k in 0..64 {
    row[k] == spread_digit(distance, (blocks_in(@shape) - block) * width - k % width, @digit)
  } by {
    the_digits_are_right(@shape, block, distance, @digit, k)
  }

  cases @shape
}

proof fn Goal.skips(self, sums: [Lanes; 4], distance: Int, block: Int) {
  require @is_valid(),
    0 <= distance < max_stages,
    0 <= block < blocks_in(@shape),
    @is_reached(sums, distance, block)
  require distance > @stage or @digit >= digit_counts[@shape][block][distance]
  claim @is_reached(sums, distance, block + 1)

  width = width_of(@shape)
  prove every step in 0..steps_in(@shape) { @factors(distance, block, step).sum(width) == 0 } by {
    @skipped_products_are_zero(distance, block, step)
  }
}

proof fn Goal.skipped_products_are_zero(self, distance: Int, block: Int, step: Int) {
  require @is_valid(), 0 <= distance < max_stages, 0 <= block < blocks_in(@shape)
  require distance > @stage or @digit >= digit_counts[@shape][block][distance]
  claim @factors(distance, block, step).sum(width_of(@shape)) == 0

  width = width_of(@shape)
  run = run_of(@bytes, @shape, step)
  top = (blocks_in(@shape) - block) * width
  if distance <= @stage {
    prove every size in top - width + 1..top + 1 { spread_digit(distance, size, @digit) == 0 } by {
      the_digits_are_right(@shape, block, distance, @digit, top - size)
    }
  }

  limits.products_are_zero(run, block * width + width, @stage, distance, @digit, block * width)
}

proof fn Goal.joins_its_column(self, before: Lanes, after: Lanes, sums: [Lanes; 4], first: Int) {
  require @is_valid(), first <= @digit < first + 4, @is_reached(sums, -1, 0)
  require is_column(before, @bytes, @shape, @stage, first, @digit)
  require every k in 0..16 {
    after[k]
      == before[k]
        +% (((sums[0][k] +% sums[1][k]) +% (sums[2][k] +% sums[3][k])) <<% (8 * (@digit - first)))
  }

  claim is_column(after, @bytes, @shape, @stage, first, @digit + 1)

  width = width_of(@shape)
  factor = place_value(@digit - first)
  all = plus(plus(sums[0], sums[1]), plus(sums[2], sums[3]))
  prove columns.has_added(before, after, all, factor) by { cases @digit - first }
  prove every step in 0..steps_in(@shape) {
    columns.total(after, width, step)
      == i32.wrap(column_total(run_of(@bytes, @shape, step), @stage, first, @digit + 1))
  } by {
    run = run_of(@bytes, @shape, step)
    plus_adds_totals(sums[0], sums[1], width, step)
    plus_adds_totals(sums[2], sums[3], width, step)
    plus_adds_totals(plus(sums[0], sums[1]), plus(sums[2], sums[3]), width, step)
    prove from_distance(run, @stage, @digit, 0) == digit_total(run, @stage, @digit) by {
      unfold from_distance(run, @stage, @digit, 0) 7
    }

    prove columns.total(all, width, step) == four_totals(sums, width, step)
    prove columns.total(all, width, step) == i32.wrap(digit_total(run, @stage, @digit))
    prove columns.total(before, width, step) == i32.wrap(column_total(run, @stage, first, @digit))
    columns.adding_lanes_adds_totals(before, after, all, factor, width, step)
    cases @digit - first
  }
}

spec fn plus(a: Lanes, b: Lanes) -> Lanes {
  opaque

  claim every k in 0..16 { result[k] == a[k] +% b[k] }

  var sum = a
  for k in 0..16 { sum[k] = a[k] +% b[k] }
  sum
}

proof fn plus_adds_totals(a: Lanes, b: Lanes, width: Int, step: Int) {
  claim columns.total(plus(a, b), width, step)
    == columns.total(a, width, step) +% columns.total(b, width, step)

  columns.adding_lanes_adds_totals(a, plus(a, b), b, 1, width, step)
}

proof fn Goal.is_all_zeros(self, lanes: Lanes, first: Int) {
  require @is_valid(), first <= @digit, @digit >= digit_counts[@shape][0][@stage]
  require is_column(lanes, @bytes, @shape, @stage, first, @digit)
  claim is_column(lanes, @bytes, @shape, @stage, first, @digit + 1)

  prove every step in 0..steps_in(@shape) {
    digit_total(run_of(@bytes, @shape, step), @stage, @digit) == 0
  } by {
    run = run_of(@bytes, @shape, step)
    prove every distance in 0..max_stages {
      products(run, run.size, @stage, distance, @digit) == 0
    } by {
      prove every block in 0..blocks_in(@shape) {
        @factors(distance, block, step).sum(width_of(@shape)) == 0
      } by {
        @skipped_products_are_zero(distance, block, step)
      }

      prove @factors(distance, 0, step).sum(width_of(@shape)) == 0
      prove blocks_in(@shape) < 2 or @factors(distance, 1, step).sum(width_of(@shape)) == 0
      prove blocks_in(@shape) < 4
        or @factors(distance, 2, step).sum(width_of(@shape)) == 0
          and @factors(distance, 3, step).sum(width_of(@shape)) == 0
    }
  }
}
