// How a chunk's batches line up with the stream's periods.

part of short_periods

// The bytes that a call works on, with the waiting ones first, and the whole periods before them.
spec data Chunk { taken: Bits, bytes: List<u8>, stages: Int, ratio: Int }

spec fn Chunk.stream(self) -> Bits { @taken + bits_of(@bytes) }

// Returns the steps of `size` bytes, from byte `at` on.
spec fn Chunk.steps(self, at: Int, size: Int) -> Steps {
  Steps { stream: @stream(), start: @taken.size + 8 * at, size: 8 * size }
}

// Returns the stream up to the end of that many of the chunk's periods.
spec fn Chunk.through(self, count: Int) -> Bits {
  opaque

  @stream()[..(@taken.size + count * @ratio).clamp(0, @stream().size)]
}

spec fn Chunk.has_weights(self, weights: [Int], count: Int) -> Bool {
  @stages >= 1 and @ratio >= 1 and count <= weights.size and every at in 0..count {
    weights[at] == latest_weight(@through(at + 1), @stages, @ratio)
  }
}

spec fn Chunk.is_filtered<R: Register, width, n>(
  self,
  cascade: Cascade<R, width, n>,
  weights: [Int],
  count: Int,
) -> Bool {
  cascade.has_integrated(@through(count))
    and cascade.has_combed(@through(count), @ratio)
    and @has_weights(weights, count)
}

spec fn Chunk.has_block(self, block: Block, at: Int) -> Bool {
  every k in 0..64 { block[k] == byte_at(@bytes, at + k) }
}

// Says that a batch starts at byte `at`, and that at least `size` of its bytes aren't padding.
spec fn Chunk.has_batch(self, batch: [u8], at: Int, size: Int) -> Bool {
  0 <= at
    and at + size <= @bytes.size
    and every k in 0..batch.size { batch[k] == byte_at(@bytes, at + k) }
}

proof fn Chunk.starts(self) { claim @through(0) == @taken }

proof fn Chunk.has_its_batch(self, batch: [Block], waiting: [u8], bytes: [u8], at: Int) {
  require @bytes == waiting + bytes,
    waiting.size < 64,
    at >= 0,
    batch.size >= 1,
    @has_block(batch[0], at)
  require every block in 1..batch.size {
    every k in 0..64 {
      batch[block][k] == byte_at(bytes, at - waiting.size + 64 * block + k)
    }
  }

  claim every k in 0..64 * batch.size { batches.bytes_of(batch)[k] == byte_at(@bytes, at + k) }
}

proof fn Chunk.has_its_steps(self, batch: [u8], at: Int, size: Int, count: Int) {
  require size is 8 | 16 | 32,
    count >= 0,
    size * count <= batch.size,
    @has_batch(batch, at, size * count)
  claim @steps(at, size).has(count)
  claim every k in 0..count {
    @steps(at, size).step(k) == bits_of(batches.step_of(batch, size, k))
  } by {
    from = at + k * size
    prove 0 <= k * size and from + size <= at + size * count
  }
}

proof fn Chunk.has_its_periods(self, done: Int, count: Int) {
  require @ratio is 64 | 128 | 256
  claim every at in done..done + count + 1 {
    @through(at) == @steps(@ratio / 8 * done, @ratio / 8).through(at - done)
  }
}

proof fn Chunk.ends(self, before: Filter, after: Filter, bytes: [u8], weights: [Int]) {
  require @taken == before.taken, @bytes == before.waiting() + bytes, after.chosen == before.chosen
  require @stages == before.chosen.stages, @ratio == before.chosen.ratio
  require weights.size == 8 * @bytes.size / @ratio, @has_weights(weights, weights.size)
  require after.taken == if weights.size == 0 { @taken } else { @through(weights.size) }
  require after.waiting_size == @bytes.size % (@ratio / 8),
    after.waiting() == @bytes[@bytes.size - after.waiting_size..]
  claim after.has_filtered(bits_of(bytes), weights, before)

  size = @bytes.size - after.waiting_size
  prove weights.size * @ratio == 8 * size
  spreads.bits_join(before.waiting(), bytes)
  prove after.bits() == @stream()
  periods.more_bits_arrive(@taken, bits_of(before.waiting()), @stages, @ratio)
  prove every at in 0..weights.size {
    @taken.size + (at + 1) * @ratio <= @stream().size
      and @through(at + 1) == @stream()[..@taken.size + (at + 1) * @ratio]
  }

  periods.many_periods_end(@taken, bits_of(@bytes), weights, @stages, @ratio)
}

// The true sums are at most the gain, so the registers hold them exactly, and the forms of the
// correction that suit vectors are right for them.
proof fn narrow_sums_give_weights<n>(
  oldest: [u32; 16],
  middle: [u32; 16],
  newest: [u32; 16],
  steps: Steps,
  count: Int,
) {
  require 1 <= n <= 4,
    steps.size == 64,
    count <= 16,
    steps.has(count),
    are_oldest(oldest, steps, count, n)
  require are_combed(middle, steps, count, n, n, 0), are_combed(newest, steps, count, n, n, 1)
  claim every k in 0..count {
    max(oldest[k], max(middle[k], newest[k])) <= 1 << (6 * n)
      and corrected_weight([oldest[k], middle[k], newest[k]], n, 1 << (6 * n))
        == latest_weight(steps.through(k + 1), n, 64)
  } by {
    sums_of_a_period(steps, count, k, n)
    correction.the_correction_is_the_models([oldest[k], middle[k], newest[k]], n, 1 << (6 * n))
  }
}

proof fn wide_sums_give_weights<n, gain_bits>(
  oldest: [u64; 8],
  middle: [u64; 8],
  newest: [u64; 8],
  steps: Steps,
  count: Int,
) {
  require 1 <= n <= 6,
    gain_bits < 64,
    count <= 8,
    steps.has(count),
    steps.size.power(n) == 1 << gain_bits
  require are_oldest(oldest, steps, count, n),
    are_combed(middle, steps, count, n, n, 0),
    are_combed(newest, steps, count, n, n, 1)
  claim every k in 0..count {
    max(oldest[k], max(middle[k], newest[k])) <= 1 << gain_bits
      and corrected_weight([oldest[k], middle[k], newest[k]], n, 1 << gain_bits)
        == latest_weight(steps.through(k + 1), n, steps.size)
  } by {
    sums_of_a_period(steps, count, k, n)
    correction.the_correction_is_the_models([oldest[k], middle[k], newest[k]], n, 1 << gain_bits)
  }
}

proof fn sums_of_a_period(steps: Steps, count: Int, k: Int, n: Int) {
  require steps.has(count), 0 <= k < count, n >= 1

  spec ratio = steps.size
  spec gain = ratio.power(n)
  spec oldest = exact.combed(ago(steps.through(k), ratio), n, n, ratio)
  spec middle = exact.combed(steps.through(k), n, n, ratio)
  spec newest = exact.combed(steps.through(k + 1), n, n, ratio)
  claim 0 <= oldest <= gain, 0 <= middle <= gain, 0 <= newest <= gain
  claim latest_weight(steps.through(k + 1), n, ratio)
    == model.weight_of(oldest, middle, newest, n, gain)

  exact.combs_give_the_moving_sum(ago(steps.through(k), ratio), n, ratio)
  exact.a_sum_is_at_most_the_gain(ago(steps.through(k), ratio), n, ratio)
  exact.a_sum_is_at_most_the_gain(steps.through(k), n, ratio)
  exact.a_sum_is_at_most_the_gain(steps.through(k + 1), n, ratio)
}
