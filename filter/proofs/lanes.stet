// What each lane holds, in terms of the stream.

part of lanes

// Steps of `size` bits each, from bit `start` of a stream on. Lane k is for step k.
pub spec data Steps { stream: Bits, start: Int, size: Int }

pub spec fn Steps.has(self, count: Int) -> Bool {
  @start >= 0 and @size >= 1 and count >= 0 and @start + count * @size <= @stream.size
}

// Returns the stream up to the end of that many steps.
pub spec fn Steps.through(self, count: Int) -> Bits {
  opaque

  @stream[..(@start + count * @size).clamp(0, @stream.size)]
}

pub spec fn Steps.step(self, k: Int) -> Bits {
  opaque

  after = @through(k + 1)
  after[min(@through(k).size, after.size)..]
}

pub proof fn Steps.follow_on(self, count: Int, k: Int) {
  require @has(count), 0 <= k < count
  claim 0 <= @start + k * @size, @start + k * @size + @size <= @stream.size
  claim @step(k) == @stream[@start + k * @size..@start + k * @size + @size]
  claim @through(k + 1) == @through(k) + @step(k), ago(@through(k + 1), @size) == @through(k)
}

// Returns as much of a number as fits in a register.
pub spec fn wrapped<R: Register>(number: Int) -> R {
  opaque

  R.from(u64.wrap(number))
}

pub spec fn Saved.is_right<R: Register>(self, bits: Bits, n: Int, ratio: Int) -> Bool {
  opaque

  (every stage in 0..min(n, max_stages) {
    R.from(@registers[stage]) == wrapped<R>(effect(bits, stage))
      and R.from(@delays[stage]) == wrapped<R>(combed(bits, n, stage, ratio))
  })
    and R.from(@recent_sums[0]) == wrapped<R>(combed(ago(bits, ratio), n, n, ratio))
    and R.from(@recent_sums[1]) == wrapped<R>(combed(bits, n, n, ratio))
}

pub spec fn Cascade.has_integrated(self, bits: Bits) -> Bool {
  every stage in 0..n { is_all(@registers[stage], effect(bits, stage)) }
}

pub spec fn Cascade.has_combed(self, bits: Bits, ratio: Int) -> Bool {
  (every stage in 0..n { is_all(@delays[stage], combed(bits, n, stage, ratio)) })
    and is_all(@recent_sums[0], combed(ago(bits, ratio), n, n, ratio))
    and is_all(@recent_sums[1], combed(bits, n, n, ratio))
}

spec fn is_all<R: Register>(row: [R], number: Int) -> Bool {
  every k in 0..row.size { row[k] == wrapped<R>(number) }
}

// Says that each lane has an integrator's value before its step, or with a shift of 1, after it.
pub spec fn are_integrated<R: Register>(
  row: [R],
  steps: Steps,
  count: Int,
  stage: Int,
  shift: Int,
) -> Bool {
  every k in 0..min(count, row.size) {
    row[k] == wrapped<R>(effect(steps.through(k + shift), stage))
  }
}

// The same for the output of n integrators and some combs.
pub spec fn are_combed<R: Register>(
  row: [R],
  steps: Steps,
  count: Int,
  n: Int,
  combs: Int,
  shift: Int,
) -> Bool {
  every k in 0..min(count, row.size) {
    row[k] == wrapped<R>(combed(steps.through(k + shift), n, combs, steps.size))
  }
}

// Says that each lane has what its step adds to a stage by itself and from some earlier stages.
pub spec fn are_added<R: Register>(
  row: [R],
  steps: Steps,
  count: Int,
  stage: Int,
  earlier: Int,
) -> Bool {
  every k in 0..min(count, row.size) { row[k] == wrapped<R>(added_by(steps, k, stage, earlier)) }
}

pub spec fn added_by(steps: Steps, k: Int, stage: Int, earlier: Int) -> Int {
  decreases earlier

  if earlier <= 0 { return effect(steps.step(k), stage) }
  added_by(steps, k, stage, earlier - 1)
    + spreads.spread(stage - (earlier - 1), steps.size) * effect(steps.through(k), earlier - 1)
}

proof fn an_earlier_stage_is_added<R: Register>(
  old_row: [R],
  row: [R],
  before: [R],
  factor: u64,
  steps: Steps,
  count: Int,
  stage: Int,
  earlier: Int,
) {
  require old_row.size == row.size == before.size,
    earlier >= 0,
    factor == spreads.spread(stage - earlier, steps.size)
  require are_added(old_row, steps, count, stage, earlier),
    are_integrated(before, steps, count, earlier, 0)
  require every k in 0..row.size { row[k] == old_row[k].plus(before[k].times(R.from(factor))) }
  claim every k in 0..min(count, row.size) {
    row[k] == wrapped<R>(added_by(steps, k, stage, earlier + 1))
  }
}

proof fn a_step_adds_the_difference(steps: Steps, count: Int, k: Int, stage: Int) {
  require steps.has(count), 0 <= k < count, 0 <= stage < max_stages
  claim added_by(steps, k, stage, stage)
    == effect(steps.through(k + 1), stage) - effect(steps.through(k), stage)

  steps.follow_on(count, k)
  spreads.effects_join(steps.through(k), steps.step(k), stage)
  unfold added_by(steps, k, stage, stage) 6
}

spec fn are_running_sums<R: Register>(sums: [R], row: [R]) -> Bool {
  sums.size == row.size and every k in 0..row.size {
    sums[k] == if k == 0 { row[0] } else { sums[k - 1].plus(row[k]) }
  }
}

proof fn a_stage_is_integrated<R: Register>(
  added: [R],
  sums: [R],
  start: [R],
  after: [R],
  before: [R],
  steps: Steps,
  count: Int,
  stage: Int,
) {
  require steps.has(count), count <= added.size, 0 <= stage < max_stages
  require added.size == start.size == after.size == before.size, are_running_sums(sums, added)
  require are_added(added, steps, count, stage, stage),
    is_all(start, effect(steps.through(0), stage))
  require every k in 0..added.size { after[k] == sums[k].plus(start[k]) }
  require every k in 0..added.size { before[k] == after[k].minus(added[k]) }
  claim are_integrated(after, steps, count, stage, 1),
    are_integrated(before, steps, count, stage, 0)

  prove every k in 0..count {
    after[k] == wrapped<R>(effect(steps.through(k + 1), stage))
      and before[k] == wrapped<R>(effect(steps.through(k), stage))
  } by {
    running_sums_telescope(sums, added, steps, count, stage, k)
  }
}

proof fn running_sums_telescope<R: Register>(
  sums: [R],
  added: [R],
  steps: Steps,
  count: Int,
  stage: Int,
  k: Int,
) {
  require steps.has(count), 0 <= k < count <= added.size, 0 <= stage < max_stages
  require are_running_sums(sums, added), are_added(added, steps, count, stage, stage)
  decreases k

  spec start = effect(steps.through(0), stage)
  spec end = effect(steps.through(k + 1), stage)
  claim sums[k] == wrapped<R>(end - start)
  claim sums[k].plus(wrapped<R>(start)) == wrapped<R>(end)
  claim wrapped<R>(end).minus(added[k]) == wrapped<R>(effect(steps.through(k), stage))

  a_step_adds_the_difference(steps, count, k, stage)
  if k > 0 {
    running_sums_telescope(sums, added, steps, count, stage, k - 1)
  }
}

proof fn a_comb_takes_differences<R: Register>(
  inputs: [R],
  previous: [R],
  outputs: [R],
  steps: Steps,
  count: Int,
  n: Int,
  combs: Int,
) {
  require inputs.size == previous.size == outputs.size, steps.has(count), combs >= 0
  require are_combed(inputs, steps, count, n, combs, 1),
    are_combed(previous, steps, count, n, combs, 0)
  require every k in 0..outputs.size { outputs[k] == inputs[k].minus(previous[k]) }
  claim every k in 0..min(count, outputs.size) {
    outputs[k] == wrapped<R>(combed(steps.through(k + 1), n, combs + 1, steps.size))
  }
}

// Says that each lane has the last comb's output from two steps before its own.
pub spec fn are_oldest<R: Register>(row: [R], steps: Steps, count: Int, n: Int) -> Bool {
  every k in 0..min(count, row.size) {
    row[k] == wrapped<R>(combed(ago(steps.through(k), steps.size), n, n, steps.size))
  }
}
