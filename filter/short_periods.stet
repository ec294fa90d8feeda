// A filter for periods of 8, 16 or 32 bytes, which it works through a batch at a time. It takes
// whole bytes. Each setting has its own copy of the loop, where the spread and the gain are
// constants.

must not panic

part proofs/short_periods

import ./batches
import ./blocks { Block }
import ./correction { Weight, corrected_weight }
import ./lanes { Cascade, Register, Saved, Steps, are_combed, are_oldest }
import ./model { Bits, ago, bits_of, latest_weight }
import ./output
import ./proofs/digits { byte_at }
import ./proofs/exact
import ./proofs/periods { completes }
import ./proofs/spreads
import ./registers { byte_spreads }
import ./settings { Settings, Stages }

pub const min_period_size = 8

pub fn suits(settings: Settings) -> Bool { settings.ratio is 64 | 128 | 256 }

// A period has 8 << shift bytes, so the ratio is 2^(min_ratio_bits + shift).
type Shift = Int where 0 <= it <= 2
const min_ratio_bits = 6

type WaitingSize = Int where 0 <= it < 32

// The integrators only take whole periods. The bytes of an unfinished one wait at the end of
// `recent`, which has the stream's latest 64. The proofs also keep the settings, and the bits of
// the whole periods.
pub type Filter {
  stages: Stages,
  shift: Shift,
  saved: Saved,
  recent: Block,
  waiting_size: WaitingSize,
  chosen: ProofOnly<Settings>,
  taken: ProofOnly<Bits>,
}
  claim @waiting_size < 8 << @shift
  claim @stages == @chosen.stages, 64 << @shift == @chosen.ratio, @taken.size % @chosen.ratio == 0
  claim if @shift == 0 and @stages <= 4 {
    @saved.is_right<u32>(@taken, @stages, @chosen.ratio)
  } else {
    @saved.is_right<u64>(@taken, @stages, @chosen.ratio)
  }

pub spec fn Filter.settings(self) -> Settings { @chosen }

spec fn Filter.waiting(self) -> List<u8> { @recent[64 - @waiting_size..] }

// Returns every bit that the filter has taken in.
pub spec fn Filter.bits(self) -> Bits { @taken + bits_of(@waiting()) }

// Says that the filter has taken in `more` since it was `before`, which completed those weights.
pub spec fn Filter.has_filtered(self, more: Bits, weights: [Int], before: Filter) -> Bool {
  @settings() == before.settings()
    and @bits() == before.bits() + more
    and completes(before.bits(), @bits(), weights, @settings().stages, @settings().ratio)
}

pub fn Filter.new(settings: Settings) -> Filter {
  require suits(settings)

  claim result.settings() == settings, result.bits() == []

  shift = if settings.ratio == 64 { 0 } else if settings.ratio == 128 { 1 } else { 2 }
  Filter {
    stages: settings.stages,
    shift,
    saved: Saved.new(),
    recent: [0; 64],
    waiting_size: 0,
    chosen: proof_only(settings),
    taken: proof_only([]),
  }
}

// Takes in the bytes, and returns a weight for each period that they complete.
pub inline fn Filter.push(edit self, bytes: [u8]) -> List<Weight> {
  claim @has_filtered(bits_of(bytes), result, old self)

  var weights = zeros(@room_for(bytes.size))
  weights.truncate(@run(bytes, edit weights))
  weights
}

// A small chunk needs room for 16 weights, and a literal is much quicker to make than List.filled.
inline fn zeros(size: Size) -> List<Weight> {
  if size == 16 { return [0, 0, 0, 0, 0, 0, 0, 0, 0, 0, 0, 0, 0, 0, 0, 0] }
  List<Weight>.filled(size, 0)
}

// Like push, but writes the weights to the start of a slice, and returns how many there are.
pub inline fn Filter.run(edit self, bytes: [u8], edit weights: [Weight]) -> Size {
  proved require @room_for(bytes.size) <= weights.size

  claim result <= weights.size, @has_filtered(bits_of(bytes), weights[..result], old self)

  match @stages {
    1 => @run_stages<1>(bytes, edit weights)
    2 => @run_stages<2>(bytes, edit weights)
    3 => @run_stages<3>(bytes, edit weights)
    4 => @run_stages<4>(bytes, edit weights)
    5 => @run_stages<5>(bytes, edit weights)
    else => @run_stages<6>(bytes, edit weights)
  }
}

// A batch writes all of its lanes, even if it's short of periods.
pub inline fn Filter.room_for(self, size: Size) -> Int {
  (((@waiting_size + size) >> (3 + @shift)) + 15) / 16 * 16
}

inline fn Filter.run_stages<n>(edit self, bytes: [u8], edit weights: [Weight]) -> Size {
  proved require n == @stages, @room_for(bytes.size) <= weights.size

  claim result <= weights.size, @has_filtered(bits_of(bytes), weights[..result], old self)

  match @shift {
    0 => if n <= 4 {
      @run_narrow<n>(bytes, edit weights)
    } else {
      @run_wide<n, 0>(bytes, edit weights)
    }
    1 => @run_wide<n, 1>(bytes, edit weights)
    else => @run_wide<n, 2>(bytes, edit weights)
  }
}

// With periods of 8 bytes and up to four stages, the gain is at most 2^24, so u32s are wide enough.
simd fn Filter.run_narrow<n>(edit self, bytes: [u8], edit weights: [Weight]) -> Size {
  proved require n == @stages, n <= 4, @shift == 0, @room_for(bytes.size) <= weights.size

  claim result <= weights.size, @has_filtered(bits_of(bytes), weights[..result], old self)

  var at = -@waiting_size, done: Size = 0
  count = (bytes.size - at) >> 3
  spec chunk = Chunk { taken: @taken, bytes: @waiting() + bytes, stages: n, ratio: 64 }
  var first = @start_chunk<0>(bytes)
  if count == 0 {
    proof chunk.ends(old self, self, bytes, weights[..0])
    return 0
  }

  proof chunk.starts()
  var cascade = Cascade<u32, 16, n>.load(@saved, proof_only(@taken), proof_only(64))
  loop {
    invariant done % 16 == 0, done < count
    invariant at == 8 * done - old @waiting_size, chunk.has_block(first, 8 * done)

    // The cascade and the weights are right for the periods that are done.
    invariant chunk.is_filtered(cascade, weights, done)
    decreases count - done

    batch = load_batch<2>(first, bytes, at)
    proof chunk.has_its_batch(batch, (old self).waiting(), bytes, 8 * done)
    run_narrow_batch<n>(
      edit cascade,
      batch,
      min(count - done, 16),
      edit weights,
      done,
      proof_only(chunk),
    )
    (done, at) = (done + 16, at + 128)
    if done >= count { break }
    first = blocks.load(bytes[at..])
  }

  @taken = proof_only(chunk.through(count))
  cascade.save(edit @saved, @taken, proof_only(chunk.ratio))
  proof chunk.ends(old self, self, bytes, weights[..count])
  count
}

// Takes in `count` periods, and stores their weights after the `done` that are there.
inline fn run_narrow_batch<n>(
  edit cascade: Cascade<u32, 16, n>,
  bytes: [Block; 2],
  count: Int,
  edit weights: [Weight],
  done: Size,
  chunk: ProofOnly<Chunk>,
) {
  require 1 <= count <= 16
  proved require done + 16 <= weights.size, chunk.stages == n, chunk.ratio == 64
  proved require chunk.is_filtered(cascade, weights, done),
    chunk.has_batch(batches.bytes_of(bytes), 8 * done, 8 * count)

  claim chunk.is_filtered(cascade, weights, done + count)

  spec each_period = chunk.steps(8 * done, 8)
  batch = batches.narrow<n>(bytes)
  proof chunk.has_its_steps(batch.bytes, 8 * done, 8, count)
  proof chunk.has_its_periods(done, count)
  integrated = cascade.integrate(
    count,
    byte_spreads[8],
    proof_only(each_period),
    stage => batch.narrow_effects(stage),
  )
  [oldest, middle, newest] = cascade.comb(count, integrated, proof_only(each_period))
  proof narrow_sums_give_weights<n>(oldest, middle, newest, each_period, count)
  output.store_row<16>(
    edit weights,
    done,
    k => correction.narrow_weight<n, min_ratio_bits * n>(oldest[k], middle[k], newest[k]),
  )
}

simd fn Filter.run_wide<n, shift>(edit self, bytes: [u8], edit weights: [Weight]) -> Size {
  proved require n == @stages,
    n > 4 or shift > 0,
    @shift == shift,
    @room_for(bytes.size) <= weights.size

  claim result <= weights.size, @has_filtered(bits_of(bytes), weights[..result], old self)

  var at = -@waiting_size, done: Size = 0
  count = (bytes.size - at) >> (3 + shift)
  spec size = 8 << shift
  spec chunk = Chunk { taken: @taken, bytes: @waiting() + bytes, stages: n, ratio: 8 * size }
  var first = @start_chunk<shift>(bytes)
  if count == 0 {
    proof chunk.ends(old self, self, bytes, weights[..0])
    return 0
  }

  proof chunk.starts()
  var cascade = Cascade<u64, 8, n>.load(@saved, proof_only(@taken), proof_only(64 << shift))
  while count - done > (if shift == 2 { 4 } else { 0 }) {
    invariant done % 8 == 0
    invariant at == size * done - old @waiting_size, chunk.has_block(first, size * done)
    invariant chunk.is_filtered(cascade, weights, min(done, count))
    decreases count - done

    batch = load_batch<1 << shift>(first, bytes, at)
    proof chunk.has_its_batch(batch, (old self).waiting(), bytes, size * done)
    run_batch<n, shift, 1, (min_ratio_bits + shift) * n>(
      edit cascade,
      batch,
      min(count - done, 8),
      edit weights,
      done,
      proof_only(chunk),
    )
    (done, at) = (done + 8, at + (64 << shift))
    first = blocks.load(bytes[min(at, bytes.size)..])
  }

  // Up to four long periods take less work as two steps each, which leaves half as many blocks.
  if shift == 2 and done < count {
    batch = load_batch<2>(first, bytes, at)
    proof chunk.has_its_batch(batch, (old self).waiting(), bytes, size * done)
    run_batch<n, 1, 2, (min_ratio_bits + shift) * n>(
      edit cascade,
      batch,
      count - done,
      edit weights,
      done,
      proof_only(chunk),
    )
  }

  @taken = proof_only(chunk.through(count))
  cascade.save(edit @saved, @taken, proof_only(chunk.ratio))
  proof chunk.ends(old self, self, bytes, weights[..count])
  count
}

// Takes in `count` periods, which each have one or two steps of 8 << shift bytes, and stores their
// weights after the `done` that are there. The gain, which is the ratio to the power n, is
// 2^gain_bits.
inline fn run_batch<n, shift, steps, gain_bits>(
  edit cascade: Cascade<u64, 8, n>,
  bytes: [Block; 1 << shift],
  count: Int,
  edit weights: [Weight],
  done: Size,
  chunk: ProofOnly<Chunk>,
) {
  spec size = steps * (8 << shift)

  require 1 <= count <= 8 / steps
  proved require done + 8 <= weights.size, chunk.stages == n, chunk.ratio == 8 * size
  proved require chunk.is_filtered(cascade, weights, done),
    chunk.has_batch(batches.bytes_of(bytes), size * done, size * count)

  claim chunk.is_filtered(cascade, weights, done + count)

  spec each_step = chunk.steps(size * done, 8 << shift)
  spec each_period = chunk.steps(size * done, size)
  batch = batches.wide<n, shift>(bytes)
  spread = byte_spreads[8 << shift]
  proof chunk.has_its_steps(batch.bytes, size * done, 8 << shift, count * steps)
  proof chunk.has_its_periods(done, count)
  prove every k in 0..count + 1 { each_period.through(k) == each_step.through(k * steps) }
  after_steps = cascade.integrate(
    count * steps,
    spread,
    proof_only(each_step),
    stage => batch.wide_effects(stage),
  )
  var integrated = [u64(0); 8]
  for k in 0..8 { integrated[k] = after_steps[((k + 1) * steps - 1) % 8] }

  [oldest, middle, newest] = cascade.comb(count, integrated, proof_only(each_period))
  proof wide_sums_give_weights<n, gain_bits>(oldest, middle, newest, each_period, count)
  output.store_row<8>(
    edit weights,
    done,
    k => correction.wide_weight<n, gain_bits>(oldest[k], middle[k], newest[k]),
  )
}

// Returns the first block of the waiting bytes and the chunk together, and keeps the chunk's end.
inline fn Filter.start_chunk<shift>(edit self, bytes: [u8]) -> Block {
  spec all = (old self).waiting() + bytes

  proved require @shift == shift

  claim every k in 0..64 { result[k] == byte_at(all, k) }
  claim @waiting_size == all.size % (8 << shift), @waiting() == all[all.size - @waiting_size..]
  claim @saved == old @saved, @taken == old @taken, @chosen == old @chosen

  head = blocks.load(bytes)
  first = blocks.join(@recent, head, @waiting_size)
  @recent = if bytes.size >= 64 {
    blocks.load(bytes[bytes.size - 64..])
  } else {
    blocks.join(@recent, head, 64 - bytes.size)
  }

  @waiting_size = (@waiting_size + bytes.size) % (8 << shift)
  first
}

// Returns the blocks of a batch that starts with `first`, at bytes[at] or among the waiting bytes.
inline fn load_batch<count>(first: Block, bytes: [u8], at: Int) -> [Block; count] {
  require -64 < at <= bytes.size

  claim result[0] == first
  claim every block in 1..count {
    every k in 0..64 { result[block][k] == byte_at(bytes, at + 64 * block + k) }
  }

  var batch = [first; count]
  for block in 0..count {
    blocks.prefetch_ahead(bytes, at + 64 * block)
    if block > 0 {
      batch[block] = blocks.load(bytes[min(at + 64 * block, bytes.size)..])
    }
  }

  batch
}
