// A filter for periods of 8, 16 or 32 bytes, which it works through a batch at a time. It takes
// whole bytes. Each setting has its own copy of the loop, where the spread and the gain are
// constants.

must not panic

import ./batches
import ./blocks { Block }
import ./correction { Weight }
import ./lanes { Cascade, Saved }
import ./output
import ./registers { byte_spreads }
import ./settings { Settings, Stages }

pub const min_period_size = 8

pub fn suits(settings: Settings) -> Bool { settings.ratio is 64 | 128 | 256 }

// A period has 8 << scale bytes.
type Scale = Int where 0 <= it <= 2
type WaitingSize = Int where 0 <= it < 32

// The integrators only take whole periods. The bytes of an unfinished one wait at the end of
// `recent`, which has the stream's latest 64.
pub type Filter {
  stages: Stages,
  scale: Scale,
  saved: Saved,
  recent: Block,
  waiting_size: WaitingSize,
}
  claim @waiting_size < 8 << @scale

pub fn Filter.new(settings: Settings) -> Filter {
  require suits(settings)

  scale = if settings.ratio == 64 { 0 } else if settings.ratio == 128 { 1 } else { 2 }
  Filter { stages: settings.stages, scale, saved: Saved.new(), recent: [0; 64], waiting_size: 0 }
}

// Takes in the bytes, and returns a weight for each period that they complete.
pub inline fn Filter.push(edit self, bytes: [u8]) -> List<Weight> {
  var weights = zeros(@room_for(bytes.size))
  weights.truncate(@run(bytes, edit weights))
  weights
}

// A small chunk needs room for 16 weights, and a literal is much quicker to make than List.filled.
inline fn zeros(size: Size) -> List<Weight> {
  if size == 16 { return [0, 0, 0, 0, 0, 0, 0, 0, 0, 0, 0, 0, 0, 0, 0, 0] }
  List<Weight>.filled(size, 0)
}

// Like push, but writes the weights to the start of a slice, and returns how many there are.
pub inline fn Filter.run(edit self, bytes: [u8], edit weights: [Weight]) -> Size {
  proved require @room_for(bytes.size) <= weights.size

  claim result <= weights.size

  match @stages {
    1 => @run_stages<1>(bytes, edit weights)
    2 => @run_stages<2>(bytes, edit weights)
    3 => @run_stages<3>(bytes, edit weights)
    4 => @run_stages<4>(bytes, edit weights)
    5 => @run_stages<5>(bytes, edit weights)
    else => @run_stages<6>(bytes, edit weights)
  }
}

// A batch writes all of its lanes, even if it's short of periods.
pub inline fn Filter.room_for(self, size: Size) -> Int {
  (((@waiting_size + size) >> (3 + @scale)) + 15) / 16 * 16
}

inline fn Filter.run_stages<n>(edit self, bytes: [u8], edit weights: [Weight]) -> Size {
  proved require @room_for(bytes.size) <= weights.size

  claim result <= weights.size

  match @scale {
    0 => if n <= 4 {
      @run_narrow<n>(bytes, edit weights)
    } else {
      @run_wide<n, 0>(bytes, edit weights)
    }
    1 => @run_wide<n, 1>(bytes, edit weights)
    else => @run_wide<n, 2>(bytes, edit weights)
  }
}

// With periods of 8 bytes and up to four stages, the gain is at most 2^24, so u32s are wide enough.
simd fn Filter.run_narrow<n>(edit self, bytes: [u8], edit weights: [Weight]) -> Size {
  proved require @scale == 0, @room_for(bytes.size) <= weights.size

  claim result <= weights.size

  var at = -@waiting_size, done: Size = 0
  count = (bytes.size - at) >> 3
  var first = @start_chunk<0>(bytes)
  if count == 0 { return 0 }

  var cascade = Cascade<u32, 16, n>.load(@saved)
  loop {
    invariant done % 16 == 0, done < count
    decreases count - done

    batch = batches.narrow<n>(load_batch<2>(first, bytes, at))
    size = min(count - done, 16)
    integrated = cascade.integrate(size, byte_spreads[8], stage => batch.narrow_effects(stage))
    [oldest, middle, newest] = cascade.comb(size, integrated)
    output.store_row<16>(
      edit weights,
      done,
      k => correction.narrow_weight<n, 6 * n>(oldest[k], middle[k], newest[k]),
    )

    (done, at) = (done + 16, at + 128)
    if done >= count { break }
    first = blocks.load(bytes[at..])
  }

  cascade.save(edit @saved)
  count
}

simd fn Filter.run_wide<n, scale>(edit self, bytes: [u8], edit weights: [Weight]) -> Size {
  proved require @scale == scale, @room_for(bytes.size) <= weights.size

  claim result <= weights.size

  var at = -@waiting_size, done: Size = 0
  count = (bytes.size - at) >> (3 + scale)
  var first = @start_chunk<scale>(bytes)
  if count == 0 { return 0 }

  var cascade = Cascade<u64, 8, n>.load(@saved)
  while count - done > (if scale == 2 { 4 } else { 0 }) {
    invariant done % 8 == 0
    decreases count - done

    batch = load_batch<1 << scale>(first, bytes, at)
    run_batch<n, scale, 1>(edit cascade, batch, min(count - done, 8), edit weights, done)
    (done, at) = (done + 8, at + (64 << scale))
    first = blocks.load(bytes[min(at, bytes.size)..])
  }

  // Up to four long periods take less work as two steps each, which leaves half as many blocks.
  if scale == 2 and done < count {
    batch = load_batch<2>(first, bytes, at)
    run_batch<n, 1, 2>(edit cascade, batch, count - done, edit weights, done)
  }

  cascade.save(edit @saved)
  count
}

// Takes in `count` periods, which each have one or two steps of 8 << scale bytes, and stores their
// weights after the `done` that are there.
inline fn run_batch<n, scale, steps>(
  edit cascade: Cascade<u64, 8, n>,
  bytes: [Block; 1 << scale],
  count: Int,
  edit weights: [Weight],
  done: Size,
) {
  require 1 <= count <= 8 / steps
  proved require done + 8 <= weights.size

  batch = batches.wide<n, scale>(bytes)
  spread = byte_spreads[8 << scale]
  after_steps = cascade.integrate(count * steps, spread, stage => batch.wide_effects<scale>(stage))
  var integrated = [u64(0); 8]
  for k in 0..8 { integrated[k] = after_steps[((k + 1) * steps - 1) % 8] }

  [oldest, middle, newest] = cascade.comb(count, integrated)
  output.store_row<8>(
    edit weights,
    done,
    k => correction.wide_weight<n, (5 + scale + steps) * n>(oldest[k], middle[k], newest[k]),
  )
}

// Returns the first block of the waiting bytes and the chunk together, and keeps the chunk's end.
inline fn Filter.start_chunk<scale>(edit self, bytes: [u8]) -> Block {
  proved require @scale == scale

  head = blocks.load(bytes)
  first = blocks.join(@recent, head, @waiting_size)
  @recent = if bytes.size >= 64 {
    blocks.load(bytes[bytes.size - 64..])
  } else {
    blocks.join(@recent, head, 64 - bytes.size)
  }

  @waiting_size = (@waiting_size + bytes.size) % (8 << scale)
  first
}

// Returns the blocks of a batch that starts with `first`, at bytes[at] or among the waiting bytes.
inline fn load_batch<count>(first: Block, bytes: [u8], at: Int) -> [Block; count] {
  require -64 < at <= bytes.size

  var batch = [first; count]
  for block in 0..count {
    blocks.prefetch_ahead(bytes, at + 64 * block)
    if block > 0 {
      batch[block] = blocks.load(bytes[min(at + 64 * block, bytes.size)..])
    }
  }

  batch
}
