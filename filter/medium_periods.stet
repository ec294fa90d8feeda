// A filter for periods of whole bytes that fit in one or two blocks. It takes whole bytes.

must not panic

import ./batches
import ./blocks { Block }
import ./combs { Combs }
import ./correction { Weight }
import ./integrators { Integrators }
import ./model { bits_of }
import ./output
import ./registers { Registers, byte_spreads }
import ./settings { Settings }

pub const min_period_size = 8
pub const max_period_size = 128

pub fn suits(settings: Settings) -> Bool {
  settings.ratio % 8 == 0 and 8 * min_period_size <= settings.ratio <= 8 * max_period_size
}

// The cascade only takes whole periods, so the bytes of an unfinished one wait here.
pub type Filter { cascade: Cascade, waiting: [u8; max_period_size], waiting_size: Size }
  where waiting_size < cascade.period_size

type PeriodSize = Int where min_period_size <= it <= max_period_size
type Cascade { settings: Settings, period_size: PeriodSize, integrators: Integrators, combs: Combs }

pub fn Filter.new(settings: Settings) -> Filter {
  require suits(settings)

  period_size = settings.ratio / 8
  cascade = Cascade { settings, period_size, integrators: Integrators.new(), combs: Combs.new() }
  Filter { cascade, waiting: [0; max_period_size], waiting_size: 0 }
}

// Takes in the bytes, and returns a weight for each period that they complete.
pub inline fn Filter.push(edit self, bytes: [u8]) -> List<Weight> {
  size = @waiting_size + bytes.size
  period_size = @cascade.period_size

  // A literal is much quicker to make than List.filled.
  var weights: List<Weight> = if size < period_size {
    []
  } else if size < 2 * period_size {
    [0]
  } else {
    List<Weight>.filled(size / period_size, 0)
  }

  _ = @run(bytes, edit weights)
  weights
}

// Like push, but writes the weights to the start of a slice, and returns how many there are.
pub inline fn Filter.run(edit self, bytes: [u8], edit weights: [Weight]) -> Size {
  proved require @waiting_size + bytes.size < (weights.size + 1) * @cascade.period_size

  claim result <= weights.size

  period_size = @cascade.period_size
  var at: Size = 0, count: Size = 0
  if @waiting_size > 0 {
    at = min(period_size - @waiting_size, bytes.size)
    @waiting[@waiting_size..@waiting_size + at].copy_from(bytes[..at])
    if @waiting_size + at < period_size {
      @waiting_size += at
      return 0
    }

    count = @cascade.run(@waiting[..period_size], edit weights)
  }

  if bytes.size - at >= period_size {
    more = @cascade.run(bytes[at..], edit weights[count..])
    (at, count) = (at + more * period_size, count + more)
  }

  @waiting_size = bytes.size - at
  if @waiting_size > 0 { @waiting[..@waiting_size].copy_from(bytes[at..]) }
  count
}

// Takes in as many whole periods as there are, and returns how many that is.
inline fn Cascade.run(edit self, bytes: [u8], edit weights: [Weight]) -> Size {
  match @settings.stages {
    1 => @run_stages<1>(bytes, edit weights)
    2 => @run_stages<2>(bytes, edit weights)
    3 => @run_stages<3>(bytes, edit weights)
    4 => @run_stages<4>(bytes, edit weights)
    5 => @run_stages<5>(bytes, edit weights)
    else => @run_stages<6>(bytes, edit weights)
  }
}

inline fn Cascade.run_stages<n>(edit self, bytes: [u8], edit weights: [Weight]) -> Size {
  if @period_size <= 64 {
    @run_periods<n, 1>(bytes, edit weights)
  } else {
    @run_periods<n, 2>(bytes, edit weights)
  }
}

simd fn Cascade.run_periods<n, block_count>(
  edit self,
  bytes: [u8],
  edit weights: [Weight],
) -> Size {
  require 64 * (block_count - 1) < @period_size <= 64 * block_count, bytes.size >= @period_size
  proved require bytes.size < (weights.size + 1) * @period_size

  claim result <= weights.size, @period_size == old @period_size
  claim result * @period_size <= bytes.size < (result + 1) * @period_size

  size = @period_size
  var at = size, count: Size = 0, next = effect_at<n, block_count>(bytes, 0, size)
  loop {
    invariant at == (count + 1) * size, at <= bytes.size
    decreases bytes.size - at

    // Working a period ahead lets the vector steps overlap with the scalar ones below.
    effect = next
    is_last = bytes.size - at < size
    if not is_last { next = effect_at<n, block_count>(bytes, at, size) }
    @integrators.add_effect<n>(
      byte_spreads[size],
      effect,
      proof_only(bits_of(bytes[at - size..at])),
    )
    weight = @combs.weigh<n>(@integrators, @settings)
    output.store(edit weights, count, weight)
    count += 1
    if is_last { return count }
    at += size
  }
}

inline fn effect_at<n, block_count>(bytes: [u8], at: Size, size: Int) -> Registers {
  require 64 * (block_count - 1) < size <= 64 * block_count, at + size <= bytes.size

  // The blocks line up with the period's end. The first gets zeros in front, which have no effect.
  first = blocks.join([0; 64], blocks.load(bytes[at..]), 64 * block_count - size)
  var period: [Block; block_count] = [first; block_count]
  if block_count == 2 {
    period[block_count - 1] = blocks.load(bytes[at + size - 64..at + size])
  }

  for block in 0..block_count { blocks.prefetch_ahead(bytes, at + 64 * block) }
  batches.single_effect<n, block_count>(period)
}
