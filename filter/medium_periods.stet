// A filter for periods of whole bytes that fit in one or two blocks. It takes whole bytes.
// It leaves the ratios of 64, 128 and 256 to short_periods, which is quicker for them.

must not panic

import ./batches
import ./blocks { Block }
import ./combs { Combs }
import ./correction { Weight }
import ./integrators { Integrators }
import ./model { Bits, bits_of }
import ./output
import ./proofs/exact
import ./proofs/periods { completes }
import ./proofs/spreads
import ./registers { Registers, byte_spreads, holds }
import ./settings { Settings }
import ./short_periods

pub const min_period_size = 8
pub const max_period_size = 128

pub fn suits(settings: Settings) -> Bool {
  settings.ratio % 8 == 0
    and 8 * min_period_size <= settings.ratio <= 8 * max_period_size
    and not short_periods.suits(settings)
}

// The cascade only takes whole periods, so the bytes of an unfinished one wait here.
pub type Filter { cascade: Cascade, waiting: [u8; max_period_size], waiting_size: Size }
  where waiting_size < cascade.period_size

type PeriodSize = Int where min_period_size <= it <= max_period_size

type Cascade { settings: Settings, period_size: PeriodSize, integrators: Integrators, combs: Combs }
  claim 8 * @period_size == @settings.ratio, @combs.keep_up_with(@integrators, @settings)
  claim @integrators.bits.size % @settings.ratio == 0

pub spec fn Filter.settings(self) -> Settings { @cascade.settings }

// Returns every bit that the filter has taken in.
pub spec fn Filter.bits(self) -> Bits {
  @cascade.integrators.bits + bits_of(@waiting[..@waiting_size])
}

// Says that the filter has taken in `more` since it was `before`, which completed those weights.
pub spec fn Filter.has_filtered(self, more: Bits, weights: [Int], before: Filter) -> Bool {
  @settings() == before.settings()
    and @bits() == before.bits() + more
    and completes(before.bits(), @bits(), weights, @settings().stages, @settings().ratio)
}

// Says that the cascade has taken in all the whole periods of the bytes, and given their weights.
spec fn Cascade.has_filtered(self, bytes: [u8], weights: [Int], before: Cascade) -> Bool {
  size = weights.size * @period_size
  @settings == before.settings
    and @period_size == before.period_size
    and size <= bytes.size < size + @period_size
    and @integrators.bits == before.integrators.bits + bits_of(bytes[..size])
    and completes(
      before.integrators.bits, @integrators.bits, weights, @settings.stages, @settings.ratio,
    )
}

pub fn Filter.new(settings: Settings) -> Filter {
  require suits(settings)

  claim result.settings() == settings, result.bits() == []

  period_size = settings.ratio / 8
  cascade = Cascade { settings, period_size, integrators: Integrators.new(), combs: Combs.new() }
  Filter { cascade, waiting: [0; max_period_size], waiting_size: 0 }
}

// Takes in the bytes, and returns a weight for each period that they complete.
pub inline fn Filter.push(edit self, bytes: [u8]) -> List<Weight> {
  claim @has_filtered(bits_of(bytes), result, old self)

  size = @waiting_size + bytes.size
  period_size = @cascade.period_size
  proof periods.bytes_complete_periods(
    @cascade.integrators.bits.size, size, period_size, @cascade.settings.ratio,
  )
  proof @waiting_completes_nothing()

  // A literal is much quicker to make than List.filled.
  var weights: List<Weight> = if size < period_size {
    []
  } else if size < 2 * period_size {
    [0]
  } else {
    List<Weight>.filled(size / period_size, 0)
  }

  _ = @run(bytes, edit weights)
  weights
}

// Like push, but writes the weights to the start of a slice, and returns how many there are.
pub inline fn Filter.run(edit self, bytes: [u8], edit weights: [Weight]) -> Size {
  proved require @waiting_size + bytes.size < (weights.size + 1) * @cascade.period_size

  claim result <= weights.size, @has_filtered(bits_of(bytes), weights[..result], old self)

  proof @waiting_completes_nothing()
  period_size = @cascade.period_size
  var at: Size = 0, count: Size = 0
  if @waiting_size > 0 {
    at = min(period_size - @waiting_size, bytes.size)
    @waiting[@waiting_size..@waiting_size + at].copy_from(bytes[..at])
    proof spreads.bits_join((old @waiting)[..@waiting_size], bytes[..at])
    if @waiting_size + at < period_size {
      @waiting_size += at
      return 0
    }

    count = @cascade.run(@waiting[..period_size], edit weights)
  }

  spec settings = @cascade.settings
  prove @cascade.integrators.bits == (old self).bits() + bits_of(bytes[..at])
  if bytes.size - at >= period_size {
    more = @cascade.run(bytes[at..], edit weights[count..])
    proof spreads.bits_join(bytes[..at], bytes[at..][..more * period_size])
    (at, count) = (at + more * period_size, count + more)
  }

  prove completes(
    (old self).bits(),
    @cascade.integrators.bits,
    weights[..count],
    settings.stages,
    settings.ratio,
  )
  @waiting_size = bytes.size - at
  if @waiting_size > 0 { @waiting[..@waiting_size].copy_from(bytes[at..]) }
  proof spreads.bits_join(bytes[..at], bytes[at..])
  prove @waiting[..@waiting_size] == bytes[at..], bytes[..at] + bytes[at..] == bytes
  count
}

proof fn Filter.waiting_completes_nothing(self) {
  spec taken = @cascade.integrators.bits
  spec settings = @cascade.settings
  claim completes(taken, @bits(), [], settings.stages, settings.ratio)
}

// Takes in as many whole periods as there are, and returns how many that is.
inline fn Cascade.run(edit self, bytes: [u8], edit weights: [Weight]) -> Size {
  proved require @period_size <= bytes.size < (weights.size + 1) * @period_size

  claim result <= weights.size, @has_filtered(bytes, weights[..result], old self)

  match @settings.stages {
    1 => @run_stages<1>(bytes, edit weights)
    2 => @run_stages<2>(bytes, edit weights)
    3 => @run_stages<3>(bytes, edit weights)
    4 => @run_stages<4>(bytes, edit weights)
    5 => @run_stages<5>(bytes, edit weights)
    else => @run_stages<6>(bytes, edit weights)
  }
}

inline fn Cascade.run_stages<n>(edit self, bytes: [u8], edit weights: [Weight]) -> Size {
  proved require @period_size <= bytes.size < (weights.size + 1) * @period_size,
    n == @settings.stages

  claim result <= weights.size, @has_filtered(bytes, weights[..result], old self)

  if @period_size <= 64 {
    @run_periods<n, 1>(bytes, edit weights)
  } else {
    @run_periods<n, 2>(bytes, edit weights)
  }
}

simd fn Cascade.run_periods<n, block_count>(
  edit self,
  bytes: [u8],
  edit weights: [Weight],
) -> Size {
  require 64 * (block_count - 1) < @period_size <= 64 * block_count, bytes.size >= @period_size
  proved require bytes.size < (weights.size + 1) * @period_size, n == @settings.stages

  claim result <= weights.size, @period_size == old @period_size
  claim result * @period_size <= bytes.size < (result + 1) * @period_size
  claim @has_filtered(bytes, weights[..result], old self)

  size = @period_size
  var at = size, count: Size = 0, next = effect_at<n, block_count>(bytes, 0, size)
  loop {
    invariant at == (count + 1) * size, at <= bytes.size
    invariant holds(next, n, bits_of(bytes[at - size..at]))

    // Each pass starts between two periods, with the combs up to date.
    invariant @combs.keep_up_with(@integrators, @settings),
      @integrators.bits.size % @settings.ratio == 0
    invariant count <= weights.size,
      completes(old @integrators.bits, @integrators.bits, weights[..count], n, @settings.ratio)
    decreases bytes.size - at

    // Working a period ahead lets the vector steps overlap with the scalar ones below.
    effect = next
    is_last = bytes.size - at < size
    if not is_last { next = effect_at<n, block_count>(bytes, at, size) }
    spec period = bits_of(bytes[at - size..at])
    proof registers.byte_spreads_are_right(size)
    proof periods.more_bits_arrive(@integrators.bits, period, n, @settings.ratio)
    proof spreads.bits_go_on(bytes, at - size, at)
    @integrators.add_effect<n>(byte_spreads[size], effect, proof_only(period))
    weight = @combs.weigh<n>(@integrators, @settings)
    output.store(edit weights, count, weight)
    count += 1
    if is_last { return count }
    at += size
  }
}

inline fn effect_at<n, block_count>(bytes: [u8], at: Size, size: Int) -> Registers {
  require 64 * (block_count - 1) < size <= 64 * block_count, at + size <= bytes.size

  claim holds(result, n, bits_of(bytes[at..at + size]))

  // The blocks line up with the period's end. The first gets zeros in front, which have no effect.
  first = blocks.join([0; 64], blocks.load(bytes[at..]), 64 * block_count - size)
  var period: [Block; block_count] = [first; block_count]
  if block_count == 2 {
    period[block_count - 1] = blocks.load(bytes[at + size - 64..at + size])
  }

  for block in 0..block_count { blocks.prefetch_ahead(bytes, at + 64 * block) }
  proof padding_has_no_effect(batches.bytes_of(period), bytes[at..at + size])
  batches.single_effect<n, block_count>(period)
}

proof fn padding_has_no_effect(padded: [u8], bytes: [u8]) {
  spec padding = padded.size - bytes.size

  require padding >= 0
  require every at in 0..padded.size {
    padded[at] == if at < padding { 0 } else { bytes[at - padding] }
  }

  claim every stage in 0..6 {
    exact.effect(bits_of(padded), stage) == exact.effect(bits_of(bytes), stage)
  } by {
    spreads.leading_zeros_have_no_effect(8 * padding, bits_of(bytes), stage)
  }
}
