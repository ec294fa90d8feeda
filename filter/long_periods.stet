// A filter for periods of whole bytes that are longer than two blocks. It takes whole bytes.

must not panic

import ./blocks
import ./combs { Combs }
import ./correction { Weight }
import ./integrators { Integrators }
import ./model { Bits, bits_of }
import ./output
import ./proofs/periods { completes }
import ./proofs/spreads
import ./runs
import ./settings { Settings }

pub const min_period_size = 129

pub fn suits(settings: Settings) -> Bool {
  settings.ratio % 8 == 0 and settings.ratio >= 8 * min_period_size
}

// A run has a fixed cost, so small chunks that complete no period wait here until they make a long
// one. The cascade hasn't seen them yet.
pub type Filter { cascade: Cascade, waiting: [u8; runs.max_size], waiting_size: Size }
  where waiting_size <= runs.max_size
  claim @waiting_size < @cascade.bytes_until_sum

type Cascade {
  settings: Settings,
  period_size: Int,
  integrators: Integrators,
  combs: Combs,
  bytes_until_sum: Int,
} where period_size >= min_period_size, bytes_until_sum >= 1
  claim 8 * @period_size == @settings.ratio, @combs.keep_up_with(@integrators, @settings)
  claim 8 * @bytes_until_sum == @settings.ratio - @integrators.bits.size % @settings.ratio

pub spec fn Filter.settings(self) -> Settings { @cascade.settings }

// Returns every bit that the filter has taken in.
pub spec fn Filter.bits(self) -> Bits {
  @cascade.integrators.bits + bits_of(@waiting[..@waiting_size])
}

// Says that the filter has taken in `more` since it was `before`, which completed those weights.
pub spec fn Filter.has_filtered(self, more: Bits, weights: [Int], before: Filter) -> Bool {
  @settings() == before.settings()
    and @bits() == before.bits() + more
    and completes(before.bits(), @bits(), weights, @settings().stages, @settings().ratio)
}

spec fn Cascade.has_filtered(self, more: Bits, weights: [Int], before: Cascade) -> Bool {
  @settings == before.settings
    and @integrators.bits == before.integrators.bits + more
    and completes(
      before.integrators.bits, @integrators.bits, weights, @settings.stages, @settings.ratio,
    )
}

pub fn Filter.new(settings: Settings) -> Filter {
  require suits(settings)

  claim result.settings() == settings, result.bits() == []

  period_size = settings.ratio / 8
  cascade = Cascade {
    settings,
    period_size,
    integrators: Integrators.new(),
    combs: Combs.new(),
    bytes_until_sum: period_size,
  }

  Filter { cascade, waiting: [0; runs.max_size], waiting_size: 0 }
}

// Takes in the bytes, and returns a weight for each period that they complete.
pub inline fn Filter.push(edit self, bytes: [u8]) -> List<Weight> {
  claim @has_filtered(bits_of(bytes), result, old self)

  proof periods.bytes_complete_periods(
    @cascade.integrators.bits.size,
    @waiting_size + bytes.size,
    @cascade.period_size,
    @cascade.settings.ratio,
  )
  beyond_sum = @waiting_size + bytes.size - @cascade.bytes_until_sum
  var weights = List<Weight>()
  if beyond_sum >= 0 { weights.grow_by(beyond_sum / @cascade.period_size + 1, 0) }
  _ = @run(bytes, edit weights)
  weights
}

// Like push, but writes the weights to the start of a slice, and returns how many there are.
pub inline fn Filter.run(edit self, bytes: [u8], edit weights: [Weight]) -> Size {
  proved require @waiting_size + bytes.size
    < @cascade.bytes_until_sum + weights.size * @cascade.period_size

  claim result <= weights.size, @has_filtered(bits_of(bytes), weights[..result], old self)

  proof @waiting_completes_nothing()
  can_wait =
    @waiting_size + bytes.size < @cascade.bytes_until_sum and bytes.size <= runs.max_size / 2
  if @waiting_size > 0 and not (can_wait and @waiting_size + bytes.size <= runs.max_size) {
    size = replace(edit @waiting_size, 0)
    _ = @cascade.run(@waiting[..size], edit weights[..0])
  }

  if not can_wait { return @cascade.run(bytes, edit weights) }

  blocks.prefetch_ahead(bytes, 0)
  blocks.prefetch_ahead(bytes, 64)
  @waiting[@waiting_size..@waiting_size + bytes.size].copy_from(bytes)
  proof spreads.bits_join(@waiting[..@waiting_size], bytes)
  @waiting_size += bytes.size
  proof @waiting_completes_nothing()
  0
}

proof fn Filter.waiting_completes_nothing(self) {
  spec taken = @cascade.integrators.bits
  spec settings = @cascade.settings
  claim completes(taken, @bits(), [], settings.stages, settings.ratio)
  claim @bits().size % settings.ratio == taken.size % settings.ratio + 8 * @waiting_size
}

inline fn Cascade.run(edit self, bytes: [u8], edit weights: [Weight]) -> Size {
  proved require bytes.size < @bytes_until_sum + weights.size * @period_size

  claim result <= weights.size, @has_filtered(bits_of(bytes), weights[..result], old self)

  match @settings.stages {
    1 => @run_stages<1>(bytes, edit weights)
    2 => @run_stages<2>(bytes, edit weights)
    3 => @run_stages<3>(bytes, edit weights)
    4 => @run_stages<4>(bytes, edit weights)
    5 => @run_stages<5>(bytes, edit weights)
    else => @run_stages<6>(bytes, edit weights)
  }
}

simd fn Cascade.run_stages<n>(edit self, bytes: [u8], edit weights: [Weight]) -> Size {
  proved require bytes.size < @bytes_until_sum + weights.size * @period_size, n == @settings.stages

  claim result <= weights.size, @has_filtered(bits_of(bytes), weights[..result], old self)

  spec ratio = @settings.ratio
  var at: Size = 0, count: Size = 0
  while at < bytes.size {
    invariant bytes.size - at < @bytes_until_sum + (weights.size - count) * @period_size
    invariant at <= bytes.size,
      @integrators.bits == old @integrators.bits + bits_of(bytes)[..8 * at]

    // The cascade's own claims hold between runs too.
    invariant @combs.keep_up_with(@integrators, @settings)

    // The countdown runs out just where the slow version's period ends.
    invariant 8 * @bytes_until_sum == ratio - @integrators.bits.size % ratio
    invariant completes(old @integrators.bits, @integrators.bits, weights[..count], n, ratio)
    decreases bytes.size - at

    size = min(min(@bytes_until_sum, bytes.size - at), runs.max_size)
    proof periods.more_bits_arrive(@integrators.bits, bits_of(bytes[at..at + size]), n, ratio)
    @integrators.add_run<n>(bytes[at..at + size])
    at += size
    if size < @bytes_until_sum {
      @bytes_until_sum -= size
    } else {
      @bytes_until_sum = @period_size
      weight = @combs.weigh<n>(@integrators, @settings)
      output.store(edit weights, count, weight)
      count += 1
    }
  }

  count
}
