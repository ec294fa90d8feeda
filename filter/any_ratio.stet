// A filter for any ratio. It works through the stream a period at a time, where a period is the
// `ratio` bits between one weight and the next.

must not panic

import ./combs { Combs }
import ./correction { Weight }
import ./integrators { Integrators }
import ./model { Bits, bits_of }
import ./output
import ./proofs/periods { completes }
import ./settings { Settings }

pub type Filter {
  pub readonly settings: Settings,
  integrators: Integrators,
  combs: Combs,
  bits_until_sum: Int,
} where bits_until_sum >= 1
  claim @combs.keep_up_with(@integrators, @settings)
  claim @bits_until_sum == @settings.ratio - @integrators.bits.size % @settings.ratio

// Returns every bit that the filter has taken in.
pub spec fn Filter.bits(self) -> Bits { @integrators.bits }

// Says that the filter has taken in `more` since it was `before`, which completed those weights.
pub spec fn Filter.has_filtered(self, more: Bits, weights: [Int], before: Filter) -> Bool {
  @settings == before.settings
    and @bits() == before.bits() + more
    and completes(before.bits(), @bits(), weights, @settings.stages, @settings.ratio)
}

pub fn Filter.new(settings: Settings) -> Filter {
  claim result.settings == settings, result.bits() == []

  Filter {
    settings,
    integrators: Integrators.new(),
    combs: Combs.new(),
    bits_until_sum: settings.ratio,
  }
}

// Takes in the bytes, and returns a weight for each period that they complete.
pub inline fn Filter.push(edit self, bytes: [u8]) -> List<Weight> {
  claim @has_filtered(bits_of(bytes), result, old self)

  proof periods.periods_add_up(@bits().size, 8 * bytes.size, @settings.ratio)
  beyond_sum = 8 * bytes.size - @bits_until_sum
  var weights = List<Weight>()
  if beyond_sum >= 0 { weights.grow_by(beyond_sum / @settings.ratio + 1, 0) }
  _ = @run(bytes, 0, 8 * bytes.size, edit weights)
  weights
}

// Takes in bits start..end, writes a weight for each period that they complete, and returns how
// many that is.
pub inline fn Filter.run(
  edit self,
  bytes: [u8],
  start: Int,
  end: Int,
  edit weights: [Weight],
) -> Size {
  require 0 <= start <= end <= 8 * bytes.size
  proved require end - start < @bits_until_sum + weights.size * @settings.ratio

  claim result <= weights.size
  claim @has_filtered(bits_of(bytes)[start..end], weights[..result], old self)

  match @settings.stages {
    1 => @run_stages<1>(bytes, start, end, edit weights)
    2 => @run_stages<2>(bytes, start, end, edit weights)
    3 => @run_stages<3>(bytes, start, end, edit weights)
    4 => @run_stages<4>(bytes, start, end, edit weights)
    5 => @run_stages<5>(bytes, start, end, edit weights)
    else => @run_stages<6>(bytes, start, end, edit weights)
  }
}

fn Filter.run_stages<n>(
  edit self,
  bytes: [u8],
  start: Int,
  end: Int,
  edit weights: [Weight],
) -> Size {
  require 0 <= start <= end <= 8 * bytes.size
  proved require end - start < @bits_until_sum + weights.size * @settings.ratio
  proved require n == @settings.stages

  claim result <= weights.size
  claim @has_filtered(bits_of(bytes)[start..end], weights[..result], old self)

  spec ratio = @settings.ratio
  var at = start, until_sum = @bits_until_sum, count: Size = 0
  while at < end {
    invariant end - at < until_sum + (weights.size - count) * @settings.ratio
    invariant start <= at <= end, count <= weights.size
    invariant @integrators.bits == (old self).bits() + bits_of(bytes)[start..at]
    invariant @combs.keep_up_with(@integrators, @settings)
    invariant until_sum == ratio - @integrators.bits.size % ratio
    invariant completes((old self).bits(), @integrators.bits, weights[..count], n, ratio)
    decreases end - at

    size = min(until_sum, end - at)
    proof periods.more_bits_arrive(@integrators.bits, bits_of(bytes)[at..at + size], n, ratio)
    @integrators.add_bits<n>(bytes, at, at + size)
    at += size
    until_sum -= size
    if until_sum == 0 {
      weight = @combs.weigh<n>(@integrators, @settings)
      output.store(edit weights, count, weight)
      count += 1
      until_sum = @settings.ratio
    }
  }

  @bits_until_sum = until_sum
  count
}
