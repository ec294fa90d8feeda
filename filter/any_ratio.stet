// A filter for any ratio. It works through the stream a period at a time, where a period is the
// `ratio` bits between one weight and the next.

must not panic

import ./combs { Combs }
import ./correction { Weight }
import ./integrators { Integrators }
import ./output
import ./settings { Settings }

pub type Filter {
  pub readonly settings: Settings,
  integrators: Integrators,
  combs: Combs,
  bits_until_sum: Int,
} where bits_until_sum >= 1

pub fn Filter.new(settings: Settings) -> Filter {
  Filter {
    settings,
    integrators: Integrators.new(),
    combs: Combs.new(),
    bits_until_sum: settings.ratio,
  }
}

// Takes in the bytes, and returns a weight for each period that they complete.
pub inline fn Filter.push(edit self, bytes: [u8]) -> List<Weight> {
  beyond_sum = 8 * bytes.size - @bits_until_sum
  var weights = List<Weight>()
  if beyond_sum >= 0 { weights.grow_by(beyond_sum / @settings.ratio + 1, 0) }
  _ = @run(bytes, 0, 8 * bytes.size, edit weights)
  weights
}

// Takes in bits start..end, writes a weight for each period that they complete, and returns how
// many that is.
pub inline fn Filter.run(
  edit self,
  bytes: [u8],
  start: Int,
  end: Int,
  edit weights: [Weight],
) -> Size {
  require 0 <= start <= end <= 8 * bytes.size
  proved require end - start < @bits_until_sum + weights.size * @settings.ratio

  claim result <= weights.size

  match @settings.stages {
    1 => @run_stages<1>(bytes, start, end, edit weights)
    2 => @run_stages<2>(bytes, start, end, edit weights)
    3 => @run_stages<3>(bytes, start, end, edit weights)
    4 => @run_stages<4>(bytes, start, end, edit weights)
    5 => @run_stages<5>(bytes, start, end, edit weights)
    else => @run_stages<6>(bytes, start, end, edit weights)
  }
}

fn Filter.run_stages<n>(
  edit self,
  bytes: [u8],
  start: Int,
  end: Int,
  edit weights: [Weight],
) -> Size {
  require 0 <= start <= end <= 8 * bytes.size
  proved require end - start < @bits_until_sum + weights.size * @settings.ratio

  claim result <= weights.size

  var at = start, until_sum = @bits_until_sum, count: Size = 0
  while at < end {
    invariant end - at < until_sum + (weights.size - count) * @settings.ratio
    decreases end - at

    size = min(until_sum, end - at)
    @integrators.add_bits<n>(bytes, at, at + size)
    at += size
    until_sum -= size
    if until_sum == 0 {
      weight = @combs.weigh<n>(@integrators.output<n>(), @settings.gain)
      output.store(edit weights, count, weight)
      count += 1
      until_sum = @settings.ratio
    }
  }

  @bits_until_sum = until_sum
  count
}
