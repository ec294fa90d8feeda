// The three filters that take only whole bytes, behind one set of calls.

must not panic

import ./correction { Weight }
import ./long_periods
import ./medium_periods
import ./model { Bits, bits_of }
import ./proofs/periods { completes }
import ./settings { Settings }
import ./short_periods

pub fn suits(settings: Settings) -> Bool {
  short_periods.suits(settings) or medium_periods.suits(settings) or long_periods.suits(settings)
}

pub type Filter =
  | long_periods(long_periods.Filter)
  | medium_periods(medium_periods.Filter)
  | short_periods(short_periods.Filter)

pub spec fn Filter.settings(self) -> Settings {
  match self {
    :long_periods(filter) => filter.settings()
    :medium_periods(filter) => filter.settings()
    :short_periods(filter) => filter.settings()
  }
}

// Returns every bit that the filter has taken in.
pub spec fn Filter.bits(self) -> Bits {
  match self {
    :long_periods(filter) => filter.bits()
    :medium_periods(filter) => filter.bits()
    :short_periods(filter) => filter.bits()
  }
}

// Says that the filter has taken in `more` since it was `before`, which completed those weights.
pub spec fn Filter.has_filtered(self, more: Bits, weights: [Int], before: Filter) -> Bool {
  @settings() == before.settings()
    and @bits() == before.bits() + more
    and completes(before.bits(), @bits(), weights, @settings().stages, @settings().ratio)
}

pub fn Filter.new(settings: Settings) -> Filter {
  require suits(settings)

  claim result.settings() == settings, result.bits() == []

  // No ratio suits two of them, so it doesn't matter which is asked first.
  claim (result is :short_periods(_)) == short_periods.suits(settings)
  claim (result is :medium_periods(_)) == medium_periods.suits(settings)
  claim (result is :long_periods(_)) == long_periods.suits(settings)

  if short_periods.suits(settings) { return :short_periods(short_periods.Filter.new(settings)) }
  if medium_periods.suits(settings) { return :medium_periods(medium_periods.Filter.new(settings)) }
  :long_periods(long_periods.Filter.new(settings))
}

// Returns a number of bytes that can't complete more than one weight.
pub inline fn Filter.min_period_size(self) -> Int {
  match self {
    :long_periods(_) => long_periods.min_period_size
    :medium_periods(_) => medium_periods.min_period_size
    :short_periods(_) => short_periods.min_period_size
  }
}

// Takes in the bytes, and returns a weight for each period that they complete.
pub inline fn Filter.push(edit self, bytes: [u8]) -> List<Weight> {
  claim @has_filtered(bits_of(bytes), result, old self)

  match edit self {
    :long_periods(filter) => filter.push(bytes)
    :medium_periods(filter) => filter.push(bytes)
    :short_periods(filter) => filter.push(bytes)
  }
}

// Like push, but writes the weights to the start of a slice, and returns how many there are.
// short_periods writes them 16 at a time.
pub inline fn Filter.run(edit self, bytes: [u8], edit weights: [Weight]) -> Size {
  proved require bytes.size <= weights.size * @min_period_size(), weights.size % 16 == 0

  claim result <= weights.size, @has_filtered(bits_of(bytes), weights[..result], old self)

  match edit self {
    :long_periods(filter) => filter.run(bytes, edit weights)
    :medium_periods(filter) => filter.run(bytes, edit weights)
    :short_periods(filter) => filter.run(bytes, edit weights)
  }
}
