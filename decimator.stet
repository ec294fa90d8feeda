// Turns a weighbridge sensor's fast stream of single bits into a slow series of twenty-bit weights.
//
//   bits -> integrators -> keep one in `ratio` -> combs -> droop correction -> weights
//
// Bits are packed eight to a byte, and each byte's highest bit comes first.

pub module

must not panic

import ./filter/any_ratio
import ./filter/correction
import ./filter/long_periods
import ./filter/medium_periods
import ./filter/packer { Packer }
import ./filter/settings { Settings }
import ./filter/short_periods

// The density of ones in the stream, from 0 for none of them to max_weight for all.
pub type Weight = correction.Weight
pub const max_weight = correction.max_weight

pub type Refusal = settings.Refusal

// push_bits works out up to this many weights at a time.
const batch_size = 64

// These all give the same weights, and each is the quickest for some ratios. All but any_ratio take
// only whole bytes, which the packer makes for them.
type Filter =
  | any_ratio(any_ratio.Filter)
  | long_periods(long_periods.Filter)
  | medium_periods(medium_periods.Filter)
  | short_periods(short_periods.Filter)

pub type Decimator {
  filter: Filter,
  packer: Packer,
  weights_to_skip: Size,
  // This is push_bits' scratch space. Clearing one on the stack would double a tiny chunk's time.
  batch: [Weight; batch_size],
}

// Makes a filter that gives a weight for every `ratio` bits. The first comes after
// (stages + 2) * ratio bits, since earlier ones would be too low.
pub fn Decimator.new(stages: Int, ratio: Int) -> Decimator fails Refusal {
  claim succeeds == (1 <= stages <= 6 and ratio >= 1 and ratio.power(stages) < 1 << 64)
  claim never allocates

  Decimator {
    filter: quickest_filter(Settings.new(stages, ratio)),
    packer: Packer.new(),
    // The combs are full after `stages` periods, and the correction needs two more after that.
    weights_to_skip: stages + 1,
    batch: [0; batch_size],
  }
}

fn quickest_filter(chosen: Settings) -> Filter {
  if short_periods.suits(chosen) { return :short_periods(short_periods.Filter.new(chosen)) }
  if medium_periods.suits(chosen) { return :medium_periods(medium_periods.Filter.new(chosen)) }
  if long_periods.suits(chosen) { return :long_periods(long_periods.Filter.new(chosen)) }
  :any_ratio(any_ratio.Filter.new(chosen))
}

// Takes in the next bytes of the stream, and returns the weights that they complete.
pub fn Decimator.push(edit self, bytes: [u8]) -> List<Weight> {
  claim terminates

  if @packer.count > 0 {
    var weights = List<Weight>()
    @push_bits(bytes, 0, 8 * bytes.size, weight => weights.push(weight))
    return weights
  }

  var weights = match edit @filter {
    :any_ratio(filter) => filter.push(bytes)
    :long_periods(filter) => filter.push(bytes)
    :medium_periods(filter) => filter.push(bytes)
    :short_periods(filter) => filter.push(bytes)
  }

  if @weights_to_skip > 0 { weights.remove_range(0, @skip_early(weights.size)) }
  weights
}

// Takes in bits start..end of bytes, and passes each weight that they complete to on_weight. Use
// this for a chunk that isn't whole bytes, or to stay off the heap.
pub fn Decimator.push_bits(edit self, bytes: [u8], start: Int, end: Int, on_weight: fn(Weight)) {
  require 0 <= start <= end <= 8 * bytes.size

  var at = start
  while at < end {
    decreases end - at

    count = @next_batch(bytes, edit at, end)
    early = @skip_early(count)
    for weight in @batch.first_items(count).last_items(count - early) { on_weight(weight) }
  }
}

// Takes in bits from `at` on, and returns how many weights it put in `batch`. This is apart from
// push_bits so that its claims put no limits on a caller's on_weight.
fn Decimator.next_batch(edit self, bytes: [u8], edit at: Int, end: Int) -> Size {
  require 0 <= at < end <= 8 * bytes.size

  claim old at < at <= end, result <= batch_size
  claim never allocates
  claim terminates

  var count: Size = 0
  match edit @filter {
    :any_ratio(filter) => {
      start = at
      at += Int(min(i128(end - at), i128(filter.settings.ratio) * batch_size))
      count = filter.run(bytes, start, at, edit @batch)
    }
    :long_periods(filter) => @packer.pack(
      bytes,
      edit at,
      end,
      batch_size * long_periods.min_period_size,
      packed => { count = filter.run(packed, edit @batch) },
    )
    :medium_periods(filter) => @packer.pack(
      bytes,
      edit at,
      end,
      batch_size * medium_periods.min_period_size,
      packed => { count = filter.run(packed, edit @batch) },
    )
    :short_periods(filter) => @packer.pack(
      bytes,
      edit at,
      end,
      batch_size * short_periods.min_period_size,
      packed => { count = filter.run(packed, edit @batch) },
    )
  }

  count
}

// Returns how many of the next `count` weights come too early, while the filter is still filling.
fn Decimator.skip_early(edit self, count: Size) -> Size {
  claim result <= count

  early = min(count, @weights_to_skip)
  @weights_to_skip -= early
  early
}
