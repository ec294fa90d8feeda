// Turns a weighbridge sensor's fast stream of single bits into a slow series of twenty-bit weights.
//
//   bits -> integrators -> keep one in `ratio` -> combs -> droop correction -> weights
//
// Bits are packed eight to a byte, and each byte's highest bit comes first.
//
// The integrators are linear, even as they wrap, so they can take in many bits at once
// (filter/registers.stet). Vectors work out what those bits add (filter/columns.stet), from about
// 140 KB of constant tables. The ratio decides which of the loops in filter/ runs:
//
//   short_periods   64, 128 or 256: 8 or 16 periods at once, with the combs in vectors too
//   medium_periods  another multiple of 8, from 72 to 1,024: a period at a time
//   long_periods    a larger multiple of 8: up to 512 bytes at a time
//   any_ratio       any other: 64 bits at a time from tables, or up to 512 bytes with vectors
//
// Each loop is compiled for each number of stages and kind of processor, which is why the first
// build is slow. filter/model.stet is the slow version, and the lemmas are in filter/proofs/.

pub module

must not panic

part filter/proofs/decimator

import ./filter/any_ratio
import ./filter/correction
import ./filter/model { Bits, bits_of }
import ./filter/packer { Packer }
import ./filter/proofs/periods { completes }
import ./filter/settings { Settings }
import ./filter/whole_bytes

// The density of ones in the stream, from 0 for none of them to max_weight for all.
pub type Weight = correction.Weight
pub const max_weight = correction.max_weight

pub type Refusal = settings.Refusal

// push_bits works out up to this many weights at a time.
const batch_size = 64

// These give the same weights. whole_bytes is the quicker for the ratios that suit it, and the
// packer makes its bytes.
type Filter = any_ratio(any_ratio.Filter) | whole_bytes(whole_bytes.Filter)

pub type Decimator {
  filter: Filter,
  packer: Packer,
  weights_to_skip: Size,
  // This is push_bits' scratch space. Clearing one on the stack would double a tiny chunk's time.
  batch: [Weight; batch_size],
}
  claim if @filter is :any_ratio(_) { @packer.count == 0 } else { @filter.has_whole_bytes() }
  claim @weights_to_skip == max(@stages() + 1 - @stream().size / @ratio(), 0)

pub spec fn Decimator.stages(self) -> Int { @filter.settings().stages }
pub spec fn Decimator.ratio(self) -> Int { @filter.settings().ratio }

// Returns every bit that has been pushed so far.
pub spec fn Decimator.stream(self) -> Bits { @filter.bits() + @packer.held() }

// Returns what the slow version gives for all of those bits.
pub spec fn Decimator.readings(self) -> List<Int> { model.weights(@stream(), @stages(), @ratio()) }

// Returns what it gives for those bits and some more.
pub spec fn Decimator.readings_after(self, more: Bits) -> List<Int> {
  model.weights(@stream() + more, @stages(), @ratio())
}

// Says that `more` has been pushed since it was `before`.
pub spec fn Decimator.has_taken(self, more: Bits, before: Decimator) -> Bool {
  @stages() == before.stages()
    and @ratio() == before.ratio()
    and @stream() == before.stream() + more
}

// Says that as well, and that those weights are the new readings.
pub spec fn Decimator.has_filtered(self, more: Bits, weights: [Int], before: Decimator) -> Bool {
  @has_taken(more, before) and @readings() == before.readings() + weights
}

// Makes a filter that gives a weight for every `ratio` bits. The first comes after
// (stages + 2) * ratio bits, since earlier ones would be too low.
pub fn Decimator.new(stages: Int, ratio: Int) -> Decimator fails Refusal {
  claim succeeds == (1 <= stages <= 6 and ratio >= 1 and ratio.power(stages) < 1 << 64)
  claim if succeeds {
    result.stages() == stages and result.ratio() == ratio and result.stream() == []
  }

  claim never allocates

  Decimator {
    filter: quickest_filter(Settings.new(stages, ratio)),
    packer: Packer.new(),
    // The combs are full after `stages` periods, and the correction needs two more after that.
    weights_to_skip: stages + 1,
    batch: [0; batch_size],
  }
}

fn quickest_filter(chosen: Settings) -> Filter {
  if whole_bytes.suits(chosen) { return :whole_bytes(whole_bytes.Filter.new(chosen)) }
  :any_ratio(any_ratio.Filter.new(chosen))
}

// Takes in the next bytes of the stream, and returns the weights that they complete.
pub fn Decimator.push(edit self, bytes: [u8]) -> List<Weight> {
  claim @has_filtered(bits_of(bytes), result, old self)
  claim terminates

  if @packer.count > 0 { return @push_unaligned(bytes) }

  var weights = match edit @filter {
    :any_ratio(filter) => filter.push(bytes)
    :whole_bytes(filter) => filter.push(bytes)
  }

  prove @filter.has_filtered(bits_of(bytes), weights, old @filter)
  if @weights_to_skip > 0 {
    weights.remove_range(0, skip_early(edit @weights_to_skip, weights.size))
  }

  weights
}

// Like push, when the bytes don't line up with the stream's own.
fn Decimator.push_unaligned(edit self, bytes: [u8]) -> List<Weight> {
  claim @has_filtered(bits_of(bytes), result, old self)

  var weights = List<Weight>(), at = 0
  while at < 8 * bytes.size {
    // The list has the new readings of the bits so far.
    invariant 0 <= at <= 8 * bytes.size, @has_filtered(bits_of(bytes)[..at], weights, old self)
    decreases 8 * bytes.size - at

    (first, count) = @next_batch(bytes, edit at, 8 * bytes.size)
    weights.extend(@batch.first_items(count).last_items(count - first))
  }

  weights
}

// Takes in bits start..end of bytes, and passes each weight that they complete to on_weight. Use
// this for a chunk that isn't whole bytes, or to stay off the heap.
pub fn Decimator.push_bits(edit self, bytes: [u8], start: Int, end: Int, on_weight: fn(Weight)) {
  spec given = (old self).readings().size

  require 0 <= start <= end <= 8 * bytes.size

  claim @has_taken(bits_of(bytes)[start..end], old self)

  // on_weight gets each new reading, once and in order.
  claim hand_over.calls.size == @readings().size - given except [on_weight]
  claim before hand_over(weight, _) {
    (old self).readings_after(bits_of(bytes)[start..end]).get(given + hand_over.calls.size)
      == weight
  } except [on_weight]

  var at = start
  while at < end {
    invariant start <= at <= end, @has_taken(bits_of(bytes)[start..at], old self)
    invariant hand_over.calls.size == @readings().size - given
    decreases end - at

    (first, count) = @next_batch(bytes, edit at, end)
    weights = @batch.first_items(count).last_items(count - first)
    prove @stream() + bits_of(bytes)[at..end] == (old self).stream() + bits_of(bytes)[start..end]
    proof periods.readings_stay(@stream(), bits_of(bytes)[at..end], @stages(), @ratio())
    spec all = (old self).readings_after(bits_of(bytes)[start..end])
    spec earlier = @readings().size - weights.size
    prove every done in 0..weights.size { all.get(earlier + done) == weights[done] }
    for done, weight in weights {
      invariant given + hand_over.calls.size == earlier + done

      hand_over(weight, on_weight)
    }
  }
}

// A claim can't name a closure's calls, but it can name this function's.
inline fn hand_over(weight: Weight, on_weight: fn(Weight)) { on_weight(weight) }

// Takes in bits from `at` on, and returns where in `batch` their weights start and end. This is
// apart from push_bits, where a claim to end or not to allocate would limit a caller's on_weight.
fn Decimator.next_batch(edit self, bytes: [u8], edit at: Int, end: Int) -> (Size, Size) {
  require 0 <= at < end <= 8 * bytes.size

  claim old at < at <= end, result.0 <= result.1 <= batch_size
  claim @has_filtered(bits_of(bytes)[old at..at], @batch[result.0..result.1], old self)
  claim never allocates
  claim terminates

  var count: Size = 0
  match edit @filter {
    :any_ratio(filter) => {
      start = at
      at += Int(min(i128(end - at), i128(filter.settings.ratio) * batch_size))
      count = filter.run(bytes, start, at, edit @batch)
    }
    :whole_bytes(filter) => {
      limit = batch_size * filter.min_period_size()
      @packer.pack(bytes, edit at, end, limit, packed => {
        count = filter.run(packed, edit @batch)
      })
    }
  }

  prove count <= batch_size, @filter.settings() == (old @filter).settings()
  prove @stream() == (old self).stream() + bits_of(bytes)[old at..at]
  prove completes((old @filter).bits(), @filter.bits(), @batch[..count], @stages(), @ratio())
  proof {
    (old @filter).held_bits_complete_nothing((old @packer).held())
  }

  proof @filter.held_bits_complete_nothing(@packer.held())
  (skip_early(edit @weights_to_skip, count), count)
}

// Returns how many of the next `count` weights come too early, while the filter is still filling.
fn skip_early(edit weights_to_skip: Size, count: Size) -> Size {
  claim result <= count

  early = min(count, weights_to_skip)
  weights_to_skip -= early
  early
}
