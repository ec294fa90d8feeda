// Decides which filters fit in the registers.

must not panic

// The filter has this many integrator registers, and as many combs. Each is a u64.
pub const max_stages = 6

pub type Stages = Int where 1 <= it <= max_stages
pub type Ratio = Int where it >= 1

// What the last comb gives when every bit is a one, which is the most that it can give.
pub type Gain = u64 where it >= 1

pub type Settings {
  pub readonly stages: Stages,
  pub readonly ratio: Ratio,
  pub readonly gain: Gain,
}
  claim @gain == @ratio.power(@stages)

pub type Refusal = stages_out_of_range | ratio_below_one | registers_too_narrow

Refusal is Shown {
  fn text(self) -> Text {
    match self {
      :stages_out_of_range => "the filter must have from 1 to {max_stages} stages"
      :ratio_below_one => "the decimation ratio must be at least 1"
      :registers_too_narrow =>
        "the ratio to the power of the stages must fit in a 64-bit register, so lower one of them"
    }
  }
}

// The registers wrap at 2^64, and the combs recover the true sum only if it's less than that. The
// sum can be the gain itself, so a gain of exactly 2^64 is one too many.
pub fn Settings.new(stages: Int, ratio: Int) -> Settings fails Refusal {
  claim succeeds == (1 <= stages <= 6 and ratio >= 1 and ratio.power(stages) < 1 << 64)
  claim if succeeds { result.stages == stages and result.ratio == ratio }

  if stages < 1 or stages > max_stages { fail :stages_out_of_range }
  if ratio < 1 { fail :ratio_below_one }

  gain = u64(ratio).checked_pow(stages) else fail :registers_too_narrow
  Settings { stages, ratio, gain }
}
