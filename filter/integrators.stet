// The integrators, which take in every bit. They're meant to wrap.

must not panic

import ./settings { Stages, max_stages }

pub type Integrators { registers: [u64; max_stages] = [0; max_stages] }

pub fn Integrators.new() -> Integrators { Integrators {} }

// Returns the last integrator of a filter with that many stages.
pub fn Integrators.output(self, stages: Stages) -> u64 { @registers[stages - 1] }

// Takes in bits start..end of bytes, where each byte's highest bit comes first.
pub fn Integrators.add_bits(edit self, bytes: [u8], start: Int, end: Int, stages: Stages) {
  require 0 <= start <= end <= 8 * bytes.size

  for at in start..end {
    var input = u64((bytes[at / 8] >> (7 - at % 8)) & 1)
    for stage in 0..stages {
      @registers[stage] = @registers[stage] +% input
      input = @registers[stage]
    }
  }
}
