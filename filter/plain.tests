// The plain integrators that the quick ones are tested against. They go a bit at a time, and share
// no code with them.

import ./registers { Registers }

// Returns the registers after they've taken in bits start..end.
pub fn plain_registers(before: Registers, bytes: [u8], start: Int, end: Int) -> Registers {
  var after = before
  for at in start..end {
    var input = u64((bytes[at / 8] >> (7 - at % 8)) & 1)
    for edit register in after {
      register = register +% input
      input = register
    }
  }

  after
}

// Returns what the bytes put into empty registers.
pub fn plain_effect(bytes: [u8]) -> Registers { plain_registers([0; 6], bytes, 0, 8 * bytes.size) }
