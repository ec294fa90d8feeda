// What the two kinds of filter have in common.

part of decimator

spec fn Filter.settings(self) -> Settings {
  match self {
    :any_ratio(filter) => filter.settings
    :whole_bytes(filter) => filter.settings()
  }
}

spec fn Filter.bits(self) -> Bits {
  match self {
    :any_ratio(filter) => filter.bits()
    :whole_bytes(filter) => filter.bits()
  }
}

spec fn Filter.has_filtered(self, more: Bits, weights: [Int], before: Filter) -> Bool {
  @settings() == before.settings()
    and @bits() == before.bits() + more
    and completes(before.bits(), @bits(), weights, @settings().stages, @settings().ratio)
}

spec fn Filter.has_whole_bytes(self) -> Bool {
  @settings().ratio % 8 == 0 and @bits().size % 8 == 0
}

// So the packer never delays a weight.
proof fn Filter.held_bits_complete_nothing(self, held: Bits) {
  require held.is_empty() or held.size < 8 and @has_whole_bytes()
  claim completes(@bits(), @bits() + held, [], @settings().stages, @settings().ratio)
}
