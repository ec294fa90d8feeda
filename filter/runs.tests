import random
import ./plain { plain_effect }

test "a run of any size has the effect of its bits, one at a time" {
  var rng = random.new(1)
  for size in 1..=max_size {
    bytes = rng.bytes(size)
    expect effect<3>(bytes)[..3] == plain_effect(bytes)[..3]
    expect effect<6>(bytes) == plain_effect(bytes)
  }
}

test "every byte is right in every place" {
  for byte in 0..256 {
    bytes = [u8(byte); max_size]
    expect effect<6>(bytes) == plain_effect(bytes)
  }
}

test "no run can overflow a column" {
  stage = each(0..max_stages)
  effects =
    List.filled_by(256, byte => columns.rewound_effects<6>([u8(byte); 64]).map(row => row[0]))
  for pair in 0..digit_counts[stage].ceil_div(2) {
    // This takes the worst byte for each place.
    var lowest = 0, highest = 0
    for size in 1..=max_size {
      parts = byte_spreads[size].map(spread => Int((spread >> (16 * pair)) & 0xffff))
      var low = 0, high = 0
      for byte_effects in effects {
        var sum = 0
        for distance in 0..=stage { sum += parts[distance] * byte_effects[stage - distance] }
        (low, high) = (min(low, sum), max(high, sum))
      }

      (lowest, highest) = (lowest + low, highest + high)
    }

    expect i32.min_value() <= lowest and highest <= i32.max_value()
  }
}
