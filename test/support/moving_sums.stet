// The slow, obvious filter that the package has to agree with. It shares no code with the package.
//
// Each stage is the sum of its last `ratio` inputs, in 128-bit integers that never wrap.

type MovingSum { window: Deque<i128>, total: i128 }

fn MovingSum.add(edit self, input: i128, length: Int) -> i128 {
  @window.push_back(input)
  @total += input
  if @window.size > length {
    @total -= @window.pop_front() else panic("the window isn't empty")
  }

  @total
}

pub type MovingSums { ratio: Int, stages: List<MovingSum>, bit_count: Int, kept: List<i128> }

pub fn MovingSums.new(stages: Size, ratio: Int) -> MovingSums {
  empty = MovingSum { window: Deque(), total: 0 }
  MovingSums { ratio, stages: List.filled(stages, empty), bit_count: 0, kept: [] }
}

pub fn MovingSums.add_bit(edit self, bit: u8) {
  var value = i128(bit)
  for edit stage in @stages { value = stage.add(value, @ratio) }
  @bit_count += 1
  if @bit_count % @ratio == 0 { @kept.push(value) }
}

pub fn MovingSums.add_bytes(edit self, bytes: [u8]) {
  for byte in bytes {
    for place in reverse 0..8 { @add_bit((byte >> place) & 1) }
  }
}

// Returns every weight so far. The first is at (stages + 2) * ratio bits.
pub fn MovingSums.weights(self) -> List<Int> {
  n = @stages.size
  var full_scale: i128 = 24
  for _ in 0..n { full_scale *= @ratio }

  var weights = List<Int>()
  for last in n + 1..@kept.size {
    level = -n * @kept[last - 2] + (24 + 2 * n) * @kept[last - 1] - n * @kept[last]
    rounded = (2 * level * 1_048_575 + full_scale).floor_div(2 * full_scale)
    weights.push(Int(rounded.clamp(0, 1_048_575)))
  }

  weights
}
