import ./scale { Settings }
import ./usual { usual }

fn scale_with(window: Int) -> Scale { Scale.new(Settings { ..usual, window }) }

fn levels(size: Int, counts: [Count]) -> List<Count?> {
  scale = scale_with(size)
  var window = Window.new()
  counts.map(count => window.add(count, scale))
}

test "a full window is steady while it spans at most a division" {
  expect levels(3, [500_000, 500_000, 500_200, 499_999]) == [none, none, 500_067, none]
}

test "a mean that's halfway between two counts rounds up" {
  expect levels(2, [10, 11, 10]) == [none, 11, 11]
}

test "the longest window forgets a count after exactly 1,000 more" {
  found = levels(1_000, List.filled_by(1_001, at => if at == 0 { 1 } else { 1_048_574 }))
  expect found[..1_000].all(level => level is none)
  expect found[1_000] == 1_048_574
}

test "a window that's cleared has to fill again" {
  scale = scale_with(2)
  var window = Window.new()
  _ = window.add(10, scale)
  window.clear()
  expect window.add(10, scale) is none
  expect window.add(10, scale) == 10
}
