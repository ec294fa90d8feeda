// Times the filter on 400 million bits, for a range of settings.

import decimator { Decimator }
import random

const stream_size = 50_000_000
const chunk_size = 4096

fn main() {
  var rng = random.new(1)
  stream = rng.bytes(stream_size)

  Console.print("stages  ratio      weights       ms")
  for (stages, ratio) in [(4, 50_000), (3, 1024), (6, 1625), (4, 64), (5, 100), (6, 1)] {
    var filter = Decimator.new(stages, ratio), count = 0
    start = Clock.monotonic()
    for chunk in stream.chunks(chunk_size) { count += filter.push(chunk).size }
    elapsed = Clock.monotonic() - start

    Console.print(
      column(stages, 6) + column(ratio, 7) + column(count, 13) + column(elapsed.ms(), 9)
    )
  }
}

fn column(number: Int, width: Size) -> Text { number.with_commas().pad_start(width) }
