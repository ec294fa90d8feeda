// Replays a recording of lorries through four filters, in small chunks and in large ones.

import decimator { Decimator }
import random
import decimator/simulator { Lorry, Sensor }

const recording_size = 50_000_000
const rounds = 10

const filters = [(4, 50_000), (3, 1_000), (5, 256), (4, 64)]
const chunk_sizes = [125, 4_096]

fn main() {
  recording = record_traffic()

  var times = [[0s; 2]; 4], checksums = [[0; 2]; 4]
  for _ in 0..rounds {
    for row, (stages, ratio) in filters {
      for column, chunk_size in chunk_sizes {
        start = Clock.monotonic()
        checksums[row][column] += replay(recording, stages, ratio, chunk_size)
        times[row][column] += Clock.monotonic() - start
      }
    }
  }

  // The times go to the log, so that two builds print the same output.
  var total = 0s
  for row, (stages, ratio) in filters {
    Console.print("{stages} stages at {ratio}: the weights add up to {checksums[row]}")
    [small, large] = times[row]
    Log.line("{stages} stages at {ratio}: {small.ms()} ms in small chunks, {large.ms()} in large")
    total += small + large
  }

  Log.line("{total.ms()} ms in all")
}

// Returns the sum of all the weights.
fn replay(recording: [u8], stages: Int, ratio: Int, chunk_size: Size) -> Int {
  var filter = Decimator.new(stages, ratio), total = 0
  for chunk in recording.chunks(chunk_size) {
    for weight in filter.push(chunk) { total += weight }
  }

  total
}

fn record_traffic() -> List<u8> {
  var sensor = Sensor.new(seed: 1), rng = random.new(2), recording = List<u8>()
  recording.reserve_exact(recording_size)
  while recording.size < recording_size {
    axles_kg = List.filled_by(2 + rng.below(5), _ => u16(1_000 + rng.below(11_000)))
    sensor.cross(Lorry { axles_kg }, chunk => {
      recording.extend(chunk.first_items(recording_size - recording.size))
    })
  }

  recording
}
