# Weighbridge bitstream decimator

A Stet package that turns a weighbridge sensor's fast stream of single bits into a slow, steady
series of twenty-bit weights. It's a cascaded integrator-comb (CIC) filter with a three-tap droop
correction. It uses only integers and a fixed state of about 1.2 KB. A simulated sensor and lorries
come with it.

## Using it

Add it to your project with `stet add PATH/TO/THIS/FOLDER weighbridge/decimator`.

```stet
import weighbridge/decimator { Decimator }
import weighbridge/decimator/simulator { Sensor }

fn main() {
  // At a million bits a second, this gives 20 weights a second.
  var filter = Decimator.new(stages: 4, ratio: 50_000)
  var sensor = Sensor.new(seed: 1)

  for _ in 0..40 {
    chunk = sensor.sample(grams: 38_500_000, byte_count: 1_250)
    for weight in filter.push(chunk) {
      Console.print("{weight} counts, {simulator.to_grams(weight)} g")
    }
  }
}
```

| Call | What it does |
|-|-|
| `Decimator.new(stages, ratio)` | Makes a filter, or fails with a `Refusal`. |
| `push(bytes)` | Takes in whole bytes, and returns the weights that they complete. |
| `push_bits(bytes, start, end, on_weight)` | Takes in bits `start..end`, and passes each weight to a closure. It needs no heap. The range must lie within `bytes`, or it panics. |

- **Bits** are packed eight to a byte, highest bit first.
- **A weight** is the density of ones, from 0 to 1,048,575. Taring and calibration are yours.
- **The first weight** comes after `(stages + 2) * ratio` bits, when the filter is full. After that
  there's one for every `ratio` bits.
- **The taps** for n stages are `[-n, 24 + 2n, -n] / 24`. At a ratio of 3 or more, they keep a sway
  at a tenth of the reading rate within 1% of its size. They overshoot a sudden step, and a weight
  that would pass either end of the scale stops there.
- **The registers** are 64 bits wide, so `ratio` to the power `stages` must be less than 2^64:

| Stages | 1 | 2 | 3 | 4 | 5 | 6 |
|-|-|-|-|-|-|-|
| Largest ratio | any | 4,294,967,295 | 2,642,245 | 65,535 | 7,131 | 1,625 |

## Weighing a lorry

The indicator takes the filter's counts one at a time. This goes all the way from bits to a ticket:

```stet
import weighbridge/decimator { Decimator }
import weighbridge/decimator/indicator { Indicator, Settings }
import weighbridge/decimator/simulator { Lorry, Sensor }

fn main() {
  var sensor = Sensor.new(seed: 1)
  var filter = Decimator.new(stages: 4, ratio: 50_000)
  var indicator = Indicator.new(Settings {
    division_kg: 20,
    capacity_kg: 60_000,
    empty_count: 262_144,
    test_count: 524_288,
    test_load_kg: 40_000,
    window: 20,
  })

  indicator.set_tare(12_500)
  sensor.cross(Lorry { axles_kg: [6_850, 6_920, 9_140, 9_075] }, bits => {
    for count in filter.push(bits) {
      (display, issued) = indicator.push(count)
      match display {
        :weights(shown) => Console.print("{shown.net_kg} kg net, steady: {shown.is_steady}")
        :sensor_fault | :overload | :underload => Console.print("{display}")
      }

      if issued is some(ticket) { Console.print("{ticket}") }
    }
  })
}
```

It prints each display, and once the deck is empty and steady again:

    Ticket 1: gross 31980 kg, tare 12500 kg, net 19480 kg

## The demo

    stet build demo/main.stet -o tmp/demo && tmp/demo

The demo drives three lorries over the deck, and draws their readings:

    Gravel tipper: weighed 31985.1 kg, really 31985.0 kg
      │                ▆█▇█▇▇▇▇▇▇▇▇▇▇▇▇▇▇▇▇▇▇▇▇▇▇▇▇▇
      │                █████████████████████████████▆▂▁
      │              ▅▆████████████████████████████████
      │             ███████████████████████████████████▅▄
      │           ▂▄█████████████████████████████████████▆
      │          ▂████████████████████████████████████████▃▁
      │        ▅▆███████████████████████████████████████████
      │        █████████████████████████████████████████████▅
      └──────────────────────────────────────────────────────────────────────── 21 s

## Speed

    stet build bench/main.stet -o tmp/bench && tmp/bench
    stet build bench/replay.stet -o tmp/replay && tmp/replay

On one core of a Xeon server with AVX-512, 400 million bits take about:

| Stages | Ratio | In chunks of 4,096 bytes | In chunks of 125 |
|-|-|-|-|
| 4 | 50,000 | 7 ms | 11 ms |
| 3 | 1,000 | 8 ms | 13 ms |
| 5 | 256 | 17 ms | 29 ms |
| 4 | 64 | 18 ms | 24 ms |
| 6 | 1,625 | 33 ms | 47 ms |
| 5 | 100 | 0.12 s | 0.12 s |
| 6 | 1 (a weight for every bit) | 4.5 s | 4.5 s |

The first four take about three times as long with AVX2 and VNNI, and five times with AVX2 alone. A
call costs 7 to 80 ns however small its chunk is, so push a hundred bytes or more at a time if you
can. A development build, such as `stet run` makes, can be a hundred times slower.

The integrators are linear, even as they wrap, so they can take in many bits at once
(filter/registers.stet). Vectors work out what those bits add (filter/columns.stet), from about
140 KB of constant tables. The ratio decides which loop runs, and they all give the same weights:

| Ratio | Module in filter/ | It takes in |
|-|-|-|
| 64, 128 or 256 | short_periods | 8 or 16 periods at once, with the integrators and combs in vectors too |
| Another multiple of 8, from 72 to 1,024 | medium_periods | A period at a time |
| A larger multiple of 8 | long_periods | Up to 512 bytes at a time |
| Any other | any_ratio | 64 bits at a time from tables, or up to 512 bytes if there are enough |

Each loop is compiled for each number of stages and kind of processor. That adds about 3.5 MB to a
program, of which little is ever loaded, and about ten seconds to its first build. A program's first
`stet prove` or release takes two to three minutes on four cores, since Stet proves much of the
package again for it. Later ones use the cache.

## What's proved, and what's tested

filter/model.stet is the slow version: moving sums in numbers that have no limit. The main claims
are in decimator.stet and proved.stet, and the lemmas are in filter/proofs/.

Proved for every setting, every stream of any length, and all four loops:
- **The weights are exactly the slow version's.** Each `push` returns just the weights that its
  bytes complete, with none missing, added or late. So the sums never pass the gain, and each weight
  is the count nearest to its corrected level, or the end of the scale if the level is past it.
- **`push_bits` hands over the same weights,** once each and in order. That proof stops at
  `hand_over`, the one-line helper that calls your closure.
- **Chunks change nothing.** The readings depend only on the bits so far, however they were cut, and
  whichever of the two calls took them.
- **The first weight** comes after `(stages + 2) * ratio` bits, and then one for every `ratio` bits.
- **A steady load reads true.** If every run of `ratio` bits in the last `(stages + 2) * ratio` has
  exactly the same number of ones, the weight is the count nearest to that share of the scale. That
  goes for the first weight too. How close a noisy load reads is only tested.
- **Full and empty are never confused.** If every such run is at least three quarters ones, the
  weight is in the top half of the scale. At a quarter or less, it's in the bottom half.
- Settings are accepted exactly when there are 1 to 6 stages, the ratio is at least 1, and the
  largest sum fits in 64 bits.
- The correction adds no bias to three sums that are equal or evenly spaced.
- No stream makes the filter panic or loop forever, and its state can't grow. Making a filter and
  `push_bits` never allocate, apart from whatever your closure does. `push` allocates the list that
  it returns, and nothing checks that it allocates no more.

Proved of the simulated sensor: whatever loads came before, `sample` never panics, and its ones are
the load's share of its bits, give or take the noise and another 70 ones.

The proofs rely on the large tables of spreads and their digits, and each build checks every entry
against its formula. The proofs are about the source, and not the machine code that's made from it.

Only tested:
- Optimized builds give the same weights as a second slow version, which uses 128-bit moving sums
  (test/support/moving_sums.stet). Scripts check each kind of ratio with AVX-512, with AVX2 and
  VNNI, and with AVX2 alone. The first two need a machine that has them, and the last Valgrind.
  Builds for older x86 processors, arm64 and JavaScript aren't tested.
- Each loop matches that version on 300 million bits of simulated traffic, and reads a stream of
  ones as full at its largest ratios.
- In an optimized build, each loop gets through 300 million bits in under five seconds, at one or
  two settings. The times under Speed were measured by hand.
- `hand_over` calls your closure, and nothing else does.
- The flat passband (at a ratio of 1,600), and the rest of the simulator, such as how finely its
  loads can be read.
- A program that uses the filter, without the simulator, can prove that it doesn't panic. That's
  slow/caller_proofs.sh, which takes minutes, so run it by hand after changing a claim or a guard.
