# Weighbridge bitstream decimator

A Stet package that turns a weighbridge sensor's fast stream of single bits into a slow, steady
series of twenty-bit weights. It's a cascaded integrator-comb (CIC) filter with a three-tap droop
correction. It uses only integers and a fixed state of about 1.2 KB. An indicator turns those
weights into a display, and one ticket for each lorry. A simulated sensor and lorries come with it.

## Using it

Add it to your project with `stet add PATH/TO/THIS/FOLDER weighbridge/decimator`. That and the
first build take [about three minutes](#what-it-costs-to-build).

```stet file=weights.stet
import weighbridge/decimator { Decimator }
import weighbridge/decimator/simulator { Sensor }

fn main() {
  // At a million bits a second, this gives 20 weights a second.
  var filter = Decimator.new(stages: 4, ratio: 50_000)
  var sensor = Sensor.new(seed: 1)

  for _ in 0..40 {
    chunk = sensor.sample(grams: 38_500_000, byte_count: 1_250)
    for weight in filter.push(chunk) {
      Console.print("{weight} counts, {simulator.to_grams(weight)} g")
    }
  }
}
```

It prints:

```text output=weights.stet
514457 counts, 38499983 g
514458 counts, 38500136 g
514457 counts, 38499983 g
```

| Call | What it does |
|-|-|
| `Decimator.new(stages, ratio)` | Makes a filter, or fails with a `Refusal`. |
| `push(bytes)` | Takes in whole bytes, and returns the weights that they complete. |
| `push_bits(bytes, start, end, on_weight)` | Takes in bits `start..end`, and passes each weight to a closure. It needs no heap. The range must lie within `bytes`, or it panics. |

- **Bits** are packed eight to a byte, highest bit first.
- **A weight** is the density of ones, from 0 to 1,048,575. The indicator calls it a count.
- **The first weight** comes after `(stages + 2) * ratio` bits, when the filter is full. After that
  there's one for every `ratio` bits.
- **The taps** for n stages are `[-n, 24 + 2n, -n] / 24`. At a ratio of 3 or more, they keep a sway
  at a tenth of the reading rate within 1% of its size. They overshoot a sudden step, and a weight
  that would pass either end of the scale stops there.
- **The registers** are 64 bits wide, so `ratio` to the power `stages` must be less than 2^64:

| Stages | 1 | 2 | 3 | 4 | 5 | 6 |
|-|-|-|-|-|-|-|
| Largest ratio | any | 4,294,967,295 | 2,642,245 | 65,535 | 7,131 | 1,625 |

## Weighing a lorry

The indicator takes the filter's counts one at a time. This goes all the way from bits to a ticket:

```stet file=lorry.stet
import weighbridge/decimator { Decimator }
import weighbridge/decimator/indicator { Indicator, Settings }
import weighbridge/decimator/simulator { Lorry, Sensor }

fn main() {
  var sensor = Sensor.new(seed: 1)
  var filter = Decimator.new(stages: 4, ratio: 50_000)
  var indicator = Indicator.new(Settings {
    division_kg: 20,
    capacity_kg: 60_000,
    empty_count: 262_144,
    test_count: 524_288,
    test_load_kg: 40_000,
    window: 20,
  })

  indicator.set_tare(12_500)
  sensor.cross(Lorry { axles_kg: [6_850, 6_920, 9_140, 9_075] }, bits => {
    for count in filter.push(bits) {
      (_display, issued) = indicator.push(count)
      if issued is some(ticket) { Console.print("{ticket}") }
    }
  })
}
```

Once the deck is empty and steady again, it prints:

```text output=lorry.stet
Ticket 1: gross 31980 kg, tare 12500 kg, net 19480 kg
```

| Call | What it does |
|-|-|
| `Indicator.new(settings)` | Makes an indicator, or fails with a `Refusal`. It uses only integers and a fixed state of about 8 KB. |
| `push(count)` | Returns what to display, and a ticket if a visit has just ended. |
| `set_zero()` | Moves the zero to the latest level, for later readings. It fails with a `ZeroRefusal` unless that reading was steady, and within 2% of the capacity of the calibration's empty count. |
| `set_tare(kg)` | Enters a tare. It fails with a `TareRefusal` unless that's whole divisions, from 0 to the capacity. |
| `set_zero_tracking(is_on)` | Turns [zero tracking](#following-rain-and-mud) on or off, at any time. It's off in a new indicator. |
| `zero`, `tickets_issued` | These fields are the zero, as a count, and the number of tickets so far. Read them at any time. |
| `Indicator.restart(settings, zero, tickets_issued)` | Makes an indicator that [carries on from those two](#after-a-power-cut), or fails with a `Refusal` or a `RestartRefusal`. |

A refusal prints as its reason, and a refused zero or tare changes nothing.

| Setting | It must be |
|-|-|
| `division_kg` | 1, 2, 5, 10, 20, 50 or 100 |
| `capacity_kg` | 100 to 10,000 whole divisions |
| `empty_count`, `test_count` | From 1 to 1,048,574, with the test count high enough that a division spans at least one count |
| `test_load_kg` | From 1 to the capacity |
| `window` | 2 to 1,000 counts |

- **A reading is steady** when the last window of counts is full, holds no sensor fault, and spans
  at most one division. Its level is then their mean, to the nearest count, halves up. Otherwise its
  level is the latest count.
- **The gross** is the level less the zero, in kilograms, rounded once to the nearest division,
  halves away from nought. The net is the gross less the tare.
- **No weight is displayed** for a sensor fault (a count of 0 or 1,048,575), an overload (a gross
  above the capacity plus 9 divisions) or an underload (below minus 20 divisions).
- **A visit** starts at a gross of 20 divisions or more, and ends at the next steady gross below 19.
  A steady 19 during a visit is one of its steady readings. Its end issues one ticket, with the next
  number from 1 on. The ticket is the first of these that applies:
  1. "Sensor fault", if the visit had one.
  2. "Overload", if it had a steady overload.
  3. "Unsettled", if it had no steady gross before its end, or any gross more than a tenth above its
     heaviest steady one. The lorry may have stood only partly on.
  4. The heaviest steady gross, the tare that was in force at the visit's last steady reading before
     its end, the net, and what the empty deck read.
- **The visit's end clears the tare,** unless it was accepted after that last steady reading, even
  for the same amount. So you can enter the next lorry's while the empty deck is still ringing. The
  display always uses the tare now in force.
- **A visit with no steady reading before its end leaves the tare alone,** so a glitch on an empty
  deck doesn't use it up. A lorry that never stands still leaves its tare too, so replace it, or
  enter 0, before a different lorry comes.
- **What the empty deck read** is the last steady gross before the visit, even an underload's. It's
  0 if there was none, or if the zero key was accepted between that reading and the visit's start.
  Programs read it as the weighing's `empty_deck_kg`. Unless it's 0, the printed ticket ends with
  it, as a warning that the weights may be out by that much:

      Ticket 1: gross 42500 kg, tare 0 kg, net 42500 kg, empty deck read -1200 kg

### Following rain and mud

A millimetre of rain on an 18 by 3 metre deck is 54 kg. To have an unattended weighbridge keep
itself at nought, turn on zero tracking:

    indicator.set_zero_tracking(true)

The indicator then counts the readings in a row that are steady with a gross of 0. When there are as
many as the window, the zero moves up or down to the last one's level, for later readings, and the
run starts afresh. Any other reading starts it afresh too, and so does turning tracking off, which
leaves the zero where it is. Tracking goes by the gross, and leaves a tare alone.

- **A load that arrives slowly enough is taken for rain.** That's under half a division in each
  window, or 10 kg a second in the example. It's left off the display and the tickets.
- **It stops at 2% of the capacity** from the calibration's empty count, a limit that it shares with
  the zero key. In the example that's 1,200 kg, or 22 mm of rain. Any more goes on the display and
  the tickets. Once the empty deck shows 19 divisions, no visit can end, so the tickets stop until
  it's cleared. In the example that's another 370 kg, or about 29 mm of rain in all.
- **It doesn't catch up with half a division or more,** such as mud that drops off a lorry, or rain
  that falls during a long visit. The empty deck then no longer shows 0, so tracking waits until it
  does, or until someone presses the zero key. Likewise, if tracked mud is swept off all at once,
  the deck reads below nought and tickets are that much too light, though they say what it read. So
  press the zero key after clearing the deck.
- **It needs a division to span more than two counts,** or even one count is too large a step.

### After a power cut

Saving the zero and the number of tickets is your program's job. Save them whenever they change, and
before you print a ticket, so that no number is ever printed twice.

```stet file=restart.stet
import io
import json { Json }
import weighbridge/decimator/indicator { Indicator, Settings }

data Saved is Json { zero: Int, tickets_issued: Int }

const settings = Settings {
  division_kg: 20,
  capacity_kg: 60_000,
  empty_count: 262_144,
  test_count: 524_288,
  test_load_kg: 40_000,
  window: 20,
}

fn start() -> Indicator {
  bytes = io.read("indicator.json") catch e {
    if e.reason is :missing { return Indicator.new(settings) }
    fail e
  }

  saved = json.decode<Saved>(bytes)
  Indicator.restart(settings, saved.zero, saved.tickets_issued)
}

fn to_save(indicator: Indicator) -> Saved {
  Saved { zero: indicator.zero, tickets_issued: indicator.tickets_issued }
}

fn main() {
  var indicator = start()
  indicator.set_zero_tracking(true)

  // These stand in for the filter's counts: a damp deck, a lorry, and the damp deck again.
  for count in List.filled(40, 262_200) + List.filled(20, 524_344) + List.filled(20, 262_200) {
    before = to_save(indicator)
    (_, issued) = indicator.push(count)
    after = to_save(indicator)
    if after != before { io.save("indicator.json", json.encode(after)) }
    if issued is some(ticket) { Console.print("{ticket}") }
  }
}
```

The first run prints this, and each later one has the next number:

```text output=restart.stet
Ticket 1: gross 40000 kg, tare 0 kg, net 40000 kg
```

- **Save after the zero key too.** Tracking can move the zero once in every window, so if your
  storage wears out, save its moves less often.
- **A visit that's under way is lost,** and gets no ticket. A lorry that's still on the deck starts a
  new one.
- **All else is as in a new indicator,** so there's no tare, the window is empty, and tracking is off
  until you turn it on again.
- **A restart is refused** unless the zero is from 1 to 1,048,574 and within the zero key's 2%, and
  the number is from 0 to 10^15. A zero belongs to its calibration, so after a new one, restart from
  the new `empty_count`.

### Choosing the window

A window lasts `window * ratio` bits. Start with about a second, which is 20 counts in the example.

- **Make it more than 2 counts.** With a second made of 2, four of 167 tickets were more than a
  division out, by up to 140 kg. With 3, 4, 5 or 10, none was.
- **Make it longer than a whole bounce** of a lorry on its springs. Otherwise the top of a bounce
  looks steady, and the ticket takes it. The demo's lorries bounce every 0.55 s, and a window of
  0.1 s puts 32,320 kg on the ticket of one that weighs 31,985.
- **Make it shorter than the time that a lorry stands still,** and than the time that the deck lies
  still between lorries. With a window of 4 s, the demo's three lorries get only two tickets.

### Choosing a fine enough filter

The indicator can't tell that a filter is too coarse. If a still load's counts wander by more than a
division, it's never steady, and lorries get "Unsettled" or no ticket at all. So watch the counts
under several still loads, and raise the ratio or the stages until they stay within a quarter of a
division, both of each other and of the true load. Also keep the ratio high enough that 1,000 counts
cover the window that you need.

These are the widest spreads seen from the simulated sensor, with its usual noise, over 601 loads of
up to 60 tonnes that stood for ten seconds each. A longer watch may find more.

| Stages | Ratio | A still load wandered by up to | For a division of 20 kg |
|-|-|-|-|
| 4 | 50,000 | 0.9 kg | Fine |
| 4 | 10,000 | 2.3 kg | Fine |
| 4 | 1,000 | 7.9 kg | Marginal |
| 4 | 64 | 108 kg | Too coarse: the demo's lorries get no tickets |
| 1 | 1,000 | 553 kg | Too coarse |

### Limits

- **The capacity must lie well below where the sensor saturates.** A saturated sensor looks like a
  steady load. The simulated one stops at 100 tonnes, so with a capacity of 100 tonnes, a lorry of
  150 gets a ticket for 100. Leave room for the 9 divisions, the 2% of zeroing, and the bounce.
- **Lorries with no steady empty deck between them share a ticket.** It has the heaviest steady
  gross of them all, which is their sum if they stood on the deck together.
- **An empty deck that shows 19 divisions or more is taken for a load** once a visit has started. So
  the next lorry's tare can then go on the last one's ticket, or be used up after a glitch.

## The demo

    stet build demo/main.stet -o tmp/demo && tmp/demo

The demo drives three lorries over the deck, prints the indicator's tickets, and draws the readings:

    Gravel tipper, really 31985 kg
    Ticket 2: gross 31980 kg, tare 0 kg, net 31980 kg
      │                ▆█▇█▇▇▇▇▇▇▇▇▇▇▇▇▇▇▇▇▇▇▇▇▇▇▇▇▇
      │                █████████████████████████████▆▂▁
      │              ▅▆████████████████████████████████
      │             ███████████████████████████████████▅▄
      │           ▂▄█████████████████████████████████████▆
      │          ▂████████████████████████████████████████▃▁
      │        ▅▆███████████████████████████████████████████
      │        █████████████████████████████████████████████▅
      └──────────────────────────────────────────────────────────────────────── 21 s

## Speed

    stet build bench/main.stet -o tmp/bench && tmp/bench
    stet build bench/replay.stet -o tmp/replay && tmp/replay

On one core of a Xeon server with AVX-512, 400 million bits take about:

| Stages | Ratio | In chunks of 4,096 bytes | In chunks of 125 |
|-|-|-|-|
| 4 | 50,000 | 7 ms | 11 ms |
| 3 | 1,000 | 8 ms | 13 ms |
| 5 | 256 | 17 ms | 29 ms |
| 4 | 64 | 18 ms | 24 ms |
| 6 | 1,625 | 33 ms | 47 ms |
| 5 | 100 | 0.12 s | 0.12 s |
| 6 | 1 (a weight for every bit) | 4.5 s | 4.5 s |

The first four take about three times as long with AVX2 and VNNI, and five times with AVX2 alone. A
call costs 7 to 80 ns however small its chunk is, so push a hundred bytes or more at a time if you
can. A development build, such as `stet run` makes, can be a hundred times slower.

The integrators are linear, even as they wrap, so they can take in many bits at once
(filter/registers.stet). Vectors work out what those bits add (filter/columns.stet), from about
140 KB of constant tables. The ratio decides which loop runs, and they all give the same weights:

| Ratio | Module in filter/ | It takes in |
|-|-|-|
| 64, 128 or 256 | short_periods | 8 or 16 periods at once, with the integrators and combs in vectors too |
| Another multiple of 8, from 72 to 1,024 | medium_periods | A period at a time |
| A larger multiple of 8 | long_periods | Up to 512 bytes at a time |
| Any other | any_ratio | 64 bits at a time from tables, or up to 512 bytes if there are enough |

The indicator looks through its whole window for each count. That takes about 0.1 µs with a window
of 20, and 0.4 µs with 1,000.

### What it costs to build

Each loop is compiled for each number of stages and kind of processor. That adds about 3.8 MB to a
program, of which little is ever loaded, and it makes the first build slow. **Allow about three
minutes on four cores to add the package and build with it.** For the example above, `stet add` took
140 seconds, and the first `stet build` after it another 22. On another machine, a first build took
140 seconds. Each of these times starts with an empty cache:

| Command | On four cores | Processor time |
|-|-|-|
| `stet add` | 140 s | 9 minutes |
| `stet build` (a program without the package takes 6 s) | 40 s | 135 s |
| `stet build --dev` | 8 s | 24 s |
| `stet prove`, which proves much of the package again | 2 minutes | 7 minutes |
| `stet release` | 2 minutes | 8 minutes |

A program that says `must not panic` took three and a half minutes to prove. Later commands use the
cache, so a build after a small edit takes under a second.

## What's proved, and what's tested

filter/model.stet is the slow version: moving sums in numbers that have no limit. The main claims
are in decimator.stet and proved.stet, and the lemmas are in filter/proofs/.

Proved of the filter, for every setting and every stream of any length:
- **The weights are exactly the slow version's.** Each `push` returns just the weights that its
  bytes complete, with none missing, added or late. So a weight never wraps around: one that would
  pass either end of the scale stops there.
- **`push_bits` hands over the same weights,** once each and in order. The last step, a one-line
  helper that calls your closure, is only tested.
- **Chunks change nothing.** The readings depend only on the bits so far, however they were cut, and
  whichever of the two calls took them.
- **The first weight** comes after `(stages + 2) * ratio` bits, and then one for every `ratio` bits.
- **A perfectly steady stream reads true,** to the nearest count, from the first weight on. That
  means that every run of `ratio` bits, in the last `(stages + 2) * ratio`, has exactly the same
  number of ones. A sensor's bits are seldom that regular, even under a still load with no noise, so
  how close a load on the deck reads is only tested.
- **Nearly all ones and nearly all zeros are never confused.** If every such run is at least three
  quarters ones, the weight is in the top half of the scale. At a quarter or less, it's in the
  bottom half. This doesn't cover the simulated deck, which lies between the two from empty to 80
  tonnes.
- Settings are accepted exactly when there are 1 to 6 stages, the ratio is at least 1, and `ratio`
  to the power `stages` is less than 2^64.
- The droop correction doesn't shift a reading that's constant, or changing at a constant rate.
- No stream makes the filter panic or loop forever, and its state can't grow. Making a filter and
  `push_bits` never allocate, apart from whatever your closure does. `push` allocates the list that
  it returns, and nothing checks that it allocates no more.

Proved of the simulated sensor: whatever loads came before, `sample` never panics, and its ones are
the load's share of its bits, give or take the noise and another 70 ones. A load below -20 or above
100 tonnes counts as that limit.

Proved of the indicator (indicator.stet and weighing/), for all settings, counts and keys:
- Settings, zeros, tares and restarts are accepted exactly when the rules above say, and a refused
  key changes nothing. Which reason a refusal gives is only tested.
- Each count's steadiness, level and display follow those rules.
- **Every visit that ends gets exactly one ticket,** and nothing else issues one. It has the next
  number, and is the first of the four kinds that applies.
- A ticket takes the tare, and a visit's end clears it, exactly as the rules above say. So **a tare
  is never put on a ticket, or cleared, unless a visit had a steady reading while it was in force.**
- **A ticket's gross was displayed as steady during that visit.**
- **A ticket with weights gives what the empty deck read,** as defined above. That the printed
  ticket shows it is only tested.
- **A visit ends more than a division below the level that started it,** unless the zero key is
  accepted during it.
- **Zeroing never hides more than 2% of the capacity,** however often it's done, by the key or by
  tracking. A displayed gross differs from what it would be with no zeroing or rounding by at most
  that 2%, plus half a division.
- While tracking is on, each whole window of steady readings in a row with a gross of 0 moves the
  zero to the last one's level, unless that's past the 2%. No other reading moves it.
- **Tracking never moves the zero during a visit, or by as much as half a division at once.**
- **If tracking is never turned on, only the zero key moves the zero.** Tracking has no other way to
  change a display or a ticket.
- **A restart is a new indicator with that zero and that number of tickets.** It never refuses what
  was read from one with the same settings, up to 10^15 tickets. So if those two are saved up to
  date, tickets are numbered in turn across any power cuts.
- Its state can't grow, and it never allocates. No count or key makes it panic, except that the
  ticket number would overflow after 2^63 tickets. Because of that, a program that says
  `must not panic` can't call the indicator's `push`.

Those proofs are about counts and visits. They don't say that each lorry gets one ticket, or that a
ticket has its true weight. Lorries can share a visit, and rain alone can start one. A load that
wavers between 20 divisions and a steady 18 makes several visits, and gets a ticket for each.

The filter's proofs rely on some large constant tables, and each build checks every entry against
its formula. All the proofs are about the source, and not the machine code that's made from it.

Only tested:
- Optimized builds give the same weights as a second slow version, which uses 128-bit moving sums
  (test/support/moving_sums.stet). Scripts check each kind of ratio with AVX-512, with AVX2 and
  VNNI, and with AVX2 alone. The first two need a machine that has them, and the last Valgrind.
  Builds for older x86 processors, arm64 and JavaScript aren't tested.
- Each loop matches that version on 300 million bits of simulated traffic, and reads a stream of
  ones as full at its largest ratios. That's test/long_stream.sh, in an optimized build.
- In an optimized build, each loop gets through 300 million bits in under five seconds, at one or
  two settings. The times under Speed were measured by hand.
- The indicator matches a slow version on random settings, counts and keys, with and without
  tracking, and across power cuts (tests/).
- Tracking keeps up with steady rain, as far as the 2%, with windows of 3 and 1,000.
- Simulated lorries get the right tickets from the bits, and a ticket prints as shown above. The
  figures for choosing a window and a filter, and the build times, were measured by hand.
- `push_bits` calls your closure from that one helper, `hand_over`, and from nowhere else.
- The flat passband (at a ratio of 1,600), and the rest of the simulator, such as how finely its
  loads can be read.
- A program that uses only the filter can prove that it doesn't panic. That's slow/caller_proofs.sh,
  which takes minutes, so run it by hand after changing a claim or a guard.
- Each example prints what's shown, in a project that adds this package. That's
  slow/readme_example.sh, so run it by hand after changing an example or an import.
