# Weighbridge bitstream decimator

This Stet package is for makers of weighing instruments. A weighbridge's sensor sends a fast stream
of single bits, whose density follows the load. The package's **filter** turns those into a slow,
steady series of twenty-bit weights, also called **counts**. Its **indicator** turns the counts into
a display in kilograms, and a ticket for each lorry. Both use only integers and a small fixed state.
A simulated sensor and lorries come with them.

## Getting started

Add it to your project with `stet add PATH/TO/THIS/FOLDER weighbridge/decimator`. That and the first
build take about three minutes on four cores. Then save an example, and run it with `stet run FILE`.
This one filters 0.4 seconds of bits from under a load of 38.5 tonnes, and prints what follows it:

```stet file=weights.stet
import weighbridge/decimator { Decimator }
import weighbridge/decimator/simulator { Sensor }

fn main() {
  // At a million bits a second, this gives 20 weights a second.
  var filter = Decimator.new(stages: 4, ratio: 50_000)
  var sensor = Sensor.new(seed: 1)

  for _ in 0..40 {
    chunk = sensor.sample(grams: 38_500_000, byte_count: 1_250)
    for weight in filter.push(chunk) {
      Console.print("{weight} counts, {simulator.to_grams(weight)} g")
    }
  }
}
```

```text output=weights.stet
514457 counts, 38499983 g
514458 counts, 38500136 g
514457 counts, 38499983 g
```

This one goes on to a ticket. A **division** is the step that the display moves in, here 20 kg. The
**gross** is the whole load, the **tare** is the empty lorry's weight, and the **net** is the rest.

```stet file=lorry.stet
import weighbridge/decimator { Decimator }
import weighbridge/decimator/indicator { Indicator, Settings }
import weighbridge/decimator/simulator { Lorry, Sensor }

fn main() {
  var sensor = Sensor.new(seed: 1)
  var filter = Decimator.new(stages: 4, ratio: 50_000)
  var indicator = Indicator.new(Settings {
    division_kg: 20,
    capacity_kg: 60_000,
    empty_count: 262_144,
    test_count: 524_288,
    test_load_kg: 40_000,
    window: 20,
  })

  indicator.set_tare(12_500)
  sensor.cross(Lorry { axles_kg: [6_850, 6_920, 9_140, 9_075] }, bits => {
    for count in filter.push(bits) {
      (_display, issued) = indicator.push(count)
      if issued is some(ticket) { Console.print("{ticket}") }
    }
  })
}
```

```text output=lorry.stet
Ticket 1: gross 31980 kg, tare 12500 kg, net 19480 kg
```

To see three lorries' readings drawn, run `stet build demo/main.stet -o tmp/demo && tmp/demo` here.

## What's proved, and what's only tested

These are proved for all settings, streams, counts and keys. The claims are in decimator.stet,
proved.stet, simulator.stet, indicator.stet and weighing/, and `stet prove` checks them.

- **The weights are exactly those of the slow, obvious filter** in filter/model.stet, whose sums
  have no limit. None is missing, added or late, however the stream is cut into chunks.
- **A perfectly steady stream reads true,** to the nearest count, from the first weight on. That
  means that every run of `ratio` bits has the same number of ones, which a sensor's seldom do.
- **Full and empty are never confused.** If every such run is at least three quarters ones, the
  weight is in the top half of the scale, and at a quarter or less it's in the bottom half. The
  simulated deck lies between the two.
- **The droop correction** doesn't shift a reading that's constant, or changing at a constant rate.
- **Settings, keys and restarts are accepted exactly when the rules below say.**
- **Each display, ticket and move of the zero follows those rules.** So every visit that ends gets
  exactly one ticket, whose gross was displayed as steady during it. A tare is only used or cleared
  after a visit has had a steady reading under it. A visit ends more than a division below the level
  that started it, unless the zero key was accepted during it.
- **Zeroing never hides more than 2% of the capacity,** plus half a division of rounding. Tracking
  never moves the zero while it's off, during a visit, or by as much as half a division at once.
- **Tickets are numbered in turn across power cuts,** if what you save is up to date.
- **Neither state can grow, and no stream, count or key causes a panic,** except that the ticket
  number would overflow after 2^63 tickets. Because of that, a program that says `must not panic`
  can't call the indicator's `push`. The filter never hangs, and of the calls below only the
  filter's `push` allocates.
- **The simulated sensor's ones are the load's share of its bits,** give or take the noise and 70
  more, whatever came before. A load below -20 or above 100 tonnes counts as that limit.

The proofs don't say that each lorry gets one ticket, or that a ticket has its true weight (see
[Limits](#limits)). They're also about the source, and not the machine code. These are only tested,
by `stet test --scripts`:

- A load on the simulated deck reads close to its weight, and lorries get the right tickets.
- The passband is flat, tracking keeps up with rain, and tickets and refusals print the right words.
- `push_bits` calls your closure. The proof stops at the one-line helper that does so.
- Optimized builds match a second slow filter with AVX-512, with AVX2 and VNNI, and with AVX2 alone,
  where the machine can run those. Older x86 processors, arm64 and JavaScript aren't tested.
- Each of the filter's loops gets 300 million bits right, and takes under five seconds for as many.

The other times and measurements here were taken by hand. Two scripts take minutes, so run them
yourself. slow/readme_example.sh runs these examples, and is for a change to one or to an import.
slow/caller_proofs.sh checks that a program that uses only the filter can prove `must not panic`,
and is for a change to a claim or a guard.

## The filter

It's a cascaded integrator-comb (CIC) filter with a three-tap droop correction, in about 1.2 KB.

| Call | What it does |
|-|-|
| `Decimator.new(stages, ratio)` | Makes a filter, or fails with a `Refusal`. |
| `push(bytes)` | Takes in whole bytes, and returns the weights that they complete. |
| `push_bits(bytes, start, end, on_weight)` | Takes in bits `start..end`, and passes each weight to a closure. It panics unless the range lies within `bytes`. |

- **Bits** are packed eight to a byte, highest bit first.
- **A weight** is the density of ones, from 0 to 1,048,575. The first comes after
  `(stages + 2) * ratio` bits, and then there's one for every `ratio` bits.
- **The taps** for n stages are `[-n, 24 + 2n, -n] / 24`. At a ratio of 3 or more, they keep a sway
  at a tenth of the reading rate within 1% of its size. They overshoot a sudden step, and a weight
  that would pass either end of the scale stops there.
- **There are 1 to 6 stages.** The ratio is at least 1, and to the power of the stages it must be
  less than 2^64:

| Stages | 1 | 2 | 3 | 4 | 5 | 6 |
|-|-|-|-|-|-|-|
| Largest ratio | any | 4,294,967,295 | 2,642,245 | 65,535 | 7,131 | 1,625 |

## The indicator

It takes about 8 KB. A refusal prints as its reason, and a refused zero or tare changes nothing.

| Call | What it does |
|-|-|
| `Indicator.new(settings)` | Makes an indicator, or fails with a `Refusal`. |
| `push(count)` | Returns a `Display`, and a ticket if a visit has just ended. A display of `:weights` has `gross_kg`, `net_kg` and `is_steady`. |
| `set_zero()` | This is **the zero key**. It moves the **zero**, the count that reads as 0 kg, to the latest level, for later readings. It fails with a `ZeroRefusal` unless that reading was steady, and within 2% of the capacity of `empty_count`. |
| `set_tare(kg)` | Enters a tare. It fails with a `TareRefusal` unless that's whole divisions, from 0 to the capacity. |
| `set_zero_tracking(is_on)` | Turns [zero tracking](#following-rain-and-mud) on or off, at any time. It starts off. |
| `Indicator.restart(settings, zero, tickets_issued)` | [Carries on](#after-a-power-cut) from an earlier indicator's fields of those names, or fails with a `Refusal` or a `RestartRefusal`. |

| Setting | It must be |
|-|-|
| `division_kg` | 1, 2, 5, 10, 20, 50 or 100 |
| `capacity_kg` | 100 to 10,000 whole divisions |
| `empty_count`, `test_count` | The counts with the deck empty and under the test load, from 1 to 1,048,574, with the second high enough that a division spans at least one count |
| `test_load_kg` | From 1 to the capacity |
| `window` | 2 to 1,000 counts, but [choose more than 2](#choosing-the-window) |

- **A reading is steady** when the last window of counts is full, holds no sensor fault, and spans
  at most one division. Its **level** is then their mean, to the nearest count, halves up. Otherwise
  its level is the latest count.
- **The gross** is the level less the zero, in kilograms, rounded once to the nearest division,
  halves away from nought. The net is the gross less the tare now in force.
- **No weight is displayed** for a `:sensor_fault` (a count of 0 or 1,048,575), an `:overload` (a
  gross above the capacity plus 9 divisions) or an `:underload` (below minus 20 divisions).
- **A visit** starts at a gross of 20 divisions or more, and ends at the next steady gross below 19.
  Its end issues one ticket, with the next number from 1 on. The first of these applies:
  1. It says "Sensor fault" if the visit had one.
  2. It says "Overload" if the visit had a steady overload.
  3. It says "Unsettled" if there was no steady gross before the end, or any gross more than a tenth
     above the heaviest steady one. The lorry may have stood only partly on.
  4. It gives the heaviest steady gross, the tare that was in force at the last steady reading
     before the end, the net, and what the empty deck read.
- **The visit's end clears the tare,** whatever its ticket says, unless the tare was accepted after
  that last steady reading, even for the same amount. So you can enter the next lorry's while the
  empty deck is still ringing.
- **A visit with no steady reading before its end leaves the tare alone,** so a glitch doesn't use
  it up. Nor does a lorry that never stands still, so replace its tare, or enter 0, before the next.
- **What the empty deck read** (`empty_deck_kg`) is the last steady gross before the visit, even an
  underload's. It's 0 if there was none, or if the zero key was then accepted before the visit.
  Unless it's 0, the ticket ends with a warning such as "empty deck read -1200 kg", since its
  weights may be out by that much.

### Following rain and mud

With zero tracking on, an unattended deck keeps itself at nought. After a run of as many readings as
the window that are all steady with a gross of 0, the zero moves to the last one's level, for later
readings, and the run starts afresh. Any other reading starts it afresh too, and so does turning
tracking off, which leaves the zero where it is. Tracking leaves a tare alone.

- **A load that arrives slowly enough is taken for rain,** and left off the display and the tickets.
  That's under half a division in each window, or 10 kg a second in the example.
- **It stops at the zero key's 2%,** which in the example is 1,200 kg, or 22 mm of rain on an 18 by
  3 metre deck. Any more goes on the display and the tickets. Once the empty deck shows 19
  divisions, at about 29 mm, no visit can end, so the tickets stop until it's cleared.
- **It doesn't catch up with half a division or more,** such as mud that drops off a lorry, or rain
  during a long visit. It waits until the deck shows 0 again. If tracked mud is swept off all at
  once, tickets are that much too light, so press the zero key after clearing the deck.
- **It needs a division to span more than two counts,** or even one count is too large a step.

### After a power cut

Your program has to save `zero` and `tickets_issued`. Save them whenever they change, and before you
print a ticket, so that no number is ever printed twice. Each run of this prints the next ticket:

```stet file=restart.stet
import io
import json { Json }
import weighbridge/decimator/indicator { Indicator, Settings }

data Saved is Json { zero: Int, tickets_issued: Int }

const settings = Settings {
  division_kg: 20,
  capacity_kg: 60_000,
  empty_count: 262_144,
  test_count: 524_288,
  test_load_kg: 40_000,
  window: 20,
}

fn start() -> Indicator {
  bytes = io.read("indicator.json") catch e {
    if e.reason is :missing { return Indicator.new(settings) }
    fail e
  }

  saved = json.decode<Saved>(bytes)
  Indicator.restart(settings, saved.zero, saved.tickets_issued)
}

fn to_save(indicator: Indicator) -> Saved {
  Saved { zero: indicator.zero, tickets_issued: indicator.tickets_issued }
}

fn main() {
  var indicator = start()
  indicator.set_zero_tracking(true)

  // These stand in for the filter's counts: a damp deck, a lorry, and the damp deck again.
  for count in List.filled(40, 262_200) + List.filled(20, 524_344) + List.filled(20, 262_200) {
    before = to_save(indicator)
    (_, issued) = indicator.push(count)
    after = to_save(indicator)
    if after != before { io.save("indicator.json", json.encode(after)) }
    if issued is some(ticket) { Console.print("{ticket}") }
  }
}
```

```text output=restart.stet
Ticket 1: gross 40000 kg, tare 0 kg, net 40000 kg
```

- **Save after the zero key too.** Tracking can move the zero once in every window, so if your
  storage wears out, save its moves less often.
- **All else starts afresh,** so there's no tare, the window is empty, and tracking is off. A visit
  that was under way gets no ticket, and a lorry that's still on the deck starts a new one.
- **A restart is refused** unless the zero is from 1 to 1,048,574 and within the zero key's 2%, and
  the number is from 0 to 10^15. After a new calibration, restart from the new `empty_count`.

### Choosing the window

A window lasts `window * ratio` bits. Start with about a second, which is 20 counts in the example.

- **Make it more than 2 counts.** With a second made of 2, four of 167 tickets were more than a
  division out, by up to 140 kg. With 3, 4, 5 or 10, none was.
- **Make it longer than a whole bounce** of a lorry on its springs. Otherwise the top of a bounce
  looks steady, and the ticket takes it. The demo's lorries bounce every 0.55 s, and a window of
  0.1 s puts 32,320 kg on the ticket of one that weighs 31,985.
- **Make it shorter than the time that a lorry stands still,** and than the time that the deck lies
  still between lorries. With a window of 4 s, the demo's three lorries get only two tickets.

### Choosing a fine enough filter

The indicator can't tell that a filter is too coarse. If a still load's counts wander by more than a
division, it's never steady, and lorries get "Unsettled" or no ticket at all. So watch the counts
under several still loads, and raise the ratio or the stages until they stay within a quarter of a
division, both of each other and of the true load. Also keep the ratio high enough that 1,000 counts
cover the window that you need.

These are the widest spreads seen from the simulated sensor, with its usual noise, over 601 loads of
up to 60 tonnes that stood for ten seconds each. A longer watch may find more.

| Stages | Ratio | A still load wandered by up to | For a division of 20 kg |
|-|-|-|-|
| 4 | 50,000 | 0.9 kg | Fine |
| 4 | 10,000 | 2.3 kg | Fine |
| 4 | 1,000 | 7.9 kg | Marginal |
| 4 | 64 | 108 kg | Too coarse: the demo's lorries get no tickets |
| 1 | 1,000 | 553 kg | Too coarse |

### Limits

- **The capacity must lie well below where the sensor saturates,** since a saturated sensor looks
  like a steady load. The simulated one stops at 100 tonnes, so at that capacity a lorry of 150 gets
  a ticket for 100. Leave room for the 9 divisions, the 2% of zeroing, and the bounce.
- **Lorries with no steady empty deck between them share a ticket.** It has the heaviest steady
  gross of them all, which is their sum if they stood on the deck together.
- **A visit needn't be a lorry.** Rain alone can start one, and a load that wavers between 20
  divisions and a steady 18 makes several, each with a ticket.
- **An empty deck that shows a steady 19 divisions or more is taken for a load** once a visit has
  started. So the next lorry's tare can then go on the last one's ticket, or be used up after a
  glitch.

## Speed

On one core of a Xeon with AVX-512, 400 million bits take about 7 ms with four stages at a ratio of
50,000, and 18 ms at 64. Those take three times as long with AVX2 and VNNI, and five times with AVX2
alone. Five stages at 100 take 0.12 s, and six at 1 take 4.5 s. To time your own machine, run
`stet build bench/main.stet -o tmp/bench && tmp/bench`.

- **Use `stet build` for speed.** What `stet run` builds can be a hundred times slower.
- **Push a hundred bytes or more at a time,** since a call costs 7 to 80 ns however small its chunk.
  The indicator takes 0.1 to 0.4 µs for a count, depending on its window.
- **The filter adds about 3.8 MB to a program.** With an empty cache, `stet prove` and
  `stet release` take two to four minutes on four cores. Later builds take under a second.
