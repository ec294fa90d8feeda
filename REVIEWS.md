# Reviews

## 2027-01-07, at 0316cd1

**No bug found.** Every answer that I saw follows SPEC.md, README.md and NOTES.md.

### What I tried

All of it was through callers in optimized builds, on a machine with AVX-512.

- **The filter against the moving sums:** 1 to 6 stages, with every accepted ratio up to 1,700 and
  some up to 2,642,245, which is 10,188 settings. Each stream was cut six ways, mixing `push` and
  `push_bits` at odd bits. Every weight matched, and came on time.
- **The edges:** each largest ratio and the one after it, the ends of Int, empty chunks, and 27
  billion bits of ones, zeros or both in turn, at ratios of 2^32 - 1, 2^32 - 8 and 2^33.
- **Speed:** 300 million bits at 11 settings, cut five ways. The slowest took 7 s, at one bit a call.
- **The indicator against a new model,** written in exact fractions: a million counts and keys on
  3,000 random settings, aimed at halves of a division and each limit. All matched, including 19,743
  tickets, 17,405 moves by tracking and 1,845 runs that ended past the 2%.
- **From the bits:** lorries of 0 to 131 tonnes with tracking on and off, rain of 5 mm an hour, and
  loads that arrive at 1 to 11 kg a second. The README's figures for how far a still load wanders
  are a little low (I saw 0.9, 2.1 and 71 kg for its 0.8, 1.8 and 51), but its verdicts stand.
- **The proof of `push_bits`,** which the prover calls "weak". It refuses a version that does
  nothing, one that drops a weight, and one that changes them.

### Gaps for the owner to decide

Each follows the rules as they're written, but could hurt a user. Unless it says otherwise, the
settings are those of TICKET.md's cases, with tracking on: ten counts to the kilogram, from 200,000.

1. **Tickets are light, with no warning on them, once tracked mud is swept off.** Give every count
   from 200,001 to 212,000, then 212,000 ×9, 200,000 ×30, 637,000 ×3 and 200,000 ×3. A lorry of
   43,700 kg gets a ticket for 42,500, though the empty deck showed an underload just before it.
   With 813,000 for 637,000, an overload of 61,300 kg gets a ticket for 60,100. Should a visit that
   starts from below nought get a weight?
2. **Ten kilograms of mud from a lorry stops tracking until someone comes.** After a lorry, give
   200,100 ×9, and then every count up to 203,780, which is 7 mm of rain. The next lorry of
   43,700 kg gets a ticket for 44,080. With 8 mm it gets none. That's what tracking was added to
   prevent. Should it catch up with a small step?
3. **Rain past the 2% loses lorries, and the zero key can't help.** Give every count from 200,001 to
   216,000. Lorries of 43,700 and 12,000 kg then get no ticket, and the zero key is refused. As the
   deck dries, one ticket comes out, for 44,100. This is NOTES.md's open question.
4. **A load at the edge of a visit gets many tickets.** With the README's example and no tare, one
   crossing of `Lorry { axles_kg: [390] }` gets eight: "Unsettled", and then seven for 400 kg. At
   391 kg it gets two. Noise takes the gross back and forth across 20 divisions, where a visit both
   starts and ends. Should it end lower than it starts?
5. **Rain alone gets a ticket, which uses up the next lorry's tare.** With tracking off, enter a tare
   of 12,500, give every count from 200,001 to 204,320 and that ×3, and press the zero key. The next
   count issues a ticket for gross 440, net -12,060. The lorry of 43,700 kg that follows gets a net
   of 43,700.
6. **A lorry that stood only partly on can be weighed light.** 610,000 ×9, 637,000 and 200,000 ×3
   give a ticket for 41,000 kg, though the deck bore 43,700. That's within the tenth that's allowed.
7. **The README's other warnings are all real.** Two lorries with only two empty counts between them
   get one ticket. A load of 1,200 kg that arrives at 3 kg a count shows 0. From the bits, 150 tonnes
   gets a ticket for 100 at that capacity, a window of 2 puts 32,320 kg on a lorry of 31,985, and at
   a ratio of 64 that lorry gets no ticket.

## 2027-01-07, at 15fd97b

**No bug found.** This review looked where the one above didn't, and found five more gaps.

### What I tried

All of it was from another project, which took the package by `stet add`.

- **Other builds against new moving sums,** written in Python: 140 settings on 745,000 bits, which
  hold every byte value in turn. Each was cut four ways, and the filter was copied in mid-stream.
  Every weight matched in the optimized, `--dev`, `--min`, `--no-avx512`, JavaScript and Wasm builds,
  and with AVX2 alone under Valgrind, which saw no bad read. Linux on arm64 and RISC-V builds, but I
  didn't run those. Mac and Windows builds need tools that this machine lacks.
- **From C,** through a small wrapper: four threads at once, with each chunk against an unreadable
  page. All 5,600 runs matched. The states are 1,240 and 8,168 bytes, as the README says.
- **Speed elsewhere:** at four settings, 300 million bits took 2 to 9 s in JavaScript, and under
  half a second in Wasm.
- **The README as a caller:** both examples, a release of the second, both shell scripts in slow/,
  and every refusal's reason. A closure that can fail is refused by `push_bits` at compile time, so
  it can't lose weights that way.
- **The simulator:** still loads from -20 to 100 tonnes read within 0.6 kg. Lorries with 0 or 200
  axles, the ends of Duration and the most noise caused no panic.
- **Traffic from the bits:** 800 random lorries of 1 to 9 axles, on eight choices of filter and
  window. Each got one ticket, within 12 kg except with a window of 2 (gap 8).
- **A sensor line that sticks** at zeros, ones or both in turn, for 1 ms to 3 s, with the deck empty
  and laden.

### More gaps for the owner to decide

Each follows the rules as they're written. Gaps 8 to 10 use the README's example, and its lorry of
31,985 kg. Gaps 11 and 12 use the settings of TICKET.md's cases.

8. **A window of 2 can put too much on a ticket, even when it lasts a second.** Use 3 stages, a ratio
   of 500,000, a window of 2 and no tare. That follows all of the README's advice, and a still load
   reads within 0.2 kg. After 1,159 ms of empty deck, `Lorry { axles_kg: [20_000] }` gets a ticket
   for 20,140 kg. For three lorries at 500 arrival times each, 60 tickets were more than a division
   out. With a second made of 3 or 4 counts, none was. Should the README ask for more than 2?
9. **A fault on an empty deck gets a ticket, and uses up the next lorry's tare.** Enter the tare,
   and give 3 s of empty deck, half a second of zero bits, 3 s of empty deck and then the lorry.
   Ticket 1 is "Sensor fault", and the lorry's has tare 0 and net 31,980, where its load was 19,480.
   NOTES.md says that a fault doesn't start a visit, and its counts of 0 don't. But the filter
   overshoots to 269,425 on each side of them, which does. One millisecond of ones also takes the
   tare, with "Unsettled" and no fault displayed.
10. **The next lorry's tare can go on the last lorry's ticket.** Enter 8,000 at any time up to 3 s
    after the lorry's last axle is off. The deck is empty but still ringing, so the lorry gets tare
    8,000 and net 23,980, in place of 12,500 and 19,480. The next one, of 17,500 kg, gets no tare.
11. **A restart loses the tracked zero, and repeats the ticket numbers.** There's no call to read or
    restore either. Track every count from 200,001 to 203,780, and a lorry of 43,700 kg gets ticket 1
    for 43,700. A new indicator on the same wet deck never catches up, and gives that lorry ticket 1
    again, for 44,080. At 204,320 it gives none. An unattended bridge meets this at a power cut.
12. **The zero key works during a visit.** Give 211,000 ×3, which is a car of 1,100 kg, and press
    it. Then 211,000 ×3, 200,000 ×3, 637,000 ×3 and 200,000 ×3 give the car its ticket while it's
    still on the deck, and a lorry of 43,700 kg one for 42,600. That's gap 1 by another road.
