# Reviews

## 2027-01-07, at 0316cd1

**No bug found.** Every answer that I saw follows SPEC.md, README.md and NOTES.md.

### What I tried

All of it was through callers in optimized builds, on a machine with AVX-512.

- **The filter against the moving sums:** 1 to 6 stages, with every accepted ratio up to 1,700 and
  some up to 2,642,245, which is 10,188 settings. Each stream was cut six ways, mixing `push` and
  `push_bits` at odd bits. Every weight matched, and came on time.
- **The edges:** each largest ratio and the one after it, the ends of Int, empty chunks, and 27
  billion bits of ones, zeros or both in turn, at ratios of 2^32 - 1, 2^32 - 8 and 2^33.
- **Speed:** 300 million bits at 11 settings, cut five ways. The slowest took 7 s, at one bit a call.
- **The indicator against a new model,** written in exact fractions: a million counts and keys on
  3,000 random settings, aimed at halves of a division and each limit. All matched, including 19,743
  tickets, 17,405 moves by tracking and 1,845 runs that ended past the 2%.
- **From the bits:** lorries of 0 to 131 tonnes with tracking on and off, rain of 5 mm an hour, and
  loads that arrive at 1 to 11 kg a second. The README's figures for how far a still load wanders
  are a little low (I saw 0.9, 2.1 and 71 kg for its 0.8, 1.8 and 51), but its verdicts stand.
- **The proof of `push_bits`,** which the prover calls "weak". It refuses a version that does
  nothing, one that drops a weight, and one that changes them.

### Gaps for the owner to decide

Each follows the rules as they're written, but could hurt a user. Unless it says otherwise, the
settings are those of TICKET.md's cases, with tracking on: ten counts to the kilogram, from 200,000.

1. **Tickets are light, with no warning on them, once tracked mud is swept off.** Give every count
   from 200,001 to 212,000, then 212,000 ×9, 200,000 ×30, 637,000 ×3 and 200,000 ×3. A lorry of
   43,700 kg gets a ticket for 42,500, though the empty deck showed an underload just before it.
   With 813,000 for 637,000, an overload of 61,300 kg gets a ticket for 60,100. Should a visit that
   starts from below nought get a weight?
2. **Ten kilograms of mud from a lorry stops tracking until someone comes.** After a lorry, give
   200,100 ×9, and then every count up to 203,780, which is 7 mm of rain. The next lorry of
   43,700 kg gets a ticket for 44,080. With 8 mm it gets none. That's what tracking was added to
   prevent. Should it catch up with a small step?
3. **Rain past the 2% loses lorries, and the zero key can't help.** Give every count from 200,001 to
   216,000. Lorries of 43,700 and 12,000 kg then get no ticket, and the zero key is refused. As the
   deck dries, one ticket comes out, for 44,100. This is NOTES.md's open question.
4. **A load at the edge of a visit gets many tickets.** With the README's example and no tare, one
   crossing of `Lorry { axles_kg: [390] }` gets eight: "Unsettled", and then seven for 400 kg. At
   391 kg it gets two. Noise takes the gross back and forth across 20 divisions, where a visit both
   starts and ends. Should it end lower than it starts?
5. **Rain alone gets a ticket, which uses up the next lorry's tare.** With tracking off, enter a tare
   of 12,500, give every count from 200,001 to 204,320 and that ×3, and press the zero key. The next
   count issues a ticket for gross 440, net -12,060. The lorry of 43,700 kg that follows gets a net
   of 43,700.
6. **A lorry that stood only partly on can be weighed light.** 610,000 ×9, 637,000 and 200,000 ×3
   give a ticket for 41,000 kg, though the deck bore 43,700. That's within the tenth that's allowed.
7. **The README's other warnings are all real.** Two lorries with only two empty counts between them
   get one ticket. A load of 1,200 kg that arrives at 3 kg a count shows 0. From the bits, 150 tonnes
   gets a ticket for 100 at that capacity, a window of 2 puts 32,320 kg on a lorry of 31,985, and at
   a ratio of 64 that lorry gets no ticket.
