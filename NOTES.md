# Notes

## Rules that must always hold
1. Every weight is exactly what the slow version gives, with moving sums too wide to overflow,
   however long the stream has run and however I cut it into chunks.
2. Settings that need wider registers than there are get refused at the start, and settings that
   fit are never refused.
3. A steady load reads as its true value, from the very first reading, and just as soon after a
   change.
4. A weight never wraps around: a full deck can't read as an empty one, nor an empty one as full.
5. No stream, counts or keys crash the filter or the indicator, or make their memory grow.
6. A few hundred million bits take no more than seconds.
7. The simulated sensor follows the load that's on the deck now, however roughly it was loaded
   before.
8. Every visit that ends gets exactly one ticket, and a ticket's gross is always one that was
   displayed as steady during that visit.
9. However often I zero the indicator, it never hides more than 2% of the capacity. That includes
   what tracking hides, and a zero that I restart from.
10. Tracking does nothing while it's off. It never moves the zero while a visit is under way, or by
    as much as half a division at once.
11. A ticket with weights always tells me if the deck was last steady away from 0 before its visit,
    unless I then zeroed it.
12. A tare is never put on a ticket, or cleared, unless a load stood steady while it was in force.
    A steady 19 divisions during a visit is a load, whatever it's made of.
13. Unless I press the zero key, a visit never ends within one division of the level that started
    it.

## Other rules
- At a ratio of 1 or 2 there's less droop than the taps correct, so a sway at a tenth of the reading
  rate reads too large, by up to 9.6% at 1 and 1.7% at 2.
- Bits that don't yet complete a weight wait for the next chunk. There's no flush.
- The simulated sensor gives a density of 1/4 for an empty deck and 3/4 at 80 tonnes, and a seed
  always repeats its stream.
- A weight that stops at the end of the scale has no flag of its own, so the indicator takes it for
  a sensor fault. The same goes for a number below 0 or above 1,048,575, which no filter gives.
- A sensor fault neither starts nor ends a visit.
- An overload or an underload still has a gross, and can be steady. So an overload starts a visit,
  a steady one uses up the tare, a steady underload ends a visit, and the zero key can take a steady
  underload that's in its range.
- The zero key doesn't restart the window, or change what the visit has seen so far, including
  what its empty deck read.
- The 2% that zeroing may hide is measured before rounding. So with rounding, zeroing can lower the
  display by up to one division more than 2%.
- When a visit's end clears the tare, that count still displays it, and the next count doesn't.
- A tare above the gross doesn't spoil a ticket, and the ticket's net is negative.
- The zero key, a tare and turning tracking on again don't restart tracking's run. The reading that
  ends a visit counts towards a run, if its gross is 0.
- A run whose last level is outside the 2% moves the zero nowhere, not even to the edge of the 2%.
  It still starts afresh.
- An indicator counts on past 10^15 tickets, though it can't be restarted from such a number.
