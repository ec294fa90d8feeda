# Notes

## Open questions
- Is 19 divisions of rain or mud "a load" in rule 14? A steady 19 during a visit is one of its steady
  readings, so the program says that it is. If a lorry leaves the deck showing 380 kg, its visit goes
  on, and a tare that's then entered for the next lorry goes on this one's ticket.

## Rules that must always hold
1. Every weight is exactly what the slow version gives, with moving sums too wide to overflow,
   however long the stream has run.
2. How I cut the stream into chunks never changes a reading.
3. Settings that need wider registers than there are get refused at the start, and settings that
   fit are never refused.
4. A steady load reads as its true value, from the very first reading, and just as soon after a
   change.
5. A weight never wraps around: a full deck can't read as an empty one, nor an empty one as full.
6. No stream crashes the filter or makes its memory grow, and a few hundred million bits take no
   more than seconds.
7. The simulated sensor follows the load that's on the deck now, however roughly it was loaded
   before.
8. Every visit that ends gets exactly one ticket, and a ticket's gross is always one that was
   displayed as steady during that visit.
9. However often I zero the indicator, it never hides more than 2% of the capacity. That includes
   what tracking hides, and a zero that I restart from.
10. No counts or keys crash the indicator or make its memory grow.
11. Tracking changes nothing unless it's turned on.
12. Tracking never moves the zero while a visit is under way, or by as much as half a division at
    once.
13. A ticket with weights always tells me if the deck was last steady away from 0 before its visit,
    unless I then zeroed it.
14. A tare is never put on a ticket, or cleared, unless a load stood steady while it was in force.
15. Unless I press the zero key, a visit never ends within one division of the level that started it.

## Other rules
- A level that's exactly halfway between two counts rounds up.
- The taps depend only on the stages. At a ratio of 1 or 2 there's less droop than they correct, so
  a sway at a tenth of the reading rate reads too large, by up to 9.6% at 1 and 1.7% at 2.
- Bits that don't yet complete a weight wait for the next chunk. There's no flush.
- The simulated sensor gives a density of 1/4 for an empty deck and 3/4 at 80 tonnes. It saturates
  below -20 and above 100 tonnes, and a seed always repeats its stream.
- A weight that stops at the end of the scale has no flag of its own, so the indicator takes it for
  a sensor fault. The same goes for a number below 0 or above 1,048,575, which no filter gives.
- Coarse filter settings are accepted, and their weights use the same scale.
- An overload or an underload still has a gross, and can be steady. So an overload starts a visit,
  a steady underload ends one, and the zero key can take a steady underload that's in its range.
- A sensor fault neither starts nor ends a visit.
- The zero key doesn't restart the window, or change what the visit has seen so far, including
  what its empty deck read.
- Every kind of ticket takes a number. Each kind clears the tare by the same rule, and a steady
  overload is a steady reading for it.
- When a visit's end clears the tare, that count still displays it, and the next count doesn't.
- The 2% that zeroing may hide is measured before rounding. So with rounding, zeroing can lower the
  display by up to one division more than 2%.
- A tare above the gross doesn't spoil a ticket, and the ticket's net is negative.
- The zero key, a tare and turning tracking on again don't restart tracking's run.
- A run whose last level is outside the 2% moves the zero nowhere, not even to the edge of the 2%.
  It still starts afresh.
- The reading that ends a visit counts towards a run, if its gross is 0.
- An indicator counts on past 10^15 tickets, though it can't be restarted from such a number.
