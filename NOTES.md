# Notes

## Open questions
- SPEC.md doesn't say what to give while the filter is still filling. Those readings would be too
  low, so they're held back. An instrument that wants them would need a new setting.
- SPEC.md doesn't say what happens when the correction overshoots the twenty bits. The weight stops
  at the end of the scale, with no separate overload flag. So a step from no ones to 97.6% gives one
  weight of 1,048,575 at four stages, just as a stream that's stuck at ones does.
- Should the simulated sensor report an overload? It reads 150 tonnes as a steady 100, which looks
  like a true weight. The alternative is for `sample` to fail, or for the stream to be all ones.
- Should settings that can't resolve twenty bits be refused? They're accepted, and their weights use
  the same scale. With a noiseless simulated sensor, a steady load reads up to 4.3 tonnes out with
  one stage at a ratio of 64, and 66 kg with four. Four at 1,000 are within a count.

## Rules that must always hold
1. Every weight is exactly what the slow version gives, with moving sums too wide to overflow,
   however long the stream has run.
2. How I cut the stream into chunks never changes a reading.
3. Settings that need wider registers than there are get refused at the start, and settings that
   fit are never refused.
4. A steady load reads as its true value, from the very first reading, and just as soon after a
   change.
5. A weight never wraps around: a full deck can't read as an empty one, nor an empty one as full.
6. No stream crashes the filter or makes its memory grow, and a few hundred million bits take no
   more than seconds.
7. The simulated sensor follows the load that's on the deck now, however roughly it was loaded
   before.

## Other rules
- A level that's exactly halfway between two counts rounds up.
- The taps depend only on the stages. At a ratio of 1 or 2 there's less droop than they correct, so
  a sway at a tenth of the reading rate reads too large, by up to 9.6% at 1 and 1.7% at 2.
- Bits that don't yet complete a weight wait for the next chunk. There's no flush.
- The simulated sensor gives a density of 1/4 for an empty deck and 3/4 at 80 tonnes. It saturates
  below -20 and above 100 tonnes, and a seed always repeats its stream.
