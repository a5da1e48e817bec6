# Reviews

## 2027-01-07, at 808dc19
I called the package from a separate project, added as README.md says, and found one bug.

**What I tried**
- 80,000 small streams against the textbook distance of every stretch, with many ties, fractions, and values from 5e-324 to 1.7e308.
- 15,000 runs with registrations, removals, flushes, and extreme priorities, backlogs and lengths. I compared each with its templates run alone, with batches and refusals, and with one removal left out, and checked order and deadlines. Nothing differed.
- Kettles, washes and spikes at known places, with templates cut from noisy or rounded readings.
- 30 million samples behind a stalled rival (under 300 kB throughout), 3 million waiting matches, 20,000 templates and a shape of a million points.

### Bug: a spike is padded with idle samples until it passes `shortest`
- **Input.** Register shape `[0.02, 0, 2, 0]` with limit 1, `shortest` 15, `longest` 80 and priority 1, and then shape `[2]` with limit 0. Feed 0.02, twenty 0s, 2 and 0, and flush.
- **Right answer.** Only the second template's 21..22, which is what you get if the first sample is 0. The spike is one sample wide, and README.md says that "a spike can't be padded with idle samples until it's long enough". So did the ticket that asked for `shortest` (a723af4).
- **What it did.** It announced the first template's 0..23 at distance 0, which silenced the second's match.
- **It's common when the shape is cut from a recording.** I took 40 kettle shapes of 8 idle points, 14 at 2 and 8 idle, with Gaussian noise of 0.02 on both shape and stream, limit 1, `shortest` 15 and `longest` 60. Of 4,000 spikes of 1 to 3 samples, 1,895 were announced as kettles. With 3 idle points at each end, 42 were, or 279 with noise of 0.03 and readings rounded to 0.1. With 1 idle point, none were. The kettle in tests/noisy.tests has no noise in its shape.
- The padded stretch really is the closest, so rule 8 in NOTES.md asks for this match. That rule and the promise about spikes can't both stand as written.

### For the owner to decide
These follow the rules, and README.md or NOTES.md names each gap. But each can hurt a user, with no warning.
1. **A pause can cost both cycles, and give a false one.** With shape `[5, 0, 5]` and limit 2, feed 6, 0, 5, a thousand 0s, 5, 0, 6. The only match is 2..1004, which is the pause. README.md said that one of the two could be lost. With `longest` 20, both are found.
2. **A `longest` can lose a cycle that's well within it.** With the bug's first template, feed 0.02, sixty 0s, thirty 2s and 0. Nothing is announced, though 60..92 is at distance 0.0004. With rounded readings and a shape cut from them, this lost 4 of 1,000 kettles, which were all found with `longest` 200 or none.
3. **A real cycle can lose to a neighbor that shares one sample.** With shape `[0, 10, 0]` and limit 30, the five cycles in 0, 15, 0, 14, 0, 13, 0, 12, 0, 11, 0 give one match. If the neighbor is too short, there's none: shape `[0, 5, 0]`, limit 5 and `shortest` 4, on 0, 4, 4, 4, 1, 5, 0.
4. **A match can report more than its best distance.** With shape `[3, 2, 2, 3]` and limit 25, the samples 3, 1, 1, 0 give 2..4 at 21, where its best is 15. About 1 in 500 of the small streams' matches did so.
5. **A match can wait for ever.** Under a higher `[0, 5, 0, 9]` with no `longest`, feed 0, 5 and then only 0s. A lower `[5]`'s match was still waiting after a million samples, since one match never fills the backlog.
6. **Removed templates pile up behind a stalled rival** (open question 1). Rounds of register, feed and remove took 2.5 s for 10,000, 14 s for 20,000 and over 100 s for 40,000, with about 400 bytes kept for each.
