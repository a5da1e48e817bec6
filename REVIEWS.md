# Reviews

## 2027-01-07, at 808dc19
I called the package from a separate project, added as README.md says, and found one bug.

**What I tried**
- 80,000 small streams against the textbook distance of every stretch, with many ties, fractions, and values from 5e-324 to 1.7e308.
- 15,000 runs with registrations, removals, flushes, and extreme priorities, backlogs and lengths. I compared each with its templates run alone, with batches and refusals, and with one removal left out, and checked order and deadlines. Nothing differed.
- Kettles, washes and spikes at known places, with templates cut from noisy or rounded readings.
- 30 million samples behind a stalled rival (under 300 kB throughout), 3 million waiting matches, 20,000 templates and a shape of a million points.

### Bug: a spike is padded with idle samples until it passes `shortest`
- **Input.** Register shape `[0.02, 0, 2, 0]` with limit 1, `shortest` 15, `longest` 80 and priority 1, and then shape `[2]` with limit 0. Feed 0.02, twenty 0s, 2 and 0, and flush.
- **Right answer.** Only the second template's 21..22, which is what you get if the first sample is 0. The spike is one sample wide, and README.md says that "a spike can't be padded with idle samples until it's long enough". So did the ticket that asked for `shortest` (a723af4).
- **What it did.** It announced the first template's 0..23 at distance 0, which silenced the second's match.
- **It's common when the shape is cut from a recording.** I took 40 kettle shapes of 8 idle points, 14 at 2 and 8 idle, with Gaussian noise of 0.02 on both shape and stream, limit 1, `shortest` 15 and `longest` 60. Of 4,000 spikes of 1 to 3 samples, 1,895 were announced as kettles. With 3 idle points at each end, 42 were, or 279 with noise of 0.03 and readings rounded to 0.1. With 1 idle point, none were. The kettle in tests/noisy.tests has no noise in its shape.
- The padded stretch really is the closest, so rule 8 in NOTES.md asks for this match. That rule and the promise about spikes can't both stand as written.

### For the owner to decide
These follow the rules, and README.md or NOTES.md names each gap. But each can hurt a user, with no warning.
1. **A pause can cost both cycles, and give a false one.** With shape `[5, 0, 5]` and limit 2, feed 6, 0, 5, a thousand 0s, 5, 0, 6. The only match is 2..1004, which is the pause. README.md said that one of the two could be lost. With `longest` 20, both are found.
2. **A `longest` can lose a cycle that's well within it.** With the bug's first template, feed 0.02, sixty 0s, thirty 2s and 0. Nothing is announced, though 60..92 is at distance 0.0004. With rounded readings and a shape cut from them, this lost 4 of 1,000 kettles, which were all found with `longest` 200 or none.
3. **A real cycle can lose to a neighbor that shares one sample.** With shape `[0, 10, 0]` and limit 30, the five cycles in 0, 15, 0, 14, 0, 13, 0, 12, 0, 11, 0 give one match. If the neighbor is too short, there's none: shape `[0, 5, 0]`, limit 5 and `shortest` 4, on 0, 4, 4, 4, 1, 5, 0.
4. **A match can report more than its best distance.** With shape `[3, 2, 2, 3]` and limit 25, the samples 3, 1, 1, 0 give 2..4 at 21, where its best is 15. About 1 in 500 of the small streams' matches did so.
5. **A match can wait for ever.** Under a higher `[0, 5, 0, 9]` with no `longest`, feed 0, 5 and then only 0s. A lower `[5]`'s match was still waiting after a million samples, since one match never fills the backlog.
6. **Removed templates pile up behind a stalled rival**. Rounds of register, feed and remove took 2.5 s for 10,000, 14 s for 20,000 and over 100 s for 40,000, with about 400 bytes kept for each.

## 2027-01-07, at e2ffc86
A second review of the same code, looking where the first didn't. I found two small bugs, and the first may only need README.md's words to change. Gap 7 below can do more harm than either.

**What I tried,** from a separate project
- README.md's advice, followed as a user would: choosing a limit, trimming, choosing the lengths, and trimming and lengths together. Cycles ran from a tenth of the shape's size to ten times it.
- 20,000 streams of about 150 samples, changing one thing at a time. Negating or offsetting the values changed nothing, a 50 times larger limit only added dearer matches, and `shortest` only took out the short ones. Dividing the values by 10 did change answers (see the second bug).
- 60,000 turns of the trimmed sine wave, and 3,000 random days for the demo's two templates. None was missed.
- Development, JavaScript and Wasm builds, whose answers were the same as the optimized build's. A caller's `stet release` passes, and a copied spotter is independent of the original.
- A match at position 4.4 billion. Memory stayed under 400 kB through 10 million removals, 20 million flushes, and 50 million samples in which a rival kept dropping waiting matches. Time stayed linear with 2 million matches waiting while templates came and went.

### Bug: a quick copy can cost far more than a slow, noisy one, and README.md says the opposite
- **Input.** Register README.md's own bump, `[1, 3, 5, 3, 1]` with limit 1. Feed 0, 1, 5, 1, 0, which is that bump at twice the speed with no noise, and flush.
- **Right answer.** By README.md, a match. It says that a shape can "shrink by any amount" and that "a slow, noisy copy costs more than a quick one", and its slow, noisy bump is found at 0.25. SPEC.md wants a cycle noticed "whether it happens quickly or slowly".
- **What it did.** It announced nothing. With limit 100, it gives 1..4 at distance 8.
- **A limit that's chosen on slow cycles silently loses quick ones.** With a sine wave of 100 points and noise of 0.02, turns of 500 samples cost at most 0.19, turns of 20 at least 0.38, and turns of 10 at least 1.37. Limit 0.3 found all 200 turns at each of 100, 300 and 500 samples, and none at 10, 15 or 20.
- 8 is the textbook distance, so it may be README.md that has to give.

### Bug: with decimal readings, a tie can go to the earlier start
- **Input.** Register shape `[0.2, 0.1, 2, 0.1]` with limit 1 and `shortest` 15. Feed 0.3, twenty 0.1s, 2.5 and 0.1, and flush.
- **Right answer.** Nothing. 0..23 and 20..23 are both at 0.26, on paper and when added up in F64. NOTES.md says that of equally close stretches that end together, the last to start wins, and makes no exception for rounding. That's 20..23, which is too short. With every value times 10 and limit 100, the program does announce nothing.
- **What it did.** It announced 0..23, so a spike passed `shortest`. Unlike in the first review's bug, the padded stretch isn't closer.
- **It's rare.** It broke the rule in 12 of 200,000 tiny streams of tenths. In 20,000 noisy kettles and spikes, tenths and whole numbers found the same ones.

### For the owner to decide
As before, these follow the rules and can hurt with no warning. The numbers carry on from the first review's.

7. **With a trimmed shape, the lengths can turn a heater run into kettles, which then silence the heater.** README.md says in bold to trim, and offers `longest` to rule out a heater.
   - Register a kettle, `[1.5, 2.1, 2, 1.5]` with limit 0.3, priority 1, `shortest` 15 and `longest` 60, and a heater, `[0, 2, 0]` with limit 1 and `shortest` 200. Feed 0, 1.5, twenty 2.1s, 480 2s, 1.5 and 0. The only match is a kettle at 1..23, and the heater's 0..504 is dropped. Without the lengths, the kettle's match is 1..503, so a recording doesn't show this coming.
   - With shapes of 1.5, twenty 2s and 1.5, limit 1, and noise of 0.02 on shape and stream, 1,000 heater runs gave 4,659 kettles and no heater. With limit 0.3, they gave 1,528 kettles and 49 heaters. With limit 1 and one idle point left at each end, they gave no kettle and all 1,000 heaters.
   - Trimming "a few more points" off the kettle in tests/noisy.tests leaves it flat. It then found none of 100 kettles with those lengths, and 1,072 matches without them.
8. **A pause needn't rest "exactly" at a level,** as README.md has it, to cost both cycles. With noise of 0.02 on gap 1's stream, the false match came in all 200 runs at each of 100, 1,000 and 2,000 idle samples. At 5,000 it never did.
9. **A too-long stretch can cost another template its match, by making a third one early.** Register `[2]` at priority 2, `[1, 2]` at priority 1 with `backlog` 0, and `[1]` at priority 0, all with limit 0. The samples 0, 1, 2, 1.5, 1.5, 1.5, 9 give the first's 2..3 and the third's 1..2. Now add `[0, 1.5, 9]` at priority 3, with limit 1 and `longest` 5. It announces nothing, but the second's 1..3 comes early and the third's match is lost. Rule 6 only covers silencing directly.
