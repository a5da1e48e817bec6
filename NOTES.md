# Notes

## Open questions about the spec
1. **What does "competition between templates" mean?** Here, two matches compete if they share a sample and their templates' priorities differ. The higher priority wins, and the other match is never announced, nor is a shorter one in its place that the winner doesn't overlap. Templates of equal priority don't compete.
2. **What gives way when priority and bounded memory conflict?** A match has to wait while a template of higher priority is partway through a possible match over the same samples. That can last for ever, and any number of matches can settle meanwhile. So each template has a `backlog` of matches that may wait. When it overflows, the oldest is announced with `is_early` set, and a match of higher priority may later overlap it. The other choices were to lose a match or to limit how far a template can stretch.
3. **Is one column enough, when it can lose a cycle without warning?** The spec asks for one, and it keeps only the cheapest alignment for each point. While a candidate is held, an alignment that overlaps it can hide a dearer one that doesn't. If the first then loses, the second has been lost too, so the next match can be missed, or be reported with more than its best distance. The cycles needn't be close together, since an alignment can sit through a steady pause at no cost. With the shape [1, 0, 50, 0], limit 20 and the samples 0, 52, 1, then any number of zeros, then 53, 0, the first cycle isn't announced until the 53, and the second, at distance 10, never is. That's so of SPRING itself, and README.md says how to avoid it. Ruling it out would take more columns, and a limit on how far a template can stretch would confine it to nearby cycles.
4. **Should a rival that's sure to be dropped hold others back?** Here, one that's partway through a match does, even if a still higher match already overlaps it. So a lower match can wait through a pause of any length, or be marked early, for a match that will never be announced. The other choice is to ignore such alignments, which would announce the lower match sooner, at the price of a search of the rival's column.
5. **Should a batch with a NaN or an infinity be refused whole?** Here it is, so a caller who skips a failed call loses the whole batch, where feeding singly loses one sample. The other choice is to skip just the bad samples, which would hide a failing sensor.

tests/limits.tests has examples of questions 1, 3, 4 and 5.

## Rules that must always hold
1. Two matches for one template never overlap.
2. A match that I've been told about is never withdrawn, changed or repeated.
3. I get exactly the same announcements however I cut a stream of finite samples into batches.
4. Memory depends on my templates, and never grows with the stream.
5. A match really is within my template's limit: its distance is the cost of an alignment of its samples with the whole shape. It isn't announced until it's *settled*, when no overlapping alignment that the column holds could still beat it. That promises the following, of every stretch that starts after the sample that settled the template's previous match, after its registration and after the last flush:
   - If the stretch ended before the sample or flush that settled this match, it isn't closer than this match.
   - If it ends later, overlaps this match and is closer, then it doesn't need this match's samples: a stretch with the same end starts after this match and is at least as close. That's so whatever I feed next, unless it was a flush that settled the match.

   So a closer stretch *can* overlap a match. With the shape [4, 3], limit 4 and the samples 4, 4, 3, I'm told of 0..1 at distance 1 and then 1..3 at 0, though 0..3 is at 0 too. For a stretch that starts sooner, see rules 8 and 9.
6. A match is dropped for another template only if I'm told of an overlapping one of higher priority.
7. A sample or a template that's refused changes nothing.
8. No stretch within the limit passes unnoticed, unless it spans a flush or starts before its template was registered. A match that's at least as close is settled by one of its samples, or is the template's very next one. That match needn't overlap it.
9. A candidate doesn't hurt a stretch that starts after its end, except by hiding it (question 3). If the stretch is within the limit, began after the registration and the last flush, and is closer than every stretch with the same end that starts before the latest candidate's end, then its last sample makes a new candidate that's at least as close.
10. No match spans a flush, or starts before its template was registered.
11. A settled match waits only while a template of higher priority is partway through, or is holding, a possible match over one of its samples. It's early only if that's so and its backlog has overflowed.
12. A candidate is held until it's settled, unless a closer one that overlaps it takes its place.
13. A large backlog doesn't slow me down: no call goes through the matches that it leaves waiting.

## Other rules
- If two overlapping stretches are equally close, the one that ends first wins. Of those that end together, the one that starts last wins.
- A match is announced by the very sample that settles it, which may be its own last sample. The paper waits for at least one more.
- Matches that one sample or flush releases come highest priority first, then in the order that their templates were registered. So across templates they needn't be in stream order.
- A match that was dropped doesn't silence any other. An early one does.
- A refused sample uses up no position, and a refused template no number.
- A limit may be infinite.
