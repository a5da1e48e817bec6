# Notes

## Open question about the spec
**May rule 13's first exception cover a *lower* match too?** It names a higher match that's announced between two waiting matches of a removed template. An early lower one there also takes time for each such template, if still lower removed templates have matches waiting among theirs. With 2,000 templates of each kind, such a call took about 20 microseconds, against 0.3 without the still lower ones. Its answers are right.

## Rules that must always hold
1. Two matches for one template never overlap.
2. A match that I've been told about is never withdrawn, changed or repeated.
3. A sample, a batch, a template or a removal that's refused changes nothing, and uses up no position or number. The same samples taken give exactly the same announcements, however I cut them into batches, and whatever was refused in between.
4. Memory depends on my templates, and never grows with the stream. A removed template counts as one of mine until its matches are decided: the contested ones go on waiting, so a later call may return a match with its number.
5. A match really is within my template's limit: its distance is the cost of an alignment of its samples with the whole shape. It isn't announced until it's *settled*, when no overlapping alignment that the column holds could still beat it. That promises the following, of every stretch in sight (rule 7) that starts after the sample that settled the template's previous match, after its registration and after the last flush:
   - If the stretch ended before the sample, flush or removal that settled this match, it isn't closer than this match.
   - If it ends later, overlaps this match and is closer, then it doesn't need this match's samples: a stretch with the same end starts after this match and is at least as close. That's so whatever I feed next, unless it was a flush or its template's removal that settled the match.

   So a closer stretch *can* overlap a match. With the shape [4, 3], limit 4 and the samples 4, 4, 3, I'm told of 0..1 at distance 1 and then 1..3 at 0, though 0..3 is at 0 too. For a stretch that starts sooner, see rules 8 and 9.
6. A match is dropped for another template only if I'm told of an overlapping one of higher priority. So a match that was itself dropped, or a stretch that's too short or too long, never silences another template's match.
7. Rules 5, 8 and 9 hold for every stretch that's *in sight*, and there a match that was discarded as too short counts as settled. A stretch is in sight unless it's longer than its template's `longest`, or a too-long stretch with the same end is closer, rounding aside. So with no `longest`, every stretch is.
8. No stretch that's in sight and within the limit passes unnoticed, unless it spans a flush, starts before its template was registered or ends after it was removed. A match that's at least as close is settled by one of its samples, or is the template's very next one. That match needn't overlap it.
9. A candidate doesn't hurt a stretch that starts after its end, except by hiding it, since the column keeps only the cheapest alignment for each point. If the stretch is in sight and within the limit, began after the registration and the last flush, ends before any removal of its template, and is closer than every stretch with the same end that starts before the latest candidate's end, then its last sample makes a new candidate that's at least as close.
10. No match spans a flush, or includes a sample that was fed before its template was registered or after it was removed.
11. A settled match waits only while a template of higher priority is partway through, or is holding, a possible match over one of its samples. It's early only if that's so and its backlog has overflowed.
12. A candidate is held until it's settled, unless a closer one that overlaps it takes its place.
13. Waiting matches don't slow me down: no call goes through the matches that it leaves waiting, whether they're a large backlog or belong to many removed templates. There are two exceptions, in which a call takes one lookup for each removed template concerned:
    - A call that announces a higher match *between* two waiting matches of the same removed template. To avoid that, a removal would have to go through all its matches.
    - The one call in which a rival lets go of a removed template's match, while a higher removed template still holds it back.
14. Every match that I'm told of is between its template's `shortest` and `longest`. They count its end less its start, and both are inclusive.
15. No match is announced after its deadline. If a template and all those of higher priority have a `longest`, each of its matches is announced or dropped within its own `longest` less 1 samples of its end, or twice the sum of the higher ones' if that's more. That holds whether each of those is taken as its `longest`, or its `longest` less 1. A template counts if it's registered by the time that the match is decided, and a removed one counts for just the matches that had ended by its removal.
16. A number never stands for two templates.
17. Removing a template changes nothing that the others of the same or higher priority announce, or when they do.
18. A shape is refused as noisy just when its `shortest` is above 1, it has a noisy end as README.md defines that, and there's no other reason to refuse the template. The tenth is measured in F64, by comparing ten times the run's spread with the step. So rounding can decide a run that's at just a tenth on paper: the start of [0.1, 0, 1] is noisy, and that of [0.07, 0, 0.7] isn't.

## Other rules
On which match is found:
- If two overlapping stretches are equally close, the one that ends first wins. Of those that end together, the one that starts last wins. Rounding can decide a tie either way, even if both distances come out the same in F64.
- A match is announced by the very sample that settles it, which may be its own last sample. The paper waits for at least one more.
- An alignment is given up at the sample that brings it to `longest` samples, unless that sample completes it. From that very sample it holds nothing back, in its own template or a lower one, though that sample is the last at which it can hide another. It isn't cut down to fit, but a shorter stretch among its samples may match on its own.
- A stretch that's too short competes within its template like any other. It can become the candidate, replace a dearer one, and hold lower priorities back while it's held. Once it's settled it's discarded, and takes no room in the backlog.

On priorities:
- A match that's dropped has nothing in its place, not even a shorter one that the winner doesn't overlap.
- A rival that's sure to be dropped still holds others back, even if a still higher match already overlaps it.
- An early match silences lower ones like any other, and so does one whose template has since been removed.
- Unlike a flush, a removal can announce a match early, if the candidate overflows the backlog.
- Matches that one sample, flush or removal releases come highest priority first, then in the order that their templates were registered. So across templates they needn't be in stream order.

On what's refused:
- A limit may be infinite, and neither length depends on the shape's size.
- A refusal's message says what was wrong. If both lengths are, it names `shortest`.
- For a noisy end, the step may be up or down, and a run that's the whole shape has none.
- A number that's been removed is refused as that, even if its matches are still waiting.
