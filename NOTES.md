# Notes

## Open questions about the spec
1. **Is a tenth measured in F64 (rule 21)?** The ticket doesn't say, and decimal readings aren't exact. Ten times the run's spread is compared with the step in F64, so rounding can decide a run that's at just a tenth on paper: the start of [0.1, 0, 1] is noisy, and that of [0.07, 0, 0.7] isn't.
2. **May rule 22 have two narrow exceptions?** In each, a call takes one lookup for each removed template concerned, though their matches go on waiting. One is a call that announces a higher match *between* two waiting matches of the same removed template. To avoid that, a removal would have to go through all its matches, against rule 13. The other is the one call in which a rival lets go of a removed template's match, while a higher removed template still holds it back.

## Rules that must always hold
1. Two matches for one template never overlap.
2. A match that I've been told about is never withdrawn, changed or repeated.
3. The same samples taken give exactly the same announcements, however I cut them into batches, and whatever was refused in between.
4. Memory depends on my templates, and never grows with the stream. A removed template counts as one of mine until its matches are decided.
5. A match really is within my template's limit: its distance is the cost of an alignment of its samples with the whole shape. It isn't announced until it's *settled*, when no overlapping alignment that the column holds could still beat it. That promises the following, of every stretch in sight (rule 17) that starts after the sample that settled the template's previous match, after its registration and after the last flush:
   - If the stretch ended before the sample, flush or removal that settled this match, it isn't closer than this match.
   - If it ends later, overlaps this match and is closer, then it doesn't need this match's samples: a stretch with the same end starts after this match and is at least as close. That's so whatever I feed next, unless it was a flush or its template's removal that settled the match.

   So a closer stretch *can* overlap a match. With the shape [4, 3], limit 4 and the samples 4, 4, 3, I'm told of 0..1 at distance 1 and then 1..3 at 0, though 0..3 is at 0 too. For a stretch that starts sooner, see rules 8 and 9.
6. A match is dropped for another template only if I'm told of an overlapping one of higher priority.
7. A sample, a batch, a template or a removal that's refused changes nothing.
8. No stretch that's in sight and within the limit passes unnoticed, unless it spans a flush, starts before its template was registered or ends after it was removed. A match that's at least as close is settled by one of its samples, or is the template's very next one. That match needn't overlap it.
9. A candidate doesn't hurt a stretch that starts after its end, except by hiding it (see "One column" below). If the stretch is in sight and within the limit, began after the registration and the last flush, ends before any removal of its template, and is closer than every stretch with the same end that starts before the latest candidate's end, then its last sample makes a new candidate that's at least as close.
10. No match spans a flush, or starts before its template was registered.
11. A settled match waits only while a template of higher priority is partway through, or is holding, a possible match over one of its samples. It's early only if that's so and its backlog has overflowed.
12. A candidate is held until it's settled, unless a closer one that overlaps it takes its place.
13. A large backlog doesn't slow me down: no call goes through the matches that it leaves waiting.
14. Every match that I'm told of is between its template's `shortest` and `longest`. They count its end less its start, and both are inclusive.
15. A stretch that's too short or too long never silences another template's match.
16. No match is announced after its deadline. If a template and all those of higher priority have a `longest`, each of its matches is announced or dropped within its own `longest` less 1 samples of its end, or twice the sum of the higher ones' if that's more.
17. A stretch is *in sight* unless it's longer than its template's `longest`, or a too-long stretch with the same end is closer, rounding aside. So with no `longest`, every stretch is. Rules 5, 8 and 9 hold for all that are in sight, and there a match that was discarded as too short counts as settled.
18. No match of a removed template includes a sample that was fed after its removal.
19. A number never stands for two templates.
20. Removing a template changes nothing that the others of the same or higher priority announce, or when they do.
21. A shape is refused as noisy just when its `shortest` is above 1, it has a noisy end as README.md defines that, and there's no other reason to refuse the template.
22. Removed templates don't slow a call that leaves their matches waiting, apart from open question 2.
23. A removed template's contested matches go on waiting, so a later call may return a match with its number.
24. A removed template counts toward the deadlines (rule 16) of just the matches that had ended by its removal.

## Other rules
The owner has settled these five, and tests/limits.tests has examples of most.
- **Competition.** A match that shares a sample with an announced one of higher priority is dropped, with nothing in its place, not even a shorter one that the winner doesn't overlap. Templates of equal priority don't compete.
- **A full backlog** pushes out its oldest match as early, and a match of higher priority may later overlap that one.
- **One column** is enough, though it keeps only the cheapest alignment for each point. That one can hide a dearer one, and then lose to the candidate or be given up as too long. README.md gives both limits.
- **A rival that's sure to be dropped** still holds others back, even if a still higher match already overlaps it.
- **A batch with a bad sample** is refused whole.

On a match's length:
- By default `shortest` is 1 and there's no `longest`. A `shortest` below 1, or a `longest` below `shortest`, is refused with a message that says which, and if both are wrong it names `shortest`. Neither depends on the shape's size, and a huge value costs no memory or time.
- For a noisy end, the step may be up or down, and a run that's the whole shape has none.
- An alignment is given up at the sample that brings it to `longest` samples, unless that sample completes it. From that very sample it holds nothing back, in its own template or a lower one, though that sample is the last at which it can hide another. It isn't cut down to fit, but a shorter stretch among its samples may match on its own.
- A stretch that's too short competes within its template like any other. It can become the candidate, replace a dearer one, and hold lower priorities back while it's held. When a sample, a flush or its template's removal settles it, it's discarded, and takes no room in the backlog.
- The deadline holds on either reading of "the higher ones'": their `longest`, or their `longest` less 1. It counts the templates that are registered by the time that the match is decided, so registering a higher one can put off the deadline of a match that's already waiting.

On removing a template:
- Its unfinished alignments are given up, and hold nothing back from then on. Its candidate is settled, as at a flush. The position doesn't move, and the other templates keep their alignments, their candidates and their numbers.
- Its settled matches compete as usual. Each can be too short, wait for a higher template, be dropped for one, and hold back or silence a lower one. What it has announced goes on silencing the lower matches that overlap it.
- Unlike a flush, a removal can announce a match early, if the candidate overflows the backlog.
- A number that was never given out is refused, and so is one that's already been removed, even if its matches are still waiting. The message says which.

And the rest:
- If two overlapping stretches are equally close, the one that ends first wins. Of those that end together, the one that starts last wins. But rounding can decide a tie either way, even if both distances come out the same in F64, and so can decide whether a match is long enough.
- A match is announced by the very sample that settles it, which may be its own last sample. The paper waits for at least one more.
- Matches that one sample, flush or removal releases come highest priority first, then in the order that their templates were registered. So across templates they needn't be in stream order.
- A match that was dropped doesn't silence any other. An early one does.
- A refused sample uses up no position, and a refused template no number.
- A limit may be infinite.
