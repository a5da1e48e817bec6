# spotter
This Stet package watches an endless stream of numbers for the shapes that you give it, such as a gesture or an appliance's load cycle, whether they happen quickly or slowly. You register templates and feed it samples, and it tells you where each match starts and ends. Its memory depends on the templates, and never grows with the stream. It uses the SPRING method (Sakurai, Faloutsos and Yamamuro, 2007).

## Getting started
In your project, run `stet add PATH/TO/THIS/FOLDER local/spotter`, and put this in src/main.stet:

```stet
import local/spotter { Spotter, Template }

fn main() {
  var watcher = Spotter.new()
  bump = watcher.register(Template { shape: [1.0, 3.0, 5.0, 3.0, 1.0], limit: 1.0 })

  // This is a slow bump, with a little noise.
  for sample in [0.0, 1.0, 3.0, 3.0, 5.0, 5.5, 5.0, 3.0, 3.0, 1.0, 0.0] {
    for found in watcher.feed(sample) {
      if found.template == bump {
        Console.print("bump at {found.start}..{found.end}, distance {found.distance}")
      }
    }
  }

  // When the stream ends, collect whatever was still being held.
  for found in watcher.flush() { Console.print("one more at {found.start}..{found.end}") }
}
```
`stet run src/main.stet` then prints `bump at 1..10, distance 0.25`. Positions count from 0, and `end` is just past the match's last sample. To see two templates compete, run `stet run demo/main.stet` in this folder.

| Call | What it does |
|-|-|
| `register(template)` | It watches for a template from the next sample on, and returns its number, counting from 0. It fails with `BadTemplate` if the shape is empty or not finite, the limit is negative or NaN, `shortest` is below 1, `longest` is below `shortest`, or `shortest` is above 1 and the shape has a noisy end. |
| `feed(sample)` | It takes one sample, and returns the matches that are now ready. It fails with `BadSample` for a NaN or an infinity. |
| `feed_all(samples)` | It does the same for a batch. If any sample is bad, it takes none of them. |
| `flush()` | It decides everything that's held, at the stream's end or at a gap. You can go on feeding, but no match spans the break. |
| `remove(number)` | It stops watching for that template, and returns the matches of any template that are now ready. It fails with `BadNumber` if the number was never given out, or was already removed. |
| `position` | This field counts the samples taken. |

## Writing a template
A *stretch* is a run of consecutive samples. An *alignment* pairs them in order with the points of your `shape`, and may repeat either. Its *distance* is the sum of the squared differences of its pairs, and your `limit` is the greatest distance that counts as a match. Nothing is normalized, so offset, scale and speed all matter.

### Choosing a limit
Try a generous limit on recordings of both your quickest and your slowest cycles, and then put it comfortably above the greatest of their distances. If that lets in things that you don't want, give the quick cycles a template of their own, cut from a quick recording.

### Cutting a shape
**Keep exactly one idle point at each end** if the template has lengths, or if its cycles have pauses between them. That point makes a match begin and end at rest, so the lengths measure the whole cycle. More idle points only add noise, which lets idle samples pad a spike until it's long enough.

So if `shortest` is above 1, `register` refuses a shape that has a noisy end. An end is *noisy* if it has a run of two or more points, counted from that end, that aren't all equal, and whose highest less their lowest is at most a tenth of the step from the run's innermost point to the next point. The failure is `:noisy_start`, or `:noisy_end` if only that end is noisy. Keep one point of that run, so that `[0.02, 0, 2, 0]` becomes `[0, 2, 0]`.

**Trim further only for cycles that come back to back, in a template with no lengths.** Take off the idle points and a few more, so that neighboring cycles don't want the same samples.

### Setting the lengths
A kettle's template also fits a brief spike and a long heater run. To rule those out, give it lengths, as in `Template { shape, limit: 1.0, shortest: 15, longest: 60 }`. They count a match's samples, and both are inclusive. By default `shortest` is 1 and there's no `longest`.

To choose them, run the template without them on a recording, and look at `end - start` for the matches that you want and those that you don't. Don't go by the shape's size, since a match leaves out most of a flat lead-in or tail. Put `shortest` a little below your quickest real cycle. Put `longest` well above your slowest, since noise can draw idle samples into a match, and below the runs that you want to rule out. A huge value costs no memory or time, but a smaller `longest` gives an earlier deadline.

## When a match is announced
A template holds its best match so far, its *candidate*, while an unfinished alignment that overlaps it is still cheaper. Once none is, the match is *settled*. A flush or a removal gives up the unfinished alignments, and so settles the candidate too.

**Priorities.** A template's `priority` is 0 by default. A match is dropped if it shares a sample with an announced match of higher priority, and equal priorities don't compete. So a settled match waits while a higher template is partway through its samples. Up to `backlog` matches can wait for each template, which is 64 by default. One more pushes out the oldest with `is_early` set, and a higher match may later overlap that one.

**The deadline.** If a template and all higher ones have a `longest`, each of its matches is announced or dropped soon after its end: within its own `longest` less 1 samples, or twice the sum of the higher ones' if that's more. With a `longest` of 60 that's 59 samples, and under rivals with 100 and 40 it's 280.

**After a removal,** the template's settled matches compete as usual. So a later call, up to the next flush, can still return one with the removed number, and you should keep whatever you look up by that number.

## Limits of the method
For each point of a shape, the method keeps only the cheapest alignment that ends there, which can hide a dearer one that you wanted. Most of these limits follow from that, and none gives a warning.

- **A pause can cost both cycles.** If the stream rests at or near a level inside the shape, an alignment can span the whole pause. With `[5, 0, 5]` and limit 2, the samples 6, 0, 5, a thousand 0s, 5, 0, 6 give only the pause. Set a `longest` that's shorter than the pauses, or call `flush` when you know that the device is idle. Keeping just one idle point can also help.
- **A neighbor that shares one sample can win,** even one that's then too short to announce. With `[0, 10, 0]` and limit 30, the cycles in 0, 15, 0, 14, 0, 13, 0, 12, 0, 11, 0 give only the last. Trim the shape if it has no lengths.
- **A `longest` can hide a cycle,** where a too-long stretch with the same end is closer. With `[1, 0, 50, 0]`, limit 20 and `longest` 5, the samples 1, 0, 0, 0, 50, 0 give nothing, since 0..6 hides 3..6. Keep just one idle point, as in `[0, 50, 0]`, or raise `longest`.
- **A match can report more than its best distance,** or be missed, if it began before the previous match was settled or a too-long stretch hid it. With `[3, 2, 2, 3]` and limit 25, the samples 3, 1, 1, 0 give 2..4 at 21, though its best is 15. Leave room in the limit, and work out the distance yourself if you need it exactly.
- **A match can wait for ever behind a rival with no `longest`.** Under a higher `[0, 5, 0, 9]`, a match of `[5]` waits for as long as 0, 5 is followed by 0s. Removed templates that wait like that stay in memory. Give the rival a `longest`, call `flush`, or set `backlog: 0` so that the template never waits.
- **A too-long stretch can make another template's match early, which then silences a lower one.** It holds lower matches back until it's given up, and that can overflow a backlog. A larger `backlog` avoids it.
- **A quick copy can cost far more than a slow one,** since even the points that it skips have to be aligned. The bump above at twice its speed, 1, 5, 1, costs 8. Choose the limit on your quickest cycles too.
- **A trimmed shape fits part of something longer,** which the lengths can't rule out. Trimmed to `[1.5, 2.1, 2, 1.5]`, a kettle with a `longest` of 60 matches parts of a 500-sample heater run, and silences a lower heater. Keep the idle points if you set lengths.
- **A flat shape fits one sample best,** so a `shortest` above 1 discards its matches. Put the rise and the fall in the shape.
- **A shape with a gentle rise can still let a spike through,** since its first step is too small to make its start noisy. With `[0.02, 0, 0.1, 0.5, 2, 0]`, limit 1 and `shortest` 15, the samples 0.02, twenty 0s, 2, 0 give 0..23. Try your template on recorded spikes.
- **Rounding can decide a tie, and so whether a match is long enough.** With `[0.2, 0.1, 1, 0.1]`, limit 1 and `shortest` 15, the samples 0.3, twenty 0.1s, 1.5, 0.1 give 0..23. With every value times 10 and limit 100, they give nothing. Readings that are small whole numbers avoid it.

## What's proved
These hold for any stream and any templates. **It isn't proved that every cycle is announced, or that every match is a real cycle,** as the limits above show.

**Every announced match is sound.**
- Its distance is within the limit, and is the cost of a real alignment of its samples with the whole shape, added up in F64. Its length is between `shortest` and `longest`.
- It never spans a flush, or includes a sample from before its template's registration or after its removal.
- It comes after its template's earlier matches and overlaps none of them, and no later call withdraws it.
- It overlaps no match of another priority, unless the lower one came first with `is_early` set.

**A close stretch is noticed.** A candidate is only lost to a closer one that overlaps it. There are three more promises for a stretch that's *in sight*, starts after its template's registration, the last flush and the settling of the template's previous match, and ends before any removal of the template. A stretch is in sight if it isn't too long, and no too-long stretch with the same end is closer, rounding aside.
- If it's within the limit, a match at least as close is held or settled by the time that it ends. That may be an earlier cycle's, or too short to announce.
- If it ended before the next match was settled, it's no closer than that match. If it ends then or later and is closer, it does as well without that match's samples, unless a flush or a removal settled the match.
- If it's the match itself, its distance is that of its cheapest alignment.

**No match is lost or held without cause.**
- Only settled matches are announced. Each one has been announced, is waiting, is too short, or shares a sample with an announced match of higher priority.
- A candidate is held only while an overlapping alignment is cheaper. A settled match waits only while a higher template holds something that starts before its end. It's early only if that's still so and its backlog is full, so a flush announces none early.
- A match that has a deadline is announced or dropped by then. A higher template that you register meanwhile can put the deadline off or take it away. In a batch, what counts is the sample that releases the match.

**The calls do what the table says.**
- `feed_all` gives the same matches as `feed` on each sample, and leaves the same state.
- Just the inputs that the table names are refused, and a refusal changes nothing. The arithmetic for a noisy end's "tenth" is only tested.
- A removal settles the template's candidate and is final, and a number never stands for two templates. The position doesn't move, the other templates keep their alignments and candidates, and the call itself changes nothing for those of the same or higher priority.
- Between calls, a template keeps at most one cost for each point, one candidate and `backlog` waiting matches. A removed one keeps only its waiting matches, and after a flush nothing is held or waiting.
- No index or count goes out of range, short of 2^63 samples or registrations. A distance can overflow to infinity, which only an infinite limit accepts.

## What's only tested
- What becomes of a stretch that starts before the previous match was settled (rules 8 and 9 in NOTES.md), and which of two equally close stretches wins, are compared with the textbook distance of every stretch of small streams.
- The order of one call's matches, and that the rival which a match waits for really wants one of its samples, are compared with a plain spotter.
- Random runs check that a removal changes nothing that the others of the same or higher priority announce later.
- The arithmetic for a noisy end's "tenth" is tried on every shape of up to five points at seven levels.
- Runs with 200,000 samples behind a stalled rival, or 100,000 removed templates, check that waiting matches don't slow the calls. NOTES.md gives the cases in which they do.
- The advice on limits, shapes and lengths is tried on made-up noisy recordings. Examples check the limits of the method, and what each refusal says.

Time and memory were only measured by hand, with bench/main.stet. A sample takes about 5 ns for each template point that's partway through a match, and 15 ns for a template that the stream looks nothing like. An announced match takes a few nanoseconds for each lower template. A removed template keeps about 600 bytes while its matches wait, or more for a long backlog.

## Working on the package
NOTES.md has the exact rules. `stet prove` proves the claims, and `stet test` runs the tests.

| Files | What they hold |
|-|-|
| spotter.stet, rules/ | These have the public calls, and the terms of their claims by subject. |
| turns.stet, rank.stet | These decide what each call announces. The top of turns.stet explains how. |
| spring.stet, warping.stet | These find one template's matches, and define what that means. |
| lane.stet, queue.stet | These keep a template's waiting matches. |
| leftovers.stet, spans.stet | These keep and index those of removed templates. |
| noise.stet | This tells whether a shape's end is noisy. |
| proofs/, proved.stet | These have the lemmas, and the proof about batches. |
| tests/ | These test the public calls by subject, and share tests/helpers.tests. |
