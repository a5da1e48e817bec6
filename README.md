# spotter
A Stet package that watches an endless stream of numbers for stretched or compressed copies of your templates, such as a gesture or a load cycle at any speed. It uses the SPRING method (Sakurai, Faloutsos and Yamamuro, 2007), and announces each match once it's settled. Its memory depends on the templates, and not on the stream.

Add it to your project with `stet add PATH/TO/THIS/FOLDER local/spotter`.

```stet
import local/spotter { Spotter, Template }

fn main() {
  var watcher = Spotter.new()
  bump = watcher.register(Template { shape: [1.0, 3.0, 5.0, 3.0, 1.0], limit: 1.0 })

  // This is a slow bump, with a little noise.
  for sample in [0.0, 1.0, 3.0, 3.0, 5.0, 5.5, 5.0, 3.0, 3.0, 1.0, 0.0] {
    for found in watcher.feed(sample) {
      if found.template == bump {
        Console.print("bump at {found.start}..{found.end}, distance {found.distance}")
      }
    }
  }

  // When the stream ends, collect whatever was still being held.
  for found in watcher.flush() { Console.print("one more at {found.start}..{found.end}") }
}
```
That prints `bump at 1..10, distance 0.25`. demo/main.stet shows two templates competing, and `stet build demo/main.stet -o tmp/demo && tmp/demo` runs it.

| Call | What it does |
|-|-|
| `register(template)` | Watches for a template from the next sample on, and returns its number: 0, 1, 2 and so on. It fails with `BadTemplate` if the shape is empty or not finite, the limit is negative or NaN, `shortest` is below 1, `longest` is below `shortest`, or `shortest` is above 1 and the shape has a noisy end. |
| `remove(number)` | Stops watching for that template, settles its candidate, and returns the matches of any template that are now ready. It fails with `BadNumber` if the number was never given out, or was already removed. |
| `feed(sample)` | Takes one sample, and returns the matches that are now settled. It fails with `BadSample` for a NaN or an infinity. |
| `feed_all(samples)` | Does the same for a batch. If any sample is bad, it takes none of them. |
| `flush()` | Settles everything that's held, at the stream's end or at a gap. You can go on feeding, but no match spans the break. |
| `position` | How many samples have been taken. |

A `Match` has its `template`'s number, a `start`, an `end`, a `distance` and `is_early`. Positions count from 0, and `end` is just past the last sample.

## Writing a template
- **`limit`** is the greatest distance that counts as a match. The distance is the sum of the squared differences between samples and the points that they're aligned with. It isn't normalized, so offset and scale matter, and so does speed. A slow copy adds up the noise of more samples. **A quick copy can cost far more,** since every point has to be aligned with some sample, even a point that the copy skipped. The bump above at twice its speed, 1, 5, 1, costs 8 and is missed, while the slow, noisy one costs 0.25.
- **To choose a limit,** try a generous one on recordings of both your quickest and your slowest cycles, and put it comfortably above the greatest of their distances. If that lets in things that you don't want, give the quick cycles a template of their own, cut from a quick recording.
- **`shape`** can stretch or shrink by any amount, within the limit and any lengths that you set, so a flat one matches a single sample. A match leaves out most of a flat lead-in or tail.
- **If it has a `shortest` or a `longest`, keep exactly one idle point at each end of the shape.** That point makes a match begin and end at rest, so the lengths measure the whole cycle. More would only add noise, which can pad a spike, and may be refused (see below). Cut any other shape that way too, if its cycles have pauses between them.
- **Trim further only for cycles that come back to back, in a template with no lengths.** Take off the idle points and a few more. Otherwise neighboring cycles can want the same samples, and some go unannounced, with no warning. On a noisy sine wave with no pauses, a template of one whole turn misses about half of the turns, and a trimmed one finds them all. If each cycle is closer than the one before, all but the last can be lost.
- **The risk is that a trimmed shape fits part of something longer,** which the lengths then can't rule out. Trimmed from `[0, 1.5, 2.1, 2, 1.5, 0]` to `[1.5, 2.1, 2, 1.5]`, a kettle with a `longest` of 60 matches parts of a heater run of 500 samples, and those silence a heater of lower priority. A shape that's trimmed until it's flat fits single samples.
- **A pause doesn't always keep two cycles apart.** If the stream rests at or near a level that's inside the shape, an alignment can stretch across the whole pause. The first cycle is then held for that long, and one of the two can be lost, or both, to a false match that spans the pause. That's a limit of keeping one column. If cutting the shape as above doesn't help, set a `longest` that's shorter than the pauses, or call `flush` when you know that the device is idle.

## How long a match may be
A kettle's template also fits a brief spike and a long heater run. To rule those out, give it a `shortest` and a `longest`, as in `Template { shape, limit: 1.0, shortest: 15, longest: 60 }`. They count a match's samples, which is `end - start`, and both are inclusive. By default `shortest` is 1 and there's no `longest`. Unlike a filter on the matches, they act before priorities do, so a stretch of the wrong length silences nothing.
- **Too long.** An alignment is given up at the sample that brings it to `longest` samples, unless that sample completes it, and from then on it holds nothing back. It isn't cut down to fit, though a shorter stretch among its samples may match on its own.
- **Too short.** A short stretch competes within its template like any other. It can replace a dearer candidate that was long enough, and it holds lower priorities back while it's held. Once it's settled, it's discarded.

**To choose them,** run the template without them on a recording, and look at `end - start` for the matches that you want and those that you don't. Don't go by the shape's size, since a match leaves out most of a flat lead-in or tail. Put `shortest` a little below your quickest real cycle. Put `longest` well above your slowest, since noise can draw some idle samples into a match, and below the runs that you want to rule out. A huge value costs no memory or time, but a smaller `longest` gives an earlier deadline.

**The deadline.** If a template and all those of higher priority have a `longest`, each of its matches is announced or dropped soon after its end: within its own `longest` less 1 samples, or twice the sum of the higher ones' if that's more. So with a `longest` of 60, that's 59 samples, and under rivals with 100 and 40 it's 280. One higher template with no `longest` takes the deadline away.

**A noisy end is refused** if `shortest` is above 1, since noise in a shape's idle points lets idle samples pad a spike until it's long enough. An end is *noisy* if it has a run of two or more points, counted from that end, that aren't all equal, and whose highest less their lowest is at most a tenth of the step from the run's innermost point to the next point. `register` then fails with `:noisy_start`, or with `:noisy_end` if only that end is noisy. Keep one point of that run, so that `[0.02, 0, 2, 0]` becomes `[0, 2, 0]`.

The lengths have four limits:
- **Some shapes that are accepted still let a spike through,** such as one with a gentle rise, whose first step is too small to make its start noisy. With the shape `[0.02, 0, 0.1, 0.5, 2, 0]`, limit 1 and `shortest` 15, the samples 0.02, twenty 0s, 2, 0 give 0..23. So try your template on some recorded spikes.
- **An alignment that's later given up may hide a dearer one that would have fitted,** since there's only one column. That happens only where a too-long stretch with the same end is closer, rounding aside. With the shape `[1, 0, 50, 0]`, limit 20 and `longest` 5, the samples 1, 0, 0, 0, 50, 0 give nothing: 0..6 is too long, and hides 3..6. A hidden stretch can also be reported with more than its best distance. Keeping just one idle point can help: `[0, 50, 0]` finds 3..6.
- **Rounding can decide a tie, and so whether a match is long enough.** Of equally close stretches that end together, the last to start wins. But costs are compared as they're added up in F64, where two that are equal on paper can differ along the way. With the shape `[0.2, 0.1, 1, 0.1]`, limit 1 and `shortest` 15, the samples 0.3, twenty 0.1s, 1.5, 0.1 give 0..23. With every value times 10 and limit 100, the tie goes to 20..23, which is too short.
- **`shortest` needs a shape with edges.** A flat shape fits one sample best, however long the stream stays at its level, so a `shortest` above 1 discards its matches. Put the rise and the fall in the shape.

## What "settled" means
A template holds its best match so far, its *candidate*, while an alignment that overlaps it is still cheaper. Once none is, the match is settled. Of the stretches that began after the template's previous match was settled, none that had already ended is closer. A closer one that overlaps it may finish then or later, but only if it does as well without this match's samples. So with the shape `[4, 3]`, limit 4 and the samples 4, 4, 3, you get 0..1 at distance 1 and then 1..3 at distance 0, and not 0..3.

A stretch that began before the previous match was settled has a weaker promise. It can be missed, or be reported with more than its best distance. With a `longest`, these promises leave out a stretch that's too long or may be hidden, as above, and a match that's discarded as too short counts as settled. Rules 5, 7, 8 and 9 in NOTES.md have the exact terms.

## Priorities
Give a template a `priority`, which is 0 by default. A match is dropped if it shares a sample with an announced match of higher priority. Templates of equal priority don't compete.

So a settled match waits while a template of higher priority is partway through the same samples. Up to `backlog` matches can wait for each template, which is 64 by default. One more pushes out the oldest, with `is_early` set, and a match of higher priority may later overlap that one. With `backlog: 0`, a template never waits.

## Removing a template
`remove` gives up the template's unfinished alignments and settles its candidate, as a flush would. The other templates carry on, and the position doesn't move. Its number is never given out again, so the same shape registered afterwards is a new template. Handle what `remove` returns as you would for `feed`, since it includes the lower matches that the template was holding back.

**A later call can still return a match with the removed number,** so keep whatever you look up by that number. The template's settled matches compete as usual, and wait while a higher template is partway through their samples. None includes a sample that was fed after the removal, and none comes after the next flush. If the candidate overflows the backlog, the removal pushes out the oldest match as early.

A removed template keeps about 600 bytes, and more for a long backlog, until its matches are decided. So behind a rival that has stalled, removed templates add up in memory until the rival finishes, reaches its `longest`, or is flushed or removed. They don't slow the calls that leave their matches waiting, with two narrow exceptions that NOTES.md gives. A removed template counts toward the deadlines of the matches that had ended by its removal, and no others.

## What's proved
These hold for any stream, any shapes and any number of templates. A *stretch* is a run of consecutive samples, and an *alignment* pairs them with the shape's points, in order.

**It isn't proved that every cycle is announced, or that every match is a real cycle.** REVIEWS.md has examples of both going wrong.

**Every match that's announced**
- Its distance is within the limit, and is the cost of a real alignment of its samples with the whole shape, added up in F64. That isn't always the cheapest alignment.
- Its length is between `shortest` and `longest`. That counts any idle samples that it takes in, so it doesn't rule out a spike.
- It covers only samples that were fed after its template was registered, and never spans a flush.
- It comes after its template's earlier matches and overlaps none of them, so none is repeated. No later call withdraws it.

**Which matches are found**

Three promises hold for each stretch that the template has a clear view of:
- If the stretch is within the limit, a match at least as close is held or settled by the time that it ends. That match may be an earlier cycle's, or too short to announce.
- The next match isn't settled too soon. If the stretch had already ended, it's no closer than that match. If it ends with the settling sample or later, and is closer, it does as well without that match's samples. That last part doesn't hold when a flush or a removal settles the match.
- If the stretch is itself the match, its distance is that of its cheapest alignment.

The view is clear if all of these are so:
- The stretch starts after the template's previous match was settled, even if that match was never announced.
- It starts after the registration and the last flush, and ends before any removal of the template.
- It isn't too long, and no too-long stretch with the same end is closer, rounding aside. With no `longest`, that's always so.

Clear view or not, a candidate is only ever lost to a closer one that overlaps it, though that one may be too short to announce.

**Which are announced, and when**
- Only settled matches are announced. Each settled match has been announced, is waiting, is too short, or shares a sample with an announced match of higher priority. So a stretch of the wrong length never silences another template's match, and a short one takes no room in the backlog.
- Matches of different priorities never overlap, unless the lower one came first with `is_early` set.
- A candidate is held only while an unfinished alignment that overlaps it is cheaper so far.
- A settled match waits only while a higher template has an alignment, a candidate or a waiting match that starts before its end. It's early only if that's still so and its backlog is full, so a flush announces none early.
- A match that has a deadline is announced or dropped by then. A higher template that you register meanwhile counts too, so it can put the deadline off or take it away. In a batch, what counts is the sample that releases the match.

**Removing a template**
- No match of a removed template includes a sample that was fed after its removal.
- A number never stands for two templates, and a removal is final.
- A removal settles the template's candidate, and its settled matches then compete as usual. The other templates keep their alignments and their candidates, and the position doesn't move.
- The call itself announces nothing for the others of the same or higher priority, and leaves all that they hold as it was. That later calls announce the same for them is only tested.
- Between calls, a removed template is only kept if it has a match waiting.

**The calls**
- If a batch has no bad sample, `feed_all` gives the same matches as `feed` on each sample, and leaves the same state.
- Between calls, a template keeps at most one cost for each of its points, one candidate and `backlog` waiting matches. After a flush, nothing is held or waiting.
- Only the inputs that the table of calls names are refused, and a refusal changes nothing. So the same samples taken give the same announcements, whatever was refused in between.
- A shape is refused as noisy just when nothing else is wrong with the template, `shortest` is above 1 and an end has such a run, and the start is named first. The arithmetic that compares a run with a tenth of its step is only tested.
- No index or count goes out of range, short of 2^63 samples or registrations. A distance can overflow to infinity, and then only an infinite limit accepts it.

The claims about stretches are in spring.stet, in the terms that warping.stet defines. Those in spotter.stet carry them to the public calls, and cover the waiting matches of removed templates too, which leftovers.stet holds.

## What's only tested
- **What becomes of a stretch that starts before the previous match was settled** (rules 8 and 9 in NOTES.md), and **which of two equally close stretches wins,** rounding aside. Both are compared with the textbook distance of every stretch of small streams, with and without a `longest`. The steps of SPRING's update are each proved to drop only the alignments that they should. That nothing else drops one of these early alignments is only tested.
- **The order of one call's matches across templates,** and that the rival which a match waits for really wants one of its samples. Each call's answer is compared with a plain spotter's, with a dozen templates or more, and with shapes of up to 149 points.
- **That a removal changes nothing that the others of the same or higher priority announce later, or when.** Random runs are compared, call by call, with the same runs without that removal.
- **That a large backlog stays fast,** with streams of 200,000 samples behind a stalled rival, and **that removed templates don't slow the calls,** with 100,000 of them waiting at one priority, and 60,000 in any order of priority.
- **That a run is compared rightly with a tenth of its step,** on every shape of up to five points at seven levels, scaled from the least F64 to near the greatest.
- **That one idle point at each end tells kettles, spikes and heaters apart,** on drawn recordings with noise in both the shapes and the stream.
- **What a refusal says,** and that noisy waves are found with a limit that's chosen as above, by examples whose shapes have no noise.

The bytes of memory that it takes were only measured by hand. bench/main.stet times long streams. A sample took about 5 ns for each template point that's partway through a match, and 15 ns for a template that the stream looks nothing like. Each match that's announced also takes a few nanoseconds for every template of lower priority that hasn't been removed. A round of registering a template, feeding it a match that has to wait, and removing it took about 2 microseconds, with up to a million of them waiting.
