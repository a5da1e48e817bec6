// This file is only here for its proof, and the package's users can't import it.

import ./spotter { BadSample, Match, Spotter }

// Feeding samples one at a time announces the same matches as feeding them in a batch, and leaves
// the spotter in the same state. So it can't matter where a stream is cut into batches.
pub fn feed_one_at_a_time(edit spotter: Spotter, samples: [F64]) -> List<Match> fails BadSample {
  claim same as Spotter.feed_all

  // A batch with a bad sample is refused whole.
  if samples.find_where(sample => not sample.is_finite()) is some(index) {
    fail BadSample { position: spotter.position + index }
  }

  var announced = List<Match>()
  for index, sample in samples {
    invariant identical(spotter, Spotter.feed_all.after(index).self)
    invariant identical(announced, Spotter.feed_all.after(index).announced)

    announced.append(spotter.feed(sample))
  }

  announced
}
