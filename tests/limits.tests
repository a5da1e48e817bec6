// Examples of the limits of the method, and the ways around them that README.md gives.

import spotter { BadSample, Match, Spotter, Template }
import ./helpers {
  Told, blip_and_spike, exactly, five, match_of, matches_in, steady, timeline, told, watching,
}

fn spans(matches: [Match]) -> List<(Int, Int)> { matches.map(found => (found.start, found.end)) }

fn spans_in(templates: [Template], stream: [F64]) -> List<(Int, Int)> {
  spans(matches_in(templates, stream))
}

// The cycle ends with a blip, as the shape begins.
fn cycle_and_pause() -> List<F64> { [0.0, 52.0, 1.0] + steady(1000, 0.0) }

test "two cycles can compete across a pause of any length" {
  expect watching([blip_and_spike]).feed_all(cycle_and_pause()).is_empty()
  expect spans_in([blip_and_spike], cycle_and_pause() + [53.0, 0.0]) == [(0, 3)]
  expect spans_in([blip_and_spike], cycle_and_pause() + [51.0, 0.0]) == [(2, 1005)]
}

test "the cycles on both sides of a pause are found if the shape keeps one idle point at each end" {
  one_idle_point = Template { ..blip_and_spike, shape: [0.0, 50.0, 0.0] }
  expect spans_in([one_idle_point], cycle_and_pause() + [each(51.0, 53.0), 0.0])
    == [(0, 3), (1002, 1005)]
}

test "the cycles on both sides of a pause are found if there's a flush during it" {
  var watcher = watching([blip_and_spike])
  expect spans(watcher.feed_all(cycle_and_pause()) + watcher.flush()) == [(0, 3)]
  expect spans(watcher.feed_all([0.0, each(51.0, 53.0), 0.0]) + watcher.flush()) == [(1003, 1006)]
}

test "a pause can cost both cycles, unless the longest is shorter than the pause" {
  dip = Template { shape: [5.0, 0.0, 5.0], limit: 2.0 }
  stream = [6.0, 0.0, 5.0] + steady(1000, 0.0) + [5.0, 0.0, 6.0]
  expect timeline([dip], stream) == [told(2, 1004, after: 1004)]
  expect timeline([Template { ..dip, longest: 20 }], stream)
    == [told(0, 3, after: 22, distance: 1.0), told(1003, 1006, after: 1006, distance: 1.0)]
}

// The best alignment of 2..4 costs 15, but it was hidden while 0..1 was held.
test "a match can report more than its best distance" {
  expect timeline([Template { shape: [3.0, 2.0, 2.0, 3.0], limit: 25.0 }], [3.0, 1.0, 1.0, 0.0])
    == [told(0, 1, after: 3, distance: 2.0), told(2, 4, after: none, distance: 21.0)]
}

test "a match waits for as long as its rival stalls, unless the rival has a longest" {
  rival = exactly([0.0, 5.0, 0.0, 9.0], priority: 1)
  stream = [0.0, 5.0] + steady(10_000, 0.0)
  expect timeline([rival, five], stream) == [told(1, 2, after: none, template: 1)]
  expect timeline([Template { ..rival, longest: 10 }, five], stream)
    == [told(1, 2, after: 10, template: 1)]
  expect timeline([rival, Template { ..five, backlog: 0 }], stream)
    == [Told { found: match_of(1, 1, 2, is_early: true), after: 2 }]
}

test "a too-long stretch can make another template's match early, which silences a lower one" {
  high = exactly([2.0], priority: 2)
  middle = Template { ..exactly([1.0, 2.0], priority: 1), backlog: 0 }
  low = exactly([1.0])
  too_long = Template { shape: [0.0, 1.5, 9.0], limit: 1.0, priority: 3, longest: 5 }
  stream = [0.0, 1.0, 2.0, 1.5, 1.5, 1.5, 9.0]
  expect timeline([high, middle, low], stream)
    == [told(2, 3, after: 3), told(1, 2, after: 3, template: 2)]
  expect timeline([high, middle, low, too_long], stream)
    == [Told { found: match_of(1, 1, 3, is_early: true), after: 3 }, told(2, 3, after: 5)]

  // With room to wait, the same matches come as without that stretch, only later.
  expect timeline([high, Template { ..middle, backlog: 1 }, low, too_long], stream)
    == [told(2, 3, after: 5), told(1, 2, after: 5, template: 2)]
}

test "of cycles that share their ends and keep getting closer, only the last is announced" {
  stream = [0.0, 15.0, 0.0, 14.0, 0.0, 13.0, 0.0, 12.0, 0.0, 11.0, 0.0]
  expect spans_in([Template { shape: [0.0, 10.0, 0.0], limit: 30.0 }], stream) == [(8, 11)]
}

test "a match that's dropped isn't replaced by a shorter one that its rival doesn't overlap" {
  low = Template { shape: [0.0, 5.0, 7.0], limit: 4.0 }
  high = Template { shape: [7.0], limit: 0.0, priority: 1 }
  expect spans_in([low, high], [0.0, 5.0, 5.0]) == [(0, 2)]
  expect spans_in([low, high], [0.0, 5.0, 5.0, 7.0]) == [(3, 4)]
}

test "a rival that's sure to be dropped still holds a match back" {
  var watcher = watching([
    Template { shape: [1.0], limit: 0.0, priority: 2 },
    Template { shape: [1.0, 2.0, 3.0, 9.0], limit: 0.0, priority: 1 },
    Template { shape: [2.0, 3.0], limit: 0.0 },
  ])

  expect spans(watcher.feed_all([1.0, 2.0] + steady(1000, 3.0))) == [(0, 1)]
  expect spans(watcher.feed(9.0)) == [(1, 3)]
}

test "a bad sample costs a batch its good ones, until they're fed again" {
  var watcher = watching([Template { shape: [1.0, 2.0], limit: 0.0 }])
  expect watcher.feed_all([9.0]).is_empty()
  batch = [1.0, 0.0 / 0.0, 2.0]
  expect watcher.feed_all(batch) fails BadSample { position: 2 }
  expect spans(watcher.feed_all(batch.filter(sample => sample.is_finite()))) == [(1, 3)]
}

test "a quick copy can cost far more than a slow, noisy one" {
  bump = Template { shape: [1.0, 3.0, 5.0, 3.0, 1.0], limit: 1.0 }
  quick = [0.0, 1.0, 5.0, 1.0, 0.0]
  expect matches_in([bump], [1.0, 3.0, 3.0, 5.0, 5.5, 5.0, 3.0, 3.0, 1.0])
    == [match_of(0, 0, 9, distance: 0.25)]
  expect matches_in([bump], quick).is_empty()
  expect matches_in([Template { ..bump, limit: 8.0 }], quick) == [match_of(0, 1, 4, distance: 8.0)]
}

// On paper, 0..23 and 20..23 are equally close in both.
test "rounding can decide a tie, and so whether a match is long enough" {
  tenths = Template { shape: [0.2, 0.1, 2.0, 0.1], limit: 1.0 }
  expect matches_in([tenths], [0.3] + steady(20, 0.1) + [2.5, 0.1])
    == [match_of(0, 0, 23, distance: 0.26)]

  whole = Template { shape: [2.0, 1.0, 20.0, 1.0], limit: 100.0 }
  expect matches_in([whole], [3.0] + steady(20, 1.0) + [25.0, 1.0])
    == [match_of(0, 20, 23, distance: 26.0)]

  // Those two starts are noisy, so a `shortest` needs a smaller rise.
  low_tenths = Template { shape: [0.2, 0.1, 1.0, 0.1], limit: 1.0, shortest: 15 }
  low_whole = Template { shape: [2.0, 1.0, 10.0, 1.0], limit: 100.0, shortest: 15 }
  expect spans_in([low_tenths], [0.3] + steady(20, 0.1) + [1.5, 0.1]) == [(0, 23)]
  expect spans_in([low_whole], [3.0] + steady(20, 1.0) + [15.0, 1.0]).is_empty()
}
