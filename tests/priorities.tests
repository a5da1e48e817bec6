// Examples of templates that compete. competition.tests and model.tests try many more at random.

import spotter { Match, Template }
import ./helpers { exactly, five, match_of, staller, steady, watching }

const pulse = [1.0, 2.0]
const cycle = [0.0, 1.0, 2.0, 1.0, 2.0, 3.0]

test "a match of higher priority silences those inside it, though they settle first" {
  var spotter = watching([exactly(pulse), exactly(cycle, priority: 1)])
  expect spotter.feed_all(cycle) == [match_of(1, 0, 6)]
  expect spotter.feed_all(pulse) == [match_of(0, 6, 8)]
}

test "a match of higher priority silences one around it" {
  var spotter = watching([exactly(pulse, priority: 1), exactly(cycle)])
  expect spotter.feed_all(cycle) == [match_of(0, 1, 3), match_of(0, 3, 5)]
  expect spotter.flush().is_empty()
}

test "templates of equal priority don't compete" {
  var spotter = watching([exactly(pulse), exactly(cycle)])
  expect spotter.feed_all(cycle) == [match_of(0, 1, 3), match_of(0, 3, 5), match_of(1, 0, 6)]
}

test "one sample's matches of equal priority come in the order of registration" {
  var spotter = watching([exactly([2.0]), exactly([9.0], priority: 1), exactly(pulse)])
  expect spotter.feed_all(pulse) == [match_of(0, 1, 2), match_of(2, 0, 2)]
}

test "waiting matches are announced as soon as their rival falls through" {
  var spotter = watching([exactly(pulse, Int.min_value()), exactly(cycle, Int.max_value())])
  expect spotter.feed_all(cycle[..5]).is_empty()
  found = if each(true, false) { spotter.feed(9.0) } else { spotter.flush() }
  expect found == [match_of(0, 1, 3), match_of(0, 3, 5)]
}

test "a match that was dropped silences nothing" {
  var spotter = watching([exactly([1.0, 2.0], 1), exactly([2.0, 3.0], 2), exactly([3.0, 4.0], 3)])
  expect spotter.feed_all([1.0, 2.0, 3.0, 4.0]) == [match_of(2, 2, 4), match_of(0, 0, 2)]
}

test "a rival that stalls for a long time costs no memory, and no match is lost" {
  var spotter = watching([staller, five])
  expect spotter.feed(0.0).is_empty()
  early = spotter.feed_all(steady(1000, 5.0))
  expect early == List.filled_by(1000 - 64, i => match_of(1, i + 1, i + 2, is_early: true))
  expect spotter.feed(9.0) == [match_of(0, 0, 1002)]
  expect spotter.flush().is_empty()
}

test "at any rank, a match waits only for a rival that's partway through its own samples" {
  // The first rival stalls from the 0 on, and the bystanders never match.
  var spotter = watching([Template { ..staller, priority: 100 }])
  for priority in 1..=each(0, 3, 40) { _ = spotter.register(exactly([77.0], priority)) }

  // This is only settled by the 0, which is just past its end.
  low = spotter.register(Template { shape: [3.0, 2.0], limit: 1.0, backlog: each(0, 64) })
  expect spotter.feed(3.0).is_empty()
  expect spotter.feed(0.0) == [Match { template: low, start: 0, end: 1, distance: 1.0 }]
}
