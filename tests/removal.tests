// Examples of removing a template. Each gives every announcement, and the call that makes it.

import spotter { Match, Spotter, Template }
import ./helpers { exactly, five, four, match_of, peak, staller, watching }

fn expect_silence(edit watcher: Spotter, samples: [F64]) {
  for sample in samples { expect watcher.feed(sample).is_empty() }
}

const climb = Template { ..staller, priority: 0 }

// A loose peak holds these samples as its candidate, at distance 4.
const loose_peak = Template { ..peak, limit: 5.0 }
const rough_cycle = [0.0, 4.0, 4.0, 4.0, 1.0]

test "a removed template looks at no more samples, and the position doesn't move" {
  var watcher = watching([peak])
  expect_silence(edit watcher, [0.0, 5.0])
  expect watcher.feed(0.0) == [match_of(0, 0, 3)]
  expect_silence(edit watcher, [0.0, 5.0])
  expect watcher.remove(0).is_empty() and watcher.position == 5
  expect_silence(edit watcher, [0.0, 0.0, 5.0, 0.0])
  expect watcher.flush().is_empty() and watcher.position == 9
}

test "a removed template's candidate is settled, and is announced unless it's too short" {
  shortest = each(1, 6)
  var watcher = watching([Template { ..loose_peak, shortest }])
  expect_silence(edit watcher, rough_cycle)
  expect watcher.remove(0) == if shortest == 1 { [match_of(0, 0, 5, distance: 4.0)] } else { [] }
  expect_silence(edit watcher, [5.0, 0.0])
  expect watcher.flush().is_empty()
}

test "after a removal, the other templates keep their alignments and their numbers" {
  var watcher = watching([peak, climb])
  expect_silence(edit watcher, [0.0, 5.0])
  expect watcher.remove(0).is_empty()
  expect watcher.feed(9.0) == [match_of(1, 0, 3)]
  expect watcher.flush().is_empty()
}

test "after a removal, the other templates keep their candidates" {
  var watcher = watching([climb, Template { ..loose_peak, priority: each(-1, 0, 1) }])
  expect_silence(edit watcher, rough_cycle)
  expect watcher.remove(0).is_empty()
  expect watcher.flush() == [match_of(1, 0, 5, distance: 4.0)]
}

test "a removal releases the matches that the template's alignments held back" {
  var watcher = watching([staller, five])
  expect_silence(edit watcher, [0.0, 5.0, 5.0])
  expect watcher.remove(0) == [match_of(1, 1, 2), match_of(1, 2, 3)]
  expect watcher.feed(5.0) == [match_of(1, 3, 4)]
  expect_silence(edit watcher, [9.0])
  expect watcher.flush().is_empty()
}

test "a removed template's last match silences the lower ones that it overlaps" {
  var watcher = watching([Template { ..loose_peak, priority: 1 }, four])
  expect_silence(edit watcher, rough_cycle)
  expect watcher.remove(0) == [match_of(0, 0, 5, distance: 4.0)]
  expect watcher.feed(4.0) == [match_of(1, 5, 6)]
  expect watcher.flush().is_empty()
}

test "a removed shape can be registered again, as a new template with a new number" {
  var watcher = watching([peak, five])
  expect watcher.remove(1).is_empty()
  expect_silence(edit watcher, [0.0])
  expect watcher.remove(0).is_empty()
  expect watcher.register(peak) == 2
  expect_silence(edit watcher, [5.0, 0.0, 5.0])
  expect watcher.feed(0.0) == [match_of(2, 2, 5)]
  expect watcher.flush().is_empty()
}

// Template 0 is partway through the whole rough cycle, which template 1 holds as its candidate.
fn behind_a_rival(backlog: Size = 64) -> Spotter {
  var watcher = watching([
    Template { shape: [0.0, 4.0, 1.0, 9.0], limit: 0.0, priority: 2 },
    Template { ..loose_peak, priority: 1, backlog },
    four,
  ])

  expect_silence(edit watcher, rough_cycle)
  watcher
}

test "a removed template's last match waits for a higher one, and holds lower ones back meanwhile" {
  var watcher = behind_a_rival()
  expect watcher.remove(1).is_empty()
  expect watcher.remove(1) fails :already_removed(1)
  expect_silence(edit watcher, [1.0, 1.0])
  released = match each(0..3) {
    0 => watcher.feed(99.0)
    1 => watcher.flush()
    else => watcher.remove(0)
  }

  expect released == [match_of(1, 0, 5, distance: 4.0)]
  expect watcher.feed(4.0) == [match_of(2, watcher.position - 1, watcher.position)]
  expect watcher.flush().is_empty()
}

test "a removed template's waiting match is dropped if its rival matches" {
  var watcher = behind_a_rival()
  expect watcher.remove(1).is_empty()
  expect watcher.feed(9.0) == [match_of(0, 0, 6)]
  expect watcher.flush().is_empty()
}

test "with no room to wait, a removed template's last match is early" {
  var watcher = behind_a_rival(backlog: 0)
  expect watcher.remove(1) == [match_of(1, 0, 5, distance: 4.0, is_early: true)]
  expect watcher.feed(9.0) == [match_of(0, 0, 6)]
  expect watcher.flush().is_empty()
}

test "a removed template whose matches are still waiting finds no more" {
  var watcher = watching([staller, five])
  expect_silence(edit watcher, [0.0, 5.0, 5.0])
  expect watcher.remove(1).is_empty()
  expect_silence(edit watcher, [5.0, 5.0])
  expect watcher.flush() == [match_of(1, 1, 2), match_of(1, 2, 3)]
}

test "what a removed template announced still silences a lower match that ends later" {
  var watcher = watching([Template { ..five, priority: 1 }, peak])
  expect_silence(edit watcher, [0.0])
  expect watcher.feed(5.0) == [match_of(0, 1, 2)]
  expect watcher.remove(0).is_empty()
  expect_silence(edit watcher, [0.0, 0.0, 5.0])
  expect watcher.feed(0.0) == [match_of(1, 3, 6)]
}

test "matches of equal priority come in the order of registration, whichever were removed" {
  var watcher = watching([staller, five, five, five])
  expect_silence(edit watcher, [0.0, 5.0])
  expect watcher.remove(3).is_empty() and watcher.remove(1).is_empty()
  expect watcher.feed(7.0) == [match_of(1, 1, 2), match_of(2, 1, 2), match_of(3, 1, 2)]
  expect watcher.flush().is_empty()
}

test "a higher match that falls between two of a removed template's leaves both waiting" {
  var watcher = watching([
    Template { ..staller, limit: 2.0, priority: 2 },
    Template { ..four, priority: 1, backlog: 1 },
    five,
  ])

  expect_silence(edit watcher, [0.0, 5.0, 4.0, 5.0])
  expect watcher.remove(2).is_empty()
  expect watcher.feed(4.0) == [match_of(1, 2, 3, is_early: true)]
  expect watcher.flush() == [match_of(1, 4, 5), match_of(2, 1, 2), match_of(2, 3, 4)]
}

test "a removed template's match waits for a higher removed one, and comes just if that's dropped" {
  var watcher = watching([
    exactly([3.0, 4.0, 9.0], priority: 2),
    exactly([1.0, 2.0, 3.0], priority: 1),
    exactly([1.0]),
  ])

  expect_silence(edit watcher, [1.0, 2.0, 3.0])
  expect watcher.remove(2).is_empty() and watcher.remove(1).is_empty()
  expect_silence(edit watcher, [4.0])
  if each(true, false) {
    expect watcher.feed(0.0) == [match_of(1, 0, 3)]
  } else {
    expect watcher.feed(9.0) == [match_of(0, 2, 5), match_of(2, 0, 1)]
  }

  expect watcher.flush().is_empty()
}
