// Rule 13 in NOTES.md. These pile up many waiting matches, first in a few templates' backlogs and
// then in many removed templates. Each run stays far below the limit on a test's steps, unless some
// call takes time for every match or template. So don't give them a time limit, which would lift
// that one.

import random
import spotter { Match, Spotter, Template }
import ./helpers { exactly, five, match_of, patient_staller, staller, watching }

type Ending = flush | staller_fails | staller_matches | staller_is_removed

// Makes the call that frees whatever is waiting for the patient staller with this number.
fn end_stall(edit watcher: Spotter, rival: Int, ending: Ending) -> List<Match> {
  match ending {
    :flush => watcher.flush()
    :staller_fails => watcher.feed(1e5)
    :staller_matches => watcher.feed(1e6)
    :staller_is_removed => watcher.remove(rival)
  }
}

// The first rival stalls from the first sample on, so the other two templates' matches pile up.
test "a large backlog doesn't make each of a rival's matches slow" {
  turns = 100_000
  var spotter = watching([
    Template { shape: [-1e6, 5.0, 1e6], limit: 1e7, priority: 2 },
    Template { ..exactly([4.0], priority: each(1, 2)), backlog: turns },
    Template { ..exactly([6.0]), backlog: turns },
  ])

  found = spotter.feed_all(
    [-1e6] + List.filled_by(2 * turns, at => if at % 2 == 0 { 4.0 } else { 6.0 })
  ) + spotter.flush()
  expect found
    == List.filled_by(turns, turn => match_of(1, 2 * turn + 1, 2 * turn + 2))
      + List.filled_by(turns, turn => match_of(2, 2 * turn + 2, 2 * turn + 3))
}

const size = 200_000

// Each matches single samples at a few of the stream's levels, so some overlap and some don't.
fn random_templates(edit rng: random.Rng) -> List<Template> {
  List.filled_by(3, index => Template {
    shape: [F64(rng.below(4))],
    limit: F64(rng.below(2)),
    priority: index + rng.below(2),
    backlog: if rng.below(2) == 0 { size } else { size / (4 + rng.below(8)) },
  })
}

test "many waiting matches are sorted out quickly, wherever their rivals' fall" {
  seed = each(0..6)
  ending = Ending.all[seed % 3]
  var rng = random.new(u32(seed))
  templates = random_templates(edit rng)
  stream = List.filled_by(size, at => if at == 0 { -1e6 } else { F64(rng.below(4)) })
  with_staller = templates + [patient_staller(priority: 3)]
  var watcher = watching(with_staller)
  announced = watcher.feed_all(stream) + end_stall(edit watcher, templates.size, ending)
  expect announced.any(found => found.template == templates.size) == (ending is :staller_matches)

  // The highest priority that has been announced for each sample.
  var highest = List.filled(size + 1, -1)
  priorities = with_staller.map(template => template.priority)
  for found in announced {
    for at in found.start..found.end {
      expect highest[at] <= priorities[found.template]
      highest[at] = priorities[found.template]
    }
  }

  // A template is told of each sample that it matches, in order, unless a higher one was.
  for number, Template { shape, limit, priority, .. } in templates {
    own = announced.filter(found => found.template == number)
    var next = 0
    for at, sample in stream {
      is_match = (sample - shape[0]).powi(2) <= limit
      if own.get(next) is some(found) and found.start == at {
        expect is_match and (found.is_early or highest[at] == priority)
        next += 1
      } else {
        expect not is_match or highest[at] > priority
      }
    }

    expect next == own.size
  }
}

test "templates can be replaced for ever, and the old ones slow no call" {
  var spotter = watching([exactly([77.0], priority: 1)])
  for turn in 0..100_000 {
    number = spotter.register(five)
    expect spotter.feed(5.0) == [match_of(turn + 1, turn, turn + 1)]
    expect spotter.remove(number).is_empty()
  }
}

// In each round a template is registered, has a match that waits, and is removed.
fn after_rounds(count: Int) -> Spotter {
  var watcher = watching([staller])
  expect watcher.feed(0.0).is_empty()
  for _ in 0..count {
    number = watcher.register(five)
    expect watcher.feed(5.0).is_empty() and watcher.remove(number).is_empty()
  }

  watcher
}

test "removed templates wait through a million samples, and a flush announces them in order" {
  var watcher = after_rounds(100_000)
  for _ in 0..1_000_000 { expect watcher.feed(5.0).is_empty() }
  expect watcher.flush() == List.filled_by(100_000, at => match_of(at + 1, at + 1, at + 2))
}

test "many removed templates' matches are all dropped quickly if their rival matches" {
  var watcher = after_rounds(100_000)
  expect watcher.feed(9.0) == [match_of(0, 0, 100_002)]
  expect watcher.flush().is_empty()
}

const rounds = 60_000

type Priorities = same | rising | falling | scattered

fn priority_in(priorities: Priorities, round: Int, edit rng: random.Rng) -> Int {
  match priorities {
    :same => 0
    :rising => round
    :falling => rounds - round
    :scattered => rng.below(rounds)
  }
}

// Each round's 5 is a removed template's match, and its 4 is a beat. The beats are announced all
// along: at once from above the staller, and otherwise early, from the middle of the pile.
test "removed templates slow no call, whatever their priorities and whatever else is announced" {
  priorities = each(Priorities.all)
  beat_priority = each(-1, rounds / 2, 2 * rounds + 1)
  seed = Int(priorities) + beat_priority + 1
  ending = Ending.all[seed % 4]
  var rng = random.new(u32(seed)), watcher = Spotter.new()
  rival = watcher.register(patient_staller(priority: 2 * rounds))
  beat = watcher.register(Template {
    shape: [4.0],
    limit: 0.0,
    priority: beat_priority,
    backlog: rounds / 2,
  })

  var removed = List<(Int, Match)>(), beats = watcher.feed(-1e6)
  for round in 0..rounds {
    priority = priority_in(priorities, round, edit rng)
    number = watcher.register(Template { ..five, priority })
    removed.push((priority, match_of(number, watcher.position, watcher.position + 1)))
    expect watcher.feed(5.0).is_empty() and watcher.remove(number).is_empty()
    beats.append(watcher.feed(4.0))
  }

  for _ in 0..rounds { beats.append(watcher.feed(4.0)) }
  expect beats.all(one => one.template == beat)
  expect beats.size == if beat_priority > 2 * rounds { 2 * rounds } else { 2 * rounds - rounds / 2 }

  last = end_stall(edit watcher, rival, ending)
  expect last.filter(one => one.template != beat)
    == if ending is :staller_matches and beat_priority < 2 * rounds {
      [match_of(rival, 0, watcher.position, distance: 57.0 * F64(rounds))]
    } else {
      removed.sorted_by(((priority, _)) => -priority).map(((_, one)) => one)
    }

  expect watcher.flush().is_empty()
}

// Each match shares its last sample with the next, whose priority is higher. So only the newest
// waits for a template that's still there.
test "removed templates slow no call when each is waiting for the next" {
  var watcher = Spotter.new()
  for round in 0..=rounds {
    level = F64(2 * round)
    shape = [level, level + 1.0, level + 2.0]
    _ = watcher.register(Template { shape, limit: 0.0, priority: round })
    expect watcher.feed(level).is_empty() and watcher.feed(level + 1.0).is_empty()
    if round > 0 { expect watcher.remove(round - 1).is_empty() }
  }

  for _ in 0..rounds { expect watcher.feed(F64(2 * rounds + 1)).is_empty() }
  expect watcher.flush() == List
    .filled_by(rounds / 2, at => rounds - 1 - 2 * at)
    .map(at => match_of(at, 2 * at, 2 * at + 3))
}
