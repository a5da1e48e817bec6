// Piles up many removed templates whose matches are still waiting. Each of these runs stays far
// below the limit on a test's steps, unless some call takes time for every one of them. So don't
// give them a time limit, which would lift that one.

import random
import spotter { Match, Spotter, Template }
import ./helpers { five, match_of, patient_staller, staller, watching }

fn after_rounds(count: Int) -> Spotter {
  var watcher = watching([staller])
  expect watcher.feed(0.0).is_empty()
  for _ in 0..count {
    number = watcher.register(five)
    expect watcher.feed(5.0).is_empty() and watcher.remove(number).is_empty()
  }

  watcher
}

test "removed templates wait through a million samples, and a flush announces them in order" {
  var watcher = after_rounds(100_000)
  for _ in 0..1_000_000 { expect watcher.feed(5.0).is_empty() }
  expect watcher.flush() == List.filled_by(100_000, at => match_of(at + 1, at + 1, at + 2))
}

test "and they're all dropped if their rival matches" {
  var watcher = after_rounds(100_000)
  expect watcher.feed(9.0) == [match_of(0, 0, 100_002)]
  expect watcher.flush().is_empty()
}

const rounds = 60_000

type Priorities = same | rising | falling | scattered
type Ending = flush | staller_fails | staller_matches | staller_is_removed

fn priority_in(priorities: Priorities, round: Int, edit rng: random.Rng) -> Int {
  match priorities {
    :same => 0
    :rising => round
    :falling => rounds - round
    :scattered => rng.below(rounds)
  }
}

// Each round's 5 is a removed template's match, and its 4 is a beat. The beats are announced all
// along: at once from above the staller, and otherwise early, from the middle of the pile.
test "removed templates slow no call, whatever their priorities and whatever else is announced" {
  priorities = each(Priorities.all)
  beat_priority = each(-1, rounds / 2, 2 * rounds + 1)
  seed = Int(priorities) + beat_priority + 1
  ending = Ending.all[seed % 4]
  var rng = random.new(u32(seed)), watcher = Spotter.new()
  rival = watcher.register(patient_staller(priority: 2 * rounds))
  beat = watcher.register(Template {
    shape: [4.0],
    limit: 0.0,
    priority: beat_priority,
    backlog: rounds / 2,
  })

  var removed = List<(Int, Match)>(), beats = watcher.feed(-1e6)
  for round in 0..rounds {
    priority = priority_in(priorities, round, edit rng)
    number = watcher.register(Template { ..five, priority })
    removed.push((priority, match_of(number, watcher.position, watcher.position + 1)))
    expect watcher.feed(5.0).is_empty() and watcher.remove(number).is_empty()
    beats.append(watcher.feed(4.0))
  }

  for _ in 0..rounds { beats.append(watcher.feed(4.0)) }
  expect beats.all(one => one.template == beat)
  expect beats.size == if beat_priority > 2 * rounds { 2 * rounds } else { 2 * rounds - rounds / 2 }

  last = match ending {
    :flush => watcher.flush()
    :staller_fails => watcher.feed(1e5)
    :staller_matches => watcher.feed(1e6)
    :staller_is_removed => watcher.remove(rival)
  }

  expect last.filter(one => one.template != beat)
    == if ending is :staller_matches and beat_priority < 2 * rounds {
      [match_of(rival, 0, watcher.position, distance: 57.0 * F64(rounds))]
    } else {
      removed.sorted_by(((priority, _)) => -priority).map(((_, one)) => one)
    }

  expect watcher.flush().is_empty()
}

// Each match shares its last sample with the next, whose priority is higher. So only the newest
// waits for a template that's still there.
test "nor do they when each is waiting for the next" {
  var watcher = Spotter.new()
  for round in 0..=rounds {
    level = F64(2 * round)
    shape = [level, level + 1.0, level + 2.0]
    _ = watcher.register(Template { shape, limit: 0.0, priority: round })
    expect watcher.feed(level).is_empty() and watcher.feed(level + 1.0).is_empty()
    if round > 0 { expect watcher.remove(round - 1).is_empty() }
  }

  for _ in 0..rounds { expect watcher.feed(F64(2 * rounds + 1)).is_empty() }
  expect watcher.flush() == List
    .filled_by(rounds / 2, at => rounds - 1 - 2 * at)
    .map(at => match_of(at, 2 * at, 2 * at + 3))
}
