// Rules 14 and 15 in NOTES.md, checked from the outside, with no model of how a spotter works.

import random
import spotter { Match, Spotter, Template }
import ./helpers { match_of, staller }

// This takes 1 off each `longest`, which is the stricter reading.
fn deadline(template: Template, templates: [Template]) -> Int? {
  var higher = 0
  for other in templates {
    if other.priority > template.priority { higher += (try other.longest) - 1 }
  }

  max((try template.longest) - 1, 2 * higher)
}

// Generous limits and long pauses keep alignments alive, and so keep matches waiting.
fn random_template(edit rng: random.Rng) -> Template {
  shortest = 1 + rng.below(2)
  Template {
    shape: List.filled_by(1 + rng.below(4), _ => F64(rng.below(5))),
    limit: F64(rng.below(12)),
    priority: rng.below(4),
    backlog: if rng.below(4) == 0 { 1 } else { 64 },
    shortest,
    longest: if rng.below(10) == 0 { none } else { shortest + rng.below(6) },
  }
}

// Returns how many samples each match had to spare, if it had a deadline of more than none.
fn run_against_the_clock(seed: u32, has_removals: Bool = false) -> List<Int> {
  var rng = random.new(seed), watcher = Spotter.new()
  var templates = List<Template>(), spare = List<Int>(), level = 0.0
  var present = List<Int>(), removed_at = Map<Int, Int>()
  at_first = 1 + rng.below(4)
  for index in 0..=400 {
    if index < at_first or rng.below(if has_removals { 10 } else { 200 }) == 0 {
      template = random_template(edit rng)
      present.push(watcher.register(template))
      templates.push(template)
    }

    if rng.below(if index / 50 % 2 == 0 { 1 } else { 8 }) == 0 { level = F64(rng.below(5)) }
    announced = if index == 400 or rng.below(100) == 0 {
      watcher.flush()
    } else if has_removals and rng.below(40) < present.size {
      number = present.remove(rng.below(present.size))
      removed_at[number] = watcher.position
      watcher.remove(number)
    } else {
      watcher.feed(level)
    }

    for Match { template: number, start, end, .. } in announced {
      template = templates[number]
      expect template.shortest <= end - start
      if template.longest is some(longest) { expect end - start <= longest }

      // A template that was removed before the match ended doesn't count.
      var counted = List<Template>()
      for other in 0..templates.size {
        if not (removed_at.get(other) is some(at) and at < end) { counted.push(templates[other]) }
      }

      if deadline(template, counted) is some(wait) {
        expect watcher.position <= end + wait
        if wait > 0 { spare.push(end + wait - watcher.position) }
      }
    }
  }

  spare
}

test "every match is within its lengths, and is announced by its deadline" (seed: u32) {
  _ = run_against_the_clock(seed)
}

test "every match keeps its lengths and its deadline when templates come and go" (seed: u32) {
  _ = run_against_the_clock(seed, has_removals: true)
}

test "plenty of the random runs' matches come right at their deadlines" {
  spare =
    List.filled_by(40, seed => run_against_the_clock(u32(seed))).flat_map(some_more => some_more)
  expect spare.count(samples => samples == 0) > 50
}

// The rival's alignment from the first sample becomes the candidate 0..4, at its longest. One from
// that candidate's last sample then holds it, until that's given up too. Only then is 0..1 dropped.
test "a match can be undecided for nearly twice its rival's longest" {
  var watcher = Spotter.new()
  high =
    watcher.register(Template { shape: [1.0, 9.0, 20.0, 2.0], limit: 1.0, priority: 1, longest: 4 })
  _ = watcher.register(Template { shape: [1.0], limit: 0.0, longest: 1 })
  expect watcher.feed_all([1.0, 9.0, 20.0, 1.0, 9.0, 9.0]).is_empty()
  expect watcher.feed(9.0) == [match_of(high, 0, 4, distance: 1.0)]
}

test "removing a rival with no longest brings the deadline back, for the matches that end later" {
  var watcher = Spotter.new()
  high = watcher.register(staller)
  low = watcher.register(Template { shape: [1.0], limit: 16.0, longest: 1 })
  expect watcher.feed_all([0.0, 5.0, 5.0]).is_empty()
  expect watcher.remove(high).map(found => found.end) == [1, 2, 3]
  expect watcher.feed(0.0) == [match_of(low, 3, 4, distance: 1.0)]
}
