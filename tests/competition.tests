// Compares the spotter with a model that sees the whole stream at once. The model runs each
// template alone, and then strikes out the matches that overlap a surviving one of higher priority.
// A stretch that's too short or too long is never among them, so in the model it silences nothing.

import random
import spotter { Match, Spotter, Template }

type Event = register(Template) | sample(F64) | flush

// Samples take only four levels, so that matches are common and often overlap.
fn random_events(seed: u32, backlog: Size, has_lengths: Bool = false) -> List<Event> {
  var rng = random.new(seed), events = List<Event>()
  for index in 0..150 {
    if index < 3 or rng.below(50) == 0 {
      shape = List.filled_by(1 + rng.below(5), _ => F64(rng.below(4)))
      limit = F64(rng.below(5))
      var template = Template { shape, limit, priority: rng.below(4) - 1, backlog }
      if has_lengths {
        template.shortest = 1 + rng.below(3)
        if rng.below(3) > 0 { template.longest = template.shortest + rng.below(5) }
      }

      events.push(:register(template))
    } else if rng.below(60) == 0 {
      events.push(:flush)
    } else {
      level = F64(rng.below(4))
      for _ in 0..=rng.below(3) { events.push(:sample(level)) }
    }
  }

  events + [:flush]
}

fn run(events: [Event]) -> List<Match> {
  var watcher = Spotter.new(), announced = List<Match>()
  for event in events {
    match event {
      :register(template) => _ = watcher.register(template)
      :sample(value) => announced.append(watcher.feed(value))
      :flush => announced.append(watcher.flush())
    }
  }

  announced
}

fn templates_of(events: [Event]) -> List<Template> {
  events.filter_map(event => if event is :register(template) { template } else { none })
}

fn run_alone(events: [Event], number: Int) -> List<Match> {
  var kept = List<Event>(), seen = 0
  for event in events {
    if event is not :register(_) or seen == number { kept.push(event) }
    if event is :register(_) { seen += 1 }
  }

  run(kept).map(found => Match { ..found, template: number })
}

fn outranks(templates: [Template], winner: Match, loser: Match) -> Bool {
  templates[winner.template].priority > templates[loser.template].priority
    and max(winner.start, loser.start) < min(winner.end, loser.end)
}

fn in_stream_order(matches: [Match]) -> List<Match> {
  matches.sorted_by(found => (found.start, found.template))
}

test "with room to wait, it announces just what the model does" (seed: u32) {
  events = random_events(seed, backlog: 1000, has_lengths: each(false, true))
  templates = templates_of(events)
  numbers = List.filled_by(templates.size, number => number)

  var survivors = List<Match>()
  for number in numbers.sorted_by(number => -templates[number].priority) {
    for found in run_alone(events, number) {
      if not survivors.any(other => outranks(templates, other, found)) { survivors.push(found) }
    }
  }

  expect in_stream_order(run(events)) == in_stream_order(survivors)
}

type Backlog = Int where 0 <= it <= 2

test "with little room, only an early match is ever outranked" (seed: u32, backlog: Backlog) {
  events = random_events(seed, backlog, has_lengths: each(false, true))
  templates = templates_of(events)
  announced = run(events)
  for index, found in announced {
    // A match that was already outranked isn't announced, even early.
    expect not announced[..index].any(other => outranks(templates, other, found))
    expect found.is_early or not announced.any(other => outranks(templates, other, found))
  }

  // Each template's matches are its own, in order, less some that were outranked.
  for number in 0..templates.size {
    own = announced
      .filter(found => found.template == number)
      .map(found => Match { ..found, is_early: false })
    alone = run_alone(events, number)
    expect own == alone.filter(found => own.has(found))
    for found in alone {
      expect own.has(found) or announced.any(other => outranks(templates, other, found))
    }
  }
}

test "the random runs have plenty of announced, dropped and early matches" {
  var settled = 0, announced = List<Match>()
  for seed in 0..20 {
    events = random_events(u32(seed), backlog: 1)
    for number in 0..templates_of(events).size { settled += run_alone(events, number).size }
    announced.append(run(events))
  }

  expect announced.size > 500 and settled - announced.size > 500
  expect announced.count(found => found.is_early) > 20
}
