// Compares the spotter with a model that sees the whole stream at once. The model runs each
// template alone, and then strikes out the matches that overlap a surviving one of higher priority.
// A stretch that's too short or too long is never among them, so in the model it silences nothing.

import random
import spotter { Match, Spotter, Template }

type Event = register(Template) | remove(Int) | sample(F64) | flush

// Samples take only four levels, so that matches are common and often overlap.
fn random_events(seed: u32, backlog: Size, has_lengths: Bool = false) -> List<Event> {
  var rng = random.new(seed), events = List<Event>()
  for index in 0..150 {
    if index < 3 or rng.below(50) == 0 {
      shape = List.filled_by(1 + rng.below(5), _ => F64(rng.below(4)))
      limit = F64(rng.below(5))
      var template = Template { shape, limit, priority: rng.below(4) - 1, backlog }
      if has_lengths {
        template.shortest = 1 + rng.below(3)
        if rng.below(3) > 0 { template.longest = template.shortest + rng.below(5) }
      }

      events.push(:register(template))
    } else if rng.below(60) == 0 {
      events.push(:flush)
    } else {
      level = F64(rng.below(4))
      for _ in 0..=rng.below(3) { events.push(:sample(level)) }
    }
  }

  events + [:flush]
}

// Removes most of the templates, each at some time after it's registered.
fn with_removals(events: [Event], seed: u32) -> List<Event> {
  var rng = random.new(seed), mixed = List<Event>(), present = List<Int>(), count = 0
  for event in events {
    mixed.push(event)
    if event is :register(_) {
      present.push(count)
      count += 1
    }

    if not present.is_empty() and rng.below(60) == 0 {
      mixed.push(:remove(present.remove(rng.below(present.size))))
    }
  }

  mixed
}

// What each call returns.
fn answers(events: [Event]) -> List<List<Match>> {
  var watcher = Spotter.new()
  events.map(event => match event {
    :register(template) => {
      _ = watcher.register(template)
      List<Match>()
    }
    :remove(number) => watcher.remove(number)
    :sample(value) => watcher.feed(value)
    :flush => watcher.flush()
  })
}

fn run(events: [Event]) -> List<Match> { answers(events).flat_map(matches => matches) }

fn templates_of(events: [Event]) -> List<Template> {
  events.filter_map(event => if event is :register(template) { template } else { none })
}

// For a template that's alone, a removal is a flush and the end of the stream.
fn run_alone(events: [Event], number: Int) -> List<Match> {
  var kept = List<Event>(), seen = 0
  for event in events {
    if event is :remove(removed) {
      if removed != number { continue }
      kept.push(:flush)
      break
    }

    if event is not :register(_) or seen == number { kept.push(event) }
    if event is :register(_) { seen += 1 }
  }

  run(kept).map(found => Match { ..found, template: number })
}

fn outranks(templates: [Template], winner: Match, loser: Match) -> Bool {
  templates[winner.template].priority > templates[loser.template].priority
    and max(winner.start, loser.start) < min(winner.end, loser.end)
}

fn in_stream_order(matches: [Match]) -> List<Match> {
  matches.sorted_by(found => (found.start, found.template))
}

test "with room to wait, a spotter announces just what the model does" (seed: u32) {
  var events = random_events(seed, backlog: 1000, has_lengths: each(false, true))
  if each(false, true) { events = with_removals(events, seed) }
  templates = templates_of(events)
  numbers = List.filled_by(templates.size, number => number)

  var survivors = List<Match>()
  for number in numbers.sorted_by(number => -templates[number].priority) {
    for found in run_alone(events, number) {
      if not survivors.any(other => outranks(templates, other, found)) { survivors.push(found) }
    }
  }

  expect in_stream_order(run(events)) == in_stream_order(survivors)
}

type Backlog = Int where 0 <= it <= 2

test "with little room, only an early match is ever outranked" (seed: u32, backlog: Backlog) {
  var events = random_events(seed, backlog, has_lengths: each(false, true))
  if each(false, true) { events = with_removals(events, seed) }
  templates = templates_of(events)
  announced = run(events)
  for index, found in announced {
    // A match that was already outranked isn't announced, even early.
    expect not announced[..index].any(other => outranks(templates, other, found))
    expect found.is_early or not announced.any(other => outranks(templates, other, found))
  }

  // Each template's matches are its own, in order, less some that were outranked.
  for number in 0..templates.size {
    own = announced
      .filter(found => found.template == number)
      .map(found => Match { ..found, is_early: false })
    alone = run_alone(events, number)
    expect own == alone.filter(found => own.has(found))
    for found in alone {
      expect own.has(found) or announced.any(other => outranks(templates, other, found))
    }
  }
}

test "the random runs have plenty of announced, dropped and early matches" {
  var settled = 0, announced = List<Match>()
  for seed in 0..20 {
    events = random_events(u32(seed), backlog: 1)
    for number in 0..templates_of(events).size { settled += run_alone(events, number).size }
    announced.append(run(events))
  }

  expect announced.size > 500 and settled - announced.size > 500
  expect announced.count(found => found.is_early) > 20
}

// Rules 10 and 17 in NOTES.md. Each removal is compared with a run that lacks just that one.
test "a removal ends its own matches, and changes none of the same or higher priority" (seed: u32) {
  events =
    with_removals(random_events(seed, backlog: each(1, 64), has_lengths: seed % 2 == 0), seed)
  templates = templates_of(events)
  actual = answers(events)
  for at, event in events {
    :remove(number) = event else continue
    position = events[..at].count(earlier => earlier is :sample(_))
    expect actual.all(matches => matches.all(found => {
      found.template != number or found.end <= position
    }))

    var unremoved = answers(events[..at] + events[at + 1..])
    unremoved.insert(at, [])
    expect of_peers_and_above(actual, number, templates)
      == of_peers_and_above(unremoved, number, templates)
  }
}

fn of_peers_and_above(
  calls: [List<Match>],
  number: Int,
  templates: [Template],
) -> List<List<Match>> {
  calls.map(matches => matches.filter(found => {
    found.template != number and templates[found.template].priority >= templates[number].priority
  }))
}

test "plenty of removed templates have matches that come with the removal, and after it" {
  var at_once = 0, later = 0
  for seed in 0..300 {
    events = with_removals(random_events(u32(seed), backlog: 64), u32(seed))
    calls = answers(events)
    for at, event in events {
      :remove(number) = event else continue
      at_once += calls[at].count(found => found.template == number)
      later += calls[at + 1..].sum(matches => matches.count(found => found.template == number))
    }
  }

  expect at_once > 20 and later > 20
}
