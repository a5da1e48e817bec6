// Piles up many removed templates whose matches are still waiting. Each of these runs stays far
// below the limit on a test's steps, unless some call takes time for every one of them. So don't
// give them a time limit, which would lift that one.

import spotter { Match, Spotter, Template }

fn found(template: Int, start: Int, end: Int) -> Match {
  Match { template, start, end, distance: 0.0 }
}

const five = Template { shape: [5.0], limit: 0.0 }

fn after_rounds(rounds: Int) -> Spotter {
  var watcher = Spotter.new()
  _ = watcher.register(Template { shape: [0.0, 5.0, 9.0], limit: 0.0, priority: 1 })
  expect watcher.feed(0.0).is_empty()
  for _ in 0..rounds {
    number = watcher.register(five)
    expect watcher.feed(5.0).is_empty() and watcher.remove(number).is_empty()
  }

  watcher
}

test "removed templates wait through a million samples, and a flush announces them in order" {
  var watcher = after_rounds(100_000)
  for _ in 0..1_000_000 { expect watcher.feed(5.0).is_empty() }
  expect watcher.flush() == List.filled_by(100_000, at => found(at + 1, at + 1, at + 2))
}

test "and they're all dropped if their rival matches" {
  var watcher = after_rounds(100_000)
  expect watcher.feed(9.0) == [found(0, 0, 100_002)]
  expect watcher.flush().is_empty()
}
