// How a shape that has lengths should be cut, and which shapes are refused for a noisy end.

import random
import spotter { Match, Spotter, Template }

// Feeds the samples singly, and then flushes.
fn finish(take watcher: Spotter, stream: [F64]) -> List<Match> {
  stream.flat_map(sample => watcher.feed(sample)) + watcher.flush()
}

fn found(template: Int, start: Int, end: Int, distance: F64 = 0.0) -> Match {
  Match { template, start, end, distance }
}

fn steady(count: Size, level: F64) -> List<F64> { List.filled(count, level) }

const kettle = Template {
  shape: [0.0, 2.0, 0.0],
  limit: 1.0,
  priority: 1,
  shortest: 15,
  longest: 80,
}

const two = Template { shape: [2.0], limit: 0.0 }
const blip_and_spike = [0.02] + steady(20, 0.0) + [2.0, 0.0]

test "noise at a shape's start can't pad a spike, since the shape is refused" {
  var watcher = Spotter.new()
  expect watcher.register(Template { ..kettle, shape: [0.02, 0.0, 2.0, 0.0] }) fails _
  expect watcher.register(two) == 0
  expect finish(watcher, blip_and_spike) == [found(0, 21, 22)]
}

// What a meter reads while something draws 2 kW, with idle samples before and after.
fn recording(before: Size, on_for: Size, after: Size, edit rng: random.Rng) -> List<F64> {
  levels = steady(before, 0.0) + steady(on_for, 2.0) + steady(after, 0.0)
  levels.map(level => level + (rng.float() - 0.5) * 0.07)
}

type Idle = Int where 1 <= it <= 8

test "however a kettle is cut from a noisy recording, it's refused or it matches no spike" (
  seed: u32,
  before: Idle,
  after: Idle,
) {
  var rng = random.new(seed), watcher = Spotter.new()
  _ = watcher.register(Template {
    ..kettle,
    shape: recording(before, 14, after, edit rng),
  }) catch _ {
    expect before > 1 or after > 1
    return
  }

  for _ in 0..20 {
    expect watcher.feed_all(recording(40, 1 + rng.below(3), 40, edit rng)).is_empty()
  }

  expect watcher.flush().is_empty()
}
