// How a shape that has lengths should be cut, and what goes wrong if it isn't.

import random
import spotter { Match, Spotter, Template }
import ./helpers { feed_singly, match_of, matches_in, steady }

const kettle = Template {
  shape: [0.0, 2.0, 0.0],
  limit: 1.0,
  priority: 1,
  shortest: 15,
  longest: 80,
}

const two = Template { shape: [2.0], limit: 0.0 }

// A little noise, a long rest and a spike of one sample.
const idle_then_spike = [0.02] + steady(20, 0.0) + [2.0, 0.0]

test "a shape with a noisy start is refused, and the spike that it would pad goes to another" {
  var watcher = Spotter.new()
  expect watcher.register(Template { ..kettle, shape: [0.02, 0.0, 2.0, 0.0] }) fails :noisy_start
  expect watcher.register(two) == 0
  expect feed_singly(edit watcher, idle_then_spike) + watcher.flush() == [match_of(0, 21, 22)]
}

test "a kettle with one idle point at its start leaves a spike alone, and finds a kettle" {
  expect matches_in([kettle, two], idle_then_spike) == [match_of(1, 21, 22)]
  expect matches_in([kettle], [0.02] + steady(60, 0.0) + steady(30, 2.0) + [0.0])
    == [match_of(0, 60, 92)]
}

// README.md gives this limit.
test "a shape with a gentle rise is accepted, and can still pad a spike" {
  gentle = Template { ..kettle, shape: [0.02, 0.0, 0.1, 0.5, 2.0, 0.0] }
  expect matches_in([gentle], idle_then_spike).map(one => (one.start, one.end)) == [(0, 23)]
}

// What a meter reads while something draws 2 kW, with idle samples before and after.
fn recording(before: Size, on_for: Size, after: Size, edit rng: random.Rng) -> List<F64> {
  levels = steady(before, 0.0) + steady(on_for, 2.0) + steady(after, 0.0)
  levels.map(level => level + (rng.float() - 0.5) * 0.07)
}

type Idle = Int where 1 <= it <= 8

test "however a kettle is cut from a noisy recording, it's refused or it matches no spike" (
  seed: u32,
  before: Idle,
  after: Idle,
) {
  var rng = random.new(seed), watcher = Spotter.new()
  _ = watcher.register(Template {
    ..kettle,
    shape: recording(before, 14, after, edit rng),
  }) catch _ {
    expect before > 1 or after > 1
    return
  }

  for _ in 0..20 {
    expect watcher.feed_all(recording(40, 1 + rng.below(3), 40, edit rng)).is_empty()
  }

  expect watcher.flush().is_empty()
}

const heater = Template { shape: [0.0, 2.0, 0.0], limit: 1.0, shortest: 200 }

test "one idle point at each end keeps a kettle out of a heater run, and trimming them doesn't" {
  shape = [0.0, 1.5, 2.1, 2.0, 1.5, 0.0]
  whole = Template { ..kettle, shape, limit: 0.3, longest: 60 }
  stream = [0.0, 1.5] + steady(20, 2.1) + steady(480, 2.0) + [1.5, 0.0]
  [only] = matches_in([whole, heater], stream) else panic("there should be just one match")
  expect only == match_of(1, 0, 504, only.distance) and (only.distance - 0.7).abs() < 1e-12
  expect matches_in([Template { ..whole, shape: shape[1..5] }, heater], stream)
    == [match_of(0, 1, 23, 0.25)]
}

// A recording in which the power may take a sample to rise, and one to fall.
fn cycle(idle: Size, on_for: Size, has_ramps: Bool, edit rng: random.Rng) -> List<F64> {
  var readings = recording(idle, on_for, idle, edit rng)
  if has_ramps and on_for > 3 {
    readings[idle] -= 0.5
    readings[idle + on_for - 1] -= 0.5
  }

  readings
}

// README.md's rule for cutting a shape that has lengths.
test "cut to one idle point at each end, noisy shapes tell kettles, spikes and heaters apart" (
  seed: u32,
  has_ramps: Bool,
) {
  var rng = random.new(seed), watcher = Spotter.new()
  _ = watcher.register(Template { ..kettle, shape: cycle(1, 22, has_ramps, edit rng), longest: 60 })
  _ = watcher.register(Template { ..heater, shape: cycle(1, 22, has_ramps, edit rng) })
  for _ in 0..4 {
    for (on_for, template) in [(14 + rng.below(30), 0), (1 + rng.below(3), -1), (500, 1)] {
      start = watcher.position + 39
      announced = watcher.feed_all(cycle(40, on_for, has_ramps, edit rng))
      expect announced.map(one => (one.template, one.start, one.end))
        == if template < 0 { [] } else { [(template, start, start + on_for + 2)] }
    }
  }

  expect watcher.flush().is_empty()
}
