// How a shape that has lengths should be cut, and which shapes are refused for a noisy end.

import random
import spotter { BadTemplate, Match, Spotter, Template }
import ./helpers { feed_singly, match_of, matches_in, steady }

const kettle = Template {
  shape: [0.0, 2.0, 0.0],
  limit: 1.0,
  priority: 1,
  shortest: 15,
  longest: 80,
}

const two = Template { shape: [2.0], limit: 0.0 }

// A little noise, a long rest and a spike of one sample.
const idle_then_spike = [0.02] + steady(20, 0.0) + [2.0, 0.0]

test "noise at a shape's start can't pad a spike, since the shape is refused" {
  var watcher = Spotter.new()
  expect watcher.register(Template { ..kettle, shape: [0.02, 0.0, 2.0, 0.0] }) fails :noisy_start
  expect watcher.register(two) == 0
  expect feed_singly(edit watcher, idle_then_spike) + watcher.flush() == [match_of(0, 21, 22)]
}

test "with one idle point at its start, that shape leaves the spike alone and finds a kettle" {
  expect matches_in([kettle, two], idle_then_spike) == [match_of(1, 21, 22)]
  expect matches_in([kettle], [0.02] + steady(60, 0.0) + steady(30, 2.0) + [0.0])
    == [match_of(0, 60, 92)]
}

// README.md gives this limit.
test "a shape with a gentle rise is accepted, and can still pad a spike" {
  gentle = Template { ..kettle, shape: [0.02, 0.0, 0.1, 0.5, 2.0, 0.0] }
  expect matches_in([gentle], idle_then_spike).map(one => (one.start, one.end)) == [(0, 23)]
}

fn refusal(shape: [F64], shortest: Int = 2) -> BadTemplate? {
  var watcher = Spotter.new()
  _ = watcher.register(Template { shape, limit: 1.0, shortest }) catch problem { return problem }
  none
}

test "a noisy end is refused by name, the start first, and only with a shortest above 1" {
  shortest = each(1, 2)
  start: BadTemplate? = if shortest == 1 { none } else { :noisy_start }
  end: BadTemplate? = if shortest == 1 { none } else { :noisy_end }
  expect refusal([1.0, 0.0, 10.0, 0.0], shortest) == start
  expect refusal([1.0, 0.0, 10.0, 0.0, 1.0], shortest) == start
  expect refusal([0.0, 10.0, 0.0, 0.0, 1.0], shortest) == end
  expect refusal([1.0, 0.0, 9.0, 0.0], shortest) is none
  expect refusal([0.0, 0.0, 0.0, 2.0, 0.0, 0.0], shortest) is none
  expect refusal([0.0, 0.02], shortest) is none
  expect refusal([2.0, 2.0, 2.0], shortest) is none
}

test "the refusal says what to do" {
  expect "{BadTemplate.noisy_start}"
    == "the shape's start is a noisy run of points, so keep one point of that run"
  expect "{BadTemplate.noisy_end}"
    == "the shape's end is a noisy run of points, so keep one point of that run"
}

test "every other refusal comes first" {
  var watcher = Spotter.new()
  noisy = Template { shape: [1.0, 0.0, 10.0, 0.0], limit: 1.0, shortest: 3 }
  expect watcher.register(Template { ..noisy, longest: 2 }) fails :bad_longest
  expect watcher.register(Template { ..noisy, limit: -1.0 }) fails :bad_limit
  expect refusal([1.0, 0.0, F64.infinity()]) == :point_not_finite(2)
}

// Rule 18 in NOTES.md, in whole numbers.
fn is_noisy_from_the_start(points: [Int]) -> Bool {
  for size in 2..points.size {
    sorted = points[..size].sorted()
    spread = sorted[size - 1] - sorted[0]
    if spread > 0 and 10 * spread <= (points[size] - points[size - 1]).abs() { return true }
  }

  false
}

// Scaling by a power of two is exact. These units reach the least F64, and steps that overflow.
test "every small shape is refused just when the rule says so, at any scale" {
  levels = [-15, -14, -12, -6, -5, 6, 15]
  unit = each(1.0, -1.0, 5e-324, 2.0.powi(1020))
  size = each(1..=5)
  for code in 0..levels.size.pow(size) {
    points = List.filled_by(size, at => levels[code / levels.size.pow(at) % levels.size])
    expected: BadTemplate? = if is_noisy_from_the_start(points) {
      :noisy_start
    } else if is_noisy_from_the_start(points.reversed()) {
      :noisy_end
    } else {
      none
    }

    expect refusal(points.map(point => F64(point) * unit)) == expected
  }
}

test "rounding can decide a run that's at just a tenth, and 0 is equal to -0" {
  expect refusal([0.1, 0.0, 1.0]) == :noisy_start and refusal([0.07, 0.0, 0.7]) is none
  expect refusal([0.0, -0.0, 2.0]) is none
}

test "a run may be of any length" {
  idle = List.filled_by(500_000, at => F64(at % 2))
  expect refusal(idle + [11.0]) == :noisy_start and refusal([10.0] + idle) == :noisy_end
  expect refusal(idle + [10.0]) is none
}

// What a meter reads while something draws 2 kW, with idle samples before and after.
fn recording(before: Size, on_for: Size, after: Size, edit rng: random.Rng) -> List<F64> {
  levels = steady(before, 0.0) + steady(on_for, 2.0) + steady(after, 0.0)
  levels.map(level => level + (rng.float() - 0.5) * 0.07)
}

type Idle = Int where 1 <= it <= 8

test "however a kettle is cut from a noisy recording, it's refused or it matches no spike" (
  seed: u32,
  before: Idle,
  after: Idle,
) {
  var rng = random.new(seed), watcher = Spotter.new()
  _ = watcher.register(Template {
    ..kettle,
    shape: recording(before, 14, after, edit rng),
  }) catch _ {
    expect before > 1 or after > 1
    return
  }

  for _ in 0..20 {
    expect watcher.feed_all(recording(40, 1 + rng.below(3), 40, edit rng)).is_empty()
  }

  expect watcher.flush().is_empty()
}

const heater = Template { shape: [0.0, 2.0, 0.0], limit: 1.0, shortest: 200 }

test "one idle point at each end keeps a kettle out of a heater run, and trimming them doesn't" {
  shape = [0.0, 1.5, 2.1, 2.0, 1.5, 0.0]
  whole = Template { ..kettle, shape, limit: 0.3, longest: 60 }
  stream = [0.0, 1.5] + steady(20, 2.1) + steady(480, 2.0) + [1.5, 0.0]
  [only] = matches_in([whole, heater], stream) else panic("there should be just one match")
  expect only == match_of(1, 0, 504, only.distance) and (only.distance - 0.7).abs() < 1e-12
  expect matches_in([Template { ..whole, shape: shape[1..5] }, heater], stream)
    == [match_of(0, 1, 23, 0.25)]
}

// A recording in which the power may take a sample to rise, and one to fall.
fn cycle(idle: Size, on_for: Size, has_ramps: Bool, edit rng: random.Rng) -> List<F64> {
  var readings = recording(idle, on_for, idle, edit rng)
  if has_ramps and on_for > 3 {
    readings[idle] -= 0.5
    readings[idle + on_for - 1] -= 0.5
  }

  readings
}

// README.md's rule for cutting a shape that has lengths.
test "cut to one idle point at each end, noisy shapes tell kettles, spikes and heaters apart" (
  seed: u32,
  has_ramps: Bool,
) {
  var rng = random.new(seed), watcher = Spotter.new()
  _ = watcher.register(Template { ..kettle, shape: cycle(1, 22, has_ramps, edit rng), longest: 60 })
  _ = watcher.register(Template { ..heater, shape: cycle(1, 22, has_ramps, edit rng) })
  for _ in 0..4 {
    for (on_for, template) in [(14 + rng.below(30), 0), (1 + rng.below(3), -1), (500, 1)] {
      start = watcher.position + 39
      announced = watcher.feed_all(cycle(40, on_for, has_ramps, edit rng))
      expect announced.map(one => (one.template, one.start, one.end))
        == if template < 0 { [] } else { [(template, start, start + on_for + 2)] }
    }
  }

  expect watcher.flush().is_empty()
}
