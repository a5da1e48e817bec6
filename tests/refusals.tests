// What each call refuses, what it then says, and that nothing changes.

import spotter { BadNumber, BadSample, BadTemplate, Spotter, Template }
import ./helpers { exactly, feed_singly, match_of, nan, peak, watching }

test "a refusal says what was wrong" {
  expect "{BadTemplate.empty_shape}" == "a template's shape needs at least one point"
  expect "{BadTemplate.point_not_finite(3)}"
    == "point 3 of the template's shape isn't a finite number"
  expect "{BadTemplate.bad_limit}" == "a template's limit has to be a number that's at least 0"
  expect "{BadTemplate.bad_shortest}" == "a template's shortest has to be at least 1"
  expect "{BadTemplate.bad_longest}" == "a template's longest has to be at least its shortest"
  expect "{BadTemplate.noisy_start}"
    == "the shape's start is a noisy run of points, so keep one point of that run"
  expect "{BadTemplate.noisy_end}"
    == "the shape's end is a noisy run of points, so keep one point of that run"
  expect "{BadSample { position: 7 }}" == "the sample at position 7 isn't a finite number"
  expect "{BadNumber.never_given_out(-1)}" == "template number -1 was never given out"
  expect "{BadNumber.already_removed(0)}" == "template number 0 was already removed"
}

test "a bad template is refused, and uses up no number" {
  var spotter = Spotter.new()
  expect spotter.register(exactly([])) fails :empty_shape
  expect spotter.register(exactly([1.0, each(nan, F64.infinity())])) fails :point_not_finite(1)
  expect spotter.register(Template { shape: [1.0], limit: each(nan, -0.5) }) fails :bad_limit
  expect spotter.register(exactly([1.0])) == 0
}

test "a bad sample is refused, and doesn't disturb a match in progress" {
  var spotter = watching([exactly([1.0, 2.0])])
  expect spotter.feed(1.0).is_empty()
  expect spotter.feed(each(nan, F64.infinity(), -F64.infinity())) fails BadSample { position: 1 }
  expect spotter.feed(2.0) == [match_of(0, 0, 2)]
}

test "a batch with a bad sample is refused whole" {
  var spotter = watching([exactly([1.0, 2.0])])
  expect spotter.feed_all([1.0]).is_empty()
  expect spotter.feed_all([2.0, 1.0, nan, nan]) fails BadSample { position: 3 }
  expect spotter.feed_all([2.0]) == [match_of(0, 0, 2)]
}

test "a number that was never given out or is already removed is refused, and changes nothing" {
  var watcher = watching([peak])
  expect feed_singly(edit watcher, [0.0, 5.0]).is_empty()
  expect watcher.remove(-1) fails :never_given_out(-1)
  expect watcher.remove(1) fails :never_given_out(1)
  expect watcher.remove(each(Int.min_value(), Int.max_value())) fails :never_given_out(_)
  expect watcher.feed(0.0) == [match_of(0, 0, 3)]
  expect watcher.remove(0).is_empty()
  expect watcher.remove(0) fails :already_removed(0)
  expect watcher.flush().is_empty()
}

test "a bad length is refused by name, and uses up no number" {
  var watcher = Spotter.new()
  expect watcher.register(Template {
    ..peak,
    shortest: each(0, Int.min_value()),
  }) fails :bad_shortest

  expect watcher.register(Template { ..peak, shortest: 0, longest: -1 }) fails :bad_shortest
  expect watcher.register(Template { ..peak, longest: each(0, Int.min_value()) }) fails :bad_longest
  expect watcher.register(Template { ..peak, shortest: 4, longest: 3 }) fails :bad_longest
  expect watcher.register(Template { ..peak, shortest: 1, longest: 1 }) == 0
}

fn refusal(shape: [F64], shortest: Int = 2) -> BadTemplate? {
  var watcher = Spotter.new()
  _ = watcher.register(Template { shape, limit: 1.0, shortest }) catch problem { return problem }
  none
}

test "a noisy end is refused by name, the start first, and only with a shortest above 1" {
  shortest = each(1, 2)
  start: BadTemplate? = if shortest == 1 { none } else { :noisy_start }
  end: BadTemplate? = if shortest == 1 { none } else { :noisy_end }
  expect refusal([1.0, 0.0, 10.0, 0.0], shortest) == start
  expect refusal([1.0, 0.0, 10.0, 0.0, 1.0], shortest) == start
  expect refusal([0.0, 10.0, 0.0, 0.0, 1.0], shortest) == end
  expect refusal([1.0, 0.0, 9.0, 0.0], shortest) is none
  expect refusal([0.0, 0.0, 0.0, 2.0, 0.0, 0.0], shortest) is none
  expect refusal([0.0, 0.02], shortest) is none
  expect refusal([2.0, 2.0, 2.0], shortest) is none
}

test "every other refusal comes before that of a noisy end" {
  var watcher = Spotter.new()
  noisy = Template { shape: [1.0, 0.0, 10.0, 0.0], limit: 1.0, shortest: 3 }
  expect watcher.register(Template { ..noisy, longest: 2 }) fails :bad_longest
  expect watcher.register(Template { ..noisy, limit: -1.0 }) fails :bad_limit
  expect refusal([1.0, 0.0, F64.infinity()]) == :point_not_finite(2)
}

// Rule 18 in NOTES.md, in whole numbers.
fn is_noisy_from_the_start(points: [Int]) -> Bool {
  for size in 2..points.size {
    sorted = points[..size].sorted()
    spread = sorted[size - 1] - sorted[0]
    if spread > 0 and 10 * spread <= (points[size] - points[size - 1]).abs() { return true }
  }

  false
}

// Scaling by a power of two is exact. These units reach the least F64, and steps that overflow.
test "every small shape is refused as noisy just when the rule says so, at any scale" {
  levels = [-15, -14, -12, -6, -5, 6, 15]
  unit = each(1.0, -1.0, 5e-324, 2.0.powi(1020))
  size = each(1..=5)
  for code in 0..levels.size.pow(size) {
    points = List.filled_by(size, at => levels[code / levels.size.pow(at) % levels.size])
    expected: BadTemplate? = if is_noisy_from_the_start(points) {
      :noisy_start
    } else if is_noisy_from_the_start(points.reversed()) {
      :noisy_end
    } else {
      none
    }

    expect refusal(points.map(point => F64(point) * unit)) == expected
  }
}

test "rounding can decide a run that's at just a tenth, and 0 is equal to -0" {
  expect refusal([0.1, 0.0, 1.0]) == :noisy_start and refusal([0.07, 0.0, 0.7]) is none
  expect refusal([0.0, -0.0, 2.0]) is none
}

test "a noisy run may be of any length" {
  idle = List.filled_by(500_000, at => F64(at % 2))
  expect refusal(idle + [11.0]) == :noisy_start and refusal([10.0] + idle) == :noisy_end
  expect refusal(idle + [10.0]) is none
}
