// Streams like a real sensor's, with noise. Most are 200 turns of a wave, each at its own speed.

import math { tau }
import random
import spotter { Match, Spotter, Template }
import ./helpers { steady, watching }

fn turn(size: Size) -> List<F64> {
  List.filled_by(size, at => (tau * F64(at) / F64(size)).sin())
}

// Returns the matches, and the position of the middle of each turn.
fn watch(shape: [F64], pause: Size) -> (List<Match>, List<Int>) {
  var rng = random.new(1), stream = List<F64>(), middles = List<Int>()
  for _ in 0..200 {
    size = 15 + rng.below(46)
    middles.push(stream.size + size / 2)
    for value in turn(size) + steady(pause, 0.0) { stream.push(value + (rng.float() - 0.5) * 0.2) }
  }

  var watcher = watching([Template { shape, limit: 1.0 }])
  (watcher.feed_all(stream) + watcher.flush(), middles)
}

fn finds_each_turn_once(shape: [F64], pause: Size) -> Bool {
  (found, middles) = watch(shape, pause)
  found.map(one => middles.filter(middle => one.start <= middle < one.end))
    == middles.map(middle => List.filled(1, middle))
}

test "turns with pauses between them are all found" {
  expect finds_each_turn_once(turn(30), pause: 10)
}

// README.md gives this advice. With their shared ends, neighboring turns overlap and compete.
test "back-to-back turns are all found once the template's ends are trimmed" {
  expect not finds_each_turn_once(turn(30) + [0.0], pause: 0)
  expect finds_each_turn_once(turn(30)[3..28], pause: 0)
}

// The distance of the closest match in a noisy recording of one turn, if there is one.
fn closest(size: Size, limit: F64, edit rng: random.Rng) -> F64? {
  var watcher = watching([Template { shape: turn(100), limit }])
  recording = turn(size).map(value => value + (rng.float() - 0.5) * 0.07)
  (watcher.feed_all(recording) + watcher.flush()).map(one => one.distance).min()
}

// README.md gives this advice.
test "a limit has to be chosen on the quickest cycles as well as the slowest" (seed: u32) {
  var rng = random.new(seed)
  quickest = closest(10, 100.0, edit rng) else panic("a generous limit finds it")
  slowest = closest(500, 100.0, edit rng) else panic("a generous limit finds it")
  expect closest(10, 1.5 * slowest, edit rng) is none
  for size in [10, 11 + rng.below(20), 31 + rng.below(469), 500] {
    expect closest(size, 1.5 * max(quickest, slowest), edit rng) is not none
  }
}

// A kettle is on for about 20 samples. A spike and a heater draw the same power.
test "with lengths, a kettle's template finds every kettle, and no spike or heater" {
  var rng = random.new(1), stream = List<F64>(), kettles = List<Int>()
  for index in 0..150 {
    on_for = [14 + rng.below(13), 1 + rng.below(3), 500][index % 3]
    if index % 3 == 0 { kettles.push(stream.size + 40 + on_for / 2) }
    for value in steady(40, 0.0) + steady(on_for, 2.0) + steady(40, 0.0) {
      stream.push(value + (rng.float() - 0.5) * 0.1)
    }
  }

  shape = steady(5, 0.0) + steady(20, 2.0) + steady(5, 0.0)
  var watcher = Spotter.new()
  unbounded = watcher.register(Template { shape, limit: 1.0 })
  bounded = watcher.register(Template { shape, limit: 1.0, shortest: 15, longest: 60 })
  found = watcher.feed_all(stream) + watcher.flush()
  expect found.count(one => one.template == unbounded) == 150
  expect found
      .filter(one => one.template == bounded)
      .map(one => kettles.filter(middle => one.start <= middle < one.end))
    == kettles.map(middle => List.filled(1, middle))
}
