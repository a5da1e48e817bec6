// The templates, streams and ways of running a spotter that several test files use.

import spotter { Match, Spotter, Template }

pub const nan = 0.0 / 0.0

pub fn exactly(shape: [F64], priority: Int = 0) -> Template {
  Template { shape, limit: 0.0, priority }
}

pub const four = exactly([4.0])
pub const five = exactly([5.0])
pub const peak = exactly([0.0, 5.0, 0.0])

// This rival starts at a 0, and stalls for as long as the stream then stays at 5. A 9 completes it.
pub const staller = exactly([0.0, 5.0, 9.0], priority: 1)

// This one starts at -1e6, and stalls through any small samples. 1e6 completes it, and 1e5 ends it.
pub fn patient_staller(priority: Int) -> Template {
  Template { shape: [-1e6, 0.0, 1e6], limit: 1e9, priority }
}

// The shape has a blip before its idle level, so an alignment that starts at a 1 can sit through a
// pause at no cost.
pub const blip_and_spike = Template { shape: [1.0, 0.0, 50.0, 0.0], limit: 20.0 }

pub fn steady(count: Size, level: F64) -> List<F64> { List.filled(count, level) }

pub fn floats(levels: [Int]) -> List<F64> { levels.map(level => F64(level)) }

pub fn match_of(
  template: Int,
  start: Int,
  end: Int,
  distance: F64 = 0.0,
  is_early: Bool = false,
) -> Match {
  Match { template, start, end, distance, is_early }
}

// The templates' numbers count from 0, in this order.
pub fn watching(templates: [Template]) -> Spotter {
  var watcher = Spotter.new()
  for template in templates { _ = watcher.register(template) }
  watcher
}

pub fn feed_singly(edit watcher: Spotter, samples: [F64]) -> List<Match> {
  samples.flat_map(sample => watcher.feed(sample))
}

// Every match in a stream that's fed singly, and then flushed.
pub fn matches_in(templates: [Template], stream: [F64]) -> List<Match> {
  timeline(templates, stream).map(one => one.found)
}

// A match, and how many samples had been fed when it came, or none if it took the final flush.
pub data Told { found: Match, after: Int? }

// The same matches as `matches_in`, each with when it came.
pub fn timeline(templates: [Template], stream: [F64]) -> List<Told> {
  var watcher = watching(templates), all = List<Told>()
  for at, sample in stream {
    for found in watcher.feed(sample) { all.push(Told { found, after: at + 1 }) }
  }

  all + watcher.flush().map(found => Told { found, after: none })
}

pub fn told(start: Int, end: Int, after: Int?, distance: F64 = 0.0, template: Int = 0) -> Told {
  Told { found: match_of(template, start, end, distance), after }
}
