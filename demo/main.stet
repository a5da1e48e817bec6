// Watches the power that a made-up washing machine draws. A wash has a spin in it, so the wash gets
// the higher priority, and only a spin that's run by itself is announced as one.

import random
import spotter { Match, Spotter, Template }

// These are in kilowatts.
const idle: List<F64> = [0.0]
const spin: List<F64> = [0.3, 0.6, 0.9, 1.2, 1.2, 0.6]
const heat_and_tumble: List<F64> = [2.0, 2.0, 2.0, 0.4, 0.1, 0.4, 0.1]
const wash = heat_and_tumble + spin + [0.1, 0.5]

// What a noisy meter reads when a cycle takes this many samples.
fn readings(cycle: [F64], count: Size, edit rng: random.Rng) -> List<F64> {
  List.filled_by(count, at => cycle[at * cycle.size / count] + (rng.float() - 0.5) * 0.1)
}

fn print_matches(matches: [Match], names: Map<Int, Str>) {
  for Match { template, start, end, distance, .. } in matches {
    name = names.get(template) else panic("every template has a name")
    Console.print("{name} at {start}..{end}, distance {distance.to_fixed(3)}")
  }
}

fn main() {
  var watcher = Spotter.new(), names = Map<Int, Str>()
  names[watcher.register(Template { shape: wash, limit: 0.3, priority: 1 })] = "wash"
  names[watcher.register(Template { shape: spin, limit: 0.15 })] = "spin"

  // A slow wash, a spin and a quick wash.
  day = [(idle, 20), (wash, 60), (idle, 20), (spin, 15), (idle, 20), (wash, 14), (idle, 5)]
  var rng = random.new(7)
  for (cycle, count) in day {
    for sample in readings(cycle, count, edit rng) { print_matches(watcher.feed(sample), names) }
  }

  print_matches(watcher.flush(), names)
}
