// Times a spotter on a long stream: bench SCENE SAMPLES. Run the built program, which is optimized.

import random
import spotter { Spotter, Template }

type Scene = quiet | busy | stalled | alone | piled

const pile = 100_000

fn wave(size: Size, turns: F64) -> List<F64> {
  List.filled_by(size, at => (F64(at) / F64(size) * turns * 6.28).cos() + 2.0)
}

fn templates(scene: Scene) -> List<Template> {
  match scene {
    // Ten templates of 100 points, whose alignments die at once or else fill every column.
    :quiet | :busy => List.filled_by(10, index => Template {
      shape: wave(100, F64(index + 1)),
      limit: if scene is :quiet { 1.0 } else { F64.infinity() },
      priority: index,
    })
    // The first never finishes, while the second matches every sample.
    :stalled => [
      Template { shape: [0.0, 5.0, 9.0], limit: 0.0, priority: 1 },
      Template { shape: [5.0], limit: 0.0 },
    ]
    // Just that first one. For a pile, each of the first samples has a template that's then
    // removed.
    :alone | :piled => [Template { shape: [0.0, 5.0, 9.0], limit: 0.0, priority: 1 }]
  }
}

fn sample(scene: Scene, position: Int, edit rng: random.Rng) -> F64 {
  match scene {
    :quiet => rng.float()
    :busy => (F64(position) / 20.0).cos() + 1.5 + rng.float()
    :stalled | :alone | :piled => if position == 0 { 0.0 } else { 5.0 }
  }
}

fn main() -> u8 {
  if Env.args() is [name, size]
      and Scene.from_name(name.utf8_lossy()) is some(scene)
      and size.to_int() is some(count) {
    run(scene, count)
    return 0
  }

  Log.line("usage: bench quiet|busy|stalled|alone|piled SAMPLES")
  2
}

fn run(scene: Scene, count: Int) {
  var watcher = Spotter.new(), rng = random.new(1), matches = 0
  for template in templates(scene) { _ = watcher.register(template) }

  start = Clock.monotonic()
  for position in 0..count {
    is_round = scene is :piled and 0 < position <= pile
    if is_round { _ = watcher.register(Template { shape: [5.0], limit: 0.0 }) }
    matches += watcher.feed(sample(scene, position, edit rng)).size
    if is_round { matches += watcher.remove(position).size }
  }

  matches += watcher.flush().size
  Console.print("{matches} matches in {Clock.monotonic() - start}")
}
