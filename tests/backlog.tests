// Piles up many waiting matches behind a rival that has stalled. Each of these runs stays far below
// the limit on a test's steps, unless some call takes time for every match that's waiting. So don't
// give them a time limit, which would lift that one.

import random
import spotter { Match, Spotter, Template }
import ./helpers { patient_staller, watching }

const size = 200_000

type Ending = flush | staller_fails | staller_matches

// Each matches single samples at a few of the stream's levels, so some overlap and some don't.
fn random_templates(edit rng: random.Rng) -> List<Template> {
  List.filled_by(3, index => Template {
    shape: [F64(rng.below(4))],
    limit: F64(rng.below(2)),
    priority: index + rng.below(2),
    backlog: if rng.below(2) == 0 { size } else { size / (4 + rng.below(8)) },
  })
}

fn run_to_ending(templates: [Template], stream: [F64], ending: Ending) -> List<Match> {
  var watcher = watching(templates)
  watcher.feed_all(stream) + match ending {
    :flush => watcher.flush()
    :staller_fails => watcher.feed(1e5)
    :staller_matches => watcher.feed(1e6)
  }
}

test "many waiting matches are sorted out quickly, wherever their rivals' fall" {
  seed = each(0..6)
  ending = Ending.all[seed % 3]
  var rng = random.new(u32(seed))
  templates = random_templates(edit rng)
  stream = List.filled_by(size, at => if at == 0 { -1e6 } else { F64(rng.below(4)) })
  with_staller = templates + [patient_staller(priority: 3)]
  announced = run_to_ending(with_staller, stream, ending)
  expect announced.any(found => found.template == templates.size) == (ending is :staller_matches)

  // The highest priority that has been announced for each sample.
  var highest = List.filled(size + 1, -1)
  priorities = with_staller.map(template => template.priority)
  for found in announced {
    for at in found.start..found.end {
      expect highest[at] <= priorities[found.template]
      highest[at] = priorities[found.template]
    }
  }

  // A template is told of each sample that it matches, in order, unless a higher one was.
  for number, Template { shape, limit, priority, .. } in templates {
    own = announced.filter(found => found.template == number)
    var next = 0
    for at, sample in stream {
      is_match = (sample - shape[0]).powi(2) <= limit
      if own.get(next) is some(found) and found.start == at {
        expect is_match and (found.is_early or highest[at] == priority)
        next += 1
      } else {
        expect not is_match or highest[at] > priority
      }
    }

    expect next == own.size
  }
}
