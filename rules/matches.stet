// What's true of each match that's announced, and of any two.

part of spotter

// Whether a call took these samples, and added just its result to the history.
spec fn Spotter.has_announced(self, matches: [Match], before: Spotter, samples: [F64]) -> Bool {
  identical(@history, before.history + matches)
    and identical(@templates, before.templates)
    and @registered_at == before.registered_at
    and @position == before.position + samples.size
    and identical(@stream, before.stream + samples)
}

// Whether a rule holds of each match that's been announced, and of each that a removed template has
// left waiting. Those that wait in a lane are covered by the claims on `Lane`.
spec fn Spotter.every_match(self, rule: fn(Match) -> Bool) -> Bool {
  (every found in @history { rule(found) }) and every leftover: Leftover {
    if @leftovers.has(leftover) { rule(leftover.found) }
  }
}

spec fn Spotter.has_sound_matches(self) -> Bool {
  @every_match(found => {
    is_sound(found, @templates, @position) and has_real_distance(found, @templates, @stream)
  })
}

// The match covers some samples that were fed, and is within its template's limit and lengths.
spec fn is_sound(found: Match, templates: [Template], position: Int) -> Bool {
  0 <= found.template < templates.size
    and 0 <= found.start < found.end <= position
    and found.distance <= templates[found.template].limit
    and found.end - found.start >= templates[found.template].shortest
    and fits(found.end - found.start, templates[found.template].longest)
}

spec fn has_real_distance(found: Match, templates: [Template], stream: [F64]) -> Bool {
  templates.get(found.template) is some(template)
    and is_real(found.stretch(), stream, template.shape)
}

// Each match that's been announced could follow those before it, and so could any that's to come.
spec fn Spotter.keeps_matches_apart(self) -> Bool {
  are_compatible(@history, @templates)
    and (every lane in @lanes {
      every found in @history { honors(lane, found, @templates) }
    })
    and every leftover: Leftover {
      if @leftovers.has(leftover) {
        every found in @history { may_follow(leftover.found, found, @templates) }
      }
    }
}

spec fn are_compatible(matches: [Match], templates: [Template]) -> Bool {
  every i in 0..matches.size {
    every j in 0..i { may_follow(matches[i], matches[j], templates) }
  }
}

// One template's matches come in order. Those of different priorities don't overlap, unless the
// lower one came first and was marked as early.
spec fn may_follow(later: Match, earlier: Match, templates: [Template]) -> Bool {
  if later.template == earlier.template { return earlier.end <= later.start }
  if not later.stretch().shares_a_sample_with(earlier.start, earlier.end) { return true }
  priority_of(later, templates) == priority_of(earlier, templates)
    or (priority_of(later, templates) > priority_of(earlier, templates) and earlier.is_early)
}

// Whatever the lane releases from now on may follow this match.
spec fn honors(lane: Lane, found: Match, templates: [Template]) -> Bool {
  priority = priority_of(found, templates)
  (if priority > lane.rank.priority { lane.avoids(found) })
    and if found.template == lane.rank.template
        or (priority < lane.rank.priority and not found.is_early) {
          found.end <= lane.undecided_from()
        }
}
