// The lemmas behind the deadline.

part of spotter

// A candidate is only held by one of its template's alignments, and a settled match only waits for
// a higher template, which is never far behind.
proof fn prompt_is_never_overdue(spotter: Spotter) {
  claim if spotter.is_prompt() { spotter.has_nothing_overdue() }

  if spotter.is_prompt() { lanes_keep_up(spotter, spotter.lanes.size) }
}

// Each template can lag those above it by one match, and the alignment that holds that match.
proof fn lanes_keep_up(spotter: Spotter, count: Int) {
  require spotter.is_prompt(), 0 <= count <= spotter.lanes.size
  decreases count

  claim every i in 0..count { keeps_up(spotter.lanes[i], spotter.templates) }

  if count == 0 { return }
  lanes_keep_up(spotter, count - 1)
  lane = spotter.lanes[count - 1]
  templates = spotter.templates
  if not are_bounded_above(lane.priority, templates) { return }
  prove every i, rival in spotter.lanes {
    if rival.priority > lane.priority {
      spotter.position - rival.undecided_from() <= 2 * sum_above(lane.priority, templates)
    }
  } by {
    prove i < count - 1 and keeps_up(rival, templates)
    sum_grows(lane.priority, rival.template, templates)
  }
}

spec fn keeps_up(lane: Lane, templates: [Template]) -> Bool {
  position = lane.matcher.position
  higher = sum_above(lane.priority, templates)
  if are_bounded_above(lane.priority, templates) and lane.matcher.longest is some(longest) {
    position < lane.earliest_end() + max(longest - 1, 2 * higher)
      and position - lane.undecided_from() <= 2 * (higher + longest - 1)
  }
}

// The templates above a priority include a rival, and all those above that rival.
proof fn sum_grows(priority: Int, rival: Int, templates: [Template]) {
  require every template in templates {
    if template.longest is some(longest) { longest >= 1 }
  }

  require 0 <= rival < templates.size, templates[rival].priority > priority

  claim if templates[rival].longest is some(longest) {
    sum_above(priority, templates) >= sum_above(templates[rival].priority, templates) + longest - 1
  }
}
