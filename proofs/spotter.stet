// The lemmas behind the spotter's claims. All but the first are for the deadline.

part of spotter

proof fn record_accounts_for_all(lane: Lane, history: [Match], templates: [Template]) {
  require serves(lane, templates), lane.loses_nothing(), is_on_record(lane, history, templates)

  claim every stretch in lane.matcher.settled {
    has_stretch(lane.waiting.items(), stretch) or is_decided(stretch, lane, history, templates)
  }
}

// A candidate is only held by one of its template's alignments, and a settled match only waits for
// a higher template, which is never far behind.
proof fn prompt_is_never_overdue(spotter: Spotter) {
  claim if spotter.is_prompt() { spotter.has_nothing_overdue() }

  if not spotter.is_prompt() { return }
  prove every end in 0..=spotter.position {
    every lane in spotter.lanes { keeps_up(lane, end, spotter.templates, spotter.removed_at) }
  } by {
    lanes_keep_up(spotter, end, spotter.lanes.size)
  }
}

// Each template can lag those above it by one match, and the alignment that holds that match. One
// that was removed before this end adds no lag, since all that it holds ended sooner still.
proof fn lanes_keep_up(spotter: Spotter, end: Int, count: Int) {
  require spotter.is_prompt(), 0 <= count <= spotter.lanes.size
  decreases count

  claim every i in 0..count {
    keeps_up(spotter.lanes[i], end, spotter.templates, spotter.removed_at)
  }

  if count == 0 { return }
  lanes_keep_up(spotter, end, count - 1)
  lane = spotter.lanes[count - 1]
  templates = spotter.templates
  removed_at = spotter.removed_at
  if not are_bounded_above(lane.priority, end, templates, removed_at) { return }
  prove every i, rival in spotter.lanes {
    if rival.priority > lane.priority {
      lag(rival, end) <= 2 * sum_above(lane.priority, end, templates, removed_at)
    }
  } by {
    prove i < count - 1 and keeps_up(rival, end, templates, removed_at)
    sum_grows(lane.priority, rival.template, end, templates, removed_at)
  }

  prove if lane.waiting.first() is some(oldest) {
    ends_in_time(lane.template, oldest.end, removed_at)
  }
}

spec fn keeps_up(lane: Lane, end: Int, templates: [Template], removed_at: [Int?]) -> Bool {
  if not are_bounded_above(lane.priority, end, templates, removed_at) { return true }
  higher = sum_above(lane.priority, end, templates, removed_at)
  (if not ends_in_time(lane.template, end, removed_at) { lag(lane, end) <= 2 * higher })
    and if lane.matcher.longest is some(longest) {
      lag(lane, end) <= 2 * (higher + longest - 1)
        and if lane.earliest_end() <= end {
          lane.matcher.position < end + max(longest - 1, 2 * higher)
        }
    }
}

// How far back the lane is undecided, as far as it can matter to a match with this end.
spec fn lag(lane: Lane, end: Int) -> Int {
  lane.matcher.position - max(lane.undecided_from(), end - 1)
}

// The templates above a priority include a rival, and all those above that rival.
proof fn sum_grows(priority: Int, rival: Int, end: Int, templates: [Template], removed_at: [Int?]) {
  require have_positive_longest(templates)
  require 0 <= rival < templates.size, templates[rival].priority > priority

  spec gap = sum_above(priority, end, templates, removed_at)
    - sum_above(templates[rival].priority, end, templates, removed_at)

  claim gap >= 0
  claim if ends_in_time(rival, end, removed_at) and templates[rival].longest is some(longest) {
    gap >= longest - 1
  }

  last = templates.size - 1
  if rival < last {
    sum_grows(priority, rival, end, templates[..last], removed_at)
  }
}

// A deadline only depends on which templates had been removed before the match's end.
proof fn deadline_stays(
  number: Int,
  end: Int,
  templates: [Template],
  before: [Int?],
  after: [Int?],
) {
  require every other in 0..templates.size {
    ends_in_time(other, end, before) == ends_in_time(other, end, after)
  }

  claim deadline(number, end, templates, before) == deadline(number, end, templates, after)
}
