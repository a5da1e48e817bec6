// The lemmas behind the claims on the spotter's public calls. All but the first are for the
// deadline.

part of spotter

// With no alignment left, a waiting match could only wait for a higher one, and so on for ever.
proof fn flushed_is_uncontested(spotter: Spotter, priority: Int) {
  require spotter.is_prompt(), Int.min_value() <= priority <= Int.max_value()
  require every lane in spotter.lanes { lane.matcher.undecided_from() == spotter.position }
  decreases Int.max_value() - priority

  claim not spotter.is_contested(spotter.position, priority)

  if priority < Int.max_value() { flushed_is_uncontested(spotter, priority + 1) }
}

// A candidate is only held by one of its template's alignments, and a settled match only waits for
// a higher template, which is never far behind.
proof fn prompt_is_never_overdue(spotter: Spotter) {
  claim if spotter.is_prompt() { spotter.has_nothing_overdue() }

  if not spotter.is_prompt() { return }
  prove every end in 0..=spotter.position {
    every priority: Int { keeps_up(spotter, end, priority) }
  } by {
    rivals_keep_up(spotter, end, Int.min_value())
  }
}

// Each template can lag those above it by one match, and the alignment that holds that match. One
// that was removed before this end adds no lag, since all that it holds ended sooner still.
proof fn rivals_keep_up(spotter: Spotter, end: Int, lowest: Int) {
  require spotter.is_prompt(), 0 <= end <= spotter.position
  require Int.min_value() <= lowest <= Int.max_value()
  decreases Int.max_value() - lowest

  claim every priority: Int {
    if priority >= lowest { keeps_up(spotter, end, priority) }
  }

  if lowest == Int.max_value() { return }
  rivals_keep_up(spotter, end, lowest + 1)
  templates = spotter.templates
  removed_at = spotter.removed_at
  if not are_bounded_above(lowest, end, templates, removed_at) { return }
  most = 2 * sum_above(lowest, end, templates, removed_at)
  prove every rival in spotter.lanes {
    if rival.rank.priority > lowest {
      spotter.position - max(rival.undecided_from(), end - 1) <= most
    }
  } by {
    sum_grows(lowest, rival.rank.template, end, templates, removed_at)
    prove if rival.waiting.first() is some(oldest) {
      spotter.is_contested(max(oldest.end, end), rival.rank.priority)
    }
  }

  prove every rival: Leftover {
    if spotter.leftovers.has(rival) and rival.priority > lowest {
      spotter.position - max(rival.found.start, end - 1) <= most
    }
  } by {
    sum_grows(lowest, rival.found.template, end, templates, removed_at)
    prove spotter.is_contested(max(rival.found.end, end), rival.priority)
  }
}

// The rivals above this priority contest nothing for long, of what ends here or later.
spec fn keeps_up(spotter: Spotter, end: Int, priority: Int) -> Bool {
  if are_bounded_above(priority, end, spotter.templates, spotter.removed_at) {
    every later in end..=spotter.position {
      if spotter.is_contested(later, priority) {
        spotter.position - later
          < 2 * sum_above(priority, end, spotter.templates, spotter.removed_at)
      }
    }
  }
}

// The templates above a priority include a rival, and all those above that rival.
proof fn sum_grows(priority: Int, rival: Int, end: Int, templates: [Template], removed_at: [Int?]) {
  require have_positive_longest(templates)
  require 0 <= rival < templates.size, templates[rival].priority > priority

  spec gap = sum_above(priority, end, templates, removed_at)
    - sum_above(templates[rival].priority, end, templates, removed_at)

  claim gap >= 0
  claim if ends_in_time(rival, end, removed_at) and templates[rival].longest is some(longest) {
    gap >= longest - 1
  }

  last = templates.size - 1
  if rival < last {
    sum_grows(priority, rival, end, templates[..last], removed_at)
  }
}

// A deadline only depends on which templates had been removed before the match's end.
proof fn deadline_stays(
  number: Int,
  end: Int,
  templates: [Template],
  before: [Int?],
  after: [Int?],
) {
  require every other in 0..templates.size {
    ends_in_time(other, end, before) == ends_in_time(other, end, after)
  }

  claim deadline(number, end, templates, before) == deadline(number, end, templates, after)
}
