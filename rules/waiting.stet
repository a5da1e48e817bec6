// When a settled match waits, and when it's early.

part of spotter

// Every spotter is like this between calls, by the claims on `new` and on the type.
spec fn Spotter.is_at_rest(self) -> Bool { @is_prompt() and @is_within_backlogs() }

spec fn Spotter.is_within_backlogs(self) -> Bool {
  (every lane in @lanes { lane.waiting.count() <= lane.backlog })
    and every number, template in @templates { @leftovers.count(number) <= template.backlog }
}

// Every match that's free to be announced has been.
spec fn Spotter.is_prompt(self) -> Bool {
  (every lane in @lanes {
    @waits_with_cause(lane) and lane.cleared_to == lane.undecided_from()
  })
    and every leftover: Leftover {
      if @leftovers.has(leftover) { @is_contested(leftover.found.end, leftover.priority) }
    }
}

spec fn Spotter.waits_with_cause(self, lane: Lane) -> Bool {
  if lane.waiting.first() is some(oldest) { @is_contested(oldest.end, lane.rank.priority) }
}

// A leftover that `first_due` passes over had a reason to wait at its rivals' last turns.
spec fn Spotter.has_checked_rightly(self) -> Bool {
  every leftover: Leftover {
    if @leftovers.has(leftover) and leftover.found.end <= @leftovers.checked_to {
      is_held_by_leftover(leftover.found.end, leftover.priority, @leftovers)
        or any rival in @lanes {
          rival.rank.priority > leftover.priority and rival.cleared_to < leftover.found.end
        }
    }
  }
}

// Whether a template of higher priority holds something that starts before this position.
spec fn Spotter.is_contested(self, end: Int, priority: Int) -> Bool {
  (any rival in @lanes {
    rival.rank.priority > priority and rival.undecided_from() < end
  }) or is_held_by_leftover(end, priority, @leftovers)
}

spec fn is_held_by_leftover(end: Int, priority: Int, leftovers: Leftovers) -> Bool {
  any rival: Leftover {
    leftovers.has(rival) and rival.priority > priority and rival.found.start < end
  }
}

// A match is early just if it's still contested, and then only because its backlog is full.
spec fn Spotter.has_marked_rightly(self, found: Match) -> Bool {
  found.is_early == @is_contested(found.end, priority_of(found, @templates))
    and if found.is_early { @has_full_backlog(found.template) }
}

spec fn Spotter.has_full_backlog(self, number: Int) -> Bool {
  if was_removed(number, @removed_at) {
    @templates.get(number) is some(template) and @leftovers.count(number) == template.backlog
  } else {
    any lane in @lanes {
      lane.rank.template == number and lane.waiting.count() == lane.backlog
    }
  }
}
