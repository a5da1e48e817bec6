// The terms and lemmas for `resolve`, which gives each template its turn to announce.

part of spotter

import ../rank

spec fn Spotter.has_nothing_due(self, lane: Lane) -> Bool {
  @waits_with_cause(lane) and lane.waiting.count() <= lane.backlog
}

// A match of this priority is contested just if it ends after this position.
spec fn Spotter.is_contested_from(self, from: Int, priority: Int) -> Bool {
  0 <= from <= @position and every end: Int {
    if end <= @position { @is_contested(end, priority) == (from < end) }
  }
}

spec fn Spotter.is_prompt_above(self, priority: Int) -> Bool {
  every leftover: Leftover {
    if @leftovers.has(leftover) and leftover.priority > priority {
      @is_contested(leftover.found.end, leftover.priority)
    }
  }
}

// What's true between any two turns.
spec fn Spotter.is_partway_through(self, round: Round) -> Bool {
  @has_reached(round)
    and @follows(round.began, round.announced)
    and @are_rightly_announced(round.announced, round, round.next_lane)
    and @keeps_calm(round.began, round.announced)
}

// The round can go on to this priority without passing over anything.
spec fn Spotter.can_take_turn(self, priority: Int, round: Round) -> Bool {
  priority <= round.priority
    and @is_prompt_above(priority)
    and if @lanes.get(round.next_lane) is some(lane) { lane.rank.priority <= priority }
}

// The round's positions are right, and nothing is left to do above its priority.
spec fn Spotter.has_reached(self, round: Round) -> Bool {
  @has_given_turns(round.next_lane, round.priority, round.undecided_from)
    and @is_contested_from(round.contested_from, round.priority)
    and @is_prompt_above(round.priority)
}

// The lanes before index are done, and the earliest that any of them is undecided is from.
spec fn Spotter.has_given_turns(self, index: Int, priority: Int, from: Int) -> Bool {
  0 <= index <= @lanes.size
    and 0 <= from <= @position
    and (every i in index..@lanes.size { @lanes[i].rank.priority <= priority })
    and (every i in 0..index {
      @lanes[i].rank.priority >= priority
        and @has_nothing_due(@lanes[i])
        and from <= @lanes[i].cleared_to == @lanes[i].undecided_from()
    })
    and (from == @position or any i in 0..index { @lanes[i].undecided_from() == from })
}

spec fn Spotter.has_free_leftover(self, rank: Rank) -> Bool {
  any leftover: Leftover {
    @leftovers.has(leftover)
      and leftover.rank() == rank
      and not @is_contested(leftover.found.end, rank.priority)
  }
}

// These matches were pending before the round, and are rightly marked. The turns that are still to
// come can't change that, since they're for no higher priority, and an early match's lane is done.
spec fn Spotter.are_rightly_announced(
  self,
  matches: [Match],
  round: Round,
  lanes_done: Int,
) -> Bool {
  0 <= lanes_done <= @lanes.size and every found in matches {
    round.began.was_pending(found)
      and priority_of(found, @templates) >= round.priority
      and found.is_early == @is_contested(found.end, priority_of(found, @templates))
      and if found.is_early {
        any i in 0..lanes_done {
          @lanes[i].rank.template == found.template
            and @lanes[i].waiting.count() == @lanes[i].backlog
        }
      }
  }
}

// This is a later state, which has only announced these matches and dropped some others.
spec fn Spotter.follows(self, before: Spotter, matches: [Match]) -> Bool {
  @has_announced(matches, before, [])
    and @flushed_at == before.flushed_at
    and @removed_at == before.removed_at
    and identical(@retired_lanes, before.retired_lanes)
    and @leftovers.size() <= before.leftovers.size()
    and @lanes.size == before.lanes.size
    and (every i in 0..@lanes.size {
      @lanes[i].rank == before.lanes[i].rank
        and @lanes[i].earliest_end() >= before.lanes[i].earliest_end()
        and identical(@lanes[i].matcher, before.lanes[i].matcher)
    })
    and (every number: Int { @leftovers.count(number) <= before.leftovers.count(number) })
    and every leftover: Leftover {
      if @leftovers.has(leftover) { before.leftovers.has(leftover) }
    }
}

// Nothing has changed but for this template and those of a lower priority.
spec fn Spotter.only_differs_from(self, rank: Rank, before: Spotter) -> Bool {
  @lanes.size == before.lanes.size
    and (every i in 0..@lanes.size {
      if before.lanes[i].rank.priority >= rank.priority
          and before.lanes[i].rank.template != rank.template {
        identical(@lanes[i], before.lanes[i])
      }
    })
    and (every leftover: Leftover {
      if leftover.priority >= rank.priority and leftover.found.template != rank.template {
        @leftovers.has(leftover) == before.leftovers.has(leftover)
      }
    })
    and every priority: Int {
      every end: Int {
        if priority >= rank.priority {
          @is_contested(end, priority) == before.is_contested(end, priority)
        }
      }
    }
}

// No other template of this lane's priority or above has anything to do in its turn.
spec fn Spotter.is_calm_around(self, place: Int) -> Bool {
  0 <= place < @lanes.size
    and (every i, lane in @lanes {
      if i != place and lane.rank.priority >= @lanes[place].rank.priority {
        @has_nothing_due(lane) and lane.cleared_to == lane.undecided_from()
      }
    })
    and every leftover: Leftover {
      if @leftovers.has(leftover) and leftover.priority >= @lanes[place].rank.priority {
        @is_contested(leftover.found.end, leftover.priority)
      }
    }
}

// Where that was so before, it still is, and none of them has changed or has one of these matches.
spec fn Spotter.keeps_calm(self, before: Spotter, matches: [Match]) -> Bool {
  opaque
  every place, lane in before.lanes {
    if before.is_calm_around(place) {
      @is_calm_around(place) and @only_differs_from(lane.rank, before) and every found in matches {
        found.template == lane.rank.template or priority_of(found, @templates) < lane.rank.priority
      }
    }
  }
}

// The match was waiting or held, or ends after one of its template's that was.
spec fn Spotter.was_pending(self, found: Match) -> Bool {
  (any lane in @lanes {
    lane.rank.template == found.template and lane.earliest_end() <= found.end
  }) or @leftovers.has(Leftover { priority: priority_of(found, @templates), found })
}

spec fn are_on_record(lanes: [Lane], history: [Match], templates: [Template]) -> Bool {
  every lane in lanes {
    serves(lane, templates) and lane.loses_nothing() and is_on_record(lane, history, templates)
  }
}

spec fn has_yielded(lane: Lane, before: Lane, rivals: [Match]) -> Bool {
  lane.continues(before)
    and identical(lane.matcher, before.matcher)
    and lane.cleared_to == before.cleared_to
    and identical(lane.rivals, before.rivals + rivals)
    and identical(lane.released, before.released)
    and (if before.loses_nothing() { lane.loses_nothing() })
    and every rival in rivals { lane.avoids(rival) }
}

spec fn have_yielded(
  leftovers: Leftovers,
  before: Leftovers,
  priority: Int,
  rivals: [Match],
) -> Bool {
  leftovers.follows(before) and every leftover: Leftover {
    leftovers.has(leftover)
      == (before.has(leftover)
        and not (leftover.priority < priority
          and any rival in rivals { leftover.overlaps(rival.start, rival.end) }))
  }
}

// `first_due` never goes back to a priority that's done, and the leftovers that it passes over are
// all contested once their rivals have had a turn.
proof fn nothing_due_is_passed_over(spotter: Spotter, round: Round) {
  require spotter.has_reached(round)

  spec due = spotter.leftovers.first_due(round.contested_from)

  claim if due is some(span) { span.rank.priority <= round.priority }
  claim every leftover: Leftover {
    if spotter.leftovers.has(leftover)
        and (if due is some(span) { leftover.priority > span.rank.priority })
        and (if spotter.lanes.get(round.next_lane) is some(lane) {
          leftover.priority > lane.rank.priority
        }) {
      spotter.is_contested(leftover.found.end, leftover.priority)
    }
  }

  prove every leftover: Leftover {
    if spotter.leftovers.has(leftover) and leftover.priority > round.priority {
      leftover.found.end > round.contested_from
    }
  }
}

// A turn only changes the lower templates and its own, and that only if it has something to do.
proof fn turn_keeps_calm(before: Spotter, after: Spotter, rank: Rank, matches: [Match]) {
  require after.follows(before, matches), after.only_differs_from(rank, before)
  require every found in matches { found.template == rank.template }
  require before.templates.get(rank.template) is some(template)
    and template.priority == rank.priority
  require (identical(after, before) and matches.size == 0) or every place, lane in before.lanes {
    if before.is_calm_around(place) { lane.rank == rank or lane.rank.priority > rank.priority }
  }

  claim after.keeps_calm(before, matches)

  prove every place, lane in before.lanes {
    if before.is_calm_around(place) { after.is_calm_around(place) }
  } by {
    prove after.only_differs_from(lane.rank, before)
  }
}

proof fn calm_carries_on(
  first: Spotter,
  second: Spotter,
  third: Spotter,
  earlier: [Match],
  later: [Match],
) {
  about second.keeps_calm(first, earlier), third.keeps_calm(second, later)

  require second.follows(first, earlier), second.keeps_calm(first, earlier)
  require third.follows(second, later), third.keeps_calm(second, later)

  claim third.keeps_calm(first, earlier + later)

  prove every place, lane in first.lanes {
    if first.is_calm_around(place) {
      third.is_calm_around(place) and third.only_differs_from(lane.rank, first)
    }
  } by {
    prove second.is_calm_around(place) and second.only_differs_from(lane.rank, first)
  }
}
