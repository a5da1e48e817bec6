// Decides which settled matches a call announces, by giving the templates their turns.

part of spotter

// Goes down the priorities, and returns the matches that no higher one has overlapped or still can.
// Every lane has a turn, but a removed template only has one if its oldest match may be due.
fn Spotter.resolve(edit self) -> List<Match> {
  claim terminates
  claim @follows(old self, result) and @is_prompt()
  claim every lane in @lanes { lane.waiting.count() <= lane.backlog }
  claim every found in result { @has_marked_rightly(found) and (old self).was_pending(found) }
  claim @keeps_calm(old self, result)

  var announced = List<Match>(), index = 0

  // The lanes before index will announce nothing more that starts before this.
  var undecided_from = @position

  // Nor will any template above this priority, removed or not, before contested_from.
  var priority = Int.max_value(), contested_from = @position
  loop {
    invariant 0 <= index <= @lanes.size and @follows(old self, announced)
    invariant @is_contested_from(contested_from, priority)
    invariant @has_given_turns(index, priority, undecided_from)
    invariant @is_prompt_above(priority)
    invariant every found in announced {
      priority_of(found, @templates) >= priority and @has_marked_rightly(found)
    }

    invariant every found in announced {
      (old self).was_pending(found)
        and every i in index..@lanes.size { @lanes[i].template != found.template }
    }

    invariant @keeps_calm(old self, announced)
    decreases (@lanes.size - index, priority - Int.min_value(), @leftovers.size())

    proof nothing_due_is_passed_over(self, index, priority, undecided_from, contested_from)
    if @leftovers.first_due(contested_from) is some(due)
        and (index == @lanes.size or due.precedes(@lanes[index].rank())) {
      if due.priority < priority {
        // Its rivals may lower the bound, so ask again.
        priority = due.priority
        contested_from = @leftovers.undecided_from(priority, undecided_from)
      } else {
        announced.push(@release_leftover(due))
      }

      continue
    }

    if index == @lanes.size { break }
    if @lanes[index].priority < priority {
      priority = @lanes[index].priority
      contested_from = @leftovers.undecided_from(priority, undecided_from)
    }

    prove @is_contested_from(contested_from, priority)
    prove @is_prompt_above(priority)
    if @lanes[index].waiting.count() > 0 {
      announced.append(@release_from_lane(index, contested_from))
    }

    @end_turn(index)
    undecided_from = min(undecided_from, @lanes[index].cleared_to)
    index += 1
  }

  prove @is_prompt()
  @leftovers.mark_checked(@position)
  announced
}

fn Spotter.release_from_lane(edit self, index: Int, contested_from: Int) -> List<Match> {
  proved require 0 <= index < @lanes.size
  proved require @is_contested_from(contested_from, @lanes[index].priority)

  spec before = (old @lanes)[index]

  claim @follows(old self, result) and @only_differs_from(before.rank(), old self)
  claim @has_nothing_due(@lanes[index])
  claim every found in result {
    found.template == before.template
      and before.earliest_end() <= found.end
      and @has_marked_rightly(found)
  }

  claim @keeps_calm(old self, result)

  priority = @lanes[index].priority
  prove not @is_contested(contested_from, priority)
  released = @lanes[index].release(contested_from)
  silence_below(priority, released, edit @lanes, edit @leftovers)
  @history = proof_only(@history + released)
  prove every lane in @lanes {
    lane.loses_nothing() and is_on_record(lane, @history, @templates)
  }

  proof record_accounts_for_all(@lanes, @history, @templates)
  prove if (old self).has_nothing_due(before) { released.is_empty() and identical(self, old self) }
  prove @only_differs_from(before.rank(), old self)
  released
}

// If the lane has moved on since its last turn, the leftovers that it held back may now be due.
fn Spotter.end_turn(edit self, index: Int) {
  proved require 0 <= index < @lanes.size

  claim @follows(old self, []) and @leftovers.has_same_as(old @leftovers)
  claim @only_differs_from(@lanes[index].rank(), old self)
  claim @keeps_calm(old self, [])
  claim identical(@lanes[index].waiting, (old @lanes)[index].waiting)
  claim @lanes[index].cleared_to == @lanes[index].undecided_from()

  before = @lanes[index].cleared_to
  @lanes[index].end_turn()
  if @lanes[index].cleared_to != before { @leftovers.recheck_after(before) }
  prove if @lanes[index].cleared_to == before { identical(self, old self) }
}

fn Spotter.release_leftover(edit self, rank: Rank) -> Match {
  proved require any leftover: Leftover {
    @leftovers.has(leftover)
      and leftover.rank() == rank
      and not @is_contested(leftover.found.end, rank.priority)
  }

  claim @follows(old self, [result]) and @only_differs_from(rank, old self)
  claim (old @leftovers).has(Leftover { priority: rank.priority, found: result })
  claim result.template == rank.template and not @is_contested(result.end, rank.priority)
  claim @keeps_calm(old self, [result]) and @leftovers.size() < (old @leftovers).size()

  found = @leftovers.release(rank)
  prove not (old self).is_contested(found.end, rank.priority)
  silence_below(rank.priority, [found], edit @lanes, edit @leftovers)
  @history = proof_only(@history + [found])
  prove every lane in @lanes {
    lane.loses_nothing() and is_on_record(lane, @history, @templates)
  }

  proof record_accounts_for_all(@lanes, @history, @templates)
  proof turn_keeps_calm(old self, self, rank, [found])
  found
}

// Has every template of a lower priority give up the matches that overlap these.
fn silence_below(
  priority: Int,
  rivals: [Match],
  edit lanes: List<Lane>,
  edit leftovers: Leftovers,
) {
  proved require are_ranked(lanes)
  proved require every lane in lanes {
    every rival in rivals { rival.start < rival.end <= lane.matcher.position }
  }

  claim lanes.size == old lanes.size and every i in 0..lanes.size {
    if (old lanes)[i].priority >= priority {
      identical(lanes[i], (old lanes)[i])
    } else {
      has_yielded(lanes[i], (old lanes)[i], rivals)
    }
  }

  claim have_yielded(leftovers, old leftovers, priority, rivals)
  claim if rivals.is_empty() {
    identical(lanes, old lanes) and identical(leftovers, old leftovers)
  }

  for at, rival in rivals {
    invariant lanes.size == old lanes.size and every i in 0..lanes.size {
      if (old lanes)[i].priority >= priority {
        identical(lanes[i], (old lanes)[i])
      } else {
        has_yielded(lanes[i], (old lanes)[i], rivals[..at])
      }
    }

    spec before = lanes
    for index in reverse 0..lanes.size {
      invariant every i in 0..index { identical(lanes[i], before[i]) }
      invariant every i in index..lanes.size {
        before[i].priority < priority and has_yielded(lanes[i], (old lanes)[i], rivals[..at + 1])
      }

      if lanes[index].priority >= priority { break }
      lanes[index].yield_to(rival)
    }

    leftovers.yield_to(rival, priority)
  }
}
