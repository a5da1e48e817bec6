// Decides which settled matches a call announces.
//
// A template's rivals are those of a higher priority. Its settled match is *contested* while a
// rival holds something that starts before the match's end, whether that's an alignment, a
// candidate or a waiting match. The match waits for as long as that's so.
//
// Each sample, flush or removal ends with a round of *turns*, in order of rank. In its turn, a
// template announces the matches that aren't contested or don't fit in its backlog, and the lower
// templates drop whatever overlaps those. So when a template's turn comes, its rivals are done.
//
// Every lane has one turn in each round. There may be very many removed templates, so one of those
// only has a turn when its oldest leftover is *due*, which means that it may have lost its reason
// to wait since the last round. Four positions in the stream tell the round what to do:
// - A template's `undecided_from` is the earliest start of all that it holds.
// - A priority's `contested_from` is the least `undecided_from` of its rivals. So a match is
//   contested just if it ends after that.
// - A lane's `cleared_to` is what its `undecided_from` was at its last turn. If that has moved, the
//   lane may have let go of the leftovers that end after `cleared_to`.
// - The leftovers' `checked_to` is how far they're known to be still contested. A round ends by
//   raising it to the present. It falls back to a lane's `cleared_to` when that lane moves on, and
//   to a leftover's start when that one goes. So a leftover is due if it ends after `checked_to`,
//   and no later than `contested_from`.

part of spotter

// How far a round has got.
type Round {
  // The lanes before this one have had their turns, and this is their least `undecided_from`.
  next_lane: Int = 0,
  undecided_from: Int,
  // The priority that's having its turns, and the position from which its matches are contested.
  priority: Int = Int.max_value(),
  contested_from: Int,
  announced: List<Match> = [],
  // The spotter as the round found it. This exists only in proofs.
  began: ProofOnly<Spotter>,
}

// Plays one round, and returns the matches that it announces.
fn Spotter.resolve(edit self) -> List<Match> {
  claim terminates
  claim @follows(old self, result) and @is_prompt()
  claim every lane in @lanes { lane.waiting.count() <= lane.backlog }
  claim every found in result { @has_marked_rightly(found) and (old self).was_pending(found) }
  claim @keeps_calm(old self, result)

  var round = Round {
    undecided_from: @position,
    contested_from: @position,
    began: proof_only(self),
  }

  loop {
    invariant @is_partway_through(round) and identical(round.began, old self)
    decreases (@lanes.size - round.next_lane, round.priority - Int.min_value(), @leftovers.size())

    proof nothing_due_is_passed_over(self, round)
    if @due_before_next_lane(round) is some(due) {
      @take_leftover_turn(due, edit round)
    } else if round.next_lane < @lanes.size {
      @take_lane_turn(edit round)
    } else {
      break
    }
  }

  prove @is_prompt()
  @leftovers.mark_checked(@position)
  take round.announced
}

// The removed template whose turn is next, unless the next turn is a lane's or there's none.
fn Spotter.due_before_next_lane(self, round: Round) -> Span? {
  due = try @leftovers.first_due(round.contested_from)
  if @lanes.get(round.next_lane) is some(lane) and not due.rank.precedes(lane.rank) { return none }
  due
}

fn Spotter.take_leftover_turn(edit self, due: Span, edit round: Round) {
  proved require @is_partway_through(round) and @can_take_turn(due.rank.priority, round)
  proved require @leftovers.has_oldest_of(due) and due.end <= round.contested_from

  claim terminates
  claim @is_partway_through(round) and identical(round.began, old round.began)
  claim round.next_lane == old round.next_lane and round.priority == due.rank.priority
  claim round.priority < old round.priority or @leftovers.size() < (old @leftovers).size()

  round.come_down_to(due.rank.priority, @leftovers)
  prove @has_reached(round)

  // If the priority has just fallen, this has more rivals, which may still contest it.
  if due.end <= round.contested_from { round.announced.push(@release_leftover(due.rank)) }
}

fn Spotter.take_lane_turn(edit self, edit round: Round) {
  proved require @is_partway_through(round) and round.next_lane < @lanes.size
  proved require @can_take_turn(@lanes[round.next_lane].rank.priority, round)

  claim terminates
  claim @is_partway_through(round) and identical(round.began, old round.began)
  claim round.next_lane == old round.next_lane + 1

  index = round.next_lane
  round.come_down_to(@lanes[index].rank.priority, @leftovers)
  prove @has_reached(round)
  if @lanes[index].waiting.count() > 0 {
    released = @release_from_lane(index, round.contested_from)
    prove @are_rightly_announced(round.announced, round, index + 1)
    prove @are_rightly_announced(released, round, index + 1)
    round.announced.append(released)
  }

  prove @are_rightly_announced(round.announced, round, index + 1)
  @end_turn(index)
  round.undecided_from = min(round.undecided_from, @lanes[index].cleared_to)
  round.next_lane += 1
}

// Every turn begins with this. At a lower priority, all the templates before it become rivals.
fn Round.come_down_to(edit self, priority: Int, leftovers: Leftovers) {
  if priority >= @priority { return }
  @priority = priority
  @contested_from = leftovers.undecided_from(priority, @undecided_from)
}

// Announces the lane's matches that aren't contested, or don't fit in its backlog.
fn Spotter.release_from_lane(edit self, index: Int, contested_from: Int) -> List<Match> {
  proved require 0 <= index < @lanes.size
  proved require @is_contested_from(contested_from, @lanes[index].rank.priority)

  spec before = (old @lanes)[index]

  claim @follows(old self, result) and @only_differs_from(before.rank, old self)
  claim @has_nothing_due(@lanes[index])
  claim every found in result {
    found.template == before.rank.template
      and before.earliest_end() <= found.end
      and @has_marked_rightly(found)
  }

  claim @keeps_calm(old self, result)

  priority = @lanes[index].rank.priority
  prove not @is_contested(contested_from, priority)
  released = @lanes[index].release(contested_from)
  announce(released, priority, edit @lanes, edit @leftovers, edit @history, @templates)
  prove if (old self).has_nothing_due(before) { released.is_empty() and identical(self, old self) }
  prove @only_differs_from(before.rank, old self)
  released
}

// Announces a removed template's oldest match, which isn't contested.
fn Spotter.release_leftover(edit self, rank: Rank) -> Match {
  proved require @has_free_leftover(rank)

  claim @follows(old self, [result]) and @only_differs_from(rank, old self)
  claim (old @leftovers).has(Leftover { priority: rank.priority, found: result })
  claim result.template == rank.template and not @is_contested(result.end, rank.priority)
  claim @keeps_calm(old self, [result]) and @leftovers.size() < (old @leftovers).size()

  found = @leftovers.release(rank)
  prove not (old self).is_contested(found.end, rank.priority)
  announce([found], rank.priority, edit @lanes, edit @leftovers, edit @history, @templates)
  proof turn_keeps_calm(old self, self, rank, [found])
  found
}

// If the lane has moved on since its last turn, the leftovers that it held back may now be due.
fn Spotter.end_turn(edit self, index: Int) {
  proved require 0 <= index < @lanes.size

  claim @follows(old self, []) and @leftovers.has_same_as(old @leftovers)
  claim @only_differs_from(@lanes[index].rank, old self)
  claim @keeps_calm(old self, [])
  claim identical(@lanes[index].waiting, (old @lanes)[index].waiting)
  claim @lanes[index].cleared_to == @lanes[index].undecided_from()

  before = @lanes[index].cleared_to
  @lanes[index].end_turn()
  if @lanes[index].cleared_to != before { @leftovers.recheck_after(before) }
  prove if @lanes[index].cleared_to == before { identical(self, old self) }
}

// Records the matches that a template of this priority has just released, and has the lower
// templates drop whatever overlaps them. It takes a spotter's fields, because the spotter's claims
// don't hold again until it's done.
fn announce(
  matches: [Match],
  priority: Int,
  edit lanes: List<Lane>,
  edit leftovers: Leftovers,
  edit history: ProofOnly<List<Match>>,
  templates: ProofOnly<List<Template>>,
) {
  proved require are_ranked(lanes)
  proved require every lane in lanes {
    every rival in matches { rival.start < rival.end <= lane.matcher.position }
  }

  proved require every rival in matches { priority_of(rival, templates) == priority }
  proved require are_on_record(lanes, history + matches, templates)

  claim identical(history, old history + matches) and are_on_record(lanes, history, templates)
  claim every lane in lanes {
    every stretch in lane.matcher.settled {
      has_stretch(lane.waiting.items(), stretch) or is_decided(stretch, lane, history, templates)
    }
  }

  claim lanes.size == old lanes.size and every i in 0..lanes.size {
    if (old lanes)[i].rank.priority >= priority {
      identical(lanes[i], (old lanes)[i])
    } else {
      has_yielded(lanes[i], (old lanes)[i], matches)
    }
  }

  claim have_yielded(leftovers, old leftovers, priority, matches)
  claim if matches.is_empty() {
    identical(lanes, old lanes) and identical(leftovers, old leftovers)
  }

  history = proof_only(history + matches)
  for at, rival in matches {
    invariant lanes.size == old lanes.size and every i in 0..lanes.size {
      if (old lanes)[i].rank.priority >= priority {
        identical(lanes[i], (old lanes)[i])
      } else {
        has_yielded(lanes[i], (old lanes)[i], matches[..at])
      }
    }

    spec before = lanes
    for index in reverse 0..lanes.size {
      invariant every i in 0..index { identical(lanes[i], before[i]) }
      invariant every i in index..lanes.size {
        before[i].rank.priority < priority
          and has_yielded(lanes[i], (old lanes)[i], matches[..at + 1])
      }

      if lanes[index].rank.priority >= priority { break }
      lanes[index].yield_to(rival)
    }

    leftovers.yield_to(rival, priority)
  }
}
