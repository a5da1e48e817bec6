// Keeps one template's settled matches until it's known whether a rival, which is a template of
// higher priority, wants the same samples.

import ./queue { Queue }
import ./rank { Rank }
import ./spring { Matcher, Stretch, are_in_order, fits, is_real }

// The samples from start up to but not including end. The stream's first sample is at 0.
pub data Match {
  // The number that `register` returned.
  template: Int,
  start: Int,
  end: Int,
  distance: F64,
  // The template's backlog was full, so this was announced while a template of higher priority
  // could still match some of the same samples.
  is_early: Bool = false,
}

pub type Lane {
  pub readonly rank: Rank,
  pub readonly backlog: Size,
  pub readonly shortest: Int,
  pub readonly matcher: Matcher,
  // Settled matches that are long enough, and that no rival has overlapped yet, oldest first.
  pub readonly waiting: Queue = Queue.new(),
  // What `undecided_from` was at the end of the lane's last turn. See the top of turns.stet.
  pub readonly cleared_to: Int,
  // These two stand in for the list of the rivals' matches, which would grow with the stream. A
  // match that ends later than all of those overlaps one just if it starts before rivals_end. Only
  // a candidate that was already being held can end sooner, and it's spared if it overlaps none.
  rivals_end: Int = 0,
  spared: Stretch? = none,
  // That list, and the matches that this lane has released. These exist only in proofs.
  pub readonly rivals: ProofOnly<List<Match>> = proof_only([]),
  pub readonly released: ProofOnly<List<Match>> = proof_only([]),
}
  claim are_in_order(@waiting.items(), 0, @matcher.undecided_from())
  claim every stretch in @waiting.items() { stretch.distance <= @matcher.limit }
  claim every stretch in @waiting.items() { stretch.end - stretch.start >= @shortest }
  claim every stretch in @waiting.items() { fits(stretch.end - stretch.start, @matcher.longest) }
  claim every stretch in @waiting.items() { is_real(stretch, @matcher.stream, @matcher.shape) }
  claim @matcher.is_between_samples()

  // The stand-ins never blame a rival's match that doesn't exist.
  claim @rivals_end <= @matcher.position and every rival in @rivals { rival.start < rival.end }
  claim @rivals_end == 0 or any rival in @rivals { rival.start < rival.end == @rivals_end }
  claim if @matcher.candidate is some(held)
      and held.start < @rivals_end
      and not is_spared(held, @spared) {
        is_beaten(held, @rivals)
      }
  claim every pub method {
    if (old self).loses_nothing() { @loses_nothing() }
  }

pub fn Lane.new(rank: Rank, backlog: Size, shortest: Int, take matcher: Matcher) -> Lane {
  proved require matcher.is_between_samples()

  claim result.rank == rank and result.backlog == backlog
  claim result.shortest == shortest
    and identical(result.matcher, old matcher)
    and result.waiting.count() == 0
  claim result.rivals.size == 0 and result.released.size == 0
  claim result.cleared_to == result.undecided_from()

  Lane { rank, backlog, shortest, cleared_to: matcher.undecided_from(), matcher }
}

pub fn Lane.step(edit self, sample: F64) {
  proved require sample.is_finite()

  claim @continues(old self) and @matcher.position == old @matcher.position + 1
  claim identical(@matcher.stream, old @matcher.stream + [sample])
  claim @matcher.opened_at == old @matcher.opened_at and @cleared_to == old @cleared_to
  claim identical(@rivals, old @rivals) and identical(@released, old @released)

  settled = @matcher.step(sample)
  for index, stretch in settled {
    // The queue stays in order, and ends before the matches that are still to be added.
    invariant are_in_order(@waiting.items(), (old self).undecided_from(), @matcher.undecided_from())
    invariant every queued in @waiting.items() {
      every i in index..settled.size { queued.end <= settled[i].start }
    }

    // It gains just those that are long enough, and that no rival has beaten.
    invariant every queued in old @waiting.items() { has_stretch(@waiting.items(), queued) }
    invariant every i in 0..index {
      has_stretch(@waiting.items(), settled[i])
        or settled[i].end - settled[i].start < @shortest
        or is_beaten(settled[i], @rivals)
    }

    if @keeps(stretch) { @waiting.push(stretch) }
  }
}

pub fn Lane.flush(edit self) {
  claim @continues(old self) and @matcher.position == old @matcher.position
  claim @matcher.undecided_from() == @matcher.position and @cleared_to == old @cleared_to
  claim identical(@matcher.stream, old @matcher.stream) and @matcher.opened_at == @matcher.position
  claim identical(
    @matcher.settled,
    if old @matcher.candidate is some(held) {
      old @matcher.settled + [held]
    } else {
      old @matcher.settled
    },
  )
  claim identical(@rivals, old @rivals) and identical(@released, old @released)

  if @matcher.flush() is some(stretch) and @keeps(stretch) { @waiting.push(stretch) }
}

// Ends the lane of a removed template, and returns the matches that still have to wait.
pub fn Lane.into_waiting(take self) -> Queue { take @waiting }

// Gives up every match, settled or still to come, that overlaps one which a rival has announced.
pub fn Lane.yield_to(edit self, rival: Match) {
  proved require rival.start < rival.end <= @matcher.position

  claim @continues(old self) and identical(@matcher, old @matcher)
  claim @avoids(rival) and @cleared_to == old @cleared_to
  claim identical(@rivals, old @rivals + [rival]) and identical(@released, old @released)

  @rivals = proof_only(@rivals + [rival])
  @waiting.drop_overlapping(rival.start, rival.end)
  @spared = match @matcher.candidate {
    some(held) if not @is_outranked(held) and not overlaps(held, rival) => held
    else => none
  }

  @rivals_end = max(@rivals_end, rival.end)
}

// Returns the waiting matches that can no longer be overlapped, given that the rivals will announce
// nothing that starts before contested_from. Any that don't fit in the backlog come out too.
pub fn Lane.release(edit self, contested_from: Int) -> List<Match> {
  claim terminates
  claim @continues(old self) and identical(@matcher, old @matcher)
  claim identical(@rivals, old @rivals) and identical(@released, old @released + result)
  claim @waiting.count() <= @backlog
  claim if @waiting.first() is some(oldest) { oldest.end > contested_from }
  claim @cleared_to == old @cleared_to
  claim if result.is_empty() { identical(self, old self) }
  claim if (old @waiting).count() <= @backlog
      and (if (old @waiting).first() is some(oldest) { oldest.end > contested_from }) {
    result.is_empty()
  }

  claim every found in result {
    found.template == @rank.template
      and found.distance <= @matcher.limit
      and found.end - found.start >= @shortest
      and fits(found.end - found.start, @matcher.longest)
      and is_real(found.stretch(), @matcher.stream, @matcher.shape)
      and (old self).undecided_from() <= found.start < found.end <= @undecided_from()
      and (old self).earliest_end() <= found.end
      and found.is_early == (found.end > contested_from)
      and if found.is_early { @waiting.count() == @backlog }
  }

  claim every i in 0..result.size {
    every j in 0..i { result[j].end <= result[i].start }
  }

  claim every found in result {
    every rival: Match {
      if (old self).avoids(rival) {
        not found.stretch().shares_a_sample_with(rival.start, rival.end)
      }
    }
  }

  var released = List<Match>()
  while @waiting.first() is some(Stretch { start, end, distance }) {
    invariant identical(@waiting.items(), (old @waiting).items()[released.size..])
    invariant every i, found in released {
      found.template == @rank.template
        and identical(found.stretch(), (old @waiting).items()[i])
        and found.is_early == (found.end > contested_from)
        and if found.is_early { @waiting.count() >= @backlog }
    }

    decreases @waiting.count()

    is_early = end > contested_from
    if is_early and @waiting.count() <= @backlog { break }
    released.push(Match { template: @rank.template, start, end, distance, is_early })
    @waiting.drop_first()
  }

  @released = proof_only(@released + released)
  released
}

pub fn Lane.end_turn(edit self) {
  claim identical(self, Lane { ..old self, cleared_to: @undecided_from() })

  @cleared_to = @undecided_from()
}

// No match that this lane releases from now on starts before this position.
pub fn Lane.undecided_from(self) -> Int {
  // And that's no sooner than it has to be.
  claim result == @matcher.undecided_from()
    or any stretch in @waiting.items() { stretch.start == result }

  if @waiting.first() is some(oldest) { oldest.start } else { @matcher.undecided_from() }
}

// Whether a match that has just been settled joins the queue.
fn Lane.keeps(self, stretch: Stretch) -> Bool {
  proved require 0 <= stretch.start < stretch.end

  stretch.end - stretch.start >= @shortest and not @is_outranked(stretch)
}

fn Lane.is_outranked(self, stretch: Stretch) -> Bool {
  stretch.start < @rivals_end and not is_spared(stretch, @spared)
}

fn is_spared(stretch: Stretch, spared: Stretch?) -> Bool {
  spared is some(held) and held.start == stretch.start and held.end == stretch.end
}

fn overlaps(stretch: Stretch, rival: Match) -> Bool {
  stretch.start < rival.end and rival.start < stretch.end
}

internal spec fn Match.stretch(self) -> Stretch {
  Stretch { start: @start, end: @end, distance: @distance }
}

// Each match that the matcher has settled is too short, is waiting, was released or was beaten by a
// rival's. And nothing else is waiting or was released.
pub spec fn Lane.loses_nothing(self) -> Bool {
  (every stretch in @matcher.settled {
    stretch.end - stretch.start < @shortest
      or has_stretch(@waiting.items(), stretch)
      or (any found in @released { identical(found.stretch(), stretch) })
      or is_beaten(stretch, @rivals)
  })
    and (every stretch in @waiting.items() { has_stretch(@matcher.settled, stretch) })
    and every found in @released { has_stretch(@matcher.settled, found.stretch()) }
}

pub spec fn has_stretch(stretches: [Stretch], stretch: Stretch) -> Bool {
  any other in stretches { identical(other, stretch) }
}

spec fn is_beaten(stretch: Stretch, rivals: [Match]) -> Bool {
  any rival in rivals { stretch.shares_a_sample_with(rival.start, rival.end) }
}

// The end of the oldest match that's waiting or held, or else of one that the next sample
// completes.
pub spec fn Lane.earliest_end(self) -> Int {
  claim every stretch in @waiting.items() { result <= stretch.end }
  claim if @matcher.candidate is some(held) { result <= held.end }

  if @waiting.first() is some(oldest) { return oldest.end }
  if @matcher.candidate is some(held) { held.end } else { @matcher.position + 1 }
}

// Whether the lane is sure never to release a match that overlaps this one.
pub spec fn Lane.avoids(self, rival: Match) -> Bool {
  is_remembered = rival.end <= @rivals_end
    and not (@spared is some(spared) and spared.shares_a_sample_with(rival.start, rival.end))
  (is_remembered or rival.end <= @matcher.undecided_from()) and every stretch in @waiting.items() {
    not stretch.shares_a_sample_with(rival.start, rival.end)
  }
}

// Whether this is a later state of the same lane, which keeps all that the earlier one promised.
pub spec fn Lane.continues(self, earlier: Lane) -> Bool {
  @rank == earlier.rank
    and @backlog == earlier.backlog
    and @shortest == earlier.shortest
    and @matcher.seeks_same_as(earlier.matcher)
    and @undecided_from() >= earlier.undecided_from()
    and @earliest_end() >= earlier.earliest_end()
    and every rival: Match {
      if earlier.avoids(rival) { @avoids(rival) }
    }
}
