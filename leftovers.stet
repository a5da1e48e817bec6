// Holds the matches that removed templates have left waiting. There may be very many such
// templates, so each call here looks up those that it affects, and visits no others.

import ./lane { Match, has_stretch }
import ./queue { Queue }
import ./rank { Rank }
import ./spans { Span, Spans }
import ./spring { Stretch }

pub type Leftovers {
  // By template. Each has at least one match, and its span is in both indexes.
  by_template: Map<Int, Remains> = Map(),
  by_start: Spans = Spans.new(:by_start),
  by_end: Spans = Spans.new(:by_end),
  // A match that ends by this position still has the reason to wait that it last had. The top of
  // turns.stet says how a round uses this.
  pub readonly checked_to: Int = 0,
}
  claim every template, remains in @by_template {
    remains.span.rank.template == template
      and span_of(remains.span.rank, remains.waiting) == remains.span
      and @by_start.has(remains.span)
      and @by_end.has(remains.span)
  }
  claim every span: Span {
    if @by_start.has(span) or @by_end.has(span) {
      @by_template.get(span.rank.template)?.span == span
    }
  }

type Remains { span: Span, waiting: Queue }

pub fn Leftovers.new() -> Leftovers {
  claim every leftover: Leftover { not result.has(leftover) }
  claim every template: Int { result.count(template) == 0 }

  Leftovers {}
}

// Takes over a template's waiting matches, if it has any.
pub fn Leftovers.add(edit self, rank: Rank, take waiting: Queue) {
  proved require @count(rank.template) == 0

  claim every leftover: Leftover {
    @has(leftover) == ((old self).has(leftover) or is_among(leftover, rank, (old waiting).items()))
  }

  claim every template: Int {
    @count(template)
      == if template == rank.template {
        (old waiting).items().size
      } else {
        (old self).count(template)
      }
  }

  claim @checked_to == old @checked_to and @size() == (old self).size() + (old waiting).items().size

  span = span_of(rank, waiting) else return
  @by_start.add(span)
  @by_end.add(span)
  @by_template[rank.template] = Remains { span, waiting }
}

// No match of a higher priority that's here starts before this position, which is at most bound.
pub fn Leftovers.undecided_from(self, priority: Int, bound: Int) -> Int {
  claim result <= bound and every leftover: Leftover {
    if @has(leftover) and leftover.priority > priority { result <= leftover.found.start }
  }

  claim result == bound or any leftover: Leftover {
    @has(leftover) and leftover.priority > priority and leftover.found.start == result
  }

  proof spans_stand_for_leftovers(self)
  @by_start.earliest_above(priority, bound)
}

// The span of the first template in rank whose oldest match may have lost its reason to wait, and
// ends by contested_from.
pub fn Leftovers.first_due(self, contested_from: Int) -> Span? {
  claim if result is some(due) { @has_oldest_of(due) and due.end <= contested_from }

  // It only passes over a match that has ended by then if that one or an older one is checked.
  claim every leftover: Leftover {
    if @has(leftover)
        and leftover.found.end <= contested_from
        and (if result is some(due) { leftover.rank().precedes(due.rank) }) {
      any older: Leftover {
        @has(older)
          and older.priority == leftover.priority
          and older.found.end <= min(leftover.found.end, @checked_to)
      }
    }
  }

  proof spans_stand_for_leftovers(self)
  @by_end.first_ending_in(@checked_to, contested_from)
}

// Removes the template's oldest match, and returns it.
pub fn Leftovers.release(edit self, rank: Rank) -> Match {
  proved require any leftover: Leftover { @has(leftover) and leftover.rank() == rank }

  spec released = Leftover { priority: rank.priority, found: result }

  claim result.template == rank.template and (old self).has(released) and @follows(old self)
  claim @size() < (old self).size()
  claim every leftover: Leftover {
    @has(leftover) == ((old self).has(leftover) and not identical(leftover, released))
  }

  claim every leftover: Leftover {
    if @has(leftover) and leftover.found.template == rank.template {
      result.end <= leftover.found.start
    }
  }

  Stretch { start, end, distance } =
    @by_template[rank.template].waiting.first() else panic("no queue here is empty")

  // A template's matches never overlap each other, so this drops just the oldest. Going that way
  // leaves one function to update the indexes and `checked_to` whenever a match goes.
  @drop_overlapping(rank.template, start, end)
  prove @count(rank.template) < (old self).count(rank.template)
  Match { template: rank.template, start, end, distance }
}

// Drops the matches of a lower priority that overlap one which a rival has announced.
pub fn Leftovers.yield_to(edit self, rival: Match, priority: Int) {
  claim @follows(old self)
  claim every leftover: Leftover {
    @has(leftover)
      == ((old self).has(leftover)
        and not (leftover.priority < priority and leftover.overlaps(rival.start, rival.end)))
  }

  proof spans_stand_for_leftovers(self)

  // Either index would do, since both have every span and this search favors neither order.
  spans = @by_end.overlapping_below(priority, rival.start, rival.end)
  for index, span in spans {
    invariant every leftover: Leftover {
      @has(leftover)
        == ((old self).has(leftover)
          and not (leftover.overlaps(rival.start, rival.end)
            and any i in 0..index { spans[i].rank.template == leftover.found.template }))
    }

    @drop_overlapping(span.rank.template, rival.start, rival.end)
  }
}

// Notes that something which started at this position holds no match back any more.
pub fn Leftovers.recheck_after(edit self, position: Int) {
  claim @has_same_as(old self) and @checked_to == min(old @checked_to, position)

  @checked_to = min(@checked_to, position)
}

// Notes that every match so far has a reason to wait.
pub fn Leftovers.mark_checked(edit self, position: Int) {
  claim @has_same_as(old self)

  @checked_to = position
}

// Drops the template's matches that share a sample with start..end. If that changes its span, the
// lower matches that it held back may now be due.
fn Leftovers.drop_overlapping(edit self, template: Int, start: Int, end: Int) {
  claim @follows(old self)
  claim if any leftover: Leftover {
    (old self).has(leftover)
      and leftover.found.template == template
      and leftover.overlaps(start, end)
  } {
    @count(template) < (old self).count(template)
  }

  claim @size() - @count(template) == (old self).size() - (old self).count(template)
  claim every leftover: Leftover {
    @has(leftover)
      == ((old self).has(leftover)
        and not (leftover.found.template == template and leftover.overlaps(start, end)))
  }

  edit remains = @by_template.get(template) else return
  before = remains.span
  remains.waiting.drop_overlapping(start, end)
  if span_of(before.rank, remains.waiting) == before {
    proof spans_stand_for_leftovers(old self)
    proof spans_stand_for_leftovers(self)
    return
  }

  Remains { waiting, .. } = @by_template.swap_remove(template) else panic("it was just edited")
  @by_start.remove(before)
  @by_end.remove(before)
  @add(before.rank, waiting)
  @recheck_after(before.start)
  proof spans_stand_for_leftovers(old self)
}

fn span_of(rank: Rank, waiting: Queue) -> Span? {
  oldest = try waiting.first()
  newest = try waiting.last()
  Span { rank, start: oldest.start, end: oldest.end, last_end: newest.end }
}

// The rest of this file defines the terms that the claims use.

// One waiting match, and its template's priority.
pub data Leftover { priority: Int, found: Match }

pub spec fn Leftover.rank(self) -> Rank { Rank { priority: @priority, template: @found.template } }

pub spec fn Leftover.overlaps(self, start: Int, end: Int) -> Bool {
  @found.stretch().shares_a_sample_with(start, end)
}

pub spec fn leftover_of(rank: Rank, stretch: Stretch) -> Leftover {
  Stretch { start, end, distance } = stretch
  Leftover {
    priority: rank.priority,
    found: Match { template: rank.template, start, end, distance },
  }
}

pub spec fn is_among(leftover: Leftover, rank: Rank, stretches: [Stretch]) -> Bool {
  leftover.rank() == rank
    and not leftover.found.is_early
    and has_stretch(stretches, leftover.found.stretch())
}

pub spec fn Leftovers.has(self, leftover: Leftover) -> Bool {
  opaque

  claim if result {
    leftover.found.start < leftover.found.end and not leftover.found.is_early
  }

  @by_template.get(leftover.found.template) is some(remains)
    and is_among(leftover, remains.span.rank, remains.waiting.items())
}

// The span's template has a match here that ends where the span says that its oldest does.
pub spec fn Leftovers.has_oldest_of(self, span: Span) -> Bool {
  any leftover: Leftover {
    @has(leftover) and leftover.rank() == span.rank and leftover.found.end == span.end
  }
}

// How many of a template's matches are here.
pub spec fn Leftovers.count(self, template: Int) -> Int {
  opaque

  claim result >= 0

  if @by_template.get(template) is some(remains) { remains.waiting.items().size } else { 0 }
}

// And how many there are in all.
pub spec fn Leftovers.size(self) -> Int {
  opaque

  claim result >= 0

  @by_template.values().sum(remains => remains.waiting.items().size)
}

pub spec fn Leftovers.has_same_as(self, other: Leftovers) -> Bool {
  @size() == other.size()
    and (every leftover: Leftover { @has(leftover) == other.has(leftover) })
    and every template: Int { @count(template) == other.count(template) }
}

// Whether this is a later state with no more matches, in which each one that's still checked is
// held back by all the priorities that held it back before.
pub spec fn Leftovers.follows(self, earlier: Leftovers) -> Bool {
  @checked_to <= earlier.checked_to
    and @size() <= earlier.size()
    and (every template: Int { @count(template) <= earlier.count(template) })
    and every gone: Leftover {
      if earlier.has(gone) and gone.found.start < @checked_to {
        any kept: Leftover {
          @has(kept) and kept.priority == gone.priority and kept.found.start <= gone.found.start
        }
      }
    }
}

// A span stands for its template's oldest match, and takes in all the rest.
proof fn spans_stand_for_leftovers(leftovers: Leftovers) {
  claim every _, remains in leftovers.by_template {
    remains.waiting.first() is some(oldest)
      and leftovers.has(leftover_of(remains.span.rank, oldest))
  }

  claim every leftover: Leftover {
    if leftovers.has(leftover) {
      leftovers.by_template.get(leftover.found.template) is some(remains)
        and remains.span.rank == leftover.rank()
        and remains.span.start <= leftover.found.start
        and remains.span.end <= leftover.found.end <= remains.span.last_end
    }
  }
}
