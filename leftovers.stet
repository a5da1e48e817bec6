// Holds the matches that removed templates have left waiting. There may be very many such
// templates, so each call here looks up those that it affects, and visits no others.

import ./lane { Match, has_stretch }
import ./queue { Queue }
import ./spans { Rank, Span, Spans }
import ./spring { Stretch }

pub type Leftovers {
  // By template. Each has at least one match, and its span is in both indexes.
  by_template: Map<Int, Remains> = Map(),
  by_start: Spans = Spans.new(:by_start),
  by_end: Spans = Spans.new(:by_end),
  // A match that ends by this position still has the reason to wait that it last had.
  pub readonly checked_to: Int = 0,
}

type Remains { span: Span, waiting: Queue }

pub fn Leftovers.new() -> Leftovers { Leftovers {} }

// Takes over a template's waiting matches, if it has any.
pub fn Leftovers.add(edit self, rank: Rank, take waiting: Queue) {
  span = span_of(rank, waiting) else return
  @by_start.add(span)
  @by_end.add(span)
  @by_template[rank.template] = Remains { span, waiting }
}

// No match of a higher priority that's here starts before this position, which is at most bound.
pub fn Leftovers.undecided_from(self, priority: Int, bound: Int) -> Int {
  @by_start.earliest_above(priority, bound)
}

// The first template in rank whose oldest match may have lost its reason to wait, and ends by
// contested_from.
pub fn Leftovers.first_due(self, contested_from: Int) -> Rank? {
  @by_end.first_ending_in(@checked_to, contested_from)?.rank
}

// Removes the template's oldest match, and returns it.
pub fn Leftovers.release(edit self, rank: Rank) -> Match {
  Stretch { start, end, distance } =
    @by_template[rank.template].waiting.first() else panic("no queue here is empty")
  @drop_overlapping(rank.template, start, end)
  Match { template: rank.template, start, end, distance }
}

// Drops the matches of a lower priority that overlap one which a rival has announced.
pub fn Leftovers.yield_to(edit self, rival: Match, priority: Int) {
  for span in @by_end.overlapping_below(priority, rival.start, rival.end) {
    @drop_overlapping(span.rank.template, rival.start, rival.end)
  }
}

// Notes that something which started at this position holds no match back any more.
pub fn Leftovers.recheck_after(edit self, position: Int) {
  @checked_to = min(@checked_to, position)
}

// Notes that every match so far has a reason to wait.
pub fn Leftovers.mark_checked(edit self, position: Int) { @checked_to = position }

fn Leftovers.drop_overlapping(edit self, template: Int, start: Int, end: Int) {
  edit remains = @by_template[template]
  before = remains.span
  remains.waiting.drop_overlapping(start, end)
  if span_of(before.rank, remains.waiting) == before { return }

  Remains { waiting, .. } = @by_template.swap_remove(template) else panic("it was just edited")
  @by_start.remove(before)
  @by_end.remove(before)
  @add(before.rank, waiting)
  @recheck_after(before.start)
}

fn span_of(rank: Rank, waiting: Queue) -> Span? {
  oldest = try waiting.first()
  newest = try waiting.last()
  Span { rank, start: oldest.start, end: oldest.end, last_end: newest.end }
}

// The rest of this file defines the terms that the claims use.

// One waiting match, and its template's priority.
pub data Leftover { priority: Int, found: Match }

pub spec fn Leftover.rank(self) -> Rank { Rank { priority: @priority, template: @found.template } }

pub spec fn Leftovers.has(self, leftover: Leftover) -> Bool {
  opaque
  @by_template.get(leftover.found.template) is some(remains)
    and remains.span.rank.priority == leftover.priority
    and not leftover.found.is_early
    and has_stretch(remains.waiting.items(), leftover.found.stretch())
}

// How many of a template's matches are here.
pub spec fn Leftovers.count(self, template: Int) -> Int {
  opaque
  if @by_template.get(template) is some(remains) { remains.waiting.items().size } else { 0 }
}
