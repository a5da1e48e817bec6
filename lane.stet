// Keeps one template's settled matches until it's known whether a rival, which is a template of
// higher priority, wants the same samples.

import ./spring { Matcher, Stretch }

// The samples from start up to but not including end. The stream's first sample is at 0.
pub data Match {
  // The number that `register` returned.
  template: Int,
  start: Int,
  end: Int,
  distance: F64,
  // The template's backlog was full, so this was announced while a template of higher priority
  // could still match some of the same samples.
  is_early: Bool = false,
}

pub type Lane {
  pub readonly template: Int,
  pub readonly priority: Int,
  backlog: Size,
  matcher: Matcher,
  // Settled matches that no rival has overlapped yet, oldest first.
  waiting: Deque<Stretch> = Deque(),
  // These two stand in for the list of the rivals' matches, which would grow with the stream. A
  // match that ends later than all of those overlaps one just if it starts before rivals_end. Only
  // a candidate that was already being held can end sooner, and it's spared if it overlaps none.
  rivals_end: Int = 0,
  spared: Stretch? = none,
}

pub fn Lane.new(template: Int, priority: Int, backlog: Size, take matcher: Matcher) -> Lane {
  Lane { template, priority, backlog, matcher }
}

pub fn Lane.step(edit self, sample: F64) {
  for stretch in @matcher.step(sample) {
    if not @is_outranked(stretch) { @waiting.push_back(stretch) }
  }
}

pub fn Lane.flush(edit self) {
  if @matcher.flush() is some(stretch) and not @is_outranked(stretch) {
    @waiting.push_back(stretch)
  }
}

// Gives up every match, settled or still to come, that overlaps one which a rival has announced.
pub fn Lane.yield_to(edit self, rival: Match) {
  @waiting.retain(stretch => not overlaps(stretch, rival))
  @spared = match @matcher.candidate {
    some(held) if not @is_outranked(held) and not overlaps(held, rival) => held
    else => none
  }

  @rivals_end = max(@rivals_end, rival.end)
}

// Returns the waiting matches that can no longer be overlapped, given that the rivals will announce
// nothing that starts before contested_from. Any that don't fit in the backlog come out too.
pub fn Lane.release(edit self, contested_from: Int) -> List<Match> {
  var released = List<Match>()
  while @waiting.first() is some(Stretch { start, end, distance }) {
    is_early = end > contested_from
    if is_early and @waiting.size <= @backlog { break }
    released.push(Match { template: @template, start, end, distance, is_early })
    _ = @waiting.pop_front()
  }

  released
}

// No match that this lane releases from now on starts before this position.
pub fn Lane.undecided_from(self) -> Int {
  if @waiting.first() is some(oldest) { oldest.start } else { @matcher.undecided_from() }
}

fn Lane.is_outranked(self, stretch: Stretch) -> Bool {
  is_spared =
    @spared is some(spared) and spared.start == stretch.start and spared.end == stretch.end
  stretch.start < @rivals_end and not is_spared
}

fn overlaps(stretch: Stretch, rival: Match) -> Bool {
  stretch.start < rival.end and rival.start < stretch.end
}
