// What a registration, a flush and a removal do to a template's view of the stream.

part of spotter

spec fn was_removed(number: Int, removed_at: [Int?]) -> Bool {
  removed_at.get(number) is some(some(_))
}

// A match with this end has no sample that was fed after the template's removal.
spec fn ends_in_time(number: Int, end: Int, removed_at: [Int?]) -> Bool {
  if removed_at.get(number) is some(some(at)) { end <= at }
}

// No matcher has given up its alignments, except when the caller flushed.
spec fn Spotter.breaks_only_when_told(self) -> Bool {
  every lane in @lanes {
    @registered_at.get(lane.template) == lane.matcher.opened_at
      or @flushed_at.has(lane.matcher.opened_at)
  }
}

// What removing the template with this number does to a lane's matcher.
spec fn carries_on(lane: Lane, before: Lane, number: Int) -> Bool {
  lane.template == before.template
    and if lane.template != number {
      identical(lane.matcher, before.matcher)
    } else if before.matcher.candidate is some(held) {
      identical(lane.matcher.settled, before.matcher.settled + [held])
    } else {
      identical(lane.matcher.settled, before.matcher.settled)
    }
}
