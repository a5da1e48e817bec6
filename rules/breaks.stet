// What a registration, a flush and a removal do to a template's view of the stream.

part of spotter

spec fn Spotter.respects_every_break(self) -> Bool {
  (every gap in @flushed_at { gap <= @position })
    and (every removal in @removed_at {
      if removal is some(at) { at <= @position }
    })
    and @every_match(found => @spans_no_break(found))
    // Whatever is still to be announced starts after the last break.
    and (every lane in @lanes { @is_past_breaks(lane.rank.template, lane.undecided_from()) })
    and every leftover: Leftover {
      if @leftovers.has(leftover) {
        @is_past_breaks(leftover.found.template, leftover.found.start)
      }
    }
}

spec fn Spotter.spans_no_break(self, found: Match) -> Bool {
  starts_in_time(found.template, found.start, @registered_at)
    and ends_in_time(found.template, found.end, @removed_at)
    and every gap in @flushed_at { found.end <= gap or gap <= found.start }
}

spec fn Spotter.is_past_breaks(self, number: Int, start: Int) -> Bool {
  starts_in_time(number, start, @registered_at) and every gap in @flushed_at { gap <= start }
}

spec fn was_removed(number: Int, removed_at: [Int?]) -> Bool {
  removed_at.get(number) is some(some(_))
}

// A match with this start has no sample that was fed before the template's registration.
spec fn starts_in_time(number: Int, start: Int, registered_at: [Int]) -> Bool {
  registered_at.get(number) is some(since) and since <= start
}

// A match with this end has no sample that was fed after the template's removal.
spec fn ends_in_time(number: Int, end: Int, removed_at: [Int?]) -> Bool {
  if removed_at.get(number) is some(some(at)) { end <= at }
}

// No matcher has given up its alignments, except when the caller flushed.
spec fn Spotter.breaks_only_when_told(self) -> Bool {
  every lane in @lanes {
    @registered_at.get(lane.rank.template) == lane.matcher.opened_at
      or @flushed_at.has(lane.matcher.opened_at)
  }
}

// What removing the template with this number does to a lane's matcher.
spec fn carries_on(lane: Lane, before: Lane, number: Int) -> Bool {
  lane.rank.template == before.rank.template
    and if lane.rank.template != number {
      identical(lane.matcher, before.matcher)
    } else if before.matcher.candidate is some(held) {
      identical(lane.matcher.settled, before.matcher.settled + [held])
    } else {
      identical(lane.matcher.settled, before.matcher.settled)
    }
}

// Removing the template with this number announced nothing for the others of the same or higher
// priority, and left all that they held.
spec fn Spotter.leaves_peers_alone(self, number: Int, before: Spotter, matches: [Match]) -> Bool {
  Template { priority, .. } = @templates.get(number) else return false
  (every found in matches {
    found.template == number or priority_of(found, @templates) < priority
  })
    and (every kept in before.lanes {
      if kept.rank.template != number and kept.rank.priority >= priority {
        any lane in @lanes { identical(lane, kept) }
      }
    })
    and every leftover: Leftover {
      if before.leftovers.has(leftover) and leftover.priority >= priority {
        @leftovers.has(leftover)
      }
    }
}
