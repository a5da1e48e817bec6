// What becomes of each match that a template settles.

part of spotter

// The settled match is too short, has been announced, or overlaps an announced one that's higher.
spec fn is_decided(stretch: Stretch, lane: Lane, history: [Match], templates: [Template]) -> Bool {
  stretch.end - stretch.start < lane.shortest or any found in history {
    if found.template == lane.template {
      identical(found.stretch(), stretch)
    } else {
      priority_of(found, templates) > lane.priority
        and max(stretch.start, found.start) < min(stretch.end, found.end)
    }
  }
}

// The lane's own lists agree with what was announced.
spec fn is_on_record(lane: Lane, history: [Match], templates: [Template]) -> Bool {
  (every rival in lane.rivals {
    has_match(history, rival) and priority_of(rival, templates) > lane.priority
  })
    and (every found in lane.released {
      has_match(history, found) and found.template == lane.template
    })
    and every found in history {
      if found.template == lane.template { has_match(lane.released, found) }
    }
}

spec fn has_match(matches: [Match], found: Match) -> Bool {
  any other in matches { identical(other, found) }
}
