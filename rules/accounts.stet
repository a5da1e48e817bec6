// What becomes of each match that a template settles.

part of spotter

spec fn Spotter.accounts_for_every_match(self) -> Bool {
  (every lane in @lanes {
    lane.loses_nothing() and is_on_record(lane, @history, @templates) and @accounts_for(lane)
  }) and every lane in @retired_lanes { @accounts_for(lane) }
}

// Each match that the lane's matcher has settled is waiting or decided, and its template has no
// others.
spec fn Spotter.accounts_for(self, lane: Lane) -> Bool {
  (every stretch in lane.matcher.settled {
    @is_waiting(stretch, lane) or is_decided(stretch, lane, @history, @templates)
  })
    and @every_match(found => {
      if found.template == lane.rank.template { has_stretch(lane.matcher.settled, found.stretch()) }
    })
}

spec fn Spotter.is_waiting(self, stretch: Stretch, lane: Lane) -> Bool {
  if was_removed(lane.rank.template, @removed_at) {
    @leftovers.has(leftover_of(lane.rank, stretch))
  } else {
    has_stretch(lane.waiting.items(), stretch)
  }
}

// The settled match is too short, has been announced, or overlaps an announced one that's higher.
spec fn is_decided(stretch: Stretch, lane: Lane, history: [Match], templates: [Template]) -> Bool {
  stretch.end - stretch.start < lane.shortest or any found in history {
    if found.template == lane.rank.template {
      identical(found.stretch(), stretch)
    } else {
      priority_of(found, templates) > lane.rank.priority
        and stretch.shares_a_sample_with(found.start, found.end)
    }
  }
}

// The lane's own lists agree with what was announced.
spec fn is_on_record(lane: Lane, history: [Match], templates: [Template]) -> Bool {
  (every rival in lane.rivals {
    has_match(history, rival) and priority_of(rival, templates) > lane.rank.priority
  })
    and (every found in lane.released {
      has_match(history, found) and found.template == lane.rank.template
    })
    and every found in history {
      if found.template == lane.rank.template { has_match(lane.released, found) }
    }
}

spec fn has_match(matches: [Match], found: Match) -> Bool {
  any other in matches { identical(other, found) }
}
