// Which templates are taken, and how a spotter's lanes stand for them.

part of spotter

// Such a template is taken, unless it has a `shortest` above 1 and its shape has a noisy end.
spec fn is_well_formed(template: Template) -> Bool {
  template.shape.size > 0
    and template.limit >= 0.0
    and template.shortest >= 1
    and (if template.longest is some(longest) { longest >= template.shortest })
    and every point in template.shape { point.is_finite() }
}

spec fn Spotter.stands_for_its_templates(self) -> Bool {
  @position >= 0
    and @stream.size == @position
    and are_finite(@stream)
    and @next_number == @templates.size == @registered_at.size == @removed_at.size
    and have_positive_longest(@templates)
    and (every number in 0..@templates.size {
      has_lane(@lanes, number) or has_lane(@retired_lanes, number)
    })
    and @has_lanes_for_the_present()
    and @has_remains_of_the_removed()
}

spec fn Spotter.has_lanes_for_the_present(self) -> Bool {
  are_ranked(@lanes) and every lane in @lanes {
    serves(lane, @templates)
      and not was_removed(lane.rank.template, @removed_at)
      and lane.matcher.position == @position
      and identical(lane.matcher.stream, @stream)
  }
}

// Only a removed template has a retired lane, which holds no alignment or candidate, or leftovers.
spec fn Spotter.has_remains_of_the_removed(self) -> Bool {
  (every lane in @retired_lanes {
    serves(lane, @templates)
      and was_removed(lane.rank.template, @removed_at)
      and lane.matcher.undecided_from() == lane.matcher.position
  })
    and (every leftover: Leftover {
      if @leftovers.has(leftover) {
        was_removed(leftover.found.template, @removed_at)
          and leftover.priority == priority_of(leftover.found, @templates)
      }
    })
    and every number: Int {
      @leftovers.count(number) == 0 or was_removed(number, @removed_at)
    }
}

spec fn Spotter.keeps_numbers_of(self, before: Spotter) -> Bool {
  every number in 0..before.templates.size {
    identical(@templates.get(number), before.templates.get(number))
      and if was_removed(number, before.removed_at) {
        @removed_at.get(number) == before.removed_at.get(number)
      }
  }
}

spec fn serves(lane: Lane, templates: [Template]) -> Bool {
  templates.get(lane.rank.template) is some(template)
    and lane.rank.priority == template.priority
    and lane.backlog == template.backlog
    and lane.shortest == template.shortest
    and lane.matcher.longest == template.longest
    and identical(lane.matcher.limit, template.limit)
    and identical(lane.matcher.shape, template.shape)
}

spec fn are_ranked(lanes: [Lane]) -> Bool {
  every i in 0..lanes.size {
    every j in 0..i {
      lanes[j].rank.priority >= lanes[i].rank.priority
        and lanes[j].rank.template != lanes[i].rank.template
    }
  }
}

spec fn has_lane(lanes: [Lane], number: Int) -> Bool {
  any lane in lanes { lane.rank.template == number }
}

spec fn have_positive_longest(templates: [Template]) -> Bool {
  every template in templates {
    if template.longest is some(longest) { longest >= 1 }
  }
}

spec fn priority_of(found: Match, templates: [Template]) -> Int {
  if templates.get(found.template) is some(template) { template.priority } else { 0 }
}
