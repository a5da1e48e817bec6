// Which templates are taken, and how a spotter's lanes stand for them.

part of spotter

spec fn is_usable(template: Template) -> Bool {
  template.shape.size > 0
    and template.limit >= 0.0
    and template.shortest >= 1
    and (if template.longest is some(longest) { longest >= template.shortest })
    and every point in template.shape { point.is_finite() }
}

spec fn serves(lane: Lane, templates: [Template]) -> Bool {
  templates.get(lane.template) is some(template)
    and lane.priority == template.priority
    and lane.backlog == template.backlog
    and lane.shortest == template.shortest
    and lane.matcher.longest == template.longest
    and identical(lane.matcher.limit, template.limit)
    and identical(lane.matcher.shape, template.shape)
}

spec fn are_ranked(lanes: [Lane]) -> Bool {
  every i in 0..lanes.size {
    every j in 0..i {
      lanes[j].priority >= lanes[i].priority and lanes[j].template != lanes[i].template
    }
  }
}

spec fn has_lane(lanes: [Lane], number: Int) -> Bool {
  any lane in lanes { lane.template == number }
}

spec fn have_positive_longest(templates: [Template]) -> Bool {
  every template in templates {
    if template.longest is some(longest) { longest >= 1 }
  }
}

spec fn priority_of(found: Match, templates: [Template]) -> Int {
  if templates.get(found.template) is some(template) { template.priority } else { 0 }
}
