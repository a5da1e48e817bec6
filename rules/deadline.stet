// How long a match may stay undecided, which is rule 15 in NOTES.md.

part of spotter

// How many samples after its end a match may be announced, if it has a deadline.
spec fn deadline(number: Int, end: Int, templates: [Template], removed_at: [Int?]) -> Int? {
  template = try templates.get(number)
  longest = try template.longest
  if not are_bounded_above(template.priority, end, templates, removed_at) { return none }
  max(longest - 1, 2 * sum_above(template.priority, end, templates, removed_at))
}

// This and the next leave out the templates that were removed before the match's end.
spec fn are_bounded_above(
  priority: Int,
  end: Int,
  templates: [Template],
  removed_at: [Int?],
) -> Bool {
  every number, other in templates {
    other.priority <= priority
      or other.longest is not none
      or not ends_in_time(number, end, removed_at)
  }
}

// The sum of the higher templates' `longest`, each less 1.
spec fn sum_above(priority: Int, end: Int, templates: [Template], removed_at: [Int?]) -> Int {
  claim if have_positive_longest(templates) { result >= 0 }

  other = templates.last() else return 0
  number = templates.size - 1
  rest = sum_above(priority, end, templates[..number], removed_at)
  if other.priority > priority
      and ends_in_time(number, end, removed_at)
      and other.longest is some(most) {
    rest + most - 1
  } else {
    rest
  }
}

spec fn Spotter.is_on_time(self, found: Match) -> Bool {
  if deadline(found.template, found.end, @templates, @removed_at) is some(wait) {
    @position <= found.end + wait
  }
}

// No match that's still held or waiting has reached its deadline.
spec fn Spotter.has_nothing_overdue(self) -> Bool {
  (every lane in @lanes {
    every end in lane.earliest_end()..=@position { @has_time_left(lane.rank.template, end) }
  })
    and every leftover: Leftover {
      if @leftovers.has(leftover) { @has_time_left(leftover.found.template, leftover.found.end) }
    }
}

spec fn Spotter.has_time_left(self, number: Int, end: Int) -> Bool {
  if deadline(number, end, @templates, @removed_at) is some(wait) { @position < end + wait }
}
