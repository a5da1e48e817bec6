import ./tests/helpers { match_of }

const high = Rank { priority: 1, template: 1 }
const low = Rank { priority: 0, template: 0 }

fn queue_of(spans: [(Int, Int)]) -> Queue {
  var queue = Queue.new()
  for (start, end) in spans { queue.push(Stretch { start, end, distance: 0.0 }) }
  queue
}

fn two_templates() -> Leftovers {
  var leftovers = Leftovers.new()
  leftovers.add(low, queue_of([(1, 3), (5, 6), (8, 9)]))
  leftovers.add(high, queue_of([(4, 6)]))
  leftovers
}

test "of the templates whose oldest match has ended, the first in rank is due" {
  var leftovers = two_templates()
  expect leftovers.first_due(2) is none
  expect leftovers.first_due(5)?.rank == low and leftovers.first_due(6)?.rank == high
  expect leftovers.release(low) == match_of(0, 1, 3) and leftovers.first_due(5) is none
}

test "a checked match isn't due again until something that started before its end has gone" {
  var leftovers = two_templates()
  leftovers.mark_checked(9)
  leftovers.recheck_after(6)
  expect leftovers.first_due(9) is none
  leftovers.recheck_after(5)
  expect leftovers.first_due(9)?.rank == high
}

test "only a higher priority holds a match back" {
  leftovers = two_templates()
  expect [-1, 0, 1].map(priority => leftovers.undecided_from(priority, 9)) == [1, 4, 9]
  expect leftovers.undecided_from(0, 2) == 2
}

test "a rival's match drops just the lower ones that it overlaps" {
  var leftovers = two_templates()
  leftovers.yield_to(match_of(7, 3, 8), priority: 1)
  expect [high, low, low].map(rank => leftovers.release(rank))
    == [match_of(1, 4, 6), match_of(0, 1, 3), match_of(0, 8, 9)]
}

test "a template with no match left is forgotten" {
  var leftovers = two_templates()
  leftovers.add(Rank { priority: 0, template: 2 }, Queue.new())
  _ = leftovers.release(high)
  leftovers.yield_to(match_of(7, 0, 9), priority: 1)
  expect leftovers.by_template.is_empty() and leftovers.undecided_from(-1, 9) == 9
  expect leftovers.first_due(9) is none
}
