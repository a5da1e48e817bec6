import ./tests/helpers { match_of }

fn lane_for(shape: [F64], limit: F64, backlog: Size = 9) -> Lane {
  matcher = Matcher.new(shape, limit, none, 0, proof_only([]))
  Lane.new(Rank { priority: 0, template: 0 }, backlog, 1, matcher)
}

fn Lane.step_all(edit self, samples: [F64]) {
  for sample in samples { @step(sample) }
}

test "a match waits until none of its samples is contested" {
  var lane = lane_for([1.0, 2.0], 0.0)
  lane.step_all([9.0, 1.0, 2.0])
  expect lane.release(2).is_empty() and lane.undecided_from() == 1
  expect lane.release(3) == [match_of(0, 1, 3)] and lane.undecided_from() == 3
}

test "a rival's match drops the waiting matches that it overlaps, but not those that it touches" {
  var lane = lane_for([1.0, 2.0], 0.0)
  lane.step_all([1.0, 2.0, 1.0, 2.0, 1.0, 2.0])
  lane.yield_to(match_of(0, 2, 4))
  expect lane.release(6) == [match_of(0, 0, 2), match_of(0, 4, 6)]
}

test "a rival's match drops one that was still in progress" {
  var lane = lane_for([1.0, 2.0], 0.0)
  lane.step(1.0)
  lane.yield_to(match_of(0, 0, 1))
  lane.step_all([2.0, 1.0, 2.0])
  expect lane.release(4) == [match_of(0, 2, 4)]
}

// The first two samples are a candidate, which is held for as long as the stream stays at 5.
fn holding_a_candidate() -> Lane {
  var lane = lane_for([0.0, 5.0, 7.0], 4.0)
  lane.step_all([0.0, 5.0, 5.0, 5.0])
  lane
}

test "a held candidate survives rivals' matches that come after it" {
  var lane = holding_a_candidate()
  lane.yield_to(match_of(0, 2, 3))
  lane.yield_to(match_of(0, 3, 4))
  if each(true, false) { lane.step(99.0) } else { lane.flush() }
  expect lane.release(4) == [Match { template: 0, start: 0, end: 2, distance: 4.0 }]
}

test "a held candidate is dropped if it grows over a rival's match" {
  var lane = holding_a_candidate()
  lane.yield_to(match_of(0, 2, 3))
  lane.step(7.0)
  expect lane.release(5).is_empty()
}

test "a rival's later match doesn't save a candidate that an earlier one overlapped" {
  var lane = holding_a_candidate()
  lane.yield_to(match_of(0, 1, 2))
  lane.yield_to(match_of(0, 3, 4))
  lane.flush()
  expect lane.release(4).is_empty()
}

test "matches that overflow the backlog come out early, oldest first" {
  var lane = lane_for([1.0], 0.0, backlog: 2)
  lane.step_all([1.0, 1.0, 1.0, 1.0])
  expect lane.release(1) == [match_of(0, 0, 1), match_of(0, 1, 2, is_early: true)]
  expect lane.release(4) == [match_of(0, 2, 3), match_of(0, 3, 4)]
}
