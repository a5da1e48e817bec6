import ./tests/helpers {
  exactly, feed_singly, five, floats, match_of, nan, staller, steady, watching,
}

test "each match has its template's number" {
  var spotter = Spotter.new()
  rise = spotter.register(exactly([1.0, 2.0, 3.0]))
  fall = spotter.register(exactly([3.0, 2.0, 1.0]))
  expect rise == 0 and fall == 1

  found = feed_singly(edit spotter, [1.0, 2.0, 2.0, 3.0, 2.0, 1.0])
  expect found == [match_of(rise, 0, 4), match_of(fall, 3, 6)]
  expect spotter.position == 6
}

test "a template that's registered late sees only what follows" {
  var spotter = Spotter.new()
  expect feed_singly(edit spotter, [1.0, 2.0, 1.0]).is_empty()
  rise = spotter.register(exactly([1.0, 2.0]))
  expect feed_singly(edit spotter, [2.0, 1.0, 2.0]) == [match_of(rise, 4, 6)]
}

test "every call works with no template, both before the first and after the last" {
  var spotter = Spotter.new()
  expect spotter.feed_all([]).is_empty() and spotter.flush().is_empty() and spotter.position == 0
  expect spotter.feed(5.0).is_empty()
  expect spotter.feed(nan) fails BadSample { position: 1 }
  expect spotter.remove(0) fails :never_given_out(0)
  expect spotter.register(five) == 0
  expect spotter.feed(5.0) == [match_of(0, 1, 2)]
  expect spotter.remove(0).is_empty()
  expect spotter.feed(5.0).is_empty() and spotter.position == 3
  expect spotter.flush().is_empty()
}

test "a flush announces what was held, once" {
  var spotter = watching([Template { shape: [0.0, 2.0], limit: 4.0 }])
  expect spotter.feed(0.0).is_empty()
  expect spotter.flush() == [match_of(0, 0, 1, distance: 4.0)]
  expect spotter.flush().is_empty()
}

test "no match spans a flush" {
  var spotter = watching([exactly([1.0, 2.0])])
  expect spotter.feed(1.0).is_empty() and spotter.flush().is_empty()
  expect feed_singly(edit spotter, [2.0, 1.0, 2.0]) == [match_of(0, 2, 4)]
}

test "an infinite limit finds the closest stretches, however far off" {
  var spotter = watching([Template { shape: [0.0], limit: F64.infinity() }])
  expect spotter.feed(1000.0) == [Match { template: 0, start: 0, end: 1, distance: 1e6 }]
  expect spotter.feed(F64.max_value()).map(found => found.distance) == [F64.infinity()]
}

// With so few levels, matches are common and often overlap.
type Level = Int where 0 <= it <= 3
type Shape = List<Level> where 1 <= it.size <= 4
type Limit = Int where 0 <= it <= 5
type Priority = Int where -1 <= it <= 1
type Backlog = Int where 0 <= it <= 3

data Sketch { shape: Shape, limit: Limit, priority: Priority, backlog: Backlog }

type Sketches = List<Sketch> where it.size <= 5
type Batch = List<Level> where it.size <= 12
type Batches = List<Batch> where it.size <= 12

fn Sketch.template(self) -> Template {
  Template { shape: floats(@shape), limit: F64(@limit), priority: @priority, backlog: @backlog }
}

test "batches give the same announcements as single samples" (
  sketches: Sketches,
  batches: Batches,
) {
  templates = sketches.map(sketch => sketch.template())
  var batched = watching(templates), single = watching(templates)
  for batch in batches {
    expect batched.feed_all(floats(batch)) == feed_singly(edit single, floats(batch))
    expect batched.position == single.position
  }

  expect batched.flush() == single.flush()
}

type Length = Int where 1 <= it <= 4
type Call = batch(Batch) | bad_batch(Batch, Batch) | bad_sample | bad_template | noisy_template
type Calls = List<Call> where it.size <= 16

test "the same samples taken give the same announcements, whatever was refused in between" (
  sketches: Sketches,
  calls: Calls,
  shortest: Length,
  longest: Length?,
) {
  templates = sketches.map(sketch => Template {
    ..sketch.template(),
    shortest: min(shortest, longest else shortest),
    longest,
  })

  var troubled = watching(templates), single = watching(templates)
  for call in calls {
    match call {
      :batch(batch) =>
        expect troubled.feed_all(floats(batch)) == feed_singly(edit single, floats(batch))
      :bad_batch(before, after) => {
        batch = floats(before) + [nan] + floats(after)
        expect troubled.feed_all(batch) fails BadSample { .. }
      }
      :bad_sample => expect troubled.feed(F64.infinity()) fails BadSample { .. }
      :bad_template =>
        expect troubled.register(Template { ..exactly([1.0], 9), longest: 0 }) fails :bad_longest
      :noisy_template => {
        noisy = Template { ..exactly([1.0, 0.0, 10.0], 9), shortest: 2 }
        expect troubled.register(noisy) fails :noisy_start
      }
    }
  }

  expect troubled.flush() == single.flush()
}

test "a match can last for any number of samples, and through a registration" {
  var spotter = watching([Template { ..staller, priority: 0 }])
  plateau = steady(100_000, 5.0)
  expect spotter.feed_all([0.0] + plateau).is_empty()
  _ = spotter.register(exactly([77.0], priority: each(-1, 1)))
  expect spotter.feed_all(plateau + [9.0]) == [match_of(0, 0, 200_002)]
}

test "a removed template is forgotten by the very call that decides its last match" {
  var spotter = watching([staller, five, exactly([7.0])])
  expect spotter.feed_all([0.0, 5.0]).is_empty()
  expect spotter.remove(2).is_empty() and spotter.remove(1).is_empty()
  expect spotter.lanes.map(lane => lane.rank.template) == [0]

  // These lines are claims because they use the claims' terms. A test runs them like `expect`.
  claim spotter.leftovers.has(Leftover { priority: 0, found: match_of(1, 1, 2) })
  claim spotter.leftovers.size() == 1

  _ = match each(0..4) {
    0 => spotter.feed(9.0)
    1 => spotter.feed_all([99.0])
    2 => spotter.flush()
    else => spotter.remove(0)
  }

  expect spotter.lanes.all(lane => lane.rank.template == 0)
  claim spotter.leftovers.size() == 0
  expect spotter.remove(1) fails :already_removed(1)
  expect spotter.register(five) == 3
}
