import random
import ./tests/helpers { floats }

// A match, and the position of the sample that settled it. A flush counts as one more sample.
data Report { stretch: Stretch, at: Int }

fn reports(shape: [F64], limit: F64, stream: [F64], longest: Int? = none) -> List<Report> {
  var matcher = Matcher.new(shape, limit, longest, 0, proof_only([])), found = List<Report>()
  for at, sample in stream {
    for stretch in matcher.step(sample) { found.push(Report { stretch, at }) }
  }

  if matcher.flush() is some(stretch) { found.push(Report { stretch, at: stream.size }) }
  found
}

fn report(start: Int, end: Int, distance: F64, at: Int) -> Report {
  Report { stretch: Stretch { start, end, distance }, at }
}

// A candidate of cost 14 ends at the third sample, and gives way to a better one.
test "the paper's worked example" {
  stream = [5.0, 12.0, 6.0, 10.0, 6.0, 5.0, 13.0]
  expect reports([11.0, 6.0, 9.0, 4.0], 15.0, stream) == [report(1, 5, 6.0, 6)]
}

test "a stretched copy and a compressed one are found, each as soon as it ends" {
  stream = [9.0, 1.0, 2.0, 2.0, 2.0, 2.0, 3.0, 9.0, 1.0, 2.0, 3.0]
  expect reports([1.0, 2.0, 2.0, 3.0], 0.0, stream)
    == [report(1, 7, 0.0, 6), report(8, 11, 0.0, 10)]
}

test "a distance that equals the limit is a match" {
  expect reports([0.0, 10.0], 4.0, [0.0, 12.0]) == [report(0, 2, 4.0, 1)]
  expect reports([0.0, 10.0], 3.99, [0.0, 12.0]).is_empty()
}

test "a flat lead-in and a flat tail are left out" {
  stream = [0.0, 0.0, 0.0, 0.0, 5.0, 0.0, 0.0, 0.0]
  expect reports([0.0, 0.0, 5.0, 0.0], 1.0, stream) == [report(3, 6, 0.0, 5)]
}

test "one sample can settle two matches" {
  expect reports([2.0, 2.0, 2.0], 6.0, [1.0, 2.0]) == [report(0, 1, 3.0, 1), report(1, 2, 0.0, 1)]
}

// 0..3 has distance 0 too, but loses nothing by starting at 1, so it doesn't hold 0..1 back.
test "a match is settled if a closer stretch can do as well without its samples" {
  expect reports([4.0, 3.0], 4.0, [4.0, 4.0, 3.0]) == [report(0, 1, 1.0, 1), report(1, 3, 0.0, 2)]
}

// Here 0..3 is closer than 1..3, so the first sample is needed.
test "a match is held if a closer stretch needs its samples" {
  expect reports([4.0, 5.0, 3.0], 4.0, [4.0, 5.0, 3.0]) == [report(0, 3, 0.0, 2)]
}

test "a difference too large to square is no match, and does no harm" {
  huge = F64.max_value()
  expect reports([-huge, 1.0], 1e300, [huge, huge, -huge, 1.0]) == [report(2, 4, 0.0, 3)]
}

// With so few levels, ties and near misses are common.
type Level = Int where 0 <= it <= 4
type Shape = List<Level> where 1 <= it.size <= 5
type Stream = List<Level> where it.size <= 24
type Limit = Int where 0 <= it <= 12
type Longest = Int where 1 <= it <= 8

// The textbook time-warping distance between two whole sequences.
fn warping_distance(xs: [F64], ys: [F64]) -> F64 {
  var costs = List.filled(xs.size + 1, List.filled(ys.size + 1, F64.infinity()))
  costs[0][0] = 0.0
  for i, x in xs {
    for j, y in ys {
      costs[i + 1][j + 1] =
        (x - y) * (x - y) + min(costs[i][j], min(costs[i][j + 1], costs[i + 1][j]))
    }
  }

  costs[xs.size][ys.size]
}

// What a matcher is checked against.
data Textbook {
  // The distance of each stretch, by its start and then its end. An empty one is infinitely far.
  distances: List<List<F64>>,
  longest: Int?,
}

fn Textbook.new(shape: [F64], stream: [F64], longest: Int?) -> Textbook {
  distances = List.filled_by(stream.size, start => List.filled_by(stream.size + 1, end => {
    if start < end { warping_distance(stream[start..end], shape) } else { F64.infinity() }
  }))

  Textbook { distances, longest }
}

// Rule 7 in NOTES.md: it isn't too long, and no too-long stretch with the same end is closer.
// These tests' samples are whole numbers, so nothing is rounded.
fn Textbook.is_in_sight(self, start: Int, end: Int) -> Bool {
  most = @longest else return true
  end - start <= most
    and @distances[..max(end - most, 0)].all(too_long => too_long[end] >= @distances[start][end])
}

fn check_against_every_stretch(shape: [F64], limit: F64, stream: [F64], longest: Int? = none) {
  found = reports(shape, limit, stream, longest)
  textbook = Textbook.new(shape, stream, longest)
  for index, Report { stretch, at } in found {
    exact = textbook.distances[stretch.start][stretch.end]
    expect exact <= stretch.distance <= limit and stretch.end <= at + 1
    if index > 0 { expect found[index - 1].stretch.end <= stretch.start }
    if longest is some(most) {
      expect stretch.end - stretch.start <= most and at + 1 - stretch.end < most
    }

    // Unless it began while the match before it was held, only a too-long stretch can have hidden a
    // better one.
    clear_from = if index == 0 { 0 } else { found[index - 1].at + 1 }
    if stretch.start >= clear_from and textbook.is_in_sight(stretch.start, stretch.end) {
      expect stretch.distance == exact
    }

    for end in clear_from + 1..=stretch.end {
      for start in clear_from..end {
        if not textbook.is_in_sight(start, end) { continue }
        distance = textbook.distances[start][end]
        expect distance >= stretch.distance

        // A tie goes to the earliest end, and then to the latest start.
        if end < stretch.end or start > stretch.start { expect distance > stretch.distance }
      }
    }

    check_settled(found[index], clear_from, textbook)
  }

  check_none_passes(found, limit, textbook)
}

// Rule 5 in NOTES.md. A closer stretch was still unfinished when the match was settled, and loses
// nothing by starting after the match.
fn check_settled(found: Report, clear_from: Int, textbook: Textbook) {
  for start in clear_from..textbook.distances.size {
    for end, distance in textbook.distances[start] {
      if distance < found.stretch.distance and textbook.is_in_sight(start, end) {
        expect end > found.at
        expect textbook.distances[found.stretch.end..].any(later => later[end] <= distance)
      }
    }
  }
}

// Rule 8. For each stretch within the limit, a match that's at least as close is settled by one of
// its samples, or else is the very next to be settled.
fn check_none_passes(found: [Report], limit: F64, textbook: Textbook) {
  for start, by_end in textbook.distances {
    for end, distance in by_end {
      if distance <= limit and textbook.is_in_sight(start, end) {
        nearby = found[found.count(other => other.at < start)..]
        during = nearby.count(other => other.at < end)
        expect nearby.first_items(during + 1).any(other => other.stretch.distance <= distance)
      }
    }
  }
}

test "a matcher agrees with the distance of every stretch" (
  shape: Shape,
  limit: Limit,
  stream: Stream,
) {
  check_against_every_stretch(floats(shape), F64(limit), floats(stream))
}

test "a matcher agrees with the distances in every stream of six samples at three levels" {
  shape = each([0.0, 2.0, 1.0], [1.0, 1.0, 0.0], [0.0, 2.0, 0.0])
  limit = each(0.0, 2.0, 5.0)
  for number in 0..3.pow(6) {
    check_against_every_stretch(shape, limit, List.filled_by(6, at => F64(number / 3.pow(at) % 3)))
  }
}

test "with a longest, a matcher agrees with the distance of every stretch in sight" (
  shape: Shape,
  limit: Limit,
  stream: Stream,
  longest: Longest,
) {
  check_against_every_stretch(floats(shape), F64(limit), floats(stream), longest)
}

test "with a longest, a matcher agrees with the distances in every stream of six samples" {
  shape = each([0.0, 2.0, 1.0], [1.0, 1.0, 0.0], [1.0, 0.0, 2.0, 0.0])
  limit = each(0.0, 2.0, 5.0)
  longest = each(1..5)
  for number in 0..3.pow(6) {
    check_against_every_stretch(
      shape,
      limit,
      List.filled_by(6, at => F64(number / 3.pow(at) % 3)),
      longest,
    )
  }
}

// Rule 9 in NOTES.md, which is about the alignments that start after a candidate's end.
fn check_later_stretches(shape: [F64], limit: F64, stream: [F64], longest: Int?) {
  textbook = Textbook.new(shape, stream, longest)
  var matcher = Matcher.new(shape, limit, longest, 0, proof_only([])), latest: Stretch? = none
  for at, sample in stream {
    fence = latest?.end else 0
    if matcher.step(sample).last() is some(settled) { latest = settled }
    if matcher.candidate is some(held) { latest = held }

    ending_here = textbook.distances.map(by_end => by_end[at + 1])
    closest = ending_here[fence..].min() else panic("a stretch starts at this sample")
    is_seen = List.filled_by(at + 1, start => start).any(start => {
      ending_here[start] == closest and textbook.is_in_sight(start, at + 1)
    })

    if is_seen and closest <= limit and ending_here[..fence].all(distance => closest < distance) {
      expect latest is some(newest) and newest.end == at + 1 and newest.distance == closest
    }
  }
}

test "a stretch after a candidate is found, unless one that starts sooner is as close" (seed: u32) {
  // With limits this generous, later alignments are often far dearer than the candidate.
  var rng = random.new(seed)
  for _ in 0..20 {
    shape = List.filled_by(2 + rng.below(4), _ => F64(rng.below(5)))
    stream = List.filled_by(20, _ => F64(rng.below(5)))
    limit = F64(rng.below(30))
    check_later_stretches(shape, limit, stream, none)
    check_later_stretches(shape, limit, stream, 1 + rng.below(8))
  }
}

// The alignment from 1 costs 4 while the first sample is still held at 1.
test "an alignment that starts behind a held candidate keeps its own cost" {
  expect reports([0.0, 1.0], 9.0, [0.0, 2.0, 3.0]) == [report(0, 1, 1.0, 1), report(1, 3, 8.0, 2)]
}

// Each point is at a level of its own, so an exact copy has just one alignment.
fn stairs(size: Size) -> List<F64> { List.filled_by(size, at => F64(at)) }

test "every point of a long template can stretch" {
  size = each(41, 300, 2000)
  stream = stairs(size).flat_map(point => [point, point, point])
  end = stream.size - 2
  expect reports(stairs(size), 0.0, stream) == [report(2, end, 0.0, end - 1)]
}

test "every point of a long template can share a sample" {
  size = each(41, 300, 2000)
  shape = stairs(size).flat_map(point => [point, point, point])
  expect reports(shape, 0.0, stairs(size)) == [report(0, size, 0.0, size - 1)]
}

test "a noisy copy of a long template has the textbook distance" (seed: u32) {
  var rng = random.new(seed)
  shape = stairs(41 + rng.below(60))
  stream = shape.flat_map(point => List.filled_by(rng.below(4), _ => point + rng.float() - 0.5))
  whole = warping_distance(stream, shape)
  found = reports(shape, whole, stream)
  expect found is [Report { stretch, .. }]
    and stretch.distance == warping_distance(stream[stretch.start..stretch.end], shape)
}
