// Defines what time warping means, for the claims to use. None of this runs, and it knows nothing
// of columns or candidates. Costs are added up in F64, from the first pair to the last.

part proofs/warping

// Whether some alignment of all the samples with all the points has exactly this cost. It pairs the
// first with the first and the last with the last, and each pair moves on a sample, a point or
// both.
pub spec fn is_cost(cost: F64, samples: [F64], points: [F64]) -> Bool {
  decreases samples.size + points.size

  if samples.size == 0 or points.size == 0 { return false }
  m = samples.size - 1
  n = points.size - 1
  any before: F64 {
    identical(cost, before + square(samples[m] - points[n]))
      and ((m == 0 and n == 0 and identical(before, 0.0))
        or is_cost(before, samples, points[..n])
        or is_cost(before, samples[..m], points[..n])
        or is_cost(before, samples[..m], points))
  }
}

pub spec fn square(difference: F64) -> F64 { difference * difference }

// The textbook time-warping distance.
pub spec fn distance(samples: [F64], points: [F64]) -> F64 {
  decreases samples.size + points.size

  if samples.size == 0 and points.size == 0 { return 0.0 }
  if samples.size == 0 or points.size == 0 { return F64.infinity() }
  m = samples.size - 1
  n = points.size - 1
  lesser(
    lesser(distance(samples, points[..n]), distance(samples[..m], points[..n])),
    distance(samples[..m], points),
  ) + square(samples[m] - points[n])
}

pub spec fn lesser(a: F64, b: F64) -> F64 {
  if b < a { b } else { a }
}

pub spec fn are_finite(numbers: [F64]) -> Bool {
  every number in numbers { number.is_finite() }
}

// Rule 7 in NOTES.md, for the stretch from start to the stream's end: it isn't too long, and nor
// is any with the same end that's closer.
pub spec fn is_in_sight(stream: [F64], shape: [F64], start: Int, longest: Int?) -> Bool {
  if longest is some(most) { stream.size - earliest_closer(stream, shape, start) <= most }
}

// The same for the shape's first few points. Short of them all, it needs room for one more sample.
pub spec fn stays_in_sight(
  stream: [F64],
  shape: [F64],
  points: Int,
  start: Int,
  longest: Int?,
) -> Bool {
  0 <= points <= shape.size
    and if longest is some(most) {
      samples = stream.size - earliest_closer(stream, shape[..points], start)
      if points == shape.size { samples <= most } else { samples < most }
    }
}

// Of the stretches that end with the stream, the first to start that's closer than the one from
// start, rounding aside. If none that starts sooner is, it's start itself.
//
// Rounding can make two costs equal when the same is added to both. So this goes back along the
// best alignment from start, and counts a stretch that reached any of its pairs for strictly less.
// In exact arithmetic, that's the same as being closer. In F64, it's at least as close in the end,
// as `earliest_closer_is_as_close` shows.
pub spec fn earliest_closer(stream: [F64], points: [F64], start: Int) -> Int {
  decreases stream.size + points.size

  claim min(start, 0) <= result <= start

  if not (0 <= start < stream.size) or points.size == 0 { return start }
  before = stream[..stream.size - 1]
  fewer = points[..points.size - 1]
  least = cost_to_reach(stream, points, start)
  further_back = if distance(stream[start..], fewer) <= least {
    earliest_closer(stream, fewer, start)
  } else if distance(before[start..], fewer) <= least {
    earliest_closer(before, fewer, start)
  } else {
    earliest_closer(before, points, start)
  }

  min(further_back, first_to_reach_for_less(stream, points, least, start))
}

// The first start before until that reaches the last pair for less than this cost, or else until.
spec fn first_to_reach_for_less(stream: [F64], points: [F64], cost: F64, until: Int) -> Int {
  decreases until

  claim min(until, 0) <= result <= until
  claim result == until or cost_to_reach(stream, points, result) < cost
  claim every start in 0..result { not (cost_to_reach(stream, points, start) < cost) }

  if until <= 0 { return until }
  first = first_to_reach_for_less(stream, points, cost, until - 1)
  if first < until - 1 or cost_to_reach(stream, points, until - 1) < cost { first } else { until }
}

// The distance of the samples from start on, without what their last pair adds.
pub spec fn cost_to_reach(stream: [F64], points: [F64], start: Int) -> F64 {
  if not (0 <= start < stream.size) or points.size == 0 { return F64.infinity() }
  before = stream[..stream.size - 1]
  fewer = points[..points.size - 1]
  lesser(
    lesser(distance(stream[start..], fewer), distance(before[start..], fewer)),
    distance(before[start..], points),
  )
}

// Of the alignments that start in from..cut, end with the stream at any point of the shape and stay
// in sight, none that costs less than the bound needs the samples before the cut. One that starts
// later does as well.
pub spec fn can_cut(
  stream: [F64],
  shape: [F64],
  from: Int,
  cut: Int,
  bound: F64,
  longest: Int?,
) -> Bool {
  0 <= from and 0 <= cut <= stream.size and every start in from..cut {
    every points in 1..=shape.size {
      if stays_in_sight(stream, shape, points, start, longest) {
        can_start_later(stream, shape[..points], start, cut, bound)
      }
    }
  }
}

pub spec fn can_start_later(
  stream: [F64],
  points: [F64],
  start: Int,
  cut: Int,
  bound: F64,
) -> Bool {
  0 <= start <= cut <= stream.size
    and if distance(stream[start..], points) < bound {
      any later in cut..stream.size {
        distance(stream[later..], points) <= distance(stream[start..], points)
      }
    }
}

// Once that's so, it stays so whatever comes next. This is what makes a match settled.
pub proof fn cut_is_final(
  stream: [F64],
  more: [F64],
  shape: [F64],
  from: Int,
  cut: Int,
  bound: F64,
  longest: Int?,
) {
  require are_finite(stream), are_finite(more), are_finite(shape)
  require can_cut(stream, shape, from, cut, bound, longest)
  decreases more.size

  claim can_cut(stream + more, shape, from, cut, bound, longest)

  if more.size == 0 { return }
  sooner = more[..more.size - 1]
  cut_is_final(stream, sooner, shape, from, cut, bound, longest)
  prove identical((stream + more)[..stream.size + sooner.size], stream + sooner)
  prove every start in from..cut {
    every points in 1..=shape.size {
      if stays_in_sight(stream + more, shape, points, start, longest) {
        can_start_later(stream + more, shape[..points], start, cut, bound)
      }
    }
  } by {
    cut_survives_a_sample(stream + more, shape, start, cut, bound, longest, shape.size)
  }
}
