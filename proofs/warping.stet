// Lemmas about time warping, and about the floats that it adds up.

part of warping

// The cheapest alignment from start reached its last pair from one of three places. A later start
// did as well up to there, and can take the same last step.
proof fn cut_survives_a_sample(
  stream: [F64],
  shape: [F64],
  start: Int,
  cut: Int,
  bound: F64,
  longest: Int?,
  rows: Int,
) {
  require are_finite(stream),
    are_finite(shape),
    0 <= start < cut < stream.size,
    0 <= rows <= shape.size
  require every points in 1..=shape.size {
    if stays_in_sight(stream[..stream.size - 1], shape, points, start, longest) {
      can_start_later(stream[..stream.size - 1], shape[..points], start, cut, bound)
    }
  }

  decreases rows

  claim every points in 1..=rows {
    if is_in_sight(stream, shape[..points], start, longest) {
      can_start_later(stream, shape[..points], start, cut, bound)
    }
  }

  if rows == 0 { return }
  cut_survives_a_sample(stream, shape, start, cut, bound, longest, rows - 1)
  before = stream[..stream.size - 1]
  last_pair(stream, shape, start, rows)
  total = distance(stream[start..], shape[..rows])
  added = square(stream[stream.size - 1] - shape[rows - 1])
  below = distance(stream[start..], shape[..rows - 1])
  diagonal = distance(before[start..], shape[..rows - 1])
  left = distance(before[start..], shape[..rows])
  least = lesser(lesser(below, diagonal), left)
  if not (total < bound and is_in_sight(stream, shape[..rows], start, longest)) { return }
  sight_steps_back(stream, shape, start, rows)
  if below <= least {
    prove rows > 1 and below + added <= total and below < bound
    prove can_start_later(stream, shape[..rows - 1], start, cut, bound)
    prove every later in cut..stream.size {
      if distance(stream[later..], shape[..rows - 1]) <= below {
        distance(stream[later..], shape[..rows]) <= total
      }
    } by {
      last_pair(stream, shape, later, rows)
      sum_is_monotone(distance(stream[later..], shape[..rows - 1]), below, added)
    }
  } else if diagonal <= least {
    prove rows > 1 and diagonal + added <= total and diagonal < bound
    prove can_start_later(before, shape[..rows - 1], start, cut, bound)
    prove every later in cut..before.size {
      if distance(before[later..], shape[..rows - 1]) <= diagonal {
        distance(stream[later..], shape[..rows]) <= total
      }
    } by {
      last_pair(stream, shape, later, rows)
      sum_is_monotone(distance(before[later..], shape[..rows - 1]), diagonal, added)
    }
  } else {
    prove left + added <= total and left < bound
    prove can_start_later(before, shape[..rows], start, cut, bound)
    prove every later in cut..before.size {
      if distance(before[later..], shape[..rows]) <= left {
        distance(stream[later..], shape[..rows]) <= total
      }
    } by {
      last_pair(stream, shape, later, rows)
      sum_is_monotone(distance(before[later..], shape[..rows]), left, added)
    }
  }
}

// One step of `earliest_closer`, for the samples from start on and the first rows of the shape.
pub proof fn sight_steps_back(stream: [F64], shape: [F64], start: Int, rows: Int) {
  require 0 <= start < stream.size, 1 <= rows <= shape.size

  spec before = stream[..stream.size - 1]
  spec earliest = earliest_closer(stream, shape[..rows], start)
  spec below = distance(stream[start..], shape[..rows - 1])
  spec diagonal = distance(before[start..], shape[..rows - 1])
  spec least = lesser(lesser(below, diagonal), distance(before[start..], shape[..rows]))
  spec further_back = if below <= least {
    earliest_closer(stream, shape[..rows - 1], start)
  } else if diagonal <= least {
    earliest_closer(before, shape[..rows - 1], start)
  } else {
    earliest_closer(before, shape[..rows], start)
  }

  claim identical(least, cost_to_reach(stream, shape[..rows], start))
  claim earliest <= further_back
  claim earliest == further_back or cost_to_reach(stream, shape[..rows], earliest) < least
  claim every older in 0..earliest { not (cost_to_reach(stream, shape[..rows], older) < least) }
}

// An alignment reaches its last pair from one of three places.
pub proof fn reach_is_least(stream: [F64], shape: [F64], start: Int, rows: Int) {
  require are_finite(stream), are_finite(shape), 0 <= start < stream.size, 1 <= rows <= shape.size

  spec before = stream[..stream.size - 1]
  spec least = cost_to_reach(stream, shape[..rows], start)

  claim least <= distance(stream[start..], shape[..rows - 1])
  claim least <= distance(before[start..], shape[..rows - 1])
  claim least <= distance(before[start..], shape[..rows])

  last_pair(stream, shape, start, rows)
}

// So a stretch is only out of sight if it's too long, or one that's too long is at least as close.
pub proof fn earliest_closer_is_as_close(stream: [F64], shape: [F64], start: Int, rows: Int) {
  require are_finite(stream), are_finite(shape), 0 <= start <= stream.size, 0 <= rows <= shape.size
  decreases stream.size + rows

  spec earliest = earliest_closer(stream, shape[..rows], start)

  claim distance(stream[earliest..], shape[..rows]) <= distance(stream[start..], shape[..rows])

  if start == stream.size or rows == 0 { return }
  before = stream[..stream.size - 1]
  earliest_closer_is_as_close(stream, shape, start, rows - 1)
  earliest_closer_is_as_close(before, shape, start, rows - 1)
  earliest_closer_is_as_close(before, shape, start, rows)
  sight_steps_back(stream, shape, start, rows)
  last_pair(stream, shape, earliest, rows)
  sum_is_monotone(
    cost_to_reach(stream, shape[..rows], earliest),
    cost_to_reach(stream, shape[..rows], start),
    square(stream[stream.size - 1] - shape[rows - 1]),
  )
}

// One step of `distance`, for the samples from start on and the first rows of the shape.
pub proof fn last_pair(stream: [F64], shape: [F64], start: Int, rows: Int) {
  require are_finite(stream), are_finite(shape), 0 <= start < stream.size, 1 <= rows <= shape.size

  spec before = stream[..stream.size - 1]
  spec total = distance(stream[start..], shape[..rows])
  spec added = square(stream[stream.size - 1] - shape[rows - 1])
  spec below = distance(stream[start..], shape[..rows - 1])
  spec diagonal = distance(before[start..], shape[..rows - 1])
  spec left = distance(before[start..], shape[..rows])
  spec least = lesser(lesser(below, diagonal), left)

  claim below >= 0.0 and diagonal >= 0.0 and left >= 0.0 and added >= 0.0
  claim identical(total, least + added) and least <= total
  claim total <= below + added and total <= diagonal + added and total <= left + added

  distance_is_a_number(stream[start..], shape[..rows - 1])
  square_is_a_number(stream[stream.size - 1], shape[rows - 1])
  sum_is_monotone(least, below, added)
  sum_is_monotone(least, diagonal, added)
  sum_is_monotone(least, left, added)
}

// No alignment costs less than the distance.
pub proof fn distance_is_least(cost: F64, samples: [F64], points: [F64]) {
  require are_finite(samples), are_finite(points), is_cost(cost, samples, points)
  decreases samples.size + points.size

  claim distance(samples, points) <= cost

  m = samples.size - 1
  n = points.size - 1
  last_pair(samples, points, 0, points.size)
  added = square(samples[m] - points[n])
  prove every before: F64 {
    if is_cost(before, samples, points[..n]) { distance(samples, points) <= before + added }
  } by {
    distance_is_least(before, samples, points[..n])
    sum_is_monotone(distance(samples, points[..n]), before, added)
  }

  prove every before: F64 {
    if is_cost(before, samples[..m], points[..n]) { distance(samples, points) <= before + added }
  } by {
    distance_is_least(before, samples[..m], points[..n])
    sum_is_monotone(distance(samples[..m], points[..n]), before, added)
  }

  prove every before: F64 {
    if is_cost(before, samples[..m], points) { distance(samples, points) <= before + added }
  } by {
    distance_is_least(before, samples[..m], points)
    sum_is_monotone(distance(samples[..m], points), before, added)
  }
}

// It may be infinite, but it's never a NaN.
proof fn distance_is_a_number(samples: [F64], points: [F64]) {
  require are_finite(samples), are_finite(points)
  decreases samples.size + points.size

  claim distance(samples, points) >= 0.0

  if samples.size == 0 or points.size == 0 { return }
  m = samples.size - 1
  n = points.size - 1
  distance_is_a_number(samples, points[..n])
  distance_is_a_number(samples[..m], points[..n])
  distance_is_a_number(samples[..m], points)
  square_is_a_number(samples[m], points[n])
  least = lesser(
    lesser(distance(samples, points[..n]), distance(samples[..m], points[..n])),
    distance(samples[..m], points),
  )
  sum_is_monotone(least, least, square(samples[m] - points[n]))
}

proof fn square_is_a_number(sample: F64, point: F64) {
  require sample.is_finite(), point.is_finite()

  claim square(sample - point) >= 0.0
}

// Rounding and overflow never reverse the order of two costs, or make one smaller.
pub proof fn sum_is_monotone(a: F64, b: F64, added: F64) {
  claim if 0.0 <= a <= b and added >= 0.0 { a <= a + added <= b + added }
}
