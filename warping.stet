// Defines what time warping means, for the claims to use. None of this runs, and it knows nothing
// of columns or candidates. Costs are added up in F64, from the first pair to the last.

// Whether some alignment of all the samples with all the points has exactly this cost. It pairs the
// first with the first and the last with the last, and each pair moves on a sample, a point or
// both.
pub spec fn is_cost(cost: F64, samples: [F64], points: [F64]) -> Bool {
  decreases samples.size + points.size

  if samples.size == 0 or points.size == 0 { return false }
  m = samples.size - 1
  n = points.size - 1
  any before: F64 {
    identical(cost, before + square(samples[m] - points[n]))
      and ((m == 0 and n == 0 and identical(before, 0.0))
        or is_cost(before, samples, points[..n])
        or is_cost(before, samples[..m], points[..n])
        or is_cost(before, samples[..m], points))
  }
}

pub spec fn square(difference: F64) -> F64 { difference * difference }

// The textbook time-warping distance.
pub spec fn distance(samples: [F64], points: [F64]) -> F64 {
  decreases samples.size + points.size

  if samples.size == 0 and points.size == 0 { return 0.0 }
  if samples.size == 0 or points.size == 0 { return F64.infinity() }
  m = samples.size - 1
  n = points.size - 1
  lesser(
    lesser(distance(samples, points[..n]), distance(samples[..m], points[..n])),
    distance(samples[..m], points),
  ) + square(samples[m] - points[n])
}

pub spec fn lesser(a: F64, b: F64) -> F64 {
  if b < a { b } else { a }
}

pub spec fn are_finite(numbers: [F64]) -> Bool {
  every number in numbers { number.is_finite() }
}

// Of the alignments that start in from..cut and end with the stream, at any point of the shape,
// none that costs less than the bound needs the samples before the cut. One that starts later does
// as well.
pub spec fn can_cut(stream: [F64], shape: [F64], from: Int, cut: Int, bound: F64) -> Bool {
  0 <= from and 0 <= cut <= stream.size and every start in from..cut {
    every points in 1..=shape.size { can_start_later(stream, shape[..points], start, cut, bound) }
  }
}

pub spec fn can_start_later(
  stream: [F64],
  points: [F64],
  start: Int,
  cut: Int,
  bound: F64,
) -> Bool {
  0 <= start <= cut <= stream.size
    and if distance(stream[start..], points) < bound {
      any later in cut..stream.size {
        distance(stream[later..], points) <= distance(stream[start..], points)
      }
    }
}

// Once that's so, it stays so whatever comes next. This is what makes a match settled.
pub proof fn cut_is_final(
  stream: [F64],
  more: [F64],
  shape: [F64],
  from: Int,
  cut: Int,
  bound: F64,
) {
  require are_finite(stream), are_finite(more), are_finite(shape)
  require can_cut(stream, shape, from, cut, bound)
  decreases more.size

  claim can_cut(stream + more, shape, from, cut, bound)

  if more.size == 0 { return }
  sooner = more[..more.size - 1]
  cut_is_final(stream, sooner, shape, from, cut, bound)
  prove identical((stream + more)[..stream.size + sooner.size], stream + sooner)
  prove every start in from..cut {
    every points in 1..=shape.size {
      can_start_later(stream + more, shape[..points], start, cut, bound)
    }
  } by {
    cut_survives_a_sample(stream + more, shape, start, cut, bound, shape.size)
  }
}

proof fn cut_survives_a_sample(
  stream: [F64],
  shape: [F64],
  start: Int,
  cut: Int,
  bound: F64,
  rows: Int,
) {
  require are_finite(stream),
    are_finite(shape),
    0 <= start < cut < stream.size,
    0 <= rows <= shape.size
  require every points in 1..=shape.size {
    can_start_later(stream[..stream.size - 1], shape[..points], start, cut, bound)
  }

  decreases rows

  claim every points in 1..=rows { can_start_later(stream, shape[..points], start, cut, bound) }

  if rows == 0 { return }
  cut_survives_a_sample(stream, shape, start, cut, bound, rows - 1)
  before = stream[..stream.size - 1]
  last_pair(stream, shape, start, rows)
  total = distance(stream[start..], shape[..rows])
  added = square(stream[stream.size - 1] - shape[rows - 1])
  below = distance(stream[start..], shape[..rows - 1])
  diagonal = distance(before[start..], shape[..rows - 1])
  left = distance(before[start..], shape[..rows])
  if not (total < bound) { return }
  if left + added <= total and left < bound {
    prove can_start_later(before, shape[..rows], start, cut, bound)
    prove every later in cut..before.size {
      if distance(before[later..], shape[..rows]) <= left {
        distance(stream[later..], shape[..rows]) <= total
      }
    } by {
      last_pair(stream, shape, later, rows)
      sum_is_monotone(distance(before[later..], shape[..rows]), left, added)
    }
  } else if diagonal + added <= total and diagonal < bound {
    prove can_start_later(before, shape[..rows - 1], start, cut, bound)
    prove every later in cut..before.size {
      if distance(before[later..], shape[..rows - 1]) <= diagonal {
        distance(stream[later..], shape[..rows]) <= total
      }
    } by {
      last_pair(stream, shape, later, rows)
      sum_is_monotone(distance(before[later..], shape[..rows - 1]), diagonal, added)
    }
  } else {
    prove rows > 1 and below + added <= total and below < bound
    prove can_start_later(stream, shape[..rows - 1], start, cut, bound)
    prove every later in cut..stream.size {
      if distance(stream[later..], shape[..rows - 1]) <= below {
        distance(stream[later..], shape[..rows]) <= total
      }
    } by {
      last_pair(stream, shape, later, rows)
      sum_is_monotone(distance(stream[later..], shape[..rows - 1]), below, added)
    }
  }
}

// One step of `distance`, for the samples from start on and the first rows of the shape.
pub proof fn last_pair(stream: [F64], shape: [F64], start: Int, rows: Int) {
  require are_finite(stream), are_finite(shape), 0 <= start < stream.size, 1 <= rows <= shape.size

  spec before = stream[..stream.size - 1]
  spec total = distance(stream[start..], shape[..rows])
  spec added = square(stream[stream.size - 1] - shape[rows - 1])
  spec below = distance(stream[start..], shape[..rows - 1])
  spec diagonal = distance(before[start..], shape[..rows - 1])
  spec left = distance(before[start..], shape[..rows])
  spec least = lesser(lesser(below, diagonal), left)

  claim below >= 0.0 and diagonal >= 0.0 and left >= 0.0 and added >= 0.0
  claim identical(total, least + added) and least <= total
  claim total <= below + added and total <= diagonal + added and total <= left + added

  distance_is_a_number(stream[start..], shape[..rows - 1])
  square_is_a_number(stream[stream.size - 1], shape[rows - 1])
  sum_is_monotone(least, below, added)
  sum_is_monotone(least, diagonal, added)
  sum_is_monotone(least, left, added)
}

// No alignment costs less than the distance.
pub proof fn distance_is_least(cost: F64, samples: [F64], points: [F64]) {
  require are_finite(samples), are_finite(points), is_cost(cost, samples, points)
  decreases samples.size + points.size

  claim distance(samples, points) <= cost

  m = samples.size - 1
  n = points.size - 1
  last_pair(samples, points, 0, points.size)
  added = square(samples[m] - points[n])
  prove every before: F64 {
    if is_cost(before, samples, points[..n]) { distance(samples, points) <= before + added }
  } by {
    distance_is_least(before, samples, points[..n])
    sum_is_monotone(distance(samples, points[..n]), before, added)
  }

  prove every before: F64 {
    if is_cost(before, samples[..m], points[..n]) { distance(samples, points) <= before + added }
  } by {
    distance_is_least(before, samples[..m], points[..n])
    sum_is_monotone(distance(samples[..m], points[..n]), before, added)
  }

  prove every before: F64 {
    if is_cost(before, samples[..m], points) { distance(samples, points) <= before + added }
  } by {
    distance_is_least(before, samples[..m], points)
    sum_is_monotone(distance(samples[..m], points), before, added)
  }
}

proof fn distance_is_a_number(samples: [F64], points: [F64]) {
  require are_finite(samples), are_finite(points)
  decreases samples.size + points.size

  claim distance(samples, points) >= 0.0

  if samples.size == 0 or points.size == 0 { return }
  m = samples.size - 1
  n = points.size - 1
  distance_is_a_number(samples, points[..n])
  distance_is_a_number(samples[..m], points[..n])
  distance_is_a_number(samples[..m], points)
  square_is_a_number(samples[m], points[n])
  least = lesser(
    lesser(distance(samples, points[..n]), distance(samples[..m], points[..n])),
    distance(samples[..m], points),
  )
  sum_is_monotone(least, least, square(samples[m] - points[n]))
}

proof fn square_is_a_number(sample: F64, point: F64) {
  require sample.is_finite(), point.is_finite()

  claim square(sample - point) >= 0.0
}

// Rounding and overflow never reverse the order of two costs, or make one smaller.
pub proof fn sum_is_monotone(a: F64, b: F64, added: F64) {
  claim if 0.0 <= a <= b and added >= 0.0 { a <= a + added <= b + added }
}
