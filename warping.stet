// Defines what time warping means, for the claims to use. None of this runs, and it knows nothing
// of columns or candidates. Costs are added up in F64, from the first pair to the last.

part proofs/warping

// Whether some alignment of all the samples with all the points has exactly this cost. It pairs the
// first with the first and the last with the last, and each pair moves on a sample, a point or
// both.
pub spec fn is_cost(cost: F64, samples: [F64], points: [F64]) -> Bool {
  decreases samples.size + points.size

  if samples.size == 0 or points.size == 0 { return false }
  m = samples.size - 1
  n = points.size - 1
  any before: F64 {
    identical(cost, before + square(samples[m] - points[n]))
      and ((m == 0 and n == 0 and identical(before, 0.0))
        or is_cost(before, samples, points[..n])
        or is_cost(before, samples[..m], points[..n])
        or is_cost(before, samples[..m], points))
  }
}

pub spec fn square(difference: F64) -> F64 { difference * difference }

// The textbook time-warping distance.
pub spec fn distance(samples: [F64], points: [F64]) -> F64 {
  decreases samples.size + points.size

  if samples.size == 0 and points.size == 0 { return 0.0 }
  if samples.size == 0 or points.size == 0 { return F64.infinity() }
  m = samples.size - 1
  n = points.size - 1
  lesser(
    lesser(distance(samples, points[..n]), distance(samples[..m], points[..n])),
    distance(samples[..m], points),
  ) + square(samples[m] - points[n])
}

pub spec fn lesser(a: F64, b: F64) -> F64 {
  if b < a { b } else { a }
}

pub spec fn are_finite(numbers: [F64]) -> Bool {
  every number in numbers { number.is_finite() }
}

// Of the alignments that start in from..cut and end with the stream, at any point of the shape,
// none that costs less than the bound needs the samples before the cut. One that starts later does
// as well.
pub spec fn can_cut(stream: [F64], shape: [F64], from: Int, cut: Int, bound: F64) -> Bool {
  0 <= from and 0 <= cut <= stream.size and every start in from..cut {
    every points in 1..=shape.size { can_start_later(stream, shape[..points], start, cut, bound) }
  }
}

pub spec fn can_start_later(
  stream: [F64],
  points: [F64],
  start: Int,
  cut: Int,
  bound: F64,
) -> Bool {
  0 <= start <= cut <= stream.size
    and if distance(stream[start..], points) < bound {
      any later in cut..stream.size {
        distance(stream[later..], points) <= distance(stream[start..], points)
      }
    }
}

// Once that's so, it stays so whatever comes next. This is what makes a match settled.
pub proof fn cut_is_final(
  stream: [F64],
  more: [F64],
  shape: [F64],
  from: Int,
  cut: Int,
  bound: F64,
) {
  require are_finite(stream), are_finite(more), are_finite(shape)
  require can_cut(stream, shape, from, cut, bound)
  decreases more.size

  claim can_cut(stream + more, shape, from, cut, bound)

  if more.size == 0 { return }
  sooner = more[..more.size - 1]
  cut_is_final(stream, sooner, shape, from, cut, bound)
  prove identical((stream + more)[..stream.size + sooner.size], stream + sooner)
  prove every start in from..cut {
    every points in 1..=shape.size {
      can_start_later(stream + more, shape[..points], start, cut, bound)
    }
  } by {
    cut_survives_a_sample(stream + more, shape, start, cut, bound, shape.size)
  }
}
