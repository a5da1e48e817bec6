// Defines what time warping means, for the claims to use. None of this runs, and it knows nothing
// of columns or candidates. Costs are added up in F64, from the first pair to the last.

// Whether some alignment of all the samples with all the points has exactly this cost. It pairs the
// first with the first and the last with the last, and each pair moves on a sample, a point or
// both.
pub spec fn is_cost(cost: F64, samples: [F64], points: [F64]) -> Bool {
  decreases samples.size + points.size

  if samples.size == 0 or points.size == 0 { return false }
  m = samples.size - 1
  n = points.size - 1
  any before: F64 {
    identical(cost, before + square(samples[m] - points[n]))
      and ((m == 0 and n == 0 and identical(before, 0.0))
        or is_cost(before, samples, points[..n])
        or is_cost(before, samples[..m], points[..n])
        or is_cost(before, samples[..m], points))
  }
}

pub spec fn square(difference: F64) -> F64 { difference * difference }
