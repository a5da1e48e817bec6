// Tells whether a shape begins with idle points that have noise in them. Idle samples fit each such
// point a little differently, so the closest stretch can take in any number of them.

import ./warping { are_finite }

// For a shape's other end, pass its points in reverse.
pub fn starts_with_noise(points: [F64]) -> Bool {
  proved require points.size > 0 and are_finite(points)

  claim result == has_noisy_start(points)

  var lowest = points[0], highest = points[0]
  for size in 2..points.size {
    invariant is_range_of(lowest, highest, points[..size - 1])
    invariant every shorter in 2..size { not is_noisy_run(points[..shorter], points[shorter]) }

    innermost = points[size - 1]
    if innermost < lowest { lowest = innermost }
    if innermost > highest { highest = innermost }
    if lowest < highest and is_within_a_tenth(lowest, highest, innermost, points[size]) {
      return true
    }
  }

  false
}

// Whether highest less lowest is at most a tenth of the step between the other two.
fn is_within_a_tenth(lowest: F64, highest: F64, from: F64, to: F64) -> Bool {
  // Two finite points can be too far apart to subtract, but their halves can't.
  scale = if (to - from).is_finite() { 1.0 } else { 0.5 }
  (highest * scale - lowest * scale) * 10.0 <= (to * scale - from * scale).abs()
}

// The rest of this file defines the terms that the claims use.

pub spec fn has_noisy_start(points: [F64]) -> Bool {
  any size in 2..points.size { is_noisy_run(points[..size], points[size]) }
}

spec fn is_noisy_run(run: [F64], next: F64) -> Bool {
  run.last() is some(innermost) and any lowest in run {
    any highest in run {
      is_range_of(lowest, highest, run)
        and lowest < highest
        and is_within_a_tenth(lowest, highest, innermost, next)
    }
  }
}

// Taking the first of equal points only matters for 0 and -0.
spec fn is_range_of(lowest: F64, highest: F64, points: [F64]) -> Bool {
  (every point in points { lowest <= point <= highest })
    and is_first_of_its_value(lowest, points)
    and is_first_of_its_value(highest, points)
}

spec fn is_first_of_its_value(point: F64, points: [F64]) -> Bool {
  any at in 0..points.size {
    identical(points[at], point) and every i in 0..at { points[i] != point }
  }
}
