// What each answer is, in the words of the proofs. None of this is built. The plain version and the
// vector code are each proved to give these answers, bit for bit, so neither's proof mentions the
// other. It takes bare numbers and not a Curve, since that's what a lane holds.

import ./easing { Curve }

pub const step_count = 23

// How far an animation has moved.
pub spec fn answer(curve: Curve, elapsed: F32) -> F32 {
  if elapsed <= 0.0 { return 0.0 }
  if elapsed >= 1.0 { return 1.0 }
  height_of(curve, elapsed)
}

// Whether the first `count` items of `progress` are their animations' answers. A NaN has none.
pub spec fn has_answers(curves: [Curve], elapsed: [F32], progress: [F32], count: Int) -> Bool {
  require count <= curves.size, count <= elapsed.size, count <= progress.size

  every i in 0..count {
    elapsed[i].is_nan() or identical(progress[i], answer(curves[i], elapsed[i]))
  }
}

pub spec fn height_of(curve: Curve, elapsed: F32) -> F32 {
  height_when(curve.x1, curve.y1, curve.x2, curve.y2, elapsed)
}

pub spec fn height_when(x1: F32, y1: F32, x2: F32, y2: F32, elapsed: F32) -> F32 {
  opaque
  curve_y(y1, y2, parameter(x1, x2, elapsed))
}

// Where on the curve a time falls, from 0 at its beginning to 1 at its end.
pub spec fn parameter(x1: F32, x2: F32, elapsed: F32) -> F32 {
  bisect(x1, x2, elapsed, 0.0, 0.5, step_count)
}

// The middle of the last bracket, going on from the one that begins at `low`.
pub spec fn bisect(
  x1: F32,
  x2: F32,
  elapsed: F32,
  low: F32,
  half_width: F32,
  steps_left: Int,
) -> F32 {
  decreases steps_left

  middle = low + half_width
  if steps_left <= 0 { return middle }
  next_low = if curve_x(x1, x2, middle) < elapsed { middle } else { low }
  bisect(x1, x2, elapsed, next_low, half_width * 0.5, steps_left - 1)
}

pub spec fn curve_x(x1: F32, x2: F32, t: F32) -> F32 {
  gap = 3.0 * (x2 - x1)
  (((1.0 - gap) * t + (gap - 3.0 * x1)) * t + 3.0 * x1) * t
}

pub spec fn curve_y(y1: F32, y2: F32, t: F32) -> F32 { F32(wide_y(F64(y1), F64(y2), F64(t))) }

// The height before it's rounded to an F32.
pub spec fn wide_y(y1: F64, y2: F64, t: F64) -> F64 {
  s = 1.0 - t
  (3.0 * s * (s * y1 + t * y2) + t * t) * t
}

// One coordinate of the curve as its designer drew it, by the textbook formula in F64.
pub spec fn drawn(first: F32, second: F32, at: F32) -> F64 {
  t = F64(at)
  s = 1.0 - t
  3.0 * s * s * t * F64(first) + 3.0 * s * t * t * F64(second) + t * t * t
}

// Whether a curve whose handles are at these heights is gentle, which is when neither overshoots.
pub spec fn are_gentle(y1: F64, y2: F64) -> Bool { 0.0 <= y1 <= 1.0 and 0.0 <= y2 <= 1.0 }
