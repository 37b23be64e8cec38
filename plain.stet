// The plain version, which works on one curve at a time. It defines every answer, and the vector
// code is checked against it, so the two share no arithmetic.

import ./easing { Curve }
import ./model

// The middle of the last bracket is a multiple of 2^-24, and an F32 holds each of those from 0 to 1
// exactly. With one more step it would have to be rounded.
const steps = 23

// Returns how far an animation has moved once the given fraction of its time has elapsed.
pub fn progress(curve: Curve, elapsed: F32) -> F32 {
  claim identical(result, model.answer(curve, elapsed))

  if elapsed <= 0.0 { return 0.0 }
  if elapsed >= 1.0 { return 1.0 }
  y_at(curve, parameter_at(curve, elapsed))
}

// Finds where on the curve a time falls, as a parameter t that runs from 0 to 1 along it. The
// bracket starts at `low`, and each step keeps the half of it that holds the time.
fn parameter_at(curve: Curve, elapsed: F32) -> F32 {
  spec found = model.parameter(curve.x1, curve.x2, elapsed)

  claim identical(result, found)

  var low: F32 = 0.0, half_width: F32 = 0.5
  for step in 0..steps {
    invariant identical(
      found,
      model.bisect(curve.x1, curve.x2, elapsed, low, half_width, steps - step),
    )

    middle = low + half_width
    if x_at(curve, middle) < elapsed { low = middle }
    half_width *= 0.5
  }

  low + half_width
}

// Every step calls this, so it takes the cheapest form, a t^3 + b t^2 + c t.
fn x_at(curve: Curve, t: F32) -> F32 {
  gap = 3.0 * (curve.x2 - curve.x1)
  c = 3.0 * curve.x1
  b = gap - c
  a = 1.0 - gap
  ((a * t + b) * t + c) * t
}

// The height is worked out in F64 and rounded once, since F32's errors can outweigh a slow curve's
// rise from one bracket to the next, and make it step back. Nor can a tall handle overflow an F64.
fn y_at(curve: Curve, at: F32) -> F32 {
  t = F64(at)
  s = 1.0 - t
  between_handles = s * F64(curve.y1) + t * F64(curve.y2)
  F32((3.0 * s * between_handles + t * t) * t)
}
