// What holds of every answer. Each law is about `curve.progress`, and so about both batch calls,
// which are proved to give the same bits. No program needs to import this.

import ./easing { Curve }
import ./model
import ./proofs/accuracy
import ./proofs/brackets
import ./proofs/heights

// The point of the curve at which an animation is, from 0 at its beginning to 1 at its end.
spec fn position(curve: Curve, elapsed: F32) -> F32 {
  if elapsed <= 0.0 { return 0.0 }
  if elapsed >= 1.0 { return 1.0 }
  model.parameter(curve.x1, curve.x2, elapsed)
}

pub proof fn time_never_doubles_back(curve: Curve, earlier: F32, later: F32) {
  require earlier <= later

  claim position(curve, earlier) <= position(curve, later)

  // An animation that's moving is past every one that's waiting, and short of those that landed.
  brackets.parameter_is_inside(curve.x1, curve.x2, earlier)
  brackets.parameter_is_inside(curve.x1, curve.x2, later)

  brackets.parameter_keeps_order(curve.x1, curve.x2, earlier, later)
}

pub proof fn answer_is_the_height_at_its_position(curve: Curve, elapsed: F32) {
  require 0.0 < elapsed < 1.0

  claim identical(
    curve.progress(elapsed),
    model.curve_y(curve.y1, curve.y2, position(curve, elapsed)),
  )
}

// The drawn curve has a point whose time is near the elapsed one, and whose height is near the
// answer.
pub proof fn follows_the_drawn_curve(curve: Curve, elapsed: F32, tallest: F32) {
  require 0.0 < elapsed < 1.0
  require curve.y1.abs() <= tallest, curve.y2.abs() <= tallest, 1.0 <= tallest <= 1e37

  spec t = position(curve, elapsed)

  claim 0.0 < t < 1.0
  claim (model.drawn(curve.x1, curve.x2, t) - F64(elapsed)).abs() <= 1e-5
  claim (F64(curve.progress(elapsed)) - model.drawn(curve.y1, curve.y2, t)).abs()
    <= 1e-5 * F64(tallest)

  brackets.all_nest()
  brackets.parameter_is_inside(curve.x1, curve.x2, elapsed)
  accuracy.finds_the_time(curve.x1, curve.x2, elapsed, 0.0, 1.0, 0.5, model.step_count)
  accuracy.height_is_near(curve.y1, curve.y2, t, tallest)
}

pub proof fn every_answer_is_finite(curve: Curve, elapsed: F32) {
  require not elapsed.is_nan()

  claim curve.progress(elapsed).is_finite()

  brackets.parameter_is_inside(curve.x1, curve.x2, elapsed)
  heights.height_is_finite(curve.y1, curve.y2, model.parameter(curve.x1, curve.x2, elapsed))
}

pub proof fn only_a_handle_overshoots(curve: Curve, elapsed: F32) {
  require not elapsed.is_nan(), 0.0 <= curve.y1 <= 1.0, 0.0 <= curve.y2 <= 1.0

  claim 0.0 <= curve.progress(elapsed) <= 1.0

  brackets.parameter_is_inside(curve.x1, curve.x2, elapsed)
  heights.height_stays_in_range(curve.y1, curve.y2, model.parameter(curve.x1, curve.x2, elapsed))
}
