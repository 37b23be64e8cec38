// Why a curve whose handles don't overshoot never falls from one of the bisection's points to the
// next. Nearly everywhere, it rises by more than F64's errors. It can only be flatter than that at
// its beginning, where the errors shrink too, or at a height of 0.5 or 1, where both points round
// to the same F32.

import ../easing { Curve }
import ../model { are_gentle, bisect, curve_y, step_count, wide_y }
import ./brackets { are_neighbors, nests }

// A gentle curve can only go flat at a t of 0, 0.5 or 1, so each of those has a stretch of 0.05
// around it. The first can't be much longer: a step of 2^-24 has to add a millionth to t there.
spec fn is_at_first(t: F64) -> Bool { t <= 0.05 }
spec fn is_midway(t: F64) -> Bool { 0.45 <= t <= 0.55 }
spec fn is_at_last(t: F64) -> Bool { t >= 0.95 }

// F64's errors in a rise are under 1e-13 anywhere. A step of 2^-24 at this slope rises by more.
const clear_slope: F64 = 2e-6

// Midway, they're under 2e-15, so this slope is enough. It has to be this low for a curve that's
// flatter to have its first handle within 5.6e-8 of 1, where the only F32 is 1 itself.
const clear_slope_midway: F64 = 4e-8

// The slope of x^3 from a to b.
spec fn cube_slope(a: F64, b: F64) -> F64 { a * a + a * b + b * b }

// The slope of 3 x^2 - 2 x^3 from a to b.
spec fn smooth_slope(a: F64, b: F64) -> F64 {
  (1.0 - a) * (2.0 * a + b) + (1.0 - b) * (2.0 * b + a)
}

// The curve's slope from t to u, as a blend of the four curves whose handles are at heights of 0 or
// 1. None of those falls, so if this is small, then each of its terms is.
spec fn slope(y1: F64, y2: F64, t: F64, u: F64) -> F64 {
  (1.0 - y1) * (1.0 - y2) * cube_slope(t, u)
    + y1 * y2 * cube_slope(1.0 - t, 1.0 - u)
    + y1 * (1.0 - y2) * cube_slope(1.0 - 2.0 * t, 1.0 - 2.0 * u)
    + (1.0 - y1) * y2 * smooth_slope(t, u)
}

proof fn cube_rises(a: F64, b: F64) {
  require a.abs() <= 1.0, b.abs() <= 1.0

  claim cube_slope(a, b) >= 0.5 * a * a - 1e-14
}

proof fn rises_at_first(y1: F64, y2: F64, t: F64, u: F64) {
  require are_gentle(y1, y2), are_neighbors(t, u), is_at_first(t)

  claim wide_y(y1, y2, t) <= wide_y(y1, y2, u)

  // The height's last factor grows by a larger share than the other can shrink by.
  (s, v) = (1.0 - t, 1.0 - u)
  prove 5e-8 <= u <= 0.06
  prove v >= s * 0.9999999
  prove u >= t * 1.000001
  prove v * y1 + u * y2 >= (s * y1 + t * y2) * 0.9999998 - 1e-40
  prove 3.0 * v * (v * y1 + u * y2) >= 3.0 * s * (s * y1 + t * y2) * 0.9999996 - 1e-39
  prove 3.0 * v * (v * y1 + u * y2) + u * u >= (3.0 * s * (s * y1 + t * y2) + t * t) * 0.9999995
}

proof fn rises_unless_flat(y1: F64, y2: F64, t: F64, u: F64) {
  require are_gentle(y1, y2), are_neighbors(t, u), slope(y1, y2, t, u) >= clear_slope

  claim wide_y(y1, y2, t) <= wide_y(y1, y2, u)

  prove (wide_y(y1, y2, u) - wide_y(y1, y2, t) - (u - t) * slope(y1, y2, t, u)).abs() <= 1e-13
}

proof fn midway_errors_are_small(y1: F64, y2: F64, t: F64, u: F64) {
  require are_gentle(y1, y2), is_midway(t), 0.45 <= u <= 0.56, 5.9e-8 <= u - t <= 6.1e-8

  claim (wide_y(y1, y2, u) - wide_y(y1, y2, t) - (u - t) * slope(y1, y2, t, u)).abs() <= 2e-15
}

proof fn rises_midway_unless_flat(y1: F64, y2: F64, t: F64, u: F64) {
  require are_gentle(y1, y2),
    are_neighbors(t, u),
    is_midway(t),
    slope(y1, y2, t, u) >= clear_slope_midway

  claim wide_y(y1, y2, t) <= wide_y(y1, y2, u)

  midway_errors_are_small(y1, y2, t, u)
}

proof fn is_not_flat_elsewhere(y1: F64, y2: F64, t: F64, u: F64) {
  require are_gentle(y1, y2), are_neighbors(t, u)

  claim is_at_first(t) or is_midway(t) or is_at_last(t) or slope(y1, y2, t, u) >= clear_slope

  // These are the two stretches between those three.
  prove if 0.05 <= t <= 0.45 { slope(y1, y2, t, u) >= clear_slope } by { prove 0.05 <= u <= 0.46 }
  prove if 0.55 <= t <= 0.95 { slope(y1, y2, t, u) >= clear_slope } by { prove 0.55 <= u <= 0.96 }
}

// Only a curve with its handles at heights of 1 and 0 pauses midway. Each term of the slope is no
// more than the whole, give or take rounding, which is why these bounds are just over 4e-8.
proof fn is_flat_at_a_half(y1: F64, y2: F64, t: F64, u: F64) {
  require are_gentle(y1, y2),
    are_neighbors(t, u),
    is_midway(t),
    slope(y1, y2, t, u) <= clear_slope_midway

  claim y1 >= 1.0 - 5.6e-8 and y2 <= 5.6e-8 and 0.4997 <= t <= 0.5003

  prove 0.45 <= u <= 0.56

  cube_rises(1.0 - 2.0 * t, 1.0 - 2.0 * u)
  pause = cube_slope(1.0 - 2.0 * t, 1.0 - 2.0 * u)
  prove y1 * (1.0 - y2) * pause >= -1e-13
  prove 0.0 <= (1.0 - y1) * (1.0 - y2) * cube_slope(t, u) <= 4.1e-8
  prove 0.0 <= y1 * y2 * cube_slope(1.0 - t, 1.0 - u) <= 4.1e-8
  prove 0.0 <= (1.0 - y1) * y2 * smooth_slope(t, u) <= 4.1e-8
  prove y1 * (1.0 - y2) * pause <= 4.1e-8
  prove (1.0 - y1) * (1.0 - y2) <= 1e-7 and y1 * y2 <= 1e-7 and (1.0 - y1) * y2 <= 1e-7
  prove y1 >= 0.999 and y2 <= 0.001
  prove pause <= 4.2e-8
  prove 0.4997 <= t <= 0.5003
  prove 0.4997 <= u <= 0.5004
}

// Only a curve with its second handle at a height of 1 ends flat. These bounds are just over 2e-6
// for the same reason.
proof fn is_flat_at_one(y1: F64, y2: F64, t: F64, u: F64) {
  require are_gentle(y1, y2), are_neighbors(t, u), is_at_last(t), slope(y1, y2, t, u) <= clear_slope

  claim y2 >= 1.0 - 2.1e-6 and t >= 0.998 and (1.0 - y1) * (1.0 - t) <= 1e-6

  prove 0.95 <= u
  prove 0.0 <= (1.0 - y1) * (1.0 - y2) * cube_slope(t, u) <= 2.1e-6
  prove 0.0 <= y1 * y2 * cube_slope(1.0 - t, 1.0 - u) <= 2.1e-6
  prove 0.0 <= (1.0 - y1) * y2 * smooth_slope(t, u) <= 2.1e-6
  prove 0.0 <= y1 * (1.0 - y2) * cube_slope(1.0 - 2.0 * t, 1.0 - 2.0 * u) <= 2.1e-6
  prove (1.0 - y1) * (1.0 - y2) <= 1e-6 and y1 * (1.0 - y2) <= 1e-6
  prove y2 >= 1.0 - 2.1e-6
  prove smooth_slope(t, u) >= 2.8 * (1.0 - t) - 1e-14
  prove (1.0 - y1) * (1.0 - t) <= 1e-6
  prove y1 * ((1.0 - t) * (1.0 - t)) <= 2.2e-6
  prove (1.0 - t) * (1.0 - t) <= 3.5e-6
}

// The F32s beside 0.5 are 3e-8 below it and 6e-8 above it, and the height is under halfway to each.
proof fn rounds_to_a_half(y1: F32, y2: F32, t: F32) {
  require y1 == 1.0, 0.0 <= F64(y2) <= 5.6e-8, 0.4996 <= F64(t) <= 0.5004

  claim curve_y(y1, y2, t) == 0.5

  prove 0.49999999 <= wide_y(F64(y1), F64(y2), F64(t)) <= 0.500000028
}

proof fn rounds_to_one(y1: F64, y2: F64, t: F64) {
  require are_gentle(y1, y2), y2 >= 1.0 - 2.1e-6, 0.998 <= t <= 1.0, (1.0 - y1) * (1.0 - t) <= 1e-6

  claim F32(wide_y(y1, y2, t)) == 1.0

  s = 1.0 - t
  lack = 3.0 * ((1.0 - y1) * s) * s * t + 3.0 * (1.0 - y2) * s * t * t + s * s * s
  prove (1.0 - wide_y(y1, y2, t) - lack).abs() <= 1e-13

  // The F32 before 1 is 6e-8 below it, and the height lacks less than half of that.
  prove 0.0 <= lack <= 2.8e-8
}

proof fn rounding_keeps_order(y1: F32, y2: F32, t: F32, u: F32) {
  require wide_y(y1, y2, t) <= wide_y(y1, y2, u)

  claim curve_y(y1, y2, t) <= curve_y(y1, y2, u)
}

proof fn never_falls(y1: F32, y2: F32, t: F32, u: F32) {
  require are_gentle(y1, y2), are_neighbors(t, u)

  claim curve_y(y1, y2, t) <= curve_y(y1, y2, u)

  is_not_flat_elsewhere(y1, y2, t, u)
  if is_at_first(t) {
    rises_at_first(y1, y2, t, u)
    rounding_keeps_order(y1, y2, t, u)
  } else if slope(y1, y2, t, u) >= clear_slope {
    rises_unless_flat(y1, y2, t, u)
    rounding_keeps_order(y1, y2, t, u)
  } else if is_at_last(t) {
    is_flat_at_one(y1, y2, t, u)
    rounds_to_one(y1, y2, t)
    rounds_to_one(y1, y2, u)
  } else if slope(y1, y2, t, u) >= clear_slope_midway {
    rises_midway_unless_flat(y1, y2, t, u)
    rounding_keeps_order(y1, y2, t, u)
  } else {
    is_flat_at_a_half(y1, y2, t, u)
    rounds_to_a_half(y1, y2, t)
    rounds_to_a_half(y1, y2, u)
  }
}

// Heights keep their order across every last bracket, and so across all that hold those.
proof fn rises_across(
  curve: Curve,
  earlier: F32,
  later: F32,
  low: F32,
  high: F32,
  half_width: F32,
  steps_left: Int,
) {
  require are_gentle(curve.y1, curve.y2)
  require earlier <= later, nests(low, high, half_width, steps_left)
  decreases steps_left

  spec first = bisect(curve.x1, curve.x2, earlier, low, half_width, steps_left)
  spec second = bisect(curve.x1, curve.x2, later, low, half_width, steps_left)

  claim height(curve, low) <= height(curve, first) <= height(curve, second) <= height(curve, high)

  middle = low + half_width
  if steps_left > 0 {
    rises_across(curve, earlier, later, low, middle, half_width * 0.5, steps_left - 1)
    rises_across(curve, earlier, later, middle, high, half_width * 0.5, steps_left - 1)
  } else {
    // A last bracket is two steps wide.
    never_falls(curve.y1, curve.y2, low, middle)
    never_falls(curve.y1, curve.y2, middle, high)
  }
}

spec fn height(curve: Curve, t: F32) -> F32 { curve_y(curve.y1, curve.y2, t) }

pub proof fn height_keeps_order(curve: Curve, earlier: F32, later: F32) {
  require earlier <= later, are_gentle(curve.y1, curve.y2)

  claim model.height_of(curve, earlier) <= model.height_of(curve, later)

  brackets.all_nest()
  rises_across(curve, earlier, later, 0.0, 1.0, 0.5, step_count)
}
