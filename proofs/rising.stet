// Why a curve whose handles don't overshoot never falls from one of the bisection's points to the
// next. Nearly everywhere, it rises by more than F64's errors. It can only be flatter than that at
// its beginning, where the errors shrink too, or at a height of 0.5 or 1, where both points round
// to the same F32.

import ../model { are_gentle, curve_y, wide_y }

// Whether u is 2^-24 further along the curve than t.
pub spec fn are_neighbors(t: F64, u: F64) -> Bool {
  0.0 <= t <= 1.0 and 0.0 <= u <= 1.0 and 5.9e-8 <= u - t <= 6e-8
}

// The slope of x^3 from a to b.
spec fn cube_slope(a: F64, b: F64) -> F64 { a * a + a * b + b * b }

// The slope of 3 x^2 - 2 x^3 from a to b.
spec fn smooth_slope(a: F64, b: F64) -> F64 {
  (1.0 - a) * (2.0 * a + b) + (1.0 - b) * (2.0 * b + a)
}

// The curve's slope from t to u, as a blend of the four curves whose handles are at heights of 0 or
// 1. None of those falls, so if this is small, then each of its terms is.
spec fn slope(y1: F64, y2: F64, t: F64, u: F64) -> F64 {
  (1.0 - y1) * (1.0 - y2) * cube_slope(t, u)
    + y1 * y2 * cube_slope(1.0 - t, 1.0 - u)
    + y1 * (1.0 - y2) * cube_slope(1.0 - 2.0 * t, 1.0 - 2.0 * u)
    + (1.0 - y1) * y2 * smooth_slope(t, u)
}

proof fn cube_rises(a: F64, b: F64) {
  require a.abs() <= 1.0, b.abs() <= 1.0

  claim cube_slope(a, b) >= 0.5 * a * a - 1e-14

  prove (a + b) * (a + b) >= 0.0 and b * b >= 0.0
}

proof fn rises_at_first(y1: F64, y2: F64, t: F64, u: F64) {
  require are_gentle(y1, y2), are_neighbors(t, u), t <= 0.05

  claim wide_y(y1, y2, t) <= wide_y(y1, y2, u)

  // The height's last factor grows by a larger share than the other can shrink by.
  (s, v) = (1.0 - t, 1.0 - u)
  prove 5e-8 <= u <= 0.06
  prove v >= s * 0.9999999
  prove u >= t * 1.000001
  prove v * y1 + u * y2 >= (s * y1 + t * y2) * 0.9999998 - 1e-40
  prove 3.0 * v * (v * y1 + u * y2) >= 3.0 * s * (s * y1 + t * y2) * 0.9999996 - 1e-39
  prove 3.0 * v * (v * y1 + u * y2) + u * u >= (3.0 * s * (s * y1 + t * y2) + t * t) * 0.9999995
}

proof fn rises_unless_flat(y1: F64, y2: F64, t: F64, u: F64) {
  require are_gentle(y1, y2), are_neighbors(t, u), slope(y1, y2, t, u) >= 2e-6

  claim wide_y(y1, y2, t) <= wide_y(y1, y2, u)

  prove (wide_y(y1, y2, u) - wide_y(y1, y2, t) - (u - t) * slope(y1, y2, t, u)).abs() <= 1e-13
}

proof fn midway_errors_are_small(y1: F64, y2: F64, t: F64, u: F64) {
  require are_gentle(y1, y2), 0.45 <= t <= 0.55, 0.45 <= u <= 0.56, 5.9e-8 <= u - t <= 6.1e-8

  claim (wide_y(y1, y2, u) - wide_y(y1, y2, t) - (u - t) * slope(y1, y2, t, u)).abs() <= 2e-15
}

proof fn rises_midway_unless_flat(y1: F64, y2: F64, t: F64, u: F64) {
  require are_gentle(y1, y2), are_neighbors(t, u), 0.45 <= t <= 0.55, slope(y1, y2, t, u) >= 4e-8

  claim wide_y(y1, y2, t) <= wide_y(y1, y2, u)

  midway_errors_are_small(y1, y2, t, u)
}

proof fn is_not_flat(y1: F64, y2: F64, t: F64, u: F64) {
  require are_gentle(y1, y2), are_neighbors(t, u)

  claim if 0.05 <= t <= 0.45 { slope(y1, y2, t, u) >= 2e-6 } by { prove 0.05 <= u <= 0.46 }
  claim if 0.55 <= t <= 0.95 { slope(y1, y2, t, u) >= 2e-6 } by { prove 0.55 <= u <= 0.96 }
}

proof fn is_flat_at_a_half(y1: F64, y2: F64, t: F64, u: F64) {
  require are_gentle(y1, y2), are_neighbors(t, u), 0.45 <= t <= 0.55, slope(y1, y2, t, u) <= 4e-8

  claim y1 >= 1.0 - 5.6e-8 and y2 <= 5.6e-8 and 0.4997 <= t <= 0.5003

  prove 0.45 <= u <= 0.56

  cube_rises(1.0 - 2.0 * t, 1.0 - 2.0 * u)
  pause = cube_slope(1.0 - 2.0 * t, 1.0 - 2.0 * u)
  prove y1 * (1.0 - y2) * pause >= -1e-13
  prove 0.0 <= (1.0 - y1) * (1.0 - y2) * cube_slope(t, u) <= 4.1e-8
  prove 0.0 <= y1 * y2 * cube_slope(1.0 - t, 1.0 - u) <= 4.1e-8
  prove 0.0 <= (1.0 - y1) * y2 * smooth_slope(t, u) <= 4.1e-8
  prove y1 * (1.0 - y2) * pause <= 4.1e-8
  prove (1.0 - y1) * (1.0 - y2) <= 1e-7 and y1 * y2 <= 1e-7 and (1.0 - y1) * y2 <= 1e-7
  prove y1 >= 0.999 and y2 <= 0.001
  prove pause <= 4.2e-8
  prove 0.4997 <= t <= 0.5003
  prove 0.4997 <= u <= 0.5004
}

proof fn is_flat_at_one(y1: F64, y2: F64, t: F64, u: F64) {
  require are_gentle(y1, y2), are_neighbors(t, u), 0.95 <= t, slope(y1, y2, t, u) <= 2e-6

  claim y2 >= 1.0 - 2.1e-6 and t >= 0.998 and (1.0 - y1) * (1.0 - t) <= 1e-6

  prove 0.95 <= u
  prove 0.0 <= (1.0 - y1) * (1.0 - y2) * cube_slope(t, u) <= 2.1e-6
  prove 0.0 <= y1 * y2 * cube_slope(1.0 - t, 1.0 - u) <= 2.1e-6
  prove 0.0 <= (1.0 - y1) * y2 * smooth_slope(t, u) <= 2.1e-6
  prove 0.0 <= y1 * (1.0 - y2) * cube_slope(1.0 - 2.0 * t, 1.0 - 2.0 * u) <= 2.1e-6
  prove (1.0 - y1) * (1.0 - y2) <= 1e-6 and y1 * (1.0 - y2) <= 1e-6
  prove y2 >= 1.0 - 2.1e-6
  prove smooth_slope(t, u) >= 2.8 * (1.0 - t) - 1e-14
  prove (1.0 - y1) * (1.0 - t) <= 1e-6
  prove y1 * ((1.0 - t) * (1.0 - t)) <= 2.2e-6
  prove (1.0 - t) * (1.0 - t) <= 3.5e-6
}

proof fn rounds_to_a_half(y1: F32, y2: F32, t: F32) {
  require y1 == 1.0, 0.0 <= F64(y2) <= 5.6e-8, 0.4996 <= F64(t) <= 0.5004

  claim curve_y(y1, y2, t) == 0.5

  prove 0.49999999 <= wide_y(F64(y1), F64(y2), F64(t)) <= 0.500000028
}

proof fn rounds_to_one(y1: F64, y2: F64, t: F64) {
  require are_gentle(y1, y2), y2 >= 1.0 - 2.1e-6, 0.998 <= t <= 1.0, (1.0 - y1) * (1.0 - t) <= 1e-6

  claim F32(wide_y(y1, y2, t)) == 1.0

  s = 1.0 - t
  lack = 3.0 * ((1.0 - y1) * s) * s * t + 3.0 * (1.0 - y2) * s * t * t + s * s * s
  prove (1.0 - wide_y(y1, y2, t) - lack).abs() <= 1e-13
  prove 0.0 <= lack <= 2.8e-8
}

pub proof fn never_falls(y1: F32, y2: F32, at: F32, next: F32) {
  require are_gentle(y1, y2), are_neighbors(F64(at), F64(next))

  claim curve_y(y1, y2, at) <= curve_y(y1, y2, next)

  (first, second, t, u) = (F64(y1), F64(y2), F64(at), F64(next))
  is_not_flat(first, second, t, u)
  if t <= 0.05 {
    rises_at_first(first, second, t, u)
  } else if slope(first, second, t, u) >= 2e-6 {
    rises_unless_flat(first, second, t, u)
  } else if t >= 0.95 {
    is_flat_at_one(first, second, t, u)
    rounds_to_one(first, second, t)
    rounds_to_one(first, second, u)
  } else if slope(first, second, t, u) >= 4e-8 {
    rises_midway_unless_flat(first, second, t, u)
  } else {
    is_flat_at_a_half(first, second, t, u)
    rounds_to_a_half(y1, y2, at)
    rounds_to_a_half(y1, y2, next)
  }
}
