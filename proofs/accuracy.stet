// How far the F32 arithmetic can be from the drawn curve, in the worst case of every rounding.

import ../model { bisect, curve_x, curve_y, drawn }
import ./brackets { are_neighbors, nests }

pub proof fn height_is_near(y1: F32, y2: F32, t: F32, tallest: F32) {
  require y1.abs() <= tallest, y2.abs() <= tallest, 1.0 <= tallest <= 1e37, 0.0 <= t <= 1.0

  claim (F64(curve_y(y1, y2, t)) - drawn(y1, y2, t)).abs() <= 1e-5 * F64(tallest)
}

proof fn time_is_near(x1: F32, x2: F32, t: F32) {
  require 0.0 <= x1 <= 1.0, 0.0 <= x2 <= 1.0, 0.0 <= t <= 1.0

  claim (F64(curve_x(x1, x2, t)) - drawn(x1, x2, t)).abs() <= 8.5e-6
}

proof fn time_moves_slowly(x1: F32, x2: F32, from: F32, to: F32) {
  require 0.0 <= x1 <= 1.0, 0.0 <= x2 <= 1.0, are_neighbors(from, to)

  claim (drawn(x1, x2, to) - drawn(x1, x2, from)).abs() <= 1e-6
}

// Each step keeps the time between the ends of the bracket, as near as `curve_x` can tell.
pub proof fn finds_the_time(
  x1: F32,
  x2: F32,
  elapsed: F32,
  low: F32,
  high: F32,
  half_width: F32,
  steps_left: Int,
) {
  require 0.0 <= x1 <= 1.0, 0.0 <= x2 <= 1.0, 0.0 < elapsed < 1.0
  require 0.0 <= low, high <= 1.0, nests(low, high, half_width, steps_left)
  require drawn(x1, x2, low) - F64(elapsed) <= 8.7e-6, F64(elapsed) - drawn(x1, x2, high) <= 8.7e-6
  decreases steps_left

  claim (drawn(x1, x2, bisect(x1, x2, elapsed, low, half_width, steps_left)) - F64(elapsed)).abs()
    <= 1e-5

  middle = low + half_width
  prove low < middle < high
  if steps_left <= 0 {
    time_moves_slowly(x1, x2, low, middle)
    time_moves_slowly(x1, x2, middle, high)
    prove identical(bisect(x1, x2, elapsed, low, half_width, steps_left), middle)
  } else if curve_x(x1, x2, middle) < elapsed {
    time_is_near(x1, x2, middle)
    finds_the_time(x1, x2, elapsed, middle, high, half_width * 0.5, steps_left - 1)
  } else {
    time_is_near(x1, x2, middle)
    finds_the_time(x1, x2, elapsed, low, middle, half_width * 0.5, steps_left - 1)
  }
}
