// Limits on the formula for the nearest pixel, rounding included.

import ../timeline {
  is_in_range, is_pixel_scale, nearest_pixel, overflows, rounded_sum, stopped, whole_part,
}

proof fn floor_is_near(number: F64) {
  require number.abs() < 4_503_599_627_370_496.0

  claim 0.0 <= number - number.floor() <= 1.0 and number.floor().abs() <= 1e16
}

proof fn whole_part_is_near(number: F64) {
  require number.abs() <= 2e41

  claim 0.0 <= number - whole_part(number) <= 1.0 and whole_part(number).abs() <= 3e41

  if number.abs() < 4_503_599_627_370_496.0 { floor_is_near(number) }
}

proof fn parts_add_up(beginning: F64, more: F64, whole: F64, rest: F64, size: F64) {
  require 0.0 <= size <= 1e41, beginning.abs() <= size, more.abs() <= size
  require whole.abs() <= 3e41, 0.0 <= beginning - whole <= 1.0
  require rest.abs() <= 3e41, 0.0 <= beginning - whole + 0.5 + more - rest <= 1.0

  claim (whole + rest - beginning - more).abs() <= 0.5 + 2e-14 * (size + 1.0)
  claim (whole + rest).abs() <= 1e42

  prove whole.abs() <= 2.0 * size + 2.0
  prove rest.abs() <= 2.0 * size + 3.0
}

proof fn rest_is_bounded(beginning: F64, whole: F64, more: F64) {
  require beginning.abs() <= 1e41, whole.abs() <= 3e42, more.abs() <= 1e41
  require 0.0 <= beginning - whole <= 1.0

  claim (beginning - whole + 0.5 + more).abs() <= 2e41
}

proof fn sum_is_near(beginning: F64, more: F64, size: F64) {
  require 0.0 <= size <= 1e41, beginning.abs() <= size, more.abs() <= size

  claim (rounded_sum(beginning, more) - beginning - more).abs() <= 0.5 + 2e-14 * (size + 1.0)
  claim rounded_sum(beginning, more).abs() <= 1e42

  whole = whole_part(beginning)
  rest = beginning - whole + 0.5 + more
  whole_part_is_near(beginning)
  rest_is_bounded(beginning, whole, more)
  whole_part_is_near(rest)
  parts_add_up(beginning, more, whole, whole_part(rest), size)
}

proof fn quotient_is_finite(pixels: F64, scale: F64) {
  require pixels.abs() <= 1e42, 0.25 <= scale <= 16.0

  claim stopped(F32(pixels / scale)).is_finite()

  prove (pixels / scale).abs() <= 1e43
}

pub proof fn pixel_is_finite(from: F32, to: F32, moved: F32, scale: F32) {
  require is_in_range(from), is_in_range(to), moved.is_finite(), is_pixel_scale(scale)
  require not overflows(from, to, moved)

  claim stopped(nearest_pixel(from, to, moved, scale)).is_finite()

  step = moved * (to - from)
  prove step.is_finite()
  sum_is_near(F64(from) * F64(scale), F64(step) * F64(scale), 1e41)
  quotient_is_finite(rounded_sum(F64(from) * F64(scale), F64(step) * F64(scale)), F64(scale))
}
