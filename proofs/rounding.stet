// Why the formula for the nearest pixel lands within half a pixel of `from + step`, apart from
// F64's errors. Those are a tiny share of `size`, which is any bound on both numbers. The prover
// only finds each of these facts when it knows nothing else, so each has a lemma of its own.

import ../pixel_rules { rounded_sum, whole_part }
import ./distances { distance }

proof fn floor_is_near(number: F64) {
  require number.abs() < 4_503_599_627_370_496.0

  claim 0.0 <= number - number.floor() <= 1.0 and number.floor().abs() <= 1e16
}

pub proof fn whole_part_is_near(number: F64) {
  require number.abs() <= 2e41

  claim 0.0 <= number - whole_part(number) <= 1.0 and whole_part(number).abs() <= 3e41

  if number.abs() < 4_503_599_627_370_496.0 { floor_is_near(number) }
}

pub proof fn rest_is_bounded(beginning: F64, whole: F64, more: F64) {
  require beginning.abs() <= 1e41, whole.abs() <= 3e42, more.abs() <= 1e41
  require 0.0 <= beginning - whole <= 1.0

  claim (beginning - whole + 0.5 + more).abs() <= 2e41
}

proof fn parts_add_up(beginning: F64, more: F64, whole: F64, rest: F64, size: F64) {
  require 0.0 <= size <= 1e41, beginning.abs() <= size, more.abs() <= size
  require whole.abs() <= 3e41, 0.0 <= beginning - whole <= 1.0
  require rest.abs() <= 3e41, 0.0 <= beginning - whole + 0.5 + more - rest <= 1.0

  claim (whole + rest - beginning - more).abs() <= 0.5 + 2e-14 * (size + 1.0)
  claim (whole + rest).abs() <= 1e42

  prove whole.abs() <= 2.0 * size + 2.0
  prove rest.abs() <= 2.0 * size + 3.0
}

// This is the bound in device pixels. The rest of the file divides it by the scale.
pub proof fn sum_is_near(beginning: F64, more: F64, size: F64) {
  require 0.0 <= size <= 1e41, beginning.abs() <= size, more.abs() <= size

  claim (rounded_sum(beginning, more) - beginning - more).abs() <= 0.5 + 2e-14 * (size + 1.0)
  claim rounded_sum(beginning, more).abs() <= 1e42

  whole = whole_part(beginning)
  rest = beginning - whole + 0.5 + more
  whole_part_is_near(beginning)
  rest_is_bounded(beginning, whole, more)
  whole_part_is_near(rest)
  parts_add_up(beginning, more, whole, whole_part(rest), size)
}

pub spec fn are_bounded(from: F64, step: F64, scale: F64, size: F64) -> Bool {
  0.25 <= scale <= 16.0 and 0.0 <= size <= 3e39 and from.abs() <= size and step.abs() <= size
}

// A scale is at most 16, and this leaves room for rounding the product.
spec fn size_in_pixels(size: F64) -> F64 { 17.0 * size + 1.0 }

proof fn pixels_are_bounded(pixels: F64, from: F64, step: F64, scale: F64, size: F64) {
  require are_bounded(from, step, scale, size), pixels.abs() <= 1e42
  require (pixels - from * scale - step * scale).abs() <= 0.5 + 2e-14 * (size_in_pixels(size) + 1.0)

  claim pixels.abs() <= 40.0 * size + 1.0
}

proof fn division_distributes(pixels: F64, from: F64, step: F64, scale: F64, size: F64) {
  require are_bounded(from, step, scale, size), pixels.abs() <= 40.0 * size + 1.0

  spec miss = pixels - from * scale - step * scale

  claim (pixels / scale - (from + step) - miss / scale).abs() <= 1e-12 * (size + 1.0)
  claim (pixels / scale).abs() <= 1e43 and (pixels / scale - (from + step)).abs() <= 1e45
  claim (miss / scale).abs() <= 1e45
}

proof fn divided_miss_is_small(miss: F64, scale: F64, size: F64) {
  require 0.25 <= scale <= 16.0, 0.0 <= size <= 3e39
  require miss.abs() <= 0.5 + 2e-14 * (size_in_pixels(size) + 1.0)

  claim (miss / scale).abs() <= 0.5 / scale + 2e-12 * (size + 1.0)
}

proof fn errors_add_up(miss: F64, divided: F64, half_pixel: F64, size: F64) {
  require 0.0 <= half_pixel <= 2.1, 0.0 <= size <= 3e39, miss.abs() <= 1e45, divided.abs() <= 1e45
  require (miss - divided).abs() <= 1e-12 * (size + 1.0)
  require divided.abs() <= half_pixel + 2e-12 * (size + 1.0)

  claim miss.abs() <= half_pixel + 4e-12 * (size + 1.0)
}

pub proof fn pixel_is_near_the_sum(from: F64, step: F64, scale: F64, size: F64) {
  require are_bounded(from, step, scale, size)

  spec pixels = rounded_sum(from * scale, step * scale)

  claim distance(pixels / scale, from + step) <= 0.5 / scale + 4e-12 * (size + 1.0)
  claim (pixels / scale).abs() <= 1e43

  miss = pixels - from * scale - step * scale
  sum_is_near(from * scale, step * scale, size_in_pixels(size))
  pixels_are_bounded(pixels, from, step, scale, size)
  division_distributes(pixels, from, step, scale, size)
  divided_miss_is_small(miss, scale, size)
  errors_add_up(pixels / scale - (from + step), miss / scale, 0.5 / scale, size)
}
