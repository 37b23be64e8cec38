// Why the nearest pixel is within README.md's margin of the unsnapped value. Both come from the
// same sum, `from + step`. The unsnapped value is that sum rounded to an F32, and the pixel is
// within half a pixel of it until it's rounded to an F32 too. Each of those roundings costs just
// under 5.97e-8 of a number, and the way up to the margin's 6e-8 pays for F64's errors.

import ../pixel_rules { is_within_half_a_pixel, nearest_pixel, overflows, rounded_sum }
import ../timeline { is_in_range, is_pixel_scale, placed, stopped }
import ./distances { distance }
import ./rounding

// The size that the unsnapped value's rounding is in proportion to.
spec fn reach(unsnapped: F32, from: F32) -> F64 {
  opaque

  claim if unsnapped.is_finite() and is_in_range(from) { 0.0 <= result <= 1e39 }
  claim if unsnapped.is_finite() and is_in_range(from) { F64(unsnapped).abs() <= result }

  F64(unsnapped).abs() + (F64(unsnapped) - F64(from)).abs()
}

// Whether the unsnapped value is `from + step`, apart from rounding.
spec fn is_rounded_sum(unsnapped: F32, from: F32, step: F32) -> Bool {
  size = 2.0 * reach(unsnapped, from) + 1.0
  F64(from).abs() <= size
    and F64(step).abs() <= size
    and distance(F64(unsnapped), F64(from) + F64(step))
      <= 5.97e-8 * reach(unsnapped, from) + 1e-12 * (F64(from).abs() + F64(step).abs() + 1.0)
}

proof fn sum_is_rounded(from: F32, step: F32) {
  require is_in_range(from), step.is_finite(), (from + step).is_finite()

  claim is_rounded_sum(from + step, from, step) by { cases from + step >= 0.0 }
}

// At a progress of 1, the unsnapped value is the leg's end, and it's the step that was rounded.
proof fn end_is_rounded(from: F32, to: F32) {
  require is_in_range(from), is_in_range(to)

  claim is_rounded_sum(to, from, to - from) by { cases to - from >= 0.0 }
}

// This is `distances.triangle`'s bound, on plain numbers, where the prover can see that it's
// linear.
proof fn errors_add_up(pixel_error: F64, sum_error: F64, size: F64, target: F64, half_pixel: F64) {
  require 0.0 <= target <= size <= 1e39, 0.0 <= half_pixel <= 2.1
  require 0.0 <= pixel_error <= half_pixel + 4e-12 * (2.0 * size + 1.0 + 1.0)
  require 0.0 <= sum_error <= 5.975e-8 * size + 1e-11

  claim 1.000000000001 * (pixel_error + sum_error) + 1e-12 * (target + 1.0)
    <= 1.000000001 * half_pixel + 5.98e-8 * size + 1e-10
}

// While the pixel is still an F64, only the unsnapped value has been rounded to an F32.
proof fn wide_pixel_is_near(from: F32, step: F32, unsnapped: F32, scale: F32) {
  require is_in_range(from), step.is_finite(), unsnapped.is_finite(), is_pixel_scale(scale)
  require is_rounded_sum(unsnapped, from, step)

  spec wide = rounded_sum(F64(from) * F64(scale), F64(step) * F64(scale)) / F64(scale)

  claim wide.abs() <= 1e43
  claim distance(wide, F64(unsnapped))
    <= 1.000000001 * (0.5 / F64(scale)) + 5.98e-8 * reach(unsnapped, from) + 1e-10

  size = 2.0 * reach(unsnapped, from) + 1.0
  rounding.pixel_is_near_the_sum(F64(from), F64(step), F64(scale), size)
  sum = F64(from) + F64(step)
  prove distance(F64(unsnapped), sum) <= 5.975e-8 * reach(unsnapped, from) + 1e-11
  errors_add_up(
    distance(wide, sum),
    distance(F64(unsnapped), sum),
    reach(unsnapped, from),
    F64(unsnapped).abs(),
    0.5 / F64(scale),
  )
  distances.triangle(wide, sum, F64(unsnapped))
}

// The margin is in device pixels, and the bounds so far are in the animation's own units.
proof fn scaling_keeps_the_margin(gap: F64, size: F64, scale: F64) {
  require 0.25 <= scale <= 16.0, 0.0 <= gap <= 1e45, 0.0 <= size <= 1e40
  require gap <= 1.0000001 * (0.5 / scale) + 5.99e-8 * size + 2e-10

  claim gap * scale <= 0.5 + 6e-8 * (size * scale + 1.0)
}

// Rounding the pixel to an F32 counts the unsnapped value's size a second time.
proof fn narrow_pixel_is_near(wide: F64, unsnapped: F32, from: F32, scale: F32) {
  require is_in_range(from), unsnapped.is_finite(), is_pixel_scale(scale), wide.abs() <= 1e43
  require distance(wide, F64(unsnapped))
    <= 1.000000001 * (0.5 / F64(scale)) + 5.98e-8 * reach(unsnapped, from) + 1e-10

  spec pixel = stopped(F32(wide))

  claim pixel.is_finite()
  claim is_within_half_a_pixel(pixel, unsnapped, from, scale)

  size = 2.0 * F64(unsnapped).abs() + (F64(unsnapped) - F64(from)).abs()
  prove reach(unsnapped, from) + F64(unsnapped).abs() <= 1.000001 * size + 1e-12
  distances.narrowing_adds_little(wide, unsnapped)
  scaling_keeps_the_margin(distance(F64(pixel), F64(unsnapped)), size, F64(scale))
}

pub proof fn pixel_is_near(from: F32, to: F32, moved: F32, scale: F32) {
  require is_in_range(from), is_in_range(to), moved.is_finite(), is_pixel_scale(scale)
  require not overflows(from, to, moved)

  spec pixel = stopped(nearest_pixel(from, moved * (to - from), scale))
  spec unsnapped = placed(from, to, moved)

  claim pixel.is_finite()
  claim is_within_half_a_pixel(pixel, unsnapped, from, scale)

  step = moved * (to - from)
  prove step.is_finite()
  if moved == 1.0 {
    prove step == to - from
    end_is_rounded(from, to)
  } else {
    sum_is_rounded(from, step)
  }

  wide = rounded_sum(F64(from) * F64(scale), F64(step) * F64(scale)) / F64(scale)
  wide_pixel_is_near(from, step, unsnapped, scale)
  narrow_pixel_is_near(wide, unsnapped, from, scale)
}
