// The rules for snapping to device pixels, in the words of the proofs. None of this is built, and
// it shares no helper with the code.

import ./keyframes { Animation }
import ./timeline { placed, stopped }

// Where a thing that has moved this far from one value to another is snapped to.
pub spec fn snapped(from: F32, to: F32, moved: F32, scale: F32) -> F32 {
  opaque

  if from == to { return shown(from, scale) }
  if overflows(from, to, moved) { return placed(from, to, moved) }
  pixel = nearest_pixel(from, moved * (to - from), scale)
  if is_beyond(pixel, from, to) and moved >= 0.0 { return shown(from, scale) }
  if is_beyond(pixel, to, from) and moved <= 1.0 { return shown(to, scale) }
  shown(stopped(pixel), scale)
}

// A value is shown bit for bit, except that with a pixel scale, -0 is shown as 0.
pub spec fn shown(value: F32, pixel_scale: F32?) -> F32 {
  if pixel_scale is not none and value == 0.0 { 0.0 } else { value }
}

// Whether a value is on the far side of one end of a leg, as seen from the other.
pub spec fn is_beyond(value: F32, end: F32, other_end: F32) -> Bool {
  other_end < end < value or value < end < other_end
}

// Whether an overshoot is too large for an F32.
pub spec fn overflows(from: F32, to: F32, moved: F32) -> Bool {
  not (0.0 <= moved <= 1.0) and not (from + moved * (to - from)).is_finite()
}

// The device pixel that's nearest to `from + step`, in the animation's own units. It turns both
// numbers into pixels, rounds their sum, and turns that back.
pub spec fn nearest_pixel(from: F32, step: F32, scale: F32) -> F32 {
  opaque

  F32(rounded_sum(F64(from) * F64(scale), F64(step) * F64(scale)) / F64(scale))
}

// The whole number that's nearest to `beginning + more`, or the higher of two that are as near.
// That's the floor of the sum plus a half. The whole part of `beginning` is added afterward, so it
// has no say in which way the sum is rounded.
pub spec fn rounded_sum(beginning: F64, more: F64) -> F64 {
  opaque

  whole_part(beginning) + whole_part(beginning - whole_part(beginning) + 0.5 + more)
}

// The floor of a number. From 2^52 on, a number is already whole.
pub spec fn whole_part(number: F64) -> F64 {
  opaque

  if number.abs() < 4_503_599_627_370_496.0 { number.floor() } else { number }
}

// Whether a snapped value is within README.md's margin of the one that it would have had. Both
// sides are in device pixels. Rounding to an F32 moves a number by just under 6e-8 of itself. That
// happens to both values, and to the distance from the value that their leg began on.
pub spec fn is_within_half_a_pixel(value: F32, unsnapped: F32, from: F32, scale: F32) -> Bool {
  size = 2.0 * F64(unsnapped).abs() + (F64(unsnapped) - F64(from)).abs()
  (F64(value) - F64(unsnapped)).abs() * F64(scale) <= 0.5 + 6e-8 * (size * F64(scale) + 1.0)
}

// Whether the second animation is the first with this pixel scale.
pub spec fn differs_by_scale(unsnapped: Animation, scaled: Animation, scale: F32) -> Bool {
  unsnapped.pixel_scale is none
    and identical(scaled.pixel_scale, some(scale))
    and identical(
      (
        unsnapped.start,
        unsnapped.first_value,
        unsnapped.legs,
        unsnapped.passes,
        unsnapped.direction,
      ),
      (scaled.start, scaled.first_value, scaled.legs, scaled.passes, scaled.direction),
    )
}
