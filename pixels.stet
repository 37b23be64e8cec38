// Snaps a thing that's on its way from one value to another to a device pixel.

import ./pixel_rules
import ./timeline { is_in_range }

// Returns where to show a thing that has moved this far. It may only be beyond one of its two
// values while its curve is. Otherwise, if the nearest pixel is beyond that value, the thing stops
// at the value, which is nearer still.
pub fn snap(from: F32, to: F32, moved: F32, scale: F32) -> F32 {
  claim if is_in_range(from) and is_in_range(to) {
    identical(result, pixel_rules.snapped(from, to, moved, scale))
  }

  claim not identical(result, -0.0)

  value = if from == to {
    from
  } else if 0.0 <= moved <= 1.0 {
    nearest_pixel(from, to, moved, scale).clamp(lower(from, to), higher(from, to))
  } else {
    snap_overshoot(from, to, moved, scale)
  }

  without_minus_zero(value)
}

// On the side that it overshoots, a thing is held back only by the largest finite number.
fn snap_overshoot(from: F32, to: F32, moved: F32, scale: F32) -> F32 {
  // An overshoot that overflows isn't snapped, so it stops just where it would with no scale.
  unsnapped = from + moved * (to - from)
  if not unsnapped.is_finite() { return unsnapped.clamp(F32.min_value(), F32.max_value()) }

  pixel = nearest_pixel(from, to, moved, scale)
  (leg_rises, is_past_end) = (from < to, moved > 1.0)
  overshoots_upward = if is_past_end { leg_rises } else { not leg_rises }
  if overshoots_upward {
    pixel.clamp(lower(from, to), F32.max_value())
  } else {
    pixel.clamp(F32.min_value(), higher(from, to))
  }
}

// `min` and `max` are slower than these, since they look for NaN and -0.
fn lower(a: F32, b: F32) -> F32 {
  if a < b { a } else { b }
}

fn higher(a: F32, b: F32) -> F32 {
  if a > b { a } else { b }
}

// The whole pixels up to `from` are set aside until the rounding is done. So two legs that are a
// whole number of pixels apart round the very same number, and can't go different ways.
fn nearest_pixel(from: F32, to: F32, moved: F32, scale: F32) -> F32 {
  claim identical(result, pixel_rules.nearest_pixel(from, moved * (to - from), scale))

  // An F64 holds the product of two F32s exactly.
  beginning = F64(from) * F64(scale)
  travel = F64(moved * (to - from)) * F64(scale)
  whole = floor(beginning)
  pixels = whole + floor(beginning - whole + 0.5 + travel)
  F32(pixels / F64(scale))
}

// Every F64 from 2^52 on is whole already, and the prover can't bound the floor of one.
fn floor(number: F64) -> F64 {
  if number.abs() < 4_503_599_627_370_496.0 { number.floor() } else { number }
}

fn without_minus_zero(value: F32) -> F32 {
  claim identical(result, if value == 0.0 { 0.0 } else { value })

  value + 0.0
}
