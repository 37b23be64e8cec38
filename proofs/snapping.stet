// Limits on where snapping puts something, rounding included.

import ../easing { Curve }
import ../timeline {
  is_gentle, is_in_range, is_pixel_scale, is_within_half_a_pixel, nearest_pixel, placed, shown,
  snapped,
}
import ./placing

pub proof fn is_finite(from: F32, to: F32, curve: Curve, value: F32, scale: F32) {
  require is_in_range(from), is_in_range(to), value.is_finite(), is_pixel_scale(scale)

  claim snapped(from, to, curve, value, scale).is_finite()
}

pub proof fn stays_between(from: F32, to: F32, curve: Curve, value: F32, scale: F32) {
  require is_in_range(from), is_in_range(to), value.is_finite(), is_pixel_scale(scale)
  require is_gentle(curve)

  spec moved_to = snapped(from, to, curve, value, scale)

  claim from <= moved_to <= to or to <= moved_to <= from
}

proof fn pixel_is_near(value: F32, scale: F32) {
  require value.is_finite(), is_pixel_scale(scale)

  claim is_within_half_a_pixel(nearest_pixel(value, scale), value, scale)
}

// Anything between a value and its pixel is at least as near.
proof fn stopping_short_is_near(value: F32, stop: F32, pixel: F32, scale: F32) {
  require value.is_finite(), pixel.is_finite(), is_pixel_scale(scale)
  require is_within_half_a_pixel(pixel, value, scale)
  require value <= stop <= pixel or pixel <= stop <= value

  claim is_within_half_a_pixel(stop, value, scale)
}

// placing.stays_between leaves out two values this close, but both are near wherever it puts a
// thing.
proof fn close_values_are_near(from: F32, to: F32, moved: F32, scale: F32) {
  require is_in_range(from), is_in_range(to), 0.0 <= moved <= 1.0, is_pixel_scale(scale)
  require (to - from).abs() < 1e-30

  claim is_within_half_a_pixel(from, placed(from, to, moved), scale)
  claim is_within_half_a_pixel(to, placed(from, to, moved), scale)
}

pub proof fn is_near(from: F32, to: F32, curve: Curve, moved: F32, scale: F32) {
  require is_in_range(from), is_in_range(to), moved.is_finite(), is_pixel_scale(scale)
  require if is_gentle(curve) { 0.0 <= moved <= 1.0 }

  spec value = placed(from, to, moved)

  claim is_within_half_a_pixel(snapped(from, to, curve, value, scale), value, scale)

  placing.is_finite(from, to, moved)
  pixel_is_near(value, scale)
  if is_gentle(curve) {
    if from == to or (to - from).abs() >= 1e-30 {
      placing.stays_between(from, to, moved)
      stopping_short_is_near(
        value,
        snapped(from, to, curve, value, scale),
        nearest_pixel(value, scale),
        scale,
      )
    } else {
      close_values_are_near(from, to, moved, scale)
    }
  }
}
