// Limits on where snapping puts something, rounding included.

import ../easing { Curve }
import ../timeline { is_gentle, is_in_range, is_pixel_scale, snapped }

pub proof fn is_finite(from: F32, to: F32, curve: Curve, value: F32, scale: F32) {
  require is_in_range(from), is_in_range(to), value.is_finite(), is_pixel_scale(scale)

  claim snapped(from, to, curve, value, scale).is_finite()
}

pub proof fn stays_between(from: F32, to: F32, curve: Curve, value: F32, scale: F32) {
  require is_in_range(from), is_in_range(to), value.is_finite(), is_pixel_scale(scale)
  require is_gentle(curve)

  spec moved_to = snapped(from, to, curve, value, scale)

  claim from <= moved_to <= to or to <= moved_to <= from
}
