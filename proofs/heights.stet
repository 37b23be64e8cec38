// Limits on a curve's height, rounding included.

import ../model { are_gentle, curve_y, wide_y }

pub proof fn height_is_finite(y1: F32, y2: F32, t: F32) {
  require y1.is_finite(), y2.is_finite(), 0.0 < t < 1.0

  claim curve_y(y1, y2, t).is_finite()

  // The handles count for at most three quarters of the height.
  s = 1.0 - F64(t)
  between_handles = s * F64(y1) + F64(t) * F64(y2)
  share = 3.0 * s * F64(t)
  prove 0.0 <= share <= 0.76
  prove (wide_y(F64(y1), F64(y2), F64(t)) - share * between_handles).abs() <= 1e30
  prove wide_y(F64(y1), F64(y2), F64(t)).abs() <= 3e38
}

pub proof fn height_stays_in_range(y1: F32, y2: F32, t: F32) {
  require are_gentle(y1, y2), 0.0 < t < 1.0

  claim 0.0 <= curve_y(y1, y2, t) <= 1.0

  // F64's errors fall far short of the next F32 after 1.
  prove 0.0 <= wide_y(F64(y1), F64(y2), F64(t)) <= 1.00000001
}
