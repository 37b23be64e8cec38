// Limits on a curve's height, rounding included. Rounding never swaps the order of two numbers, so
// no blend is higher than that of the highest handles.

import ../model { curve_y, mix }
import ./brackets { is_safe_end }

proof fn mix_keeps_order(from: F32, to: F32, higher_from: F32, higher_to: F32, t: F32) {
  require from.is_finite(), to.is_finite(), higher_from.is_finite(), higher_to.is_finite()
  require from <= higher_from, to <= higher_to, 0.0 < t < 1.0

  claim mix(from, to, t) <= mix(higher_from, higher_to, t)

  s = 1.0 - t
  prove (s * from).is_finite() and (s * higher_from).is_finite()
  prove (t * to).is_finite() and (t * higher_to).is_finite()
  prove s * from <= s * higher_from
  prove t * to <= t * higher_to
  prove s * from + t * to <= s * higher_from + t * to
  prove t * to + s * higher_from <= t * higher_to + s * higher_from
}

proof fn mix_is_finite(from: F32, to: F32, t: F32) {
  require from.is_finite(), to.is_finite(), 0.0 < t < 1.0, is_safe_end(t)

  claim mix(from, to, t).is_finite()

  mix_keeps_order(from, to, F32.max_value(), F32.max_value(), t)
  mix_keeps_order(F32.min_value(), F32.min_value(), from, to, t)
}

pub proof fn height_is_finite(y1: F32, y2: F32, t: F32) {
  require y1.is_finite(), y2.is_finite(), 0.0 < t < 1.0, is_safe_end(t)

  claim curve_y(y1, y2, t).is_finite()

  // The height is five blends, each of numbers that are finite by then.
  middle = mix(y1, y2, t)
  late = mix(y2, 1.0, t)
  mix_is_finite(y1, y2, t)
  mix_is_finite(y2, 1.0, t)
  mix_is_finite(t * y1, middle, t)
  mix_is_finite(middle, late, t)
  mix_is_finite(mix(t * y1, middle, t), mix(middle, late, t), t)
}

proof fn mix_stays_in_range(from: F32, to: F32, t: F32) {
  require 0.0 <= from <= 1.0, 0.0 <= to <= 1.0, 0.0 < t < 1.0

  claim 0.0 <= mix(from, to, t) <= 1.0

  // Two roundings fall just short of the next F32 after 1.
  prove (1.0 - t) + t < 1.00000011920928955078125
}

pub proof fn height_stays_in_range(y1: F32, y2: F32, t: F32) {
  require 0.0 <= y1 <= 1.0, 0.0 <= y2 <= 1.0, 0.0 < t < 1.0

  claim 0.0 <= curve_y(y1, y2, t) <= 1.0

  // The same five blends, each of numbers that are in range by then.
  middle = mix(y1, y2, t)
  late = mix(y2, 1.0, t)
  mix_stays_in_range(y1, y2, t)
  mix_stays_in_range(y2, 1.0, t)
  mix_stays_in_range(t * y1, middle, t)
  mix_stays_in_range(middle, late, t)
  mix_stays_in_range(mix(t * y1, middle, t), mix(middle, late, t), t)
}
