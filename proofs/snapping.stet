// Limits on where snapping puts something, rounding included.

import ../timeline { is_beyond, is_in_range, is_pixel_scale, overflows, snapped }
import ./placing
import ./rounding

pub spec fn can_snap(from: F32, to: F32, moved: F32, scale: F32) -> Bool {
  is_in_range(from) and is_in_range(to) and moved.is_finite() and is_pixel_scale(scale)
}

pub proof fn is_finite(from: F32, to: F32, moved: F32, scale: F32) {
  require can_snap(from, to, moved, scale)

  claim snapped(from, to, moved, scale).is_finite()

  placing.is_finite(from, to, moved)
  if not overflows(from, to, moved) { rounding.pixel_is_finite(from, to, moved, scale) }
}

pub proof fn passes_only_with_the_curve(from: F32, to: F32, moved: F32, scale: F32) {
  require can_snap(from, to, moved, scale)

  spec value = snapped(from, to, moved, scale)

  claim if from == to { value == from }
  claim if is_beyond(value, to, from) { moved > 1.0 }
  claim if is_beyond(value, from, to) { moved < 0.0 }
}

pub proof fn stays_between(from: F32, to: F32, moved: F32, scale: F32) {
  require can_snap(from, to, moved, scale), 0.0 <= moved <= 1.0

  spec value = snapped(from, to, moved, scale)

  claim from <= value <= to or to <= value <= from

  is_finite(from, to, moved, scale)
  passes_only_with_the_curve(from, to, moved, scale)
}
