// Limits on where snapping puts something, rounding included.

import ../pixel_rules { is_beyond, is_within_half_a_pixel, nearest_pixel, overflows, snapped }
import ../timeline { is_in_range, is_pixel_scale, placed, stopped }
import ./margin
import ./placing

pub spec fn can_snap(from: F32, to: F32, moved: F32, scale: F32) -> Bool {
  is_in_range(from) and is_in_range(to) and moved.is_finite() and is_pixel_scale(scale)
}

pub proof fn is_finite(from: F32, to: F32, moved: F32, scale: F32) {
  require can_snap(from, to, moved, scale)

  claim snapped(from, to, moved, scale).is_finite()

  placing.is_finite(from, to, moved)
  if not overflows(from, to, moved) { margin.pixel_is_near(from, to, moved, scale) }
}

pub proof fn passes_only_with_the_curve(from: F32, to: F32, moved: F32, scale: F32) {
  require can_snap(from, to, moved, scale)

  spec value = snapped(from, to, moved, scale)

  claim if from == to { value == from }
  claim if is_beyond(value, to, from) { moved > 1.0 }
  claim if is_beyond(value, from, to) { moved < 0.0 }
}

pub proof fn stays_between(from: F32, to: F32, moved: F32, scale: F32) {
  require can_snap(from, to, moved, scale), 0.0 <= moved <= 1.0

  spec value = snapped(from, to, moved, scale)

  claim from <= value <= to or to <= value <= from

  is_finite(from, to, moved, scale)

  // The curve is past neither value, so nor is the thing.
  passes_only_with_the_curve(from, to, moved, scale)
}

// Anything between a value and its pixel is at least as near.
proof fn stopping_short_is_near(stop: F32, pixel: F32, unsnapped: F32, from: F32, scale: F32) {
  require is_in_range(from), unsnapped.is_finite(), pixel.is_finite(), is_pixel_scale(scale)
  require is_within_half_a_pixel(pixel, unsnapped, from, scale)
  require unsnapped <= stop <= pixel or pixel <= stop <= unsnapped

  claim is_within_half_a_pixel(stop, unsnapped, from, scale)
}

// placing.stays_between leaves out two values this close, but both are near wherever it puts a
// thing.
proof fn close_values_are_near(from: F32, to: F32, moved: F32, scale: F32) {
  require can_snap(from, to, moved, scale), 0.0 <= moved <= 1.0, (to - from).abs() < 1e-30

  claim is_within_half_a_pixel(from, placed(from, to, moved), from, scale)
  claim is_within_half_a_pixel(to, placed(from, to, moved), from, scale)
}

proof fn same_value_is_near(value: F32, unsnapped: F32, from: F32, scale: F32) {
  require is_in_range(from), unsnapped.is_finite(), is_pixel_scale(scale), value == unsnapped

  claim is_within_half_a_pixel(value, unsnapped, from, scale)
}

pub proof fn is_near(from: F32, to: F32, moved: F32, scale: F32) {
  require can_snap(from, to, moved, scale)

  spec value = snapped(from, to, moved, scale)
  spec unsnapped = placed(from, to, moved)

  claim is_within_half_a_pixel(value, unsnapped, from, scale)

  // A thing that isn't on its pixel has stopped short of it, at one of its leg's values.
  placing.is_finite(from, to, moved)
  if from == to or overflows(from, to, moved) {
    same_value_is_near(value, unsnapped, from, scale)
  } else {
    pixel = stopped(nearest_pixel(from, moved * (to - from), scale))
    margin.pixel_is_near(from, to, moved, scale)
    if value == pixel {
      stopping_short_is_near(value, pixel, unsnapped, from, scale)
    } else if not (0.0 <= moved <= 1.0) {
      placing.overshoots_the_right_way(from, to, moved)
      stopping_short_is_near(value, pixel, unsnapped, from, scale)
    } else if (to - from).abs() >= 1e-30 {
      placing.stays_between(from, to, moved)
      stopping_short_is_near(value, pixel, unsnapped, from, scale)
    } else {
      close_values_are_near(from, to, moved, scale)
    }
  }
}
