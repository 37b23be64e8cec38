// Limits on where the formula places something, rounding included.

import ../timeline { is_in_range, placed }

// The largest F32 below 1.
const nearly_one: F32 = 0.999999940395355224609375

// The distance may have been rounded up, but any share of it short of the whole is rounded to a
// smaller F32. The prover's worst case for a rounding is too coarse to show that near underflow.
proof fn share_is_less(moved: F32, distance: F32) {
  require 0.0 <= moved < 1.0, distance.abs() <= 3e36

  claim if distance >= 1e-30 { 0.0 <= moved * distance < distance }
  claim if distance <= -1e-30 { distance < moved * distance <= 0.0 }

  prove moved <= nearly_one
}

proof fn stops_short(from: F32, to: F32, step: F32) {
  require is_in_range(from), is_in_range(to)

  claim if 0.0 <= step < to - from { from <= from + step <= to }
  claim if to - from < step <= 0.0 { to <= from + step <= from }
}

pub proof fn stays_between(from: F32, to: F32, moved: F32) {
  require is_in_range(from), is_in_range(to), 0.0 <= moved <= 1.0
  require from == to or (to - from).abs() >= 1e-30

  claim from <= placed(from, to, moved) <= to or to <= placed(from, to, moved) <= from

  if moved < 1.0 {
    share_is_less(moved, to - from)
    stops_short(from, to, moved * (to - from))
  }
}

pub proof fn is_finite(from: F32, to: F32, moved: F32) {
  require is_in_range(from), is_in_range(to), moved.is_finite()

  claim placed(from, to, moved).is_finite()
}

// An overshoot of one of a leg's values is never beyond the other.
pub proof fn overshoots_the_right_way(from: F32, to: F32, moved: F32) {
  require is_in_range(from), is_in_range(to), moved.is_finite()

  spec value = placed(from, to, moved)

  claim if moved > 1.0 {
    if from <= to { from <= value } else { value <= from }
  }

  claim if moved < 0.0 {
    if from <= to { value <= from } else { from <= value }
  }
}
