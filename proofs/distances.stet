// How distances add up, when working them out rounds too.

import ../timeline { stopped }

// The prover bounds a rounding by the size of its operands, which loses too much when they nearly
// cancel. So a distance is opaque, and a proof treats it as one more number.
pub spec fn distance(a: F64, b: F64) -> F64 {
  opaque

  claim if a.abs() <= 1e44 and b.abs() <= 1e44 { 0.0 <= result <= 3e44 }

  (a - b).abs()
}

pub proof fn triangle(a: F64, b: F64, c: F64) {
  require a.abs() <= 1e44, b.abs() <= 1e44, c.abs() <= 1e44

  spec slack = 1e-12 * (c.abs() + 1.0)

  claim distance(a, c) <= 1.000000000001 * (distance(a, b) + distance(b, c)) + slack
  claim distance(a, c) <= 1.000000000001 * (distance(a, b) + distance(c, b)) + slack
}

proof fn size_is_near(a: F64, b: F64) {
  require a.abs() <= 1e44, b.abs() <= 1e44

  claim a.abs() <= 1.000001 * (distance(a, b) + b.abs()) + 1e-12
}

proof fn between_is_nearer(value: F64, far: F64, target: F64) {
  require far.abs() <= 1e43, target.abs() <= 1e43, target <= value <= far or far <= value <= target

  claim distance(value, target) <= distance(far, target)
}

// Rounding to an F32 moves a number by at most 2^-24 of itself, which is just under 5.97e-8.
proof fn narrowing_is_near(wide: F64) {
  require wide.abs() <= 1e43

  claim if F32(wide).is_finite() {
    distance(F64(F32(wide)), wide) <= 5.97e-8 * wide.abs() + 1e-40
  }

  claim if F32(wide) > F32.max_value() { wide >= F64(F32.max_value()) }
  claim if F32(wide) < F32.min_value() { wide <= F64(F32.min_value()) }
}

pub proof fn narrowing_adds_little(wide: F64, target: F32) {
  require wide.abs() <= 1e43, target.is_finite()

  spec narrow = F64(stopped(F32(wide)))

  claim distance(narrow, F64(target))
    <= 1.00000006 * distance(wide, F64(target)) + 5.98e-8 * F64(target).abs() + 2e-12

  narrowing_is_near(wide)
  if F32(wide).is_finite() {
    // The distance grows by the rounding at most.
    triangle(narrow, wide, F64(target))
    size_is_near(wide, F64(target))
  } else {
    // A number that's too large stops at the largest F32, which is nearer to any finite target.
    between_is_nearer(narrow, wide, F64(target))
  }
}
