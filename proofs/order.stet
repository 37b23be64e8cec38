// Why more progress never puts a snapped thing further from its leg's end. Each step of the formula
// keeps the order of its input, since rounding can make two numbers equal but can't swap them.

import ../keyframes { Leg }
import ../pixel_rules { nearest_pixel, rounded_sum, snapped, whole_part }
import ../timeline { fraction }
import ./rounding
import ./snapping { can_snap }

pub proof fn fraction_keeps_order(earlier: Int, later: Int, leg: Leg) {
  require 0 <= earlier <= later < leg.duration <= 1_000_000_000_000

  claim fraction(earlier, leg) <= fraction(later, leg)
}

proof fn whole_part_keeps_order(less: F64, more: F64) {
  require -2e41 <= less <= more <= 2e41

  claim -1e43 <= whole_part(less) <= whole_part(more) <= 1e43

  rounding.whole_part_is_near(less)
  rounding.whole_part_is_near(more)
}

proof fn adding_keeps_order(base: F64, less: F64, more: F64) {
  require base.abs() <= 1e43, -1e43 <= less <= more <= 1e43

  claim base + less <= base + more
}

proof fn dividing_keeps_order(less: F64, more: F64, scale: F64) {
  require -1e42 <= less <= more <= 1e42, 0.25 <= scale <= 16.0

  claim F32(less / scale) <= F32(more / scale)
}

proof fn rest_keeps_order(beginning: F64, whole: F64, less: F64, more: F64) {
  require beginning.abs() <= 1e41, whole.abs() <= 3e41, -1e41 <= less <= more <= 1e41

  claim beginning - whole + 0.5 + less <= beginning - whole + 0.5 + more
}

proof fn sum_keeps_order(beginning: F64, less: F64, more: F64) {
  require beginning.abs() <= 1e41, -1e41 <= less <= more <= 1e41

  claim rounded_sum(beginning, less) <= rounded_sum(beginning, more)

  whole = whole_part(beginning)
  (low, high) = (beginning - whole + 0.5 + less, beginning - whole + 0.5 + more)
  rounding.whole_part_is_near(beginning)
  rest_keeps_order(beginning, whole, less, more)

  // Both are small enough for the prover to follow their floors.
  rounding.rest_is_bounded(beginning, whole, less)
  rounding.rest_is_bounded(beginning, whole, more)
  whole_part_keeps_order(low, high)
  adding_keeps_order(whole, whole_part(low), whole_part(high))
}

proof fn pixel_keeps_order(from: F32, less: F32, more: F32, scale: F32) {
  require from.abs() <= 1e36, -3e36 <= less <= more <= 3e36, 0.25 <= scale <= 16.0

  claim nearest_pixel(from, less, scale) <= nearest_pixel(from, more, scale)

  beginning = F64(from) * F64(scale)
  (low, high) = (F64(less) * F64(scale), F64(more) * F64(scale))
  rounding.sum_is_near(beginning, low, 1e41)
  rounding.sum_is_near(beginning, high, 1e41)
  sum_keeps_order(beginning, low, high)
  dividing_keeps_order(rounded_sum(beginning, low), rounded_sum(beginning, high), F64(scale))
}

pub proof fn never_steps_back(from: F32, to: F32, less: F32, more: F32, scale: F32) {
  require can_snap(from, to, less, scale), 0.0 <= less <= more <= 1.0

  spec before = snapped(from, to, less, scale)
  spec after = snapped(from, to, more, scale)

  claim from <= before <= after <= to or to <= after <= before <= from

  if from <= to {
    pixel_keeps_order(from, less * (to - from), more * (to - from), scale)
  } else {
    pixel_keeps_order(from, more * (to - from), less * (to - from), scale)
  }
}
