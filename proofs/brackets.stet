// The prover takes the worst case of each rounding, which hides that a bracket's middle is exact.
// But all curves share the same 2^24 - 1 brackets, so the compiler goes through every one, and the
// proofs start from what it found. That takes some seconds, so only proved.stet imports this.

import ../easing { Curve }
import ../model { are_gentle, bisect, curve_y, parameter, step_count }
import ./rising { are_neighbors }

// The last bracket reaches 2^-24 to each side of its middle.
pub spec fn is_narrow(low: F32, middle: F32, high: F32) -> Bool {
  middle - low <= 6e-8
    and high - middle <= 6e-8
    and are_neighbors(F64(low), F64(middle))
    and are_neighbors(F64(middle), F64(high))
}

// Whether this bracket, and each that it divides into, has its middle strictly inside it.
pub spec fn nests(low: F32, high: F32, half_width: F32, steps_left: Int) -> Bool {
  decreases steps_left

  middle = low + half_width
  low < middle < high
    and if steps_left <= 0 {
      is_narrow(low, middle, high)
    } else {
      nests(low, middle, half_width * 0.5, steps_left - 1)
        and nests(middle, high, half_width * 0.5, steps_left - 1)
    }
}

// allow(deep-input): it goes one level deeper for each of the bisection's steps.
fn check_nests(low: F32, high: F32, half_width: F32, steps_left: Int) -> Bool {
  decreases steps_left
  claim result == nests(low, high, half_width, steps_left)

  t = low + half_width
  if not (low < t < high) { return false }
  if steps_left <= 0 {
    return t - low <= 6e-8
      and high - t <= 6e-8
      and check_neighbors(F64(low), F64(t))
      and check_neighbors(F64(t), F64(high))
  }

  check_nests(low, t, half_width * 0.5, steps_left - 1)
    and check_nests(t, high, half_width * 0.5, steps_left - 1)
}

fn check_neighbors(t: F64, u: F64) -> Bool {
  0.0 <= t <= 1.0 and 0.0 <= u <= 1.0 and 5.9e-8 <= u - t <= 6e-8
}

// A proof sees a constant's value, but not the call that made it. This claim joins the two.
type Survey { passed: Bool }
  claim if @passed { nests(0.0, 1.0, 0.5, step_count) }

fn Survey.new() -> Survey { Survey { passed: check_nests(0.0, 1.0, 0.5, step_count) } }

const survey = Survey.new()

proof fn stays_inside(
  x1: F32,
  x2: F32,
  elapsed: F32,
  low: F32,
  high: F32,
  half_width: F32,
  steps_left: Int,
) {
  require nests(low, high, half_width, steps_left)
  decreases steps_left

  spec t = bisect(x1, x2, elapsed, low, half_width, steps_left)

  claim low < t < high

  if steps_left > 0 {
    stays_inside(x1, x2, elapsed, low, low + half_width, half_width * 0.5, steps_left - 1)
    stays_inside(x1, x2, elapsed, low + half_width, high, half_width * 0.5, steps_left - 1)
  }
}

pub proof fn all_nest() {
  claim nests(0.0, 1.0, 0.5, step_count)

  prove survey.passed
}

pub proof fn parameter_is_inside(x1: F32, x2: F32, elapsed: F32) {
  claim 0.0 < parameter(x1, x2, elapsed) < 1.0

  prove survey.passed

  stays_inside(x1, x2, elapsed, 0.0, 1.0, 0.5, step_count)
}

// Two times share their brackets until the earlier takes a lower half and the later an upper one.
proof fn keeps_order(
  x1: F32,
  x2: F32,
  earlier: F32,
  later: F32,
  low: F32,
  high: F32,
  half_width: F32,
  steps_left: Int,
) {
  require earlier <= later, nests(low, high, half_width, steps_left)
  decreases steps_left

  claim bisect(x1, x2, earlier, low, half_width, steps_left)
    <= bisect(x1, x2, later, low, half_width, steps_left)

  if steps_left > 0 {
    middle = low + half_width
    keeps_order(x1, x2, earlier, later, low, middle, half_width * 0.5, steps_left - 1)
    keeps_order(x1, x2, earlier, later, middle, high, half_width * 0.5, steps_left - 1)
    stays_inside(x1, x2, earlier, low, middle, half_width * 0.5, steps_left - 1)
    stays_inside(x1, x2, later, middle, high, half_width * 0.5, steps_left - 1)
  }
}

pub proof fn parameter_keeps_order(x1: F32, x2: F32, earlier: F32, later: F32) {
  require earlier <= later

  claim parameter(x1, x2, earlier) <= parameter(x1, x2, later)

  prove survey.passed

  keeps_order(x1, x2, earlier, later, 0.0, 1.0, 0.5, step_count)
}

// Heights keep their order across every last bracket, and so across all that hold those.
proof fn rises_across(
  curve: Curve,
  earlier: F32,
  later: F32,
  low: F32,
  high: F32,
  half_width: F32,
  steps_left: Int,
) {
  require are_gentle(curve.y1, curve.y2)
  require earlier <= later, nests(low, high, half_width, steps_left)
  decreases steps_left

  spec first = bisect(curve.x1, curve.x2, earlier, low, half_width, steps_left)
  spec second = bisect(curve.x1, curve.x2, later, low, half_width, steps_left)

  claim height(curve, low) <= height(curve, first) <= height(curve, second) <= height(curve, high)

  middle = low + half_width
  if steps_left > 0 {
    rises_across(curve, earlier, later, low, middle, half_width * 0.5, steps_left - 1)
    rises_across(curve, earlier, later, middle, high, half_width * 0.5, steps_left - 1)
  } else {
    rising.never_falls(curve.y1, curve.y2, low, middle)
    rising.never_falls(curve.y1, curve.y2, middle, high)
  }
}

spec fn height(curve: Curve, t: F32) -> F32 { curve_y(curve.y1, curve.y2, t) }

pub proof fn height_keeps_order(curve: Curve, earlier: F32, later: F32) {
  require earlier <= later, are_gentle(curve.y1, curve.y2)

  claim model.height_of(curve, earlier) <= model.height_of(curve, later)

  all_nest()
  rises_across(curve, earlier, later, 0.0, 1.0, 0.5, step_count)
}
