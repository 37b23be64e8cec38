// Where the bisection can end up: strictly inside the curve, and never earlier for a later time.
//
// The prover takes the worst case of each rounding, which hides that a bracket's middle is exact.
// But all curves share the same 2^24 - 1 brackets, so the compiler goes through every one, and the
// proofs start from what it found. That takes some seconds, so only proofs import this.

import ../model { bisect, parameter, step_count }

// Whether u is 2^-24 further along the curve than t. That's about 5.96e-8.
pub spec fn are_neighbors(t: F64, u: F64) -> Bool {
  0.0 <= t <= 1.0 and 0.0 <= u <= 1.0 and 5.9e-8 <= u - t <= 6e-8
}

// Whether this bracket, and each that it divides into, has its middle strictly inside it. A last
// bracket's middle is also a neighbor of both its ends.
pub spec fn nests(low: F32, high: F32, half_width: F32, steps_left: Int) -> Bool {
  decreases steps_left

  middle = low + half_width
  low < middle < high
    and if steps_left <= 0 {
      are_neighbors(low, middle) and are_neighbors(middle, high)
    } else {
      nests(low, middle, half_width * 0.5, steps_left - 1)
        and nests(middle, high, half_width * 0.5, steps_left - 1)
    }
}

// The survey has to run, which a spec function can't.
// allow(deep-input): it goes one level deeper for each of the bisection's steps.
fn check_nests(low: F32, high: F32, half_width: F32, steps_left: Int) -> Bool {
  decreases steps_left
  claim result == nests(low, high, half_width, steps_left)

  t = low + half_width
  if not (low < t < high) { return false }
  if steps_left <= 0 { return check_neighbors(low, t) and check_neighbors(t, high) }
  check_nests(low, t, half_width * 0.5, steps_left - 1)
    and check_nests(t, high, half_width * 0.5, steps_left - 1)
}

fn check_neighbors(t: F64, u: F64) -> Bool {
  0.0 <= t <= 1.0 and 0.0 <= u <= 1.0 and 5.9e-8 <= u - t <= 6e-8
}

// A proof sees a constant's value, but not the call that made it. This claim joins the two.
type Survey { passed: Bool }
  claim if @passed { nests(0.0, 1.0, 0.5, step_count) }

fn Survey.new() -> Survey { Survey { passed: check_nests(0.0, 1.0, 0.5, step_count) } }

const survey = Survey.new()

proof fn stays_inside(
  x1: F32,
  x2: F32,
  elapsed: F32,
  low: F32,
  high: F32,
  half_width: F32,
  steps_left: Int,
) {
  require nests(low, high, half_width, steps_left)
  decreases steps_left

  spec t = bisect(x1, x2, elapsed, low, half_width, steps_left)

  claim low < t < high

  if steps_left > 0 {
    stays_inside(x1, x2, elapsed, low, low + half_width, half_width * 0.5, steps_left - 1)
    stays_inside(x1, x2, elapsed, low + half_width, high, half_width * 0.5, steps_left - 1)
  }
}

pub proof fn all_nest() {
  claim nests(0.0, 1.0, 0.5, step_count)

  prove survey.passed
}

pub proof fn parameter_is_inside(x1: F32, x2: F32, elapsed: F32) {
  claim 0.0 < parameter(x1, x2, elapsed) < 1.0

  prove survey.passed

  stays_inside(x1, x2, elapsed, 0.0, 1.0, 0.5, step_count)
}

// Two times share their brackets until the earlier takes a lower half and the later an upper one.
proof fn keeps_order(
  x1: F32,
  x2: F32,
  earlier: F32,
  later: F32,
  low: F32,
  high: F32,
  half_width: F32,
  steps_left: Int,
) {
  require earlier <= later, nests(low, high, half_width, steps_left)
  decreases steps_left

  claim bisect(x1, x2, earlier, low, half_width, steps_left)
    <= bisect(x1, x2, later, low, half_width, steps_left)

  if steps_left > 0 {
    middle = low + half_width
    keeps_order(x1, x2, earlier, later, low, middle, half_width * 0.5, steps_left - 1)
    keeps_order(x1, x2, earlier, later, middle, high, half_width * 0.5, steps_left - 1)
    stays_inside(x1, x2, earlier, low, middle, half_width * 0.5, steps_left - 1)
    stays_inside(x1, x2, later, middle, high, half_width * 0.5, steps_left - 1)
  }
}

pub proof fn parameter_keeps_order(x1: F32, x2: F32, earlier: F32, later: F32) {
  require earlier <= later

  claim parameter(x1, x2, earlier) <= parameter(x1, x2, later)

  prove survey.passed

  keeps_order(x1, x2, earlier, later, 0.0, 1.0, 0.5, step_count)
}
