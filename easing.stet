// Evaluates cubic timing curves for thousands of animations at once.

pub module

import masks
import ./plain
import ./vector

// A cubic Bézier curve from (0, 0) to (1, 1), with handles at (x1, y1) and (x2, y2), as in CSS's
// `cubic-bezier`. x is the fraction of the time that has elapsed, and y is how far the animation
// has moved. With both handles inside the time span, x never falls along the curve, so each time
// has one answer.
pub type Curve {
  pub readonly x1: F32,
  pub readonly y1: F32,
  pub readonly x2: F32,
  pub readonly y2: F32,
}
  claim 0.0 <= @x1 <= 1.0 and 0.0 <= @x2 <= 1.0
  claim @y1.is_finite() and @y2.is_finite()

Curve is Equal

pub type Handle = first | second

// Why a curve was refused, and which of its handles is at fault.
pub type CurveError = not_finite(Handle) | outside_time_span(Handle)

CurveError is Shown {
  fn text(self) -> Text {
    match self {
      :not_finite(handle) => "the {handle.name} handle isn't at a finite position"
      :outside_time_span(handle) => "the {handle.name} handle's x is outside the time span, 0 to 1"
    }
  }
}

// Makes a curve from its handles. Each x has to be from 0 to 1. A y can be any finite number, and
// one outside 0 to 1 pulls the animation past its beginning or its end.
pub fn Curve.new(x1: F32, y1: F32, x2: F32, y2: F32) -> Curve fails CurveError {
  claim succeeds == (0.0 <= x1 <= 1.0 and 0.0 <= x2 <= 1.0 and y1.is_finite() and y2.is_finite())
  claim if succeeds {
    identical((result.x1, result.y1, result.x2, result.y2), (x1, y1, x2, y2))
  }

  // A refusal is true of the handle that it names, and it names the first if both are at fault.
  claim if fails :not_finite(:first) { not (x1.is_finite() and y1.is_finite()) }
  claim if fails :not_finite(:second) { not (x2.is_finite() and y2.is_finite()) }
  claim if fails :outside_time_span(:first) { x1 < 0.0 or x1 > 1.0 }
  claim if fails :outside_time_span(:second) { x2 < 0.0 or x2 > 1.0 }
  claim if fails :not_finite(:second) | :outside_time_span(:second) {
    0.0 <= x1 <= 1.0 and y1.is_finite()
  }

  check_handle(:first, x1, y1)
  check_handle(:second, x2, y2)
  Curve { x1, y1, x2, y2 }
}

fn check_handle(handle: Handle, x: F32, y: F32) fails CurveError {
  if not x.is_finite() or not y.is_finite() { fail :not_finite(handle) }
  if x < 0.0 or x > 1.0 { fail :outside_time_span(handle) }
}

// Returns how far one animation has moved, by the plain version. `evaluate` gives the same answer,
// and is faster for more than a handful if the build has vector instructions. proved.stet has more
// rules that every answer keeps.
pub fn Curve.progress(self, elapsed: F32) -> F32 {
  require not elapsed.is_nan()

  claim never panics
  claim terminates
  claim has_exact_ends(elapsed, result)

  plain.progress(self, elapsed)
}

// An animation is exactly at 0 (and not at -0) until it starts, and exactly on 1 once it's over.
spec fn has_exact_ends(elapsed: F32, moved: F32) -> Bool {
  if elapsed <= 0.0 { identical(moved, 0.0) } else { elapsed < 1.0 or moved == 1.0 }
}

// The elapsed fraction at this index of a batch is NaN, as 0 / 0 gives for an animation that has no
// duration.
pub data NotANumber { index: Size }

NotANumber is Shown {
  fn text(self) -> Text { "the elapsed fraction at index {@index} isn't a number" }
}

// Sets `progress[i]` to how far an animation along `curves[i]` has moved, once the fraction
// `elapsed[i]` of its time has passed. That's exactly 0 if the fraction is 0 or less, and exactly 1
// if it's 1 or more. If a fraction is NaN, this names the first such and leaves `progress` alone.
pub fn evaluate(curves: [Curve], elapsed: [F32], edit progress: [F32]) fails NotANumber {
  require elapsed.size == curves.size, progress.size == curves.size

  claim never panics
  claim terminates
  claim never allocates
  claim never uses plain.progress
  claim fails == elapsed.any(fraction => fraction.is_nan())
  claim if fails NotANumber { index } { is_first_nan(elapsed, index) }
  claim if fails { identical(progress, old progress) }
  claim if succeeds {
    every i in 0..curves.size { identical(progress[i], curves[i].progress(elapsed[i])) }
  }

  claim if succeeds {
    every i in 0..curves.size { has_exact_ends(elapsed[i], progress[i]) }
  }

  if find_nan(elapsed) is some(index) { fail NotANumber { index } }
  vector.evaluate(curves, elapsed, edit progress)
}

// Does what `evaluate` does, and shares a batch of some thousands among the idle cores. That may
// start threads, so unlike `evaluate`, it may allocate.
pub fn evaluate_in_parallel(curves: [Curve], elapsed: [F32], edit progress: [F32])
    fails NotANumber {
  require elapsed.size == curves.size, progress.size == curves.size

  claim never panics
  claim terminates
  claim never uses plain.progress
  claim fails == elapsed.any(fraction => fraction.is_nan())
  claim if fails NotANumber { index } { is_first_nan(elapsed, index) }
  claim if fails { identical(progress, old progress) }
  claim if succeeds {
    every i in 0..curves.size { identical(progress[i], curves[i].progress(elapsed[i])) }
  }

  claim if succeeds {
    every i in 0..curves.size { has_exact_ends(elapsed[i], progress[i]) }
  }

  if find_nan(elapsed) is some(index) { fail NotANumber { index } }
  vector.evaluate_in_parallel(curves, elapsed, edit progress)
}

spec fn is_first_nan(fractions: [F32], index: Int) -> Bool {
  0 <= index < fractions.size
    and fractions[index].is_nan()
    and every i in 0..index { not fractions[i].is_nan() }
}

// All other work waits for this, so it first looks at every row without stopping to ask where.
simd fn find_nan(fractions: [F32]) -> Size? {
  var nan_lanes: u16 = 0, at: Size = 0
  while at + 32 <= fractions.size {
    nan_lanes |= masks.bitmask_x16(lane => {
      fractions[at + lane].is_nan() | fractions[at + 16 + lane].is_nan()
    })

    at += 32
  }

  if nan_lanes == 0 and not fractions[at..].any(fraction => fraction.is_nan()) { return none }
  fractions.find_where(fraction => fraction.is_nan())
}
