import random
import ./test/samples

// One coordinate of the curve, by the textbook formula in F64.
fn exact_coordinate(first: F32, second: F32, t: F64) -> F64 {
  s = 1.0 - t
  3.0 * s * s * t * F64(first) + 3.0 * s * t * t * F64(second) + t * t * t
}

fn exact_parameter(curve: Curve, elapsed: F64) -> F64 {
  var low = 0.0, high = 1.0
  for _ in 0..50 {
    middle = (low + high) / 2.0
    if exact_coordinate(curve.x1, curve.x2, middle) < elapsed {
      low = middle
    } else {
      high = middle
    }
  }

  low
}

// Whether the true curve passes within a millionth of the answer, both in time and in height. Time
// needs its own margin, since a curve may be vertical. The height's grows with a tall handle.
fn is_on_curve(curve: Curve, elapsed: F32, answer: F32) -> Bool {
  from = exact_parameter(curve, F64(elapsed) - 1e-6)
  to = exact_parameter(curve, F64(elapsed) + 1e-6)
  heights = List.filled_by(33, i => {
    exact_coordinate(curve.y1, curve.y2, from + (to - from) * F64(i) / 32.0)
  })

  margin = 1e-6 * F64(max(1.0, max(curve.y1.abs(), curve.y2.abs())))
  heights.any(y => y <= F64(answer) + margin) and heights.any(y => y >= F64(answer) - margin)
}

test "CSS's named curves have their known values" {
  expect progress(Curve.new(0.25, 0.1, 0.25, 1.0), 0.25).is_near(0.408511, 1e-6)  // ease
  expect progress(Curve.new(0.25, 0.1, 0.25, 1.0), 0.5).is_near(0.802403, 1e-6)
  expect progress(Curve.new(0.42, 0.0, 1.0, 1.0), 0.5).is_near(0.315357, 1e-6)  // ease-in
  expect progress(Curve.new(0.0, 0.0, 0.58, 1.0), 0.5).is_near(0.684643, 1e-6)  // ease-out
  expect progress(Curve.new(0.42, 0.0, 0.58, 1.0), 0.5).is_near(0.5, 1e-6)      // ease-in-out
  expect progress(Curve.new(0.0, 0.0, 1.0, 1.0), 0.3).is_near(0.3, 1e-6)        // linear
}

test "an animation may overshoot either way" {
  // With the handles at thirds, x is t, so the heights can be worked out by hand.
  curve = Curve.new(1.0 / 3.0, -1.0, 2.0 / 3.0, 2.0)
  expect progress(curve, 0.25).is_near(-0.125, 1e-6)
  expect progress(curve, 0.75).is_near(1.125, 1e-6)
}

test "an animation is exactly at its beginning until it starts, and at its end after" (seed: u32) {
  var rng = random.new(seed)
  curve = samples.curve(edit rng)
  for before in [-F32.infinity(), -0.5, -0.0, 0.0] { expect progress(curve, before).bits() == 0 }
  for after in [1.0, 1.5, F32.infinity()] { expect progress(curve, after) == 1.0 }
}

test "an animation follows its curve" (seed: u32) {
  var rng = random.new(seed)
  for _ in 0..200 {
    curve = samples.curve(edit rng)
    elapsed = samples.fraction(edit rng)
    expect is_on_curve(curve, elapsed, progress(curve, elapsed))
  }
}

test "a curve is followed where it's vertical" {
  curve = Curve.new(each(0.0, 1.0), each(0.0, 1.0), each(0.0, 1.0), each(0.0, 1.0))
  for near in [F32(0), 0.5, 1.0] {
    for elapsed in [near.nextafter(0.0), near, near.nextafter(1.0)] {
      expect is_on_curve(curve, elapsed, progress(curve, elapsed))
    }
  }
}

test "a later time never falls earlier on the curve" (seed: u32) {
  var rng = random.new(seed)
  for _ in 0..200 {
    curve = samples.curve(edit rng)
    elapsed = samples.fraction(edit rng)
    expect parameter_at(curve, elapsed) <= parameter_at(curve, elapsed.nextafter(2.0))
  }
}

test "an animation doesn't turn back unless a handle overshoots" (seed: u32) {
  var rng = random.new(seed)
  for _ in 0..100 {
    curve = [samples.gentle_curve(edit rng), samples.flat_curve(edit rng)][rng.below(2)]
    middle = samples.fraction(edit rng)
    stride = F32(rng.float().ldexp(-rng.between(10, 26)))
    expect List.filled_by(20, i => progress(curve, middle + F32(i - 10) * stride)).is_sorted()
  }
}

test "an animation doesn't overshoot unless a handle does" (seed: u32) {
  var rng = random.new(seed)
  for _ in 0..200 {
    curve = samples.gentle_curve(edit rng)
    expect 0.0 <= progress(curve, samples.fraction(edit rng)) <= 1.0
  }
}

test "the tallest handles still give finite answers" {
  extremes = [F32.min_value(), F32.max_value()]
  curve = Curve.new(0.25, extremes[each(0..2)], 0.75, extremes[each(0..2)])
  for frame in 0..=1000 { expect progress(curve, F32(frame) / 1000.0).is_finite() }
}
