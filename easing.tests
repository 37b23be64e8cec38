import random
import ./test/samples

test "handles may sit on the edges of the time span, and at any height" {
  x1: F32 = each(-0.0, 0.0, 0.5, 1.0)
  x2: F32 = each(0.0, 1.0)
  y = each(F32.min_value(), -2.0, 0.0, 1.5, F32.max_value())
  curve = Curve.new(x1, y, x2, -y)
  expect (curve.x1, curve.y1, curve.x2, curve.y2) == (x1, y, x2, -y)
}

test "a handle outside the time span is refused, however slightly" {
  x = each(F32(0).nextafter(-1.0), F32(1).nextafter(2.0), -3.0, F32.max_value())
  expect Curve.new(x, 0.0, 0.5, 1.0) fails :outside_time_span(:first)
  expect Curve.new(0.5, 0.0, x, 1.0) fails :outside_time_span(:second)
}

test "a handle that isn't finite is refused" {
  bad = each(F32.nan(), F32.infinity(), -F32.infinity())
  expect Curve.new(bad, 0.0, 0.5, 1.0) fails :not_finite(:first)
  expect Curve.new(0.5, bad, 0.5, 1.0) fails :not_finite(:first)
  expect Curve.new(0.5, 0.0, bad, 1.0) fails :not_finite(:second)
  expect Curve.new(0.5, 0.0, 0.5, bad) fails :not_finite(:second)
}

test "if both handles are at fault, the first is named" {
  expect Curve.new(2.0, 0.0, F32.nan(), 1.0) fails :outside_time_span(:first)
  expect Curve.new(0.5, F32.nan(), 2.0, 1.0) fails :not_finite(:first)
}

test "a refusal says which handle is wrong, and how" {
  expect "{CurveError.not_finite(:first)}" == "the first handle isn't at a finite position"
  expect "{CurveError.outside_time_span(:second)}"
    == "the second handle's x is outside the time span, 0 to 1"
}

fn progress_of(curves: [Curve], elapsed: [F32]) -> List<F32> {
  var progress = List.filled(curves.size, F32.nan())
  evaluate(curves, elapsed, edit progress)
  progress
}

test "each animation in a batch follows its own curve" {
  ease = Curve.new(0.25, 0.1, 0.25, 1.0)
  bouncy = Curve.new(1.0 / 3.0, -1.0, 2.0 / 3.0, 2.0)
  progress = progress_of([ease, bouncy, bouncy], [0.5, 0.25, 0.75])
  for i, expected in [F32(0.802403), -0.125, 1.125] { expect progress[i].is_near(expected, 1e-6) }
}

test "each call is a little short of halfway where a curve is vertical" {
  vertical = Curve.new(1.0, 0.0, 0.0, 1.0)
  var in_parallel = [F32.nan()]
  evaluate_in_parallel([vertical], [0.5], edit in_parallel)
  for answer in [vertical.progress(0.5), progress_of([vertical], [0.5])[0], in_parallel[0]] {
    expect (answer - 0.49777).abs() <= 0.00001
  }
}

expect progress_of([], []).is_empty()

test "every animation starts exactly at 0 and lands exactly on 1" (seed: u32) {
  var rng = random.new(seed)
  curves = List.filled_by(200, _ => samples.curve(edit rng))
  expect progress_of(curves, [0.0; 200]).all(answer => answer.bits() == 0)
  expect progress_of(curves, [1.0; 200]).all(answer => answer == 1.0)
}

test "an animation moves the same alone as in any part of a batch" (seed: u32) {
  var rng = random.new(seed)
  curves = List.filled_by(400, _ => samples.curve(edit rng))
  elapsed = List.filled_by(400, _ => samples.elapsed(edit rng))
  together = progress_of(curves, elapsed)
  at = rng.below(400)
  expect progress_of([curves[at]], [elapsed[at]]) == [together[at]]
  expect curves[at].progress(elapsed[at]) == together[at]
  expect progress_of(curves[at..], elapsed[at..]) == together[at..]
}

test "a fraction that isn't a number is named, and nothing is written" {
  index = each(0, 191, 192, 399)
  curves = List.filled(400, Curve.new(0.0, 0.0, 1.0, 1.0))
  var elapsed = List.filled(400, F32(0.5)), progress = List.filled(400, F32(7))
  elapsed[index] = F32.nan()
  elapsed[399] = F32.nan()
  evaluate(curves, elapsed, edit progress) catch e {
    expect "{e}" == "the elapsed fraction at index {index} isn't a number"
    expect progress.all(answer => answer == 7.0)
    return
  }

  expect false
}

test "a lone fraction that isn't a number is found wherever it is" {
  at = each(0..150)
  curves = List.filled(150, Curve.new(0.0, 0.0, 1.0, 1.0))
  elapsed = List.filled_by(150, i => if i == at { F32.nan() } else { 0.5 })
  _ = progress_of(curves, elapsed) catch e {
    expect e.index == at
    return
  }

  expect false
}

test "no part of a parallel batch is written if another has a fraction that isn't a number" {
  curves = List.filled(6000, Curve.new(0.0, 0.0, 1.0, 1.0))
  var elapsed = List.filled(6000, F32(0.5)), progress = List.filled(6000, F32(7))
  elapsed[3000] = F32.nan()
  elapsed[5999] = F32.nan()
  expect evaluate_in_parallel(curves, elapsed, edit progress) fails NotANumber { index: 3000 }
  expect progress.all(answer => answer == 7.0)
}

// The formula that README.md gives for placing something. test/readme.sh checks that it's the same.
fn place(from: F32, to: F32, moved: F32) -> F32 {
  if moved == 1.0 { to } else { from + moved * (to - from) }
}

test "something that slides sideways keeps its height" {
  ease = Curve.new(0.25, 0.1, 0.25, 1.0)
  for frame in 0..=60 {
    expect place(100.0, 100.0, ease.progress(F32(frame) / 60.0)) == 100.0
  }
}

test "something that has eased out to its end doesn't step back" {
  ease_out = Curve.new(0.16, 1.0, 0.3, 1.0)
  expect place(78.0, 79.0, ease_out.progress(58.0 / 60.0))
    <= place(78.0, 79.0, ease_out.progress(59.0 / 60.0))
}

// Two ends for an animation. They're often whole pixels, and often the same or close together.
fn sample_ends(edit rng: random.Rng) -> (F32, F32) {
  from = sample_position(edit rng)
  to = match rng.below(4) {
    0 => from
    1 => from + F32(rng.between(-3, 3))
    else => sample_position(edit rng)
  }

  (from, to)
}

fn sample_position(edit rng: random.Rng) -> F32 {
  if rng.chance(0.5) { return F32(rng.between(-4000, 4000)) }
  F32(rng.normal().ldexp(rng.between(-150, 120)))
}

test "something is placed exactly on each end, and only ever moves toward the second" (seed: u32) {
  var rng = random.new(seed)
  for _ in 0..200 {
    (from, to) = sample_ends(edit rng)
    moved = samples.fraction(edit rng)
    path = [0.0, moved, moved.nextafter(1.0), 1.0].map(step => place(from, to, step))
    expect path[0] == from and path[3] == to
    expect if from <= to { path.is_sorted() } else { path.reversed().is_sorted() }
  }
}

test "an overshoot carries something past its end, unless it has nowhere to go" (seed: u32) {
  var rng = random.new(seed)
  for _ in 0..200 {
    (from, to) = sample_ends(edit rng)
    by = samples.fraction(edit rng)
    path = [-by, 0.0, 1.0, 1.0 + by].map(step => place(from, to, step))
    expect if from <= to { path.is_sorted() } else { path.reversed().is_sorted() }
  }
}

expect [F32(-0.5), 0.25, 1.5].map(moved => place(100.0, 300.0, moved)) == [0.0, 150.0, 400.0]
