// The vector code. Each lane holds one animation's curve and bracket, and does exactly what
// plain.stet does, in the same order. Neither uses `mul_add`, which gains about a seventh here, but
// has to be emulated wherever a processor or a browser lacks it.

import ./easing { Curve }

const steps = 23

// A row fills one AVX-512 vector, or two of AVX2's.
const lanes = 16

// Each step of a row waits for the one before it, so it takes many rows to keep the processor busy.
// Four take twice as long as twelve for each animation.
const rows = 12

pub const block_size = rows * lanes

// A core takes this many animations at a time, which is a few microseconds' work.
const part_size = 2560

type Block = [[F32; lanes]; rows]

// Sets each item of `progress` to how far that animation has moved.
pub fn evaluate(curves: [Curve], elapsed: [F32], edit progress: [F32]) {
  require elapsed.size == curves.size, progress.size == curves.size

  progress.parallel_chunks(part_size, (at, edit part) => {
    end = at + part.size
    evaluate_part(curves[at..end], elapsed[at..end], edit part)
  })
}

fn evaluate_part(curves: [Curve], elapsed: [F32], edit progress: [F32]) {
  require elapsed.size == curves.size, progress.size == curves.size

  var at: Size = 0
  while at + block_size <= curves.size {
    end = at + block_size
    evaluate_block(curves[at..end], elapsed[at..end], edit progress[at..end])
    at = end
  }

  if at < curves.size {
    evaluate_short_block(curves[at..], elapsed[at..], edit progress[at..])
  }
}

// Pads the last few animations to a whole block, and drops the padding's answers.
fn evaluate_short_block(curves: [Curve], elapsed: [F32], edit progress: [F32]) {
  require 0 < curves.size < block_size, elapsed.size == curves.size, progress.size == curves.size

  var padded_curves = [curves[0]; block_size], padded_elapsed = [F32(0); block_size]
  var padded_progress = [F32(0); block_size]
  padded_curves[..curves.size].copy_from(curves)
  padded_elapsed[..curves.size].copy_from(elapsed)
  evaluate_block(padded_curves, padded_elapsed, edit padded_progress)
  progress.copy_from(padded_progress[..curves.size])
}

simd fn evaluate_block(curves: [Curve], elapsed: [F32], edit progress: [F32]) {
  require curves.size == block_size, elapsed.size == block_size, progress.size == block_size

  // A lane's x is a t^3 + b t^2 + c t.
  var a = zeros(), b = zeros(), c = zeros()
  for row in 0..rows {
    for lane in 0..lanes {
      curve = curves[row * lanes + lane]
      gap = 3.0 * (curve.x2 - curve.x1)
      c[row][lane] = 3.0 * curve.x1
      b[row][lane] = gap - c[row][lane]
      a[row][lane] = 1.0 - gap
    }
  }

  // All brackets halve together, so a lane only has to keep where its own begins.
  var low = zeros(), half_width: F32 = 0.5
  for _ in 0..steps {
    for row in 0..rows {
      for lane in 0..lanes {
        middle = low[row][lane] + half_width
        x = ((a[row][lane] * middle + b[row][lane]) * middle + c[row][lane]) * middle
        low[row][lane] = if x < elapsed[row * lanes + lane] { middle } else { low[row][lane] }
      }
    }

    half_width *= 0.5
  }

  for row in 0..rows {
    for lane in 0..lanes {
      at = row * lanes + lane
      y = height(curves[at].y1, curves[at].y2, low[row][lane] + half_width)
      progress[at] = if elapsed[at] <= 0.0 { 0.0 } else if elapsed[at] >= 1.0 { 1.0 } else { y }
    }
  }
}

inline fn zeros() -> Block { [[0.0; lanes]; rows] }

inline fn height(y1: F32, y2: F32, t: F32) -> F32 {
  s = 1.0 - t
  middle = s * y1 + t * y2
  s * (s * (t * y1) + t * middle) + t * (s * middle + t * (s * y2 + t))
}
