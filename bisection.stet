// The vector bisection. Each lane holds one animation's curve and bracket, and does exactly what
// plain.stet does, in the same order. That rules out `mul_add`, which rounds differently.

import ./easing { Curve }
import ./model

const steps = 23

pub type Step = Int where 0 <= it < steps

// A row fills one AVX-512 vector, or two of AVX2's.
pub const lanes = 16

// Each step of a row waits for the one before it, so it takes many rows to keep the processor busy.
pub const block_rows = 16

pub const block_size = block_rows * lanes

pub type Row = [F32; lanes]

// A row of animations, with a vector for each of their numbers.
pub data Animations { x1: Row, y1: Row, x2: Row, y2: Row, elapsed: Row }

// The height that the animation in this lane should be given.
pub spec fn Animations.due(self, lane: Int) -> F32 {
  require 0 <= lane < lanes

  model.height_when(@x1[lane], @y1[lane], @x2[lane], @y2[lane], @elapsed[lane])
}

// Returns the row of a batch that begins at this index.
pub inline fn Animations.at(curves: [Curve], elapsed: [F32], at: Size) -> Animations {
  require at + lanes <= curves.size, at + lanes <= elapsed.size

  claim every lane in 0..lanes {
    identical(result.due(lane), model.height_of(curves[at + lane], elapsed[at + lane]))
  }

  zeros = [F32(0); lanes]
  var row = Animations { x1: zeros, y1: zeros, x2: zeros, y2: zeros, elapsed: zeros }
  for lane in 0..lanes {
    row.x1[lane] = curves[at + lane].x1
    row.y1[lane] = curves[at + lane].y1
    row.x2[lane] = curves[at + lane].x2
    row.y2[lane] = curves[at + lane].y2
    row.elapsed[lane] = elapsed[at + lane]
  }

  row
}

// The animations that are bisected together. Lanes that aren't in use keep whatever they held
// before, and their heights are ignored.
pub type Block {
  x1: Column,
  y1: Column,
  x2: Column,
  y2: Column,
  elapsed: Column,
  pub readonly heights: Column,
}

// The spare row lets a whole row be put or read at any lane of the block.
type Column = [F32; block_size + lanes]

pub inline fn Block.new() -> Block {
  Block { x1: blank(), y1: blank(), x2: blank(), y2: blank(), elapsed: blank(), heights: blank() }
}

inline fn blank() -> Column { [0.0; block_size + lanes] }

pub spec fn Block.due(self, at: Int) -> F32 {
  require 0 <= at < block_size + lanes

  model.height_when(@x1[at], @y1[at], @x2[at], @y2[at], @elapsed[at])
}

// Puts a row of animations in the lanes from `at` on.
pub inline fn Block.put(edit self, at: Size, row: Animations) {
  require at <= block_size

  claim every i in 0..at { identical(@due(i), (old self).due(i)) }
  claim every i in at..at + lanes { identical(@due(i), row.due(i - at)) }

  for lane in 0..lanes {
    @x1[at + lane] = row.x1[lane]
    @y1[at + lane] = row.y1[lane]
    @x2[at + lane] = row.x2[lane]
    @y2[at + lane] = row.y2[lane]
    @elapsed[at + lane] = row.elapsed[lane]
  }
}

// Puts these animations in the first lanes, in order.
pub inline fn Block.load(edit self, curves: [Curve], elapsed: [F32]) {
  require curves.size <= block_size, elapsed.size == curves.size

  claim every i in 0..curves.size { identical(@due(i), model.height_of(curves[i], elapsed[i])) }

  whole_rows = curves.size / lanes
  for row in 0..whole_rows {
    invariant every i in 0..row * lanes {
      identical(@due(i), model.height_of(curves[i], elapsed[i]))
    }

    @put(row * lanes, Animations.at(curves, elapsed, row * lanes))
  }

  for i in whole_rows * lanes..curves.size {
    (@x1[i], @y1[i], @x2[i], @y2[i]) = (curves[i].x1, curves[i].y1, curves[i].x2, curves[i].y2)
    @elapsed[i] = elapsed[i]
  }
}

// Writes the answers of the animations that `load` was given.
pub inline fn Block.unload(self, elapsed: [F32], edit progress: [F32]) {
  require elapsed.size <= block_size, progress.size == elapsed.size

  claim every i in 0..elapsed.size {
    identical(progress[i], with_exact_ends(elapsed[i], @heights[i]))
  }

  for i in 0..elapsed.size { progress[i] = with_exact_ends(elapsed[i], @heights[i]) }
}

// Finds the curve's height at the elapsed time, for at least the first `count` lanes. Memory is
// idle while that goes on, so each step calls `prefetch` with its number.
pub inline fn Block.solve(edit self, count: Size, prefetch: fn(Step)) {
  require count <= block_size

  claim every at in 0..count { identical(@heights[at], (old self).due(at)) }

  if count > 12 * lanes {
    solve_rows<block_rows>(edit self, prefetch)
  } else if count > 8 * lanes {
    solve_rows<12>(edit self, prefetch)
  } else if count > 2 * lanes {
    solve_rows<8>(edit self, prefetch)
  } else if count > 0 {
    solve_rows<2>(edit self, prefetch)
  }
}

// The number of rows is fixed when the code is built, so that the brackets stay in registers.
inline fn solve_rows<rows>(edit block: Block, prefetch: fn(Step)) {
  claim every at in 0..rows * lanes { identical(block.heights[at], (old block).due(at)) }

  // A lane's x is a t^3 + b t^2 + c t.
  zeros = [[F32(0); lanes]; rows]
  var a = copy zeros, b = copy zeros, c = copy zeros
  for row in 0..rows {
    invariant every r in 0..row { block.has_terms(r, a[r], b[r], c[r], lanes) }

    for lane in 0..lanes {
      invariant every r in 0..row { block.has_terms(r, a[r], b[r], c[r], lanes) }
      invariant block.has_terms(row, a[row], b[row], c[row], lane)

      at = row * lanes + lane
      gap = 3.0 * (block.x2[at] - block.x1[at])
      c[row][lane] = 3.0 * block.x1[at]
      b[row][lane] = gap - c[row][lane]
      a[row][lane] = 1.0 - gap
    }
  }

  // All brackets halve together, so a lane only has to keep where its own begins.
  var low = copy zeros, half_width: F32 = 0.5
  for step in 0..steps {
    invariant every r in 0..rows { block.is_on_course(r, low[r], half_width, step, lanes) }

    prefetch(step)
    spec before = low
    spec next_half = half_width * 0.5
    for row in 0..rows {
      invariant every r in 0..row { block.is_on_course(r, low[r], next_half, step + 1, lanes) }
      invariant every r in row..rows { identical(low[r], before[r]) }

      for lane in 0..lanes {
        invariant every r in 0..row { block.is_on_course(r, low[r], next_half, step + 1, lanes) }
        invariant every r in row + 1..rows { identical(low[r], before[r]) }
        invariant block.is_on_course(row, low[row], next_half, step + 1, lane)
        invariant every k in lane..lanes { identical(low[row][k], before[row][k]) }

        middle = low[row][lane] + half_width
        x = ((a[row][lane] * middle + b[row][lane]) * middle + c[row][lane]) * middle
        prove identical(
          x,
          model.curve_x(block.x1[row * lanes + lane], block.x2[row * lanes + lane], middle),
        )
        is_early = x < block.elapsed[row * lanes + lane]
        low[row][lane] = if is_early { middle } else { low[row][lane] }
      }
    }

    half_width *= 0.5
  }

  for row in 0..rows {
    invariant every i in 0..row * lanes { identical(block.heights[i], (old block).due(i)) }

    for lane in 0..lanes {
      invariant every i in 0..row * lanes + lane { identical(block.heights[i], (old block).due(i)) }

      at = row * lanes + lane
      block.heights[at] = height(block.y1[at], block.y2[at], low[row][lane] + half_width)
    }
  }
}

// Whether the first `count` lanes of this row have the terms of their curves' x.
spec fn Block.has_terms(self, row: Int, a: Row, b: Row, c: Row, count: Int) -> Bool {
  require 0 <= row < block_rows, count <= lanes

  every lane in 0..count {
    at = row * lanes + lane
    gap = 3.0 * (@x2[at] - @x1[at])
    identical(a[lane], 1.0 - gap)
      and identical(b[lane], gap - 3.0 * @x1[at])
      and identical(c[lane], 3.0 * @x1[at])
  }
}

// Whether the brackets of this row's first `count` lanes lead to where their times fall.
spec fn Block.is_on_course(
  self,
  row: Int,
  low: Row,
  half_width: F32,
  steps_done: Int,
  count: Int,
) -> Bool {
  require 0 <= row < block_rows, count <= lanes

  every lane in 0..count {
    at = row * lanes + lane
    identical(
      model.bisect(@x1[at], @x2[at], @elapsed[at], low[lane], half_width, steps - steps_done),
      model.parameter(@x1[at], @x2[at], @elapsed[at]),
    )
  }
}

inline fn height(y1: F32, y2: F32, at: F32) -> F32 {
  claim identical(result, model.curve_y(y1, y2, at))

  t = F64(at)
  s = 1.0 - t
  F32((3.0 * s * (s * F64(y1) + t * F64(y2)) + t * t) * t)
}

// How far an animation has moved, given its lane's height. That only counts while it's moving.
pub inline fn with_exact_ends(elapsed: F32, y: F32) -> F32 {
  if elapsed <= 0.0 { 0.0 } else if elapsed >= 1.0 { 1.0 } else { y }
}
