// The vector bisection. Each lane holds one animation's curve and bracket, and does exactly what
// plain.stet does, in the same order. That rules out `mul_add`, which rounds differently.

import ./easing { Curve }

const steps = 23

pub type Step = Int where 0 <= it < steps

// A row fills one AVX-512 vector, or two of AVX2's.
pub const lanes = 16

// Each step of a row waits for the one before it, so it takes many rows to keep the processor busy.
pub const block_rows = 16

pub const block_size = block_rows * lanes

pub type Row = [F32; lanes]

// A row of animations, with a vector for each of their numbers.
pub data Animations { x1: Row, y1: Row, x2: Row, y2: Row, elapsed: Row }

// Returns the row of a batch that begins at this index.
pub inline fn Animations.at(curves: [Curve], elapsed: [F32], at: Size) -> Animations {
  require at + lanes <= curves.size, at + lanes <= elapsed.size

  zeros = [F32(0); lanes]
  var row = Animations { x1: zeros, y1: zeros, x2: zeros, y2: zeros, elapsed: zeros }
  for lane in 0..lanes {
    row.x1[lane] = curves[at + lane].x1
    row.y1[lane] = curves[at + lane].y1
    row.x2[lane] = curves[at + lane].x2
    row.y2[lane] = curves[at + lane].y2
    row.elapsed[lane] = elapsed[at + lane]
  }

  row
}

// The animations that are bisected together. Lanes that aren't in use keep whatever they held
// before, and their heights are ignored.
pub type Block {
  x1: Column,
  y1: Column,
  x2: Column,
  y2: Column,
  elapsed: Column,
  pub readonly heights: Column,
}

// The spare row lets a whole row be put or read at any lane of the block.
type Column = [F32; block_size + lanes]

pub inline fn Block.new() -> Block {
  Block { x1: blank(), y1: blank(), x2: blank(), y2: blank(), elapsed: blank(), heights: blank() }
}

inline fn blank() -> Column { [0.0; block_size + lanes] }

// Puts a row of animations in the lanes from `at` on.
pub inline fn Block.put(edit self, at: Size, row: Animations) {
  require at <= block_size

  for lane in 0..lanes {
    @x1[at + lane] = row.x1[lane]
    @y1[at + lane] = row.y1[lane]
    @x2[at + lane] = row.x2[lane]
    @y2[at + lane] = row.y2[lane]
    @elapsed[at + lane] = row.elapsed[lane]
  }
}

// Puts these animations in the first lanes, in order.
pub inline fn Block.load(edit self, curves: [Curve], elapsed: [F32]) {
  require curves.size <= block_size, elapsed.size == curves.size

  whole_rows = curves.size / lanes
  for row in 0..whole_rows {
    @put(row * lanes, Animations.at(curves, elapsed, row * lanes))
  }

  for i in whole_rows * lanes..curves.size {
    (@x1[i], @y1[i], @x2[i], @y2[i]) = (curves[i].x1, curves[i].y1, curves[i].x2, curves[i].y2)
    @elapsed[i] = elapsed[i]
  }
}

// Writes the answers of the animations that `load` was given.
pub inline fn Block.unload(self, elapsed: [F32], edit progress: [F32]) {
  require elapsed.size <= block_size, progress.size == elapsed.size

  for i in 0..elapsed.size { progress[i] = with_exact_ends(elapsed[i], @heights[i]) }
}

// Finds the curve's height at the elapsed time, for at least the first `count` lanes. Memory is
// idle while that goes on, so each step calls `prefetch` with its number.
pub inline fn Block.solve(edit self, count: Size, prefetch: fn(Step)) {
  require count <= block_size

  if count > 12 * lanes {
    solve_rows<block_rows>(edit self, prefetch)
  } else if count > 8 * lanes {
    solve_rows<12>(edit self, prefetch)
  } else if count > 2 * lanes {
    solve_rows<8>(edit self, prefetch)
  } else if count > 0 {
    solve_rows<2>(edit self, prefetch)
  }
}

// The number of rows is fixed when the code is built, so that the brackets stay in registers.
inline fn solve_rows<rows>(edit block: Block, prefetch: fn(Step)) {
  // A lane's x is a t^3 + b t^2 + c t.
  zeros = [[F32(0); lanes]; rows]
  var a = copy zeros, b = copy zeros, c = copy zeros
  for row in 0..rows {
    for lane in 0..lanes {
      at = row * lanes + lane
      gap = 3.0 * (block.x2[at] - block.x1[at])
      c[row][lane] = 3.0 * block.x1[at]
      b[row][lane] = gap - c[row][lane]
      a[row][lane] = 1.0 - gap
    }
  }

  // All brackets halve together, so a lane only has to keep where its own begins.
  var low = copy zeros, half_width: F32 = 0.5
  for step in 0..steps {
    prefetch(step)
    for row in 0..rows {
      for lane in 0..lanes {
        middle = low[row][lane] + half_width
        x = ((a[row][lane] * middle + b[row][lane]) * middle + c[row][lane]) * middle
        is_early = x < block.elapsed[row * lanes + lane]
        low[row][lane] = if is_early { middle } else { low[row][lane] }
      }
    }

    half_width *= 0.5
  }

  for row in 0..rows {
    for lane in 0..lanes {
      at = row * lanes + lane
      block.heights[at] = height(block.y1[at], block.y2[at], low[row][lane] + half_width)
    }
  }
}

inline fn height(y1: F32, y2: F32, t: F32) -> F32 {
  s = 1.0 - t
  middle = s * y1 + t * y2
  s * (s * (t * y1) + t * middle) + t * (s * middle + t * (s * y2 + t))
}

// How far an animation has moved, given its lane's height. That only counts while it's moving.
pub inline fn with_exact_ends(elapsed: F32, y: F32) -> F32 {
  if elapsed <= 0.0 { 0.0 } else if elapsed >= 1.0 { 1.0 } else { y }
}
