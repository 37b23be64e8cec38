// Divides a batch into parts for the cores, and each part into blocks for the vector bisection.

import ./bisection { Block, block_size }
import ./easing { Curve }

// A core takes this many animations at a time, which is a few microseconds' work.
const part_size = 10 * block_size

// Sets each item of `progress` to how far that animation has moved.
pub fn evaluate(curves: [Curve], elapsed: [F32], edit progress: [F32]) {
  require elapsed.size == curves.size, progress.size == curves.size

  progress.parallel_chunks(part_size, (at, edit part) => {
    end = at + part.size
    evaluate_part(curves[at..end], elapsed[at..end], edit part)
  })
}

simd fn evaluate_part(curves: [Curve], elapsed: [F32], edit progress: [F32]) {
  require elapsed.size == curves.size, progress.size == curves.size

  var block = Block.new()
  for at in 0..curves.size by block_size {
    end = min(at + block_size, curves.size)
    block.load(curves[at..end], elapsed[at..end])
    block.solve(end - at)
    block.unload(elapsed[at..end], edit progress[at..end])
  }
}
