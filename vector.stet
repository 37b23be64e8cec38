// Divides a batch into parts for the cores, and each part into blocks for the vector bisection.

import ./bisection { Block, block_size, lanes }
import ./easing { Curve }
import ./model
import ./packing { Span }

// A core takes this many animations at a time, which is a few microseconds' work.
const part_size = 10 * block_size

// Packing a block costs about as much as bisecting two rows, so it has to save at least three.
const min_packed_size = block_size + 3 * lanes

pub fn evaluate_in_parallel(curves: [Curve], elapsed: [F32], edit progress: [F32]) {
  require elapsed.size == curves.size, progress.size == curves.size

  claim model.has_answers(curves, elapsed, progress, curves.size)

  progress.parallel_chunks(part_size, (at, edit part) => {
    // The parts are proved as if they ran in order.
    invariant model.has_answers(curves, elapsed, progress, min(at, curves.size))

    end = at + part.size
    evaluate(curves[at..end], elapsed[at..end], edit part)
  })
}

// Sets each item of `progress` to how far that animation has moved.
pub simd fn evaluate(curves: [Curve], elapsed: [F32], edit progress: [F32]) {
  require elapsed.size == curves.size, progress.size == curves.size

  claim model.has_answers(curves, elapsed, progress, curves.size)

  var block = Block.new(), span = Span.new(), at: Size = 0
  while at < curves.size {
    invariant at <= curves.size and model.has_answers(curves, elapsed, progress, at)

    span.measure(elapsed[at..])
    packs = span.size() >= min_packed_size
    end = if packs { at + span.size() } else { min(at + block_size, curves.size) }
    if packs {
      span.pack(curves[at..end], elapsed[at..end], edit block)
    } else {
      block.load(curves[at..end], elapsed[at..end])
    }

    spec loaded = block

    // Both ways share one call, since each call would get its own copy of a lot of code.
    block.solve(if packs { span.moving_count } else { end - at }, step => {
      // This block's answers and the next one's input are often in another core's cache. A row of
      // numbers is one cache line, and a row of curves is four.
      progress.prefetch(at + step * lanes)
      elapsed.prefetch(end + step * lanes)
      for line in 0..4 { curves.prefetch(end + step * lanes + 4 * line) }
    })

    if packs {
      span.unpack(block, elapsed[at..end], edit progress[at..end])
      proof packing.round_trip(
        span,
        curves[at..end],
        elapsed[at..end],
        loaded,
        block,
        progress[at..end],
      )
    } else {
      block.unload(elapsed[at..end], edit progress[at..end])
    }

    prove model.has_answers(curves[at..end], elapsed[at..end], progress[at..end], end - at)
    at = end
  }
}
