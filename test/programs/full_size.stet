// Runs twenty thousand made-up animations over 600 frames, and compares every answer with the plain
// version's. The other tests run vector code a lane at a time on one thread, and this runs the
// real instructions on real threads.

import easing
import random
import ../samples

const animation_count = 20_000
const frame_count = 600

fn main() -> u8 {
  var rng = random.new(1)
  curves = List.filled_by(animation_count, _ => samples.curve(edit rng))
  var progress = List.filled(animation_count, F32.nan())
  var in_parallel = copy progress
  var taken = 0s
  for frame in 0..frame_count {
    // The share that's moving decides how blocks are filled, so it goes from none to all.
    moving_chance = F64(frame) / F64(frame_count - 1)
    elapsed = curves.map(_ => samples.elapsed_with_chance(edit rng, moving_chance))
    start = Clock.monotonic()
    easing.evaluate(curves, elapsed, edit progress)
    easing.evaluate_in_parallel(curves, elapsed, edit in_parallel)
    taken += Clock.monotonic() - start

    for i, answer in progress {
      expected = curves[i].progress(elapsed[i])
      if answer.bits() != expected.bits() or not answer.is_finite() {
        Log.line("frame {frame}, animation {i}: got {answer}, and the plain version {expected}")
        return 1
      }

      if in_parallel[i].bits() != expected.bits() {
        Log.line("frame {frame}, animation {i}: got {in_parallel[i]} in parallel, not {expected}")
        return 1
      }
    }
  }

  Console.print("every answer is the plain version's, and evaluating them took {taken}")
  if taken < 5s { 0 } else { 1 }
}
