// The answers are the same however they're found, so only a clock can tell that the vector code is
// still doing the work. This compares times in one run, so it doesn't need a fast machine.

import easing { Curve }
import random
import ../timing { keep_best }

const animation_count = 20_000

// A batch this large takes long enough to time one call.
const calls = 1

// A busy machine gets more rounds in which to show its best.
const min_rounds = 300
const max_rounds = 10_000

data Times { plain: Duration, serial: Duration, parallel: Duration, mostly_landed: Duration }

// The ratios are about 5, 7 and 3 with AVX-512, and 3, 5 and 2.7 without. Each is 1 if the work
// that it's about is no longer done.
fn fault(best: Times) -> Text? {
  if best.serial * 2 > best.plain { return "evaluate isn't twice as fast as the plain version" }
  if best.parallel * 2 > best.plain {
    return "evaluate_in_parallel isn't twice as fast as the plain version"
  }

  if best.mostly_landed * 3 > best.serial * 2 {
    return "evaluate doesn't save a third of its time when most animations have landed"
  }

  none
}

fn main() -> u8 {
  var rng = random.new(1)
  curves = List.filled_by(animation_count, _ => {
    (x1, x2) = rng.float32_pair()
    (y1, y2) = rng.float32_pair()
    Curve.new(x1, y1, x2, y2)
  })

  busy = curves.map(_ => F32(0.01 + 0.98 * rng.float()))
  quiet = busy.map(elapsed => if rng.chance(0.05) { elapsed } else { 1.0 })
  var progress = List.filled(animation_count, F32(0))
  var best = Times { plain: 1h, serial: 1h, parallel: 1h, mostly_landed: 1h }
  for round in 1..=max_rounds {
    keep_best(edit best.plain, calls, () => {
      for i, curve in curves { progress[i] = curve.progress(busy[i]) }
    })

    keep_best(edit best.serial, calls, () => easing.evaluate(curves, busy, edit progress))
    keep_best(
      edit best.parallel,
      calls,
      () => easing.evaluate_in_parallel(curves, busy, edit progress),
    )
    keep_best(edit best.mostly_landed, calls, () => easing.evaluate(curves, quiet, edit progress))
    if round >= min_rounds and fault(best) is none { break }
  }

  Console.print("{best}")
  problem = fault(best) else return 0
  Log.line("{problem}")
  1
}
