// Times a toolkit's frame loop, with the 600 frames repeated until a run takes seconds.
//
//     stet build bench/main.stet -o tmp/bench && tmp/bench parallel typical 20000 100

import easing { Curve }
import random

const frame_count = 600

// Delays and durations count frames. In `typical`, the share that's moving rises and falls, and is
// about 67% in the median frame. `steady` stays near 75%, `busy` at 100% and `quiet` near 5%.
table Load | min_delay: Int | max_delay: Int | min_duration: Int | max_duration: Int {
  typical  | 0              | 200            | 200               | 600
  steady   | -6000          | 1200           | 3000              | 9000
  busy     | 0              | 0              | 600               | 900
  quiet    | 0              | 570            | 15                | 45
}

type Call = serial | parallel

fn main() -> u8 {
  [call_name, load_name, animations, repeats] = Env.args() else return usage()
  call = Call.from_name(call_name.utf8_lossy()) else return usage()
  load = Load.from_name(load_name.utf8_lossy()) else return usage()
  animation_count = Size.of(animations.to_int() else -1) else return usage()
  repeat_count = repeats.to_int() else return usage()
  if animation_count == 0 or repeat_count <= 0 { return usage() }
  play(call, load, animation_count, repeat_count)
  0
}

fn usage() -> u8 {
  Log.line("usage: bench serial|parallel typical|steady|busy|quiet ANIMATIONS REPEATS")
  2
}

fn play(call: Call, load: Load, count: Size, repeats: Int) {
  var rng = random.new(1)
  curves = List.filled_by(count, _ => {
    (x1, x2) = rng.float32_pair()
    (y1, y2) = rng.float32_pair()
    Curve.new(x1, 2.0 * y1 - 0.5, x2, 2.0 * y2 - 0.5)
  })

  delays = List.filled_by(count, _ => F32(rng.between(load.min_delay, load.max_delay)))
  durations = List.filled_by(count, _ => F32(rng.between(load.min_duration, load.max_duration)))

  var elapsed = List.filled(count, F32(0)), progress = List.filled(count, F32(0))
  var checksum: u32 = 0, evaluating = 0s
  start = Clock.monotonic()
  for _ in 0..repeats {
    for frame in 0..frame_count {
      for i in 0..count { elapsed[i] = (F32(frame) - delays[i]) / durations[i] }
      called = Clock.monotonic()
      match call {
        :serial => easing.evaluate(curves, elapsed, edit progress)
        :parallel => easing.evaluate_in_parallel(curves, elapsed, edit progress)
      }

      evaluating += Clock.monotonic() - called

      // A toolkit reads every answer, to draw it.
      for moved in progress { checksum +%= moved.bits() }
    }
  }

  Log.line("took {Clock.monotonic() - start}, of which evaluate took {evaluating}")
  Console.print("checksum {checksum}")
}
