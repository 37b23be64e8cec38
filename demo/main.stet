// Draws a few animations, and then times twenty thousand made-up ones over 600 frames.

import easing { Curve }
import random

const animation_count = 20_000
const frame_count = 600

fn main() {
  draw_animations()
  time_animations()
}

// Prints a line for each frame, with a track for each animation. Bars mark its beginning and end.
fn draw_animations() {
  names = ["linear", "ease-in-out", "wind up and overshoot"]
  curves = [
    Curve.new(0.0, 0.0, 1.0, 1.0),
    Curve.new(0.42, 0.0, 0.58, 1.0),
    Curve.new(0.6, -0.8, 0.4, 1.8),
  ]

  Console.print(names.map(name => "    {name}".pad_end(29)).join("").trim_end())
  var progress = [F32(0); 3]
  for frame in 0..=16 {
    easing.evaluate(curves, [F32(frame) / 16.0; 3], edit progress)
    Console.print(progress.map(moved => track(moved)).join("").trim_end())
  }
}

fn track(moved: F32) -> Text {
  empty = "    |                   |    "
  column = (4.0 + 20.0 * moved).round().to_int_clamped(0, empty.size - 1)
  "{empty[..column]}o{empty[column + 1..]}"
}

fn time_animations() {
  var rng = random.new(1)
  curves = List.filled_by(animation_count, _ => {
    (x1, x2) = rng.float32_pair()
    (y1, y2) = rng.float32_pair()
    Curve.new(x1, 3.0 * y1 - 1.0, x2, 3.0 * y2 - 1.0)
  })

  // These count frames, and every animation is over by the last one.
  delays = List.filled_by(animation_count, _ => F32(rng.below(100)))
  durations = List.filled_by(animation_count, _ => F32(rng.between(100, frame_count - 100)))

  // Both lists are made once, and used for every frame.
  var elapsed = List.filled(animation_count, F32(0))
  var progress = List.filled(animation_count, F32(0))
  start = Clock.monotonic()
  for frame in 0..frame_count {
    for i in 0..animation_count { elapsed[i] = (F32(frame) - delays[i]) / durations[i] }
    easing.evaluate(curves, elapsed, edit progress)
  }

  taken = Clock.monotonic() - start
  landed = progress.count(moved => moved == 1.0)
  Console.print("\n{animation_count} animations over {frame_count} frames took {taken.ms()} ms.")
  Console.print("{landed} of them landed exactly on their end.")
}
