// Draws a few animations, and then times twenty thousand made-up ones over 600 frames. It does both
// from elapsed fractions, and then with keyframes and a clock.

import easing { Curve }
import random
import easing/keyframes { Animation, Leg, Pose }

const animation_count = 20_000
const frame_count = 600

// The clock counts microseconds.
const ms = 1000
const frame_duration = 16_667

fn main() {
  draw_animations()
  time_animations()
  draw_keyframes()
  time_keyframes()
}

// Prints a line for each frame, with a track for each animation. Bars mark its beginning and end.
fn draw_animations() {
  names = ["linear", "ease-in-out", "wind up and overshoot"]
  curves = [
    Curve.new(0.0, 0.0, 1.0, 1.0),
    Curve.new(0.42, 0.0, 0.58, 1.0),
    Curve.new(0.6, -0.8, 0.4, 1.8),
  ]

  Console.print(names.map(name => "    {name}".pad_end(29)).join("").trim_end())
  var progress = [F32(0); 3]
  for frame in 0..=16 {
    easing.evaluate(curves, [F32(frame) / 16.0; 3], edit progress)
    Console.print(progress.map(moved => track(moved)).join("").trim_end())
  }
}

fn track(moved: F32) -> Text {
  empty = "    |                   |    "
  column = (4.0 + 20.0 * moved).round().to_int_clamped(0, empty.size - 1)
  "{empty[..column]}o{empty[column + 1..]}"
}

fn time_animations() {
  var rng = random.new(1)
  curves = List.filled_by(animation_count, _ => made_up_curve(edit rng))

  // These count frames, and every animation is over by the last one.
  delays = List.filled_by(animation_count, _ => F32(rng.below(100)))
  durations = List.filled_by(animation_count, _ => F32(rng.between(100, frame_count - 100)))

  // Both lists are made once, and used for every frame.
  var elapsed = List.filled(animation_count, F32(0))
  var progress = List.filled(animation_count, F32(0))
  start = Clock.monotonic()
  for frame in 0..frame_count {
    for i in 0..animation_count { elapsed[i] = (F32(frame) - delays[i]) / durations[i] }
    easing.evaluate(curves, elapsed, edit progress)
  }

  taken = Clock.monotonic() - start
  landed = progress.count(moved => moved == 1.0)
  Console.print("\n{animation_count} animations over {frame_count} frames took {taken.ms()} ms.")
  Console.print("{landed} of them landed exactly on their end.")
}

// Prints a line for each frame that's needed. The clock is made up, so sleeping takes no time.
fn draw_keyframes() {
  ease = Curve.new(0.25, 0.1, 0.25, 1.0)
  bouncy = Curve.new(0.34, 1.56, 0.64, 1.0)
  names = ["there and back", "keyframes and a jump", "delayed"]
  animations = [
    Animation.new(
      0,
      0.0,
      [Leg { duration: 300 * ms, curve: ease, to: 1.0 }],
      :times(2),
      :alternate_from_forward,
    ),
    Animation.new(0, 0.0, [
      Leg { duration: 200 * ms, curve: ease, to: 0.3 },
      Leg { duration: 0, curve: ease, to: 1.0 },
      Leg { duration: 400 * ms, curve: ease, to: 0.5 },
    ]),
    Animation.new(2000 * ms, 0.0, [Leg { duration: 300 * ms, curve: bouncy, to: 1.0 }]),
  ]

  Console.print("\n  ms" + names.map(name => "    {name}".pad_end(29)).join("").trim_end())
  var poses = [Pose {}; 3], clock = 0
  loop {
    next = keyframes.play(animations, clock, edit poses)
    tracks = poses.map(pose => track(pose.value)).join("")
    Console.print("{clock / ms}".pad_start(4) + tracks.trim_end())
    match next {
      :now => clock += 50 * ms
      :at(start) => {
        Console.print("        Nothing needs a frame until {start / ms} ms.")
        clock = start
      }
      :not_needed => break
    }
  }
}

fn time_keyframes() {
  // Every animation starts in the first second, and its two passes take at most eight more.
  var rng = random.new(1)
  animations = List.filled_by(animation_count, _ => {
    legs = List.filled_by(8, _ => Leg {
      duration: rng.between(100 * ms, 500 * ms),
      curve: made_up_curve(edit rng),
      to: F32(rng.below(1000)),
    })

    Animation.new(rng.below(1000 * ms), 0.0, legs, :times(2), :alternate_from_forward)
  })

  var poses = List.filled(animation_count, Pose {})
  start = Clock.monotonic()
  for frame in 0..frame_count {
    _ = keyframes.play(animations, frame * frame_duration, edit poses)
  }

  taken = Clock.monotonic() - start
  back = poses.count(pose => pose == Pose { value: 0.0, state: :finished })
  Console.print("\n{animation_count} of eight legs over {frame_count} frames took {taken.ms()} ms.")
  Console.print("{back} of them finished exactly where they began.")
}

fn made_up_curve(edit rng: random.Rng) -> Curve {
  (x1, x2) = rng.float32_pair()
  (y1, y2) = rng.float32_pair()
  Curve.new(x1, 3.0 * y1 - 1.0, x2, 3.0 * y2 - 1.0)
}
