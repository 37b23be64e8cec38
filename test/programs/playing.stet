// Plays twenty thousand animations of eight legs over 600 frames on the real vector instructions,
// with no pixel scale and with one. Then it checks that more legs or more passes gone by cost
// little.

import easing { Curve }
import random
import easing/keyframes { Animation, Leg, Pose }
import ../keyframe_samples
import ../timing { keep_best }

const animation_count = 20_000
const frame_count = 600
const frame_duration = 16_667
const rounds = 300

// One call on a small batch is too quick for the clock, so each time is that of this many.
const calls = 10

fn main() -> u8 {
  var rng = random.new(1)
  unsnapped = List.filled_by(animation_count, _ => {
    keyframe_samples.animation(edit rng, rng.below(2_000_000), 1_000_000, leg_count: 8)
  })

  snapped = unsnapped.map(animation => keyframe_samples.snapped(edit rng, animation))
  problem =
    full_size_fault(unsnapped) else full_size_fault(snapped) else growth_fault() else return 0
  Log.line("{problem}")
  1
}

fn full_size_fault(batch: [Animation]) -> Text? {
  var poses = List.filled(animation_count, Pose {}), taken = 0s
  for frame in 0..frame_count {
    clock = frame * frame_duration
    start = Clock.monotonic()
    _ = keyframes.play(batch, clock, edit poses)
    taken += Clock.monotonic() - start

    for i, pose in poses {
      alone = batch[i].at(clock)
      if pose != alone or pose.value.bits() != alone.value.bits() or not pose.value.is_finite() {
        return "frame {frame}, animation {i}: got {pose}, and alone it gives {alone}"
      }
    }
  }

  Console.print("every pose is the plain version's, and playing them took {taken}")
  if taken < 5s { none } else { "that's too slow" }
}

data Times { alone: Duration, few_legs: Duration, many_legs: Duration, many_passes: Duration }

fn growth_fault() -> Text? {
  few_legs = spinners(8)
  many_legs = spinners(16_384)
  var poses = List.filled(few_legs.size, Pose {})
  var best = Times { alone: 1h, few_legs: 1h, many_legs: 1h, many_passes: 1h }
  for _ in 0..rounds {
    keep_best(edit best.alone, calls, () => {
      for i, animation in few_legs { poses[i] = animation.at(0) }
    })

    keep_best(edit best.few_legs, calls, () => { _ = keyframes.play(few_legs, 0, edit poses) })
    keep_best(edit best.many_legs, calls, () => { _ = keyframes.play(many_legs, 0, edit poses) })
    keep_best(edit best.many_passes, calls, () => {
      _ = keyframes.play(few_legs, Int.max_value(), edit poses)
    })
  }

  // The ratios are about 7, 2 and 1. A search that read every leg would make the second over 100.
  Console.print("{best}")
  if best.few_legs * 2 > best.alone { return "play isn't twice as fast as the plain version" }
  if best.many_legs > best.few_legs * 16 { return "2,048 times the legs take 16 times as long" }
  if best.many_passes > best.few_legs * 3 { return "the passes gone by slow a frame down" }
  none
}

// When the clock reads 0, each of these is somewhere in its first pass.
fn spinners(leg_count: Size) -> List<Animation> {
  var rng = random.new(1)
  ease = Curve.new(0.25, 0.1, 0.25, 1.0)
  legs = List.filled_by(leg_count, i => Leg { duration: 1000, curve: ease, to: F32(i) })
  List.filled_by(100, _ => Animation.new(-rng.below(1000 * leg_count), 0.0, legs, :forever))
}
