// Made-up keyframed animations for the tests.

import random { Rng }
import ../keyframes { Animation, Direction, Leg, Passes }
import ./samples

// An animation whose legs each last up to `longest_leg`. Some are jumps. Without a `leg_count`, it
// has 1 to 8.
pub fn animation(
  edit rng: Rng,
  start: Int,
  longest_leg: Int,
  leg_count: Size? = none,
) -> Animation {
  legs = List.filled_by(leg_count else (1 + rng.below(8)), _ => Leg {
    duration: if rng.chance(0.25) { 0 } else { 1 + rng.below(longest_leg) },
    curve: if rng.chance(0.5) { samples.gentle_curve(edit rng) } else { samples.curve(edit rng) },
    to: value(edit rng),
  })

  is_endless = legs.any(leg => leg.duration > 0) and rng.chance(0.25)
  passes: Passes = if is_endless { :forever } else { :times(1 + rng.below(4)) }
  Animation.new(start, value(edit rng), legs, passes, Direction.all[rng.below(4)])
}

// A value for a keyframe. Two are often the same or close together.
pub fn value(edit rng: Rng) -> F32 {
  sign: F32 = if rng.chance(0.5) { 1.0 } else { -1.0 }
  match rng.below(6) {
    0 => sign * 1e36
    1 => sign * F32(rng.below(3))
    2 => sign * F32(rng.float().ldexp(rng.between(-150, 119)))
    else => sign * F32(4000.0 * rng.float())
  }
}

// The same animation with a made-up pixel scale.
pub fn snapped(edit rng: Rng, plain: Animation) -> Animation {
  scale = pixel_scale(edit rng)
  Animation.new(plain.start, plain.first_value, plain.legs, plain.passes, plain.direction, scale)
}

pub fn pixel_scale(edit rng: Rng) -> F32 {
  usual: [F32; 6] = [0.25, 1.0, 1.5, 2.0, 3.0, 16.0]
  if rng.chance(0.5) { usual[rng.below(usual.size)] } else { F32(0.25 + 15.75 * rng.float()) }
}
