// Made-up curves, times and animations for the tests. They favor the edges, where rounding does the
// most harm.

import random { Rng }
import ../easing { Curve }
import ../keyframes { Animation, Direction, Leg, Passes }

pub fn curve(edit rng: Rng) -> Curve {
  Curve.new(fraction(edit rng), height(edit rng), fraction(edit rng), height(edit rng))
}

// A curve whose handles are both between the beginning and the end.
pub fn gentle_curve(edit rng: Rng) -> Curve {
  Curve.new(fraction(edit rng), fraction(edit rng), fraction(edit rng), fraction(edit rng))
}

// An elapsed fraction, which is sometimes before the beginning or after the end.
pub fn elapsed(edit rng: Rng) -> F32 {
  outside: [F32; 5] = [-F32.infinity(), -0.25, -0.0, 1.25, F32.infinity()]
  if rng.chance(0.05) { outside[rng.below(outside.size)] } else { fraction(edit rng) }
}

// The elapsed fraction of an animation that has this chance of being on the move.
pub fn elapsed_with_chance(edit rng: Rng, moving_chance: F64) -> F32 {
  is_moving = rng.chance(moving_chance)
  loop {
    drawn = elapsed(edit rng)
    if (0.0 < drawn < 1.0) == is_moving { return drawn }
  }
}

// A number from 0 to 1.
pub fn fraction(edit rng: Rng) -> F32 {
  tiny = F32(rng.float().ldexp(-rng.below(30)))
  match rng.below(10) {
    0 => 0.0
    1 => 1.0
    2 => tiny
    3 => 1.0 - tiny
    4 => 0.5 + 0.5 * (if rng.chance(0.5) { tiny } else { -tiny })
    5 => F32(rng.below(17)) / 16.0
    else => F32(rng.float())
  }
}

fn height(edit rng: Rng) -> F32 {
  match rng.below(10) {
    0 => if rng.chance(0.5) { F32.max_value() } else { F32.min_value() }
    1 => F32(rng.normal().ldexp(rng.between(-150, 100)))
    2..=5 => fraction(edit rng)
    else => F32(5.0 * rng.float() - 2.0)
  }
}

// An animation whose legs each last up to `longest_leg`. Some are jumps. Without a `leg_count`, it
// has 1 to 8.
pub fn animation(
  edit rng: Rng,
  start: Int,
  longest_leg: Int,
  leg_count: Size? = none,
) -> Animation {
  legs = List.filled_by(leg_count else (1 + rng.below(8)), _ => Leg {
    duration: if rng.chance(0.25) { 0 } else { 1 + rng.below(longest_leg) },
    curve: if rng.chance(0.5) { gentle_curve(edit rng) } else { curve(edit rng) },
    to: value(edit rng),
  })

  is_endless = legs.any(leg => leg.duration > 0) and rng.chance(0.25)
  passes: Passes = if is_endless { :forever } else { :times(1 + rng.below(4)) }
  Animation.new(start, value(edit rng), legs, passes, Direction.all[rng.below(4)])
}

// A value for a keyframe. Two are often the same or close together.
pub fn value(edit rng: Rng) -> F32 {
  sign: F32 = if rng.chance(0.5) { 1.0 } else { -1.0 }
  match rng.below(6) {
    0 => sign * 1e36
    1 => sign * F32(rng.below(3))
    2 => sign * F32(rng.float().ldexp(rng.between(-150, 119)))
    else => sign * F32(4000.0 * rng.float())
  }
}
