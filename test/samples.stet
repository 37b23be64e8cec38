// Made-up curves and times for the tests. They favor the edges, where rounding does the most harm.

import random { Rng }
import ../easing { Curve }

pub fn curve(edit rng: Rng) -> Curve {
  Curve.new(fraction(edit rng), height(edit rng), fraction(edit rng), height(edit rng))
}

// A curve whose handles are both between the beginning and the end.
pub fn gentle_curve(edit rng: Rng) -> Curve {
  Curve.new(fraction(edit rng), fraction(edit rng), fraction(edit rng), fraction(edit rng))
}

// A gentle curve that's flat, or all but flat, at its beginning, its middle or its end.
pub fn flat_curve(edit rng: Rng) -> Curve {
  Curve.new(fraction(edit rng), edge_height(edit rng), fraction(edit rng), edge_height(edit rng))
}

fn edge_height(edit rng: Rng) -> F32 {
  gap = F32(rng.float().ldexp(-rng.between(5, 40)))
  if rng.chance(0.5) { gap } else { 1.0 - gap }
}

// An elapsed fraction, which is sometimes before the beginning or after the end.
pub fn elapsed(edit rng: Rng) -> F32 {
  outside: [F32; 5] = [-F32.infinity(), -0.25, -0.0, 1.25, F32.infinity()]
  if rng.chance(0.05) { outside[rng.below(outside.size)] } else { fraction(edit rng) }
}

// The elapsed fraction of an animation that has this chance of being on the move.
pub fn elapsed_with_chance(edit rng: Rng, moving_chance: F64) -> F32 {
  is_moving = rng.chance(moving_chance)
  loop {
    drawn = elapsed(edit rng)
    if (0.0 < drawn < 1.0) == is_moving { return drawn }
  }
}

// A number from 0 to 1.
pub fn fraction(edit rng: Rng) -> F32 {
  tiny = F32(rng.float().ldexp(-rng.below(30)))
  match rng.below(10) {
    0 => 0.0
    1 => 1.0
    2 => tiny
    3 => 1.0 - tiny
    4 => 0.5 + 0.5 * (if rng.chance(0.5) { tiny } else { -tiny })
    5 => F32(rng.below(17)) / 16.0
    else => F32(rng.float())
  }
}

fn height(edit rng: Rng) -> F32 {
  match rng.below(10) {
    0 => if rng.chance(0.5) { F32.max_value() } else { F32.min_value() }
    1 => F32(rng.normal().ldexp(rng.between(-150, 100)))
    2..=5 => fraction(edit rng)
    else => F32(5.0 * rng.float() - 2.0)
  }
}
