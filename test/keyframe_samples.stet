// Made-up keyframed animations for the tests.

import random { Rng }
import ../keyframes { Animation, Direction, Leg, Passes }
import ./samples

// An animation whose legs each last up to `longest_leg`. Some are jumps. Without a `leg_count`, it
// has 1 to 8.
pub fn animation(
  edit rng: Rng,
  start: Int,
  longest_leg: Int,
  leg_count: Size? = none,
) -> Animation {
  legs = List.filled_by(leg_count else (1 + rng.below(8)), _ => Leg {
    duration: if rng.chance(0.25) { 0 } else { 1 + rng.below(longest_leg) },
    curve: if rng.chance(0.5) { samples.gentle_curve(edit rng) } else { samples.curve(edit rng) },
    to: value(edit rng),
  })

  is_endless = legs.any(leg => leg.duration > 0) and rng.chance(0.25)
  passes: Passes = if is_endless { :forever } else { :times(1 + rng.below(4)) }
  Animation.new(start, value(edit rng), legs, passes, Direction.all[rng.below(4)])
}

// A value for a keyframe. Two are often the same or close together.
pub fn value(edit rng: Rng) -> F32 {
  sign: F32 = if rng.chance(0.5) { 1.0 } else { -1.0 }
  match rng.below(6) {
    0 => sign * 1e36
    1 => sign * F32(rng.below(3))
    2 => sign * F32(rng.float().ldexp(rng.between(-150, 119)))
    else => sign * F32(4000.0 * rng.float())
  }
}

// A time from a leg's beginning to its end. It's often at or near either, or its middle.
pub fn time_within(edit rng: Rng, duration: Int) -> Int {
  (F64(samples.fraction(edit rng)) * F64(duration)).to_int_clamped(0, duration)
}

// The same animation with a made-up pixel scale.
pub fn snapped(edit rng: Rng, plain: Animation) -> Animation {
  scale = pixel_scale(edit rng)
  Animation.new(plain.start, plain.first_value, plain.legs, plain.passes, plain.direction, scale)
}

pub fn pixel_scale(edit rng: Rng) -> F32 {
  usual: [F32; 6] = [0.25, 1.0, 1.5, 2.0, 3.0, 16.0]
  if rng.chance(0.5) { usual[rng.below(usual.size)] } else { F32(0.25 + 15.75 * rng.float()) }
}

// Two snapped animations that are alike, except that each value of `far` is exactly `shift` above
// that of `near`, which is a whole number of device pixels.
pub data Pair { near: Animation, far: Animation, shift: F64 }

// Both start at 0, and their values are within a million device pixels of 0.
pub fn pair(edit rng: Rng) -> Pair {
  // This scale has `pixels` device pixels to `units` units.
  pixels = 1 + 2 * rng.below(1 << rng.below(9))
  units = F64(1).ldexp(rng.between(-3, 2) + F64(pixels).log2().to_int_clamped(0, 9))
  scale = F32(F64(pixels) / units)
  reach = (900_000 / pixels) >> rng.below(10)
  shift = units * F64(rng.between(-reach, reach))

  // Each value is rounded to what an F32 can hold once it's shifted.
  shape = animation(edit rng, 0, 1 << rng.below(30))
  values = List.filled_by(shape.legs.size + 1, _ => {
    drawn = F64(rng.between(-8_000_000, 8_000_000)).ldexp(-rng.between(11, 24))
    F64(F32(shift + if rng.chance(0.5) { drawn.round() } else { drawn })) - shift
  })

  near = with_values(shape, values.map(given => F32(given)), scale)
  far = with_values(shape, values.map(given => F32(given + shift)), scale)
  Pair { near, far, shift }
}

fn with_values(shape: Animation, values: [F32], scale: F32) -> Animation {
  legs = List.filled_by(shape.legs.size, i => Leg { ..shape.legs[i], to: values[i + 1] })
  Animation.new(shape.start, values[0], legs, shape.passes, shape.direction, scale)
}
