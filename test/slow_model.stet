// A slow model of keyframed animations, from the rules' words. Apart from a curve's progress, it
// shares no code with what it checks.

import ../keyframes { Animation, Leg, Pose, State }

// A value that's within rounding of halfway between pixels may go either way. So the model is asked
// with that rounding against it and for it, which nearly always gives the same bits.
pub fn agrees_with_model(pose: Pose, animation: Animation, clock: Int) -> Bool {
  position = position_at(animation, clock)
  low = expected_value(position, animation.pixel_scale, -1e-15)
  high = expected_value(position, animation.pixel_scale, 1e-15)
  is_either = pose.value.bits() == low.bits() or pose.value.bits() == high.bits()
  pose.state == position.state and (is_either or low < pose.value < high)
}

// An animation is this long into a leg that began on `from`. With no leg, it's on that value.
pub data Position { state: State, from: F32, leg: Leg? = none, time: Int = 0 }

// This steps through every pass and leg that has gone by.
pub fn position_at(animation: Animation, clock: Int) -> Position {
  is_snapped = animation.pixel_scale is not none
  given: List<F32> = [animation.first_value] + animation.legs.map(leg => leg.to)
  values = given.map(value => if is_snapped and value == 0.0 { F32(0) } else { value })
  (first, last) = (values[0], values[values.size - 1])
  length = animation.legs.sum(leg => leg.duration)
  alternates = animation.direction is :alternate_from_forward | :alternate_from_backward
  var is_rewound = animation.direction is :backward | :alternate_from_backward
  if clock < animation.start {
    return Position { state: :waiting, from: if is_rewound { last } else { first } }
  }

  var time = clock - animation.start, passes_done = 0
  while time >= length {
    time -= length
    passes_done += 1
    if animation.passes == :times(passes_done) {
      return Position { state: :finished, from: if is_rewound { first } else { last } }
    }

    if alternates { is_rewound = not is_rewound }
  }

  if is_rewound { time = length - time }
  for i, leg in animation.legs {
    if time < leg.duration {
      return Position { state: :playing, from: values[i], leg, time }
    }

    time -= leg.duration
  }

  Position { state: :playing, from: last }
}

// Before a value is snapped, it's moved by `rounding` times the size of the numbers that it comes
// from.
fn expected_value(position: Position, pixel_scale: F32?, rounding: F64) -> F32 {
  (from, time) = (position.from, position.time)
  along = position.leg else return from
  if time == 0 { return from }
  moved = along.curve.progress(F32(F64(time) / F64(along.duration)))
  unsnapped = if moved == 1.0 { along.to } else { from + moved * (along.to - from) }
  if not unsnapped.is_finite() { return expected_stop(unsnapped) }
  scale = pixel_scale else return unsnapped

  gone = F64(moved * (along.to - from))
  nudged = F64(from) + gone + rounding * (F64(from).abs() + gone.abs())
  pixel = expected_stop(expected_pixel(nudged, scale))
  if min(from, along.to) <= pixel <= max(from, along.to) { return pixel }
  if from == along.to { return from }
  is_past_end = (pixel > from) == (along.to > from)
  if is_past_end and moved <= 1.0 {
    return if along.to == 0.0 { 0.0 } else { along.to }
  }

  if not is_past_end and moved >= 0.0 { return from }
  pixel
}

// This finds the nearest pixel, and then the nearest F32, by comparing distances. Each product of
// two F32s is exact.
pub fn expected_pixel(value: F64, scale: F32) -> F32 {
  exact = value * F64(scale)
  (below, above) = (exact.floor(), exact.ceil())
  pixels = if exact - below < above - exact { below } else { above }
  if pixels == 0.0 { return 0.0 }

  guess = F32(pixels / F64(scale))
  candidates = [guess, guess.nextafter(F32.min_value()), guess.nextafter(F32.max_value())]
  candidates.min_by(near => (F64(near) * F64(scale) - pixels).abs()) else panic("there are three")
}

fn expected_stop(value: F32) -> F32 {
  if value.is_finite() { value } else if value > 0.0 { F32.max_value() } else { F32.min_value() }
}
