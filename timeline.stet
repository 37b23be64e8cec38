// The rules for keyframed animations, in the words of the proofs. None of this is built, and its
// whole numbers never overflow. It reads only what a caller gave, and shares no helper or limit
// with keyframes.stet.

import ./easing { Curve }
import ./keyframes { Animation, AnimationError, Leg, NextFrame, Passes, Pose }
import ./model

// How far into a forward pass this leg begins. One past the last leg gives the pass's duration.
pub spec fn time_before(legs: [Leg], index: Int) -> Int {
  require 0 <= index <= legs.size

  legs[..index].sum(leg => leg.duration)
}

pub spec fn duration(legs: [Leg]) -> Int { time_before(legs, legs.size) }

pub spec fn is_in_range(value: F32) -> Bool { value.is_finite() and value.abs() <= 1e36 }

pub spec fn is_pixel_scale(scale: F32) -> Bool { 0.25 <= scale <= 16.0 }

// Why an animation is refused, if it is.
pub spec fn first_fault(
  start: Int,
  first_value: F32,
  legs: [Leg],
  passes: Passes,
  pixel_scale: F32?,
) -> AnimationError? {
  if legs.size == 0 { return :no_legs }
  if not is_in_range(first_value) { return :bad_first_value }
  if legs.find_where(leg => not is_in_range(leg.to)) is some(index) { return :bad_leg_value(index) }
  if legs.find_where(leg => leg.duration < 0) is some(index) { return :negative_duration(index) }
  if duration(legs) > 1_000_000_000_000 { return :pass_too_long }
  if passes is :times(count) and (count < 1 or count > 1_000_000) { return :bad_pass_count }
  if start.abs() > 1_000_000_000_000_000_000 { return :bad_start }
  if passes is :forever and duration(legs) == 0 { return :forever_without_duration }
  if pixel_scale is some(scale) and not is_pixel_scale(scale) { return :bad_pixel_scale }
  none
}

// Whether this is when the next frame is needed, after one in which the animations had these poses.
pub spec fn is_next_frame(next: NextFrame, animations: [Animation], poses: [Pose]) -> Bool {
  require poses.size == animations.size

  match next {
    :now => any pose in poses { pose.state == :playing }
    :at(time) => (any i, pose in poses { pose.state == :waiting and animations[i].start == time })
      and every i, pose in poses {
        pose.state == :finished or (pose.state == :waiting and time <= animations[i].start)
      }
    :not_needed => every pose in poses { pose.state == :finished }
  }
}

// The value that this leg begins from. One past the last leg gives the last value.
pub spec fn value_before(animation: Animation, index: Int) -> F32 {
  require 0 <= index <= animation.legs.size

  if index == 0 { animation.first_value } else { animation.legs[index - 1].to }
}

pub spec fn last_value(animation: Animation) -> F32 { value_before(animation, animation.legs.size) }

// Passes are counted from 0.
pub spec fn is_backward(animation: Animation, pass: Int) -> Bool {
  begins_backward = animation.direction is :backward | :alternate_from_backward
  alternates = animation.direction is :alternate_from_forward | :alternate_from_backward
  begins_backward != (alternates and pass % 2 != 0)
}

pub spec fn has_ended(animation: Animation, clock: Int) -> Bool {
  animation.passes is :times(count) and clock >= animation.start + count * duration(animation.legs)
}

// Whether the clock is this far into this pass. The instant between two belongs to the later.
pub spec fn is_moment(animation: Animation, clock: Int, pass: Int, into_pass: Int) -> Bool {
  pass >= 0
    and (if animation.passes is :times(count) { pass < count })
    and 0 <= into_pass < duration(animation.legs)
    and clock == animation.start + pass * duration(animation.legs) + into_pass
}

// The time in a forward pass that shows what this moment does.
pub spec fn forward_time(animation: Animation, pass: Int, into_pass: Int) -> Int {
  if is_backward(animation, pass) { duration(animation.legs) - into_pass } else { into_pass }
}

// Whether this time of a forward pass is in this leg. The instant between two belongs to the later.
pub spec fn is_in_leg(legs: [Leg], time: Int, index: Int) -> Bool {
  0 <= index < legs.size and time_before(legs, index) <= time < time_before(legs, index + 1)
}

// A value is shown bit for bit, except that with a pixel scale, -0 is shown as 0.
pub spec fn shown(value: F32, pixel_scale: F32?) -> F32 {
  if pixel_scale is not none and value == 0.0 { 0.0 } else { value }
}

// The value once this much of a leg has gone by.
pub spec fn value_along(from: F32, leg: Leg, gone: Int, pixel_scale: F32?) -> F32 {
  require 0 <= gone < leg.duration

  if gone == 0 { return shown(from, pixel_scale) }
  moved = model.answer(leg.curve, fraction(gone, leg))
  scale = pixel_scale else return placed(from, leg.to, moved)
  snapped(from, leg.to, moved, scale)
}

// Where a thing that has moved this far from one value to another is snapped to.
pub spec fn snapped(from: F32, to: F32, moved: F32, scale: F32) -> F32 {
  opaque

  if from == to { return shown(from, scale) }
  if overflows(from, to, moved) { return placed(from, to, moved) }
  pixel = nearest_pixel(from, to, moved, scale)
  if is_beyond(pixel, from, to) and moved >= 0.0 { return shown(from, scale) }
  if is_beyond(pixel, to, from) and moved <= 1.0 { return shown(to, scale) }
  shown(stopped(pixel), scale)
}

// Whether a value is on the far side of one end of a leg, as seen from the other.
pub spec fn is_beyond(value: F32, end: F32, other_end: F32) -> Bool {
  other_end < end < value or value < end < other_end
}

// Whether neither handle overshoots.
pub spec fn is_gentle(curve: Curve) -> Bool { 0.0 <= curve.y1 <= 1.0 and 0.0 <= curve.y2 <= 1.0 }

pub spec fn nearest_pixel(from: F32, to: F32, moved: F32, scale: F32) -> F32 {
  opaque

  pixel_after(from, moved * (to - from), scale)
}

pub spec fn pixel_after(from: F32, step: F32, scale: F32) -> F32 {
  F32(rounded_sum(F64(from) * F64(scale), F64(step) * F64(scale)) / F64(scale))
}

// The whole part of `beginning` has no say in which way the sum is rounded.
pub spec fn rounded_sum(beginning: F64, more: F64) -> F64 {
  opaque

  whole_part(beginning) + whole_part(beginning - whole_part(beginning) + 0.5 + more)
}

// From 2^52 on, a number is already whole.
pub spec fn whole_part(number: F64) -> F64 {
  opaque

  if number.abs() < 4_503_599_627_370_496.0 { number.floor() } else { number }
}

pub spec fn fraction(gone: Int, leg: Leg) -> F32 {
  require 0 <= gone < leg.duration

  F32(F64(gone) / F64(leg.duration))
}

pub spec fn placed(from: F32, to: F32, moved: F32) -> F32 {
  stopped(if moved == 1.0 { to } else { from + moved * (to - from) })
}

pub spec fn overflows(from: F32, to: F32, moved: F32) -> Bool {
  not (0.0 <= moved <= 1.0) and not (from + moved * (to - from)).is_finite()
}

// A value stops at the largest finite number.
pub spec fn stopped(value: F32) -> F32 {
  if value > F32.max_value() { return F32.max_value() }
  if value < F32.min_value() { return F32.min_value() }
  value
}

// The leg that this time of a forward pass is in, which is one of the first `count`.
pub spec fn leg_at(legs: [Leg], time: Int, count: Int) -> Int {
  require 0 <= count <= legs.size, 0 <= time < time_before(legs, count)
  decreases count

  claim is_in_leg(legs, time, result)

  if time_before(legs, count - 1) <= time { count - 1 } else { leg_at(legs, time, count - 1) }
}

// Whether the second animation is the first with this pixel scale.
pub spec fn differs_by_scale(unsnapped: Animation, scaled: Animation, scale: F32) -> Bool {
  unsnapped.pixel_scale is none
    and identical(scaled.pixel_scale, some(scale))
    and identical(
      (
        unsnapped.start,
        unsnapped.first_value,
        unsnapped.legs,
        unsnapped.passes,
        unsnapped.direction,
      ),
      (scaled.start, scaled.first_value, scaled.legs, scaled.passes, scaled.direction),
    )
}

// Both sides are in device pixels. Rounding to an F32 moves a number by just under 6e-8 of itself.
// That happens to both values, and to the distance from the value that their leg began on.
pub spec fn is_within_half_a_pixel(value: F32, unsnapped: F32, from: F32, scale: F32) -> Bool {
  size = 2.0 * F64(unsnapped).abs() + (F64(unsnapped) - F64(from)).abs()
  (F64(value) - F64(unsnapped)).abs() * F64(scale) <= 0.5 + 6e-8 * (size * F64(scale) + 1.0)
}
