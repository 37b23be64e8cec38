// The rules for keyframed animations, in the words of the proofs. None of this is built, and its
// whole numbers never overflow. It reads only what a caller gave, and shares no helper or limit
// with keyframes.stet. The rules for snapping are in pixel_rules.stet.

import ./keyframes { Animation, AnimationError, Leg, NextFrame, Passes, Pose }
import ./model
import ./pixel_rules { shown, snapped }

// How far into a forward pass this leg begins. One past the last leg gives the pass's duration.
pub spec fn time_before(legs: [Leg], index: Int) -> Int {
  require 0 <= index <= legs.size

  legs[..index].sum(leg => leg.duration)
}

pub spec fn duration(legs: [Leg]) -> Int { time_before(legs, legs.size) }

pub spec fn is_in_range(value: F32) -> Bool { value.is_finite() and value.abs() <= 1e36 }

pub spec fn is_pixel_scale(scale: F32) -> Bool { 0.25 <= scale <= 16.0 }

// Why an animation is refused, if it is.
pub spec fn first_fault(
  start: Int,
  first_value: F32,
  legs: [Leg],
  passes: Passes,
  pixel_scale: F32?,
) -> AnimationError? {
  if legs.size == 0 { return :no_legs }
  if not is_in_range(first_value) { return :bad_first_value }
  if legs.find_where(leg => not is_in_range(leg.to)) is some(index) { return :bad_leg_value(index) }
  if legs.find_where(leg => leg.duration < 0) is some(index) { return :negative_duration(index) }
  if duration(legs) > 1_000_000_000_000 { return :pass_too_long }
  if passes is :times(count) and (count < 1 or count > 1_000_000) { return :bad_pass_count }
  if start.abs() > 1_000_000_000_000_000_000 { return :bad_start }
  if passes is :forever and duration(legs) == 0 { return :forever_without_duration }
  if pixel_scale is some(scale) and not is_pixel_scale(scale) { return :bad_pixel_scale }
  none
}

// Whether this is when the next frame is needed, after one in which the animations had these poses.
pub spec fn is_next_frame(next: NextFrame, animations: [Animation], poses: [Pose]) -> Bool {
  require poses.size == animations.size

  match next {
    :now => any pose in poses { pose.state == :playing }
    :at(time) => (any i, pose in poses { pose.state == :waiting and animations[i].start == time })
      and every i, pose in poses {
        pose.state == :finished or (pose.state == :waiting and time <= animations[i].start)
      }
    :not_needed => every pose in poses { pose.state == :finished }
  }
}

// The value that this leg begins from. One past the last leg gives the last value.
pub spec fn value_before(animation: Animation, index: Int) -> F32 {
  require 0 <= index <= animation.legs.size

  if index == 0 { animation.first_value } else { animation.legs[index - 1].to }
}

pub spec fn last_value(animation: Animation) -> F32 { value_before(animation, animation.legs.size) }

// Passes are counted from 0.
pub spec fn is_backward(animation: Animation, pass: Int) -> Bool {
  begins_backward = animation.direction is :backward | :alternate_from_backward
  alternates = animation.direction is :alternate_from_forward | :alternate_from_backward
  begins_backward != (alternates and pass % 2 != 0)
}

pub spec fn has_ended(animation: Animation, clock: Int) -> Bool {
  animation.passes is :times(count) and clock >= animation.start + count * duration(animation.legs)
}

// Whether the clock is this far into this pass. The instant between two belongs to the later.
pub spec fn is_moment(animation: Animation, clock: Int, pass: Int, into_pass: Int) -> Bool {
  pass >= 0
    and (if animation.passes is :times(count) { pass < count })
    and 0 <= into_pass < duration(animation.legs)
    and clock == animation.start + pass * duration(animation.legs) + into_pass
}

// The time in a forward pass that shows what this moment does.
pub spec fn forward_time(animation: Animation, pass: Int, into_pass: Int) -> Int {
  if is_backward(animation, pass) { duration(animation.legs) - into_pass } else { into_pass }
}

// Whether this time of a forward pass is in this leg. The instant between two belongs to the later.
pub spec fn is_in_leg(legs: [Leg], time: Int, index: Int) -> Bool {
  0 <= index < legs.size and time_before(legs, index) <= time < time_before(legs, index + 1)
}

// The leg that this time of a forward pass is in, which is one of the first `count`.
pub spec fn leg_at(legs: [Leg], time: Int, count: Int) -> Int {
  require 0 <= count <= legs.size, 0 <= time < time_before(legs, count)
  decreases count

  claim is_in_leg(legs, time, result)

  if time_before(legs, count - 1) <= time { count - 1 } else { leg_at(legs, time, count - 1) }
}

// The value once this much of a leg has gone by.
pub spec fn value_along(from: F32, leg: Leg, gone: Int, pixel_scale: F32?) -> F32 {
  require 0 <= gone < leg.duration

  if gone == 0 { return shown(from, pixel_scale) }
  moved = model.answer(leg.curve, fraction(gone, leg))
  scale = pixel_scale else return placed(from, leg.to, moved)
  snapped(from, leg.to, moved, scale)
}

// The share of a leg that has gone by.
pub spec fn fraction(gone: Int, leg: Leg) -> F32 {
  require 0 <= gone < leg.duration

  F32(F64(gone) / F64(leg.duration))
}

// Where a thing that has moved this far from one value to another is, with no pixel scale.
pub spec fn placed(from: F32, to: F32, moved: F32) -> F32 {
  stopped(if moved == 1.0 { to } else { from + moved * (to - from) })
}

// A value stops at the largest finite number.
pub spec fn stopped(value: F32) -> F32 {
  if value > F32.max_value() { return F32.max_value() }
  if value < F32.min_value() { return F32.min_value() }
  value
}
