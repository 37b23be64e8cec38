// The rules for keyframed animations, in the words of the proofs. None of this is built, and its
// whole numbers never overflow. It reads only what a caller gave, and shares no helper or limit
// with keyframes.stet.

import ./keyframes { Animation, AnimationError, Leg, NextFrame, Passes, Pose }

// How far into a forward pass this leg begins. One past the last leg gives the pass's duration.
pub spec fn time_before(legs: [Leg], index: Int) -> Int {
  require 0 <= index <= legs.size

  legs[..index].sum(leg => leg.duration)
}

pub spec fn duration(legs: [Leg]) -> Int { time_before(legs, legs.size) }

pub spec fn is_in_range(value: F32) -> Bool { value.is_finite() and value.abs() <= 1e36 }

// Why an animation is refused, if it is.
pub spec fn first_fault(
  start: Int,
  first_value: F32,
  legs: [Leg],
  passes: Passes,
) -> AnimationError? {
  if legs.size == 0 { return :no_legs }
  if not is_in_range(first_value) { return :bad_first_value }
  if legs.find_where(leg => not is_in_range(leg.to)) is some(index) { return :bad_leg_value(index) }
  if legs.find_where(leg => leg.duration < 0) is some(index) { return :negative_duration(index) }
  if duration(legs) > 1_000_000_000_000 { return :pass_too_long }
  if passes is :times(count) and (count < 1 or count > 1_000_000) { return :bad_pass_count }
  if start.abs() > 1_000_000_000_000_000_000 { return :bad_start }
  if passes is :forever and duration(legs) == 0 { return :forever_without_duration }
  none
}

// Whether this is when the next frame is needed, after one in which the animations had these poses.
pub spec fn is_next_frame(next: NextFrame, animations: [Animation], poses: [Pose]) -> Bool {
  require poses.size == animations.size

  match next {
    :now => any pose in poses { pose.state == :playing }
    :at(time) => (any i, pose in poses { pose.state == :waiting and animations[i].start == time })
      and every i, pose in poses {
        pose.state == :finished or (pose.state == :waiting and time <= animations[i].start)
      }
    :not_needed => every pose in poses { pose.state == :finished }
  }
}
