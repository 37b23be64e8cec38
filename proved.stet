// What holds of every answer. Each law is about `curve.progress` or `animation.at`, and so about
// the batch calls, which are proved to give the same bits. No program needs to import this.

import ./easing { Curve }
import ./keyframes { Animation }
import ./model { are_gentle }
import ./pixel_rules { differs_by_scale, is_beyond, is_within_half_a_pixel, shown }
import ./proofs/accuracy
import ./proofs/brackets
import ./proofs/heights
import ./proofs/order
import ./proofs/placing
import ./proofs/snapping
import ./timeline {
  duration, forward_time, has_ended, is_backward, is_in_leg, is_moment, last_value, time_before,
  value_along, value_before,
}

// The point of the curve at which an animation is, from 0 at its beginning to 1 at its end.
spec fn position(curve: Curve, elapsed: F32) -> F32 {
  if elapsed <= 0.0 { return 0.0 }
  if elapsed >= 1.0 { return 1.0 }
  model.parameter(curve.x1, curve.x2, elapsed)
}

pub proof fn time_never_doubles_back(curve: Curve, earlier: F32, later: F32) {
  require earlier <= later

  claim position(curve, earlier) <= position(curve, later)

  // An animation that's moving is past every one that's waiting, and short of those that landed.
  brackets.parameter_is_inside(curve.x1, curve.x2, earlier)
  brackets.parameter_is_inside(curve.x1, curve.x2, later)

  brackets.parameter_keeps_order(curve.x1, curve.x2, earlier, later)
}

pub proof fn answer_is_the_height_at_its_position(curve: Curve, elapsed: F32) {
  require 0.0 < elapsed < 1.0

  claim identical(
    curve.progress(elapsed),
    model.curve_y(curve.y1, curve.y2, position(curve, elapsed)),
  )
}

// The drawn curve has a point whose time is near the elapsed one, and whose height is near the
// answer.
pub proof fn follows_the_drawn_curve(curve: Curve, elapsed: F32, tallest: F32) {
  require 0.0 < elapsed < 1.0
  require curve.y1.abs() <= tallest, curve.y2.abs() <= tallest, 1.0 <= tallest <= 1e37

  spec t = position(curve, elapsed)

  claim 0.0 < t < 1.0
  claim (model.drawn(curve.x1, curve.x2, t) - F64(elapsed)).abs() <= 1e-5
  claim (F64(curve.progress(elapsed)) - model.drawn(curve.y1, curve.y2, t)).abs()
    <= 1e-5 * F64(tallest)

  brackets.all_nest()
  brackets.parameter_is_inside(curve.x1, curve.x2, elapsed)
  accuracy.finds_the_time(curve.x1, curve.x2, elapsed, 0.0, 1.0, 0.5, model.step_count)
  accuracy.height_is_near(curve.y1, curve.y2, t, tallest)
}

pub proof fn every_answer_is_finite(curve: Curve, elapsed: F32) {
  require not elapsed.is_nan()

  claim curve.progress(elapsed).is_finite()

  brackets.parameter_is_inside(curve.x1, curve.x2, elapsed)
  heights.height_is_finite(curve.y1, curve.y2, model.parameter(curve.x1, curve.x2, elapsed))
}

pub proof fn only_a_handle_overshoots(curve: Curve, elapsed: F32) {
  require not elapsed.is_nan(), are_gentle(curve.y1, curve.y2)

  claim 0.0 <= curve.progress(elapsed) <= 1.0

  brackets.parameter_is_inside(curve.x1, curve.x2, elapsed)
  heights.height_stays_in_range(curve.y1, curve.y2, model.parameter(curve.x1, curve.x2, elapsed))
}

pub proof fn only_a_handle_turns_back(curve: Curve, earlier: F32, later: F32) {
  require earlier <= later, are_gentle(curve.y1, curve.y2)

  claim curve.progress(earlier) <= curve.progress(later)

  only_a_handle_overshoots(curve, earlier)
  only_a_handle_overshoots(curve, later)
  brackets.height_keeps_order(curve, earlier, later)
}

// The rest are about keyframed animations. A pass's number is a u64, since more can go by than an
// Int can count.

pub proof fn state_follows_the_clock(animation: Animation, clock: Int) {
  spec state = animation.at(clock).state

  claim (state == :waiting) == (clock < animation.start)
  claim (state == :finished) == has_ended(animation, clock)
}

pub proof fn waits_on_its_beginning(animation: Animation, clock: Int) {
  require clock < animation.start

  spec beginning = if is_backward(animation, 0) {
    last_value(animation)
  } else {
    animation.first_value
  }

  claim identical(animation.at(clock).value, shown(beginning, animation.pixel_scale))
}

pub proof fn rests_on_its_end(animation: Animation, clock: Int) {
  require has_ended(animation, clock)

  claim if animation.passes is :times(count) {
    end = if is_backward(animation, count - 1) {
      animation.first_value
    } else {
      last_value(animation)
    }

    identical(animation.at(clock).value, shown(end, animation.pixel_scale))
  }
}

pub proof fn follows_its_leg(
  animation: Animation,
  clock: Int,
  pass: u64,
  into_pass: Int,
  index: Int,
) {
  spec time = forward_time(animation, pass, into_pass)

  require is_moment(animation, clock, pass, into_pass), is_in_leg(animation.legs, time, index)

  claim identical(
    animation.at(clock).value,
    value_along(
      value_before(animation, index),
      animation.legs[index],
      time - time_before(animation.legs, index),
      animation.pixel_scale,
    ),
  )
}

pub proof fn backward_pass_opens_on_the_last_value(animation: Animation, clock: Int, pass: u64) {
  require is_moment(animation, clock, pass, 0), is_backward(animation, pass)

  claim identical(animation.at(clock).value, shown(last_value(animation), animation.pixel_scale))
}

pub proof fn shifting_changes_nothing(
  early: Animation,
  late: Animation,
  early_clock: Int,
  late_clock: Int,
) {
  require identical((early.first_value, early.legs), (late.first_value, late.legs))
  require early.passes == late.passes, early.direction == late.direction
  require identical(early.pixel_scale, late.pixel_scale)
  require early_clock - early.start == late_clock - late.start

  claim identical(early.at(early_clock), late.at(late_clock))
}

pub proof fn passes_repeat(
  animation: Animation,
  clock: Int,
  pass: u64,
  other_clock: Int,
  other_pass: u64,
  into_pass: Int,
) {
  require is_moment(animation, clock, pass, into_pass)
  require is_moment(animation, other_clock, other_pass, into_pass)
  require is_backward(animation, pass) == is_backward(animation, other_pass)

  claim identical(animation.at(clock), animation.at(other_clock))
}

// This goes through every case of the laws above, so it also shows that they leave none out.
pub proof fn every_value_is_finite(animation: Animation, clock: Int) {
  claim animation.at(clock).value.is_finite()

  length = duration(animation.legs)
  if clock < animation.start {
    waits_on_its_beginning(animation, clock)
  } else if has_ended(animation, clock) {
    rests_on_its_end(animation, clock)
  } else {
    pass = u64((clock - animation.start) / length)
    into_pass = (clock - animation.start) % length
    prove if animation.passes is :times(count) { pass < count }
    prove is_moment(animation, clock, pass, into_pass)
    time = forward_time(animation, pass, into_pass)
    if time == length {
      backward_pass_opens_on_the_last_value(animation, clock, pass)
    } else {
      index = timeline.leg_at(animation.legs, time, animation.legs.size)
      leg = animation.legs[index]
      elapsed = timeline.fraction(time - time_before(animation.legs, index), leg)
      follows_its_leg(animation, clock, pass, into_pass, index)
      every_answer_is_finite(leg.curve, elapsed)
      from = value_before(animation, index)
      moved = leg.curve.progress(elapsed)
      placing.is_finite(from, leg.to, moved)
      if animation.pixel_scale is some(scale) { snapping.is_finite(from, leg.to, moved, scale) }
    }
  }
}

pub proof fn legs_meet_on_a_given_value(
  animation: Animation,
  clock: Int,
  pass: u64,
  into_pass: Int,
  index: Int,
) {
  require is_moment(animation, clock, pass, into_pass), 0 <= index <= animation.legs.size
  require forward_time(animation, pass, into_pass) == time_before(animation.legs, index)

  claim any given in index..=animation.legs.size {
    identical(
      animation.at(clock).value,
      shown(value_before(animation, given), animation.pixel_scale),
    ) and time_before(animation.legs, given) == time_before(animation.legs, index)
  }
}

pub proof fn stays_between_its_values(
  animation: Animation,
  clock: Int,
  pass: u64,
  into_pass: Int,
  index: Int,
) {
  require is_moment(animation, clock, pass, into_pass)
  require is_in_leg(animation.legs, forward_time(animation, pass, into_pass), index)

  spec leg = animation.legs[index]
  spec from = value_before(animation, index)
  spec value = animation.at(clock).value

  require are_gentle(leg.curve.y1, leg.curve.y2)
  require from == leg.to or (leg.to - from).abs() >= 1e-30

  claim from <= value <= leg.to or leg.to <= value <= from

  spec gone = forward_time(animation, pass, into_pass) - time_before(animation.legs, index)
  spec elapsed = timeline.fraction(gone, leg)
  follows_its_leg(animation, clock, pass, into_pass, index)
  only_a_handle_overshoots(leg.curve, elapsed)
  spec moved = leg.curve.progress(elapsed)
  placing.stays_between(from, leg.to, moved)
  if animation.pixel_scale is some(scale) { snapping.stays_between(from, leg.to, moved, scale) }
}

pub proof fn snapping_passes_a_value_only_with_the_curve(
  animation: Animation,
  clock: Int,
  pass: u64,
  into_pass: Int,
  index: Int,
) {
  spec time = forward_time(animation, pass, into_pass)

  require is_moment(animation, clock, pass, into_pass), is_in_leg(animation.legs, time, index)
  require animation.pixel_scale is not none

  spec leg = animation.legs[index]
  spec from = value_before(animation, index)
  spec elapsed = timeline.fraction(time - time_before(animation.legs, index), leg)
  spec value = animation.at(clock).value

  claim if from == leg.to { value == from }
  claim if is_beyond(value, leg.to, from) { leg.curve.progress(elapsed) > 1.0 }
  claim if is_beyond(value, from, leg.to) { leg.curve.progress(elapsed) < 0.0 }

  follows_its_leg(animation, clock, pass, into_pass, index)
  every_answer_is_finite(leg.curve, elapsed)
  if animation.pixel_scale is some(scale) {
    snapping.passes_only_with_the_curve(from, leg.to, leg.curve.progress(elapsed), scale)
  }
}

// The second moment is the later in the leg's own time, which a backward pass rewinds.
pub proof fn snapped_thing_never_steps_back(
  animation: Animation,
  clock: Int,
  into_pass: Int,
  other_clock: Int,
  other_into_pass: Int,
  pass: u64,
  index: Int,
) {
  spec earlier = forward_time(animation, pass, into_pass)
  spec later = forward_time(animation, pass, other_into_pass)

  require is_moment(animation, clock, pass, into_pass), is_in_leg(animation.legs, earlier, index)
  require is_moment(animation, other_clock, pass, other_into_pass)
  require is_in_leg(animation.legs, later, index), earlier <= later

  spec leg = animation.legs[index]

  require animation.pixel_scale is not none, are_gentle(leg.curve.y1, leg.curve.y2)

  spec from = value_before(animation, index)
  spec before = animation.at(clock).value
  spec after = animation.at(other_clock).value

  claim from <= before <= after <= leg.to or leg.to <= after <= before <= from

  spec begin = time_before(animation.legs, index)
  spec first = timeline.fraction(earlier - begin, leg)
  spec second = timeline.fraction(later - begin, leg)
  follows_its_leg(animation, clock, pass, into_pass, index)
  follows_its_leg(animation, other_clock, pass, other_into_pass, index)
  order.fraction_keeps_order(earlier - begin, later - begin, leg)
  only_a_handle_overshoots(leg.curve, first)
  only_a_handle_overshoots(leg.curve, second)
  only_a_handle_turns_back(leg.curve, first, second)
  if animation.pixel_scale is some(scale) {
    order.never_steps_back(
      from,
      leg.to,
      leg.curve.progress(first),
      leg.curve.progress(second),
      scale,
    )
  }
}

// `play` works out the next frame from the states and the starts, so that doesn't change either.
pub proof fn scale_changes_no_state(
  unsnapped: Animation,
  scaled: Animation,
  scale: F32,
  clock: Int,
) {
  require differs_by_scale(unsnapped, scaled, scale)

  claim scaled.at(clock).state == unsnapped.at(clock).state
}

pub proof fn snapped_value_is_never_minus_zero(animation: Animation, clock: Int) {
  require animation.pixel_scale is not none

  claim not identical(animation.at(clock).value, -0.0)
}

// At any other moment, both are exactly on the same given value, by the laws above.
pub proof fn snapping_moves_half_a_pixel_at_most(
  unsnapped: Animation,
  scaled: Animation,
  scale: F32,
  clock: Int,
  pass: u64,
  into_pass: Int,
  index: Int,
) {
  spec time = forward_time(scaled, pass, into_pass)

  require differs_by_scale(unsnapped, scaled, scale)
  require is_moment(scaled, clock, pass, into_pass), is_in_leg(scaled.legs, time, index)

  spec from = value_before(scaled, index)

  claim is_within_half_a_pixel(scaled.at(clock).value, unsnapped.at(clock).value, from, scale)

  spec leg = scaled.legs[index]
  spec elapsed = timeline.fraction(time - time_before(scaled.legs, index), leg)
  follows_its_leg(unsnapped, clock, pass, into_pass, index)
  follows_its_leg(scaled, clock, pass, into_pass, index)
  every_answer_is_finite(leg.curve, elapsed)
  snapping.is_near(from, leg.to, leg.curve.progress(elapsed), scale)
}
