// What holds of every answer. Each law is about `curve.progress` or `animation.at`, and so about
// the batch calls, which are proved to give the same bits. No program needs to import this.

import ./easing { Curve }
import ./keyframes { Animation, Leg }
import ./model { are_gentle }
import ./pixel_rules { differs_by_scale, is_beyond, is_within_half_a_pixel, shown }
import ./proofs/accuracy
import ./proofs/brackets
import ./proofs/heights
import ./proofs/order
import ./proofs/placing
import ./proofs/rising
import ./proofs/snapping
import ./timeline {
  duration, forward_time, fraction, has_ended, is_backward, is_in_leg, is_moment, last_value,
  leg_at, time_before, value_along, value_before,
}

// The point of the curve at which an animation is, from 0 at its beginning to 1 at its end.
spec fn position(curve: Curve, elapsed: F32) -> F32 {
  if elapsed <= 0.0 { return 0.0 }
  if elapsed >= 1.0 { return 1.0 }
  model.parameter(curve.x1, curve.x2, elapsed)
}

pub proof fn time_never_doubles_back(curve: Curve, earlier: F32, later: F32) {
  require earlier <= later

  claim position(curve, earlier) <= position(curve, later)

  // An animation that's moving is past every one that's waiting, and short of those that landed.
  brackets.parameter_is_inside(curve.x1, curve.x2, earlier)
  brackets.parameter_is_inside(curve.x1, curve.x2, later)

  brackets.parameter_keeps_order(curve.x1, curve.x2, earlier, later)
}

pub proof fn answer_is_the_height_at_its_position(curve: Curve, elapsed: F32) {
  require 0.0 < elapsed < 1.0

  claim identical(
    curve.progress(elapsed),
    model.curve_y(curve.y1, curve.y2, position(curve, elapsed)),
  )
}

// The drawn curve has a point whose time is near the elapsed one, and whose height is near the
// answer.
pub proof fn follows_the_drawn_curve(curve: Curve, elapsed: F32, tallest: F32) {
  require 0.0 < elapsed < 1.0
  require curve.y1.abs() <= tallest, curve.y2.abs() <= tallest, 1.0 <= tallest <= 1e37

  spec t = position(curve, elapsed)

  claim 0.0 < t < 1.0
  claim (model.drawn(curve.x1, curve.x2, t) - F64(elapsed)).abs() <= 1e-5
  claim (F64(curve.progress(elapsed)) - model.drawn(curve.y1, curve.y2, t)).abs()
    <= 1e-5 * F64(tallest)

  brackets.all_nest()
  brackets.parameter_is_inside(curve.x1, curve.x2, elapsed)
  accuracy.finds_the_time(curve.x1, curve.x2, elapsed, 0.0, 1.0, 0.5, model.step_count)
  accuracy.height_is_near(curve.y1, curve.y2, t, tallest)
}

pub proof fn every_answer_is_finite(curve: Curve, elapsed: F32) {
  require not elapsed.is_nan()

  claim curve.progress(elapsed).is_finite()

  brackets.parameter_is_inside(curve.x1, curve.x2, elapsed)
  heights.height_is_finite(curve.y1, curve.y2, model.parameter(curve.x1, curve.x2, elapsed))
}

pub proof fn only_a_handle_overshoots(curve: Curve, elapsed: F32) {
  require not elapsed.is_nan(), are_gentle(curve.y1, curve.y2)

  claim 0.0 <= curve.progress(elapsed) <= 1.0

  brackets.parameter_is_inside(curve.x1, curve.x2, elapsed)
  heights.height_stays_in_range(curve.y1, curve.y2, model.parameter(curve.x1, curve.x2, elapsed))
}

pub proof fn only_a_handle_turns_back(curve: Curve, earlier: F32, later: F32) {
  require earlier <= later, are_gentle(curve.y1, curve.y2)

  claim curve.progress(earlier) <= curve.progress(later)

  // One that's moving is between those that are waiting on 0 and those that landed on 1.
  only_a_handle_overshoots(curve, earlier)
  only_a_handle_overshoots(curve, later)
  rising.height_keeps_order(curve, earlier, later)
}

// The rest are about keyframed animations. A pass's number is a u64, since more can go by than an
// Int can count.

// A reading of the clock, with the pass and the leg that it's said to fall in.
pub data LegMoment { animation: Animation, clock: Int, pass: u64, into_pass: Int, index: Int }

// Whether the clock really is that far into that pass, and in that leg.
spec fn LegMoment.is_real(self) -> Bool {
  is_moment(@animation, @clock, @pass, @into_pass) and is_in_leg(@animation.legs, @time(), @index)
}

// The time in a forward pass that shows the same. In a backward pass, it falls as the clock runs.
spec fn LegMoment.time(self) -> Int { forward_time(@animation, @pass, @into_pass) }

spec fn LegMoment.leg(self) -> Leg {
  require @is_real()

  @animation.legs[@index]
}

// The value that the leg begins from.
spec fn LegMoment.from(self) -> F32 {
  require @is_real()

  value_before(@animation, @index)
}

spec fn LegMoment.into_leg(self) -> Int {
  require @is_real()

  @time() - time_before(@animation.legs, @index)
}

spec fn LegMoment.elapsed(self) -> F32 {
  require @is_real()

  fraction(@into_leg(), @leg())
}

spec fn LegMoment.progress(self) -> F32 {
  require @is_real()

  @leg().curve.progress(@elapsed())
}

// What the animation shows.
spec fn LegMoment.value(self) -> F32 { @animation.at(@clock).value }

pub proof fn state_follows_the_clock(animation: Animation, clock: Int) {
  spec state = animation.at(clock).state

  claim (state == :waiting) == (clock < animation.start)
  claim (state == :finished) == has_ended(animation, clock)
}

pub proof fn waits_on_its_beginning(animation: Animation, clock: Int) {
  require clock < animation.start

  spec beginning = if is_backward(animation, 0) {
    last_value(animation)
  } else {
    animation.first_value
  }

  claim identical(animation.at(clock).value, shown(beginning, animation.pixel_scale))
}

pub proof fn rests_on_its_end(animation: Animation, clock: Int) {
  require has_ended(animation, clock)

  claim if animation.passes is :times(count) {
    end = if is_backward(animation, count - 1) {
      animation.first_value
    } else {
      last_value(animation)
    }

    identical(animation.at(clock).value, shown(end, animation.pixel_scale))
  }
}

pub proof fn follows_its_leg(moment: LegMoment) {
  require moment.is_real()

  claim identical(
    moment.value(),
    value_along(moment.from(), moment.leg(), moment.into_leg(), moment.animation.pixel_scale),
  )

  // Dividing the time since the start finds this same pass, and this same time into it.
  gone = moment.clock - moment.animation.start
  length = moment.animation.pass_duration
  prove gone / length == moment.pass and gone % length == moment.into_pass
}

pub proof fn backward_pass_opens_on_the_last_value(animation: Animation, clock: Int, pass: u64) {
  require is_moment(animation, clock, pass, 0), is_backward(animation, pass)

  claim identical(animation.at(clock).value, shown(last_value(animation), animation.pixel_scale))
}

pub proof fn shifting_changes_nothing(
  early: Animation,
  late: Animation,
  early_clock: Int,
  late_clock: Int,
) {
  require identical((early.first_value, early.legs), (late.first_value, late.legs))
  require early.passes == late.passes, early.direction == late.direction
  require identical(early.pixel_scale, late.pixel_scale)
  require early_clock - early.start == late_clock - late.start

  claim identical(early.at(early_clock), late.at(late_clock))
}

pub proof fn passes_repeat(
  animation: Animation,
  clock: Int,
  pass: u64,
  other_clock: Int,
  other_pass: u64,
  into_pass: Int,
) {
  require is_moment(animation, clock, pass, into_pass)
  require is_moment(animation, other_clock, other_pass, into_pass)
  require is_backward(animation, pass) == is_backward(animation, other_pass)

  claim identical(animation.at(clock), animation.at(other_clock))
}

proof fn value_in_a_leg_is_finite(moment: LegMoment) {
  require moment.is_real()

  claim moment.value().is_finite()

  (from, to) = (moment.from(), moment.leg().to)
  follows_its_leg(moment)
  every_answer_is_finite(moment.leg().curve, moment.elapsed())
  placing.is_finite(from, to, moment.progress())
  if moment.animation.pixel_scale is some(scale) {
    snapping.is_finite(from, to, moment.progress(), scale)
  }
}

// This goes through every case of the laws above, so it also shows that they leave none out.
pub proof fn every_value_is_finite(animation: Animation, clock: Int) {
  claim animation.at(clock).value.is_finite()

  length = duration(animation.legs)
  if clock < animation.start {
    waits_on_its_beginning(animation, clock)
  } else if has_ended(animation, clock) {
    rests_on_its_end(animation, clock)
  } else {
    pass = u64((clock - animation.start) / length)
    into_pass = (clock - animation.start) % length
    time = forward_time(animation, pass, into_pass)
    if time == length {
      backward_pass_opens_on_the_last_value(animation, clock, pass)
    } else {
      index = leg_at(animation.legs, time, animation.legs.size)
      value_in_a_leg_is_finite(LegMoment { animation, clock, pass, into_pass, index })
    }
  }
}

pub proof fn legs_meet_on_a_given_value(
  animation: Animation,
  clock: Int,
  pass: u64,
  into_pass: Int,
  index: Int,
) {
  require is_moment(animation, clock, pass, into_pass), 0 <= index <= animation.legs.size
  require forward_time(animation, pass, into_pass) == time_before(animation.legs, index)

  claim any given in index..=animation.legs.size {
    identical(
      animation.at(clock).value,
      shown(value_before(animation, given), animation.pixel_scale),
    ) and time_before(animation.legs, given) == time_before(animation.legs, index)
  }
}

pub proof fn stays_between_its_values(moment: LegMoment) {
  require moment.is_real()

  spec from = moment.from()
  spec to = moment.leg().to
  spec curve = moment.leg().curve

  require are_gentle(curve.y1, curve.y2), from == to or (to - from).abs() >= 1e-30

  claim from <= moment.value() <= to or to <= moment.value() <= from

  follows_its_leg(moment)
  only_a_handle_overshoots(curve, moment.elapsed())
  placing.stays_between(from, to, moment.progress())
  if moment.animation.pixel_scale is some(scale) {
    snapping.stays_between(from, to, moment.progress(), scale)
  }
}

pub proof fn snapping_passes_a_value_only_with_the_curve(moment: LegMoment) {
  require moment.is_real(), moment.animation.pixel_scale is not none

  spec from = moment.from()
  spec to = moment.leg().to

  claim if from == to { moment.value() == from }
  claim if is_beyond(moment.value(), to, from) { moment.progress() > 1.0 }
  claim if is_beyond(moment.value(), from, to) { moment.progress() < 0.0 }

  follows_its_leg(moment)
  every_answer_is_finite(moment.leg().curve, moment.elapsed())
  if moment.animation.pixel_scale is some(scale) {
    snapping.passes_only_with_the_curve(from, to, moment.progress(), scale)
  }
}

// The two moments are in order of the leg's own time, which a backward pass rewinds.
pub proof fn snapped_thing_never_steps_back(earlier: LegMoment, later: LegMoment) {
  require earlier.is_real(), later.is_real(), earlier.time() <= later.time()
  require identical(earlier.animation, later.animation), earlier.index == later.index

  spec from = earlier.from()
  spec to = earlier.leg().to
  spec curve = earlier.leg().curve

  require earlier.animation.pixel_scale is not none, are_gentle(curve.y1, curve.y2)

  claim from <= earlier.value() <= later.value() <= to
    or to <= later.value() <= earlier.value() <= from

  follows_its_leg(earlier)
  follows_its_leg(later)
  order.fraction_keeps_order(earlier.into_leg(), later.into_leg(), earlier.leg())
  only_a_handle_overshoots(curve, earlier.elapsed())
  only_a_handle_overshoots(curve, later.elapsed())
  only_a_handle_turns_back(curve, earlier.elapsed(), later.elapsed())
  if earlier.animation.pixel_scale is some(scale) {
    order.never_steps_back(from, to, earlier.progress(), later.progress(), scale)
  }
}

// `play` works out the next frame from the states and the starts, so that doesn't change either.
pub proof fn scale_changes_no_state(
  unsnapped: Animation,
  scaled: Animation,
  scale: F32,
  clock: Int,
) {
  require differs_by_scale(unsnapped, scaled, scale)

  claim scaled.at(clock).state == unsnapped.at(clock).state
}

pub proof fn snapped_value_is_never_minus_zero(animation: Animation, clock: Int) {
  require animation.pixel_scale is not none

  claim not identical(animation.at(clock).value, -0.0)
}

// At any other moment, both are exactly on the same given value, by the laws above.
pub proof fn snapping_moves_half_a_pixel_at_most(
  moment: LegMoment,
  unsnapped: Animation,
  scale: F32,
) {
  require moment.is_real(), differs_by_scale(unsnapped, moment.animation, scale)

  claim is_within_half_a_pixel(
    moment.value(),
    unsnapped.at(moment.clock).value,
    moment.from(),
    scale,
  )

  follows_its_leg(moment)
  follows_its_leg(LegMoment { ..moment, animation: unsnapped })
  every_answer_is_finite(moment.leg().curve, moment.elapsed())
  snapping.is_near(moment.from(), moment.leg().to, moment.progress(), scale)
}
