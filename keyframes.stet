// Plays whole animations, with their delays, keyframes and repeats, from one reading of a clock.
// Every time is a whole number of microseconds.

pub module

import ./easing { Curve }
import ./pixels
import ./plain
import ./timeline { is_in_range, is_next_frame, time_before }
import ./vector

// The distance between any two values is then finite.
const max_magnitude: F32 = 1e36

const max_pass_duration = 1_000_000_000_000
const max_passes = 1_000_000
const max_start = 1_000_000_000_000_000_000
const min_pixel_scale: F32 = 0.25
const max_pixel_scale: F32 = 16.0

// A leg begins where the one before it ended, and ends on `to`. With no duration, it's a jump.
pub data Leg { duration: Int, curve: Curve, to: F32 }

// How often all the legs are played.
pub type Passes = times(Int) | forever

// A backward pass is the forward one rewound, curves included.
pub type Direction = forward | backward | alternate_from_forward | alternate_from_backward

pub type Animation {
  pub readonly start: Int,
  pub readonly first_value: F32,
  pub readonly legs: List<Leg>,
  pub readonly passes: Passes,
  pub readonly direction: Direction,
  pub readonly pixel_scale: F32?,
  pub readonly pass_duration: Int,

  // How far into a forward pass each leg ends, so that a frame can find its leg by binary search.
  ends: List<Int>,
}
  claim @legs.size > 0 and @ends.size == @legs.size
  claim is_in_range(@first_value)
  claim every leg in @legs { is_in_range(leg.to) and leg.duration >= 0 }
  claim every i in 0..@legs.size { @ends[i] == time_before(@legs, i + 1) }
  claim @pass_duration == timeline.duration(@legs) and 0 <= @pass_duration <= max_pass_duration
  claim if @passes is :times(count) { 1 <= count <= max_passes } else { @pass_duration > 0 }
  claim -max_start <= @start <= max_start
  claim if @pixel_scale is some(scale) { timeline.is_pixel_scale(scale) }

// Why an animation was refused. The first of these that applies is the one given, and a number is
// the index of the first leg that has that fault.
pub type AnimationError =
  | no_legs
  | bad_first_value
  | bad_leg_value(Size)
  | negative_duration(Size)
  | pass_too_long
  | bad_pass_count
  | bad_start
  | forever_without_duration
  | bad_pixel_scale

AnimationError is Shown {
  fn text(self) -> Text {
    match self {
      :no_legs => "the animation has no legs"
      :bad_first_value => "the first value isn't a number from -10^36 to 10^36"
      :bad_leg_value(index) =>
        "the leg at index {index} doesn't end on a number from -10^36 to 10^36"
      :negative_duration(index) => "the leg at index {index} has a negative duration"
      :pass_too_long => "a pass is longer than 10^12 microseconds"
      :bad_pass_count => "the number of passes is outside 1 to a million"
      :bad_start => "the start is outside -10^18 to 10^18"
      :forever_without_duration => "the animation runs forever, but its pass has no duration"
      :bad_pixel_scale => "the pixel scale isn't a number from 0.25 to 16"
    }
  }
}

// Makes an animation that waits until the clock reads `start`, and then plays its passes. Nothing
// that's accepted here can make a frame fail. With a `pixel_scale`, which is how many device pixels
// there are to one unit of its values, it moves from device pixel to device pixel. It's still exact
// at its ends and where legs meet, so give it values that are on pixels.
pub fn Animation.new(
  start: Int,
  first_value: F32,
  legs: [Leg],
  passes: Passes = :times(1),
  direction: Direction = :forward,
  pixel_scale: F32? = none,
) -> Animation fails AnimationError {
  spec fault = timeline.first_fault(start, first_value, legs, passes, pixel_scale)

  claim never panics
  claim terminates
  claim succeeds == (fault is none)
  claim if fails error { fault == error }
  claim if succeeds {
    identical(
      (result.start, result.first_value, result.legs[..], result.passes, result.direction),
      (start, first_value, legs, passes, direction),
    )
  }

  claim if succeeds { identical(result.pixel_scale, pixel_scale) }

  if legs.is_empty() { fail :no_legs }
  if not is_allowed(first_value) { fail :bad_first_value }
  if legs.find_where(leg => not is_allowed(leg.to)) is some(index) { fail :bad_leg_value(index) }
  if legs.find_where(leg => leg.duration < 0) is some(index) { fail :negative_duration(index) }

  var ends = List<Int>(), pass_duration = 0
  for index, leg in legs {
    invariant pass_duration == time_before(legs, index) and 0 <= pass_duration <= max_pass_duration
    invariant ends.size == index and every i in 0..index { ends[i] == time_before(legs, i + 1) }

    if leg.duration > max_pass_duration - pass_duration { fail :pass_too_long }
    pass_duration += leg.duration
    ends.push(pass_duration)
  }

  if passes is :times(count) and not (1 <= count <= max_passes) { fail :bad_pass_count }
  if not (-max_start <= start <= max_start) { fail :bad_start }
  if passes is :forever and pass_duration == 0 { fail :forever_without_duration }
  if pixel_scale is some(scale) and not (min_pixel_scale <= scale <= max_pixel_scale) {
    fail :bad_pixel_scale
  }

  Animation {
    start,
    first_value,
    legs: copy legs,
    passes,
    direction,
    pixel_scale,
    pass_duration,
    ends,
  }
}

// A NaN fails both comparisons.
fn is_allowed(value: F32) -> Bool { -max_magnitude <= value <= max_magnitude }

pub type State = waiting | playing | finished

// What one animation shows in a frame.
pub data Pose { value: F32 = 0.0, state: State = :waiting }

// Returns what this animation shows when the clock has this reading, by the plain version.
pub fn Animation.at(self, clock: Int) -> Pose {
  claim never panics
  claim terminates

  cue = @cue(clock)
  cue.pose(cue.curve.progress(cue.elapsed), @pixel_scale)
}

// When a toolkit should next ask for a frame.
pub type NextFrame = now | at(Int) | not_needed

// `play` works on this many animations at a time, so that its scratch space fits on the stack.
const group_size = 512

// Sets `poses[i]` to what `animations[i]` shows when the clock has this reading. Another frame is
// needed now if any is playing, or else at the earliest start of those that are waiting.
pub fn play(animations: [Animation], clock: Int, edit poses: [Pose]) -> NextFrame {
  require poses.size == animations.size

  claim never panics
  claim terminates
  claim never allocates
  claim never uses plain.progress
  claim never uses vector.evaluate_in_parallel
  claim every i in 0..animations.size { identical(poses[i], animations[i].at(clock)) }
  claim is_next_frame(result, animations, poses)

  var at: Size = 0
  while at < animations.size {
    invariant at <= animations.size
    invariant every i in 0..at { identical(poses[i], animations[i].at(clock)) }

    end = min(at + group_size, animations.size)
    play_group(animations[at..end], clock, edit poses[at..end])
    at = end
  }

  next_frame(animations, poses)
}

fn play_group(animations: [Animation], clock: Int, edit poses: [Pose]) {
  require animations.size <= group_size, poses.size == animations.size

  claim every i in 0..animations.size { identical(poses[i], animations[i].at(clock)) }

  count = animations.size
  var cues = [Cue.exactly(:waiting, 0.0); group_size], curves = [straight; group_size]
  var elapsed = [F32(0); group_size], progress = [F32(0); group_size]
  for i in 0..count {
    invariant every k in 0..i {
      identical(cues[k], animations[k].cue(clock))
        and identical((curves[k], elapsed[k]), (cues[k].curve, cues[k].elapsed))
        and not elapsed[k].is_nan()
    }

    cue = animations[i].cue(clock)
    (cues[i], curves[i], elapsed[i]) = (cue, cue.curve, cue.elapsed)
  }

  vector.evaluate(curves[..count], elapsed[..count], edit progress[..count])
  for i in 0..count {
    poses[i] = cues[i].pose(progress[i], animations[i].pixel_scale)
  }
}

fn next_frame(animations: [Animation], poses: [Pose]) -> NextFrame {
  require poses.size == animations.size

  claim is_next_frame(result, animations, poses)

  var earliest: Int? = none
  for i, pose in poses {
    invariant every k in 0..i { poses[k].state != :playing }
    invariant every k in 0..i {
      if poses[k].state == :waiting { earliest is some(time) and time <= animations[k].start }
    }

    invariant if earliest is some(time) {
      any k in 0..i { poses[k].state == :waiting and time == animations[k].start }
    }

    start = animations[i].start
    match pose.state {
      :playing => return :now
      :waiting => earliest = min(start, earliest else start)
      :finished => {}
    }
  }

  if earliest is some(start) { :at(start) } else { :not_needed }
}

// All that a pose depends on, apart from the bisection and the pixel scale.
data Cue { state: State, from: F32, to: F32, curve: Curve, elapsed: F32 }

// Every curve gives exactly 1 for a fraction of 1, with no bisection.
const straight = Curve.new(0.0, 0.0, 1.0, 1.0)

// A cue for exactly this value. A fraction of 0 wouldn't do, since -0 + 0 is 0.
fn Cue.exactly(state: State, value: F32) -> Cue {
  Cue { state, from: value, to: value, curve: straight, elapsed: 1.0 }
}

// Time stays in whole numbers until it's a fraction of one leg, so nothing drifts. This and
// `forward_cue` are inline to save `play` two calls for each animation, which offsets the cost of
// snapping it.
inline fn Animation.cue(self, clock: Int) -> Cue {
  claim not result.elapsed.is_nan()

  if clock < @start {
    return Cue.exactly(:waiting, if @is_backward(0) { @last_value() } else { @first_value })
  }

  // From an early start to a late reading is too far for an Int.
  gone = u64(i128(clock) - @start)
  if @passes is :times(count) and gone >= count * @pass_duration {
    ends_backward = @is_backward(u64(count - 1))
    return Cue.exactly(:finished, if ends_backward { @first_value } else { @last_value() })
  }

  pass = gone / u64(@pass_duration)
  into_pass = Int(gone % u64(@pass_duration))
  @forward_cue(if @is_backward(pass) { @pass_duration - into_pass } else { into_pass })
}

// The cue this far into a forward pass. Only a backward pass, as it opens, asks for the very end.
inline fn Animation.forward_cue(self, time: Int) -> Cue {
  require 0 <= time <= @pass_duration

  claim not result.elapsed.is_nan()

  index = @ends.partition_point(end => end <= time)
  from = if index == 0 { @first_value } else { @legs[index - 1].to }
  begin = if index == 0 { 0 } else { @ends[index - 1] }
  if time == begin { return Cue.exactly(:playing, from) }

  leg = @legs[index]
  elapsed = F32(F64(time - begin) / F64(leg.duration))
  Cue { state: :playing, from, to: leg.to, curve: leg.curve, elapsed }
}

// Passes are counted from 0.
fn Animation.is_backward(self, pass: u64) -> Bool {
  match @direction {
    :forward => false
    :backward => true
    :alternate_from_forward => pass % 2 == 1
    :alternate_from_backward => pass % 2 == 0
  }
}

fn Animation.last_value(self) -> F32 { @legs[@legs.size - 1].to }

// What a cue shows once the bisection has said how far it has moved. An overshoot stops at the
// largest finite number.
fn Cue.pose(self, moved: F32, pixel_scale: F32?) -> Pose {
  value = if pixel_scale is some(scale) {
    pixels.snap(@from, @to, moved, scale)
  } else {
    place(@from, @to, moved).clamp(F32.min_value(), F32.max_value())
  }

  Pose { value, state: @state }
}

// This is README.md's formula for placing something, as test/readme.sh checks.
fn place(from: F32, to: F32, moved: F32) -> F32 {
  if moved == 1.0 { to } else { from + moved * (to - from) }
}
