// Plays whole animations, with their delays, keyframes and repeats, from one reading of a clock.
// Every time is a whole number of microseconds.

pub module

import ./easing { Curve }

// The distance between any two values is then finite.
const max_magnitude: F32 = 1e36

const max_pass_duration = 1_000_000_000_000
const max_passes = 1_000_000
const max_start = 1_000_000_000_000_000_000

// A leg begins where the one before it ended, and ends on `to`. With no duration, it's a jump.
pub data Leg { duration: Int, curve: Curve, to: F32 }

// How often all the legs are played.
pub type Passes = times(Int) | forever

// A backward pass is the forward one rewound, curves included.
pub type Direction = forward | backward | alternate_from_forward | alternate_from_backward

pub type Animation {
  pub readonly start: Int,
  pub readonly first_value: F32,
  pub readonly legs: List<Leg>,
  pub readonly passes: Passes,
  pub readonly direction: Direction,
  pub readonly pass_duration: Int,

  // How far into a forward pass each leg ends, so that a frame can find its leg by binary search.
  ends: List<Int>,
}

// Why an animation was refused. The first of these that applies is the one given, and a number is
// the index of the first leg that has that fault.
pub type AnimationError =
  | no_legs
  | bad_first_value
  | bad_leg_value(Size)
  | negative_duration(Size)
  | pass_too_long
  | bad_pass_count
  | bad_start
  | forever_without_duration

AnimationError is Shown {
  fn text(self) -> Text {
    match self {
      :no_legs => "the animation has no legs"
      :bad_first_value => "the first value isn't a number from -10^36 to 10^36"
      :bad_leg_value(index) =>
        "the leg at index {index} doesn't end on a number from -10^36 to 10^36"
      :negative_duration(index) => "the leg at index {index} has a negative duration"
      :pass_too_long => "a pass is longer than 10^12 microseconds"
      :bad_pass_count => "the number of passes is outside 1 to a million"
      :bad_start => "the start is outside -10^18 to 10^18"
      :forever_without_duration => "the animation runs forever, but its pass has no duration"
    }
  }
}

// Makes an animation that waits until the clock reads `start`, and then plays its passes. Nothing
// that's accepted here can make a frame fail.
pub fn Animation.new(
  start: Int,
  first_value: F32,
  legs: [Leg],
  passes: Passes = :times(1),
  direction: Direction = :forward,
) -> Animation fails AnimationError {
  if legs.is_empty() { fail :no_legs }
  if not is_allowed(first_value) { fail :bad_first_value }
  if legs.find_where(leg => not is_allowed(leg.to)) is some(index) { fail :bad_leg_value(index) }
  if legs.find_where(leg => leg.duration < 0) is some(index) { fail :negative_duration(index) }

  var ends = List<Int>(), pass_duration = 0
  for leg in legs {
    if leg.duration > max_pass_duration - pass_duration { fail :pass_too_long }
    pass_duration += leg.duration
    ends.push(pass_duration)
  }

  if passes is :times(count) and not (1 <= count <= max_passes) { fail :bad_pass_count }
  if not (-max_start <= start <= max_start) { fail :bad_start }
  if passes is :forever and pass_duration == 0 { fail :forever_without_duration }
  Animation { start, first_value, legs: copy legs, passes, direction, pass_duration, ends }
}

// A NaN fails both comparisons.
fn is_allowed(value: F32) -> Bool { -max_magnitude <= value <= max_magnitude }
