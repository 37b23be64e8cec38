// What a keyframed animation shows at each reading of the clock.

import random
import ../easing { Curve }
import ../keyframes { Animation, Direction }
import ./helpers {
  ExactPose, bouncy, ease, finished, frame_of, leg, legs_with_a_jump, ms, playing, pose_of, slide,
  waiting,
}
import ./keyframe_samples
import ./samples
import ./slow_model { agrees_with_model }

const furthest_start = 1_000_000_000_000_000_000

fn three_passes(direction: Direction) -> Animation {
  Animation.new(0, 0.0, [leg(400 * ms, 100.0, ease)], :times(3), direction)
}

// Starts, ends and legs.

test "an animation waits for its start, and is finished from the instant that it ends" {
  delayed = Animation.new(1000 * ms, 100.0, [leg(400 * ms, 300.0, ease)])
  expect pose_of(delayed, 999_999) == waiting(100.0)
  expect pose_of(delayed, 1000 * ms) == playing(100.0)
  expect pose_of(delayed, 1200 * ms).is_playing_near(260.48)
  expect pose_of(delayed, 1_399_999).state == :playing
  expect pose_of(delayed, 1400 * ms) == finished(300.0)
}

test "an animation of no duration goes straight from waiting to finished" {
  instant = Animation.new(70 * ms, 5.0, [leg(0, 9.0)], :times(3))
  expect pose_of(instant, 69_999) == waiting(5.0)
  expect pose_of(instant, 70 * ms) == finished(9.0)

  there_and_back = Animation.new(70 * ms, 5.0, [leg(0, 9.0)], :times(2), :alternate_from_forward)
  expect pose_of(there_and_back, 70 * ms) == finished(5.0)
}

test "the latest and longest animation ends on time" {
  start = furthest_start
  longest = Animation.new(start, 0.0, [leg(1_000_000_000_000, 1.0)], :times(1_000_000))
  expect pose_of(longest, 2 * start - 1).state == :playing
  expect pose_of(longest, 2 * start) == finished(1.0)
}

test "the last microsecond of a day is still playing, though it's already on its end" {
  day = 86_400_000_000
  creep = slide(0.0, leg(day, 10.3))
  expect pose_of(creep, day - 1) == playing(10.3)
  expect pose_of(creep, day) == finished(10.3)
}

test "a leg of no duration is a jump" {
  jumping = Animation.new(0, 0.0, legs_with_a_jump)
  expect pose_of(jumping, 50 * ms).is_playing_near(5.0)
  expect pose_of(jumping, 100 * ms) == playing(50.0)
  expect pose_of(jumping, 250 * ms).is_playing_near(25.928)
  expect pose_of(jumping, 400 * ms) == finished(20.0)
}

test "a given value of -0 keeps its sign" {
  zeros = Animation.new(0, -0.0, [leg(10, 1.0), leg(10, -0.0), leg(10, 1.0), leg(10, -0.0)])
  expect pose_of(zeros, each(-1, 0, 20, 40)).bits == F32(-0.0).bits()
}

// Passes and directions.

test "a backward pass is the forward one rewound" {
  rewound = Animation.new(0, 0.0, legs_with_a_jump, direction: :backward)
  expect pose_of(rewound, -1) == waiting(20.0)
  expect pose_of(rewound, 0) == playing(20.0)
  expect pose_of(rewound, 150 * ms).is_playing_near(25.928)
  expect pose_of(rewound, 300 * ms) == playing(50.0)
  expect pose_of(rewound, 300_001).is_playing_near(10.0)
  expect pose_of(rewound, 400 * ms) == finished(0.0)
}

test "a pass may begin and end with a jump" {
  legs = [leg(0, 2.0), leg(100, 3.0), leg(0, 4.0)]
  forward = Animation.new(0, 1.0, legs)
  expect pose_of(forward, -1) == waiting(1.0)
  expect pose_of(forward, 0) == playing(2.0)
  expect pose_of(forward, 99).is_playing_near(2.99)
  expect pose_of(forward, 100) == finished(4.0)

  backward = Animation.new(0, 1.0, legs, direction: :backward)
  expect pose_of(backward, 0) == playing(4.0)
  expect pose_of(backward, 1).is_playing_near(2.99)
  expect pose_of(backward, 99).is_playing_near(2.01)
  expect pose_of(backward, 100) == finished(1.0)
}

test "a sprite's closing jump shows only when it's played backward" {
  pictures = [leg(100 * ms, 0.0), leg(0, 1.0), leg(100 * ms, 1.0), leg(0, 2.0)]
  sprites = [Direction.forward, Direction.backward].map(direction => {
    Animation.new(0, 0.0, pictures, :forever, direction)
  })

  expect frame_of(sprites, 199_999).poses == [playing(1.0), playing(0.0)]
  expect frame_of(sprites, 200_000).poses == [playing(0.0), playing(2.0)]
  expect frame_of(sprites, 200_001).poses == [playing(0.0), playing(1.0)]
}

test "passes may alternate, and the instant between two belongs to the later" {
  swinging = three_passes(:alternate_from_forward)
  expect pose_of(swinging, 100 * ms).is_playing_near(40.851)
  expect pose_of(swinging, 700 * ms) == pose_of(swinging, 100 * ms)
  expect pose_of(swinging, 900 * ms) == pose_of(swinging, 100 * ms)
  expect pose_of(swinging, 400 * ms) == playing(100.0)
  expect pose_of(swinging, 500 * ms).is_playing_near(96.046)
  expect pose_of(swinging, 800 * ms) == playing(0.0)
  expect pose_of(swinging, 1200 * ms) == finished(100.0)
  expect pose_of(three_passes(:forward), 400 * ms) == playing(0.0)
  expect pose_of(three_passes(:alternate_from_backward), -1) == waiting(100.0)
  expect pose_of(three_passes(:alternate_from_backward), 1200 * ms) == finished(0.0)
}

test "passes still alternate when more have gone by than an Int can count" {
  blinking = Animation.new(-furthest_start, 0.0, [leg(1, 1.0)], :forever, :alternate_from_forward)
  expect pose_of(blinking, Int.max_value() - 1) == playing(0.0)
  expect pose_of(blinking, Int.max_value()) == playing(1.0)
}

// Drift.

test "a spinner that has run for ages hasn't drifted" {
  ancient = Animation.new(-furthest_start, 0.0, [leg(1000 * ms, 360.0)], :forever)
  fresh = Animation.new(0, 0.0, [leg(1000 * ms, 360.0)], :forever)
  expect pose_of(ancient, Int.max_value()).is_playing_near(279.291)
  expect pose_of(ancient, Int.max_value()) == pose_of(fresh, 775_807)
  expect pose_of(ancient, Int.min_value()) == waiting(0.0)
}

test "shifting an animation's start and the clock equally changes nothing" (seed: u32) {
  var rng = random.new(seed)
  for _ in 0..200 {
    early = keyframe_samples.animation(edit rng, 0, 1 << rng.below(37))
    shift = rng.between(-furthest_start, furthest_start)
    late = Animation.new(shift, early.first_value, early.legs, early.passes, early.direction)
    clock = rng.between(-2, 5 * early.pass_duration)
    expect ExactPose.of(late.at(clock + shift)) == ExactPose.of(early.at(clock))
  }
}

// Values within a leg.

test "with no pixel scale, a value may be halfway between two whole numbers" {
  unsnapped = slide(4_194_304.0, leg(160 * ms, 4_194_312.0))
  expect pose_of(unsnapped, 10 * ms) == playing(4_194_304.5)
  expect pose_of(unsnapped, 30 * ms) == playing(4_194_305.5)
}

test "an overshoot stops at the largest finite number" {
  expect pose_of(slide(0.0, leg(100 * ms, 100.0, bouncy)), 50 * ms).is_playing_near(108.74)

  tall = Curve.new(0.3, 1e30, 0.7, 1e30)
  falling = Animation.new(0, 0.0, [leg(100 * ms, -1e20, tall)])
  expect pose_of(falling, 50 * ms) == playing(F32.min_value())
  expect pose_of(falling, 100 * ms) == finished(-1e20)

  rising = Animation.new(0, 0.0, [leg(100 * ms, 1e20, tall)])
  expect pose_of(rising, 50 * ms) == playing(F32.max_value())
  expect pose_of(Animation.new(0, 7.0, [leg(100 * ms, 7.0, tall)]), 50 * ms) == playing(7.0)
}

test "a value stays between its leg's two values unless a handle overshoots" (seed: u32) {
  var rng = random.new(seed)
  for _ in 0..200 {
    (from, to) = (keyframe_samples.value(edit rng), keyframe_samples.value(edit rng))
    duration = 1 << rng.below(40)
    gentle = Animation.new(0, from, [leg(duration, to, samples.gentle_curve(edit rng))])
    time = keyframe_samples.time_within(edit rng, duration)
    expect min(from, to) <= gentle.at(time).value <= max(from, to)
    expect min(from, to)
      <= keyframe_samples.snapped(edit rng, gentle).at(time).value
      <= max(from, to)
  }
}

// Every rule at once, with a pixel scale and without.

test "a short animation agrees with the model at every microsecond" (seed: u32) {
  var rng = random.new(seed)
  for _ in 0..10 {
    animation = keyframe_samples.animation(edit rng, rng.between(-20, 20), 5)
    snapped = keyframe_samples.snapped(edit rng, animation)
    for clock in animation.start - 2..animation.start + 5 * animation.pass_duration + 2 {
      expect agrees_with_model(animation.at(clock), animation, clock)
      expect agrees_with_model(snapped.at(clock), snapped, clock)
    }
  }
}

test "a long animation agrees with the model, wherever the clock is scrubbed to" (seed: u32) {
  var rng = random.new(seed)
  for _ in 0..200 {
    animation = keyframe_samples.animation(
      edit rng,
      rng.between(-furthest_start, furthest_start),
      1 << rng.below(37),
    )
    clock = animation.start + rng.between(-2, 5 * animation.pass_duration)
    expect agrees_with_model(animation.at(clock), animation, clock)

    snapped = keyframe_samples.snapped(edit rng, animation)
    expect agrees_with_model(snapped.at(clock), snapped, clock)
  }
}
