// What the tests of keyframed animations share.

import ../easing { Curve }
import ../keyframes { Animation, Leg, NextFrame, Pose, State }

pub const ms = 1000

pub const line = Curve.new(0.0, 0.0, 1.0, 1.0)
pub const ease = Curve.new(0.25, 0.1, 0.25, 1.0)
pub const in_out = Curve.new(0.42, 0.0, 0.58, 1.0)
pub const pause = Curve.new(0.0, 1.0, 1.0, 0.0)
pub const bouncy = Curve.new(0.34, 1.56, 0.64, 1.0)
pub const wind_up = Curve.new(0.36, 0.0, 0.66, -0.56)

pub fn leg(duration: Int, to: F32, curve: Curve = line) -> Leg { Leg { duration, curve, to } }

pub const legs_with_a_jump = [leg(100 * ms, 10.0), leg(0, 50.0), leg(300 * ms, 20.0, ease)]

// An animation of one leg that starts at 0.
pub fn slide(from: F32, along: Leg, pixel_scale: F32? = none) -> Animation {
  Animation.new(0, from, [along], pixel_scale: pixel_scale)
}

// A pose that `==` compares bit for bit. A plain Pose would let -0 pass for 0.
pub data ExactPose { state: State, value: F32, bits: u32 }

pub fn ExactPose.of(pose: Pose) -> ExactPose {
  ExactPose { state: pose.state, value: pose.value, bits: pose.value.bits() }
}

pub fn waiting(value: F32) -> ExactPose { ExactPose.of(Pose { value, state: :waiting }) }
pub fn playing(value: F32) -> ExactPose { ExactPose.of(Pose { value, state: :playing }) }
pub fn finished(value: F32) -> ExactPose { ExactPose.of(Pose { value, state: :finished }) }

pub fn ExactPose.is_playing_near(self, value: F32) -> Bool {
  @state == :playing and (@value - value).abs() <= 0.002
}

pub data Frame { poses: List<ExactPose>, next: NextFrame }

pub fn Frame.values(self) -> List<F32> { @poses.map(pose => pose.value) }

// Plays a batch, and expects each pose to be what its animation gives alone. Every written case
// reads its poses through this, and so holds both ways. A test that draws thousands of animations
// one at a time calls `at` instead, since a slower test is given fewer inputs.
pub fn frame_of(animations: [Animation], clock: Int) -> Frame {
  var written = List.filled(animations.size, Pose { value: F32.nan() })
  next = keyframes.play(animations, clock, edit written)
  poses = written.map(pose => ExactPose.of(pose))
  for i, pose in poses { expect pose == ExactPose.of(animations[i].at(clock)) }
  Frame { poses, next }
}

pub fn pose_of(animation: Animation, clock: Int) -> ExactPose {
  frame_of([animation], clock).poses[0]
}
