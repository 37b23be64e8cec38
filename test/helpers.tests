// What the tests of keyframed animations share.

import ../easing { Curve }
import ../keyframes { Leg }

pub const ms = 1000

pub const line = Curve.new(0.0, 0.0, 1.0, 1.0)
pub const ease = Curve.new(0.25, 0.1, 0.25, 1.0)
pub const in_out = Curve.new(0.42, 0.0, 0.58, 1.0)
pub const pause = Curve.new(0.0, 1.0, 1.0, 0.0)
pub const bouncy = Curve.new(0.34, 1.56, 0.64, 1.0)
pub const wind_up = Curve.new(0.36, 0.0, 0.66, -0.56)

pub fn leg(duration: Int, to: F32, curve: Curve = line) -> Leg { Leg { duration, curve, to } }
