import random
import ./test/helpers { bouncy, ease, in_out, leg, ms, pause, wind_up }
import ./test/keyframe_samples
import ./test/samples

fn Pose.is_on(self, state: State, value: F32) -> Bool {
  identical_bits(self, Pose { value, state })
}

fn Pose.is_about(self, value: F32) -> Bool {
  @state == :playing and (@value - value).abs() <= 0.002
}

fn identical_bits(a: Pose, b: Pose) -> Bool {
  a.state == b.state and a.value.bits() == b.value.bits()
}

test "an animation waits for its start, and is finished from the instant that it ends" {
  delayed = Animation.new(1000 * ms, 100.0, [leg(400 * ms, 300.0, ease)])
  expect delayed.at(999_999).is_on(:waiting, 100.0)
  expect delayed.at(1000 * ms).is_on(:playing, 100.0)
  expect delayed.at(1200 * ms).is_about(260.48)
  expect delayed.at(1_399_999).state == :playing
  expect delayed.at(1400 * ms).is_on(:finished, 300.0)
}

const legs_with_a_jump = [leg(100 * ms, 10.0), leg(0, 50.0), leg(300 * ms, 20.0, ease)]

test "a leg of no duration is a jump" {
  jumping = Animation.new(0, 0.0, legs_with_a_jump)
  expect jumping.at(50 * ms).is_about(5.0)
  expect jumping.at(100 * ms).is_on(:playing, 50.0)
  expect jumping.at(250 * ms).is_about(25.928)
  expect jumping.at(400 * ms).is_on(:finished, 20.0)
}

test "a backward pass is the forward one rewound" {
  rewound = Animation.new(0, 0.0, legs_with_a_jump, direction: :backward)
  expect rewound.at(-1).is_on(:waiting, 20.0)
  expect rewound.at(0).is_on(:playing, 20.0)
  expect rewound.at(150 * ms).is_about(25.928)
  expect rewound.at(300 * ms).is_on(:playing, 50.0)
  expect rewound.at(300_001).is_about(10.0)
  expect rewound.at(400 * ms).is_on(:finished, 0.0)
}

test "a pass may begin and end with a jump" {
  legs = [leg(0, 2.0), leg(100, 3.0), leg(0, 4.0)]
  forward = Animation.new(0, 1.0, legs)
  expect forward.at(-1).is_on(:waiting, 1.0)
  expect forward.at(0).is_on(:playing, 2.0)
  expect forward.at(99).is_about(2.99)
  expect forward.at(100).is_on(:finished, 4.0)

  backward = Animation.new(0, 1.0, legs, direction: :backward)
  expect backward.at(0).is_on(:playing, 4.0)
  expect backward.at(1).is_about(2.99)
  expect backward.at(99).is_about(2.01)
  expect backward.at(100).is_on(:finished, 1.0)
}

fn three_passes(direction: Direction) -> Animation {
  Animation.new(0, 0.0, [leg(400 * ms, 100.0, ease)], :times(3), direction)
}

test "passes may alternate, and the instant between two belongs to the later" {
  swinging = three_passes(:alternate_from_forward)
  expect swinging.at(100 * ms).is_about(40.851)
  expect identical_bits(swinging.at(700 * ms), swinging.at(100 * ms))
  expect identical_bits(swinging.at(900 * ms), swinging.at(100 * ms))
  expect swinging.at(400 * ms).is_on(:playing, 100.0)
  expect swinging.at(500 * ms).is_about(96.046)
  expect swinging.at(800 * ms).is_on(:playing, 0.0)
  expect swinging.at(1200 * ms).is_on(:finished, 100.0)
  expect three_passes(:forward).at(400 * ms).is_on(:playing, 0.0)
  expect three_passes(:alternate_from_backward).at(-1).is_on(:waiting, 100.0)
  expect three_passes(:alternate_from_backward).at(1200 * ms).is_on(:finished, 0.0)
}

test "a spinner that has run for ages hasn't drifted" {
  ancient = Animation.new(-1_000_000_000_000_000_000, 0.0, [leg(1000 * ms, 360.0)], :forever)
  fresh = Animation.new(0, 0.0, [leg(1000 * ms, 360.0)], :forever)
  expect ancient.at(Int.max_value()).is_about(279.291)
  expect identical_bits(ancient.at(Int.max_value()), fresh.at(775_807))
  expect ancient.at(Int.min_value()).is_on(:waiting, 0.0)
}

test "passes still alternate when more have gone by than an Int can count" {
  start = -1_000_000_000_000_000_000
  blinking = Animation.new(start, 0.0, [leg(1, 1.0)], :forever, :alternate_from_forward)
  expect blinking.at(Int.max_value() - 1).is_on(:playing, 0.0)
  expect blinking.at(Int.max_value()).is_on(:playing, 1.0)
}

test "an animation of no duration goes straight from waiting to finished" {
  instant = Animation.new(70 * ms, 5.0, [leg(0, 9.0)], :times(3))
  expect instant.at(69_999).is_on(:waiting, 5.0)
  expect instant.at(70 * ms).is_on(:finished, 9.0)

  there_and_back = Animation.new(70 * ms, 5.0, [leg(0, 9.0)], :times(2), :alternate_from_forward)
  expect there_and_back.at(70 * ms).is_on(:finished, 5.0)
}

test "an overshoot stops at the largest finite number" {
  expect Animation.new(0, 0.0, [leg(100 * ms, 100.0, bouncy)]).at(50 * ms).is_about(108.74)

  tall = Curve.new(0.3, 1e30, 0.7, 1e30)
  falling = Animation.new(0, 0.0, [leg(100 * ms, -1e20, tall)])
  expect falling.at(50 * ms).is_on(:playing, F32.min_value())
  expect falling.at(100 * ms).is_on(:finished, -1e20)

  rising = Animation.new(0, 0.0, [leg(100 * ms, 1e20, tall)])
  expect rising.at(50 * ms).is_on(:playing, F32.max_value())
  expect Animation.new(0, 7.0, [leg(100 * ms, 7.0, tall)]).at(50 * ms).is_on(:playing, 7.0)
}

test "the latest and longest animation ends on time" {
  start = 1_000_000_000_000_000_000
  longest = Animation.new(start, 0.0, [leg(1_000_000_000_000, 1.0)], :times(1_000_000))
  expect longest.at(2 * start - 1).state == :playing
  expect longest.at(2 * start).is_on(:finished, 1.0)
}

test "a given value of -0 keeps its sign" {
  zeros = Animation.new(0, -0.0, [leg(10, 1.0), leg(10, -0.0), leg(10, 1.0), leg(10, -0.0)])
  expect zeros.at(each(-1, 0, 20, 40)).value.bits() == F32(-0.0).bits()
}

// A value that's within rounding of halfway between pixels may go either way. So the model is asked
// with that rounding against it and for it, which nearly always gives the same bits.
fn agrees_with_model(pose: Pose, animation: Animation, clock: Int) -> Bool {
  (low, high) = (expected_pose(animation, clock, -1e-15), expected_pose(animation, clock, 1e-15))
  identical_bits(pose, low)
    or identical_bits(pose, high)
    or (pose.state == low.state and low.value < pose.value < high.value)
}

// A slow model, from the rules' words. It steps through every pass and leg that has gone by. Before
// a value is snapped, it's moved by `rounding` times the size of the numbers that it comes from.
fn expected_pose(animation: Animation, clock: Int, rounding: F64) -> Pose {
  scale = animation.pixel_scale
  given: List<F32> = [animation.first_value] + animation.legs.map(item => item.to)
  values = given.map(value => if scale is not none and value == 0.0 { F32(0) } else { value })
  (first, last) = (values[0], values[values.size - 1])
  length = animation.legs.sum(item => item.duration)
  alternates = animation.direction is :alternate_from_forward | :alternate_from_backward
  var is_rewound = animation.direction is :backward | :alternate_from_backward
  if clock < animation.start {
    return Pose { value: if is_rewound { last } else { first }, state: :waiting }
  }

  var time = clock - animation.start, passes_done = 0
  while time >= length {
    time -= length
    passes_done += 1
    if animation.passes == :times(passes_done) {
      return Pose { value: if is_rewound { first } else { last }, state: :finished }
    }

    if alternates { is_rewound = not is_rewound }
  }

  if is_rewound { time = length - time }
  for i, item in animation.legs {
    if time < item.duration {
      return Pose { value: expected_value(values[i], item, time, scale, rounding), state: :playing }
    }

    time -= item.duration
  }

  Pose { value: last, state: :playing }
}

fn expected_value(from: F32, along: Leg, time: Int, pixel_scale: F32?, rounding: F64) -> F32 {
  if time == 0 { return from }
  moved = along.curve.progress(F32(F64(time) / F64(along.duration)))
  unsnapped = if moved == 1.0 { along.to } else { from + moved * (along.to - from) }
  if not unsnapped.is_finite() { return expected_stop(unsnapped) }
  scale = pixel_scale else return unsnapped

  gone = F64(moved * (along.to - from))
  position = F64(from) + gone + rounding * (F64(from).abs() + gone.abs())
  pixel = expected_stop(expected_pixel(position, scale))
  if min(from, along.to) <= pixel <= max(from, along.to) { return pixel }
  if from == along.to { return from }
  is_past_end = (pixel > from) == (along.to > from)
  if is_past_end and moved <= 1.0 {
    return if along.to == 0.0 { 0.0 } else { along.to }
  }

  if not is_past_end and moved >= 0.0 { return from }
  pixel
}

// This finds the nearest pixel, and then the nearest F32, by comparing distances. Each product of
// two F32s is exact.
fn expected_pixel(value: F64, scale: F32) -> F32 {
  exact = value * F64(scale)
  (below, above) = (exact.floor(), exact.ceil())
  pixels = if exact - below < above - exact { below } else { above }
  if pixels == 0.0 { return 0.0 }

  guess = F32(pixels / F64(scale))
  candidates = [guess, guess.nextafter(F32.min_value()), guess.nextafter(F32.max_value())]
  candidates.min_by(near => (F64(near) * F64(scale) - pixels).abs()) else panic("there are three")
}

fn expected_stop(value: F32) -> F32 {
  if value.is_finite() { value } else if value > 0.0 { F32.max_value() } else { F32.min_value() }
}

test "a short animation agrees with the model at every microsecond" (seed: u32) {
  var rng = random.new(seed)
  for _ in 0..10 {
    animation = keyframe_samples.animation(edit rng, rng.between(-20, 20), 5)
    snapped = keyframe_samples.snapped(edit rng, animation)
    for clock in animation.start - 2..animation.start + 5 * animation.pass_duration + 2 {
      expect agrees_with_model(animation.at(clock), animation, clock)
      expect agrees_with_model(snapped.at(clock), snapped, clock)
    }
  }
}

test "a long animation agrees with the model, wherever the clock is scrubbed to" (seed: u32) {
  var rng = random.new(seed)
  for _ in 0..200 {
    animation =
      keyframe_samples.animation(edit rng, rng.between(-max_start, max_start), 1 << rng.below(37))
    clock = animation.start + rng.between(-2, 5 * animation.pass_duration)
    expect agrees_with_model(animation.at(clock), animation, clock)

    snapped = keyframe_samples.snapped(edit rng, animation)
    expect agrees_with_model(snapped.at(clock), snapped, clock)
  }
}

test "shifting an animation's start and the clock equally changes nothing" (seed: u32) {
  var rng = random.new(seed)
  for _ in 0..200 {
    early = keyframe_samples.animation(edit rng, 0, 1 << rng.below(37))
    shift = rng.between(-max_start, max_start)
    late = Animation.new(shift, early.first_value, early.legs, early.passes, early.direction)
    clock = rng.between(-2, 5 * early.pass_duration)
    expect identical_bits(late.at(clock + shift), early.at(clock))
  }
}

test "a value stays between its leg's two values unless a handle overshoots" (seed: u32) {
  var rng = random.new(seed)
  for _ in 0..200 {
    (from, to) = (keyframe_samples.value(edit rng), keyframe_samples.value(edit rng))
    duration = 1 << rng.below(40)
    gentle = Animation.new(0, from, [leg(duration, to, samples.gentle_curve(edit rng))])
    time = (F64(samples.fraction(edit rng)) * F64(duration)).to_int_clamped(0, duration)
    expect min(from, to) <= gentle.at(time).value <= max(from, to)
    expect min(from, to)
      <= keyframe_samples.snapped(edit rng, gentle).at(time).value
      <= max(from, to)
  }
}

fn frame_of(animations: [Animation], clock: Int) -> (List<Pose>, NextFrame) {
  var poses = List.filled(animations.size, Pose { value: F32.nan() })
  next = play(animations, clock, edit poses)
  (poses, next)
}

test "a frame says when the next one is needed, and may be asked for again" {
  batch = [0, 500 * ms, 300 * ms].map(start => Animation.new(start, 0.0, [leg(100 * ms, 1.0)]))
  var poses = List.filled(3, Pose {})
  expect play(batch, 50 * ms, edit poses) == :now
  first_time = copy poses
  expect poses.map(pose => pose.state) == [:playing, :waiting, :waiting]
  expect play(batch, 100 * ms, edit poses) == :at(300 * ms)
  expect play(batch, 400 * ms, edit poses) == :at(500 * ms)
  expect play(batch, 600 * ms, edit poses) == :not_needed
  expect play(batch, 50 * ms, edit poses) == :now
  expect poses == first_time
}

expect frame_of([], each(Int.min_value(), 0, Int.max_value())).1 == :not_needed

test "the animation that needs the next frame may be anywhere in a large batch" {
  at = each(0, group_size - 1, group_size, 2 * group_size)
  batch = List.filled_by(2 * group_size + 1, i => {
    Animation.new(if i == at { 100 } else { 200 + i }, 0.0, [leg(10, 1.0)])
  })

  expect frame_of(batch, 0).1 == :at(100)
  expect frame_of(batch, 100).1 == :now
  expect frame_of(batch, 110).1 == :at(if at == 0 { 201 } else { 200 })
}

test "a batch of any size gives what each animation gives alone" {
  size = each(1, 17, group_size - 1, group_size, group_size + 1, 2 * group_size + 100)
  clock = each(Int.min_value(), -900, 0, 1500, Int.max_value())
  var rng = random.new(size)
  batch =
    List.filled_by(size, _ => keyframe_samples.animation(edit rng, rng.between(-1000, 1000), 100))
  (poses, _) = frame_of(batch, clock)
  for i, pose in poses {
    expect identical_bits(pose, batch[i].at(clock)) and pose.value.is_finite()
  }
}

test "a toolkit that sleeps when it's told to misses no change" (seed: u32) {
  var rng = random.new(seed)
  batch = List.filled_by(4, _ => keyframe_samples.animation(edit rng, rng.below(100), 2))
  var shown = List.filled(4, Pose {}), next = NextFrame.now
  for clock in -5..170 {
    if next == :now or next == :at(clock) { next = play(batch, clock, edit shown) }
    for i, pose in shown { expect agrees_with_model(pose, batch[i], clock) }
  }
}

// proved.stet leaves out values that differ by less than 10^-30.
test "a value stays between two that are almost the same" (seed: u32) {
  var rng = random.new(seed)
  for _ in 0..500 {
    exponent = rng.between(-150, -90)
    from = F32(rng.normal().ldexp(exponent))
    to = F32(rng.normal().ldexp(exponent - rng.below(4)))
    for moved in [samples.fraction(edit rng), F32(1).nextafter(0.0)] {
      expect min(from, to) <= place(from, to, moved) <= max(from, to)
    }
  }
}

// An animation of one leg that starts at 0.
fn slide(from: F32, along: Leg, pixel_scale: F32?) -> Animation {
  Animation.new(0, from, [along], pixel_scale: pixel_scale)
}

test "a drawer moves from pixel to pixel, and one batch may mix scales" {
  scales: List<F32?> = [none, 1.0, 2.0, 1.5]
  drawers = scales.map(scale => slide(-320.0, leg(400 * ms, 0.0, ease), scale))
  (poses, _) = frame_of(drawers, 100 * ms)
  expect poses[0].is_about(-189.277)
  expect poses[1].is_on(:playing, -189.0)
  expect poses[2].is_on(:playing, -189.5)
  expect poses[3].is_on(:playing, F32(-284) / 1.5)
  for i, pose in poses { expect identical_bits(pose, drawers[i].at(100 * ms)) }

  expect drawers[0].at(395 * ms).value < 0.0
  expect drawers[1].at(395 * ms).is_on(:playing, 0.0)
}

test "every leg and pass is snapped" {
  swinging = Animation.new(0, 0.0, legs_with_a_jump, :times(2), :alternate_from_forward, 2.0)
  expect swinging.at(33 * ms).is_on(:playing, 3.5)
  expect swinging.at(100 * ms).is_on(:playing, 50.0)
  expect swinging.at(250 * ms).is_on(:playing, 26.0)
  expect swinging.at(550 * ms).is_on(:playing, 26.0)
  expect swinging.at(800 * ms).is_on(:finished, 0.0)
}

test "an overshoot is snapped" {
  bounce = leg(100 * ms, 100.0, bouncy)
  expect slide(0.0, bounce, 1.0).at(50 * ms).is_on(:playing, 109.0)
  expect slide(0.0, bounce, 16.0).at(50 * ms).is_on(:playing, 108.75)
  expect slide(0.0, bounce, 0.25).at(50 * ms).is_on(:playing, 108.0)

  batch = [F32(1), 16.0, 0.25].map(scale => slide(0.0, bounce, scale))
  expect values_at(batch, 50 * ms) == [109.0, 108.75, 108.0]
}

test "a snapped overshoot still stops at the largest finite number" {
  scale: F32 = each(0.25, 1.1, 1.5, 16.0)
  sign: F32 = each(-1.0, 1.0)
  soaring = slide(0.0, leg(100 * ms, sign * 1e20, Curve.new(0.3, 1e30, 0.7, 1e30)), scale)
  expect soaring.at(50 * ms).is_on(:playing, sign * F32.max_value())
}

test "an overshoot whose distance overflows stops in the same place with a scale as without" {
  // With the handles at thirds, the progress is 340.625 at half time, which is just too far.
  soaring = leg(100, 0.0, Curve.new(1.0 / 3.0, 454.0, 2.0 / 3.0, 454.0))
  expect slide(-1e36, soaring, none).at(50).is_on(:playing, F32.max_value())
  expect slide(-1e36, soaring, 1.0).at(50).is_on(:playing, F32.max_value())
}

test "exactly halfway goes to the higher pixel, for negative values too" {
  down = leg(160 * ms, 4_194_312.0)
  expect slide(4_194_304.0, down, none).at(10 * ms).is_on(:playing, 4_194_304.5)
  expect slide(4_194_304.0, down, none).at(30 * ms).is_on(:playing, 4_194_305.5)

  // The curve's progress is only within rounding of 1/16 and 3/16 then, so these give it exactly.
  expect nearest_pixel(4_194_304.0, 4_194_312.0, 0.0625, 1.0) == 4_194_305.0
  expect nearest_pixel(4_194_304.0, 4_194_312.0, 0.1875, 1.0) == 4_194_306.0
  expect nearest_pixel(-4_194_312.0, -4_194_304.0, 0.0625, 1.0) == -4_194_311.0
  expect nearest_pixel(-4_194_312.0, -4_194_304.0, 0.1875, 1.0) == -4_194_310.0
}

test "a slow creep needs frames even while it stays on one pixel" {
  creep = Animation.new(1000 * ms, 3.0, [leg(1000 * ms, 4.0)], pixel_scale: 1.0)
  expect frame_of([creep], 0) == ([Pose { value: 3.0, state: :waiting }], :at(1000 * ms))
  expect frame_of([creep], 1400 * ms) == ([Pose { value: 3.0, state: :playing }], :now)
  expect frame_of([creep], 1600 * ms) == ([Pose { value: 4.0, state: :playing }], :now)
  expect frame_of([creep], 2000 * ms) == ([Pose { value: 4.0, state: :finished }], :not_needed)
}

test "given values that are between pixels are still exact, and aren't passed" {
  off_pixel = Animation.new(0, 0.3, [leg(1000, 10.7), leg(1000, 5.4)], pixel_scale: 1.0)
  expect off_pixel.at(-1).is_on(:waiting, 0.3)
  expect off_pixel.at(0).is_on(:playing, 0.3)
  expect off_pixel.at(1).is_on(:playing, 0.3)
  expect off_pixel.at(30).is_on(:playing, 1.0)
  expect off_pixel.at(970).is_on(:playing, 10.0)
  expect off_pixel.at(990).is_on(:playing, 10.7)
  expect off_pixel.at(1000).is_on(:playing, 10.7)
  expect off_pixel.at(1500).is_on(:playing, 8.0)
  expect off_pixel.at(1999).is_on(:playing, 5.4)
  expect off_pixel.at(2000).is_on(:finished, 5.4)
}

test "a leg is snapped past only the value that its handle overshoots, and is exact at its ends" {
  curve = each(bouncy, wind_up)
  off_pixel = slide(0.3, leg(1000, 10.7, curve), 1.0)
  expect off_pixel.at(0).is_on(:playing, 0.3)
  expect off_pixel.at(1).is_on(:playing, if curve == wind_up { 0.0 } else { 0.3 })
  expect off_pixel.at(999).is_on(:playing, if curve == bouncy { 11.0 } else { 10.7 })
  expect off_pixel.at(1000).is_on(:finished, 10.7)
}

test "with a pixel scale, a given value of -0 gives 0" {
  zeros = Animation.new(0, -0.0, [leg(100, -1.0), leg(100, -0.0), leg(100, -0.0)], pixel_scale: 1.0)
  expect zeros.at(each(-1, 0, 1, 199, 200, 250, 300)).value.bits() == 0
}

test "the nearest pixel is right just beside a tie, at any scale" (seed: u32) {
  var rng = random.new(seed)
  for _ in 0..200 {
    scale = keyframe_samples.pixel_scale(edit rng)
    reach = 1 << rng.below(40)
    tie = F32((F64(rng.between(-reach, reach)) + 0.5) / F64(scale))
    for value in [tie.nextafter(F32.min_value()), tie, tie.nextafter(F32.max_value())] {
      expect nearest_pixel(value, value, 0.0, scale) == expected_pixel(F64(value), scale)
      expect nearest_pixel(0.0, 2.0 * value, 0.5, scale) == expected_pixel(F64(value), scale)
    }
  }
}

// The value that the leg which is playing began on. With no such leg, it's the value that's shown.
fn Animation.leg_beginning_at(self, clock: Int) -> F32 {
  var held = List<Leg>(), from = @first_value
  for item in @legs {
    held.extend([leg(item.duration, from), leg(0, item.to)])
    from = item.to
  }

  Animation.new(@start, @first_value, held, @passes, @direction).at(clock).value
}

test "in a batch, a scale moves a thing by at most half a pixel, and changes nothing else" (
  seed: u32,
) {
  var rng = random.new(seed)
  unsnapped =
    List.filled_by(20, _ => keyframe_samples.animation(edit rng, rng.between(-100, 100), 20))
  mixed = unsnapped.map(animation => {
    if rng.chance(0.5) { keyframe_samples.snapped(edit rng, animation) } else { animation }
  })

  for clock in -150..800 by 50 {
    (before, next_before) = frame_of(unsnapped, clock)
    (after, next_after) = frame_of(mixed, clock)
    expect next_after == next_before
    for i, pose in after {
      expect identical_bits(pose, mixed[i].at(clock)) and pose.state == before[i].state
      if mixed[i].pixel_scale is some(scale) {
        value = F64(before[i].value)
        gone = value - F64(mixed[i].leg_beginning_at(clock))
        rounding = 1.2e-7 * value.abs() + 6e-8 * gone.abs()
        expect (F64(pose.value) - value).abs() <= 0.5 / F64(scale) + rounding
      } else {
        expect identical_bits(pose, before[i])
      }
    }
  }
}

// What a batch shows, which has to be what each of its animations shows alone.
fn values_at(animations: [Animation], clock: Int) -> List<F32> {
  (poses, _) = frame_of(animations, clock)
  for i, pose in poses { expect identical_bits(pose, animations[i].at(clock)) }
  poses.map(pose => pose.value)
}

fn Animation.value_at(self, clock: Int) -> F32 { values_at([self], clock)[0] }

test "a box and its label stay the same distance apart" {
  direction = each(Direction.forward, Direction.backward)
  things = [F32(0), 200.0, -225.0].map(from => {
    Animation.new(0, from, [leg(400 * ms, from + 25.0, in_out)], :times(1), direction, 1.0)
  })

  for clock in 0..=400 * ms by ms {
    values = values_at(things, clock)
    expect values[1] == values[0] + 200.0 and values[2] == values[0] - 225.0
  }
}

test "a box that's within rounding of halfway goes to either pixel" {
  box = slide(0.0, leg(400 * ms, 25.0, in_out), 1.0)
  expect box.value_at(183_333) == 11.0
  expect [F32(12), 13.0].has(box.value_at(200 * ms))
  expect box.value_at(216_666) == 14.0
}

test "things stay the same distance apart far down a list, and off a pixel" {
  rows = [F32(0), 100_000.0].map(from => slide(from, leg(200 * ms, from + 10.0), 1.0))
  off_pixel = [F32(1), 201.0].map(from => slide(from, leg(200 * ms, from + 10.0), 1.5))
  for clock in 0..=200 * ms by ms {
    values = values_at(rows + off_pixel, clock)
    expect values[1] - values[0] == 100_000.0
    expect (values[3] - values[2] - 200.0).abs() <= 0.0001
  }
}

// Rounding only matters where a thing goes from one pixel to the next, which a drawn clock seldom
// hits. This finds such a moment between two clocks, if they show different values.
fn Animation.step_between(self, first: Int, last: Int) -> Int {
  shown = @at(first).value
  var before = first, after = last
  while after - before > 1 {
    middle = (before + after) / 2
    if @at(middle).value == shown { before = middle } else { after = middle }
  }

  after
}

test "things that are a whole number of pixels apart stay that far apart" (seed: u32) {
  var rng = random.new(seed)
  for _ in 0..50 {
    pair = keyframe_samples.pair(edit rng)
    end = 2 * pair.near.pass_duration
    drawn = rng.between(-1, end)
    step = pair.near.step_between(drawn, rng.between(drawn, end))
    for clock in [drawn, step - 1, step] {
      values = values_at([pair.near, pair.far], clock)
      (near, far) = (F64(values[0]), F64(values[1]))
      expect (far - near - pair.shift).abs() <= 6e-8 * (near.abs() + far.abs())
    }
  }
}

test "a thing that's told to stay stays, though its curve overshoots" {
  still = slide(101.0, leg(400 * ms, 101.0, each(bouncy, wind_up)), 1.5)
  expect still.value_at(each(0, 1, 200 * ms, 399 * ms, 400 * ms)) == 101.0
}

test "a thing that will overshoot its end starts the right way" {
  bouncing = slide(0.3, leg(2000 * ms, 10.7, bouncy), 1.0)
  expect bouncing.value_at(each(0, 8333)) == 0.3
  expect bouncing.value_at(16_666) == 1.0
  expect bouncing.value_at(1000 * ms) == 12.0
  expect bouncing.value_at(2000 * ms) == 10.7 and bouncing.at(2000 * ms).state == :finished
}

test "a thing that winds up doesn't go past its end" {
  winding = slide(0.3, leg(2000 * ms, 10.7, wind_up), 1.0)
  expect winding.value_at(1000 * ms) == -1.0
  expect winding.value_at(1995 * ms) == 10.7
}

test "a thing that overshoots within one pixel doesn't go behind its beginning" {
  nudge = slide(0.3, leg(100 * ms, 0.4, bouncy), 1.0)
  expect nudge.value_at(each(10, 50) * ms) == 0.3
  expect nudge.value_at(100 * ms) == 0.4 and nudge.at(100 * ms).state == :finished
}

test "a thing is on a pixel until it lands between two" {
  landing = slide(0.0, leg(400 * ms, 101.0, ease), 1.5)
  expect landing.value_at(399 * ms) == F32(151) / 1.5
  expect landing.value_at(400 * ms) == 101.0 and landing.at(400 * ms).state == :finished
}

test "snapping takes a thing past one of its leg's values only while its curve does" (seed: u32) {
  var rng = random.new(seed)
  for _ in 0..500 {
    from = keyframe_samples.value(edit rng)
    to = [from, from + F32(rng.normal()), keyframe_samples.value(edit rng)][rng.below(3)]
    curve = samples.curve(edit rng)
    duration = 1 << rng.below(40)
    time = (F64(samples.fraction(edit rng)) * F64(duration)).to_int_clamped(0, duration)
    moved = curve.progress(F32(F64(time) / F64(duration)))
    scale = keyframe_samples.pixel_scale(edit rng)
    value = slide(from, leg(duration, to, curve), scale).at(time).value
    if from == to { expect value == from }
    if from < to < value or value < to < from { expect moved > 1.0 }
    if value < from < to or to < from < value { expect moved < 0.0 }
  }
}

test "a thing that pauses halfway between two pixels goes from one to the other once" {
  pausing = slide(0.0, leg(5000 * ms, 25.0, pause), 1.0)
  expect pausing.value_at(2000 * ms) == 12.0
  expect pausing.value_at(2_483_333) <= pausing.value_at(2_491_666)
  expect pausing.value_at(3000 * ms) == 13.0

  // Each of these is a microsecond ahead of the one before, so a frame covers a millisecond.
  staggered = List.filled_by(ms + 1, i => Animation.new(-i, 0.0, pausing.legs, pixel_scale: 1.0))
  for clock in 2000 * ms..3000 * ms by ms { expect values_at(staggered, clock).is_sorted() }
}

test "a slow thing that pauses doesn't step back between frames" {
  pausing = slide(0.0, leg(60_000 * ms, 10.0, pause), 1.5)
  expect [29_832_140, 29_840_473, 29_848_806].map(clock => pausing.value_at(clock)).is_sorted()
}

test "a snapped thing never steps back unless a handle overshoots" (seed: u32) {
  var rng = random.new(seed)
  for _ in 0..50 {
    // Half of these legs have their middle exactly halfway between two pixels.
    (from, to, scale) = if rng.chance(0.5) {
      (F32(2 * rng.between(-500, 500)), F32(2 * rng.between(-500, 500) + 1), F32(1))
    } else {
      (
        keyframe_samples.value(edit rng),
        keyframe_samples.value(edit rng),
        keyframe_samples.pixel_scale(edit rng),
      )
    }

    curve = [samples.gentle_curve(edit rng), samples.flat_curve(edit rng)][rng.below(2)]
    duration = 1 << rng.below(40)
    direction: Direction = if rng.chance(0.5) { :forward } else { :backward }
    moving = Animation.new(0, from, [leg(duration, to, curve)], :times(1), direction, scale)
    drawn = (F64(samples.fraction(edit rng)) * F64(duration)).to_int_clamped(0, duration)
    step = moving.step_between(drawn, duration)
    stride = 1 + (duration >> rng.between(10, 26))
    path = List.filled_by(20, i => moving.at(step + (i - 10) * stride).value)
    rises = (from < to) == (direction == :forward)
    expect if rises { path.is_sorted() } else { path.reversed().is_sorted() }
  }
}
