// What a keyframed animation shows with a pixel scale.

import random
import ../easing { Curve }
import ../keyframes { Animation, Direction }
import ./helpers {
  Frame, bouncy, ease, finished, frame_of, in_out, leg, legs_with_a_jump, ms, pause, playing,
  pose_of, slide, waiting, wind_up,
}
import ./keyframe_samples
import ./samples
import ./slow_model

// Rounding only matters where a thing goes from one pixel to the next, which a drawn clock seldom
// hits. This finds such a moment between two clocks, if they show different values.
fn step_between(animation: Animation, first: Int, last: Int) -> Int {
  shown = animation.at(first).value
  var before = first, after = last
  while after - before > 1 {
    middle = (before + after) / 2
    if animation.at(middle).value == shown { before = middle } else { after = middle }
  }

  after
}

// The nearest pixel.

test "a drawer moves from pixel to pixel, and one batch may mix scales" {
  scales: List<F32?> = [none, 1.0, 2.0, 1.5]
  drawers = scales.map(scale => slide(-320.0, leg(400 * ms, 0.0, ease), scale))
  poses = frame_of(drawers, 100 * ms).poses
  expect poses[0].is_playing_near(-189.277)
  expect poses[1] == playing(-189.0)
  expect poses[2] == playing(-189.5)
  expect poses[3] == playing(F32(-284) / 1.5)

  expect pose_of(drawers[0], 395 * ms).value < 0.0
  expect pose_of(drawers[1], 395 * ms) == playing(0.0)
}

test "a phone's scale needn't be a whole number" {
  sheet = slide(0.0, leg(400 * ms, 100.0, ease), 2.625)
  expect pose_of(sheet, 100 * ms) == playing(F32(107) / 2.625)
  expect pose_of(sheet, 200 * ms) == playing(F32(211) / 2.625)
  expect pose_of(sheet, 400 * ms) == finished(100.0)
}

test "every leg and pass is snapped" {
  swinging = Animation.new(0, 0.0, legs_with_a_jump, :times(2), :alternate_from_forward, 2.0)
  expect pose_of(swinging, 33 * ms) == playing(3.5)
  expect pose_of(swinging, 100 * ms) == playing(50.0)
  expect pose_of(swinging, 250 * ms) == playing(26.0)
  expect pose_of(swinging, 550 * ms) == playing(26.0)
  expect pose_of(swinging, 800 * ms) == finished(0.0)
}

test "a box that's within rounding of halfway goes to either pixel" {
  box = slide(0.0, leg(400 * ms, 25.0, in_out), 1.0)
  expect pose_of(box, 183_333) == playing(11.0)
  expect [F32(12), 13.0].has(pose_of(box, 200 * ms).value)
  expect pose_of(box, 216_666) == playing(14.0)
}

test "with a pixel scale, a given value of -0 gives 0" {
  zeros = Animation.new(0, -0.0, [leg(100, -1.0), leg(100, -0.0), leg(100, -0.0)], pixel_scale: 1.0)
  expect pose_of(zeros, each(-1, 0, 1, 199, 200, 250, 300)).bits == 0
}

test "a slow creep needs frames even while it stays on one pixel" {
  creep = Animation.new(1000 * ms, 3.0, [leg(1000 * ms, 4.0)], pixel_scale: 1.0)
  expect frame_of([creep], 0) == Frame { poses: [waiting(3.0)], next: :at(1000 * ms) }
  expect frame_of([creep], 1400 * ms) == Frame { poses: [playing(3.0)], next: :now }
  expect frame_of([creep], 1600 * ms) == Frame { poses: [playing(4.0)], next: :now }
  expect frame_of([creep], 2000 * ms) == Frame { poses: [finished(4.0)], next: :not_needed }
}

test "in a batch, a scale moves a thing by at most half a pixel, and changes nothing else" (
  seed: u32,
) {
  var rng = random.new(seed)
  unsnapped =
    List.filled_by(20, _ => keyframe_samples.animation(edit rng, rng.between(-100, 100), 20))
  mixed = unsnapped.map(animation => {
    if rng.chance(0.5) { keyframe_samples.snapped(edit rng, animation) } else { animation }
  })

  for clock in -150..800 by 50 {
    (before, after) = (frame_of(unsnapped, clock), frame_of(mixed, clock))
    expect after.next == before.next
    for i, pose in after.poses {
      expect pose.state == before.poses[i].state
      if mixed[i].pixel_scale is some(scale) {
        value = F64(before.poses[i].value)
        gone = value - F64(slow_model.position_at(mixed[i], clock).from)
        rounding = 1.2e-7 * value.abs() + 6e-8 * gone.abs()
        expect (F64(pose.value) - value).abs() <= 0.5 / F64(scale) + rounding
      } else {
        expect pose == before.poses[i]
      }
    }
  }
}

// Given values that are between pixels.

test "given values that are between pixels are still exact, and aren't passed" {
  off_pixel = Animation.new(0, 0.3, [leg(1000, 10.7), leg(1000, 5.4)], pixel_scale: 1.0)
  expect pose_of(off_pixel, -1) == waiting(0.3)
  expect pose_of(off_pixel, 0) == playing(0.3)
  expect pose_of(off_pixel, 1) == playing(0.3)
  expect pose_of(off_pixel, 30) == playing(1.0)
  expect pose_of(off_pixel, 970) == playing(10.0)
  expect pose_of(off_pixel, 990) == playing(10.7)
  expect pose_of(off_pixel, 1000) == playing(10.7)
  expect pose_of(off_pixel, 1500) == playing(8.0)
  expect pose_of(off_pixel, 1999) == playing(5.4)
  expect pose_of(off_pixel, 2000) == finished(5.4)
}

test "a thing is on a pixel until it lands between two" {
  landing = slide(0.0, leg(400 * ms, 101.0, ease), 1.5)
  expect pose_of(landing, 399 * ms) == playing(F32(151) / 1.5)
  expect pose_of(landing, 400 * ms) == finished(101.0)
}

test "the last microsecond of a day is still on a pixel" {
  day = 86_400_000_000
  creep = slide(0.0, leg(day, 10.3), 1.0)
  expect pose_of(creep, day - 1) == playing(10.0)
  expect pose_of(creep, day) == finished(10.3)
}

// Overshoots.

test "an overshoot is snapped" {
  bounce = leg(100 * ms, 100.0, bouncy)
  batch = [F32(1), 16.0, 0.25].map(scale => slide(0.0, bounce, scale))
  expect frame_of(batch, 50 * ms).poses == [playing(109.0), playing(108.75), playing(108.0)]
}

test "a snapped overshoot still stops at the largest finite number" {
  scale: F32 = each(0.25, 1.1, 1.5, 16.0)
  sign: F32 = each(-1.0, 1.0)
  soaring = slide(0.0, leg(100 * ms, sign * 1e20, Curve.new(0.3, 1e30, 0.7, 1e30)), scale)
  expect pose_of(soaring, 50 * ms) == playing(sign * F32.max_value())
}

test "an overshoot whose distance overflows stops in the same place with a scale as without" {
  // With the handles at thirds, the progress is 340.625 at half time, which is just too far.
  soaring = leg(100, 0.0, Curve.new(1.0 / 3.0, 454.0, 2.0 / 3.0, 454.0))
  expect pose_of(slide(-1e36, soaring), 50) == playing(F32.max_value())
  expect pose_of(slide(-1e36, soaring, 1.0), 50) == playing(F32.max_value())
}

test "a leg is snapped past only the value that its handle overshoots, and is exact at its ends" {
  curve = each(bouncy, wind_up)
  off_pixel = slide(0.3, leg(1000, 10.7, curve), 1.0)
  expect pose_of(off_pixel, 0) == playing(0.3)
  expect pose_of(off_pixel, 1) == playing(if curve == wind_up { 0.0 } else { 0.3 })
  expect pose_of(off_pixel, 999) == playing(if curve == bouncy { 11.0 } else { 10.7 })
  expect pose_of(off_pixel, 1000) == finished(10.7)
}

test "a thing that's told to stay stays, though its curve overshoots" {
  still = slide(101.0, leg(400 * ms, 101.0, each(bouncy, wind_up)), 1.5)
  expect pose_of(still, each(0, 1, 200 * ms, 399 * ms, 400 * ms)).value == 101.0
}

test "a thing that will overshoot its end starts the right way" {
  bouncing = slide(0.3, leg(2000 * ms, 10.7, bouncy), 1.0)
  expect pose_of(bouncing, each(0, 8333)) == playing(0.3)
  expect pose_of(bouncing, 16_666) == playing(1.0)
  expect pose_of(bouncing, 1000 * ms) == playing(12.0)
  expect pose_of(bouncing, 2000 * ms) == finished(10.7)
}

test "a thing that winds up doesn't go past its end" {
  winding = slide(0.3, leg(2000 * ms, 10.7, wind_up), 1.0)
  expect pose_of(winding, 1000 * ms) == playing(-1.0)
  expect pose_of(winding, 1995 * ms) == playing(10.7)
}

test "on the way down too, a thing passes only the value that its curve does" {
  bouncing = slide(10.7, leg(2000 * ms, 0.3, bouncy), 1.0)
  expect pose_of(bouncing, 8333) == playing(10.7)
  expect pose_of(bouncing, 16_666) == playing(10.0)
  expect pose_of(bouncing, 1000 * ms) == playing(-1.0)
  expect pose_of(bouncing, 1995 * ms) == playing(0.0)
  expect pose_of(bouncing, 2000 * ms) == finished(0.3)

  winding = slide(10.7, leg(2000 * ms, 0.3, wind_up), 1.0)
  expect pose_of(winding, 8333) == playing(11.0)
  expect pose_of(winding, 1000 * ms) == playing(12.0)
  expect pose_of(winding, 1995 * ms) == playing(0.3)
}

test "a thing that overshoots within one pixel doesn't go behind its beginning" {
  nudge = slide(0.3, leg(100 * ms, 0.4, bouncy), 1.0)
  expect pose_of(nudge, each(10, 50) * ms) == playing(0.3)
  expect pose_of(nudge, 100 * ms) == finished(0.4)
}

test "snapping takes a thing past one of its leg's values only while its curve does" (seed: u32) {
  var rng = random.new(seed)
  for _ in 0..500 {
    from = keyframe_samples.value(edit rng)
    to = [from, from + F32(rng.normal()), keyframe_samples.value(edit rng)][rng.below(3)]
    curve = samples.curve(edit rng)
    duration = 1 << rng.below(40)
    time = keyframe_samples.time_within(edit rng, duration)
    moved = curve.progress(F32(F64(time) / F64(duration)))
    scale = keyframe_samples.pixel_scale(edit rng)
    value = slide(from, leg(duration, to, curve), scale).at(time).value
    if from == to { expect value == from }
    if from < to < value or value < to < from { expect moved > 1.0 }
    if value < from < to or to < from < value { expect moved < 0.0 }
  }
}

// Things that move together.

test "a box and its label stay the same distance apart" {
  direction = each(Direction.forward, Direction.backward)
  things = [F32(0), 200.0, -225.0].map(from => {
    Animation.new(0, from, [leg(400 * ms, from + 25.0, in_out)], :times(1), direction, 1.0)
  })

  for clock in 0..=400 * ms by ms {
    values = frame_of(things, clock).values()
    expect values[1] == values[0] + 200.0 and values[2] == values[0] - 225.0
  }
}

test "things stay the same distance apart far down a list, and off a pixel" {
  rows = [F32(0), 100_000.0].map(from => slide(from, leg(200 * ms, from + 10.0), 1.0))
  off_pixel = [F32(1), 201.0].map(from => slide(from, leg(200 * ms, from + 10.0), 1.5))
  for clock in 0..=200 * ms by ms {
    values = frame_of(rows + off_pixel, clock).values()
    expect values[1] - values[0] == 100_000.0
    expect (values[3] - values[2] - 200.0).abs() <= 0.0001
  }
}

test "things that are a whole number of pixels apart stay that far apart" (seed: u32) {
  var rng = random.new(seed)
  for _ in 0..50 {
    pair = keyframe_samples.pair(edit rng)
    end = 2 * pair.near.pass_duration
    drawn = rng.between(-1, end)
    step = step_between(pair.near, drawn, rng.between(drawn, end))
    for clock in [drawn, step - 1, step] {
      values = frame_of([pair.near, pair.far], clock).values()
      (near, far) = (F64(values[0]), F64(values[1]))
      expect (far - near - pair.shift).abs() <= 6e-8 * (near.abs() + far.abs())
    }
  }
}

// Never stepping back.

test "a thing that pauses halfway between two pixels goes from one to the other once" {
  pausing = slide(0.0, leg(5000 * ms, 25.0, pause), 1.0)
  expect pose_of(pausing, 2000 * ms) == playing(12.0)
  expect pose_of(pausing, 2_483_333).value <= pose_of(pausing, 2_491_666).value
  expect pose_of(pausing, 3000 * ms) == playing(13.0)

  // Each of these is a microsecond ahead of the one before, so a frame covers a millisecond.
  staggered = List.filled_by(ms + 1, i => Animation.new(-i, 0.0, pausing.legs, pixel_scale: 1.0))
  for clock in 2000 * ms..3000 * ms by ms { expect frame_of(staggered, clock).values().is_sorted() }
}

test "a thing that pauses on the way down never steps back up" {
  pausing = slide(25.0, leg(5000 * ms, 0.0, pause), 1.0)
  expect pose_of(pausing, 2000 * ms) == playing(13.0)
  expect pose_of(pausing, 3000 * ms) == playing(12.0)
  expect List.filled_by(1001, i => pose_of(pausing, (3000 - i) * ms).value).is_sorted()

  rewound = Animation.new(0, 25.0, pausing.legs, direction: :backward, pixel_scale: 1.0)
  expect pose_of(rewound, 2000 * ms) == playing(12.0)
  expect pose_of(rewound, 3000 * ms) == playing(13.0)
}

test "a slow thing that pauses doesn't step back between frames" {
  pausing = slide(0.0, leg(60_000 * ms, 10.0, pause), 1.5)
  frames = [29_832_140, 29_840_473, 29_848_806]
  expect frames.map(clock => pose_of(pausing, clock).value).is_sorted()
}

test "a snapped thing never steps back unless a handle overshoots" (seed: u32) {
  var rng = random.new(seed)
  for _ in 0..50 {
    // Half of these legs have their middle exactly halfway between two pixels.
    (from, to, scale) = if rng.chance(0.5) {
      (F32(2 * rng.between(-500, 500)), F32(2 * rng.between(-500, 500) + 1), F32(1))
    } else {
      (
        keyframe_samples.value(edit rng),
        keyframe_samples.value(edit rng),
        keyframe_samples.pixel_scale(edit rng),
      )
    }

    curve = [samples.gentle_curve(edit rng), samples.flat_curve(edit rng)][rng.below(2)]
    duration = 1 << rng.below(40)
    direction: Direction = if rng.chance(0.5) { :forward } else { :backward }
    moving = Animation.new(0, from, [leg(duration, to, curve)], :times(1), direction, scale)
    drawn = keyframe_samples.time_within(edit rng, duration)
    step = step_between(moving, drawn, duration)
    stride = 1 + (duration >> rng.between(10, 26))
    path = List.filled_by(20, i => moving.at(step + (i - 10) * stride).value)
    rises = (from < to) == (direction == :forward)
    expect if rises { path.is_sorted() } else { path.reversed().is_sorted() }
  }
}
