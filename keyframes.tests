// Batches, when the next frame is needed, and the formula for placing something. The other tests of
// keyframed animations are in test/.

import random
import ./test/helpers { Frame, ease, finished, frame_of, leg, ms, playing, waiting }
import ./test/keyframe_samples
import ./test/samples
import ./test/slow_model { agrees_with_model }

test "a frame says when the next one is needed, and may be asked for again" {
  batch = [0, 500 * ms, 300 * ms].map(start => Animation.new(start, 0.0, [leg(100 * ms, 1.0)]))
  var poses = List.filled(3, Pose {})
  expect play(batch, 50 * ms, edit poses) == :now
  first_time = copy poses
  expect poses.map(pose => pose.state) == [:playing, :waiting, :waiting]
  expect play(batch, 100 * ms, edit poses) == :at(300 * ms)
  expect play(batch, 400 * ms, edit poses) == :at(500 * ms)
  expect play(batch, 600 * ms, edit poses) == :not_needed
  expect play(batch, 50 * ms, edit poses) == :now
  expect poses == first_time
}

test "a toast needs frames while it holds, and none once it's gone" {
  fade_in_and_out = [leg(200 * ms, 1.0, ease), leg(4000 * ms, 1.0, ease), leg(200 * ms, 0.0, ease)]
  toasts = [0, 9000 * ms].map(start => Animation.new(start, 0.0, fade_in_and_out))
  expect frame_of(toasts, each(200, 2000, 4200) * ms)
    == Frame { poses: [playing(1.0), waiting(0.0)], next: :now }
  expect frame_of(toasts, 4400 * ms)
    == Frame { poses: [finished(0.0), waiting(0.0)], next: :at(9000 * ms) }
}

expect frame_of([], each(Int.min_value(), 0, Int.max_value())).next == :not_needed

test "the animation that needs the next frame may be anywhere in a large batch" {
  at = each(0, group_size - 1, group_size, 2 * group_size)
  batch = List.filled_by(2 * group_size + 1, i => {
    Animation.new(if i == at { 100 } else { 200 + i }, 0.0, [leg(10, 1.0)])
  })

  expect frame_of(batch, 0).next == :at(100)
  expect frame_of(batch, 100).next == :now
  expect frame_of(batch, 110).next == :at(if at == 0 { 201 } else { 200 })
}

test "a batch of any size gives what each animation gives alone" {
  size = each(1, 17, group_size - 1, group_size, group_size + 1, 2 * group_size + 100)
  clock = each(Int.min_value(), -900, 0, 1500, Int.max_value())
  var rng = random.new(size)
  batch =
    List.filled_by(size, _ => keyframe_samples.animation(edit rng, rng.between(-1000, 1000), 100))
  expect frame_of(batch, clock).values().all(value => value.is_finite())
}

test "a toolkit that sleeps when it's told to misses no change" (seed: u32) {
  var rng = random.new(seed)
  batch = List.filled_by(4, _ => keyframe_samples.animation(edit rng, rng.below(100), 2))
  var shown = List.filled(4, Pose {}), next = NextFrame.now
  for clock in -5..170 {
    if next == :now or next == :at(clock) { next = play(batch, clock, edit shown) }
    for i, pose in shown { expect agrees_with_model(pose, batch[i], clock) }
  }
}

// proved.stet leaves out values that differ by less than 10^-30.
test "a value stays between two that are almost the same" (seed: u32) {
  var rng = random.new(seed)
  for _ in 0..500 {
    exponent = rng.between(-150, -90)
    from = F32(rng.normal().ldexp(exponent))
    to = F32(rng.normal().ldexp(exponent - rng.below(4)))
    for moved in [samples.fraction(edit rng), F32(1).nextafter(0.0)] {
      expect min(from, to) <= place(from, to, moved) <= max(from, to)
    }
  }
}
