import random
import ./plain
import ./test/samples

fn expect_plain_answers(size: Size, seed: Int) {
  var rng = random.new(seed)
  curves = List.filled_by(size, _ => samples.curve(edit rng))
  elapsed = List.filled_by(size, _ => samples.elapsed(edit rng))
  expect_plain_answers_for(curves, elapsed)
}

fn expect_plain_answers_for(curves: [Curve], elapsed: [F32]) {
  var progress = List.filled(curves.size, F32.nan())
  var in_parallel = copy progress
  evaluate(curves, elapsed, edit progress)
  evaluate_in_parallel(curves, elapsed, edit in_parallel)
  for i, answer in progress {
    expect answer.bits() == plain.progress(curves[i], elapsed[i]).bits()
    expect in_parallel[i].bits() == answer.bits()
  }
}

test "a batch of any size gets the plain version's answers" {
  size = each(0..2 * block_size + 2)
  expect_plain_answers(size, size)
}

test "generated batches get the plain version's answers" (size: u8, seed: u32) {
  expect_plain_answers(4 * Int(size), seed)
}

test "a batch of several parts gets the plain version's answers" {
  size = each(1, 2) * part_size + each(-1, 0, 1)
  expect_plain_answers(size, size)
}

test "the answers are the plain version's, whatever share is moving" {
  sixteenths = each(0..17)
  var rng = random.new(sixteenths)
  curves = List.filled_by(part_size + 700, _ => samples.curve(edit rng))
  elapsed = curves.map(_ => samples.elapsed_with_chance(edit rng, F64(sixteenths) / 16.0))
  expect_plain_answers_for(curves, elapsed)
}

test "busy and quiet stretches may follow each other in any order" (seed: u32) {
  var rng = random.new(seed), elapsed = List<F32>()
  for _ in 0..8 {
    moving_chance = [0.0, 0.05, 0.75, 1.0][rng.below(4)]
    for _ in 0..rng.below(400) {
      elapsed.push(samples.elapsed_with_chance(edit rng, moving_chance))
    }
  }

  expect_plain_answers_for(elapsed.map(_ => samples.curve(edit rng)), elapsed)
}

test "a block may fill up exactly, with only landed animations after it" {
  moving_count = block_size + each(-1, 0, 1)
  var rng = random.new(moving_count)
  elapsed = List.filled_by(600, i => if i < moving_count { F32(0.3) } else { 1.0 })
  expect_plain_answers_for(elapsed.map(_ => samples.curve(edit rng)), elapsed)
}
