import random
import ./plain
import ./test/samples

fn expect_plain_answers(size: Size, seed: Int) {
  var rng = random.new(seed)
  curves = List.filled_by(size, _ => samples.curve(edit rng))
  elapsed = List.filled_by(size, _ => samples.elapsed(edit rng))
  var progress = List.filled(size, F32.nan())
  evaluate(curves, elapsed, edit progress)
  for i, answer in progress {
    expect answer.bits() == plain.progress(curves[i], elapsed[i]).bits()
  }
}

test "a batch of any size gets the plain version's answers" {
  size = each(0..2 * block_size + 2)
  expect_plain_answers(size, size)
}

test "generated batches get the plain version's answers" (size: u8, seed: u32) {
  expect_plain_answers(4 * Int(size), seed)
}

test "a batch of several parts gets the plain version's answers" {
  size = each(1, 2) * part_size + each(-1, 0, 1)
  expect_plain_answers(size, size)
}
