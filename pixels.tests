// Rounding to the nearest pixel. test/snapping.tests has what a snapped animation shows.

import random
import ./test/keyframe_samples
import ./test/slow_model { expected_pixel }

test "exactly halfway goes to the higher pixel, for negative values too" {
  // A curve's progress is only ever within rounding of 1/16 or 3/16, so these give it exactly.
  expect nearest_pixel(4_194_304.0, 4_194_312.0, 0.0625, 1.0) == 4_194_305.0
  expect nearest_pixel(4_194_304.0, 4_194_312.0, 0.1875, 1.0) == 4_194_306.0
  expect nearest_pixel(-4_194_312.0, -4_194_304.0, 0.0625, 1.0) == -4_194_311.0
  expect nearest_pixel(-4_194_312.0, -4_194_304.0, 0.1875, 1.0) == -4_194_310.0
}

test "the nearest pixel is right just beside a tie, at any scale" (seed: u32) {
  var rng = random.new(seed)
  for _ in 0..200 {
    scale = keyframe_samples.pixel_scale(edit rng)
    reach = 1 << rng.below(40)
    tie = F32((F64(rng.between(-reach, reach)) + 0.5) / F64(scale))
    for value in [tie.nextafter(F32.min_value()), tie, tie.nextafter(F32.max_value())] {
      expect nearest_pixel(value, value, 0.0, scale) == expected_pixel(F64(value), scale)
      expect nearest_pixel(0.0, 2.0 * value, 0.5, scale) == expected_pixel(F64(value), scale)
    }
  }
}
