// Which animations `Animation.new` refuses, and which fault it names.

import ../keyframes { Animation, AnimationError }
import ./helpers { leg, ms }

test "a bad value is named before a negative duration in an earlier leg" {
  earlier = [leg(1, 1.0), leg(-1, 2.0)]
  expect Animation.new(0, 0.0, earlier + [leg(1, F32.nan())]) fails :bad_leg_value(2)
  expect Animation.new(0, 0.0, earlier + [leg(1, 3.0)]) fails :negative_duration(1)
}

test "each fault is named only once those before it are mended" {
  nan = F32.nan()
  long = Int.max_value()
  late = Int.max_value()
  bad_legs = [leg(long, 0.0), leg(-1, 0.0), leg(-1, nan), leg(0, nan)]
  negative_legs = [leg(long, 0.0), leg(-1, 0.0), leg(-1, 0.0)]
  expect Animation.new(late, nan, [], :times(0)) fails :no_legs
  expect Animation.new(late, nan, bad_legs, :times(0)) fails :bad_first_value
  expect Animation.new(late, 0.0, bad_legs, :times(0)) fails :bad_leg_value(2)
  expect Animation.new(late, 0.0, negative_legs, :times(0)) fails :negative_duration(1)
  expect Animation.new(late, 0.0, [leg(long, 0.0)], :times(0)) fails :pass_too_long
  expect Animation.new(late, 0.0, [leg(0, 0.0)], :times(0)) fails :bad_pass_count
  expect Animation.new(late, 0.0, [leg(0, 0.0)], :forever) fails :bad_start
  expect Animation.new(70 * ms, 5.0, [leg(0, 9.0)], :forever) fails :forever_without_duration
}

test "a value may be as large as 10^36, and no larger" {
  sign: F32 = each(-1.0, 1.0)
  largest = F32(1e36)
  too_large = largest.nextafter(F32.infinity())
  expect F64(largest) <= 1e36 < F64(too_large)
  expect Animation.new(0, sign * largest, [leg(1, -sign * largest)]) succeeds

  bad = sign * each(too_large, F32.infinity(), F32.nan())
  expect Animation.new(0, bad, [leg(1, 0.0)]) fails :bad_first_value
  expect Animation.new(0, 0.0, [leg(1, bad)]) fails :bad_leg_value(0)
}

test "a pass may last 10^12 microseconds, and no longer" {
  half = 500_000_000_000
  longest = leg(Int.max_value(), 1.0)
  expect Animation.new(0, 0.0, [leg(half, 1.0), leg(half, 2.0)]).pass_duration == 2 * half
  expect Animation.new(0, 0.0, [leg(half, 1.0), leg(half + 1, 2.0)]) fails :pass_too_long
  expect Animation.new(0, 0.0, [longest, longest]) fails :pass_too_long
  expect Animation.new(0, 0.0, [leg(1, 1.0), longest]) fails :pass_too_long
}

test "there may be 1 to a million passes" {
  expect Animation.new(0, 0.0, [leg(1, 1.0)], :times(each(1, 1_000_000))) succeeds
  expect Animation.new(0, 0.0, [leg(1, 1.0)], :times(each(-1, 0, 1_000_001))) fails :bad_pass_count
}

test "the start may be as far off as 10^18, and no further" {
  furthest = 1_000_000_000_000_000_000
  expect Animation.new(each(-furthest, furthest), 0.0, [leg(1, 1.0)]) succeeds
  bad = each(Int.min_value(), -furthest - 1, furthest + 1, Int.max_value())
  expect Animation.new(bad, 0.0, [leg(1, 1.0)]) fails :bad_start
}

test "a pixel scale may be from 0.25 to 16, and nothing else" {
  good: F32 = each(0.25, 16.0)
  expect Animation.new(0, 0.0, [leg(1, 1.0)], pixel_scale: good).pixel_scale == good

  just_under = F32(0.25).nextafter(0.0)
  just_over = F32(16).nextafter(17.0)
  bad: F32 = each(0.0, -1.0, 0.2, 16.5, F32.infinity(), F32.nan(), just_under, just_over)
  expect Animation.new(0, 0.0, [leg(1, 1.0)], pixel_scale: bad) fails :bad_pixel_scale
}

test "a bad pixel scale is the last fault to be named" {
  jump = [leg(0, 1.0)]
  expect Animation.new(0, 0.0, [], pixel_scale: 0.0) fails :no_legs
  expect Animation.new(0, 0.0, jump, :forever, pixel_scale: 0.0) fails :forever_without_duration
}

fn wording(error: AnimationError) -> Text { "{error}" }

test wording {
  :no_legs                  => "the animation has no legs"
  :bad_first_value          => "the first value isn't a number from -10^36 to 10^36"
  :bad_leg_value(2)         => "the leg at index 2 doesn't end on a number from -10^36 to 10^36"
  :negative_duration(1)     => "the leg at index 1 has a negative duration"
  :pass_too_long            => "a pass is longer than 10^12 microseconds"
  :bad_pass_count           => "the number of passes is outside 1 to a million"
  :bad_start                => "the start is outside -10^18 to 10^18"
  :forever_without_duration => "the animation runs forever, but its pass has no duration"
  :bad_pixel_scale          => "the pixel scale isn't a number from 0.25 to 16"
}
