test "handles may sit on the edges of the time span, and at any height" {
  x1: F32 = each(-0.0, 0.0, 0.5, 1.0)
  x2: F32 = each(0.0, 1.0)
  y = each(F32.min_value(), -2.0, 0.0, 1.5, F32.max_value())
  curve = Curve.new(x1, y, x2, -y)
  expect (curve.x1, curve.y1, curve.x2, curve.y2) == (x1, y, x2, -y)
}

test "a handle outside the time span is refused, however slightly" {
  x = each(F32(0).nextafter(-1.0), F32(1).nextafter(2.0), -3.0, F32.max_value())
  expect Curve.new(x, 0.0, 0.5, 1.0) fails :outside_time_span(:first)
  expect Curve.new(0.5, 0.0, x, 1.0) fails :outside_time_span(:second)
}

test "a handle that isn't finite is refused" {
  bad = each(F32.nan(), F32.infinity(), -F32.infinity())
  expect Curve.new(bad, 0.0, 0.5, 1.0) fails :not_finite(:first)
  expect Curve.new(0.5, bad, 0.5, 1.0) fails :not_finite(:first)
  expect Curve.new(0.5, 0.0, bad, 1.0) fails :not_finite(:second)
  expect Curve.new(0.5, 0.0, 0.5, bad) fails :not_finite(:second)
}

test "a refusal says which handle is wrong, and how" {
  expect "{CurveError.not_finite(:first)}" == "the first handle isn't at a finite position"
  expect "{CurveError.outside_time_span(:second)}"
    == "the second handle's x is outside the time span, 0 to 1"
}
