test "a row's shuffles bring its moving lanes to the front, and take them back" (mask: u16) {
  var span = Span.new()
  span.measure(List.filled_by(lanes, lane => if (mask >> lane) & 1 == 1 { F32(0.5) } else { 1.0 }))
  span.make_shuffles()

  moving = List.filled_by(lanes, lane => lane).filter(lane => (mask >> lane) & 1 == 1)
  expect span.moving_count == moving.size
  for place, lane in moving {
    expect Int(span.packing[place]) == lane
    expect Int(span.unpacking[lane]) == place
  }
}

fn measured(elapsed: [F32]) -> (Int, Int) {
  var span = Span.new()
  span.measure(elapsed)
  (span.size(), span.moving_count)
}

test "a span ends at a full block, at the last whole row or at its longest" {
  expect measured([0.5; 2000]) == (block_size, block_size)
  expect measured(List.filled_by(2000, i => F32(i % 2) / 2.0)) == (2 * block_size, block_size)
  expect measured([0.5; 47]) == (32, 32)
  expect measured([0.5; 15]) == (0, 0)
  expect measured([1.0; 2000]) == (max_rows * lanes, 0)
}
