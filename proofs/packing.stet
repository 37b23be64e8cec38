// Why packing loses no animation's answer, and why a row's shuffles can be joined from the tables'
// entries for its two halves.

part of packing

// Packing, solving and unpacking together give each animation of the span its own answer.
pub proof fn round_trip(
  span: Span,
  curves: [Curve],
  elapsed: [F32],
  packed: Block,
  solved: Block,
  progress: [F32],
) {
  require span.is_packed(curves, elapsed, packed), span.size() <= progress.size
  require every at in 0..span.moving_count { identical(solved.heights[at], packed.due(at)) }
  require every row in 0..span.rows { span.has_unpacked(solved, elapsed, progress, row) }

  claim model.has_answers(curves, elapsed, progress, span.size())

  prove every i in 0..span.size() {
    elapsed[i].is_nan() or identical(progress[i], model.answer(curves[i], elapsed[i]))
  } by {
    row = i / lanes
    prove shuffles_fit(span.packing, span.unpacking, row, span.moving[row])
  }
}

spec fn half_rank(half: u8, lane: Int) -> Int {
  require 0 <= lane < 8

  (half & ((u8(1) << lane) - 1)).count_ones()
}

proof fn tables_are_right(half: u8, lane: Int) {
  require 0 <= lane < 8

  claim byte_of(counts_before[half], lane) == half_rank(half, lane)
  claim if (half >> lane) & 1 == 1 {
    half_rank(half, lane) < half.count_ones()
      and byte_of(set_lanes[half], half_rank(half, lane)) == lane
      and byte_of(set_lanes[half] | (8 * one_in_each_byte), half_rank(half, lane)) == lane + 8
  }
}

// Adding to every byte at once carries nothing from one to the next.
proof fn counts_add_up(half: u8, lane: Int, more: Int) {
  require 0 <= lane < 8, 0 <= more <= 8

  claim counts_before[half] + more * one_in_each_byte <= u64.max_value()
  claim byte_of(u64(counts_before[half] + more * one_in_each_byte), lane)
    == byte_of(counts_before[half], lane) + more
}

proof fn halves_join(mask: u16, lane: Int) {
  require 0 <= lane < lanes

  spec low = u8(mask & 0xff)
  spec high = u8(mask >> 8)

  claim if lane < 8 {
    is_set(mask, lane) == ((low >> lane) & 1 == 1) and rank(mask, lane) == half_rank(low, lane)
  } else {
    is_set(mask, lane) == ((high >> (lane - 8)) & 1 == 1)
      and rank(mask, lane) == low.count_ones() + half_rank(high, lane - 8)
  }
}
