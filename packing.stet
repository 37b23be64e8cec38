// Fills a block with only the animations that are moving, and returns their answers to their own
// places. Those that are waiting or have landed need no bisection, as in the plain version.

part proofs/packing

import masks
import ./bisection { Animations, Block, Row, block_size, lanes, with_exact_ends }
import ./easing { Curve }
import ./model

// A span ends here even if its block isn't full, which keeps its scratch space small.
const max_rows = 64

// Some whole rows from the front of a batch, whose moving animations all fit in one block.
pub type Span {
  pub readonly rows: Int where 0 <= it <= max_rows,
  pub readonly moving_count: LaneCount,

  // Each row has a bit for each of its lanes that's moving.
  moving: [u16; max_rows],

  // The lane of the block at which each row's moving animations begin.
  starts: [LaneCount; max_rows],

  // Each row has two shuffles. One brings its moving lanes to the front, and one takes them back.
  packing: [u8; max_rows * lanes],
  unpacking: [u8; max_rows * lanes],
}

type LaneCount = Int where 0 <= it <= block_size

// For each mask of eight lanes, byte k says which lane is the kth of those that are set.
const set_lanes: List<u64> = List.filled_by(256, mask => {
  var word: u64 = 0
  for lane in reverse 0..8 {
    if (mask >> lane) & 1 == 1 { word = (word << 8) | u64(lane) }
  }

  word
})

// For each mask of eight lanes, byte k says how many are set before lane k.
const counts_before: List<u64> = List.filled_by(256, mask => {
  var word: u64 = 0
  for lane in 0..8 {
    word |= u64(u8(mask % (1 << lane)).count_ones()) << (8 * lane)
  }

  word
})

const one_in_each_byte: u64 = 0x0101_0101_0101_0101

spec fn is_set(mask: u16, lane: Int) -> Bool {
  require 0 <= lane < lanes

  (mask >> lane) & 1 == 1
}

// Where this lane goes when the set ones are brought to the front.
spec fn rank(mask: u16, lane: Int) -> Int {
  opaque

  require 0 <= lane < lanes

  claim 0 <= result <= lane
  claim if is_set(mask, lane) { result < mask.count_ones() }

  (mask & ((u16(1) << lane) - 1)).count_ones()
}

// Whether this row's two shuffles move each set lane to its rank, and back.
spec fn shuffles_fit(packing: [u8], unpacking: [u8], row: Int, mask: u16) -> Bool {
  require 0 <= row, (row + 1) * lanes <= packing.size, (row + 1) * lanes <= unpacking.size

  every lane in 0..lanes {
    if is_set(mask, lane) {
      packing[row * lanes + rank(mask, lane)] == lane
        and unpacking[row * lanes + lane] == rank(mask, lane)
    }
  }
}

pub inline fn Span.new() -> Span {
  Span {
    rows: 0,
    moving_count: 0,
    moving: [0; max_rows],
    starts: [0; max_rows],
    packing: [0; max_rows * lanes],
    unpacking: [0; max_rows * lanes],
  }
}

pub inline fn Span.size(self) -> Size { @rows * lanes }

// Whether the masks are those of these fractions, and the rows' places in the block follow each
// other.
pub spec fn Span.describes(self, elapsed: [F32]) -> Bool {
  @size() <= elapsed.size and every row in 0..@rows {
    end = @starts[row] + @moving[row].count_ones()
    end <= @moving_count
      and (every later in row + 1..@rows { end <= @starts[later] })
      and every lane in 0..lanes {
        is_set(@moving[row], lane) == (0.0 < elapsed[row * lanes + lane] < 1.0)
      }
  }
}

// Whether each moving animation of the first rows is in the lane that `unpack` will read for it.
spec fn Span.has_packed(self, curves: [Curve], elapsed: [F32], block: Block, rows: Int) -> Bool {
  require rows <= max_rows, rows * lanes <= curves.size, rows * lanes <= elapsed.size

  every row in 0..rows {
    every lane in 0..lanes {
      at = row * lanes + lane
      if is_set(@moving[row], lane) {
        identical(
          block.due(@starts[row] + rank(@moving[row], lane)),
          model.height_of(curves[at], elapsed[at]),
        )
      }
    }
  }
}

pub spec fn Span.is_packed(self, curves: [Curve], elapsed: [F32], block: Block) -> Bool {
  @size() <= curves.size
    and @describes(elapsed)
    and (every row in 0..@rows { shuffles_fit(@packing, @unpacking, row, @moving[row]) })
    and @has_packed(curves, elapsed, block, @rows)
}

// Makes this the longest span that these fractions begin with.
pub inline fn Span.measure(edit self, elapsed: [F32]) {
  claim @size() <= elapsed.size and @describes(elapsed[..@size()])

  limit = min(max_rows, elapsed.size / lanes)
  var rows = 0, count = 0
  while rows < limit {
    at = rows * lanes
    mask = masks.bitmask_x16(lane => (elapsed[at + lane] > 0.0) & (elapsed[at + lane] < 1.0))
    if count + mask.count_ones() > block_size { break }
    @moving[rows] = mask
    @starts[rows] = count
    count += mask.count_ones()
    rows += 1
  }

  (@rows, @moving_count) = (rows, count)
}

// Puts the span's moving animations in the block's first lanes, in order.
pub inline fn Span.pack(edit self, curves: [Curve], elapsed: [F32], edit block: Block) {
  require @size() <= curves.size, @size() <= elapsed.size

  // As a `proved require`, this condition would be proved again by every importer.
  claim if (old self).describes(elapsed) { @is_packed(curves, elapsed, block) }

  @make_shuffles()

  // A whole row is put each time, and the next one overwrites the lanes that weren't wanted.
  for row in 0..@rows {
    invariant if @describes(elapsed) { @has_packed(curves, elapsed, block, row) }

    all = Animations.at(curves, elapsed, row * lanes)
    order = @packing.chunk(row, lanes)
    moving = Animations {
      x1: shuffled(all.x1, order),
      y1: shuffled(all.y1, order),
      x2: shuffled(all.x2, order),
      y2: shuffled(all.y2, order),
      elapsed: shuffled(all.elapsed, order),
    }

    prove every lane in 0..lanes {
      if is_set(@moving[row], lane) {
        identical(moving.due(rank(@moving[row], lane)), all.due(lane))
      }
    }

    block.put(@starts[row], moving)
  }
}

// Whether each lane of this row has the height that its shuffle picks.
spec fn Span.has_unpacked(self, block: Block, elapsed: [F32], progress: [F32], row: Int) -> Bool {
  require 0 <= row < @rows, @size() <= elapsed.size, @size() <= progress.size

  every at in row * lanes..(row + 1) * lanes {
    height = block.heights[@starts[row] + @unpacking[at] % lanes]
    identical(progress[at], with_exact_ends(elapsed[at], height))
  }
}

// Writes the answers of the whole span, once its block has been solved.
pub inline fn Span.unpack(self, block: Block, elapsed: [F32], edit progress: [F32]) {
  require @size() <= elapsed.size, @size() <= progress.size

  claim every row in 0..@rows { @has_unpacked(block, elapsed, progress, row) }

  for row in 0..@rows {
    start = @starts[row]
    var packed = [F32(0); lanes]
    for lane in 0..lanes { packed[lane] = block.heights[start + lane] }
    heights = shuffled(packed, @unpacking.chunk(row, lanes))
    for lane in 0..lanes {
      at = row * lanes + lane
      progress[at] = with_exact_ends(elapsed[at], heights[lane])
    }
  }
}

// Each shuffle is joined from two halves, since tables for whole rows would take 2 MB. This has a
// loop of its own because a vector is slow to read just after its halves were written.
inline fn Span.make_shuffles(edit self) {
  claim every row in 0..@rows { shuffles_fit(@packing, @unpacking, row, @moving[row]) }

  for row in 0..@rows {
    // Each store stays inside its own row.
    invariant every r in 0..row { shuffles_fit(@packing, @unpacking, r, @moving[r]) }

    at = row * lanes
    low = u8(@moving[row] & 0xff)
    high = u8(@moving[row] >> 8)
    low_count = low.count_ones()
    @packing.store_le64(at, set_lanes[low])
    @packing.store_le64(at + low_count, set_lanes[high] | (8 * one_in_each_byte))
    @unpacking.store_le64(at, counts_before[low])
    @unpacking.store_le64(at + 8, counts_before[high] + u64(low_count) * one_in_each_byte)

    // The high half is stored over the bytes of the low half that name no set lane.
    prove every k in 0..low_count { @packing[at + k] == byte_of(set_lanes[low], k) }
    prove every k in 0..8 {
      @packing[at + low_count + k] == byte_of(set_lanes[high] | (8 * one_in_each_byte), k)
    }

    prove every k in 0..8 { @unpacking[at + k] == byte_of(counts_before[low], k) }
    prove every k in 0..8 {
      @unpacking[at + 8 + k] == byte_of(u64(counts_before[high] + low_count * one_in_each_byte), k)
    }

    spec mask = @moving[row]
    prove every lane in 0..8 {
      if is_set(mask, lane) {
        @packing[at + rank(mask, lane)] == lane and @unpacking[at + lane] == rank(mask, lane)
      }
    } by {
      halves_join(mask, lane)
      tables_are_right(low, lane)
    }

    prove every lane in 8..lanes {
      if is_set(mask, lane) {
        @packing[at + rank(mask, lane)] == lane and @unpacking[at + lane] == rank(mask, lane)
      }
    } by {
      halves_join(mask, lane)
      tables_are_right(high, lane - 8)
      counts_add_up(high, lane - 8, low_count)
    }
  }
}

// Like the processor's own shuffle, this reads only the low four bits of each lane's number.
inline fn shuffled(row: Row, order: [u8]) -> Row {
  require order.size == lanes

  claim every lane in 0..lanes { identical(result[lane], row[order[lane] % 16]) }

  var moved = [F32(0); lanes]
  for lane in 0..lanes { moved[lane] = row[Int(u32(order[lane]) & 15)] }
  moved
}
