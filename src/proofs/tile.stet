// Why counting in 16-bit lanes gives a count of one bit at a time, and never wraps.
part of tile

spec fn lane_bits(a: Block, b: Block, kept: Block, lane: Int) -> Int {
  require 0 <= lane < 32
  claim 0 <= result <= 16

  ((a.load_le16(2 * lane) & kept.load_le16(2 * lane)) & b.load_le16(2 * lane)).count_ones()
}

// What one lane has counted after `size` blocks.
spec fn in_lane(blocks: [Block], a: Int, b: Int, mask: [Block], size: Int, lane: Int) -> Int {
  require 0 <= size <= mask.size, 0 <= a <= blocks.size - size, 0 <= b <= blocks.size - size
  require 0 <= lane < 32
  claim 0 <= result <= 16 * size

  if size == 0 { return 0 }
  at = size - 1
  in_lane(blocks, a, b, mask, at, lane) + lane_bits(blocks[a + at], blocks[b + at], mask[at], lane)
}

// What the first `lanes` of them have.
spec fn in_lanes(blocks: [Block], a: Int, b: Int, mask: [Block], size: Int, lanes: Int) -> Int {
  require 0 <= size <= mask.size, 0 <= a <= blocks.size - size, 0 <= b <= blocks.size - size
  require 0 <= lanes <= 32, size <= most_blocks
  claim 0 <= result <= 16 * most_blocks * lanes

  if lanes == 0 { return 0 }
  in_lanes(blocks, a, b, mask, size, lanes - 1) + in_lane(blocks, a, b, mask, size, lanes - 1)
}

spec fn bits_below(a: Block, b: Block, kept: Block, end: Int) -> Int {
  range_list(0, end).count(bit => is_set(a, bit) and is_set(b, bit) and is_set(kept, bit))
}

spec fn ones_below(word: u16, end: Int) -> Int {
  require 0 <= end <= 16

  if end == 0 { 0 } else { ones_below(word, end - 1) + Int((word >> (end - 1)) & 1) }
}

proof fn ones_of_word(word: u16) { claim word.count_ones() == ones_below(word, 16) }

proof fn bit_of_lane(block: Block, lane: Int, k: Int) {
  require 0 <= lane < 32, 0 <= k < 16
  claim is_set(block, 16 * lane + k) == ((block.load_le16(2 * lane) >> k) & 1 == 1)
}

proof fn lane_is_sixteen_bits(a: Block, b: Block, kept: Block, lane: Int, end: Int) {
  require 0 <= lane < 32, 0 <= end <= 16

  spec word = (a.load_le16(2 * lane) & kept.load_le16(2 * lane)) & b.load_le16(2 * lane)
  claim bits_below(a, b, kept, 16 * lane + end)
    == bits_below(a, b, kept, 16 * lane) + ones_below(word, end)

  if end > 0 {
    lane_is_sixteen_bits(a, b, kept, lane, end - 1)
    bit_of_lane(a, lane, end - 1)
    bit_of_lane(b, lane, end - 1)
    bit_of_lane(kept, lane, end - 1)
  }
}

proof fn one_more_block(blocks: [Block], a: Int, b: Int, mask: [Block], at: Int, lanes: Int) {
  require 0 <= at < mask.size, 0 <= a < blocks.size - at, 0 <= b < blocks.size - at
  require 0 <= lanes <= 32, at < most_blocks
  claim in_lanes(blocks, a, b, mask, at + 1, lanes)
    == in_lanes(blocks, a, b, mask, at, lanes)
      + bits_below(blocks[a + at], blocks[b + at], mask[at], 16 * lanes)

  if lanes > 0 {
    lane = lanes - 1
    (x, y, kept) = (blocks[a + at], blocks[b + at], mask[at])
    one_more_block(blocks, a, b, mask, at, lane)
    lane_is_sixteen_bits(x, y, kept, lane, 16)
    ones_of_word((x.load_le16(2 * lane) & kept.load_le16(2 * lane)) & y.load_le16(2 * lane))
  }
}

proof fn lanes_add_up(blocks: [Block], a: Int, b: Int, mask: [Block], size: Int) {
  require 0 <= size <= mask.size, 0 <= a <= blocks.size - size, 0 <= b <= blocks.size - size
  require size <= most_blocks
  claim in_lanes(blocks, a, b, mask, size, 32) == shared(blocks, a, b, mask, size)

  if size > 0 {
    lanes_add_up(blocks, a, b, mask, size - 1)
    one_more_block(blocks, a, b, mask, size - 1, 32)
  }
}

// The first `pairs` sums have grown by their blocks' bits, and so have some lanes of the next.
spec fn has_added(
  lefts: [Lanes; side],
  rights: [Lanes; side],
  before: [Lanes; side * side],
  sums: [Lanes; side * side],
  pairs: Int,
  lanes: Int,
) -> Bool {
  every k in 0..side * side {
    every lane in 0..32 {
      sums[k][lane]
        == if k < pairs or (k == pairs and lane < lanes) {
          before[k][lane] +% u16((lefts[k / side][lane] & rights[k % side][lane]).count_ones())
        } else {
          before[k][lane]
        }
    }
  }
}
