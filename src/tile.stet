// The vector code. It intersects four bit rows with four others, and counts the bits that each of
// the sixteen pairs shares, so that every block that's loaded is used four times.
part proofs/tile

pub const side = 4
pub const block_bits = 512

pub type Block = [u8; 64]

// Where each of four rows starts, in a list of blocks.
pub type Starts = [Size; side]

// `counts[i][j]` is the number of bits that row i on the left shares with row j on the right.
pub type Counts = [[u16; side]; side]

// A count of this many blocks still fits in 16 bits.
pub const most_blocks = 127

pub spec fn is_set(block: Block, bit: Int) -> Bool {
  0 <= bit < block_bits and (block[bit / 8] >> (bit % 8)) & 1 == 1
}

// How many bits are set in all three blocks.
pub spec fn shared_bits(a: Block, b: Block, kept: Block) -> Int {
  range_list(0, block_bits).count(bit => is_set(a, bit) and is_set(b, bit) and is_set(kept, bit))
}

// The same, for the first `size` blocks of the mask and of the rows that start at `a` and `b`.
pub spec fn shared(blocks: [Block], a: Int, b: Int, mask: [Block], size: Int) -> Int {
  require 0 <= size <= mask.size, 0 <= a <= blocks.size - size, 0 <= b <= blocks.size - size
  claim 0 <= result <= block_bits * size

  if size == 0 { return 0 }
  at = size - 1
  shared(blocks, a, b, mask, at) + shared_bits(blocks[a + at], blocks[b + at], mask[at])
}

// The rows are as long as the mask, and only the bits that it has are counted.
//
// It counts 16 bits in a lane and not 64, since AVX2 can do that with shuffles. AVX-512 has an
// instruction for it, and a register for each of the sixteen sums.
pub simd fn count(blocks: [Block], left: Starts, right: Starts, mask: [Block]) -> Counts {
  require mask.size <= most_blocks
  require last_of(left) + mask.size <= blocks.size, last_of(right) + mask.size <= blocks.size
  claim never panics

  // The sums are written to wrap, since a guard on each would be slow. But none ever does.
  claim every i in 0..side {
    every j in 0..side {
      result[i][j] == shared(blocks, left[i], right[j], mask, mask.size)
    }
  }

  var sums = [[u16(0); 32]; side * side]
  for at in 0..mask.size {
    invariant every k in 0..side * side {
      every lane in 0..32 {
        sums[k][lane] == in_lane(blocks, left[k / side], right[k % side], mask, at, lane)
      }
    }

    // Loading the eight blocks first keeps them in registers.
    var lefts = [[u16(0); 32]; side], rights = [[u16(0); 32]; side]
    for i in 0..side {
      for lane in 0..32 {
        lefts[i][lane] = blocks[left[i] + at].load_le16(2 * lane) & mask[at].load_le16(2 * lane)
      }

      for lane in 0..32 { rights[i][lane] = blocks[right[i] + at].load_le16(2 * lane) }
    }

    prove every i in 0..side {
      every lane in 0..32 {
        lefts[i][lane] == blocks[left[i] + at].load_le16(2 * lane) & mask[at].load_le16(2 * lane)
      }
    }

    prove every i in 0..side {
      every lane in 0..32 { rights[i][lane] == blocks[right[i] + at].load_le16(2 * lane) }
    }

    add_shared(lefts, rights, edit sums)
  }

  var counts = [[u16(0); side]; side]
  for i in 0..side {
    for j in 0..side {
      proof lanes_add_up(blocks, left[i], right[j], mask, mask.size)
      var total = u16(0)
      for lane in 0..32 {
        invariant total == in_lanes(blocks, left[i], right[j], mask, mask.size, lane)

        total +%= sums[i * side + j][lane]
      }

      counts[i][j] = total
    }
  }

  counts
}

type Lanes = [u16; 32]

inline fn add_shared(lefts: [Lanes; side], rights: [Lanes; side], edit sums: [Lanes; side * side]) {
  claim has_added(lefts, rights, old sums, sums, side * side, 0)

  for i in 0..side {
    for j in 0..side {
      for lane in 0..32 {
        invariant has_added(lefts, rights, old sums, sums, i * side + j, lane)

        sums[i * side + j][lane] +%= u16((lefts[i][lane] & rights[j][lane]).count_ones())
      }
    }
  }
}

inline fn last_of(starts: Starts) -> Size {
  max(max(starts[0], starts[1]), max(starts[2], starts[3]))
}
