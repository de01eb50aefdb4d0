// The vector code. It intersects four bit rows with four others, and counts the bits that each of
// the sixteen pairs shares, so that every block that's loaded is used four times.

pub const side = 4
pub const block_bits = 512

pub type Block = [u8; 64]

// Where each of four rows starts, in a list of blocks.
pub type Starts = [Size; side]

// `counts[i][j]` is the number of bits that row i on the left shares with row j on the right.
pub type Counts = [[u16; side]; side]

// A count of this many blocks still fits in 16 bits.
pub const most_blocks = 127

// The rows are as long as the mask, and only the bits that it has are counted.
//
// It counts 16 bits in a lane and not 64, since AVX2 can do that with shuffles. AVX-512 has an
// instruction for it, and a register for each of the sixteen sums.
pub simd fn count(blocks: [Block], left: Starts, right: Starts, mask: [Block]) -> Counts {
  require mask.size <= most_blocks
  require last_of(left) + mask.size <= blocks.size, last_of(right) + mask.size <= blocks.size
  tested claim same as count_bit_by_bit

  var sums = [[u16(0); 32]; side * side]
  for at in 0..mask.size {
    // Loading the eight blocks first keeps them in registers.
    var lefts = [[u16(0); 32]; side], rights = [[u16(0); 32]; side]
    for i in 0..side {
      for lane in 0..32 {
        lefts[i][lane] = blocks[left[i] + at].load_le16(2 * lane) & mask[at].load_le16(2 * lane)
      }

      for lane in 0..32 { rights[i][lane] = blocks[right[i] + at].load_le16(2 * lane) }
    }

    for i in 0..side {
      for j in 0..side {
        for lane in 0..32 {
          sums[i * side + j][lane] +%= u16((lefts[i][lane] & rights[j][lane]).count_ones())
        }
      }
    }
  }

  var counts = [[u16(0); side]; side]
  for i in 0..side {
    for j in 0..side {
      var total = u16(0)
      for lane in 0..32 { total +%= sums[i * side + j][lane] }
      counts[i][j] = total
    }
  }

  counts
}

inline fn last_of(starts: Starts) -> Size {
  max(max(starts[0], starts[1]), max(starts[2], starts[3]))
}

fn count_bit_by_bit(blocks: [Block], left: Starts, right: Starts, mask: [Block]) -> Counts {
  require mask.size <= most_blocks
  require last_of(left) + mask.size <= blocks.size, last_of(right) + mask.size <= blocks.size

  var counts = [[u16(0); side]; side]
  for i in 0..side {
    for j in 0..side {
      for at, kept in mask {
        (a, b) = (blocks[left[i] + at], blocks[right[j] + at])
        for bit in 0..block_bits {
          if has_bit(kept, bit) and has_bit(a, bit) and has_bit(b, bit) { counts[i][j] += 1 }
        }
      }
    }
  }

  counts
}

fn has_bit(block: Block, bit: Int) -> Bool { (block[bit / 8] >> (bit % 8)) & 1 == 1 }
