// The vector code. It intersects four bit rows with four others, and counts the bits that each of
// the sixteen pairs shares, so that every block that's loaded is used four times.

pub const side = 4
pub const block_bits = 512

pub type Block = [u8; 64]

// The same block of each of four rows.
pub type Slab = [Block; side]

// `counts[i][j]` is the number of bits that row i on the left shares with row j on the right.
pub type Counts = [[u64; side]; side]

// A block adds at most 8 to each byte of a sum, so this many can be added before a byte wraps.
const blocks_per_run = 31

// It counts bytes and not words, since AVX2 can count a byte's bits with shuffles, and has no way
// to count a word's. AVX-512 has an instruction for it, and a register for each of the sixteen
// sums.
pub simd fn count(left: [Slab], right: [Slab]) -> Counts {
  require left.size == right.size
  tested claim same as count_bit_by_bit

  var counts = [[u64(0); side]; side]
  for start in 0..left.size by blocks_per_run {
    var sums = [[u8(0); 64]; side * side]
    for at in start..min(start + blocks_per_run, left.size) {
      // Loading the eight blocks first keeps them in registers.
      var lefts = [[u8(0); 64]; side], rights = [[u8(0); 64]; side]
      for i in 0..side {
        for lane in 0..64 { lefts[i][lane] = left[at][i][lane] }
        for lane in 0..64 { rights[i][lane] = right[at][i][lane] }
      }

      for i in 0..side {
        for j in 0..side {
          for lane in 0..64 {
            sums[i * side + j][lane] +%= u8((lefts[i][lane] & rights[j][lane]).count_ones())
          }
        }
      }
    }

    for i in 0..side {
      for j in 0..side {
        var total = u32(0)
        for lane in 0..64 { total +%= u32(sums[i * side + j][lane]) }
        counts[i][j] += total
      }
    }
  }

  counts
}

fn count_bit_by_bit(left: [Slab], right: [Slab]) -> Counts {
  require left.size == right.size

  var counts = [[u64(0); side]; side]
  for i in 0..side {
    for j in 0..side {
      for at in 0..left.size {
        for bit in 0..block_bits {
          if has_bit(left[at][i], bit) and has_bit(right[at][j], bit) { counts[i][j] += 1 }
        }
      }
    }
  }

  counts
}

fn has_bit(block: Block, bit: Int) -> Bool { (block[bit / 8] >> (bit % 8)) & 1 == 1 }
