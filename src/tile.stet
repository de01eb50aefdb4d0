// The vector code. It intersects four bit rows with four others, and counts the bits that each of
// the sixteen pairs shares, so that every block that's loaded is used four times.
import chip { VectorWidth }
import cpu/simd512

pub const side = 4
pub const block_bits = 512

pub type Block = [u8; 64]

// The same block of each of four rows.
pub type Slab = [Block; side]

// `counts[i][j]` is the number of bits that row i on the left shares with row j on the right.
pub type Counts = [[u64; side]; side]

pub fn count(left: [Slab], right: [Slab], width: VectorWidth) -> Counts {
  require left.size == right.size
  tested claim same as count_bit_by_bit

  if width is :bytes64 { count_by_words(left, right) } else { count_by_nibbles(left, right) }
}

fn count_bit_by_bit(left: [Slab], right: [Slab]) -> Counts {
  require left.size == right.size

  var counts = [[u64(0); side]; side]
  for i in 0..side {
    for j in 0..side {
      for at in 0..left.size {
        for bit in 0..block_bits {
          if has_bit(left[at][i], bit) and has_bit(right[at][j], bit) { counts[i][j] += 1 }
        }
      }
    }
  }

  counts
}

fn has_bit(block: Block, bit: Int) -> Bool { (block[bit / 8] >> (bit % 8)) & 1 == 1 }

// AVX-512 counts the bits of eight words at once, and has a register for each of the sixteen sums.
// The sums can't wrap, since none is more than the number of bits in a row.
simd fn count_by_words(left: [Slab], right: [Slab]) -> Counts {
  require left.size == right.size

  simd512.enable()
  var sums = [[u64(0); 8]; side * side]
  for at in 0..left.size {
    // Loading the eight blocks first keeps them in registers.
    var lefts = [[u64(0); 8]; side], rights = [[u64(0); 8]; side]
    for i in 0..side {
      for lane in 0..8 { lefts[i][lane] = left[at][i].load_le64(8 * lane) }
      for lane in 0..8 { rights[i][lane] = right[at][i].load_le64(8 * lane) }
    }

    for i in 0..side {
      for j in 0..side {
        for lane in 0..8 {
          sums[i * side + j][lane] +%= u64((lefts[i][lane] & rights[j][lane]).count_ones())
        }
      }
    }
  }

  var counts = [[u64(0); side]; side]
  for i in 0..side {
    for j in 0..side {
      var total = u64(0)
      for lane in 0..8 { total +%= sums[i * side + j][lane] }
      counts[i][j] = total
    }
  }

  counts
}

const ones_in_nibble: [u8; 16] = [0, 1, 1, 2, 1, 2, 2, 3, 1, 2, 2, 3, 2, 3, 3, 4]

// A block adds at most 16 to each of 32 bytes, so this many can be added before a byte wraps.
const blocks_per_run = 15

// Narrower vectors have no instruction that counts bits, so this looks up each half of a byte with
// a shuffle.
simd fn count_by_nibbles(left: [Slab], right: [Slab]) -> Counts {
  require left.size == right.size

  var counts = [[u64(0); side]; side]
  for start in 0..left.size by blocks_per_run {
    for i in 0..side {
      var sums = [[u8(0); 32]; side]
      for at in start..min(start + blocks_per_run, left.size) {
        for half in 0..2 {
          for j in 0..side {
            for lane in 0..32 {
              both = left[at][i][32 * half + lane] & right[at][j][32 * half + lane]
              sums[j][lane] +%= ones_in_nibble[both & 15] +% ones_in_nibble[both >> 4]
            }
          }
        }
      }

      for j in 0..side {
        var total = u32(0)
        for lane in 0..32 { total +%= u32(sums[j][lane]) }
        counts[i][j] += total
      }
    }
  }

  counts
}
