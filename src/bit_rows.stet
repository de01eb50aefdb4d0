// A matrix of bits, with a row for each product and a column for each receipt.
//
// Within a block, column c is bit c / 8 of the 64-bit word c % 8. That's where it lands when eight
// squares of bits are transposed side by side.
import masks
import ./tile { Block, Starts, block_bits, side }

pub type Row = u32

// It holds one row after another, each `size` blocks long. With an odd stride, the rows don't
// compete for the same cache sets.
pub type BitRows { pub readonly size: Size, stride: Size, blocks: List<Block> }

pub fn BitRows.new(rows: Size, columns: Size) -> BitRows {
  size = columns.ceil_div(block_bits)
  BitRows { size, stride: size | 1, blocks: List.filled(rows * (size | 1), [u8(0); 64]) }
}

// Returns a matrix with the parts' columns, one part after another.
pub fn BitRows.joined(rows: Size, parts: [read BitRows]) -> BitRows {
  size = parts.sum(part => Int(part.size))
  var blocks = List<Block>()
  blocks.reserve_exact(rows * (size | 1))
  for row in 0..rows {
    for part in parts { blocks.extend(part.row(u32(row))) }
    blocks.grow_to((row + 1) * (size | 1), [u8(0); 64])
  }

  BitRows { size, stride: size | 1, blocks }
}

pub inline fn BitRows.set(edit self, row: Row, column: Size) {
  edit block = @blocks[Int(row) * @stride + column / block_bits]
  block[column % 8 * 8 + column / 64 % 8] |= u8(1) << (column / 8 % 8)
}

// Sets all of a row's bits, including those past the last column.
pub fn BitRows.fill(edit self, row: Row) {
  @blocks[Int(row) * @stride..Int(row) * @stride + @size].fill([u8(255); 64])
}

fn BitRows.row(self, row: Row) -> [Block] {
  @blocks[Int(row) * @stride..Int(row) * @stride + @size]
}

// A column of the first 64 rows, whose bit r is row r's.
pub type Column = u64

// Writes the first `rows` rows from their columns, beginning at a block.
pub fn BitRows.set_columns(edit self, rows: Size, first_block: Size, columns: [Column]) {
  for i, run in columns.chunks(block_bits).list() {
    if run.size == block_bits {
      transpose(run, rows, @stride, edit @blocks[first_block + i..])
    } else {
      var padded = [u64(0); block_bits]
      padded[..run.size].copy_from(run)
      transpose(padded, rows, @stride, edit @blocks[first_block + i..])
    }
  }
}

// Eight words that are 8 apart trade their corners, and then eight that are neighbors.
simd fn transpose(columns: [Column], rows: Size, stride: Size, edit blocks: [Block]) {
  require columns.size == block_bits, rows <= 64

  var halfway = [[u64(0); 8]; 64]
  for group in 0..8 {
    var words = [[u64(0); 8]; 8]
    for i in 0..8 {
      for lane in 0..8 { words[i][lane] = columns[(i * 8 + group) * 8 + lane] }
    }

    trade_corners(edit words, 3)
    for i in 0..8 {
      for lane in 0..8 { halfway[i * 8 + group][lane] = words[i][lane] }
    }
  }

  for first in 0..rows by 8 {
    var words = [[u64(0); 8]; 8]
    for i in 0..8 {
      for lane in 0..8 { words[i][lane] = halfway[first + i][lane] }
    }

    trade_corners(edit words, 0)
    for i in 0..8 {
      if first + i < rows {
        edit block = blocks[(first + i) * stride]
        for lane in 0..8 { block.store_le64(8 * lane, words[i][lane]) }
      }
    }
  }
}

// The low half of each group of 2, 4, 8, 16, 32 or 64 bits.
const low_halves: [u64; 6] = [
  0x5555_5555_5555_5555,
  0x3333_3333_3333_3333,
  0x0f0f_0f0f_0f0f_0f0f,
  0x00ff_00ff_00ff_00ff,
  0x0000_ffff_0000_ffff,
  0x0000_0000_ffff_ffff,
]

// Does three of a transposition's six stages, in each lane.
inline fn trade_corners(edit words: [[u64; 8]; 8], first_stage: Int) {
  for stage in 0..3 {
    shift = 1 << (first_stage + stage)
    low = low_halves[first_stage + stage]
    for i in 0..8 {
      if (i >> stage) & 1 == 0 {
        j = i | (1 << stage)
        for lane in 0..8 {
          traded = ((words[i][lane] >> shift) ^ words[j][lane]) & low
          words[j][lane] ^= traded
          words[i][lane] ^= traded <<% shift
        }
      }
    }
  }
}

// Returns the first `rows` rows of the `count` columns that have a bit in the last of those rows.
// `columns` are all of this matrix's, in whole blocks.
pub simd fn BitRows.under_last(self, rows: Size, count: Size, columns: [Column]) -> BitRows {
  require 1 <= rows <= 64

  var kept = BitRows(rows, count), chosen = [u64(0); 2 * block_bits], size: Size = 0, done: Size = 0
  for at, block in @row(u32(rows - 1)) {
    from = columns[at * block_bits..(at + 1) * block_bits]
    for lane in 0..8 {
      var bits = block.load_le64(8 * lane)
      while bits != 0 {
        chosen[size] = from[bits.trailing_zeros() * 8 + lane]
        size += 1
        bits = masks.clear_first_set_bit(bits)
      }
    }

    if size >= block_bits {
      kept.set_columns(rows, done, chosen[..block_bits])
      size -= block_bits
      chosen.copy_items(block_bits, 0, size)
      done += 1
    }
  }

  kept.set_columns(rows, done, chosen[..size])
  kept
}

// A count for each pair of one of `members[first..]` with a member before it.
pub type PairCounts { members: Size, first: Size, counts: List<Size> }

// Counts the columns that have a bit in both of a pair, and in all of the `common` rows. It goes a
// stripe of columns at a time, so that the rows being compared stay in the cache.
pub fn BitRows.count_pairs(self, common: [Row], members: [Row], first: Size) -> PairCounts {
  require first <= members.size

  var counts: List<Size> = List.filled((members.size - first) * members.size, 0)
  var mask = List<Block>()
  for stripe in 0..@size by tile.most_blocks {
    @intersect(common, stripe, min(stripe + tile.most_blocks, @size), edit mask)

    // The tiles are cut from the end, so that the one with spare rows has the fewest to meet.
    var end = members.size
    while end > max(first, 1) {
      down = max(end - side, first)
      later = @starts(members[down..end], stripe)
      for across in 0..end - 1 by side {
        earlier = members[across..min(across + side, end - 1)]
        found = tile.count(@blocks, later, @starts(earlier, stripe), mask)
        for i in 0..end - down {
          edit sums = counts[(down + i - first) * members.size + across..]
          for j in 0..earlier.size { sums[j] += found[i][j] }
        }
      }

      end = down
    }
  }

  PairCounts { members: members.size, first, counts }
}

// Returns the count for each of the members before this one.
pub fn PairCounts.of(self, later: Size) -> [Size] {
  start = (later - @first) * @members
  @counts[start..start + later]
}

// If there are fewer than four rows, the last fills the spare places.
inline fn BitRows.starts(self, rows: [Row], block: Size) -> Starts {
  var starts: Starts = [0; side]
  for i in 0..side {
    starts[i] = Int(rows[min(i, rows.size - 1)]) * @stride + block
  }

  starts
}

simd fn BitRows.intersect(self, rows: [Row], from: Size, to: Size, edit mask: List<Block>) {
  mask.clear()
  mask.grow_to(to - from, [u8(255); 64])
  for row in rows {
    for at, block in @row(row)[from..to] {
      for lane in 0..64 { mask[at][lane] &= block[lane] }
    }
  }
}
