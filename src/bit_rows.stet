// A matrix of bits, with a row for each product and a column for each receipt.
//
// Within a block, column c is bit c / 8 of the 64-bit word c % 8. That's where it lands when eight
// squares of bits are transposed side by side.
import masks
import ./tile { Block, Starts, block_bits, side }

pub type Row = u32

// It holds one row after another, each `size` blocks long. With an odd stride, the rows don't
// compete for the same cache sets.
pub type BitRows { pub readonly size: Size, stride: Size, blocks: List<Block> }

pub fn BitRows.new(rows: Size, columns: Size) -> BitRows {
  size = columns.ceil_div(block_bits)
  BitRows { size, stride: size | 1, blocks: List.filled(rows * (size | 1), [u8(0); 64]) }
}

// Returns a matrix with the parts' columns, one part after another.
pub fn BitRows.joined(rows: Size, parts: [read BitRows]) -> BitRows {
  size = parts.sum(part => Int(part.size))
  var blocks = List<Block>()
  blocks.reserve_exact(rows * (size | 1))
  for row in 0..rows {
    for part in parts { blocks.extend(part.row(u32(row))) }
    blocks.grow_to((row + 1) * (size | 1), [u8(0); 64])
  }

  BitRows { size, stride: size | 1, blocks }
}

pub inline fn BitRows.set(edit self, row: Row, column: Size) {
  edit block = @blocks[Int(row) * @stride + column / block_bits]
  block[column % 8 * 8 + column / 64 % 8] |= u8(1) << (column / 8 % 8)
}

// Sets all of a row's bits, including those past the last column.
pub fn BitRows.fill(edit self, row: Row) {
  @blocks[Int(row) * @stride..Int(row) * @stride + @size].fill([u8(255); 64])
}

fn BitRows.row(self, row: Row) -> [Block] {
  @blocks[Int(row) * @stride..Int(row) * @stride + @size]
}

// A column of the first 64 rows, whose bit r is row r's.
pub type Column = u64

// Writes the first `rows` rows from their columns, beginning at a block.
pub fn BitRows.set_columns(edit self, rows: Size, first_block: Size, columns: [Column]) {
  for i, run in columns.chunks(block_bits).list() {
    if run.size == block_bits {
      transpose(run, rows, @stride, edit @blocks[first_block + i..])
    } else {
      var padded = [u64(0); block_bits]
      padded[..run.size].copy_from(run)
      transpose(padded, rows, @stride, edit @blocks[first_block + i..])
    }
  }
}

// Eight words that are 8 apart trade their corners, and then eight that are neighbors.
simd fn transpose(columns: [Column], rows: Size, stride: Size, edit blocks: [Block]) {
  require columns.size == block_bits, rows <= 64

  var halfway = [[u64(0); 8]; 64]
  for group in 0..8 {
    var words = [[u64(0); 8]; 8]
    for i in 0..8 {
      for lane in 0..8 { words[i][lane] = columns[(i * 8 + group) * 8 + lane] }
    }

    trade_corners(edit words, 3)
    for i in 0..8 {
      for lane in 0..8 { halfway[i * 8 + group][lane] = words[i][lane] }
    }
  }

  for first in 0..rows by 8 {
    var words = [[u64(0); 8]; 8]
    for i in 0..8 {
      for lane in 0..8 { words[i][lane] = halfway[first + i][lane] }
    }

    trade_corners(edit words, 0)
    for i in 0..8 {
      if first + i < rows {
        edit block = blocks[(first + i) * stride]
        for lane in 0..8 { block.store_le64(8 * lane, words[i][lane]) }
      }
    }
  }
}

// The low half of each group of 2, 4, 8, 16, 32 or 64 bits.
const low_halves: [u64; 6] = [
  0x5555_5555_5555_5555,
  0x3333_3333_3333_3333,
  0x0f0f_0f0f_0f0f_0f0f,
  0x00ff_00ff_00ff_00ff,
  0x0000_ffff_0000_ffff,
  0x0000_0000_ffff_ffff,
]

// Does three of a transposition's six stages, in each lane.
inline fn trade_corners(edit words: [[u64; 8]; 8], first_stage: Int) {
  for stage in 0..3 {
    shift = 1 << (first_stage + stage)
    low = low_halves[first_stage + stage]
    for i in 0..8 {
      if (i >> stage) & 1 == 0 {
        j = i | (1 << stage)
        for lane in 0..8 {
          traded = ((words[i][lane] >> shift) ^ words[j][lane]) & low
          words[j][lane] ^= traded
          words[i][lane] ^= traded <<% shift
        }
      }
    }
  }
}

// Returns the first `rows` rows of the `count` columns that have a bit in the last of those rows.
// `columns` are all of this matrix's, in whole blocks.
pub simd fn BitRows.under_last(self, rows: Size, count: Size, columns: [Column]) -> BitRows {
  require 1 <= rows <= 64

  var kept = BitRows(rows, count), chosen = [u64(0); 2 * block_bits], size: Size = 0, done: Size = 0
  for at, block in @row(u32(rows - 1)) {
    from = columns[at * block_bits..(at + 1) * block_bits]
    for lane in 0..8 {
      var bits = block.load_le64(8 * lane)
      while bits != 0 {
        chosen[size] = from[bits.trailing_zeros() * 8 + lane]
        size += 1
        bits = masks.clear_first_set_bit(bits)
      }
    }

    if size >= block_bits {
      kept.set_columns(rows, done, chosen[..block_bits])
      size -= block_bits
      chosen.copy_items(block_bits, 0, size)
      done += 1
    }
  }

  kept.set_columns(rows, done, chosen[..size])
  kept
}

// A count for each pair of one of `members[first..]` with a member before it.
pub type PairCounts { members: Size, first: Size, counts: List<Size> }

// What lets a count be given up: a pair is only wanted if it reaches `least`, and `totals` has each
// member's own count, from `first` on.
pub data Wanted { least: Size, totals: [Size] }

// Counts the columns that have a bit in both of a pair, and in all of the `common` rows. If only
// some pairs are wanted, the count for any other may be too low.
pub fn BitRows.count_pairs(
  self,
  common: [Row],
  members: [Row],
  first: Size,
  wanted: Wanted? = none,
) -> PairCounts {
  require first <= members.size

  mask = @intersection(common)
  var counts: List<Size> = List.filled((members.size - first) * members.size, 0)

  // The tiles are cut from the end, so that the one with spare rows has the fewest to meet.
  var end = members.size
  while end > max(first, 1) {
    down = max(end - side, first)
    later = members[down..end]
    edit sums = counts[(down - first) * members.size..(end - first) * members.size]
    (least, totals) = if wanted is some(only) {
      (only.least, only.totals[down - first..end - first])
    } else {
      (0, [])
    }

    // The first columns are counted for every pair, and for each later member with itself.
    head = head_size(@size, least, totals.max() else 0)
    met = if head < @size { end } else { end - 1 }
    for across in 0..met by side {
      @add_tile(later, members[across..min(across + side, met)], mask, 0, head, edit sums, across)
    }

    // A pair can gain no more than the bits that its later member has left.
    if head < @size {
      var left: [Int; side] = [0; side]
      for i, total in totals { left[i] = total - sums[i * members.size + down + i] }
      for across in 0..end - 1 by side {
        var most = 0
        for i in 0..later.size {
          for j in across..min(across + side, down + i) {
            most = max(most, sums[i * members.size + j] + left[i])
          }
        }

        if most < least { continue }
        @add_tile(
          later,
          members[across..min(across + side, end - 1)],
          mask,
          head,
          @size,
          edit sums,
          across,
        )
      }
    }

    end = down
  }

  PairCounts { members: members.size, first, counts }
}

// Returns after how many blocks a row with `total` bits will have too few left for most pairs to
// reach `least`. It's all of them if stopping there would save too little.
fn head_size(blocks: Size, least: Size, total: Size) -> Size {
  saved = if total == 0 { 0 } else { blocks * min(least, total) * 3 / (4 * total) }
  if saved < 4 { blocks } else { blocks - saved }
}

// Adds the counts in the blocks `from..to` to `sums`, which has a row for each of `later`. Those
// for `earlier` begin at `across`.
inline fn BitRows.add_tile(
  self,
  later: [Row],
  earlier: [Row],
  mask: [Block],
  from: Size,
  to: Size,
  edit sums: [Size],
  across: Size,
) {
  width = sums.size / later.size
  for start in from..to by tile.most_blocks {
    some_mask = mask[start..min(start + tile.most_blocks, to)]
    found = tile.count(@blocks, @starts(later, start), @starts(earlier, start), some_mask)
    for i in 0..later.size {
      for j in 0..earlier.size { sums[i * width + across + j] += found[i][j] }
    }
  }
}

// Returns the count for each of the members before this one.
pub fn PairCounts.of(self, later: Size) -> [Size] {
  start = (later - @first) * @members
  @counts[start..start + later]
}

// If there are fewer than four rows, the last fills the spare places.
inline fn BitRows.starts(self, rows: [Row], block: Size) -> Starts {
  var starts: Starts = [0; side]
  for i in 0..side {
    starts[i] = Int(rows[min(i, rows.size - 1)]) * @stride + block
  }

  starts
}

simd fn BitRows.intersection(self, rows: [Row]) -> List<Block> {
  var mask = if rows.is_empty() { List.filled(@size, [u8(255); 64]) } else { copy @row(rows[0]) }
  for row in rows[min(1, rows.size)..] {
    for at, block in @row(row) {
      for lane in 0..64 { mask[at][lane] &= block[lane] }
    }
  }

  mask
}
