// A matrix of bits, with a row for each product and a column for each receipt.
import ./tile { Block, Slab, block_bits, side }

// A long run of receipts should be counted in stripes of this many, so that the rows being compared
// stay in the cache. With an odd number of blocks, the rows don't compete for the same cache sets.
pub const stripe_columns = 61 * block_bits

pub type Row = u32

// It holds one row after another, each `size` blocks long.
pub type BitRows { size: Size, blocks: List<Block> }

pub fn BitRows.new(rows: Size, columns: Size) -> BitRows {
  size = columns.ceil_div(block_bits)
  BitRows { size, blocks: List.filled(rows * size, [u8(0); 64]) }
}

pub fn BitRows.set(edit self, row: Row, column: Size) {
  require column < @size * block_bits

  edit block = @blocks[Int(row) * @size + column / block_bits]
  block[column % block_bits / 8] |= u8(1) << (column % 8)
}

fn BitRows.row(self, row: Row) -> [Block] { @blocks[Int(row) * @size..(Int(row) + 1) * @size] }

// A running count for each pair of one of `members[first..]` with a member before it. A column
// counts if it has a bit in both, and in all of the `common` rows.
pub type PairCounts { common: List<Row>, members: List<Row>, first: Size, tiles: List<tile.Counts> }

pub fn PairCounts.new(take common: List<Row>, take members: List<Row>, first: Size) -> PairCounts {
  require first <= members.size, first % side == 0

  tiles_across = members.size.ceil_div(side)
  tiles_down = tiles_across - first / side
  tiles = List.filled(tiles_down * tiles_across, [[u64(0); side]; side])
  PairCounts { common, members, first, tiles }
}

// The later rows are packed once, and stay in the second-level cache. The earlier ones are packed
// four at a time, and stay in the first-level cache while they meet all of those.
pub fn PairCounts.add(edit self, rows: BitRows) {
  size = rows.size
  tiles_across = @members.size.ceil_div(side)
  skipped = @first / side
  tiles_down = tiles_across - skipped
  mask = rows.intersection(@common)
  var packed = List.filled((tiles_down + 1) * size, [[u8(0); 64]; side])
  for down in 0..tiles_down {
    rows.pack(@members[@first + down * side..], mask, edit packed[down * size..(down + 1) * size])
  }

  for across in 0..tiles_across {
    slot = if across < skipped { tiles_down } else { across - skipped }
    if across < skipped {
      rows.pack(@members[across * side..], mask, edit packed[slot * size..])
    }

    earlier = packed[slot * size..(slot + 1) * size]
    for down in max(across - skipped, 0)..tiles_down {
      counts = tile.count(packed[down * size..(down + 1) * size], earlier)
      edit total = @tiles[down * tiles_across + across]
      for i in 0..side {
        for j in 0..side { total[i][j] += counts[i][j] }
      }
    }
  }
}

// Calls `visit(later, earlier, count)` for each pair in order, with their positions in `members`.
pub fn PairCounts.each(self, visit: fn(Int, Int, Size)) {
  tiles_across = @members.size.ceil_div(side)
  for later in @first..@members.size {
    tiles = @tiles[(later - @first) / side * tiles_across..]
    for earlier in 0..later {
      visit(later, earlier, Size(tiles[earlier / side][later % side][earlier % side]))
    }
  }
}

simd fn BitRows.intersection(self, rows: [Row]) -> List<Block> {
  var mask = List.filled(@size, [u8(255); 64])
  for row in rows {
    for at, block in @row(row) {
      for lane in 0..64 { mask[at][lane] &= block[lane] }
    }
  }

  mask
}

// Interleaves the first four rows, under the mask. If there are fewer, the counts for the spare
// places are never read.
simd fn BitRows.pack(self, rows: [Row], mask: [Block], edit slabs: [Slab]) {
  require mask.size == @size, slabs.size == @size

  for place in 0..min(rows.size, side) {
    for at, block in @row(rows[place]) {
      var kept = [u8(0); 64]
      for lane in 0..64 { kept[lane] = block[lane] & mask[at][lane] }
      slabs[at][place] = kept
    }
  }
}
