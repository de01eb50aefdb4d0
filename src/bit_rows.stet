// A matrix of bits, with a row for each product and a column for each receipt.
import chip { VectorWidth }
import masks
import parallel
import ./tile { Block, Slab, block_bits, side }

// The columns are cut into stripes, so that the rows being compared stay in the cache. With an odd
// number of blocks, the rows of a stripe don't compete for the same cache sets.
const stripe_blocks = 63
const stripe_columns = stripe_blocks * block_bits

pub type Row = u32

pub type BitRows { stripes: List<Stripe> }

// It holds one row after another, each `size` blocks long.
pub type Stripe { first_column: Size, size: Size, blocks: List<Block> }

// Calls `fill` with each column and the stripe that holds it, on all cores.
pub fn BitRows.of(rows: Size, columns: Size, fill: pure fn(Int, edit Stripe)) -> BitRows {
  stripes = parallel.filled_by(columns.ceil_div(stripe_columns), number => {
    first_column = number * stripe_columns
    end = min(first_column + stripe_columns, columns)
    size = (end - first_column).ceil_div(block_bits)
    var stripe = Stripe { first_column, size, blocks: List.filled(rows * size, [u8(0); 64]) }
    for column in first_column..end { fill(column, edit stripe) }
    stripe
  })

  BitRows { stripes }
}

pub fn Stripe.set(edit self, row: Row, column: Int) {
  require 0 <= column - @first_column < @size * block_bits

  bit = column - @first_column
  @blocks[Int(row) * @size + bit / block_bits][bit % block_bits / 8] |= u8(1) << (bit % 8)
}

fn Stripe.row(self, row: Row) -> [Block] { @blocks[Int(row) * @size..(Int(row) + 1) * @size] }

// Returns the columns in which a row has a bit, in increasing order.
pub fn BitRows.columns_of(self, row: Row) -> List<Size> {
  var columns = List<Size>()
  for stripe in @stripes {
    for at, block in stripe.row(row) {
      for word in 0..8 {
        first = stripe.first_column + at * block_bits + word * 64
        var bits = block.load_le64(8 * word)
        while bits != 0 {
          columns.push(first + masks.first_set_bit(bits))
          bits = masks.clear_first_set_bit(bits)
        }
      }
    }
  }

  columns
}

// Pairs each of `members[first..]` with every member before it, in that order, and calls
// `visit(later, earlier, count)` with their positions in `members`. The count is of the columns
// that have a bit in both, and in all of the `common` rows.
pub fn BitRows.count_pairs(
  self,
  common: [Row],
  members: [Row],
  first: Size,
  width: VectorWidth,
  visit: fn(Int, Int, Size),
) {
  require first <= members.size, first % side == 0

  tiles_across = members.size.ceil_div(side)
  tiles_down = tiles_across - first / side
  var totals = List.filled(tiles_down * tiles_across, [[u64(0); side]; side])
  for stripe in @stripes {
    stripe.add_counts(common, members, first, width, edit totals)
  }

  for later in first..members.size {
    tiles = totals[(later - first) / side * tiles_across..]
    for earlier in 0..later {
      visit(later, earlier, Size(tiles[earlier / side][later % side][earlier % side]))
    }
  }
}

// The later rows are packed once, and stay in the second-level cache. The earlier ones are packed
// four at a time, and stay in the first-level cache while they meet all of those.
fn Stripe.add_counts(
  self,
  common: [Row],
  members: [Row],
  first: Size,
  width: VectorWidth,
  edit totals: [tile.Counts],
) {
  tiles_across = members.size.ceil_div(side)
  skipped = first / side
  tiles_down = tiles_across - skipped
  mask = @intersection(common)
  var packed = List.filled((tiles_down + 1) * @size, [[u8(0); 64]; side])
  for down in 0..tiles_down {
    @pack(members[first + down * side..], mask, edit packed[down * @size..(down + 1) * @size])
  }

  for across in 0..tiles_across {
    slot = if across < skipped { tiles_down } else { across - skipped }
    if across < skipped {
      @pack(members[across * side..], mask, edit packed[slot * @size..])
    }

    earlier = packed[slot * @size..(slot + 1) * @size]
    for down in max(across - skipped, 0)..tiles_down {
      counts = tile.count(packed[down * @size..(down + 1) * @size], earlier, width)
      edit total = totals[down * tiles_across + across]
      for i in 0..side {
        for j in 0..side { total[i][j] += counts[i][j] }
      }
    }
  }
}

simd fn Stripe.intersection(self, rows: [Row]) -> List<Block> {
  var mask = List.filled(@size, [u8(255); 64])
  for row in rows {
    for at, block in @row(row) {
      for lane in 0..64 { mask[at][lane] &= block[lane] }
    }
  }

  mask
}

// Interleaves the first four rows, under the mask. If there are fewer, the counts for the spare
// places are never read.
simd fn Stripe.pack(self, rows: [Row], mask: [Block], edit slabs: [Slab]) {
  require mask.size == @size, slabs.size == @size

  for place in 0..min(rows.size, side) {
    for at, block in @row(rows[place]) {
      var kept = [u8(0); 64]
      for lane in 0..64 { kept[lane] = block[lane] & mask[at][lane] }
      slabs[at][place] = kept
    }
  }
}
