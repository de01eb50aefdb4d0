// Why the tiles add up to each pair's count, and why one that's given up had no wanted pair.
part of bit_rows

// An item of a table that's kept one row after another.
spec fn cell(sums: [Size], width: Int, row: Int, column: Int) -> Int {
  sums.get(row * width + column) else 0
}

// Whether a bit of the block `at` is set in all of the rows.
spec fn BitRows.has_slot(self, rows: [Row], at: Int, bit: Int) -> Bool {
  every row in rows { is_set(@block(row, at), bit) }
}

spec fn BitRows.count_before(self, rows: [Row], end: Int) -> Int {
  decreases end

  if end <= 0 { return 0 }
  @count_before(rows, end - 1)
    + range_list(0, block_bits).count(bit => @has_slot(rows, end - 1, bit))
}

// How many of the mask's bits two rows share, in the blocks before `end`.
spec fn BitRows.shared(self, a: Int, b: Int, mask: [Block], end: Int) -> Int {
  decreases end

  if end <= 0 or end > mask.size { return 0 }
  at = end - 1
  @shared(a, b, mask, at) + tile.shared_bits(@block(a, at), @block(b, at), mask[at])
}

spec fn BitRows.is_intersection(self, rows: [Row], mask: [Block]) -> Bool {
  mask.size == @size and every at in 0..@size {
    every bit in 0..block_bits { is_set(mask[at], bit) == @has_slot(rows, at, bit) }
  }
}

spec fn least_of(wanted: Wanted?) -> Int {
  if wanted is some(only) { only.least } else { 0 }
}

spec fn total_of(wanted: Wanted?, at: Int) -> Size? { (try wanted).totals.get(at) }

// The count is exact, or the pair isn't wanted, or the total for `a` is too low to go by.
spec fn BitRows.is_enough(
  self,
  given: Int,
  a: Int,
  b: Int,
  mask: [Block],
  least: Int,
  total: Size?,
) -> Bool {
  exact = @shared(a, b, mask, @size)
  given == exact
    or (total is some(most) and (given < exact < least or most < @shared(a, a, mask, @size)))
}

spec fn BitRows.has_added(
  self,
  later: [Row],
  members: [Row],
  across: Int,
  end: Int,
  mask: [Block],
  from: Int,
  to: Int,
  before: [Size],
  sums: [Size],
) -> Bool {
  every i in 0..later.size {
    every j in 0..members.size {
      gain = @shared(later[i], members[j], mask, to) - @shared(later[i], members[j], mask, from)
      cell(sums, members.size, i, j)
        == cell(before, members.size, i, j) + if across <= j < end { gain } else { 0 }
    }
  }
}

// The first `rows` rows of a tile's counts have been added, and the next as far as `column`.
spec fn has_found(
  found: tile.Counts,
  across: Int,
  end: Int,
  width: Int,
  before: [Size],
  sums: [Size],
  rows: Int,
  column: Int,
) -> Bool {
  require end - across <= side

  every i in 0..side {
    every j in 0..width {
      is_added = across <= j < end and (i < rows or (i == rows and j < column))
      cell(sums, width, i, j)
        == cell(before, width, i, j) + if is_added { Int(found[i][j - across]) } else { 0 }
    }
  }
}

// In any stretch of blocks, a row shares no more bits with another than it has itself.
proof fn gain_is_bounded(rows: BitRows, a: Int, b: Int, mask: [Block], from: Int, to: Int) {
  require 0 <= from <= to <= mask.size
  claim 0
    <= rows.shared(a, b, mask, to) - rows.shared(a, b, mask, from)
    <= rows.shared(a, a, mask, to) - rows.shared(a, a, mask, from)

  if from < to { gain_is_bounded(rows, a, b, mask, from, to - 1) }
}

proof fn shared_is_count(
  rows: BitRows,
  common: [Row],
  mask: [Block],
  a: Row,
  b: Row,
  all: [Row],
  end: Int,
) {
  require rows.is_intersection(common, mask), 0 <= end <= rows.size
  require all == common + [a, b] or (a == b and all == common + [a])
  claim rows.shared(a, b, mask, end) == rows.count_before(all, end)

  if end > 0 {
    at = end - 1
    shared_is_count(rows, common, mask, a, b, all, at)
    prove every bit in 0..block_bits {
      rows.has_slot(all, at, bit)
        == (is_set(rows.block(a, at), bit)
          and is_set(rows.block(b, at), bit)
          and is_set(mask[at], bit))
    }
  }
}

proof fn shared_columns(rows: BitRows, common: [Row], mask: [Block], a: Row, b: Row, all: [Row]) {
  require rows.is_intersection(common, mask)
  require all == common + [a, b] or (a == b and all == common + [a])
  claim rows.shared(a, b, mask, rows.size) == rows.count(all)

  shared_is_count(rows, common, mask, a, b, all, rows.size)
  count_by_blocks(rows, all)
}

proof fn count_by_blocks(rows: BitRows, all: [Row]) {
  claim rows.count(all) == rows.count_before(all, rows.size)

  blocks_add_up(rows, all, rows.size)
  count_in_either_order(
    rows.size,
    slot => rows.has_slot(all, slot / block_bits, slot % block_bits),
    column => rows.has_all(all, column),
  )
}

proof fn blocks_add_up(rows: BitRows, all: [Row], end: Int) {
  require end >= 0
  claim rows.count_before(all, end) == range_list(0, end * block_bits)
    .count(slot => rows.has_slot(all, slot / block_bits, slot % block_bits))

  if end > 0 {
    blocks_add_up(rows, all, end - 1)
    count_on(
      (end - 1) * block_bits,
      block_bits,
      slot => rows.has_slot(all, slot / block_bits, slot % block_bits),
      bit => rows.has_slot(all, end - 1, bit),
    )
  }
}
