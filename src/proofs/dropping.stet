// Why dropping the columns that lack a row, and joining matrices, keep every count under that row.
part of bit_rows

// The columns that have a bit in the row's first `end` slots, in the order of those.
spec fn BitRows.picked(self, row: Int, columns: [Column], end: Int) -> List<Column> {
  decreases end

  if end <= 0 { return [] }
  slot = end - 1
  earlier = @picked(row, columns, slot)
  if is_set(@block(row, slot / block_bits), slot % block_bits) {
    earlier + [columns.get(column_of(slot)) else 0]
  } else {
    earlier
  }
}

// The same for one block.
spec fn picked_in(block: Block, columns: [Column], end: Int) -> List<Column> {
  decreases end
  claim result.size <= max(end, 0)

  if end <= 0 { return [] }
  slot = end - 1
  earlier = picked_in(block, columns, slot)
  if is_set(block, slot) {
    earlier + [columns.get(slot % 64 * 8 + slot / 64) else 0]
  } else {
    earlier
  }
}

spec fn has_picked(
  before: [Column],
  had: Int,
  chosen: [Column],
  size: Int,
  picked: [Column],
) -> Bool {
  size == had + picked.size
    and (every k in 0..had { chosen.get(k) == before.get(k) })
    and every k in had..size { chosen.get(k) == picked[k - had] }
}

// The first `done` blocks' worth of the picked columns are in the rows, and the rest are waiting.
spec fn BitRows.is_filling(
  self,
  rows: Int,
  done: Size,
  chosen: [Column],
  size: Size,
  picked: [Column],
) -> Bool {
  picked.size == done * block_bits + size
    and (every k in 0..size { chosen.get(k) == picked[done * block_bits + k] })
    and every row: Row {
      every at in 0..@size * block_bits {
        @has(row, at) == (row < rows and at < done * block_bits and has_bit(picked[at], row))
      }
    }
}

// The first `rows` rows have these columns, and are clear after them.
spec fn BitRows.has_columns(self, rows: Int, columns: [Column]) -> Bool {
  columns.size <= @size * block_bits and every row: Row {
    every at in 0..@size * block_bits {
      if row < rows {
        @has(row, at) == (at < columns.size and has_bit(columns[at], row))
      }
    }
  }
}

proof fn none_picked(block: Block, columns: [Column], from: Int, to: Int) {
  require 0 <= from <= to, every slot in from..to { not is_set(block, slot) }
  claim picked_in(block, columns, to) == picked_in(block, columns, from)

  if from < to { none_picked(block, columns, from, to - 1) }
}

proof fn picked_by_blocks(rows: BitRows, row: Int, columns: [Column], at: Int, end: Int) {
  require at >= 0, (at + 1) * block_bits <= columns.size, 0 <= end <= block_bits
  claim rows.picked(row, columns, at * block_bits + end)
    == rows.picked(row, columns, at * block_bits)
      + picked_in(rows.block(row, at), columns[at * block_bits..(at + 1) * block_bits], end)

  if end > 0 { picked_by_blocks(rows, row, columns, at, end - 1) }
}

// Counting a list's items is counting the positions that have such an item.
pub proof fn count_by_position<T: Exact>(
  items: [T],
  end: Int,
  by_item: fn(T) -> Bool,
  by_position: fn(Int) -> Bool,
) {
  require end >= items.size,
    every at in 0..end { by_position(at) == (at < items.size and by_item(items[at])) }
  decreases end
  claim range_list(0, end).count(by_position) == items.count(by_item)

  if end > 0 {
    count_by_position(items[..min(items.size, end - 1)], end - 1, by_item, by_position)
  }
}

proof fn count_of_columns(matrix: BitRows, rows: Int, columns: [Column], set: [Row]) {
  require matrix.has_columns(rows, columns), is_below(set, rows)
  claim matrix.count(set) == columns.count(column => has_bits(column, set))

  count_by_position(
    columns,
    matrix.size * block_bits,
    column => has_bits(column, set),
    at => matrix.has_all(set, at),
  )
}

spec fn BitRows.is_picked(self, row: Int, columns: [Column], set: [Row], slot: Int) -> Bool {
  is_set(@block(row, slot / block_bits), slot % block_bits)
    and has_bits(columns.get(column_of(slot)) else 0, set)
}

proof fn picked_by_slots(rows: BitRows, row: Int, columns: [Column], set: [Row], end: Int) {
  require end >= 0
  claim rows.picked(row, columns, end).count(column => has_bits(column, set))
    == range_list(0, end).count(slot => rows.is_picked(row, columns, set, slot))

  if end > 0 { picked_by_slots(rows, row, columns, set, end - 1) }
}

proof fn picked_count(rows: BitRows, row: Int, columns: [Column], set: [Row]) {
  require rows.is_row(row, columns)
  claim rows.picked(row, columns, rows.size * block_bits).count(column => has_bits(column, set))
    == columns.count(column => has_bit(column, row) and has_bits(column, set))

  picked_by_slots(rows, row, columns, set, columns.size)
  prove every at in 0..columns.size {
    rows.is_picked(row, columns, set, slot_of(at))
      == (rows.has(row, at) and has_bits(columns[at], set))
  }

  count_in_either_order(
    rows.size,
    slot => rows.is_picked(row, columns, set, slot),
    at => rows.has(row, at) and has_bits(columns.get(at) else 0, set),
  )
}

spec fn blocks_in(parts: [read BitRows], end: Int) -> Int {
  require 0 <= end <= parts.size
  claim result == parts[..end].sum(part => Int(part.size))
  claim result >= 0, every at in 0..end { blocks_in(parts, at) + parts[at].size <= result }

  if end == 0 { 0 } else { blocks_in(parts, end - 1) + parts[end - 1].size }
}

// From `start` on, the blocks are the row of each of the first `end` parts in turn.
spec fn has_row(blocks: [Block], start: Int, parts: [read BitRows], row: Int, end: Int) -> Bool {
  require 0 <= end <= parts.size

  every at in 0..end {
    every k in 0..parts[at].size {
      blocks.get(start + blocks_in(parts, at) + k) == parts[at].block(row, k)
    }
  }
}

proof fn part_adds_up(whole: BitRows, part: BitRows, start: Int, set: [Row], end: Int) {
  require start >= 0, end >= 0
  require every row in set {
    every k in 0..end { whole.block(row, start + k) == part.block(row, k) }
  }

  claim whole.count_before(set, start + end)
    == whole.count_before(set, start) + part.count_before(set, end)

  if end > 0 {
    part_adds_up(whole, part, start, set, end - 1)
    count_same(
      range_list(0, block_bits),
      bit => whole.has_slot(set, start + end - 1, bit),
      bit => part.has_slot(set, end - 1, bit),
    )
  }
}

proof fn parts_add_up(whole: BitRows, parts: [read BitRows], set: [Row], end: Int) {
  require 0 <= end <= parts.size,
    every row in set {
      has_row(whole.blocks, row * whole.stride, parts, row, parts.size)
    }

  claim whole.count_before(set, blocks_in(parts, end)) == parts[..end].sum(part => part.count(set))

  if end > 0 {
    parts_add_up(whole, parts, set, end - 1)
    part_adds_up(whole, parts[end - 1], blocks_in(parts, end - 1), set, parts[end - 1].size)
    count_by_blocks(parts[end - 1], set)
  }
}
