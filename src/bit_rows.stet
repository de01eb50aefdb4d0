// A matrix of bits, with a row for each product and a column for each receipt.
//
// Within a block, column c is bit c / 8 of the 64-bit word c % 8. That's where it lands when eight
// squares of bits are transposed side by side.
part proofs/counting, proofs/dropping, proofs/order, proofs/transposing

import masks
import ./tile { Block, Starts, block_bits, is_set, side }

pub type Row = u32

// It holds one row after another, each `size` blocks long. With an odd stride, the rows don't
// compete for the same cache sets.
pub type BitRows { pub readonly size: Size, stride: Size, blocks: List<Block> }
  claim @size <= @stride

spec fn BitRows.block(self, row: Int, at: Int) -> Block {
  @blocks.get(row * @stride + at) else [u8(0); 64]
}

pub spec fn BitRows.has(self, row: Int, column: Int) -> Bool {
  has_column(@block(row, column / block_bits), column % block_bits)
}

spec fn has_column(block: Block, column: Int) -> Bool {
  is_set(block, column % 8 * 64 + column / 8)
}

pub spec fn BitRows.has_all(self, rows: [Row], column: Int) -> Bool {
  every row in rows { @has(row, column) }
}

// How many columns have a bit in all of the rows, counted one at a time.
pub spec fn BitRows.count(self, rows: [Row]) -> Int {
  range_list(0, @size * block_bits).count(column => @has_all(rows, column))
}

pub fn BitRows.new(rows: Size, columns: Size) -> BitRows {
  claim result.size == columns.ceil_div(block_bits)
  claim every row: Row {
    every column in 0..result.size * block_bits { not result.has(row, column) }
  }

  size = columns.ceil_div(block_bits)
  BitRows { size, stride: size | 1, blocks: List.filled(rows * (size | 1), [u8(0); 64]) }
}

// Returns a matrix with the parts' columns, one part after another.
pub fn BitRows.joined(rows: Size, parts: [read BitRows]) -> BitRows {
  claim every set: List<Row> {
    if is_below(set, rows) { result.count(set) == parts.sum(part => part.count(set)) }
  }

  size = parts.sum(part => Int(part.size))
  stride = size | 1
  var blocks = List<Block>()
  blocks.reserve_exact(rows * stride)
  for row in 0..rows {
    invariant blocks.size == row * stride
    invariant every r in 0..row { has_row(blocks, r * stride, parts, r, parts.size) }

    spec before = blocks
    for at, part in parts {
      invariant before.is_prefix_of(blocks)
      invariant blocks.size == row * stride + blocks_in(parts, at)
        and has_row(blocks, row * stride, parts, row, at)

      blocks.extend(part.row(u32(row)))
    }

    blocks.grow_to((row + 1) * stride, [u8(0); 64])
  }

  whole = BitRows { size, stride, blocks }
  prove every set: List<Row> {
    if is_below(set, rows) { whole.count(set) == parts.sum(part => part.count(set)) }
  } by {
    parts_add_up(whole, parts, set, parts.size)
    count_by_blocks(whole, set)
  }

  whole
}

pub inline fn BitRows.set(edit self, row: Row, column: Size) {
  require column < @size * block_bits
  claim @size == old @size
  claim every other: Row {
    every at in 0..@size * block_bits {
      @has(other, at) == ((other == row and at == column) or (old self).has(other, at))
    }
  }

  set_column(edit @blocks[Int(row) * @stride + column / block_bits], column)
}

inline fn set_column(edit block: Block, column: Size) {
  claim every at in 0..block_bits {
    has_column(block, at) == (at == column % block_bits or has_column(old block, at))
  }

  block[column % 8 * 8 + column / 64 % 8] |= u8(1) << (column / 8 % 8)
}

// Sets all of a row's bits, including those past the last column.
pub fn BitRows.fill(edit self, row: Row) {
  claim @size == old @size
  claim every other: Row {
    every at in 0..@size * block_bits {
      @has(other, at) == (other == row or (old self).has(other, at))
    }
  }

  @blocks[Int(row) * @stride..Int(row) * @stride + @size].fill([u8(255); 64])
}

fn BitRows.row(self, row: Row) -> [Block] {
  claim result.size == @size, every at, block in result { block == @block(row, at) }

  @blocks[Int(row) * @stride..Int(row) * @stride + @size]
}

// A column of the first 64 rows, whose bit r is row r's.
pub type Column = u64

pub spec fn has_bits(column: Column, rows: [Row]) -> Bool {
  every row in rows { has_bit(column, row) }
}

// Whether these are one or more of the first `end` rows.
pub spec fn is_below(rows: [Row], end: Int) -> Bool {
  rows.size > 0 and every row in rows { row < end }
}

// Whether the row is as these columns say, and they're all of the matrix's.
pub spec fn BitRows.is_row(self, row: Int, columns: [Column]) -> Bool {
  columns.size == @size * block_bits
    and every at, column in columns { @has(row, at) == has_bit(column, row) }
}

// Writes the first `rows` rows from their columns, beginning at a block.
pub fn BitRows.set_columns(edit self, rows: Size, first_block: Size, columns: [Column]) {
  require first_block + columns.size.ceil_div(block_bits) <= @size
  claim @size == old @size
  claim every row: Row {
    every column in 0..@size * block_bits {
      at = column - first_block * block_bits
      @has(row, column)
        == if row < rows and 0 <= at < columns.size.round_up(block_bits) {
          has_bit(columns.get(at) else 0, row)
        } else {
          (old self).has(row, column)
        }
    }
  }

  for i in 0..columns.size.ceil_div(block_bits) {
    invariant @size == old @size and @has_written(old self, rows, first_block, i, columns)

    run = columns[i * block_bits..min((i + 1) * block_bits, columns.size)]
    if run.size == block_bits {
      @transpose(run, rows, first_block + i)
    } else {
      var padded = [u64(0); block_bits]
      padded[..run.size].copy_from(run)
      @transpose(padded, rows, first_block + i)
    }
  }
}

// Eight words that are 8 apart trade their corners, and then eight that are neighbors.
simd fn BitRows.transpose(edit self, columns: [Column], rows: Size, at: Size) {
  require columns.size == block_bits, rows <= 64, at < @size
  claim @size == old @size
  claim every row: Row {
    every k in 0..@size {
      if row < rows and k == at {
        is_row_of(@block(row, k), columns, row)
      } else {
        @block(row, k) == (old self).block(row, k)
      }
    }
  }

  var halfway = [[u64(0); 8]; 64]
  for group in 0..8 {
    invariant every k in 0..64 {
      if k % 8 < group { is_halfway(halfway[k], columns, k) }
    }

    var words = [[u64(0); 8]; 8]
    for i in 0..8 {
      for lane in 0..8 { words[i][lane] = columns[(i * 8 + group) * 8 + lane] }
    }

    prove every i in 0..8 {
      every lane in 0..8 { words[i][lane] == columns[(i * 8 + group) * 8 + lane] }
    }

    trade_corners(edit words, 3)
    spec before = halfway
    for i in 0..8 {
      invariant every k in 0..64 {
        halfway[k] == if k % 8 == group and k / 8 < i { words[k / 8] } else { before[k] }
      }

      copy_lanes(words[i], edit halfway[i * 8 + group])
    }
  }

  stride = @stride
  edit blocks = @blocks[..]
  for first in 0..rows by 8 {
    var words = [[u64(0); 8]; 8]
    for i in 0..8 { copy_lanes(halfway[first + i], edit words[i]) }

    trade_corners(edit words, 0)
    prove every i in 0..8 {
      every lane in 0..8 {
        every k in 0..64 {
          has_bit(words[i][lane], k) == has_bit(columns[k * 8 + lane], first + i)
        }
      }
    } by {
      prove has_bit(words[i][lane], k) == has_bit(halfway[first + k % 8][lane], k / 8 * 8 + i)
    }

    for i in 0..8 {
      invariant has_rows(blocks, old @blocks, stride, at, columns, min(first + i, rows))

      if first + i < rows {
        store_lanes(words[i], edit blocks[(first + i) * stride + at])
      }
    }
  }
}

inline fn copy_lanes(from: [u64; 8], edit to: [u64; 8]) {
  claim to == from

  for lane in 0..8 { to[lane] = from[lane] }
}

inline fn store_lanes(words: [u64; 8], edit block: Block) {
  claim every column in 0..block_bits {
    has_column(block, column) == has_bit(words[column % 8], column / 8)
  }

  for lane in 0..8 {
    invariant every k in 0..lane { block.load_le64(8 * k) == words[k] }

    block.store_le64(8 * lane, words[lane])
  }

  prove every column in 0..block_bits {
    has_column(block, column) == has_bit(block.load_le64(8 * (column % 8)), column / 8)
  } by {
    column_in_word(block, column % 8, column / 8)
  }
}

// The low half of each group of 2, 4, 8, 16, 32 or 64 bits.
const low_halves: [u64; 6] = [
  0x5555_5555_5555_5555,
  0x3333_3333_3333_3333,
  0x0f0f_0f0f_0f0f_0f0f,
  0x00ff_00ff_00ff_00ff,
  0x0000_ffff_0000_ffff,
  0x0000_0000_ffff_ffff,
]

// Does three of a transposition's six stages, in each lane.
inline fn trade_corners(edit words: [[u64; 8]; 8], first_stage: Int) {
  proved require first_stage == 0 or first_stage == 3
  claim every i in 0..8 {
    every lane in 0..8 {
      every bit in 0..64 {
        has_bit(words[i][lane], bit)
          == if first_stage == 0 {
            has_bit((old words)[bit % 8][lane], bit / 8 * 8 + i)
          } else {
            has_bit((old words)[bit / 8][lane], i * 8 + bit % 8)
          }
      }
    }
  }

  trade(edit words, 1, first_stage)
  trade(edit words, 2, first_stage + 1)
  trade(edit words, 4, first_stage + 2)
  prove every i in 0..8 {
    every lane in 0..8 {
      every bit in 0..64 {
        has_bit(words[i][lane], bit)
          == if first_stage == 0 {
            has_bit((old words)[bit % 8][lane], bit / 8 * 8 + i)
          } else {
            has_bit((old words)[bit / 8][lane], i * 8 + bit % 8)
          }
      }
    }
  } by {
    w = old words
    prove words[i][lane] == thrice(
      w[0][lane],
      w[1][lane],
      w[2][lane],
      w[3][lane],
      w[4][lane],
      w[5][lane],
      w[6][lane],
      w[7][lane],
      i,
      first_stage,
    )

    three_trades(
      w[0][lane],
      w[1][lane],
      w[2][lane],
      w[3][lane],
      w[4][lane],
      w[5][lane],
      w[6][lane],
      w[7][lane],
      i,
      bit,
    )
  }
}

// Words that are `apart` trade the halves of their groups of bits.
inline fn trade(edit words: [[u64; 8]; 8], apart: Int, stage: Int) {
  proved require apart == 1 or apart == 2 or apart == 4, 0 <= stage < 6
  claim has_traded(words, old words, apart, stage, 8, 0)

  (shift, low) = (1 << stage, low_halves[stage])
  for i in 0..8 {
    invariant has_traded(words, old words, apart, stage, i, 0)

    if i / apart % 2 == 0 {
      j = i + apart
      for lane in 0..8 {
        invariant has_traded(words, old words, apart, stage, i, lane)

        traded = ((words[i][lane] >> shift) ^ words[j][lane]) & low
        words[j][lane] ^= traded
        words[i][lane] ^= traded <<% shift
      }
    }
  }
}

// Returns the first `rows` rows of the `count` columns that have a bit in the last of those rows.
// `columns` are all of this matrix's, in whole blocks.
pub simd fn BitRows.under_last(self, rows: Size, count: Size, columns: [Column]) -> BitRows {
  require 1 <= rows <= 64

  // No column that has the last row is lost or repeated, and no other is kept.
  claim if @is_row(rows - 1, columns) {
    every set: List<Row> {
      if is_below(set, rows) {
        result.count(set)
          == columns.count(column => has_bit(column, rows - 1) and has_bits(column, set))
      }
    }
  }

  var kept = BitRows(rows, count), chosen = [u64(0); 2 * block_bits], size: Size = 0, done: Size = 0
  for at, block in @row(u32(rows - 1)) {
    invariant kept.is_filling(rows, done, chosen, size, @picked(rows - 1, columns, at * block_bits))

    from = columns[at * block_bits..(at + 1) * block_bits]
    spec (before, had) = (chosen, size)
    pick(block, from, edit chosen, edit size)
    proof picked_by_blocks(self, rows - 1, columns, at, block_bits)
    spec all = @picked(rows - 1, columns, (at + 1) * block_bits)
    prove kept.is_filling(rows, done, chosen, size, all)
    if size >= block_bits {
      kept.set_columns(rows, done, chosen[..block_bits])
      size -= block_bits
      chosen.copy_items(block_bits, 0, size)
      done += 1
    }
  }

  kept.set_columns(rows, done, chosen[..size])
  spec picked = @picked(rows - 1, columns, @size * block_bits)
  prove kept.has_columns(rows, picked)
  proof if @is_row(rows - 1, columns) {
    prove every set: List<Row> {
      if is_below(set, rows) {
        kept.count(set)
          == columns.count(column => has_bit(column, rows - 1) and has_bits(column, set))
      }
    } by {
      count_of_columns(kept, rows, picked, set)
      picked_count(self, rows - 1, columns, set)
    }
  }

  kept
}

// Adds the columns that have a bit in the block to the first `size` of `chosen`.
inline fn pick(
  block: Block,
  columns: [Column],
  edit chosen: [Column; 2 * block_bits],
  edit size: Size,
) {
  claim has_picked(old chosen, old size, chosen, size, picked_in(block, columns, block_bits))

  for lane in 0..8 {
    var bits = block.load_le64(8 * lane)

    spec var next = 0
    while bits != 0 {
      invariant every k in 0..64 {
        has_bit(bits, k) == (k >= next and is_set(block, 64 * lane + k))
      }

      invariant has_picked(
        old chosen,
        old size,
        chosen,
        size,
        picked_in(block, columns, 64 * lane + next),
      )

      bit = masks.first_set_bit(bits)

      proof none_picked(block, columns, 64 * lane + next, 64 * lane + bit)
      chosen[size] = columns[bit * 8 + lane]
      size += 1
      bits = masks.clear_first_set_bit(bits)
      spec next = bit + 1
    }

    proof none_picked(block, columns, 64 * lane + next, 64 * lane + 64)
  }
}

// A count for each pair of one of `members[first..]` with a member before it.
pub type PairCounts { members: Size, first: Size, counts: List<Size> }

// What lets a count be given up: a pair is only wanted if it reaches `least`, and `totals` has each
// member's own count, from `first` on.
pub data Wanted { least: Size, totals: [Size] }

pub spec fn PairCounts.get(self, later: Int, earlier: Int) -> Int {
  cell(@counts, @members, later - @first, earlier)
}

// Counts the columns that have a bit in both of a pair, and in all of the `common` rows. If only
// some pairs are wanted, the count for any other may be too low.
pub fn BitRows.count_pairs(
  self,
  common: [Row],
  members: [Row],
  first: Size,
  wanted: Wanted? = none,
) -> PairCounts {
  require first <= members.size
  claim every later in first..members.size {
    every earlier in 0..later {
      given = result.get(later, earlier)
      exact = @count(common + [members[later], members[earlier]])
      if wanted is some(only) {
        // No wanted pair is given up, unless its member's total was understated.
        if (only.totals.get(later - first) else 0) >= @count(common + [members[later]]) {
          given == exact or given < exact < only.least
        }
      } else {
        given == exact
      }
    }
  }

  mask = @intersection(common)
  var counts: List<Size> = List.filled((members.size - first) * members.size, 0)

  // The tiles are cut from the end, so that the one with spare rows has the fewest to meet.
  var end = members.size
  while end > max(first, 1) {
    invariant first <= end <= members.size and counts.size == (members.size - first) * members.size
    invariant every at in 0..(end - first) * members.size { counts[at] == 0 }
    invariant every later in end..members.size {
      every earlier in 0..later {
        @is_enough(
          cell(counts, members.size, later - first, earlier),
          members[later],
          members[earlier],
          mask,
          least_of(wanted),
          total_of(wanted, later - first),
        )
      }
    }

    down = max(end - side, first)
    (least, totals) = if wanted is some(only) {
      (only.least, only.totals[down - first..end - first])
    } else {
      (0, [])
    }

    edit sums = counts[(down - first) * members.size..(end - first) * members.size]
    @count_strip(members, down, end, mask, Wanted { least, totals }, edit sums)

    end = down
  }

  prove every later in first..members.size {
    every earlier in 0..later {
      @shared(members[later], members[earlier], mask, @size)
        == @count(common + [members[later], members[earlier]])
    }
  } by {
    shared_columns(
      self,
      common,
      mask,
      members[later],
      members[earlier],
      common + [members[later], members[earlier]],
    )
  }

  prove every later in first..members.size {
    @shared(members[later], members[later], mask, @size) == @count(common + [members[later]])
  } by {
    shared_columns(self, common, mask, members[later], members[later], common + [members[later]])
  }

  PairCounts { members: members.size, first, counts }
}

// Counts the pairs whose later member is one of `down..end`. `sums` has a row for each of those.
inline fn BitRows.count_strip(
  self,
  members: [Row],
  down: Size,
  end: Size,
  mask: [Block],
  wanted: Wanted,
  edit sums: [Size],
) {
  proved require down < end <= members.size, end - down <= side, mask.size == @size
  proved require sums.size == (end - down) * members.size, every sum in sums { sum == 0 }
  proved require wanted.totals.size == end - down or wanted.totals.is_empty()
  claim every i in 0..end - down {
    every j in 0..down + i {
      @is_enough(
        cell(sums, members.size, i, j),
        members[down + i],
        members[j],
        mask,
        wanted.least,
        wanted.totals.get(i),
      )
    }
  }

  later = members[down..end]
  width = members.size

  // The first columns are counted for every pair, and for each later member with itself.
  head = head_size(@size, wanted.least, wanted.totals.max() else 0)
  met = if head < @size { end } else { end - 1 }
  for across in 0..met by side {
    invariant every i in 0..later.size {
      every j in 0..width {
        cell(sums, width, i, j)
          == if j < min(across, met) { @shared(later[i], members[j], mask, head) } else { 0 }
      }
    }

    @add_tile(later, members, across, min(across + side, met), mask, 0, head, edit sums)
  }

  prove every i in 0..later.size {
    every j in 0..met {
      cell(sums, width, i, j) == @shared(later[i], members[j], mask, head)
    }
  }

  if head == @size { return }

  // A pair can gain no more than the bits that its later member has left.
  var left: [Int; side] = [0; side]
  for i, total in wanted.totals {
    invariant every k in 0..i {
      left[k] == wanted.totals[k] - @shared(later[k], later[k], mask, head)
    }

    left[i] = total - sums[i * width + down + i]
  }

  prove every i in 0..later.size {
    every j in 0..end {
      0
        <= @shared(later[i], members[j], mask, @size) - @shared(later[i], members[j], mask, head)
        <= @shared(later[i], later[i], mask, @size) - @shared(later[i], later[i], mask, head)
    }
  } by {
    gain_is_bounded(self, later[i], members[j], mask, head, @size)
  }

  for across in 0..end - 1 by side {
    invariant every i in 0..later.size {
      every j in 0..down + i {
        if j < across {
          @is_enough(
            cell(sums, width, i, j),
            later[i],
            members[j],
            mask,
            wanted.least,
            wanted.totals.get(i),
          )
        } else {
          cell(sums, width, i, j) == @shared(later[i], members[j], mask, head)
        }
      }
    }

    if most_in_tile(sums, width, left, down, later.size, across) < wanted.least { continue }
    @add_tile(later, members, across, min(across + side, end - 1), mask, head, @size, edit sums)
  }
}

// Returns the most that any of a tile's pairs could reach.
inline fn most_in_tile(
  sums: [Size],
  width: Size,
  left: [Int; side],
  down: Size,
  rows: Size,
  across: Size,
) -> Int {
  require rows <= side
  claim every i in 0..rows {
    every j in across..min(across + side, down + i) { cell(sums, width, i, j) + left[i] <= result }
  }

  var most = 0
  for i in 0..rows {
    spec before = most
    for j in across..min(across + side, down + i) {
      invariant most >= before

      most = max(most, sums[i * width + j] + left[i])
    }
  }

  most
}

// Returns after how many blocks a row with `total` bits will have too few left for most pairs to
// reach `least`. It's all of them if stopping there would save too little.
fn head_size(blocks: Size, least: Size, total: Size) -> Size {
  claim result <= blocks, total > 0 or result == blocks

  saved = if total == 0 { 0 } else { blocks * min(least, total) * 3 / (4 * total) }
  if saved < 4 { blocks } else { blocks - saved }
}

// Adds the counts in the blocks `from..to`, for each of `later` with the members `across..end`.
// `sums` has a row for each of `later`.
inline fn BitRows.add_tile(
  self,
  later: [Row],
  members: [Row],
  across: Size,
  end: Size,
  mask: [Block],
  from: Size,
  to: Size,
  edit sums: [Size],
) {
  proved require 1 <= later.size <= side, across < end <= members.size, end - across <= side
  proved require from <= to <= mask.size, sums.size == later.size * members.size
  claim @has_added(later, members, across, end, mask, from, to, old sums, sums)

  earlier = members[across..end]
  for start in from..to by tile.most_blocks {
    invariant @has_added(later, members, across, end, mask, from, min(start, to), old sums, sums)

    stop = min(start + tile.most_blocks, to)
    (left, right) = (@starts(later, start), @starts(earlier, start))
    found = tile.count(@blocks, left, right, mask[start..stop])
    prove every i in 0..later.size {
      every j in across..end {
        found[i][j - across]
          == @shared(later[i], members[j], mask, stop) - @shared(later[i], members[j], mask, start)
      }
    } by {
      prove left[i] == later[i] * @stride + start
        and right[j - across] == members[j] * @stride + start
    }

    add_found(found, later.size, across, end, members.size, edit sums)
  }
}

inline fn add_found(
  found: tile.Counts,
  rows: Size,
  across: Size,
  end: Size,
  width: Size,
  edit sums: [Size],
) {
  proved require rows <= side, across <= end <= width, end - across <= side
  claim has_found(found, across, end, width, old sums, sums, rows, 0)

  for i in 0..rows {
    invariant has_found(found, across, end, width, old sums, sums, i, 0)

    for j in across..end { sums[i * width + j] += found[i][j - across] }
  }
}

// Returns the count for each of the members before this one.
pub fn PairCounts.of(self, later: Size) -> [Size] {
  claim result.size == later, every earlier, count in result { count == @get(later, earlier) }

  start = (later - @first) * @members
  @counts[start..start + later]
}

// Adds the counts to `sums`, which has a list for each member from the very first.
pub fn PairCounts.add_to(self, edit sums: [List<Size>]) {
  claim every at, own in sums { @is_added(at, (old sums)[at], own, at) }

  for at in 0..sums.size {
    edit own = sums[at]
    for other, count in @of(at) {
      invariant @is_added(at, (old sums)[at], own, other)

      own[other] += count
    }
  }
}

// A member's first `end` counts have been added to its sums.
pub spec fn PairCounts.is_added(self, later: Int, before: [Size], sums: [Size], end: Int) -> Bool {
  sums.size == before.size and every other, sum in sums {
    sum == before[other] + if other < end { @get(later, other) } else { 0 }
  }
}

// If there are fewer than four rows, the last fills the spare places.
inline fn BitRows.starts(self, rows: [Row], block: Size) -> Starts {
  claim every i in 0..min(side, rows.size) { result[i] == rows[i] * @stride + block }

  var starts: Starts = [0; side]
  for i in 0..side {
    starts[i] = Int(rows[min(i, rows.size - 1)]) * @stride + block
  }

  starts
}

simd fn BitRows.intersection(self, rows: [Row]) -> List<Block> {
  claim @is_intersection(rows, result)

  var mask = if rows.is_empty() { List.filled(@size, [u8(255); 64]) } else { copy @row(rows[0]) }
  for next in min(1, rows.size)..rows.size {
    invariant @is_intersection(rows[..next], mask)

    spec before = mask
    for at, block in @row(rows[next]) {
      invariant every k in 0..at {
        every bit in 0..block_bits {
          is_set(mask[k], bit) == (is_set(before[k], bit) and is_set(@block(rows[next], k), bit))
        }
      }

      keep_shared(edit mask[at], block)
    }
  }

  mask
}

inline fn keep_shared(edit kept: Block, block: Block) {
  claim every bit in 0..block_bits {
    is_set(kept, bit) == (is_set(old kept, bit) and is_set(block, bit))
  }

  for lane in 0..64 { kept[lane] &= block[lane] }
}
