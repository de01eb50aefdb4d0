import random

// Each column is a word, whose bit r stands for row r.
fn matrix_of(columns: [u16]) -> BitRows {
  var rows = BitRows(16, columns.size)
  for column, bits in columns {
    for row in 0..16 {
      if (bits >> row) & 1 == 1 { rows.set(u32(row), column) }
    }
  }

  rows
}

fn has_rows(column: u16, rows: [Row]) -> Bool { rows.all(row => (column >> Int(row)) & 1 == 1) }

fn expect_plain_counts(columns: [u16], common: [Row], members: [Row], first: Size) {
  var expected = List<(Int, Int, Int)>(), found = List<(Int, Int, Int)>()
  for later in first..members.size {
    for earlier in 0..later {
      rows = common + [members[later], members[earlier]]
      expected.push((later, earlier, columns.count(column => has_rows(column, rows))))
    }
  }

  counts = matrix_of(columns).count_pairs(common, members, first)
  for later in first..members.size {
    for earlier, count in counts.of(later) { found.push((later, earlier, count)) }
  }

  expect found == expected
}

type TestRow = u32 where it < 16

test "pair counts match a plain pass" (
  columns: List<u16>,
  common: List<TestRow>,
  members: List<TestRow>,
  skipped: u8,
) {
  first = Int(skipped) % (members.size + 1)
  expect_plain_counts(
    columns,
    common.first_items(2).map(row => u32(row)),
    members.map(row => u32(row)),
    first,
  )
}

test "no column is lost at the edge of a block, or of the most that a tile counts at once" {
  most_columns = tile.most_blocks * block_bits
  size = each(511, 512, 513, most_columns, most_columns + 1)
  var rng = random.new(7)
  var columns = List.filled_by(size, _ => u16(rng.below(1 << 16)))
  columns[size - 1] = 0xffff
  expect_plain_counts(columns, [15], [3, 1, 4, 0, 5, 9], 4)
}

// The plain version, which sets one bit at a time.
fn set_one_by_one(rows: Size, columns: [Column]) -> BitRows {
  var matrix = BitRows(rows, columns.size)
  for column, bits in columns {
    for row in 0..rows {
      if (bits >> row) & 1 == 1 { matrix.set(u32(row), column) }
    }
  }

  matrix
}

fn random_columns(size: Size) -> List<Column> {
  var rng = random.new(size)
  List.filled_by(size, _ => (u64(rng.below(1 << 32)) << 32) | u64(rng.below(1 << 32)))
}

test "transposing columns sets the same bits as going one by one" {
  columns = random_columns(each(0, 1, 512, 1100))
  rows = each(1, 9, 64)
  var matrix = BitRows(rows, columns.size)
  matrix.set_columns(rows, 0, columns)
  expect matrix == set_one_by_one(rows, columns)
}

test "dropping the columns that lack a row, and joining matrices, keep the counts under it" {
  columns = random_columns(each(512, 2560))
  rows = each(1, 10)
  whole = set_one_by_one(rows, columns)
  count = columns.count(column => (column >> (rows - 1)) & 1 == 1)
  kept = whole.under_last(rows, count, columns)
  members = List.filled_by(rows, row => u32(row))
  expected = whole.count_pairs([u32(rows - 1)], members, 0)
  twice = BitRows.joined(rows, [kept, BitRows(rows, 0), kept]).count_pairs([], members, 0)
  for later in 0..rows {
    expect twice.of(later) == expected.of(later).map(once => 2 * once)
  }
}

// The rows have from a half to a sixteenth of the bits, and they thin out or not along the way.
test "a count is only given up if it can't reach the least that's wanted" (seed: u8, least: u16) {
  var rng = random.new(seed)
  columns = List.filled_by(5000, column => {
    sparse = rng.below(1 << 16) | 0xf
    bits =
      u16(rng.below(1 << 16) & sparse & (rng.below(1 << 16) | 0x3f) & (rng.below(1 << 16) | 0x1ff))
    if column >= 4000 and seed % 2 == 0 { bits | 0x0c03 } else { bits }
  })

  matrix = matrix_of(columns)
  members = List.filled_by(14, row => u32(row + 1))
  first = Int(seed % 5)
  totals = members[first..].map(row => Size(columns.count(column => has_rows(column, [0, row]))))
  wanted = Wanted { least: Int(least) % 700, totals }
  (all, found) =
    (matrix.count_pairs([0], members, first), matrix.count_pairs([0], members, first, wanted))
  for later in first..members.size {
    for earlier, count in all.of(later) {
      given = found.of(later)[earlier]
      expect given == count or given < count < wanted.least
    }
  }
}
