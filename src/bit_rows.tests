import random

// Each column is a word, whose bit r stands for row r.
fn matrix_of(columns: [u16]) -> BitRows {
  var rows = BitRows(16, columns.size)
  for column, bits in columns {
    for row in 0..16 {
      if (bits >> row) & 1 == 1 { rows.set(u32(row), column) }
    }
  }

  rows
}

fn has_rows(column: u16, rows: [Row]) -> Bool { rows.all(row => (column >> Int(row)) & 1 == 1) }

fn expect_plain_counts(columns: [u16], common: [Row], members: [Row], first: Size) {
  var expected = List<(Int, Int, Int)>(), found = List<(Int, Int, Int)>()
  for later in first..members.size {
    for earlier in 0..later {
      rows = common + [members[later], members[earlier]]
      expected.push((later, earlier, columns.count(column => has_rows(column, rows))))
    }
  }

  var counts = PairCounts(copy common, copy members, first)
  for stripe in columns.chunks(stripe_columns) { counts.add(matrix_of(stripe)) }
  counts.each((later, earlier, count) => { found.push((later, earlier, count)) })
  expect found == expected
}

type TestRow = u32 where it < 16

test "pair counts match a plain pass" (
  columns: List<u16>,
  common: List<TestRow>,
  members: List<TestRow>,
  skipped: u8,
) {
  first = Int(skipped) % (members.size / side + 1) * side
  expect_plain_counts(
    columns,
    common.first_items(2).map(row => u32(row)),
    members.map(row => u32(row)),
    first,
  )
}

test "no column is lost at the edge of a block or a stripe" {
  size = each(511, 512, 513, stripe_columns, stripe_columns + 1)
  var rng = random.new(7)
  var columns = List.filled_by(size, _ => u16(rng.below(1 << 16)))
  columns[size - 1] = 0xffff
  expect_plain_counts(columns, [15], [3, 1, 4, 0, 5, 9], 4)
}
