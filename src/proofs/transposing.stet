// Why trading corners turns columns into rows.
part of bit_rows

// The block has bit `row` of each of these columns.
spec fn is_row_of(block: Block, columns: [Column], row: Int) -> Bool {
  every column in 0..block_bits {
    has_column(block, column) == has_bit(columns.get(column) else 0, row)
  }
}

// So many blocks of the first `rows` rows have been written from the columns, and no others.
spec fn BitRows.has_written(
  self,
  before: BitRows,
  rows: Int,
  first: Int,
  blocks: Int,
  columns: [Column],
) -> Bool {
  every row: Row {
    every at in 0..@size {
      if row < rows and first <= at < first + blocks {
        every column in 0..block_bits {
          has_column(@block(row, at), column)
            == has_bit(columns.get((at - first) * block_bits + column) else 0, row)
        }
      } else {
        @block(row, at) == before.block(row, at)
      }
    }
  }
}

spec fn has_rows(
  blocks: [Block],
  before: [Block],
  stride: Int,
  at: Int,
  columns: [Column],
  rows: Int,
) -> Bool {
  every row: Row {
    every k in 0..stride {
      if row < rows and k == at {
        blocks.get(row * stride + k) is some(block) and is_row_of(block, columns, row)
      } else {
        blocks.get(row * stride + k) == before.get(row * stride + k)
      }
    }
  }
}

spec fn is_halfway(words: [u64; 8], columns: [Column], k: Int) -> Bool {
  require columns.size == block_bits, 0 <= k < 64

  every lane in 0..8 {
    every bit in 0..64 {
      has_bit(words[lane], bit)
        == has_bit(columns[(bit / 8 * 8 + k % 8) * 8 + lane], k / 8 * 8 + bit % 8)
    }
  }
}

proof fn column_in_word(block: Block, lane: Int, bit: Int) {
  require 0 <= lane < 8, 0 <= bit < 64
  claim has_column(block, bit * 8 + lane) == has_bit(block.load_le64(8 * lane), bit)
}

// What becomes of the first of two words that trade, or of the second.
spec fn once(first: u64, second: u64, is_first: Bool, stage: Int) -> u64 {
  require 0 <= stage < 6

  traded = ((first >> (1 << stage)) ^ second) & low_halves[stage]
  if is_first { first ^ (traded <<% (1 << stage)) } else { second ^ traded }
}

spec fn twice(a: u64, b: u64, c: u64, d: u64, i: Int, stage: Int) -> u64 {
  require 0 <= stage <= 3

  once(once(a, b, i % 2 == 0, stage), once(c, d, i % 2 == 0, stage), i % 4 < 2, stage + 1)
}

spec fn thrice(
  a: u64,
  b: u64,
  c: u64,
  d: u64,
  e: u64,
  f: u64,
  g: u64,
  h: u64,
  i: Int,
  stage: Int,
) -> u64 {
  require 0 <= stage <= 3

  once(twice(a, b, c, d, i, stage), twice(e, f, g, h, i, stage), i < 4, stage + 2)
}

spec fn one_of(a: u64, b: u64, c: u64, d: u64, e: u64, f: u64, g: u64, h: u64, i: Int) -> u64 {
  if i == 0 {
    a
  } else if i == 1 {
    b
  } else if i == 2 {
    c
  } else if i == 3 {
    d
  } else if i == 4 {
    e
  } else if i == 5 {
    f
  } else if i == 6 {
    g
  } else {
    h
  }
}

proof fn three_trades(
  a: u64,
  b: u64,
  c: u64,
  d: u64,
  e: u64,
  f: u64,
  g: u64,
  h: u64,
  i: Int,
  bit: Int,
) {
  require 0 <= i < 8, 0 <= bit < 64
  claim has_bit(thrice(a, b, c, d, e, f, g, h, i, 0), bit)
    == has_bit(one_of(a, b, c, d, e, f, g, h, bit % 8), bit / 8 * 8 + i) by bits
  claim has_bit(thrice(a, b, c, d, e, f, g, h, i, 3), bit)
    == has_bit(one_of(a, b, c, d, e, f, g, h, bit / 8), i * 8 + bit % 8) by bits
}

// The pairs before `pairs` have traded, and so have some lanes of that one.
spec fn has_traded(
  words: [[u64; 8]; 8],
  before: [[u64; 8]; 8],
  apart: Int,
  stage: Int,
  pairs: Int,
  lanes: Int,
) -> Bool {
  require apart == 1 or apart == 2 or apart == 4, 0 <= stage < 6

  every k in 0..8 {
    every lane in 0..8 {
      is_first = if apart == 1 { k % 2 == 0 } else if apart == 2 { k % 4 < 2 } else { k < 4 }
      i = if is_first { k } else { k - apart }
      words[k][lane]
        == if i < pairs or (i == pairs and lane < lanes) {
          once(before[i][lane], before[i + apart][lane], is_first, stage)
        } else {
          before[k][lane]
        }
    }
  }
}
