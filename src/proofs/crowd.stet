// Why the receipts and the products that a crowd leaves out add nothing to its pairs.
part of crowd

spec fn as_kept(receipts: [CutReceipt], width: Int) -> List<Kept> {
  require width > 0
  claim result.size == receipts.size

  receipts.map(receipt => Kept {
    column: receipt.column,
    list: products_in(receipt.list, width, receipt.list.size / width),
  })
}

spec fn with_both(receipts: [Kept], a: Product, b: Product) -> Int {
  receipts.count(receipt => receipt.has(a) and receipt.has(b))
}

// Each pair of an anchor in `first..end` has the same count in both.
spec fn have_pairs_of(cut: [Kept], all: [Kept], first: Int, end: Int) -> Bool {
  (every receipt in cut {
    every product in receipt.list { product >= staples }
  })
    and every anchor: Product {
      every other: Product {
        if other < anchor and first <= anchor < end {
          with_both(cut, anchor, other) == with_both(all, anchor, other)
        }
      }
    }
}

// The rows have every column's staples, the lists of the first `end`, and `more` of the next one's.
spec fn has_bits_of(rows: BitRows, receipts: [Kept], end: Int, more: [Product]) -> Bool {
  every row: Row {
    every column in 0..rows.size * block_bits {
      rows.has(row, column)
        == (column < receipts.size
          and (has_bit(receipts[column].column, row)
            or (column < end and receipts[column].list.has(row))
            or (column == end and more.has(row))))
    }
  }
}

proof fn pair_in_rows(rows: BitRows, receipts: [Kept], a: Row, b: Row) {
  require has_bits_of(rows, receipts, receipts.size, []), rows.size * block_bits >= receipts.size
  require every receipt in receipts {
    every product in receipt.list { product >= staples }
  }

  claim rows.count([a, b]) == count_in(receipts, [a, b])

  bit_rows.count_by_position(
    receipts,
    rows.size * block_bits,
    receipt => every product in [a, b] { receipt.has(product) },
    column => rows.has_all([a, b], column),
  )
}

proof fn same_pair(
  cut: [Kept],
  all: [Kept],
  first: Int,
  end: Int,
  anchor: Product,
  other: Product,
) {
  require have_pairs_of(cut, all, first, end), other < anchor, first <= anchor < end
  claim count_in(cut, [anchor, other]) == count_in(all, [anchor, other])

  prove with_both(cut, anchor, other) == with_both(all, anchor, other)
}

// The first `size` products of a receipt's list are those below `end`.
proof fn one_receipt(
  part: Part,
  width: Int,
  cut: [Kept],
  first: Int,
  end: Int,
  at: Int,
  size: Int,
) {
  require part.is_sound(width),
    0 <= at < part.kept.size,
    first >= staples,
    have_pairs_of(cut, part.kept[..at], first, end)

  spec start = start_of(part.kept, at)
  spec receipt = part.kept[at]

  require 0 <= size <= receipt.list.size,
    every place in start..start + size { listed_at(part.lists, width, place) < end }
  require size == receipt.list.size or listed_at(part.lists, width, start + size) >= end

  spec has_any = size > 0 and listed_at(part.lists, width, start + size - 1) >= first
  claim have_pairs_of(
    if has_any {
      cut + [Kept { column: receipt.column, list: receipt.list[..size] }]
    } else {
      cut
    },
    part.kept[..at + 1],
    first,
    end,
  )
}
