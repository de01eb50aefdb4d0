// Why each row of a projection has a bit for just the anchor's receipts that its product is on.
part of index

spec fn are_collected(columns: [Column], lists: [[u8]], width: Int, receipts: [Kept]) -> Bool {
  require width > 0

  columns.size == receipts.size
    and (every at, column in columns { column == receipts[at].column })
    and all_listed(lists, width, lists.size) == joined_lists(receipts)
}

// Each receipt's list ends with the anchor.
spec fn are_cut(receipts: [Kept], anchor: Product) -> Bool {
  every receipt in receipts {
    is_increasing(receipt.list) and receipt.list.last() == anchor
  }
}

spec fn Projection.has_partners(self, receipts: [Kept], anchor: Product, min_count: Int) -> Bool {
  every product: Product {
    if product < anchor and count_in(receipts, [product]) >= min_count { @products.has(product) }
  }
}

spec fn Projection.counts(self, receipts: [Kept]) -> Bool {
  every rows: List<Row> {
    if @can_count(rows) { @rows.count(rows) == count_in(receipts, @products_at(rows)) }
  }
}

proof fn listed_once(receipts: [Kept], anchor: Product, product: Product) {
  require are_cut(receipts, anchor), product >= staples
  claim joined_lists(receipts).count_of(product) >= count_in(receipts, [product])
  claim joined_lists(receipts).count_of(anchor) >= receipts.size

  if receipts.last() is some(last) {
    earlier = receipts[..receipts.size - 1]
    listed_once(earlier, anchor, product)
    count_of_positive(last.list, anchor)
  }
}

proof fn on_one_more(
  earlier: [Product],
  list: [Product],
  anchor: Product,
  product: Product,
  column: Int,
) {
  require not list.has(anchor)
  claim is_on(earlier + list, anchor, product, column)
    == (is_on(earlier, anchor, product, column)
      or (list.has(product) and earlier.count_of(anchor) == column))
  claim (earlier + list).count_of(anchor) == earlier.count_of(anchor)

  if list.last() is some(last) {
    on_one_more(earlier, list[..list.size - 1], anchor, product, column)
  }
}

proof fn on_its_receipt(receipts: [Kept], anchor: Product, product: Product, column: Int) {
  require are_cut(receipts, anchor), product != anchor
  claim is_on(joined_lists(receipts), anchor, product, column)
    == (receipts.get(column) is some(receipt) and receipt.list.has(product))
  claim joined_lists(receipts).count_of(anchor) == receipts.size

  if receipts.last() is some(last) {
    (earlier, others) = (receipts[..receipts.size - 1], last.list[..last.list.size - 1])
    on_its_receipt(earlier, anchor, product, column)
    on_one_more(joined_lists(earlier), others, anchor, product, column)
  }
}

proof fn rows_count(projection: Projection, receipts: [Kept], anchor: Product) {
  spec size = projection.rows.size * tile.block_bits
  spec last = projection.products.size - 1

  require projection.ends_with(anchor),
    anchor >= staples,
    are_cut(receipts, anchor),
    receipts.size <= size
  require every row in 0..last {
    every column in 0..size {
      projection.rows.has(row, column)
        == (column < receipts.size and receipts[column].has(projection.products[row]))
    }
  }

  require every column in 0..size { projection.rows.has(last, column) }

  claim projection.counts(receipts)

  prove every rows: List<Row> {
    if projection.can_count(rows) {
      projection.rows.count(rows) == count_in(receipts, projection.products_at(rows))
    }
  } by {
    set = projection.products_at(rows)
    prove every column in 0..size {
      projection.rows.has_all(rows, column)
        == (column < receipts.size and every product in set { receipts[column].has(product) })
    } by {
      prove if column < receipts.size {
        every at, row in rows {
          projection.rows.has(row, column) == receipts[column].has(set[at])
        }
      }
    }

    bit_rows.count_by_position(
      receipts,
      size,
      receipt => every product in set { receipt.has(product) },
      column => projection.rows.has_all(rows, column),
    )
  }
}
