// Why each partner's row has a bit for just the anchor's receipts that it's on.
part of index

spec fn are_collected(columns: [Column], lists: [[u8]], width: Int, receipts: [Kept]) -> Bool {
  require width > 0

  columns.size == receipts.size
    and (every at, column in columns { column == receipts[at].column })
    and all_listed(lists, width, lists.size) == joined_lists(receipts)
}

// Each receipt's list ends with the anchor.
spec fn are_cut(receipts: [Kept], anchor: Product) -> Bool {
  every receipt in receipts {
    is_increasing(receipt.list) and receipt.list.last() == anchor
  }
}

spec fn Projection.has_partners(self, receipts: [Kept], anchor: Product, min_count: Int) -> Bool {
  every product: Product {
    if product < anchor and count_in(receipts, [product]) >= min_count { @products.has(product) }
  }
}

spec fn Projection.counts(self, receipts: [Kept]) -> Bool {
  every rows: List<Row> {
    if @can_count(rows) { @rows.count(rows) == count_in(receipts, @products_at(rows)) }
  }
}

proof fn listed_once(receipts: [Kept], anchor: Product, product: Product) {
  require are_cut(receipts, anchor), product >= staples
  claim joined_lists(receipts).count_of(product) >= count_in(receipts, [product])
  claim joined_lists(receipts).count_of(anchor) >= receipts.size

  if receipts.last() is some(last) {
    earlier = receipts[..receipts.size - 1]
    listed_once(earlier, anchor, product)
    count_of_positive(last.list, anchor)
  }
}

// Whether the product is listed after just `column` anchors.
spec fn is_on(listed: [Product], anchor: Product, product: Product, column: Int) -> Bool {
  last = listed.last() else return false
  earlier = listed[..listed.size - 1]
  is_on(earlier, anchor, product, column)
    or (last == product and earlier.count_of(anchor) == column)
}

proof fn on_one_more(
  earlier: [Product],
  list: [Product],
  anchor: Product,
  product: Product,
  column: Int,
) {
  require not list.has(anchor)
  claim is_on(earlier + list, anchor, product, column)
    == (is_on(earlier, anchor, product, column)
      or (list.has(product) and earlier.count_of(anchor) == column))
  claim (earlier + list).count_of(anchor) == earlier.count_of(anchor)

  if list.last() is some(last) {
    on_one_more(earlier, list[..list.size - 1], anchor, product, column)
  }
}

proof fn on_its_receipt(receipts: [Kept], anchor: Product, product: Product, column: Int) {
  require are_cut(receipts, anchor), product != anchor
  claim is_on(joined_lists(receipts), anchor, product, column)
    == (receipts.get(column) is some(receipt) and receipt.list.has(product))
  claim joined_lists(receipts).count_of(anchor) == receipts.size

  if receipts.last() is some(last) {
    (earlier, others) = (receipts[..receipts.size - 1], last.list[..last.list.size - 1])
    on_its_receipt(earlier, anchor, product, column)
    on_one_more(joined_lists(earlier), others, anchor, product, column)
  }
}

proof fn rows_count(projection: Projection, receipts: [Kept], anchor: Product) {
  spec size = projection.rows.size * tile.block_bits
  spec last = projection.products.size - 1

  require projection.ends_with(anchor),
    anchor >= staples,
    are_cut(receipts, anchor),
    receipts.size <= size
  require every row in 0..last {
    every column in 0..size {
      projection.rows.has(row, column)
        == (column < receipts.size and receipts[column].has(projection.products[row]))
    }
  }

  require every column in 0..size { projection.rows.has(last, column) }

  claim projection.counts(receipts)

  prove every rows: List<Row> {
    if projection.can_count(rows) {
      projection.rows.count(rows) == count_in(receipts, projection.products_at(rows))
    }
  } by {
    set = projection.products_at(rows)
    prove every column in 0..size {
      projection.rows.has_all(rows, column)
        == (column < receipts.size and every product in set { receipts[column].has(product) })
    } by {
      prove if column < receipts.size {
        every at, row in rows {
          projection.rows.has(row, column) == receipts[column].has(set[at])
        }
      }
    }

    bit_rows.count_by_position(
      receipts,
      size,
      receipt => every product in set { receipt.has(product) },
      column => projection.rows.has_all(rows, column),
    )
  }
}

// The partners' rows have gained a bit for each time that one is in `listed`, and that's all.
spec fn has_set(rows: BitRows, before: BitRows, products: [Product], listed: [Product]) -> Bool {
  every row: Row {
    every column in 0..rows.size * tile.block_bits {
      rows.has(row, column)
        == (before.has(row, column)
          or (staples <= row < products.size - 1
            and is_on(listed, products[products.size - 1], products[row], column)))
    }
  }
}

// The rows that were begun with, and what has been listed so far.
spec data Progress { products: List<Product>, before: BitRows, seen: List<Product> }

spec fn has_rows(row_of: [Row], products: [Product], end: Int) -> Bool {
  require end <= products.size

  (every row in staples..end {
    products[row] >= row_of.size or row_of.get(products[row]) == u32.of(row)
  })
    and every product, row in row_of {
      row == 0 or (staples <= row < end and products[row] == product)
    }
}

// It's the product's own row if that's a partner, and otherwise 0.
spec fn is_row_of(own: Row, products: [Product], product: Product) -> Bool {
  (own == 0 or staples <= own < products.size - 1)
    and every row in staples..products.size - 1 { (products[row] == product) == (row == own) }
}

spec fn Partners.may_have(self, product: Product) -> Bool {
  product <= @last_before or @last_few.has(product)
}

spec fn Partners.are(self, products: [Product]) -> Bool {
  @products == products
    and is_increasing(products)
    and products.last() == @anchor
    and has_rows(@row_of, products, products.size - 1)
    and every row in staples..products.size - 1 { @may_have(products[row]) }
}

proof fn one_set(
  partners: Partners,
  had: BitRows,
  rows: BitRows,
  before: BitRows,
  products: [Product],
  seen: [Product],
  product: Product,
  own: Row,
) {
  require partners.are(products), has_set(had, before, products, seen), rows.size == had.size
  require is_row_of(own, products, product)
  require every row: Row {
    every column in 0..rows.size * tile.block_bits {
      rows.has(row, column)
        == (had.has(row, column)
          or (own != 0 and row == own and column == seen.count_of(partners.anchor)))
    }
  }

  claim has_set(rows, before, products, seen + [product])
}

proof fn none_to_set(
  partners: Partners,
  rows: BitRows,
  progress: Progress,
  run: [u8],
  width: Int,
  from: Int,
  to: Int,
) {
  require 0 <= from <= to,
    partners.are(progress.products),
    every k in from..to { not partners.may_have(listed_at(run, width, k)) }
  require has_set(
    rows,
    progress.before,
    progress.products,
    progress.seen + products_in(run, width, from),
  )
  decreases to
  claim has_set(
    rows,
    progress.before,
    progress.products,
    progress.seen + products_in(run, width, to),
  )

  if from < to {
    none_to_set(partners, rows, progress, run, width, from, to - 1)
  }
}

proof fn anchors_in_run(
  seen: [Product],
  run: [u8],
  width: Int,
  anchor: Product,
  ends: u64,
  end: Int,
) {
  require 0 <= end <= 64,
    every k in 0..end { has_bit(ends, k) == (listed_at(run, width, k) == anchor) }
  claim (seen + products_in(run, width, end)).count_of(anchor)
    == seen.count_of(anchor) + bits.ones_below(ends, end)

  if end > 0 { anchors_in_run(seen, run, width, anchor, ends, end - 1) }
}
