// Why each partner's row gains a bit for just the columns in which it's listed.
part of partners

// Whether the product is listed after just `column` anchors.
pub spec fn is_on(listed: [Product], anchor: Product, product: Product, column: Int) -> Bool {
  last = listed.last() else return false
  earlier = listed[..listed.size - 1]
  is_on(earlier, anchor, product, column)
    or (last == product and earlier.count_of(anchor) == column)
}

// The partners' rows have gained a bit for each time that one is in `listed`, and that's all.
pub spec fn has_set(
  rows: BitRows,
  before: BitRows,
  products: [Product],
  listed: [Product],
) -> Bool {
  every row: Row {
    every column in 0..rows.size * tile.block_bits {
      rows.has(row, column)
        == (before.has(row, column)
          or (staples <= row < products.size - 1
            and is_on(listed, products[products.size - 1], products[row], column)))
    }
  }
}

// The rows that were begun with, and what has been listed so far.
spec data Progress { products: List<Product>, before: BitRows, seen: List<Product> }

spec fn has_rows(row_of: [Row], products: [Product], end: Int) -> Bool {
  require end <= products.size

  (every row in staples..end {
    products[row] >= row_of.size or row_of.get(products[row]) == u32.of(row)
  })
    and every product, row in row_of {
      row == 0 or (staples <= row < end and products[row] == product)
    }
}

// It's the product's own row if that's a partner, and otherwise 0.
spec fn is_row_of(own: Row, products: [Product], product: Product) -> Bool {
  (own == 0 or staples <= own < products.size - 1)
    and every row in staples..products.size - 1 { (products[row] == product) == (row == own) }
}

spec fn Partners.may_have(self, product: Product) -> Bool {
  product <= @last_before or @last_few.has(product)
}

spec fn Partners.are(self, products: [Product]) -> Bool {
  @products == products
    and is_increasing(products)
    and products.last() == @anchor
    and has_rows(@row_of, products, products.size - 1)
    and every row in staples..products.size - 1 { @may_have(products[row]) }
}

proof fn one_set(
  partners: Partners,
  had: BitRows,
  rows: BitRows,
  before: BitRows,
  products: [Product],
  seen: [Product],
  product: Product,
  own: Row,
) {
  require partners.are(products), has_set(had, before, products, seen), rows.size == had.size
  require is_row_of(own, products, product)
  require every row: Row {
    every column in 0..rows.size * tile.block_bits {
      rows.has(row, column)
        == (had.has(row, column)
          or (own != 0 and row == own and column == seen.count_of(partners.anchor)))
    }
  }

  claim has_set(rows, before, products, seen + [product])
}

proof fn none_to_set(
  partners: Partners,
  rows: BitRows,
  progress: Progress,
  run: [u8],
  width: Int,
  from: Int,
  to: Int,
) {
  require 0 <= from <= to,
    partners.are(progress.products),
    every k in from..to { not partners.may_have(listed_at(run, width, k)) }
  require has_set(
    rows,
    progress.before,
    progress.products,
    progress.seen + products_in(run, width, from),
  )
  decreases to
  claim has_set(
    rows,
    progress.before,
    progress.products,
    progress.seen + products_in(run, width, to),
  )

  if from < to {
    none_to_set(partners, rows, progress, run, width, from, to - 1)
  }
}

proof fn anchors_in_run(
  seen: [Product],
  run: [u8],
  width: Int,
  anchor: Product,
  ends: u64,
  end: Int,
) {
  require 0 <= end <= 64,
    every k in 0..end { has_bit(ends, k) == (listed_at(run, width, k) == anchor) }
  claim (seen + products_in(run, width, end)).count_of(anchor)
    == seen.count_of(anchor) + bits.ones_below(ends, end)

  if end > 0 { anchors_in_run(seen, run, width, anchor, ends, end - 1) }
}
