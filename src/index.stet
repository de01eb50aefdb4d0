// Makes the bit rows for counting the sets that have a given rarest product, their anchor.
//
// Such a set can only be on a receipt that has its anchor. That's usually a small part of the pile,
// so the rows leave out the other receipts, whose bits would add nothing to any count.
import hint
import ./bit_rows { BitRows, Row }
import ./part { Gathered, Layout, Part, Totals, staples }
import ./receipts { Product, Receipts, Share }
import ./tally { Batch }

pub type Index {
  total: Size,
  counts: List<Size>,
  parts: List<Part>,

  // For each staple, how many receipts it shares with each one before it.
  pub readonly staple_pairs: List<List<Size>>,

  // For each product, how many products its receipts have, up to and including it.
  bits_with: List<Size>,
  all_bits: Size,
}

type Making { batch: Batch, share: Size, made: (Part, Totals)? = none }

pub fn Index.new(receipts: Receipts, take shares: List<Share>, layout: Layout) -> Index {
  var makings = List<Making>(), numberings = List<List<Product>>()
  for at, share in take shares {
    for batch in take share.batches { makings.push(Making { batch, share: at }) }
    numberings.push(take share.products)
  }

  // Each batch is freed as its part is made.
  makings.parallel_each((_, edit making) => {
    making.made =
      part.make(replace(edit making.batch, Batch.new()), numberings[making.share], layout)
  })

  counts = copy receipts.counts[..layout.products]
  var bits_with: List<Size> = List.filled(layout.products, 0), parts = List<Part>()
  var staple_pairs =
    List.filled_by(min(staples, layout.products), staple => List.filled(staple, Size(0)))
  for making in take makings {
    (made, totals) = take making.made else panic("each batch has been made into a part")
    for product, bits in totals.bits_with { bits_with[product] += bits }
    for staple, edit sums in staple_pairs {
      for other, count in totals.staple_pairs.of(staple) { sums[other] += count }
    }

    parts.push(made)
  }

  for staple, sums in staple_pairs { bits_with[staple] = counts[staple] + sums.sum() }
  all_bits = counts.sum()
  Index { total: receipts.total, counts, parts, staple_pairs, bits_with, all_bits }
}

// Returns at least the number of receipts that have any of the products `first..=last`.
pub fn Index.most_receipts(self, first: Product, last: Product) -> Int {
  min(@counts[first..Int(last) + 1].sum(), @total)
}

// Returns at least the number of times that those receipts have a product up to `last`.
pub fn Index.most_bits(self, first: Product, last: Product) -> Int {
  min(@bits_with[first..Int(last) + 1].sum(), @all_bits)
}

// Bit rows for an anchor and some commoner products, with a column for each of the anchor's
// receipts. `products` is in increasing order, so it begins with the staples and ends with the
// anchor.
pub data Projection { products: List<Product>, rows: BitRows }

pub fn Projection.row_of(self, product: Product) -> Row {
  if product < staples { return product }
  row = @products.partition_point(other => other < product)
  if @products[row] != product { panic("each product that's asked for has a row") }
  u32(row)
}

// Gives a row to every product that may share `min_count` receipts with the anchor.
pub fn Index.project(self, anchor: Product, min_count: Int) -> Projection {
  require min_count >= 1

  if anchor < staples {
    products = List.filled_by(Int(anchor) + 1, staple => u32(staple))
    var parts = List<read BitRows>()
    for part in @parts { parts.push(part.staple_rows[anchor]) }
    return Projection { products, rows: BitRows.joined(products.size, parts) }
  }

  gathered = part.gather(@parts, anchor, @counts[anchor], @bits_with[anchor] - @counts[anchor])
  var products = List.filled_by(staples, staple => u32(staple))
  products.append(sieve(gathered.others, anchor, min_count))
  products.push(anchor)

  var rows = BitRows(products.size, gathered.columns.size)
  rows.set_columns(staples, 0, gathered.columns)
  if products.size > staples + 1 { set_others(gathered, products, edit rows) }
  rows.fill(u32(products.size - 1))
  Projection { products, rows }
}

// Returns the products below the anchor, apart from staples, that may be listed `min_count` times.
// Most pairs of products are hardly ever bought together, and this saves making rows for them. It
// tallies products in shared buckets, and a bucket that falls short rules out all that it holds.
simd fn sieve(others: [Product], anchor: Product, min_count: Int) -> List<Product> {
  require min_count >= 1

  size = 1 << min(32 * others.size / min_count, Int(anchor)).bit_width()
  var buckets = List.filled(size, u32(0))
  for product in others { buckets[Int(product) & (size - 1)] += 1 }

  var kept = List<Product>()
  if (buckets.max() else 0) < min_count { return kept }
  for product in staples..Int(anchor) {
    if buckets[product & (size - 1)] >= min_count { kept.push(u32(product)) }
  }

  kept
}

// The products that have no row of their own write in the anchor's, which saves a branch.
simd fn set_others(gathered: Gathered, products: [Product], edit rows: BitRows) {
  hint.no_inline()

  anchor_row = products.size - 1
  var row_of = List.filled(Int(products[anchor_row]), u32(anchor_row))
  for row in staples..anchor_row { row_of[products[row]] = u32(row) }
  receipts = gathered.receipts[..gathered.others.size]
  for i, product in gathered.others { rows.set(row_of[product], receipts[i]) }
}
