// Sets the bits in the rows of an anchor's partners. Those are the products that were given rows
// beside it, apart from the staples, whose bits come from the receipts' columns.
part proofs/partners

import masks
import ./bit_rows { BitRows, Row }
import ./bits
import ./part { all_listed, is_increasing, listed_at, product_at, products_in, staples, within }
import ./receipts { Product }
import ./tile

// `products` has the staples, the partners and then the anchor. Most listed products have no row,
// so vectors first pick out the last few that do, and all that come before those.
pub simd fn set_rows<width>(lists: [[u8]], products: [Product], edit rows: BitRows) {
  require products.size > staples + 1
  proved require is_increasing(products)
  claim rows.size == old rows.size
    and has_set(rows, old rows, products, all_listed(lists, width, lists.size))

  partners = Partners(products, lists.sum(list => list.size) / width)
  var column: Size = 0, padded = [u8(0); 256]
  for number, list in lists {
    spec earlier = all_listed(lists, width, number)

    invariant rows.size == old rows.size
      and has_set(rows, old rows, products, earlier)
      and column == earlier.count_of(partners.anchor)

    for at in 0..list.size by 64 * width {
      spec seen =
        all_listed(lists, width, number) + products_in(list, width, min(at, list.size) / width)

      size = min(list.size - at, 64 * width)
      if size < 64 * width { padded[..size].copy_from(list[at..]) }
      run = if size < 64 * width { padded[..64 * width] } else { list[at..at + 64 * width] }
      prove every k in 0..size / width {
        listed_at(run, width, k) == listed_at(list, width, at / width + k)
      }

      prove seen + products_in(run, width, size / width)
        == all_listed(lists, width, number) + products_in(list, width, (at + size) / width)
      partners.set_run<width>(
        run,
        size / width,
        edit column,
        edit rows,
        proof_only(Progress { products, before: old rows, seen }),
      )
    }
  }
}

// Past the commonest products, an anchor seldom has more partners than this.
const few_partners = 4

// The products that have rows between the staples' and the anchor's. `row_of` is 0 for any other,
// and may stop short of the rarest.
type Partners {
  anchor: Product,
  products: [Product],
  row_of: List<Row>,
  last_few: [Product; few_partners],
  last_before: Product,
}

// Clearing this many places in `row_of` takes about as long as searching for one product's row.
const places_per_search = 64

// The table is only as long as is worth it for so many listed products, however wide the catalogue.
inline fn Partners.new(products: [Product], listed: Size) -> Partners {
  require products.size > staples + 1
  proved require is_increasing(products)
  claim result.are(products)

  places = min(Int(products[products.size - 2]) + 1, places_per_search * listed)
  var row_of = List.filled(places, u32(0))
  for row in staples..products.size - 1 {
    invariant has_rows(row_of, products, row)

    if products[row] < places { row_of[products[row]] = u32(row) }
  }

  var last_few = [u32(0); few_partners]
  for k in 0..few_partners { last_few[k] = products[products.size - 2 - k] }
  last_before = products[products.size - 2 - few_partners]
  Partners { anchor: products[products.size - 1], products, row_of, last_few, last_before }
}

// Returns 0 if the product isn't a partner.
inline fn Partners.row(self, product: Product) -> Row {
  claim if @are(@products) { is_row_of(result, @products, product) }

  if product < @row_of.size { return @row_of[product] }
  row = @products.partition_point(other => other < product)
  if staples <= row < @products.size - 1 and @products[row] == product { u32(row) } else { 0 }
}

// Sets the bits for the first `size` of the run's 64 products, and moves on a column at each
// anchor.
inline fn Partners.set_run<width>(
  self,
  run: [u8],
  size: Size,
  edit column: Size,
  edit rows: BitRows,
  progress: ProofOnly<Progress>,
) {
  proved require size <= 64, @are(progress.products), column == progress.seen.count_of(@anchor)
  proved require has_set(rows, progress.before, progress.products, progress.seen)
  spec all = progress.seen + products_in(run, width, size)
  claim rows.size == old rows.size
    and has_set(rows, progress.before, progress.products, all)
    and column == all.count_of(@anchor)

  in_list = u64.max_value() >> (64 - size)
  prove every k in 0..64 { has_bit(in_list, k) == (k < size) }
  ends = within<width>(run, @anchor, @anchor) & in_list
  var found = @pick_out<width>(run) & in_list
  spec picked = found
  prove every k in 0..64 {
    has_bit(ends, k) == (k < size and listed_at(run, width, k) == @anchor)
  }

  prove every k in 0..64 {
    has_bit(picked, k) == (k < size and @may_have(listed_at(run, width, k)))
  }

  spec var next = 0
  while found != 0 {
    invariant 0 <= next <= size
      and every k in 0..64 { has_bit(found, k) == (k >= next and has_bit(picked, k)) }

    bit = masks.first_set_bit(found)
    proof {
      none_to_set(self, rows, progress, run, width, next, bit)
      bits.up_to_lowest(ends, found, bit)
      anchors_in_run(progress.seen, run, width, @anchor, ends, bit)
    }

    spec had = rows
    row = @row(product_at<width>(run, bit))
    if row != 0 {
      rows.set(row, column + (ends & (found ^ (found - 1))).count_ones())
    }

    proof one_set(
      self,
      had,
      rows,
      progress.before,
      progress.products,
      progress.seen + products_in(run, width, bit),
      listed_at(run, width, bit),
      row,
    )
    found = masks.clear_first_set_bit(found)
    spec next = bit + 1
  }

  proof {
    none_to_set(self, rows, progress, run, width, next, size)
    bits.first_ones(ends, ends, size)
    anchors_in_run(progress.seen, run, width, @anchor, ends, size)
  }

  column += ends.count_ones()
}

inline fn Partners.pick_out<width>(self, run: [u8]) -> u64 {
  claim every k in 0..64 { has_bit(result, k) == @may_have(listed_at(run, width, k)) }

  var found = within<width>(run, 0, @last_before)
  for at, product in @last_few {
    invariant every k in 0..64 {
      has_bit(found, k)
        == (listed_at(run, width, k) <= @last_before
          or @last_few[..at].has(listed_at(run, width, k)))
    }

    found |= within<width>(run, product, product)
  }

  found
}
