// One batch of receipts, arranged so that those with a given product are quick to find.
//
// The 64 commonest products are the staples. A receipt's staples fit in one word, which is its
// column in their bit rows. Its other frequent products are listed in a record.
import hint
import masks
import ./bit_rows { BitRows, Column, PairCounts }
import ./receipts { Product }
import ./tally { Batch }
import ./tile { block_bits }

pub const staples = 64

// What all of a pile's parts have in common.
pub data Layout {
  products: Size,         // how many are frequent, which are the commonest
  is_wide: Bool,          // whether a product takes four bytes in a record, and not two
  has_staple_rows: Bool,  // whether sets of three or more are wanted
}

pub type Part {
  is_wide: Bool,

  // For each staple, its row and those before it, with a column for each receipt that it's on.
  pub readonly staple_rows: List<BitRows>,

  // A record is a receipt's column, and then its other products in increasing order.
  records: List<u8>,

  // For one product after another, where the records that have it start.
  postings: List<u32>,
  posting_bounds: List<u32>,
}

// What a part adds to the pile's totals.
pub data Totals {
  staple_pairs: PairCounts,

  // For each product but the staples, how many products its receipts have, up to and including it.
  bits_with: List<Size>,
}

// A record is read this many products at a time, so there's room for that after the last.
const run_products = 16

pub fn make(take batch: Batch, product_of: [Product], layout: Layout) -> (Part, Totals) {
  var counts = List.filled(layout.products, u32(0))
  for number, count in batch.counts {
    if product_of[number] < layout.products { counts[product_of[number]] = count }
  }

  var posting_bounds = List.filled(min(staples, layout.products) + 1, u32(0))
  for product in staples..layout.products {
    posting_bounds.push(posting_bounds[product] + counts[product])
  }

  var postings = List.filled(Int(posting_bounds[layout.products]), u32(0))
  var columns = List.filled(batch.receipts.round_up(block_bits), u64(0))
  var others = List.filled(postings.size + 1, Other { product: 0, receipt: 0 })
  var ends = List.filled(batch.receipts, u32(0))
  split(batch, product_of, layout.products, edit columns, edit others, edit ends)
  post(others[..postings.size], posting_bounds, edit postings)

  var part = Part {
    is_wide: layout.is_wide,
    staple_rows: [],
    records: [],
    postings,
    posting_bounds,
  }

  bits_with = part.write_records(columns, ends)

  present = min(staples, layout.products)
  var rows = BitRows(present, columns.size)
  rows.set_columns(present, 0, columns)
  if layout.has_staple_rows {
    part.staple_rows =
      List.filled_by(present, staple => { rows.under_last(staple + 1, counts[staple], columns) })
  }

  staple_pairs = rows.count_pairs([], List.filled_by(present, staple => u32(staple)), 0)
  (part, Totals { staple_pairs, bits_with })
}

// A frequent product that isn't a staple, on one of the batch's receipts.
data Other { product: Product, receipt: u32 }

// Writes each receipt's column, lists its other frequent products, and writes where those end.
simd fn split(
  batch: Batch,
  product_of: [Product],
  frequent: Size,
  edit columns: [Column],
  edit others: [Other],
  edit ends: [u32],
) {
  hint.no_inline()

  var receipt = -1, column = u64(0), size: Size = 0
  batch.each_entry((number, begins_receipt) => {
    product = product_of[number]
    receipt += Int(begins_receipt)
    column &= u64(begins_receipt) -% 1
    column |= u64(product < staples) << Int(product % staples)
    columns[receipt] = column
    others[size] = Other { product, receipt: u32(receipt) }
    size += Int((product >= staples) & (product < frequent))
    ends[receipt] = u32(size)
  })
}

// Lists each product's receipts within its bounds.
simd fn post(others: [Other], bounds: [u32], edit postings: [u32]) {
  hint.no_inline()

  var places = copy bounds
  for other in others {
    edit place = places[other.product]
    postings[place] = other.receipt
    place += 1
  }
}

// A record that's being written.
data Draft { start: u32, next: u32 }

// Writes the records a product at a time, which leaves each of them sorted, and points the postings
// at them in place of the receipts. Returns the part's `bits_with`.
simd fn Part.write_records(edit self, columns: [Column], ends: [u32]) -> List<Size> {
  hint.no_inline()

  width = if @is_wide { 4 } else { 2 }
  var drafts = List.filled(ends.size, Draft { start: 0, next: 0 }), size: Size = 0, before = u32(0)
  var records = List.filled(8 * ends.size + width * (@postings.size + run_products), u8(0))
  for receipt, end in ends {
    drafts[receipt] = Draft { start: u32(size), next: u32(size + 8) }
    records.store_le64(size, columns[receipt])
    size += 8 * Int(end > before) + width * Int(end - before)
    before = end
  }

  var bits_with: List<Size> = List.filled(@posting_bounds.size - 1, 0)
  for product in staples..bits_with.size {
    var staple_bits: Size = 0, bytes: Size = 0
    edit postings = @postings[@posting_bounds[product]..@posting_bounds[product + 1]]
    for edit posting in postings {
      edit draft = drafts[posting]
      if width == 2 {
        records.store_le16(draft.next, u16(product))
      } else {
        records.store_le32(draft.next, u32(product))
      }

      draft.next += u32(width)
      staple_bits += records.load_le64(draft.start).count_ones()
      bytes += draft.next - draft.start
      posting = draft.start
    }

    bits_with[product] = staple_bits + (bytes - 8 * postings.size) / width
  }

  @records = records
  bits_with
}

inline fn Part.postings_of(self, product: Product) -> [u32] {
  @postings[@posting_bounds[product]..@posting_bounds[Int(product) + 1]]
}

// The receipts that have some product, with the products on them that are commoner.
pub data Gathered {
  columns: List<Column>,
  others: List<Product>,  // those that aren't staples, for one receipt after another
  receipts: List<u32>,    // which of the columns each of those belongs to
}

// The records are all over memory, so each starts to load this long before it's read.
const lead = 16

// The product is on `count` receipts, which have no more than `most_others` commoner products that
// aren't staples.
pub fn gather(parts: [Part], product: Product, count: Size, most_others: Size) -> Gathered {
  var gathered = Gathered {
    columns: List.filled(count, u64(0)),
    others: List.filled(most_others + run_products, u32(0)),
    receipts: List.filled(most_others + run_products, u32(0)),
  }

  var places = List<Place>()
  places.reserve_exact(count + lead)
  for part in parts { part.postings.prefetch(part.posting_bounds[product]) }
  for at, part in parts {
    for start in part.postings_of(product) { places.push(Place { part: u32(at), start }) }
  }

  places.grow_by(lead, Place { part: 0, start: 0 })
  records = parts.map(part => part.records[..])
  size = if parts[0].is_wide {
    gathered.read<4>(records, places, product)
  } else {
    gathered.read<2>(records, places, product)
  }

  gathered.others.truncate(size)
  gathered.receipts.truncate(size)
  gathered
}

data Place { part: u32, start: u32 }

// Returns how many other products it found.
simd fn Gathered.read<width>(edit self, records: [[u8]], places: [Place], last: Product) -> Size {
  require places.size == @columns.size + lead, @receipts.size == @others.size

  hint.no_inline()

  edit others = @others[..]
  edit receipts = @receipts[..others.size]
  var size: Size = 0
  for receipt, edit column in @columns {
    ahead = places[receipt + lead]
    records[ahead.part].prefetch(ahead.start)
    records[ahead.part].prefetch(ahead.start + 8 + width * run_products - 1)

    record = records[places[receipt].part]
    var at = Int(places[receipt].start) + 8
    column = record.load_le64(at - 8)
    loop {
      bytes = record[at..at + width * run_products]
      var run = [u32(0); run_products]
      for k in 0..run_products {
        run[k] = if width == 2 { u32(bytes.load_le16(2 * k)) } else { bytes.load_le32(4 * k) }
      }

      edit products = others[size..size + run_products]
      for k in 0..run_products { products[k] = run[k] }
      edit owners = receipts[size..size + run_products]
      for k in 0..run_products { owners[k] = u32(receipt) }
      commoner = masks.bitmask_x16(k => run[k] == last).trailing_zeros()
      size += commoner
      if commoner < run_products { break }
      at += width * run_products
    }
  }

  size
}
