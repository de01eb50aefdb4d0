// One batch of receipts, with just its frequent products.
//
// The 64 commonest products are the staples. A receipt's staples fit in one word, which is its
// column in their bit rows. Its other products are listed, in `width` bytes each.
part proofs/splitting

import masks
import ./by_hand { Products, Receipt }
import ./bit_rows { BitRows, Column, PairCounts, Row }
import ./receipts { Product }
import ./tally { Batch }
import ./tile { block_bits }

pub const staples = 64

// What all of a pile's parts have in common.
pub data Layout {
  products: Size,         // how many are frequent, which are the commonest
  is_wide: Bool,          // whether a listed product takes four bytes, and not two
  has_staple_rows: Bool,  // whether sets of three or more are wanted
}

pub type Part {
  // For each staple, its row and those before it, with a column for each receipt that it's on.
  pub readonly staple_rows: List<BitRows>,

  // The rest is for the receipts that have more than staples. Each lists its products in increasing
  // order, and `firsts` has a bit for each product that begins a list.
  pub readonly columns: List<Column>,
  pub readonly lists: List<u8>,
  pub readonly firsts: List<u64>,
  pub readonly loads: List<Load>,  // for each product
}

// How many receipts have a product, and how many staples and listed products they have, up to and
// including it.
pub data Load { receipts: u32 = 0, staples: u32 = 0, listed: u32 = 0 }

// Products are read this many at a time, so a list of them has room for that after its last.
pub const run_products = 16

// Returns the part, and the counts of its pairs of staples.
pub fn make(take batch: Batch, product_of: [Product], layout: Layout) -> (Part, PairCounts) {
  var loads = List.filled(layout.products, Load {})
  for number, count in batch.counts {
    if edit loads.get(product_of[number]) is some(load) { load.receipts = count }
  }

  present = min(staples, layout.products)
  size = loads[present..].sum(load => Int(load.receipts))
  var columns = List.filled(batch.receipts.round_up(block_bits), u64(0))
  var others = List.filled(size + run_products, u32(0)), ends = List.filled(columns.size, u32(0))
  split(batch, product_of, layout.products, edit columns, edit others, edit ends)

  var rows = BitRows(present, columns.size), staple_rows = List<BitRows>()
  rows.set_columns(present, 0, columns)
  pairs = rows.count_pairs([], List.filled_by(present, staple => u32(staple)), 0)
  if layout.has_staple_rows {
    for staple in 0..present {
      staple_rows.push(rows.under_last(staple + 1, loads[staple].receipts, columns))
    }
  }

  firsts = List.filled(size.ceil_div(64), u64(0))
  var part = Part { staple_rows, columns, lists: [], firsts, loads }
  if layout.is_wide {
    part.write_lists<4>(edit others, ends[..batch.receipts])
  } else {
    part.write_lists<2>(edit others, ends[..batch.receipts])
  }

  (part, pairs)
}

// Returns the place where each receipt's list begins, and where the last one ends.
pub fn Part.list_bounds(self) -> List<Size> {
  var bounds = List<Size>()
  for word, firsts in @firsts {
    var left = firsts
    while left != 0 {
      bounds.push(64 * word + masks.first_set_bit(left))
      left = masks.clear_first_set_bit(left)
    }
  }

  bounds.push(@loads[min(staples, @loads.size)..].sum(load => Int(load.receipts)))
  bounds
}

pub fn Part.drop_staple_rows(edit self) { @staple_rows = [] }

// A batch's receipts, which a part is made from.
pub spec fn receipts_of(batch: Batch, product_of: [Product]) -> List<Receipt> {
  batch.read(product_of, batch.size())
}

// Writes each receipt's column, lists its other frequent products, and writes where those end.
simd fn split(
  batch: Batch,
  product_of: [Product],
  frequent: Size,
  edit columns: [Column],
  edit others: [Product],
  edit ends: [u32],
) {
  require ends.size == columns.size, others.size <= u32.max_value(), frequent <= u32.max_value()
  claim is_split(receipts_of(batch, product_of), frequent, columns, others, ends, 0)
  claim every at in batch.receipts..columns.size { columns[at] == (old columns)[at] }

  other_products = u32(max(frequent - staples, 0))
  var receipt = -1, column = u64(0), size: Size = 0
  batch.each_entry((at, number, receipts_begun) => {
    spec done = batch.read(product_of, at)

    invariant receipt == done.size - 1 and is_split(done, frequent, columns, others, ends, 0)
    invariant size == start_in(ends, done.size) and (receipt < 0 or column == columns[receipt])
    invariant every later in done.size..columns.size { columns[later] == (old columns)[later] }

    prove number == batch.number_at(at) and (receipts_begun == 1) == batch.begins_at(at)
    product = product_of[number]
    receipt += receipts_begun
    column = with_staple(column & (u64(receipts_begun) -% 1), product)
    columns[receipt] = column
    others[size] = product
    size += Int(product -% staples < other_products)
    ends[receipt] = u32(size)
  })
}

inline fn with_staple(column: Column, product: Product) -> Column {
  claim every staple in 0..staples {
    has_bit(result, staple) == (has_bit(column, staple) or staple == product)
  }

  column | (u64(product < staples) << Int(product % staples))
}

// Sorts each receipt's products into `lists`, and drops the columns of those that have none.
simd fn Part.write_lists<width>(edit self, edit others: [Product], ends: [u32]) {
  var lists = List.filled(width * (64 * @firsts.size + run_products), u8(0))
  var first: Size = 0, kept: Size = 0
  for receipt, end in ends {
    if end == first { continue }
    column = @columns[receipt]
    @columns[kept] = column
    kept += 1
    @firsts[first / 64] |= u64(1) << (first % 64)
    edit list = lists[width * first..width * Int(end)]
    if end - first <= run_products {
      write_short<width>(others[first..first + run_products], column, edit list, edit @loads)
    } else {
      write_long<width>(edit others[first..Int(end) + run_products], column, edit list, edit @loads)
    }

    first = end
  }

  @lists = lists
  @columns.truncate(kept)
}

// A product's place in a list is the number of products that are below it.
inline fn write_short<width>(
  others: [Product],
  column: Column,
  edit list: [u8],
  edit loads: [Load],
) {
  require others.size == run_products, list.size <= width * run_products

  var run = [u32(0); run_products]
  for k in 0..run_products { run[k] = others[k] }
  size = list.size / width
  in_list = u16((1 << size) - 1)
  for product in others[..size] {
    place = (masks.bitmask_x16(k => run[k] < product) & in_list).count_ones()
    put<width>(product, place, column, edit list, edit loads)
  }
}

// That takes time for each pair of products, so a list that's longer than this is sorted.
const most_unsorted = 256

simd fn write_long<width>(
  edit others: [Product],
  column: Column,
  edit list: [u8],
  edit loads: [Load],
) {
  size = others.size - run_products
  if size > most_unsorted {
    others[..size].sort()
    for place, product in others[..size] {
      put<width>(product, place, column, edit list, edit loads)
    }

    return
  }

  var places = [u32(0); most_unsorted]
  for first in 0..size by run_products {
    var run = [u32(0); run_products], below = [u32(0); run_products]
    for k in 0..run_products { run[k] = others[first + k] }
    for other in others[..size] {
      for k in 0..run_products { below[k] +%= u32(other < run[k]) }
    }

    for k in 0..run_products { places[first + k] = below[k] }
  }

  for at, product in others[..size] {
    put<width>(product, places[at], column, edit list, edit loads)
  }
}

inline fn put<width>(
  product: Product,
  place: Size,
  column: Column,
  edit list: [u8],
  edit loads: [Load],
) {
  if width == 2 {
    list.store_le16(2 * place, u16(product))
  } else {
    list.store_le32(4 * place, product)
  }

  edit load = loads[product]
  load.staples += u32(column.count_ones())
  load.listed += u32(place + 1)
}

pub spec fn listed_at(list: [u8], width: Int, place: Int) -> Product {
  if width == 2 {
    if 0 <= place < list.size / 2 { u32(list.load_le16(2 * place)) } else { 0 }
  } else {
    if 0 <= place < list.size / 4 { list.load_le32(4 * place) } else { 0 }
  }
}

// The first `end` products of a list.
pub spec fn products_in(list: [u8], width: Int, end: Int) -> List<Product> {
  decreases end
  claim result.size == max(end, 0),
    every at, product in result { product == listed_at(list, width, at) }

  if end <= 0 {
    []
  } else {
    products_in(list, width, end - 1) + [listed_at(list, width, end - 1)]
  }
}

pub inline fn product_at<width>(list: [u8], place: Size) -> Product {
  claim result == listed_at(list, width, place)

  if width == 2 { u32(list.load_le16(2 * place)) } else { list.load_le32(4 * place) }
}

// Returns a bit for each of a list's 64 products that's in `first..=last`.
pub inline fn within<width>(list: [u8], first: Product, last: Product) -> u64 {
  require list.size == 64 * width

  if width == 2 {
    var products = [u16(0); 64]
    for k in 0..64 { products[k] = list.load_le16(2 * k) }
    (low, span) = (u16(first), u16(last - first))
    masks.bitmask_x64(k => products[k] -% low <= span)
  } else {
    span = last - first
    masks.bitmask_x64(k => list.load_le32(4 * k) -% first <= span)
  }
}
