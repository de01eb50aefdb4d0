// One batch of receipts, with just its frequent products.
//
// The 64 commonest products are the staples. A receipt's staples fit in one word, which is its
// column in their bit rows. Its other products are listed, in `width` bytes each.
part proofs/listing, proofs/splitting

import masks
import ./bits
import ./by_hand { Products, Receipt }
import ./bit_rows { BitRows, Column, PairCounts, Row }
import ./receipts { Product }
import ./tally { Batch }
import ./tile { block_bits }

pub const staples = 64

// What all of a pile's parts have in common.
pub data Layout {
  products: Size,         // how many are frequent, which are the commonest
  is_wide: Bool,          // whether a listed product takes four bytes, and not two
  has_staple_rows: Bool,  // whether sets of three or more are wanted
}

pub type Part {
  // For each staple, its row and those before it, with a column for each receipt that it's on.
  pub readonly staple_rows: List<BitRows>,

  // The rest is for the receipts that have more than staples. Each lists its products in increasing
  // order, and `firsts` has a bit for each product that begins a list.
  pub readonly columns: List<Column>,
  pub readonly lists: List<u8>,
  pub readonly firsts: List<u64>,
  pub readonly listed: Size,       // how many products the lists have
  pub readonly loads: List<Load>,  // for each product

  // What the columns and the lists stand for.
  pub readonly kept: ProofOnly<List<Kept>> = proof_only([]),
}

// A receipt's staples, and its other products.
pub spec data Kept { column: Column, list: List<Product> }

pub spec fn Kept.has(self, product: Product) -> Bool {
  if product < staples { has_bit(@column, product) } else { @list.has(product) }
}

// How many of the receipts have all of the set.
pub spec fn count_in(receipts: [Kept], set: [Product]) -> Int {
  receipts.count(receipt => every product in set { receipt.has(product) })
}

// The receipts of the first `end` parts.
pub spec fn kept_in(parts: [Part], end: Int) -> List<Kept> {
  require 0 <= end <= parts.size

  if end == 0 { [] } else { kept_in(parts, end - 1) + parts[end - 1].kept }
}

// Where a receipt's list begins, among all of them.
pub spec fn start_of(receipts: [Kept], at: Int) -> Int {
  require 0 <= at <= receipts.size
  claim result >= 0,
    every earlier in 0..at {
      start_of(receipts, earlier) + receipts[earlier].list.size <= result
    }

  if at == 0 { 0 } else { start_of(receipts, at - 1) + receipts[at - 1].list.size }
}

pub spec fn is_increasing(products: [Product]) -> Bool {
  every j in 0..products.size {
    every i in 0..j { products[i] < products[j] }
  }
}

pub spec fn is_first(firsts: [u64], place: Int) -> Bool {
  has_bit(firsts.get(place / 64) else 0, place % 64)
}

// The lists have these receipts' products, one receipt after another, and then zeros.
pub spec fn are_listed(receipts: [Kept], lists: [u8], firsts: [u64], width: Int) -> Bool {
  (every at, receipt in receipts {
    receipt.list.size > 0 and is_increasing(receipt.list) and every k, product in receipt.list {
      place = start_of(receipts, at) + k
      product >= staples
        and listed_at(lists, width, place) == product
        and is_first(firsts, place) == (k == 0)
    }
  })
    and every place in start_of(receipts, receipts.size)..64 * firsts.size {
      listed_at(lists, width, place) == 0 and not is_first(firsts, place)
    }
}

// Its columns and its lists are those of `kept`.
pub spec fn Part.is_sound(self, width: Int) -> Bool {
  are_listed(@kept, @lists, @firsts, width)
    and @listed == start_of(@kept, @kept.size)
    and @listed <= 64 * @firsts.size
    and @columns.size == @kept.size
    and every at, column in @columns { column == @kept[at].column }
}

// For a set of the first `products` that isn't all staples, they give the same count as `receipts`.
pub spec fn stand_for(kept: [Kept], receipts: [Receipt], products: Int) -> Bool {
  every set: Products {
    if (every product in set.all { product < products })
        and (any product in set.all { product >= staples }) {
      count_in(kept, set.all) == by_hand.count(receipts, set.all)
    }
  }
}

// The rows count each set of commoner products on the receipts that have the anchor.
pub spec fn are_under(rows: BitRows, anchor: Product, receipts: [Receipt]) -> Bool {
  every set: List<Row> {
    if bit_rows.is_below(set, anchor + 1) {
      rows.count(set) == by_hand.count(receipts, [anchor] + set)
    }
  }
}

pub spec fn Part.holds(self, receipts: [Receipt], layout: Layout) -> Bool {
  @is_sound(layout.width())
    and stand_for(@kept, receipts, layout.products)
    and @staple_rows.size <= staples
    and every staple, rows in @staple_rows { are_under(rows, u32(staple), receipts) }
}

pub spec fn Layout.width(self) -> Int {
  if @is_wide { 4 } else { 2 }
}

pub spec fn have_no_repeats(receipts: [Receipt]) -> Bool {
  every receipt in receipts { by_hand.has_no_repeat(receipt) }
}

// How many receipts have a product, and how many staples and listed products they have, up to and
// including it.
pub data Load { receipts: u32 = 0, staples: u32 = 0, listed: u32 = 0 }

// Products are read this many at a time, so a list of them has room for that after its last.
pub const run_products = 16

// Returns the part, and the counts of its pairs of staples.
pub fn make(take batch: Batch, product_of: [Product], layout: Layout) -> (Part, PairCounts) {
  spec receipts = receipts_of(old batch, product_of)
  claim if have_no_repeats(receipts) { result.0.holds(receipts, layout) }
  claim every later in 0..min(staples, layout.products) {
    every earlier in 0..later {
      result.1.get(later, earlier) == by_hand.count(receipts, [u32(later), u32(earlier)])
    }
  }

  var loads = List.filled(layout.products, Load {})
  for number, count in batch.counts {
    if edit loads.get(product_of[number]) is some(load) { load.receipts = count }
  }

  present = min(staples, layout.products)
  listed = loads[present..].sum(load => Int(load.receipts))
  var columns = List.filled(batch.receipts.round_up(block_bits), u64(0))
  var others = List.filled(listed + run_products, u32(0)), ends = List.filled(columns.size, u32(0))
  split(batch, product_of, layout.products, edit columns, edit others, edit ends)
  (staple_rows, pairs) =
    count_staples(columns, loads[..present], layout.has_staple_rows, proof_only(receipts))

  firsts = List.filled(listed.ceil_div(64), u64(0))
  var part = Part { staple_rows, columns, lists: [], firsts, listed, loads }
  if layout.is_wide {
    part.write_lists<4>(edit others, ends[..batch.receipts], proof_only(receipts))
  } else {
    part.write_lists<2>(edit others, ends[..batch.receipts], proof_only(receipts))
  }

  (part, pairs)
}

// Returns each staple's rows, if they're wanted, and the counts of the staples' pairs.
fn count_staples(
  columns: [Column],
  loads: [Load],
  wants_rows: Bool,
  receipts: ProofOnly<List<Receipt>>,
) -> (List<BitRows>, PairCounts) {
  proved require are_columns_of(columns, receipts),
    columns.size % block_bits == 0,
    loads.size <= staples
  claim result.0.size <= staples,
    every staple, rows in result.0 { are_under(rows, u32(staple), receipts) }
  claim every later in 0..loads.size {
    every earlier in 0..later {
      result.1.get(later, earlier) == by_hand.count(receipts, [u32(later), u32(earlier)])
    }
  }

  present = loads.size
  var rows = BitRows(present, columns.size), staple_rows = List<BitRows>()
  rows.set_columns(present, 0, columns)
  pairs = rows.count_pairs([], List.filled_by(present, staple => u32(staple)), 0)
  prove every later in 0..present {
    every earlier in 0..later {
      pairs.get(later, earlier) == by_hand.count(receipts, [u32(later), u32(earlier)])
    }
  } by {
    pair = [u32(later), u32(earlier)]
    prove pairs.get(later, earlier) == rows.count(pair)
    rows_are_columns(rows, columns, pair)
    columns_are_receipts(columns, receipts, pair)
  }

  if wants_rows {
    for staple in 0..present {
      invariant staple_rows.size == staple
      invariant every earlier, under in staple_rows { are_under(under, u32(earlier), receipts) }

      kept = rows.under_last(staple + 1, loads[staple].receipts, columns)
      prove every set: List<Row> {
        if bit_rows.is_below(set, staple + 1) {
          kept.count(set) == by_hand.count(receipts, [u32(staple)] + set)
        }
      } by {
        columns_are_receipts(columns, receipts, [u32(staple)] + set)
        count_same(
          columns,
          column => has_bit(column, staple) and bit_rows.has_bits(column, set),
          column => bit_rows.has_bits(column, [u32(staple)] + set),
        )
      }

      staple_rows.push(kept)
    }
  }

  (staple_rows, pairs)
}

// Returns the place where each receipt's list begins, and where the last one ends.
pub fn Part.list_bounds(self) -> List<Size> {
  claim every width in 2..5 {
    if @is_sound(width) {
      result.size == @kept.size + 1 and every at, bound in result { bound == start_of(@kept, at) }
    }
  }

  var bounds = List<Size>()
  for word, firsts in @firsts {
    invariant bounds == firsts_before(@firsts, 64 * word)

    var left = firsts
    spec var next = 0
    while left != 0 {
      invariant 0 <= next <= 64
        and every k in 0..64 { has_bit(left, k) == (k >= next and has_bit(firsts, k)) }
      invariant bounds == firsts_before(@firsts, 64 * word + next)

      bit = masks.first_set_bit(left)
      prove every place in 64 * word + next..64 * word + bit {
        not has_bit(left, place - 64 * word) and not is_first(@firsts, place)
      }

      proof no_firsts(@firsts, 64 * word + next, 64 * word + bit)
      bounds.push(64 * word + bit)
      left = masks.clear_first_set_bit(left)
      spec next = bit + 1
    }

    prove every place in 64 * word + next..64 * word + 64 {
      not has_bit(left, place - 64 * word) and not is_first(@firsts, place)
    }

    proof no_firsts(@firsts, 64 * word + next, 64 * word + 64)
  }

  prove every width in 2..5 {
    if @is_sound(width) {
      bounds.size == @kept.size and every at, bound in bounds { bound == start_of(@kept, at) }
    }
  } by {
    firsts_are_starts(self, width, @kept.size)
    no_firsts(@firsts, @listed, 64 * @firsts.size)
  }

  bounds.push(@listed)
  bounds
}

pub fn Part.drop_staple_rows(edit self) {
  claim identical(self, Part { ..old self, staple_rows: [] })

  @staple_rows = []
}

// A batch's receipts, which a part is made from.
pub spec fn receipts_of(batch: Batch, product_of: [Product]) -> List<Receipt> {
  batch.read(product_of, batch.size())
}

// Writes each receipt's column, lists its other frequent products, and writes where those end.
simd fn split(
  batch: Batch,
  product_of: [Product],
  frequent: Size,
  edit columns: [Column],
  edit others: [Product],
  edit ends: [u32],
) {
  require ends.size == columns.size, others.size <= u32.max_value(), frequent <= u32.max_value()
  claim is_split(receipts_of(batch, product_of), frequent, columns, others, ends, 0)
  claim every at in batch.receipts..columns.size { columns[at] == (old columns)[at] }

  other_products = u32(max(frequent - staples, 0))
  var receipt = -1, column = u64(0), size: Size = 0
  batch.each_entry((at, number, receipts_begun) => {
    spec done = batch.read(product_of, at)

    invariant receipt == done.size - 1 and is_split(done, frequent, columns, others, ends, 0)
    invariant size == start_in(ends, done.size) and (receipt < 0 or column == columns[receipt])
    invariant every later in done.size..columns.size { columns[later] == (old columns)[later] }

    prove number == batch.number_at(at) and (receipts_begun == 1) == batch.begins_at(at)
    product = product_of[number]
    receipt += receipts_begun
    column = with_staple(column & (u64(receipts_begun) -% 1), product)
    columns[receipt] = column
    others[size] = product
    size += Int(product -% staples < other_products)
    ends[receipt] = u32(size)
  })
}

inline fn with_staple(column: Column, product: Product) -> Column {
  claim every staple in 0..staples {
    has_bit(result, staple) == (has_bit(column, staple) or staple == product)
  }

  column | (u64(product < staples) << Int(product % staples))
}

// Sorts each receipt's products into `lists`, and drops the columns of those that have none.
simd fn Part.write_lists<width>(
  edit self,
  edit others: [Product],
  ends: [u32],
  receipts: ProofOnly<List<Receipt>>,
) {
  proved require receipts.size == ends.size,
    is_split(receipts, @loads.size, @columns, others, ends, 0)
  proved require @kept.size == 0, @listed <= 64 * @firsts.size, every word in @firsts { word == 0 }
  spec is_valid = have_no_repeats(receipts)
  claim if is_valid {
    @is_sound(width) and stand_for(@kept, receipts, old @loads.size)
  }

  var lists = List.filled(width * (64 * @firsts.size + run_products), u8(0))
  var first: Size = 0, kept: Size = 0
  spec frequent = @loads.size
  for receipt, end in ends {
    invariant first == start_in(ends, receipt)
      and kept == @kept.size
      and kept <= receipt
      and @firsts.size == old @firsts.size
    invariant is_split(receipts, frequent, @columns, others, ends, receipt)
    invariant first == start_of(@kept, kept)
      and every at in 0..kept { @columns[at] == @kept[at].column }
    invariant if is_valid { are_listed(@kept, lists, @firsts, width) }
    invariant if is_valid { stand_for(@kept, receipts[..receipt], frequent) }

    spec own = others_of(receipts[receipt], frequent)
    prove own == others[first..end] and is_column_of(@columns[receipt], receipts[receipt])
    if end == first {
      proof if is_valid { one_dropped(@kept, receipts, receipt, frequent) }
      continue
    }

    spec (had_kept, had_lists, had_firsts) = (@kept, lists, @firsts)
    column = @columns[receipt]
    @columns[kept] = column
    kept += 1
    mark_first(first, edit @firsts)
    edit list = lists[width * first..width * Int(end)]
    if end - first <= run_products {
      write_short<width>(others[first..first + run_products], column, edit list, edit @loads)
    } else {
      write_long<width>(edit others[first..Int(end) + run_products], column, edit list, edit @loads)
    }

    spec written = Kept { column, list: products_in(list, width, own.size) }
    @kept = proof_only(@kept + [written])
    proof if is_valid {
      prove by_hand.has_no_repeat(own)
      placed_in_order(own, written.list)
      one_kept(had_kept, written, receipts, receipt, frequent)
      one_listed(had_kept, written, had_lists, lists, had_firsts, @firsts, width)
    }

    first = end
  }

  if first != @listed { panic("a batch's counts add up to its entries") }
  @lists = lists
  @columns.truncate(kept)
}

inline fn mark_first(place: Size, edit firsts: [u64]) {
  claim every other in 0..64 * firsts.size {
    is_first(firsts, other) == (other == place or is_first(old firsts, other))
  }

  claim place < 64 * firsts.size

  firsts[place / 64] |= u64(1) << (place % 64)
}

// A product's place in a list is the number of products that are below it.
inline fn write_short<width>(
  others: [Product],
  column: Column,
  edit list: [u8],
  edit loads: [Load],
) {
  require others.size == run_products, list.size <= width * run_products
  spec own = others[..list.size / width]
  claim are_placed(own, own.size, list, width)

  var run = [u32(0); run_products]
  for k in 0..run_products { run[k] = others[k] }
  size = list.size / width
  in_list = u16((1 << size) - 1)
  for at, product in others[..size] {
    invariant are_placed(own, at, list, width)

    below = masks.bitmask_x16(k => run[k] < product)
    proof ones_are_rank(own, product, below, in_list)
    proof ranks_differ(own, product)
    put<width>(product, (below & in_list).count_ones(), column, edit list, edit loads)
  }
}

// That takes time for each pair of products, so a list that's longer than this is sorted.
const most_unsorted = 256

simd fn write_long<width>(
  edit others: [Product],
  column: Column,
  edit list: [u8],
  edit loads: [Load],
) {
  require others.size >= run_products
  spec own = (old others)[..others.size - run_products]
  claim if by_hand.has_no_repeat(own) { are_placed(own, own.size, list, width) }
  claim others[own.size..] == (old others)[own.size..]

  size = others.size - run_products
  if size > most_unsorted {
    others[..size].sort()
    for place, product in others[..size] {
      invariant every k in 0..place { listed_at(list, width, k) == others[k] }

      put<width>(product, place, column, edit list, edit loads)
    }

    proof if by_hand.has_no_repeat(own) { sorted_by_rank(own, others[..size]) }
    return
  }

  var places = [u32(0); most_unsorted]
  for first in 0..size by run_products {
    invariant every k in 0..min(first, size) { places[k] == rank(own, own[k]) }

    below = count_below(others[..size], others[first..first + run_products])
    for k in 0..run_products { places[first + k] = below[k] }
  }

  for at, product in others[..size] {
    invariant are_placed(own, at, list, width)

    put<width>(product, places[at], column, edit list, edit loads)
  }
}

// For each of the products, returns how many of `all` are below it.
inline fn count_below(all: [Product], products: [Product]) -> [u32; run_products] {
  require all.size <= most_unsorted, products.size == run_products
  claim every k, product in products { result[k] == rank(all, product) }

  var run = [u32(0); run_products], below = [u32(0); run_products]
  for k in 0..run_products { run[k] = products[k] }
  for at, other in all {
    invariant every k in 0..run_products { below[k] == rank(all[..at], products[k]) }

    for k in 0..run_products { below[k] +%= u32(other < run[k]) }
  }

  below
}

inline fn put<width>(
  product: Product,
  place: Size,
  column: Column,
  edit list: [u8],
  edit loads: [Load],
) {
  claim listed_at(list, width, place) == product
  claim every other in 0..list.size {
    other == place or listed_at(list, width, other) == listed_at(old list, width, other)
  }

  if width == 2 {
    list.store_le16(2 * place, u16(product))
  } else {
    list.store_le32(4 * place, product)
  }

  edit load = loads[product]
  load.staples += u32(column.count_ones())
  load.listed += u32(place + 1)
}

pub spec fn listed_at(list: [u8], width: Int, place: Int) -> Product {
  if width == 2 {
    if 0 <= place < list.size / 2 { u32(list.load_le16(2 * place)) } else { 0 }
  } else {
    if 0 <= place < list.size / 4 { list.load_le32(4 * place) } else { 0 }
  }
}

// The first `end` products of a list.
pub spec fn products_in(list: [u8], width: Int, end: Int) -> List<Product> {
  decreases end
  claim result.size == max(end, 0),
    every at, product in result { product == listed_at(list, width, at) }

  if end <= 0 {
    []
  } else {
    products_in(list, width, end - 1) + [listed_at(list, width, end - 1)]
  }
}

// The products of the first `end` lists, one list after another.
pub spec fn all_listed(lists: [[u8]], width: Int, end: Int) -> List<Product> {
  require 0 <= end <= lists.size, width > 0

  if end == 0 { return [] }
  all_listed(lists, width, end - 1)
    + products_in(lists[end - 1], width, lists[end - 1].size / width)
}

pub inline fn product_at<width>(list: [u8], place: Size) -> Product {
  claim result == listed_at(list, width, place)

  if width == 2 { u32(list.load_le16(2 * place)) } else { list.load_le32(4 * place) }
}

// Returns a bit for each of a list's 64 products that's in `first..=last`.
pub inline fn within<width>(list: [u8], first: Product, last: Product) -> u64 {
  require list.size == 64 * width
  claim every k in 0..64 {
    has_bit(result, k) == (first <= listed_at(list, width, k) <= last)
  }

  if width == 2 {
    var products = [u16(0); 64]
    for k in 0..64 { products[k] = list.load_le16(2 * k) }
    (low, span) = (u16(first), u16(last) - u16(first))
    masks.bitmask_x64(k => products[k] -% low <= span)
  } else {
    span = last - first
    masks.bitmask_x64(k => list.load_le32(4 * k) -% first <= span)
  }
}
