// Why the parts' counts add up to the pile's.
part of index

spec fn joined(piles: [List<Receipt>], end: Int) -> List<Receipt> {
  require 0 <= end <= piles.size

  if end == 0 { [] } else { joined(piles, end - 1) + piles[end - 1] }
}

spec fn Making.receipts(self, numberings: [List<Product>]) -> List<Receipt> {
  part.receipts_of(@batch, numberings.get(@portion) else [])
}

spec fn to_make(makings: [Making], numberings: [List<Product>]) -> List<Receipt> {
  makings.flat_map(making => making.receipts(numberings))
}

spec fn has_staple_pairs(pairs: PairCounts, receipts: [Receipt], end: Int) -> Bool {
  every later in 0..min(staples, end) {
    every earlier in 0..later {
      pairs.get(later, earlier) == by_hand.count(receipts, [u32(later), u32(earlier)])
    }
  }
}

spec fn is_made(made: (Part, PairCounts), receipts: [Receipt], layout: Layout) -> Bool {
  has_staple_pairs(made.1, receipts, layout.products)
    and (not part.have_no_repeats(receipts) or made.0.holds(receipts, layout))
}

proof fn piles_are_made(
  makings: [Making],
  numberings: [List<Product>],
  piles: [List<Receipt>],
  end: Int,
) {
  require 0 <= end <= piles.size, piles == makings.map(making => making.receipts(numberings))
  claim joined(piles, end) == to_make(makings[..end], numberings)

  if end > 0 { piles_are_made(makings, numberings, piles, end - 1) }
}

proof fn no_repeats_in_each(piles: [List<Receipt>], end: Int) {
  require 0 <= end <= piles.size, part.have_no_repeats(joined(piles, end))
  claim every at in 0..end { part.have_no_repeats(piles[at]) }

  if end > 0 { no_repeats_in_each(piles, end - 1) }
}

proof fn one_more_part(
  had: [List<Size>],
  sums: [List<Size>],
  pairs: PairCounts,
  earlier: [Receipt],
  receipts: [Receipt],
) {
  require had.size == sums.size,
    sums.size <= staples,
    are_staple_pairs(had, earlier),
    has_staple_pairs(pairs, receipts, sums.size)
  require every at, own in sums { pairs.is_added(at, had[at], own, at) }
  claim are_staple_pairs(sums, earlier + receipts)
}

spec fn are_in_order(receipts: [Kept]) -> Bool {
  every receipt in receipts { is_increasing(receipt.list) }
}

proof fn kept_stand_for(index: Index, end: Int) {
  require index.is_sound(), 0 <= end <= index.parts.size
  claim part.stand_for(kept_in(index.parts, end), joined(index.piles, end), index.layout.products)
  claim are_in_order(kept_in(index.parts, end))

  if end > 0 {
    kept_stand_for(index, end - 1)
    prove index.parts[end - 1].holds(index.piles[end - 1], index.layout)
  }
}

// There's an extract of each part, with the anchor's receipts.
spec fn Index.are_extracts(self, extracts: [Extract], anchor: Product) -> Bool {
  extracts.size == @parts.size
    and every at, one in extracts { one.holds(anchor, @parts[at].kept, @layout.width()) }
}

proof fn cuts_join(a: [Kept], b: [Kept], anchor: Product) {
  claim cuts(a + b, anchor) == cuts(a, anchor) + cuts(b, anchor)

  if b.size > 0 { cuts_join(a, b[..b.size - 1], anchor) }
}

proof fn one_collected(
  had: [Column],
  columns: [Column],
  bytes: [u8],
  lists: [[u8]],
  width: Int,
  earlier: [Kept],
  more: [Kept],
) {
  require width == 2 or width == 4,
    lists.size > 0,
    are_collected(had, lists[..lists.size - 1], width, earlier)
  require extract.are_copies(bytes, lists[lists.size - 1], more, width)
  require columns.size == had.size + bytes.size / 8, had.is_prefix_of(columns)
  require every k in 0..bytes.size / 8 { columns[had.size + k] == bytes.load_le64(8 * k) }
  claim are_collected(columns, lists, width, earlier + more)
}

proof fn cuts_end(receipts: [Kept], anchor: Product) {
  require are_in_order(receipts)
  claim are_cut(cuts(receipts, anchor), anchor)

  if receipts.size > 0 { cuts_end(receipts[..receipts.size - 1], anchor) }
}

// What was cut off is rarer than the anchor, and so isn't in any of its sets.
proof fn cuts_count(receipts: [Kept], anchor: Product, set: [Product]) {
  require are_in_order(receipts), anchor >= staples, every product in set { product <= anchor }
  claim count_in(cuts(receipts, anchor), set) == count_in(receipts, [anchor] + set)

  if receipts.last() is some(last) {
    cuts_count(receipts[..receipts.size - 1], anchor, set)
    if last.list.find(anchor) is some(at) {
      cut = Kept { column: last.column, list: last.list[..at + 1] }
      prove every product in set { cut.has(product) == last.has(product) }
    }
  }
}

proof fn counts_the_pile(
  projection: Projection,
  kept: [Kept],
  pile: [Receipt],
  products: Int,
  anchor: Product,
  min_count: Int,
) {
  require are_in_order(kept), part.stand_for(kept, pile, products), staples <= anchor < products
  require projection.ends_with(anchor),
    projection.counts(cuts(kept, anchor)),
    projection.has_partners(cuts(kept, anchor), anchor, min_count)
  claim projection.is_for(anchor, pile, min_count)

  prove every product: Product {
    if product < anchor {
      by_hand.count(pile, [anchor, product]) == count_in(cuts(kept, anchor), [product])
    }
  } by {
    cuts_count(kept, anchor, [product])
  }

  prove every rows: List<Row> {
    if projection.can_count(rows) {
      projection.rows.count(rows) == by_hand.count(pile, [anchor] + projection.products_at(rows))
    }
  } by {
    prove every product in projection.products_at(rows) { product <= anchor }
  }
}

proof fn piles_add_up(
  parts: [read BitRows],
  piles: [List<Receipt>],
  rows: [Row],
  set: [Product],
  end: Int,
) {
  require 0 <= end <= parts.size,
    parts.size == piles.size,
    every at, one in parts { one.count(rows) == by_hand.count(piles[at], set) }
  claim parts[..end].sum(one => one.count(rows)) == by_hand.count(joined(piles, end), set)

  if end > 0 { piles_add_up(parts, piles, rows, set, end - 1) }
}
