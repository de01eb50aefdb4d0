import ./model
import ./piles
import ./receipts { Pile }

fn index_of(pile: Pile, products: Size, is_wide: Bool = false) -> Index {
  Index(pile.receipts, pile.portions, Layout { products, is_wide, has_staple_rows: true })
}

test "the estimates cover a plain pass" (choices: List<u8>, a: u8, b: u8) {
  pile = piles.of(model.small_shop(choices + [255]))
  (first, last) = (u32(min(a % 6, b % 6)), u32(max(a % 6, b % 6)))
  chosen = piles.numbered(pile).filter(on => on.any(product => first <= product <= last))
  index = index_of(pile, 6)
  expect index.most_receipts(first, last) >= chosen.size
  expect index.most_bits(first, last) >= chosen.sum(on => on.count(product => product <= last))
}

// The receipts are in several parts, some have more products than are read at once, and the rarest
// products are left out.
test "an anchor's rows have just its receipts, and leave out no frequent partner" {
  baskets = model.large_shop(receipts: 300, products: 330, picks: 6)
    + model.large_shop(receipts: 12, products: 330, picks: 100)
    + model.large_shop(receipts: 1, products: 330, picks: 3000)
  pile = piles.parse(model.as_input(baskets), 1000)
  index = index_of(pile, 325, is_wide: each(false, true))
  min_count = each(1, 7)
  var anchors = Anchors()
  for anchor in [u32(0), 9, 63, 64, 65, 100, 119, 324, 200, 201] {
    chosen = piles.numbered(pile).filter(on => on.has(anchor))
    expect index.most_bits(anchor, anchor) == chosen.sum(on => on.count(other => other <= anchor))

    anchors.reach(index, anchor)
    projection = index.project(anchors, anchor, min_count)
    rows = projection.products.map(product => projection.row_of(product))
    counts = projection.rows.count_pairs([], rows, 0)
    for later in 0..rows.size by 37 {
      for earlier, count in counts.of(later) {
        (a, b) = (projection.products[later], projection.products[earlier])
        expect count == chosen.count(on => on.has(a) and on.has(b))
      }
    }

    for other in 0..anchor {
      if chosen.count(on => on.has(u32(other))) >= min_count {
        expect projection.products.has(u32(other))
      }
    }
  }
}

test "anchors on the same long receipts are a crowd, however many rarer products follow" {
  long = List.filled(2, List.filled_by(2000, i => "p{i}"))
  expect index_of(piles.of(long), 2000).is_crowd(64, 127)

  short = model.large_shop(receipts: 1000, products: 200, picks: 3)
  expect not index_of(piles.of(short), 128).is_crowd(64, 127)
}

test "a crowd's counts match a plain pass" {
  baskets = model.large_shop(receipts: 150, products: 150, picks: 3)
    + model.large_shop(receipts: 12, products: 150, picks: 200)
  pile = piles.parse(model.as_input(baskets), 1000)
  index = index_of(pile, 145, is_wide: each(false, true))
  (first, end) = each((64, 70), (100, 101), (139, 145))
  receipts = piles.numbered(pile)
  rows = index.crowd_rows(first, end)
  counts = rows.count_pairs([], List.filled_by(end, row => u32(row)), first)
  for anchor in first..end {
    chosen = receipts.filter(on => on.has(u32(anchor)))
    expect counts.of(anchor)
      == List.filled_by(anchor, other => chosen.count(on => on.has(u32(other))))
  }

  // The receipts are too few to fill a block, however many parts they're in.
  expect index.parts.size > 1 and rows.size == 1
}
