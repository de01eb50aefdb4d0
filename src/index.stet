// Makes the bit rows for counting the sets that have a given rarest product, their anchor.
//
// Such a set can only be on a receipt that has its anchor. That's usually a small part of the pile,
// so the rows leave out the other receipts, whose bits would add nothing to any count.
//
// The index holds the pile in parts, and estimates what an anchor's rows will cost. To make them,
// it takes the anchor's receipts from a range that anchors.stet has copied out. Then sieve.stet
// chooses which products get a row, and partners.stet sets their bits.
part anchors, proofs/index, proofs/projection

import ./bit_rows { BitRows, Column, PairCounts, Row }
import ./by_hand { Products, Receipt }
import ./crowd
import ./extract { Extract, cuts, joined_lists }
import ./part { Kept, Layout, Part, all_listed, count_in, is_increasing, kept_in, staples }
import ./partners { is_on }
import ./receipts { Product, Receipts, Portion, pile_of }
import ./sieve
import ./tally { Batch }
import ./tile

pub type Index {
  total: Size,
  counts: List<Size>,
  parts: List<Part>,
  pub readonly layout: Layout,

  // For each staple, how many receipts it shares with each one before it.
  pub readonly staple_pairs: List<List<Size>>,

  demands: List<Demand>,  // for each product, as an anchor

  // For each product, the sum of its count and those of the products before it.
  running_counts: List<Size>,

  // The receipts that each part was made from.
  piles: ProofOnly<List<List<Receipt>>>,
}

// How many products an anchor's receipts have, up to and including it. Each is a bit in its rows,
// and those that aren't staples are `listed`.
data Demand { bits: Size = 0, listed: Size = 0 }

pub spec fn Index.pile(self) -> List<Receipt> { joined(@piles, @piles.size) }

// Its parts and its staples' pairs are true of its pile.
pub spec fn Index.is_sound(self) -> Bool {
  @parts.size == @piles.size
    and (every at, part in @parts { part.holds(@piles[at], @layout) })
    and @staple_pairs.size == min(staples, @layout.products)
    and are_staple_pairs(@staple_pairs, @pile())
}

pub spec fn are_staple_pairs(sums: [List<Size>], pile: [Receipt]) -> Bool {
  every staple in 0..min(sums.size, staples) { are_pairs_of(u32(staple), sums[staple], pile) }
}

// There's a count for each product before the anchor, of the receipts that the two share.
pub spec fn are_pairs_of(anchor: Product, counts: [Size], pile: [Receipt]) -> Bool {
  counts.size == anchor
    and every other, count in counts { count == by_hand.count(pile, [anchor, u32(other)]) }
}

type Making { batch: Batch, portion: Size, made: (Part, PairCounts)? = none }

pub fn Index.new(receipts: Receipts, take portions: List<Portion>, layout: Layout) -> Index {
  spec pile = pile_of(old portions)
  claim result.pile() == pile and result.layout == layout
  claim if part.have_no_repeats(pile) { result.is_sound() }

  (made, piles) = make_parts(portions, layout)
  staple_pairs = sum_staple_pairs(made, layout, piles)
  spec all = made
  var parts = List<Part>()
  for at, pair in take made {
    invariant parts.size == at and every i, one in parts { identical(one, all[i].0) }

    parts.push(take pair.0)
  }

  counts = copy receipts.counts[..layout.products]
  demands = demands_of(parts, counts, staple_pairs)
  var running_counts = copy counts
  for product in 1..counts.size { running_counts[product] += running_counts[product - 1] }
  proof if part.have_no_repeats(pile) { no_repeats_in_each(piles, piles.size) }
  Index {
    total: receipts.total,
    counts,
    parts,
    layout,
    staple_pairs,
    demands,
    running_counts,
    piles,
  }
}

fn sum_staple_pairs(
  made: [(Part, PairCounts)],
  layout: Layout,
  piles: ProofOnly<List<List<Receipt>>>,
) -> List<List<Size>> {
  proved require made.size == piles.size, every at, one in made { is_made(one, piles[at], layout) }
  claim result.size == min(staples, layout.products)
  claim are_staple_pairs(result, joined(piles, piles.size))

  var sums = List.filled_by(min(staples, layout.products), staple => List.filled(staple, Size(0)))
  for at, (_, pairs) in made {
    spec had = sums
    pairs.add_to(edit sums)
    proof one_more_part(had, sums, pairs, joined(piles, at), piles[at])
  }

  sums
}

fn demands_of(parts: [Part], counts: [Size], staple_pairs: [List<Size>]) -> List<Demand> {
  var demands = List.filled(counts.size, Demand {})
  for one in parts {
    for product, load in one.loads {
      demands[product].bits += Int(load.staples) + load.listed
      demands[product].listed += load.listed
    }
  }

  // A staple isn't listed, so its bits come from its own count and those of its pairs.
  for staple, pairs in staple_pairs { demands[staple].bits = counts[staple] + pairs.sum() }
  demands
}

// Returns a part for each batch, with the counts of its staples' pairs.
fn make_parts(
  take portions: List<Portion>,
  layout: Layout,
) -> (List<(Part, PairCounts)>, ProofOnly<List<List<Receipt>>>) {
  claim joined(result.1, result.1.size) == pile_of(old portions) and result.0.size == result.1.size
  claim every at, made in result.0 { is_made(made, result.1[at], layout) }

  spec all = portions
  var makings = List<Making>(), numberings = List<List<Product>>()
  for at, portion in take portions {
    invariant numberings.size == at and every making in makings { making.portion < at }
    invariant to_make(makings, numberings) == pile_of(all[..at])

    spec (batches, had, had_numberings) = (portion.batches, makings, numberings)
    numberings.push(take portion.products)
    for done, batch in take portion.batches {
      invariant to_make(makings, numberings)
        == pile_of(all[..at])
          + batches[..done].flat_map(one => part.receipts_of(one, numberings[at]))

      makings.push(Making { batch, portion: at })
    }
  }

  // Each batch is freed as its part is made.
  spec waiting = makings
  spec piles = makings.map(making => making.receipts(numberings))
  makings.parallel_each((at, edit making) => {
    invariant every i in at..makings.size { identical(makings[i], waiting[i]) }
    invariant every i in 0..at {
      makings[i].made is some(made) and is_made(made, piles[i], layout)
    }

    making.made =
      part.make(replace(edit making.batch, Batch.new()), numberings[making.portion], layout)
  })

  var parts = List<(Part, PairCounts)>()
  for at, making in take makings {
    invariant parts.size == at and every i, made in parts { is_made(made, piles[i], layout) }

    parts.push(take making.made else panic("each batch has been made into a part"))
  }

  proof piles_are_made(waiting, numberings, piles, piles.size)
  (parts, proof_only(piles))
}

// After this, no staple can be projected.
pub fn Index.drop_staple_rows(edit self) {
  claim @pile() == (old self).pile() and @layout == old @layout
  claim if (old self).is_sound() { @is_sound() }
  claim every anchors: Anchors {
    if anchors.are_from(old self) { anchors.are_from(self) }
  }

  for at in 0..@parts.size { @parts[at].drop_staple_rows() }
}

// How many times the frequent products were bought, in all.
pub fn Index.purchases(self) -> Size { @running_counts.last() else 0 }

// Returns at least the number of receipts that have any of the products `first..=last`.
pub fn Index.most_receipts(self, first: Product, last: Product) -> Int {
  min(@counts[first..Int(last) + 1].sum(), @total)
}

// Returns at least the number of times that those receipts have a product up to `last`.
pub fn Index.most_bits(self, first: Product, last: Product) -> Int {
  min(@demands[first..Int(last) + 1].sum(demand => demand.bits), @purchases())
}

// Whether the anchors `first..=last` have so many receipts in common that they should share rows.
// Timing shows that their own are quicker until their lists would be about six times the part of
// the pile that shared rows are made from, which leaves out the rarer products.
pub fn Index.is_crowd(self, first: Product, last: Product) -> Bool {
  first >= staples
    and @demands[first..Int(last) + 1].sum(demand => demand.listed) > 6 * @running_counts[last]
}

// Returns rows that count each of the anchors `first..end` with any product before it. A product's
// number is its row.
pub fn Index.crowd_rows(self, first: Size, end: Size) -> BitRows {
  claim end <= u32.max_value()
  claim if @is_sound() and end <= @layout.products {
    every anchor in first..end {
      every other in 0..anchor {
        pair = [u32(anchor), u32(other)]
        result.count(pair) == by_hand.count(@pile(), pair)
      }
    }
  }

  proof if @is_sound() { kept_stand_for(self, @parts.size) }
  if @layout.is_wide {
    crowd.rows_for<4>(@parts, first, end)
  } else {
    crowd.rows_for<2>(@parts, first, end)
  }
}

// Bit rows for an anchor and some commoner products, with a column for each of the anchor's
// receipts. `products` is in increasing order, so it begins with the staples and ends with the
// anchor.
pub data Projection { products: List<Product>, rows: BitRows }

pub spec fn Projection.products_at(self, rows: [Row]) -> List<Product> {
  rows.map(row => @products.get(row) else 0)
}

pub spec fn Projection.ends_with(self, anchor: Product) -> Bool {
  is_increasing(@products)
    and @products.last() == anchor
    and every row, product in @products { row >= staples or product == row }
}

// Whether these are some of its rows. The anchor's may go past the last column, so it won't do
// alone.
pub spec fn Projection.can_count(self, rows: [Row]) -> Bool {
  bit_rows.is_below(rows, @products.size) and any row in rows { row < @products.size - 1 }
}

// It has a row for each of the anchor's frequent partners, and counts as a plain pass does.
pub spec fn Projection.is_for(self, anchor: Product, pile: [Receipt], min_count: Int) -> Bool {
  @ends_with(anchor)
    and (every product: Product {
      if product < anchor and by_hand.count(pile, [anchor, product]) >= min_count {
        @products.has(product)
      }
    })
    and every rows: List<Row> {
      if @can_count(rows) {
        @rows.count(rows) == by_hand.count(pile, [anchor] + @products_at(rows))
      }
    }
}

pub fn Projection.row_of(self, product: Product) -> Row {
  claim product < staples and result == product
    or @products.get(result) == product and product >= staples

  if product < staples { return product }
  row = @products.partition_point(other => other < product)
  if @products[row] != product { panic("each product that's asked for has a row") }
  u32(row)
}

// Gives a row to every product that may share `min_count` receipts with the anchor.
pub fn Index.project(self, anchors: Anchors, anchor: Product, min_count: Int) -> Projection {
  require min_count >= 1, anchor < staples or anchors.first <= anchor < anchors.end
  spec is_valid = @is_sound() and anchors.are_from(self) and anchor < @layout.products
  claim if is_valid { result.is_for(anchor, @pile(), min_count) }

  if anchor < staples { return @project_staple(anchor) }

  spec receipts = cuts(kept_in(@parts, @parts.size), anchor)
  (columns, lists) = @collect(anchors.extracts, anchor)
  proof if is_valid {
    kept_stand_for(self, @parts.size)
    cuts_end(kept_in(@parts, @parts.size), anchor)
  }

  projection = if @layout.is_wide {
    projection_of<4>(columns, lists, anchor, min_count, proof_only(receipts))
  } else {
    projection_of<2>(columns, lists, anchor, min_count, proof_only(receipts))
  }

  proof if is_valid {
    counts_the_pile(
      projection,
      kept_in(@parts, @parts.size),
      @pile(),
      @layout.products,
      anchor,
      min_count,
    )
  }

  projection
}

fn Index.project_staple(self, anchor: Product) -> Projection {
  require anchor < staples
  claim if @is_sound() {
    every min_count: Int { result.is_for(anchor, @pile(), min_count) }
  }

  products = List.filled_by(Int(anchor) + 1, staple => u32(staple))
  var parts = List<read BitRows>()
  for at, one in @parts {
    invariant parts.size == at
    invariant if @is_sound() {
      every i, rows in parts { part.are_under(rows, anchor, @piles[i]) }
    }

    parts.push(one.staple_rows[anchor])
  }

  projection = Projection { rows: BitRows.joined(products.size, parts), products }
  proof if @is_sound() {
    prove every rows: List<Row> {
      if projection.can_count(rows) {
        projection.rows.count(rows)
          == by_hand.count(@pile(), [anchor] + projection.products_at(rows))
      }
    } by {
      piles_add_up(parts, @piles, rows, [anchor] + rows, parts.size)
    }
  }

  projection
}

// Returns the anchor's columns in one list, and each extract's lists.
simd fn Index.collect(self, extracts: [Extract], anchor: Product) -> (List<Column>, List<[u8]>) {
  from extracts
  spec is_valid = @are_extracts(extracts, anchor)
  claim if is_valid {
    are_collected(result.0, result.1, @layout.width(), cuts(kept_in(@parts, @parts.size), anchor))
  }

  pieces = extracts.map(extract => extract.of(anchor))
  lists = pieces.map(piece => piece.1)
  var columns = List<Column>()
  columns.reserve_exact(@counts[anchor])
  for at, (bytes, _) in pieces {
    // Each extract is somewhere else in memory, so a later one starts to load.
    if pieces.get(at + 3) is some((later, _)) {
      for line in 0..min(later.size + 64, 512) by 64 { later.prefetch(line) }
    }

    spec had = columns
    for i in 0..bytes.size / 8 {
      invariant columns.size == had.size + i and had.is_prefix_of(columns)

      columns.push(bytes.load_le64(8 * i))
    }

    proof if is_valid {
      cuts_join(kept_in(@parts, at), @parts[at].kept, anchor)
      one_collected(
        had,
        columns,
        bytes,
        lists[..at + 1],
        @layout.width(),
        cuts(kept_in(@parts, at), anchor),
        cuts(@parts[at].kept, anchor),
      )
    }
  }

  (columns, lists)
}

// So few products come before such an anchor that it's quicker to give each of them a row.
const most_unsieved = 192

// There's a list for each column, and it ends with the anchor.
fn projection_of<width>(
  columns: [Column],
  lists: [[u8]],
  anchor: Product,
  min_count: Int,
  receipts: ProofOnly<List<Kept>>,
) -> Projection {
  proved require anchor >= staples
  spec is_valid = are_collected(columns, lists, width, receipts) and are_cut(receipts, anchor)
  claim result.ends_with(anchor)
  claim if is_valid {
    result.has_partners(receipts, anchor, min_count) and result.counts(receipts)
  }

  var products = List.filled_by(staples, staple => u32(staple))
  if anchor <= most_unsieved {
    for product in staples..Int(anchor) {
      invariant products.size == product and every row, other in products { other == row }

      products.push(u32(product))
    }
  } else {
    products.append(sieve.candidates<width>(lists, anchor, columns.size, min_count))
  }

  products.push(anchor)
  proof if is_valid {
    listed_once(receipts, anchor, anchor)
    prove every product in staples..Int(anchor) {
      joined_lists(receipts).count_of(u32(product)) >= count_in(receipts, [u32(product)])
    } by {
      listed_once(receipts, anchor, u32(product))
    }
  }

  var rows = BitRows(products.size, columns.size)
  rows.set_columns(staples, 0, columns)
  if products.size > staples + 1 { partners.set_rows<width>(lists, products, edit rows) }
  rows.fill(u32(products.size - 1))

  proof if is_valid {
    prove every row in 0..products.size - 1 {
      every column in 0..rows.size * tile.block_bits {
        rows.has(row, column) == (column < receipts.size and receipts[column].has(products[row]))
      }
    } by {
      on_its_receipt(receipts, anchor, products[row], column)
      prove rows.has(u32(row), column)
        == if row < staples {
          has_bit(columns.get(column) else 0, row)
        } else {
          is_on(joined_lists(receipts), anchor, products[row], column)
        }
    }

    rows_count(Projection { products, rows }, receipts, anchor)
  }

  Projection { products, rows }
}
