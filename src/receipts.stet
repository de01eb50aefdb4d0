// A pile of receipts, with its products numbered from the commonest.
import parallel
import ./by_hand { Receipt }
import ./part
import ./tally { Batch, Tally }

// A product's position in `Receipts.names`. The commonest product is 0, and ties go by name.
pub type Product = u32

// What a report needs to know of the receipts.
pub type Receipts {
  pub readonly total: Size,
  pub readonly names: List<Text>,
  pub readonly counts: List<Size>,  // how many receipts each product is on
} where counts.size == names.size

// What's on the receipts that one core read. The batches have that core's own numbers, and
// `products` gives the product for each.
pub data Portion { products: List<Product>, batches: List<Batch> }

pub data Pile { receipts: Receipts, portions: List<Portion> }

// All of the receipts that were read.
pub spec fn pile_of(portions: [Portion]) -> List<Receipt> {
  portions.flat_map(
    portion => portion.batches.flat_map(batch => part.receipts_of(batch, portion.products))
  )
}

// No receipt has a product twice, the totals are those of a plain pass, and the commonest is first.
pub spec fn is_read(receipts: Receipts, pile: [Receipt]) -> Bool {
  are_totals(receipts.total, receipts.counts, pile) and is_ranked(receipts.counts)
}

spec fn are_totals(total: Int, counts: [Size], pile: [Receipt]) -> Bool {
  part.have_no_repeats(pile) and total == pile.size and every product: Product {
    by_hand.count(pile, [product]) == (counts.get(product) else 0)
  }
}

pub spec fn is_ranked(counts: [Size]) -> Bool {
  every j in 0..counts.size {
    every i in 0..j { counts[i] >= counts[j] }
  }
}

pub spec fn Pile.is_read(self) -> Bool { is_read(@receipts, pile_of(@portions)) }

spec fn are_counted(batches: [Batch]) -> Bool {
  every batch in batches { batch.is_counted() }
}

pub fn merge(take tallies: List<Tally>) -> Pile {
  claim result.is_read()

  // Until they're ranked, the products are numbered in the order that they're met here.
  var met = Map<Str, Product>(), portions = List<Portion>()
  for edit tally in tallies {
    invariant every portion in portions { are_counted(portion.batches) }

    portions.push(Portion { products: [], batches: tally.take_batches() })
  }

  for at in 0..portions.size {
    invariant every portion in portions { are_counted(portion.batches) }

    var products = List<Product>()
    for name, _ in tallies[at].names.numbers {
      unseen = u32(met.size)
      products.push(met.get_or_insert(name, unseen))
    }

    portions[at].products = products
  }

  counts = totals(portions, met.size).1

  // The empty name is on no receipt, so it's ranked last, and then left out.
  names = met.keys()
  var ranking = List.filled_by(names.size, product => u32(product))
  parallel.sort_by(edit ranking, product => (-counts[product], names[product]))
  var ranks = List.filled(ranking.size, u32(0))
  for rank, product in ranking { ranks[product] = u32(rank) }
  for at in 0..portions.size {
    invariant every portion in portions { are_counted(portion.batches) }

    portions[at].products = portions[at].products.map(product => ranks[product])
  }

  // Counting again is quick, and so nothing has to be proved about the ranking.
  (total, all_counts) = totals(portions, ranks.size)
  var ranked = all_counts
  if (ranked.pop() else 0) != 0 or not ranked.is_sorted_by(count => -count) {
    panic("the products are ranked by their counts")
  }

  ranking.pop()
  Pile {
    receipts: Receipts { total, names: ranking.map(product => "{names[product]}"), counts: ranked },
    portions,
  }
}

// Returns how many receipts there are, and how many each product is on.
fn totals(portions: [Portion], products: Size) -> (Size, List<Size>) {
  proved require every portion in portions { are_counted(portion.batches) }
  claim are_totals(result.0, result.1, pile_of(portions))

  var total: Size = 0, counts: List<Size> = List.filled(products, 0)
  for at, portion in portions {
    invariant are_totals(total, counts, pile_of(portions[..at]))

    check_no_repeat(portion.products, products)
    for done, batch in portion.batches {
      spec earlier = pile_of(portions[..at])
        + portion.batches[..done].flat_map(one => part.receipts_of(one, portion.products))

      invariant are_totals(total, counts, earlier)

      add_counts(batch, portion.products, edit counts, proof_only(earlier))
      total += batch.receipts
    }
  }

  (total, counts)
}

fn add_counts(
  batch: Batch,
  product_of: [Product],
  edit counts: [Size],
  earlier: ProofOnly<List<Receipt>>,
) {
  require batch.counts.size <= product_of.size
  proved require batch.is_counted(),
    by_hand.has_no_repeat(product_of),
    are_totals(earlier.size, counts, earlier)
  spec own = part.receipts_of(batch, product_of)
  claim are_totals(earlier.size + batch.receipts, counts, earlier + own)

  proof tally.products_are_counted(batch, product_of)
  for number, count in batch.counts {
    invariant every product: Product {
      (counts.get(product) else 0)
        == by_hand.count(earlier, [product])
          + if product_of[..number].has(product) { by_hand.count(own, [product]) } else { 0 }
    }

    counts[product_of[number]] += count
  }
}

fn check_no_repeat(products: [Product], end: Size) {
  claim by_hand.has_no_repeat(products)

  var is_seen = List.filled(end, false)
  for product in products {
    if is_seen[product] { panic("two names have different products") }
    is_seen[product] = true
  }
}
