// A pile of receipts, with its products numbered from the commonest.
import parallel
import ./tally { Batch, Tally }

// A product's position in `Receipts.names`. The commonest product is 0, and ties go by name.
pub type Product = u32

// What a report needs to know of the receipts.
pub type Receipts {
  pub readonly total: Size,
  pub readonly names: List<Text>,
  pub readonly counts: List<Size>,  // how many receipts each product is on
} where counts.size == names.size

// What's on the receipts that one core read. The batches have that core's own numbers, and
// `products` gives the product for each.
pub data Share { products: List<Product>, batches: List<Batch> }

pub data Pile { receipts: Receipts, shares: List<Share> }

pub fn merge(take tallies: List<Tally>) -> Pile {
  // Until they're ranked, the products are numbered in the order that they're met here.
  var met = Map<Str, Product>(), counts = List<Size>(), shares = List<Share>(), total: Size = 0
  var all_batches = List<List<Batch>>()
  for edit tally in tallies { all_batches.push(tally.take_batches()) }
  for at, batches in take all_batches {
    var products = List<Product>()
    for name, _ in tallies[at].names.numbers {
      unseen = u32(met.size)
      products.push(met.get_or_insert(name, unseen))
    }

    counts.grow_to(met.size, 0)
    for batch in batches {
      total += batch.receipts
      for number, count in batch.counts { counts[products[number]] += count }
    }

    shares.push(Share { products, batches })
  }

  // The empty name is on no receipt, so it's ranked last, and then left out.
  names = met.keys()
  var ranking = List.filled_by(names.size, product => u32(product))
  parallel.sort_by(edit ranking, product => (-counts[product], names[product]))
  var ranks = List.filled(ranking.size, u32(0))
  for rank, product in ranking { ranks[product] = u32(rank) }
  for edit share in shares {
    for edit product in share.products { product = ranks[product] }
  }

  ranking.pop()
  receipts = Receipts {
    total,
    names: ranking.map(product => "{names[product]}"),
    counts: ranking.map(product => counts[product]),
  }

  Pile { receipts, shares }
}
