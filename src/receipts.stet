// A pile of receipts, with its products numbered from the commonest.
import parallel
import ./tally { Batch, Tally }

// A product's position in `Receipts.names`. The commonest product is 0, and ties go by name.
pub type Product = u32

pub type Receipts {
  pub readonly names: List<Text>,
  pub readonly counts: List<Size>,  // how many receipts each product is on
  products: List<Product>,          // every receipt's products, end to end
  bounds: List<Size>,               // where each receipt starts, and where the last one ends
} where counts.size == names.size, bounds.size >= 1

pub fn Receipts.total(self) -> Size { @bounds.size - 1 }

// Returns a receipt's products in increasing order, each of them once.
pub fn Receipts.products_on(self, receipt: Int) -> [Product] {
  @products[@bounds[receipt]..@bounds[receipt + 1]]
}

// Starts loading two of the receipts that will be read next: where one is, and a nearer one's
// products.
pub inline fn Receipts.prefetch(self, upcoming: [Size]) {
  if upcoming.size <= 16 { return }
  @bounds.prefetch(upcoming[16])
  @products.prefetch(@bounds[upcoming[8]])
}

// Gives the tallies' products the numbers that the whole pile uses.
pub fn merge(take tallies: List<Tally>) -> Receipts {
  var shares = List<(List<Text>, List<Batch>)>()
  for tally in take tallies { shares.push(tally.finish()) }

  ranking = commonest_first(shares)
  var product_named = Map<Text, Product>()
  for rank, (name, _) in ranking { product_named[name] = u32(rank) }

  var products = List<Product>(), bounds = List<Size>()
  for (names, batches) in shares {
    product_of = names[1..].map(name => product_named.get(name) else panic("each name has a rank"))
    for batch in batches {
      batch.each_entry((number, begins_receipt) => {
        if begins_receipt { bounds.push(products.size) }
        products.push(product_of[number - 1])
      })
    }
  }

  bounds.push(products.size)
  parallel.parts(edit products, bounds.map(at => Int(at)), (_, edit receipt) => receipt.sort())
  Receipts { names: ranking.map(row => row.0), counts: ranking.map(row => row.1), products, bounds }
}

// Returns each product's name, and how many receipts it's on.
fn commonest_first(shares: [(List<Text>, List<Batch>)]) -> List<(Text, Size)> {
  var counts = Map<Text, Size>()
  for (names, batches) in shares {
    for number in 1..names.size {
      counts.get_or_insert(names[number], 0) += batches.sum(
        batch => Int(batch.counts.get(number) else 0)
      )
    }
  }

  counts.map((name, count) => (copy name, count)).sorted_by(row => (-row.1, row.0[..]))
}
