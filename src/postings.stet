// For each frequent product, the receipts that it's on.
//
// A set can only be on a receipt that has its rarest product. That's usually a small part of the
// pile, so a job's bit rows leave out the other receipts, whose bits would add nothing to any
// count.
import bitset { BitSet }
import ./receipts { Product, Receipts }

pub type Postings {
  total: Size,
  receipts_with: List<List<u32>>,

  // For each product, how many products its receipts have, up to and including it.
  bits_with: List<Size>,
  all_bits: Size,
}

// Covers that many of the commonest products.
pub fn Postings.new(receipts: Receipts, products: Size) -> Postings {
  var receipts_with = List.filled(products, List<u32>())
  for product, edit list in receipts_with { list.reserve(receipts.counts[product]) }

  var bits_with: List<Size> = List.filled(products, 0)
  for receipt in 0..receipts.total() {
    for position, product in receipts.products_on(receipt) {
      if product >= products { break }
      receipts_with[product].push(u32(receipt))
      bits_with[product] += position + 1
    }
  }

  all_bits = receipts.counts[..products].sum()
  Postings { total: receipts.total(), receipts_with, bits_with, all_bits }
}

// Returns the receipts that have any of the products `first..=last`, in order.
pub fn Postings.with_any(self, first: Product, last: Product) -> List<Size> {
  if first == last { return @receipts_with[first].map(receipt => Size(receipt)) }

  var chosen = BitSet()
  for list in @receipts_with[first..Int(last) + 1] {
    for receipt in list { chosen.add(receipt) }
  }

  chosen.list()
}

// Returns at least the number of receipts that `with_any` does.
pub fn Postings.most_receipts(self, first: Product, last: Product) -> Int {
  min(@receipts_with[first..Int(last) + 1].sum(list => list.size), @total)
}

// Returns at least the number of times that those receipts have a product up to `last`.
pub fn Postings.most_bits(self, first: Product, last: Product) -> Int {
  min(@bits_with[first..Int(last) + 1].sum(), @all_bits)
}
