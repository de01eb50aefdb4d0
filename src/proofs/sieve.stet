// Why a bucket that falls short holds no frequent partner.
part of sieve

spec fn has_tallied(buckets: [u32], products: [Product]) -> Bool {
  every bucket, tally in buckets {
    tally == products.count(product => Int(product) % buckets.size == bucket)
  }
}

proof fn bucket_covers(all: [Product], size: Int, product: Product, anchor: Product) {
  require size > 0, product != anchor
  claim all.count(other => Int(other) % size == Int(product) % size)
    >= all.count_of(product)
      + if Int(anchor) % size == Int(product) % size { all.count_of(anchor) } else { 0 }

  if all.size > 0 { bucket_covers(all[..all.size - 1], size, product, anchor) }
}

// It has each product of the full buckets before `bucket` once, and that one's before `end`.
spec fn has_kept(
  kept: [Product],
  buckets: [u32],
  anchor: Product,
  min_count: Int,
  bucket: Int,
  end: Int,
) -> Bool {
  require buckets.size > 0

  (every j in 0..kept.size {
    every i in 0..j { kept[i] != kept[j] }
  })
    and every product: Product {
      own = Int(product) % buckets.size
      kept.has(product)
        == (staples <= product < anchor
          and buckets[own] >= min_count
          and (own < bucket or (own == bucket and product < end)))
    }
}

// It has just the listed products below the anchor, apart from staples, whose buckets are full.
spec fn has_all_full(
  kept: [Product],
  listed: [Product],
  buckets: [u32],
  anchor: Product,
  min_count: Int,
) -> Bool {
  require buckets.size > 0

  every product: Product {
    kept.has(product)
      == (listed.has(product)
        and staples <= product < anchor
        and buckets[Int(product) % buckets.size] >= min_count)
  }
}
