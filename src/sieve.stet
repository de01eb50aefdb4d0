// Rules out the products that are too seldom on an anchor's receipts to be frequent with it.
//
// Most pairs of products are hardly ever bought together, and this saves making rows for them. It
// tallies products in shared buckets, and a bucket that falls short rules out all that it holds.
part proofs/sieve

import ./part { all_listed, is_increasing, listed_at, product_at, products_in, staples }
import ./receipts { Product }

// Returns the products below the anchor, apart from staples, that may be listed `min_count` times.
pub simd fn candidates<width>(
  lists: [[u8]],
  anchor: Product,
  receipts: Size,
  min_count: Int,
) -> List<Product> {
  require min_count >= 1
  claim is_increasing(result), every product in result { staples <= product < anchor }

  // No product that's listed often enough is ruled out, as long as each receipt lists the anchor.
  spec all = all_listed(lists, width, lists.size)
  claim if all.count_of(anchor) >= receipts {
    every product in staples..Int(anchor) {
      if all.count_of(u32(product)) >= min_count { result.has(u32(product)) }
    }
  }

  listed = lists.sum(list => list.size) / width
  size = 1 << min(32 * listed / min_count, Int(anchor)).bit_width()
  var buckets = List.filled(size, u32(0))
  for at, list in lists {
    invariant buckets.size == size and has_tallied(buckets, all_listed(lists, width, at))

    add_to_buckets<width>(
      list,
      lists[min(at + 1, lists.size - 1)],
      edit buckets,
      proof_only(all_listed(lists, width, at)),
    )
  }

  buckets[Int(anchor) & (size - 1)] -= u32(receipts)
  prove every product in 0..Int(anchor) {
    all.count_of(anchor) < receipts or buckets[product % size] >= all.count_of(u32(product))
  } by {
    bucket_covers(all, size, u32(product), anchor)
  }

  // In a wide catalogue, the full buckets can hold far more products than are listed. Each took
  // `min_count` of those to fill, so they usually needn't be counted.
  per_bucket = Int(anchor) / size
  if per_bucket > min_count and per_bucket * buckets.count(tally => tally >= min_count) > listed {
    return listed_in_full_buckets<width>(lists, buckets, anchor, min_count)
  }

  full_buckets(buckets, anchor, min_count)
}

// Returns the products below the anchor, apart from staples, whose buckets reach the minimum.
inline fn full_buckets(buckets: [u32], anchor: Product, min_count: Int) -> List<Product> {
  require buckets.size > 0
  claim is_increasing(result), every product in result { staples <= product < anchor }
  claim every product in staples..Int(anchor) {
    if buckets[product % buckets.size] >= min_count { result.has(u32(product)) }
  }

  size = buckets.size
  var kept = List<Product>()
  for bucket, tally in buckets {
    // It has the products of the full buckets so far, once each.
    invariant has_kept(kept, buckets, anchor, min_count, bucket, 0)

    if tally < min_count { continue }
    var product = bucket
    while product < anchor {
      invariant product >= 0 and product % size == bucket
      invariant has_kept(kept, buckets, anchor, min_count, bucket, product)

      if product >= staples { kept.push(u32(product)) }
      product += size
    }
  }

  kept.sorted()
}

// Returns just those of them that are in the lists.
inline fn listed_in_full_buckets<width>(
  lists: [[u8]],
  buckets: [u32],
  anchor: Product,
  min_count: Int,
) -> List<Product> {
  require buckets.size.is_power_of_two()
  claim is_increasing(result), every product in result { staples <= product < anchor }
  claim has_all_full(result, all_listed(lists, width, lists.size), buckets, anchor, min_count)

  var kept = List<Product>()
  for number, list in lists {
    invariant has_all_full(kept, all_listed(lists, width, number), buckets, anchor, min_count)

    for at in 0..list.size / width {
      spec seen = all_listed(lists, width, number) + products_in(list, width, at)

      invariant has_all_full(kept, seen, buckets, anchor, min_count)

      product = product_at<width>(list, at)
      if staples <= product < anchor and buckets[Int(product) & (buckets.size - 1)] >= min_count {
        kept.push(product)
      }
    }
  }

  kept.sort()
  kept.dedup()
  kept
}

// The next list is somewhere else in memory, so it's loaded meanwhile.
inline fn add_to_buckets<width>(
  list: [u8],
  next: [u8],
  edit buckets: [u32],
  earlier: ProofOnly<List<Product>>,
) {
  require buckets.size.is_power_of_two()
  proved require has_tallied(buckets, earlier)
  claim has_tallied(buckets, earlier + products_in(list, width, list.size / width))

  var rest = list
  spec var done = 0
  while rest.size >= 8 * width {
    invariant 0 <= done * width <= list.size and rest == list[done * width..]
    invariant has_tallied(buckets, earlier + products_in(list, width, done))

    next.prefetch(list.size - rest.size)
    for at in 0..8 {
      invariant has_tallied(buckets, earlier + products_in(list, width, done + at))

      prove listed_at(rest, width, at) == listed_at(list, width, done + at)
      buckets[Int(product_at<width>(rest, at)) & (buckets.size - 1)] += 1
    }

    rest = rest[8 * width..]
    spec done += 8
  }

  for at in 0..rest.size / width {
    invariant has_tallied(buckets, earlier + products_in(list, width, done + at))

    prove listed_at(rest, width, at) == listed_at(list, width, done + at)
    buckets[Int(product_at<width>(rest, at)) & (buckets.size - 1)] += 1
  }
}
