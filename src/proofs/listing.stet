// Why placing each product by its rank sorts a list, and why a receipt with no list can be dropped.
part of part

spec fn rank(products: [Product], product: Product) -> Int {
  products.count(other => other < product)
}

// The first `end` products are each at their rank.
spec fn are_placed(products: [Product], end: Int, list: [u8], width: Int) -> Bool {
  every at, product in products {
    at >= end or listed_at(list, width, rank(products, product)) == product
  }
}

proof fn ranks_differ(products: [Product], product: Product) {
  require products.has(product)
  claim every other in products {
    other == product or rank(products, other) != rank(products, product)
  }
}

proof fn ones_are_rank(products: [Product], product: Product, below: u16, in_list: u16) {
  require products.size <= 16, in_list == (1 << products.size) - 1
  require every k, other in products { has_bit(u64(below), k) == (other < product) }
  claim (below & in_list).count_ones() == rank(products, product)

  first_of_sixteen(below, in_list, products.size)
  prove every k in 0..products.size + 1 {
    bits.ones_below(u64(below), k) == rank(products[..k], product)
  }
}

proof fn first_of_sixteen(word: u16, mask: u16, size: Int) {
  require 0 <= size <= 16, mask == (1 << size) - 1
  claim (word & mask).count_ones() == bits.ones_below(u64(word), size)

  bits.first_ones(u64(word), u64(word & mask), size)
}

proof fn sorted_by_rank(products: [Product], ordered: [Product]) {
  require by_hand.has_no_repeat(products), is_permutation(ordered, products)
  require every j in 0..ordered.size {
    every i in 0..j { ordered[i] <= ordered[j] }
  }

  claim is_increasing(ordered), every k, product in ordered { rank(products, product) == k }
  claim every product in products { ordered.get(rank(products, product)) == product }

  prove is_increasing(ordered)
  prove every k, product in ordered { rank(products, product) == k } by {
    prove rank(products, product) == rank(ordered, product)
    count_join(ordered[..k], ordered[k..], other => other < product)
  }
}

proof fn placed_in_order(products: [Product], list: [Product]) {
  require by_hand.has_no_repeat(products), list.size == products.size, products.size <= 1 << 48
  require every product in products { list.get(rank(products, product)) == product }
  claim is_increasing(list), every product: Product { list.has(product) == products.has(product) }

  ordered = products.sorted()
  sorted_by_rank(products, ordered)
}

proof fn one_dropped(kept: [Kept], receipts: [Receipt], at: Int, frequent: Int) {
  require 0 <= at < receipts.size,
    stand_for(kept, receipts[..at], frequent),
    others_of(receipts[at], frequent).size == 0
  claim stand_for(kept, receipts[..at + 1], frequent)
}

proof fn one_kept(kept: [Kept], next: Kept, receipts: [Receipt], at: Int, frequent: Int) {
  require 0 <= at < receipts.size,
    stand_for(kept, receipts[..at], frequent),
    is_column_of(next.column, receipts[at])
  require every product: Product {
    next.list.has(product) == others_of(receipts[at], frequent).has(product)
  }

  claim stand_for(kept + [next], receipts[..at + 1], frequent)

  prove every product: Product {
    product >= frequent or next.has(product) == receipts[at].has(product)
  }
}

proof fn one_listed(
  kept: [Kept],
  next: Kept,
  had_lists: [u8],
  lists: [u8],
  had_firsts: [u64],
  firsts: [u64],
  width: Int,
) {
  spec first = start_of(kept, kept.size)
  spec end = first + next.list.size

  require width == 2 or width == 4,
    are_listed(kept, had_lists, had_firsts, width),
    firsts.size == had_firsts.size
  require next.list.size > 0,
    is_increasing(next.list),
    every product in next.list { product >= staples }
  require first < 64 * firsts.size,
    every place in 0..64 * firsts.size {
      is_first(firsts, place) == (place == first or is_first(had_firsts, place))
    }

  require lists.size == had_lists.size,
    width * end <= lists.size,
    next.list == products_in(lists[width * first..width * end], width, next.list.size)
  require every at in 0..lists.size {
    width * first <= at < width * end or lists[at] == had_lists[at]
  }

  claim are_listed(kept + [next], lists, firsts, width)

  prove every place in 0..max(64 * firsts.size, end) {
    listed_at(lists, width, place)
      == if first <= place < end {
        next.list[place - first]
      } else {
        listed_at(had_lists, width, place)
      }
  }
}

spec fn firsts_before(firsts: [u64], end: Int) -> List<Int> {
  decreases end

  if end <= 0 { return [] }
  firsts_before(firsts, end - 1) + if is_first(firsts, end - 1) { [end - 1] } else { [] }
}

proof fn no_firsts(firsts: [u64], from: Int, to: Int) {
  require 0 <= from <= to, every place in from..to { not is_first(firsts, place) }
  decreases to
  claim firsts_before(firsts, to) == firsts_before(firsts, from)

  if from < to { no_firsts(firsts, from, to - 1) }
}

proof fn firsts_are_starts(part: Part, width: Int, end: Int) {
  require part.is_sound(width), 0 <= end <= part.kept.size

  spec found = firsts_before(part.firsts, start_of(part.kept, end))
  claim found.size == end, every at, place in found { place == start_of(part.kept, at) }

  if end > 0 {
    (start, list) = (start_of(part.kept, end - 1), part.kept[end - 1].list)
    firsts_are_starts(part, width, end - 1)

    no_firsts(part.firsts, start + 1, start + list.size)
  }
}
