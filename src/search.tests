import ./model { Basket, SetCounts }
import ./piles { search_in, unlimited }
import ./receipts { Pile }

fn Found.named(self, pile: Pile) -> SetCounts {
  var counts = SetCounts()
  for sets in @levels {
    for index, count in sets.counts {
      names = sets.set(index).map(product => copy pile.receipts.names[product]).sorted()
      expect not counts.has(names)
      counts[names] = count
    }
  }

  counts
}

fn expect_model_sets(baskets: [Basket], limits: Limits) {
  pile = piles.of(baskets)
  found = search_in(pile, limits)
  expect found.is_complete
  expect found.named(pile) == model.frequent_sets(baskets, limits.min_count, limits.max_size)
}

// Whatever the limit, what's found is true, and only the last size can have sets missing.
fn expect_honest(found: Found, pile: Pile, all: SetCounts) {
  named = found.named(pile)
  for set, count in named { expect all.get(set) == count }
  for set, _ in all {
    if found.is_complete or set.size < found.levels.size { expect named.has(set) }
  }
}

// The same baskets, backward, in other pieces and on other cores.
fn reshuffled(baskets: [Basket], cores: Size) -> Pile {
  piles.parse(model.as_input(baskets.reversed().map(basket => basket.reversed())), 100, cores)
}

// Complete searches.

test "a small shop's sets match the model" (choices: List<u8>, least: u8, most: u8) {
  limits = Limits { min_count: least % 4 + 1, max_size: most % 9 + 1, max_work: unlimited }
  expect_model_sets(model.small_shop(choices), limits)
}

test "pairs are found across several bands of products" {
  baskets = model.large_shop(receipts: 600, products: 150, picks: 6)
  expect_model_sets(baskets, Limits { min_count: 2, max_size: 2, max_work: unlimited })
}

test "larger sets are found across several bands of one group" {
  // The anchor is the rarest product, so all of its 70 partners are in one group.
  everything = List.filled_by(70, i => "p{i}")
  baskets: List<Basket> = [everything + ["anchor"], everything[3..] + ["anchor"], everything]
  pile = piles.of(baskets + [everything])
  found = search_in(pile, Limits { min_count: 2, max_size: 3, max_work: unlimited })
  expect found.levels.map(sets => sets.size()) == [71, 2415 + 67, 54_740 + 2211]
}

test "larger sets are counted on more receipts than a tile counts at once" {
  baskets = model.large_shop(receipts: 66_000, products: 3, picks: 1, staples: ["a", "b", "c"])
  pile = piles.of(baskets)
  found = search_in(pile, Limits { min_count: 1, max_size: 9, max_work: unlimited }).named(pile)
  expect found.size == 7 + 3 * 8
  for set, count in found { expect count == model.count_of(baskets, set) }
}

test "sets of products that aren't staples match the model" (seed: u8, least: u8) {
  baskets = model.large_shop(receipts: 100 + Int(seed), products: 90, picks: 4)
  bundles = baskets[..20].flat_map(basket => List.filled(3, copy basket))
  limits = Limits { min_count: least % 4 + 1, max_size: 4, max_work: unlimited }
  expect_model_sets(baskets + bundles, limits)
}

test "sets that weren't counted ahead of their turn come out the same" {
  pile = piles.of(model.large_shop(receipts: 150, products: 90, picks: 5))
  limits = Limits { min_count: 1, max_size: 4, max_work: unlimited }
  expected = search_in(pile, limits).levels

  layout = Layout { products: 90, is_wide: false, has_staple_rows: true }
  index = Index(pile.receipts, pile.portions, layout)
  unhurried = Search { index, limits }
  allowance = Budget(each(0, 100_000))
  var families = List<Family>(), anchors = Anchors()
  for anchor in 0..90 {
    anchors.reach(unhurried.index, u32(anchor))
    families.push(unhurried.family_of(anchors, u32(anchor), allowance))
  }

  var budget = Budget(unlimited)
  for size in 2..4 {
    expect unhurried.extend(expected[size - 1], families, edit budget) == expected[size]
  }
}

test "sets on long receipts, whose anchors share rows, match the model" {
  set_time_limit(120s)
  baskets = model.large_shop(receipts: 7, products: 160, picks: 300)
  pile = piles.of(baskets)
  products = pile.receipts.counts.count(count => count >= 5)
  layout = Layout { products, is_wide: false, has_staple_rows: false }
  expect Index(pile.receipts, pile.portions, layout).is_crowd(64, 127)
  expect_model_sets(baskets, Limits { min_count: 5, max_size: 2, max_work: unlimited })
}

// The work limit.

test "with nothing to pair, even no work is enough" {
  limits = Limits { min_count: 2, max_size: 4, max_work: 0 }
  expect search_in(piles.of([["a", "b"], ["a"]]), limits).is_complete
}

test "a search that may be cut short is honest" (choices: List<u8>, least: u8, work: u16) {
  baskets = model.small_shop(choices)
  pile = piles.of(baskets)
  limits = Limits { min_count: least % 3 + 1, max_size: 5, max_work: Int(work) * 100 }
  all = model.frequent_sets(baskets, limits.min_count, 5)
  expect_honest(search_in(pile, limits), pile, all)
}

test "more work finds more, until the search is complete" {
  baskets = model.small_shop([0b11111, 0b11111, 0b00111, 0b01011])
  pile = piles.of(baskets)
  all = model.frequent_sets(baskets, 2, 5)
  var sizes = List<Int>(), is_complete = false
  for max_work in 0..1_000_000 by 5000 {
    found = search_in(pile, Limits { min_count: 2, max_size: 5, max_work })
    expect_honest(found, pile, all)
    expect found.is_complete or not is_complete
    is_complete = found.is_complete
    sizes.push(found.named(pile).size)
  }

  sizes.dedup()
  expect is_complete and sizes == List.filled_by(27, i => 5 + i)
}

test "a limit that stops among the pairs leaves those of the commonest products" {
  baskets = model.large_shop(receipts: 600, products: 150, picks: 3)
  pile = piles.of(baskets)
  all = model.frequent_sets(baskets, 2, 2)
  max_work = each(0, 50_000, 150_000, 500_000, 2_000_000)
  found = search_in(pile, Limits { min_count: 2, max_size: 2, max_work })
  expect not found.is_complete
  expect_honest(found, pile, all)

  whole = search_in(pile, Limits { min_count: 2, max_size: 2, max_work: unlimited })
  for i in 0..found.levels[1].size() { expect found.levels[1].set(i) == whole.levels[1].set(i) }
}

test "a search stops at the same place on any cores, and in any order" (
  seed: u8,
  cores: u8,
  work: u16,
) {
  baskets = model.large_shop(receipts: 60, products: 80, picks: 4, seed: seed)
  limits = Limits { min_count: seed % 2 + 1, max_size: 4, max_work: Int(work) * 300 }
  pile = piles.of(baskets)
  found = search_in(pile, limits)
  expect_honest(found, pile, model.frequent_sets(baskets, limits.min_count, 4))
  expect search_in(reshuffled(baskets, cores % 5 + 1), limits) == found
}

test "a search whose anchors share rows is honest when it's cut short, and stops at one place" {
  set_time_limit(120s)

  // All 128 products are on the long receipts, so only the short ones make a set frequent.
  everything = List.filled_by(128, i => "p{i}")
  short = model.large_shop(receipts: 60, products: 128, picks: 4)
  singles = everything.map(name => List.filled(1, copy name))
  pile = piles.of(List.filled(9, everything) + short + singles)
  layout = Layout { products: 128, is_wide: false, has_staple_rows: true }
  expect Index(pile.receipts, pile.portions, layout).is_crowd(64, 127)

  var all = model.frequent_sets(short + singles, 1, 3)
  for _, edit count in all { count += 9 }
  (max_work, sizes) = each((6_000_000, 2), (9_000_000, 3), (12_000_000, 3), (unlimited, 3))
  limits = Limits { min_count: 10, max_size: 3, max_work }
  found = search_in(pile, limits)
  expect found.is_complete == (max_work == unlimited) and found.levels.size == sizes
  expect found.levels[1].set(found.levels[1].size() - 1)[0] >= 64
  expect_honest(found, pile, all)
  expect search_in(reshuffled(List.filled(9, everything) + short + singles, 2), limits) == found
}
