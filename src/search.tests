import ./model { Basket, SetCounts }

fn receipts_of(baskets: [Basket]) -> Receipts { receipts.parse(model.as_input(baskets), ',') }

fn Found.named(self, pile: Receipts) -> SetCounts {
  var counts = SetCounts()
  for sets in @levels {
    for index, count in sets.counts {
      names = sets.set(index).map(product => copy pile.names[product]).sorted()
      expect not counts.has(names)
      counts[names] = count
    }
  }

  counts
}

fn expect_model_sets(baskets: [Basket], limits: Limits, width: VectorWidth) {
  pile = receipts_of(baskets)
  found = find_sets(pile, limits, width)
  expect found.named(pile) == model.frequent_sets(baskets, limits.min_count, limits.max_size)
}

test "a small shop's sets match the model" (
  choices: List<u8>,
  least: u8,
  most: u8,
  width: VectorWidth,
) {
  limits = Limits { min_count: least % 4 + 1, max_size: most % 9 + 1 }
  expect_model_sets(model.small_shop(choices), limits, width)
}

test "pairs are found across several bands of products" {
  baskets = model.large_shop(receipts: 600, products: 150, picks: 6)
  expect_model_sets(baskets, Limits { min_count: 2, max_size: 2 }, each(VectorWidth.all))
}

test "larger sets are found across several bands of one group" {
  // The anchor is the rarest product, so all of its 70 partners are in one group.
  everything = List.filled_by(70, i => "p{i}")
  baskets: List<Basket> = [everything + ["anchor"], everything[3..] + ["anchor"], everything]
  pile = receipts_of(baskets + [everything])
  found = find_sets(pile, Limits { min_count: 2, max_size: 3 }, :bytes64)
  expect found.levels.map(sets => sets.size()) == [71, 2415 + 67, 54_740 + 2211]
}

test "larger sets are counted across several stripes of receipts" {
  baskets = model.large_shop(receipts: 33_000, products: 3, picks: 1, staples: ["a", "b", "c"])
  pile = receipts_of(baskets)
  found = find_sets(pile, Limits { min_count: 1, max_size: 9 }, :bytes32).named(pile)
  expect found.size == 7 + 3 * 8
  for set, count in found { expect count == model.count_of(baskets, set) }
}
