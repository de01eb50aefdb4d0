import ./model { Basket, SetCounts }

fn receipts_of(baskets: [Basket]) -> Receipts { receipts.parse(model.as_input(baskets), ',') }

fn Found.named(self, pile: Receipts) -> SetCounts {
  var counts = SetCounts()
  for sets in @levels {
    for index, count in sets.counts {
      names = sets.set(index).map(product => copy pile.names[product]).sorted()
      expect not counts.has(names)
      counts[names] = count
    }
  }

  counts
}

fn expect_model_sets(baskets: [Basket], limits: Limits, width: VectorWidth) {
  pile = receipts_of(baskets)
  found = find_sets(pile, limits, width)
  expect found.named(pile) == model.frequent_sets(baskets, limits.min_count, limits.max_size)
}

test "a small shop's sets match the model" (choices: List<u8>, least: u8, width: VectorWidth) {
  limits = Limits { min_count: least % 4 + 1, max_size: each(1, 2) }
  expect_model_sets(model.small_shop(choices), limits, width)
}

test "pairs are found across several bands of products" {
  baskets = model.large_shop(receipts: 600, products: 150, picks: 6)
  expect_model_sets(baskets, Limits { min_count: 2, max_size: 2 }, each(VectorWidth.all))
}
