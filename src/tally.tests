import ./model
import ./piles
import ./receipts
import ./search { Limits }

test "a pile that's kept in many batches has the same receipts and sets" (seed: u8) {
  baskets = model.large_shop(receipts: 400, products: 70, picks: 4, seed: seed)
  var tally = Tally(',', batch_entries: 1)
  for some_baskets in baskets.chunks(Int(seed % 20) + 1) { tally.add(model.as_input(some_baskets)) }
  pile = receipts.merge([tally])
  expect pile.portions[0].batches.size > 1

  whole = piles.of(baskets)
  expect pile.receipts == whole.receipts and piles.named(pile) == piles.named(whole)
  limits = Limits { min_count: 2, max_size: 3, max_work: piles.unlimited }
  expect piles.search_in(pile, limits) == piles.search_in(whole, limits)
}
