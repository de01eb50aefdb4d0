import ./model
import ./piles

// Compares every subset with the set that a plain removal leaves.
fn expect_plain_subsets(levels: [Level]) {
  var subsets = Subsets.of_singles(levels[0])
  for at in 1..levels.size {
    subsets = subsets.next(levels[at - 1], levels[at])
    for index in 0..levels[at].size() {
      set = levels[at].set(index)
      for position, subset in subsets.of(index) {
        expect levels[at - 1].set(subset) == set[..position] + set[position + 1..]
      }
    }
  }
}

test "subsets are found, even in a level that was cut short" (
  choices: List<u8>,
  least: u8,
  work: u16,
) {
  baskets = model.small_shop(choices)
  searched = piles.searched(baskets, least % 3 + 1, max_size: 6, max_work: Int(work) * 200)
  expect_plain_subsets(searched.levels)
}

test "subsets are found across several runs of parents" {
  baskets = model.large_shop(receipts: 200, products: 100, picks: 6)
  expect_plain_subsets(piles.searched(baskets, min_count: 1, max_size: 4).levels)
}
