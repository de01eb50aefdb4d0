import ./model
import ./piles

test "the chosen receipts match a plain pass, and the estimates cover them" (
  choices: List<u8>,
  a: u8,
  b: u8,
) {
  pile = piles.of(model.small_shop(choices + [255]))
  (first, last) = (u32(min(a % 6, b % 6)), u32(max(a % 6, b % 6)))
  expected = List.filled_by(pile.total(), receipt => Size(receipt)).filter(receipt => {
    pile.products_on(receipt).any(product => first <= product <= last)
  })

  postings = Postings(pile, 6)
  expect postings.with_any(first, last) == expected
  expect postings.most_receipts(first, last) >= expected.size
  expect postings.most_bits(first, last)
    >= expected.sum(receipt => pile.products_on(receipt).count(product => product <= last))
}
