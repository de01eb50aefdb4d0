// Each product is on a receipt of its own, with the anchor.
fn sieved(others: [u16], anchor: u16, min_count: Int) -> List<Product> {
  list = others.flat_map(other => other.le_bytes().list() + anchor.le_bytes().list())
  candidates<2>([list, []], anchor, others.size, min_count)
}

test "the sieve keeps every product that reaches the minimum" (listed: List<u8>, least: u8) {
  others = listed.map(byte => u16(staples + 37 * Int(byte % 8)))
  min_count = Int(least % 4) + 1
  kept = sieved(others, 400, min_count)
  expect kept.is_sorted()
  for product in others {
    if others.count(other => other == product) >= min_count { expect kept.has(product) }
  }
}

expect sieved([70, 99, 70, 80, 80, 70], 100, 3) == [70]

test "the sieve keeps products in proportion to its lists, however rare the anchor" (
  listed: List<u8>,
  least: u8,
) {
  others = listed.map(byte => u16(staples + 4093 * Int(byte % 16)))
  min_count = Int(least % 4) + 1
  kept = sieved(others, 65_535, min_count)
  expect kept.size <= 4 * others.size and kept == Set.of(kept).keys().sorted()
  for product in others {
    if others.count(other => other == product) >= min_count { expect kept.has(product) }
  }
}
