// Each byte is a product, or if it's a multiple of 4 the anchor, which ends a receipt.
test "the partners' bits are those that a plain pass sets" (lists: List<List<u8>>, chosen: u16) {
  apart = each(1, 4000)  // The rarest are then past the end of the table of rows.
  anchor = u32(staples + 16 * apart)
  partners = List
    .filled_by(16, i => i)
    .filter(i => i == 6 or (chosen >> i) & 1 == 1)
    .map(i => u32(staples + i * apart))
  products = List.filled_by(staples, staple => u32(staple)) + partners + [anchor]
  listed = lists.first_items(3).map(bytes => {
    once =
      bytes.map(byte => if byte % 4 == 0 { anchor } else { u32(staples + Int(byte) / 16 * apart) })
    List.filled(bytes.size % 9, once + [anchor]).flatten()
  })

  columns = listed.flatten().count(product => product == anchor)
  var expected = BitRows(products.size, columns), found = BitRows(products.size, columns)
  var column: Size = 0
  for product in listed.flatten() {
    if partners.find(product) is some(at) { expected.set(u32(staples + at), column) }
    if product == anchor { column += 1 }
  }

  bytes = listed.map(list => list.flat_map(product => u16(product).le_bytes().list()))
  set_rows<2>(bytes.map(list => list[..]), products, edit found)
  expect found == expected
}
