fn Receipts.named(self) -> List<List<Text>> {
  List.filled_by(@total(), receipt => @products_on(receipt).map(product => copy @names[product]))
}

test "products are numbered from the commonest, and then by name" {
  receipts = parse("tea,milk\nmilk,jam\nmilk\n", ',')
  expect receipts.names == ["milk", "jam", "tea"] and receipts.counts == [3, 1, 1]
  expect receipts.named() == [["milk", "tea"], ["milk", "jam"], ["milk"]]
}

test "a product that's repeated on a receipt counts once" {
  receipts = parse("tea,jam, tea ,\"tea\"\ntea", ',')
  expect receipts.counts == [2, 1] and receipts.named() == [["tea", "jam"], ["tea"]]
}

test "a line with no products isn't a receipt" {
  expect parse("", ',').total() == 0
  expect parse("\n,,\r\n  \ntea,,\r\n", ',').named() == [["tea"]]
}

test "names are kept as they're written, apart from spaces and byte-order marks" {
  receipts = parse("\u{feff}Tea,\"nuts, salted\"\n\u{feff}tea\u{a0},\"12\"\" pizza\"", ',')
  expect receipts.names == ["12\" pizza", "Tea", "nuts, salted", "tea"]
}

test "bad input is refused with its line, wherever the chunks are cut" {
  size = each(1, 5, 100)
  expect parse("a\n\"b\nc\"\nd\"\ne\"", ',', size) fails BadInput { line: 4, reason: :bare_quote }
  expect parse("a\n\nb,\"c\nd\n", ',', size) fails BadInput { line: 3, reason: :unclosed_quote }
  expect parse(['a', '\n', 'b', '\n', 0xff], ',', size) fails BadInput {
    line: 3,
    reason: :invalid_utf8,
  }
}

table Cell | written: Str | product: Str {
  tea      | "tea"        | "tea"
  padded   | " tea "      | "tea"
  quoted   | "\"tea\""    | "tea"
  jam      | "jam"        | "jam"
  broken   | "\"a,\nb\""  | "a,\nb"
  empty    | ""           | ""
}

test "reading in chunks matches a plain pass" (rows: List<List<Cell>>, chunk_size: u8) {
  text = rows.map(row => row.map(cell => cell.written).join(",")).join("\n")
  var expected = List<List<Text>>()
  for row in rows {
    names = ["a,\nb", "jam", "tea"].filter(name => row.any(cell => cell.product == name))
    if not names.is_empty() { expected.push(names.map(name => "{name}")) }
  }

  receipts = parse(text, ',', Int(chunk_size) + 1)
  expect receipts.named().map(names => names.sorted()) == expected
  for product, name in receipts.names {
    expect receipts.counts[product] == expected.count(names => names.has(name))
  }

  for receipt in 0..receipts.total() { expect receipts.products_on(receipt).is_sorted() }
}

test "any bytes are read or refused, with no panic" (input: List<u8>, chunk_size: u8) {
  _ = parse(input, ',', Int(chunk_size) + 1) catch bad {
    expect 1 <= bad.line <= input.count(byte => byte == '\n') + 1
  }
}
