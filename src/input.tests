import system { FakeDisk }
import unicode
import ./faults { BadFile, BadInput }
import ./model { Basket }
import ./piles { named, parse }
import ./stream { Stream }

with Fs, Disk, FileInfo, FileControl = FakeDisk.new()

fn read_files(texts: [Text], piece_bytes: Size, separator: csv.Separator = ',') -> Pile {
  var files = List<SizedFile>(), tallies = List<Tally>()
  for at, text in texts {
    io.save("day{at}", text)
    files.push(SizedFile { file: io.open("day{at}"), size: text.size })
  }

  read_in_any_order(files, separator, edit tallies, piece_bytes)
  receipts.merge(tallies)
}

// The plain version of reading, which the tests compare with.

// It gives each line to the CSV library.
fn read_plainly(text: Str, separator: csv.Separator = ',') -> List<Basket> {
  var rows = List<List<Text>>()
  for at, line in lines_of(text) {
    rows.append(csv.rows(without_padding(line, separator), separator) catch e {
      fail BadInput { line: at + 1, reason: e.kind }
    })
  }

  baskets = rows.map(row => {
    names = row.map(cell => name_in(cell))
    Set.of(names.filter(name => not name.is_empty())).keys().sorted()
  })

  baskets.filter(basket => not basket.is_empty()).sorted()
}

fn lines_of(text: Str) -> List<Text> {
  lines = text.split('\n').list()
  List.filled_by(lines.size, at => "{lines[at]}{if at < lines.size - 1 { "\n" } else { "" }}")
}

fn name_in(cell: Str) -> Text {
  trimmed = unicode.trim(cell)
  name_in(trimmed.strip_prefix("\u{feff}") else return trimmed)
}

// Drops the spaces and marks before each opening quote, and the spaces after each closing one.
fn without_padding(text: Str, separator: csv.Separator) -> Text {
  var pieces = text.split('"').map(piece => piece.char_list())
  for at in 0..pieces.size by 2 {
    (follows_quote, precedes_quote) = (at > 0, at < pieces.size - 1)
    var outside = copy pieces[at]
    while follows_quote and outside.first() is some(char) and pads(char, separator) {
      _ = outside.remove(0)
    }

    while precedes_quote
        and outside.last() is some(char)
        and (pads(char, separator) or char == '\u{feff}') {
      _ = outside.pop()
    }

    // Two quotes that were apart mustn't become a pair.
    if not (follows_quote and precedes_quote and outside.is_empty()) { pieces[at] = outside }
  }

  pieces.map(chars => chars.map(char => "{char}").join("")).join("\"")
}

fn pads(char: Char, separator: csv.Separator) -> Bool {
  char.is_space() and char != Char(u8(separator)) and char is not '\r' | '\n'
}

// Returns the fault that's there whatever follows the text.
fn sure_fault(text: Str) -> BadInput? {
  _ = read_plainly(text) catch bad {
    if bad.reason is not :unclosed_quote or bad.line <= text.count("\n") { return bad }
  }

  none
}

// What generated input is made of.

table Cell | written: Str | product: Str {
  tea      | "tea"        | "tea"
  padded   | " tea "      | "tea"
  quoted   | "\"tea\""    | "tea"
  jam      | "jam"        | "jam"
  with_cr  | "\"a,\rb\""  | "a,\rb"
  empty    | ""           | ""
}

table Padding | text: Str {
  space       | " "
  tab         | "\t"
  no_break    | "\u{a0}"
  wide        | "\u{3000}"
  mark        | "\u{feff}"
}

data Padded { before: List<Padding>, cell: Cell, after: List<Padding> }

fn Padded.bare(self) -> Text { "\"{@cell.product}\"" }

fn Padded.written(self, separator: csv.Separator) -> Text {
  before = @before.map(one => one.text).filter(text => not text.has(separator))
  after = @after
    .filter(one => one is not :mark)
    .map(one => one.text)
    .filter(text => not text.has(separator))
  before.join("") + @bare() + after.join("")
}

table Scrap | text: Str {
  comma     | ","
  lf        | "\n"
  crlf      | "\r\n"
  cr        | "\r"
  quote     | "\""
  quoted    | ",\"é,\"\"\r\","
  broken    | ",\"é,\"\"\r\n\","
  word      | "\"a\""
  space     | " "
  tab       | "\t"
  wide      | "\u{3000}"
  letter    | "a"
  zero      | "\u{0}"
  mark      | "\u{feff}"
  long      | "a name that has thirty letters"
}

fn joined(scraps: [Scrap]) -> Text { scraps.map(scrap => scrap.text).join("") }

// Names and receipts.

test "products are numbered from the commonest, and then by name" {
  pile = parse("tea,milk\nmilk,jam\nmilk\n")
  expect pile.receipts.names == ["milk", "jam", "tea"] and pile.receipts.counts == [3, 1, 1]
  expect named(pile) == [["jam", "milk"], ["milk"], ["milk", "tea"]]
}

test "a product that's repeated on a receipt counts once" {
  pile = parse("tea,jam, tea ,\"tea\"\ntea")
  expect pile.receipts.counts == [2, 1] and named(pile) == [["jam", "tea"], ["tea"]]
}

test "a line with no products isn't a receipt" {
  expect parse("").receipts.total == 0
  expect named(parse("\n,,\r\n  \ntea,,\r\n")) == [["tea"]]
}

test "names are kept as they're written, apart from spaces and byte-order marks" {
  pile = parse("\u{feff}Tea,\"nuts, salted\"\n\u{feff}tea\u{a0},\"12\"\" pizza\"")
  expect pile.receipts.names == ["12\" pizza", "Tea", "nuts, salted", "tea"]
}

test "names too many to cache, or to number in 16 bits, are told apart" {
  set_time_limit(120s)
  names = List.filled_by(66_000, i => "{i}").join(",")
  pile = parse("{names},{names}\n65999,0,32766,32765\n", 1 << 20)
  expect pile.receipts.names.size == 66_000
    and pile.receipts.names[..4] == ["0", "32765", "32766", "65999"]
  expect pile.receipts.counts[3..5] == [2, 1]
    and named(pile).map(basket => basket.size) == [66_000, 4]
}

test "reading in pieces matches a plain pass" (rows: List<List<Cell>>, piece_bytes: u8) {
  text = rows.map(row => row.map(cell => cell.written).join(",")).join("\n")
  var expected = List<List<Text>>()
  for row in rows {
    names = ["a,\rb", "jam", "tea"].filter(name => row.any(cell => cell.product == name))
    if not names.is_empty() { expected.push(names.map(name => "{name}")) }
  }

  pile = parse(text, Int(piece_bytes) + 1)
  expect named(pile) == expected.sorted()
  for product, name in pile.receipts.names {
    expect pile.receipts.counts[product] == expected.count(names => names.has(name))
  }
}

test "quotes and CR LF are followed across the edge of a block or a window" {
  edge = each(64, 8192)
  text = "{"x".repeat(edge - each(0..12))},\"a,\r\"\"b\"\r\n{"c,".repeat(40)}d"
  expect named(parse(text)) == read_plainly(text)
  expect parse(text.replace(",\r", ",\n")) fails BadInput { line: 1, reason: :unclosed_quote }
}

// Padding.

test "a byte-order mark is read the same way wherever the pieces are cut" {
  size = each(1, 100)
  expect named(parse("\u{feff}\"a\"\n\u{feff}a", size)) == [["a"], ["a"]]
  expect named(parse("ab\n\u{feff}\"a\"\n", size)) == [["a"], ["ab"]]
  expect parse("ab\n\"a\"\u{feff}\n", size) fails BadInput { line: 2, reason: :text_after_quote }
  expect named(parse("ab\n\u{feff}\u{feff}a\n", size)) == [["a"], ["ab"]]
}

test "a product is the same after any spaces and byte-order marks" {
  expect parse("tea\n \u{feff}tea\n").receipts.counts == [2]
  expect parse("\u{feff}\u{feff}tea\n".repeat(2)).receipts.counts == [2]
}

test "no padding before a name makes another product" (paddings: List<List<Padding>>) {
  var text = "tea\n"
  for padding in paddings {
    blank = padding.map(one => one.text).join("")
    text.add("{blank}tea,{blank},\"{blank}tea\"\n")
  }

  pile = parse(text)
  expect pile.receipts.names == ["tea"] and pile.receipts.counts == [paddings.size + 1]
}

test "no padding outside a cell's quotes changes what's read, in order or from a file" (
  rows: List<List<Padded>>,
  piece_bytes: u8,
) {
  separator: csv.Separator = each(',', ' ', '\t')
  between = "{Char(u8(separator))}"
  bare = rows.map(row => row.map(cell => cell.bare()).join(between)).join("\n")
  padded = rows.map(row => row.map(cell => cell.written(separator)).join(between)).join("\r\n")
  expected = read_plainly(bare, separator)
  expect named(parse(padded, Int(piece_bytes) + 1, separator: separator)) == expected
  expect named(read_files([padded], Int(piece_bytes) + 1, separator)) == expected
}

// Faults.

test "bad input is refused with its line, wherever the pieces are cut" {
  size = each(1, 5, 100)
  expect parse("a\n\"b\rc\"\n\nd\"\ne\"", size) fails BadInput { line: 4, reason: :bare_quote }
  expect parse("a\n\"b\nc\"\nd\"\ne\"", size) fails BadInput { line: 2, reason: :unclosed_quote }
  expect parse("a\n\nb,\"c\nd\n", size) fails BadInput { line: 3, reason: :unclosed_quote }
  expect parse(['a', '\n', 'b', '\n', 0xff], size) fails BadInput { line: 3, reason: :invalid_utf8 }
  expect parse("a\r\nb\r", size) fails BadInput { line: 2, reason: :bare_cr }
}

test "of two faults, the first is named" {
  size = each(1, 100)
  expect parse(concat(["a\rb\nc\n", [u8(0xff)]]), size) fails BadInput { line: 1, reason: :bare_cr }
}

test "a byte that isn't UTF-8 is named just if no fault comes before it" (
  before: List<Scrap>,
  after: List<Scrap>,
  piece_bytes: u8,
) {
  text = joined(before)
  expected = sure_fault(text) else BadInput { line: text.count("\n") + 1, reason: :invalid_utf8 }
  _ = parse(concat([text, [u8(0xff)], joined(after)]), Int(piece_bytes) + 1) catch bad {
    expect bad == expected
    return
  }

  panic("it was accepted")
}

test "any bytes are read or refused, with no panic" (input: List<u8>, piece_bytes: u8) {
  _ = parse(input, Int(piece_bytes) + 1) catch bad {
    expect 1 <= bad.line <= input.count(byte => byte == '\n') + 1
  }
}

// The numbers of the lines that are refused by themselves, and what all of the others hold.
fn read_lines_alone(text: Str) -> (List<Int>, List<Basket>) {
  var refused = List<Int>(), baskets = List<Basket>()
  for at, line in lines_of(text) {
    baskets.append(named(parse(line)) catch _ {
      refused.push(at + 1)
      continue
    })
  }

  (refused, baskets.sorted())
}

test "no line changes how another is read, in order or from a file" (
  lines: List<List<Scrap>>,
  piece_bytes: u8,
) {
  text = lines.first_items(8).map(scraps => joined(scraps.first_items(4))).join("\n")
  (refused, baskets) = read_lines_alone(text)
  pile = parse(text, Int(piece_bytes) + 1) catch bad {
    expect bad.line == refused.first()
    expect read_files([text], Int(piece_bytes) + 1) fails BadFile { name: "./day0", fault: bad }
    return
  }

  expect refused.is_empty() and named(pile) == baskets
  expect named(read_files([text], Int(piece_bytes) + 1)) == baskets
}

// Reading in order.

test "a stream is read or refused just as it is plainly" (
  scraps: List<Scrap>,
  piece_bytes: u8,
  step: u8,
) {
  text = joined(scraps)
  separator: csv.Separator = each(',', ' ', '\t')
  var stream = Stream(separator, 2, Int(piece_bytes) + 1), tallies = List<Tally>(), used: Size = 0
  {
    for end in 0..text.size by Int(step) + 1 {
      used += stream.add(text.bytes[used..end], false, edit tallies)
    }

    _ = stream.add(text.bytes[used..], true, edit tallies)
  } catch bad {
    expect read_plainly(text, separator) fails BadInput { .. }
    _ = read_plainly(text, separator) catch plain { expect bad == plain }
    return
  }

  expect named(receipts.merge(tallies)) == read_plainly(text, separator)
}

test "a stream only asks for more if what it has could still be right" (
  scraps: List<Scrap>,
  piece_bytes: u8,
) {
  text = joined(scraps) + "a"  // A CR at the very end could still get its LF.
  var stream = Stream(',', 2, Int(piece_bytes) + 1), tallies = List<Tally>(), used: Size = 0
  loop {
    more = stream.add(text.bytes[used..], false, edit tallies) catch bad {
      expect sure_fault(text) == bad
      return
    }

    if more == 0 { break }
    used += more
  }

  expect sure_fault(text) is none
}

test "a stream isn't refused for stopping inside a character, a quote, its padding or a CR LF" {
  text = "\u{feff}\"é\"\"\",€,\u{3000}\u{feff}\"a\" \u{3000}\r\n"
  var stream = Stream(',', 1), tallies = List<Tally>()
  expect stream.add(text.bytes[..each(0..=text.size)], false, edit tallies) == 0
}

// Reading files in any order.

test "cores that share a file read each row once" (rows: List<List<Cell>>, piece_bytes: u8) {
  text = rows.map(row => row.map(cell => cell.written).join(",")).join("\n")
  expect named(read_files([text], Int(piece_bytes % 32) + 1)) == read_plainly(text)
}

test "a file's row can be longer than many pieces" {
  text = "a\n{"bc,".repeat(3000)}d\ne"
  expect named(read_files([text], 100)) == [["a"], ["bc", "d"], ["e"]]
}

test "cores that share several files read each by itself, and name the first fault" (
  files: List<List<Scrap>>,
  piece_bytes: u8,
) {
  texts = files.first_items(4).map(scraps => joined(scraps.first_items(5)))
  var baskets = List<Basket>()
  for at, text in texts {
    baskets.append(read_plainly(text) catch fault {
      expect read_files(texts, Int(piece_bytes % 8) + 1) fails BadFile { name: "./day{at}", fault }
      return
    })
  }

  expect named(read_files(texts, Int(piece_bytes % 8) + 1)) == baskets.sorted()
}

test "cores refuse a file that's bad, or has become shorter" {
  fault = BadInput { line: 3, reason: :bare_quote }
  expect read_files(["a\nb\nc\"\nd\n"], 2) fails BadFile { name: "./day0", fault }

  io.save("in", "a\nb\n")
  var tallies = List<Tally>()
  expect read_in_any_order(
    [SizedFile { file: io.open("in"), size: 6 }],
    ',',
    edit tallies,
    2,
  ) fails io.Error { reason: :changed, .. }
}
