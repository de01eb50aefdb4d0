// Words the results. A report can have millions of lines, so it's made a piece at a time.
import parallel
import ./level { Level }
import ./ranking { Ranking, Rule }
import ./receipts { Product, Receipts }
import ./search { Found, Limits }

// This goes at the top, where it's seen even if the reader stops early.
pub fn summary(receipts: Receipts, found: Found, limits: Limits) -> Text {
  claim result.starts_with("INCOMPLETE") == not found.is_complete

  sets = found.levels.sum(sets => sets.size()).with_noun("set", "sets")
  pile = receipts.total.with_noun("receipt", "receipts")
  products = receipts.names.size.with_noun("product", "products")
  max_size = limits.max_size.with_noun("product", "products")
  min_count = limits.min_count.with_noun("receipt", "receipts")
  totals =
    "Read {pile} with {products}.\nFound {sets} of up to {max_size} on at least {min_count}.\n"
  if found.is_complete { return totals }

  missing = "Sets and rules of {found.levels.size} or more products may be missing."
  "INCOMPLETE: the work limit was reached. {missing}\n{totals}"
}

// A table of rules or sets, which can be worded a piece at a time and in any order.
pub type Table {
  pub readonly heading: Text,
  levels: [Level],
  rows: Rows,
  labels: Labels,
  count_width: Size,
  lift_width: Size = 0,
}

type Rows = rules(Ranking) | sets(List<SetRow>)

data SetRow { set_size: Size, index: Size }

// A piece of this many sets stays in the cache until it's written.
const piece_lines = 4096

pub fn rule_table(receipts: Receipts, levels: [Level], take rules: Ranking) -> Table {
  var heading = "Kept {rules.size.with_noun("rule", "rules")}.\n"
  lift_width = max("lift".size, "{rules.highest_lift() else 0}".size + 1)
  width = max("together".size, "{receipts.total}".size)
  if rules.size > 0 {
    widths = [lift_width, width, width, "100.0%".size, width]
    heading.push('\n')
    for i, title in ["lift", "together", "out of", "share", "overall"] {
      heading.add("{title.pad_start(widths[i])}  ")
    }

    heading.add("rule\n")
  }

  labels = Labels(receipts, levels[0])
  Table { heading, levels, rows: :rules(rules), labels, count_width: width, lift_width }
}

// Lists the smallest sets first, and those of one size from the commonest.
pub fn set_table(receipts: Receipts, levels: [Level]) -> Table {
  var rows = List<SetRow>()
  for sets in levels {
    first = rows.size
    for index in 0..sets.size() { rows.push(SetRow { set_size: sets.set_size, index }) }
    parallel.sort_by_int(edit rows[first..], row => -sets.counts[row.index])
  }

  width = max("receipts".size, "{receipts.total}".size)
  heading = if rows.is_empty() { "" } else { "\n{"receipts".pad_start(width)}  set\n" }
  Table {
    heading,
    levels,
    rows: :sets(rows),
    labels: Labels(receipts, levels[0]),
    count_width: width,
  }
}

pub fn Table.pieces(self) -> Size {
  match @rows {
    :rules(rules) => rules.pieces()
    :sets(sets) => sets.size.ceil_div(piece_lines)
  }
}

pub fn Table.piece(self, number: Size) -> List<u8> {
  match @rows {
    :rules(rules) => @rule_lines(rules.piece(number))
    :sets(sets) => @set_lines(sets.chunk_up_to(number, piece_lines))
  }
}

fn Table.rule_lines(self, rules: [Rule]) -> List<u8> {
  // The sets are all over memory, so each starts to load well before it's copied.
  var products = List<Product>()
  for at, rule in rules {
    if rules.get(at + 16) is some(later) { @levels[later.set_size - 1].prefetch(later.index) }
    for product in @levels[rule.set_size - 1].set(rule.index) { products.push(product) }
  }

  columns = @lift_width + 3 * @count_width + "100.0%".size + 5 * gap
  var page = Page(rules.size * (columns + " suggests ".size) + @labels.room_for(products))
  var at: Size = 0
  for rule in rules {
    set = products[at..at + rule.set_size]
    at += set.size
    (together, out_of) = (rule.count, rule.premise_count)
    page.add_decimal<2>(rule.lift, @lift_width)
    page.add("  ")
    page.add_count(together, @count_width)
    page.add_count(out_of, @count_width)
    page.add_decimal<1>((2000 * together + out_of) / (2 * out_of), "100.0".size)
    page.add("%  ")
    page.add_count(@levels[0].counts[set[rule.position]], @count_width)
    page.add_names(set, rule.position, @labels)
    if set.size == 2 { page.add(" suggests ") } else { page.add(" suggest ") }
    page.add_label(set[rule.position], @labels)
    page.add("\n")
  }

  page.finish()
}

fn Table.set_lines(self, rows: [SetRow]) -> List<u8> {
  var products = List<Product>()
  for row in rows { products.extend(@levels[row.set_size - 1].set(row.index)) }

  var page = Page(rows.size * (@count_width + gap) + @labels.room_for(products)), at: Size = 0
  for row in rows {
    page.add_count(@levels[row.set_size - 1].counts[row.index], @count_width)
    page.add_names(products[at..at + row.set_size], none, @labels)
    page.add("\n")
    at += row.set_size
  }

  page.finish()
}

// The spaces between columns.
const gap = 2

// Labels are copied this many bytes at a time, and what follows one is written over the excess.
const copy_bytes = 32

// The printed names of the frequent products, which are the first ones, end to end.
type Labels { bytes: List<u8>, bounds: List<Size> }

fn Labels.new(receipts: Receipts, singles: Level) -> Labels {
  Labels.of(parallel.map(receipts.names[..singles.size()], name => label(name)))
}

fn Labels.of(labels: [Text]) -> Labels {
  var bytes = List<u8>(), bounds: List<Size> = [0]
  for text in labels {
    bytes.extend(text)
    bounds.push(bytes.size)
  }

  bytes.grow_by(copy_bytes, 0)
  Labels { bytes, bounds }
}

// Returns enough bytes for each product's label and the word or LF after it.
fn Labels.room_for(self, products: [Product]) -> Size {
  products.sum(product => @bounds[Int(product) + 1] - @bounds[product] + " and ".size)
}

// Text that's written into room made beforehand.
type Page { bytes: List<u8>, size: Size = 0 }

fn Page.new(room: Size) -> Page { Page { bytes: List.filled(room + copy_bytes, u8(0)) } }

fn Page.finish(take self) -> List<u8> {
  var bytes = take @bytes
  bytes.truncate(@size)
  bytes
}

inline fn Page.add(edit self, text: [u8]) {
  @bytes[@size..@size + text.size].copy_from(text)
  @size += text.size
}

const eight_spaces: u64 = 0x2020_2020_2020_2020

inline fn Page.skip(edit self, spaces: Size) {
  for at in 0..spaces by 8 { @bytes.store_le64(@size + at, eight_spaces) }
  @size += spaces
}

// Writes a number at the right of a column, which has to be wide enough.
inline fn Page.add_number(edit self, number: Size, width: Size) {
  if number >= 100_000_000 {
    @add("{number}".pad_start(width))
    return
  }

  @skip(max(width - 8, 0))
  shown = min(width, 8)
  @bytes.store_le64(@size, eight_digits(u64(number)) >> (8 * (8 - shown)))
  @size += shown
}

// Returns the number's text, with spaces before it. Each step halves every lane, dividing by a
// multiplication and a shift.
inline fn eight_digits(number: u64) -> u64 {
  require number < 100_000_000

  fours = (number / 10_000) | ((number % 10_000) << 32)
  hundreds = ((fours * 10_486) >> 20) & 0x0000_007f_0000_007f
  twos = hundreds | ((fours - 100 * hundreds) << 16)
  tens = ((twos * 103) >> 10) & 0x000f_000f_000f_000f
  digits = tens | ((twos - 10 * tens) << 8)

  // A digit's byte has one more bit than a space's.
  blank_bits = (digits | (1 << 56)).trailing_zeros() / 8 * 8
  digits | eight_spaces | ((eight_spaces >> 1) <<% blank_bits)
}

inline fn Page.add_count(edit self, count: Size, width: Size) {
  @add_number(count, width)
  @add("  ")
}

// The number is in tenths if there's one place, and hundredths if there are two.
inline fn Page.add_decimal<places>(edit self, number: Int, width: Size) {
  unit = if places == 1 { 10 } else { 100 }
  @add_number(number / unit, width - places - 1)
  edit fraction = @bytes[@size..@size + 1 + places]
  fraction[0] = '.'
  fraction[1] = '0' + u8(number % unit / (unit / 10))
  fraction[places] = '0' + u8(number % 10)
  @size += fraction.size
}

inline fn Page.add_label(edit self, product: Product, labels: Labels) {
  (start, end) = (labels.bounds[product], labels.bounds[Int(product) + 1])
  for at in 0..end - start by copy_bytes {
    @bytes[@size + at..@size + at + copy_bytes].copy_from(
      labels.bytes[start + at..start + at + copy_bytes]
    )
  }

  @size += end - start
}

// Writes "a, b and c", with the commonest product first.
inline fn Page.add_names(edit self, set: [Product], left_out: Int?, labels: Labels) {
  count = set.size - Int(left_out is not none)
  for place in reverse 0..count {
    @add_label(set[place + Int(place >= (left_out else count))], labels)
    if place > 1 { @add(", ") } else if place == 1 { @add(" and ") }
  }
}

// Quotes a name that could be read as two products, or could break a line or control a terminal.
fn label(name: Str) -> Text {
  has_joining_word = name.words().any(word => word is "and" | "suggest" | "suggests")
  has_odd_char = name.char_list().any(char => char is ',' | '"' or char.is_unsafe_to_print())
  if not has_joining_word and not has_odd_char { return name }

  var quoted = "\""
  for char in name.chars {
    if char is '"' | '\\' { quoted.push('\\') }
    if char.is_unsafe_to_print() {
      quoted.add("\\u\{{Int(char).hex(1)}}")
    } else {
      quoted.push_char(char)
    }
  }

  quoted + "\""
}
