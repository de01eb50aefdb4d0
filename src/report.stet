// Words the results. A report can have millions of lines, so it's made a piece at a time.
import parallel
import unicode
import ./level { Level }
import ./ranking { Column, Ranking, Rule }
import ./receipts { Product, Receipts }
import ./search { Found, Limits }
import ./sifting { SetAside }

pub type Format = aligned | csv

// This goes at the top, where it's seen even if the reader stops early. CSV has no totals, but it
// keeps the warning, or a saved file that lacks some sets would pass for a whole one.
pub fn summary(receipts: Receipts, found: Found, limits: Limits, format: Format) -> Text {
  claim result.starts_with("INCOMPLETE") == not found.is_complete
  claim if format is :csv and found.is_complete { result.is_empty() }

  sets = found.levels.sum(sets => sets.size()).with_noun("set", "sets")
  pile = receipts.total.with_noun("receipt", "receipts")
  products = receipts.names.size.with_noun("product", "products")
  max_size = limits.max_size.with_noun("product", "products")
  min_count = limits.min_count.with_noun("receipt", "receipts")
  totals = match format {
    :aligned =>
      "Read {pile} with {products}.\nFound {sets} of up to {max_size} on at least {min_count}.\n"
    :csv => ""
  }

  if found.is_complete { return totals }

  missing = "Sets and rules of {found.levels.size} or more products may be missing."
  "INCOMPLETE: the work limit was reached. {missing}\n{totals}"
}

// A table of rules or sets, which can be worded a piece at a time and in any order.
pub type Table {
  pub readonly heading: Text,
  levels: [Level],
  rows: Rows,
  format: Format,
  labels: Labels,
  count_width: Size,
  lift_width: Size = 0,
  measure_widths: MeasureWidths? = none,
}

data MeasureWidths { gain: Size, z: Size }

type Rows = rules(Ranking) | sets(List<SetRow>)

data SetRow { set_size: Size, index: Size }

// A piece of this many sets stays in the cache until it's written.
const piece_lines = 4096

// Rules that were sifted have a `set_aside`, and get columns for their gain and z.
pub fn rule_table(
  receipts: Receipts,
  levels: [Level],
  take rules: Ranking,
  format: Format,
  set_aside: SetAside? = none,
) -> Table {
  var heading = match format {
    :aligned => rule_counts(rules.size, set_aside)
    :csv => csv_rule_heading(set_aside is not none)
  }

  lift_width = width_of(rules, :lift)
  measure_widths =
    set_aside.map(_ => MeasureWidths { gain: width_of(rules, :gain), z: width_of(rules, :z) })
  width = max("together".size, "{receipts.total}".size)
  if format is :aligned and rules.size > 0 {
    heading.add("\n{"lift".pad_start(lift_width)}  ")
    if measure_widths is some(measures) {
      heading.add("{"gain".pad_start(measures.gain)}  {"z".pad_start(measures.z)}  ")
    }

    widths = [width, width, "100.0%".size, width]
    for i, title in ["together", "out of", "share", "overall"] {
      heading.add("{title.pad_start(widths[i])}  ")
    }

    heading.add("rule\n")
  }

  labels = Labels(receipts, levels[0], format)
  Table {
    heading,
    levels,
    rows: :rules(rules),
    format,
    labels,
    count_width: width,
    lift_width,
    measure_widths,
  }
}

fn csv_rule_heading(has_measures: Bool) -> Text {
  measures = if has_measures { "gain,z," } else { "" }
  "lift,{measures}together,out of,share,overall,bought,suggests\n"
}

fn rule_counts(kept: Size, set_aside: SetAside?) -> Text {
  "Kept {kept.with_noun("rule", "rules")}.\n" + (set_aside.map(set_aside_lines) else "")
}

fn set_aside_lines(set_aside: SetAside) -> Text {
  var lines = ""
  if set_aside.bars.gain is some(bar) {
    lines.add(
      "Set aside {set_aside.under_gain.with_noun("rule", "rules")} with a gain under {bar}.\n"
    )
  }

  if set_aside.bars.z is some(bar) {
    lines.add("Set aside {set_aside.under_z.with_noun("rule", "rules")} with a z under {bar}.\n")
  }

  lines
}

// No column's title is wider than its narrowest number.
fn width_of(rules: Ranking, column: Column) -> Size {
  "{(rules.highest(column) else 0) / 100}.00".size
}

// Lists the smallest sets first, and those of one size from the commonest.
pub fn set_table(receipts: Receipts, levels: [Level], format: Format) -> Table {
  var rows = List<SetRow>()
  for sets in levels {
    first = rows.size
    for index in 0..sets.size() { rows.push(SetRow { set_size: sets.set_size, index }) }
    parallel.sort_by_int(edit rows[first..], row => -sets.counts[row.index])
  }

  width = max("receipts".size, "{receipts.total}".size)
  heading = match format {
    :aligned => if rows.is_empty() { "" } else { "\n{"receipts".pad_start(width)}  set\n" }
    :csv => "receipts,set\n"
  }

  Table {
    heading,
    levels,
    rows: :sets(rows),
    format,
    labels: Labels(receipts, levels[0], format),
    count_width: width,
  }
}

pub fn Table.pieces(self) -> Size {
  match @rows {
    :rules(rules) => rules.pieces()
    :sets(sets) => sets.size.ceil_div(piece_lines)
  }
}

pub fn Table.piece(self, number: Size) -> List<u8> {
  match @rows {
    :rules(rules) => @rule_lines(rules.piece(number))
    :sets(sets) => @set_lines(sets.chunk_up_to(number, piece_lines))
  }
}

// A row of CSV fits in the room for an aligned line, since its quotes take less than the verb.
simd fn Table.rule_lines(self, rules: [Rule]) -> List<u8> {
  (lift_width, count_width) = (@lift_width, @count_width)
  measure_widths = @measure_widths
  measure_columns = measure_widths.map(widths => widths.gain + widths.z + 2 * gap) else 0
  columns = lift_width + measure_columns + 3 * count_width + "100.0%".size + 5 * gap
  line_room = columns + " suggests ".size + room_for_names(@levels.size)
  overall = @levels[0].counts[..]
  var page = Page(rules.size * line_room)
  for at, rule in rules {
    // The sets are all over memory, so each starts to load well before it's printed.
    if rules.get(at + 16) is some(later) { @levels[later.set_size - 1].prefetch(later.index) }
    set = @levels[rule.set_size - 1].set(rule.index)
    (together, out_of, product) = (Size(rule.count), Size(rule.premise_count), set[rule.position])
    share = (2000 * together + out_of) / (2 * out_of)
    page.make_room(line_room)
    match @format {
      :aligned => {
        page.add_hundredths(rule.lift, lift_width)
        if measure_widths is some(widths) {
          page.add_hundredths(rule.measures.gain, widths.gain)
          page.add_hundredths(rule.measures.z, widths.z)
        }

        page.add_count(together, count_width)
        page.add_count(out_of, count_width)
        page.add(share_columns[share])
        page.add_count(overall[product], count_width)
        page.add_names(set, rule.position, @labels)
        if set.size == 2 { page.add(" suggests ") } else { page.add(" suggest ") }
        page.add_label(product, @labels)
      }
      :csv => {
        page.add_csv_hundredths(rule.lift)
        if measure_widths is not none {
          page.add_csv_hundredths(rule.measures.gain)
          page.add_csv_hundredths(rule.measures.z)
        }

        page.add_csv_count(together)
        page.add_csv_count(out_of)
        page.add_csv_share(share)
        page.add_csv_count(overall[product])
        page.add_csv_names(set, rule.position, @labels)
        page.add(",")
        page.add_csv_names([product], none, @labels)
      }
    }

    page.add("\n")
  }

  page.finish()
}

fn Table.set_lines(self, rows: [SetRow]) -> List<u8> {
  line_room = @count_width + gap + room_for_names(@levels.size)
  var page = Page(rows.size * line_room)
  for at, row in rows {
    if rows.get(at + 16) is some(later) { @levels[later.set_size - 1].prefetch(later.index) }
    sets = @levels[row.set_size - 1]
    page.make_room(line_room)
    match @format {
      :aligned => {
        page.add_count(sets.counts[row.index], @count_width)
        page.add_names(sets.set(row.index), none, @labels)
      }
      :csv => {
        page.add_csv_count(sets.counts[row.index])
        page.add_csv_names(sets.set(row.index), none, @labels)
      }
    }

    page.add("\n")
  }

  page.finish()
}

// The column for each share, in tenths of a percent.
const share_columns: List<[u8; 8]> = List.filled_by(1001, tenths => {
  var column = [u8(0); 8]
  column.copy_from("{tenths / 10}.{tenths % 10}%  ".pad_start(8))
  column
})

// The spaces between columns.
const gap = 2

// A short label is copied with its whole cell, and what follows it is written over the excess.
const cell_bytes = 32

// The printed names of the frequent products, which are the first ones. A cell has a label and, in
// its last byte, the label's size. That's 0 if the label is too long for it.
type Labels {
  cells: List<[u8; cell_bytes]>,
  texts: List<Text>,
  needs_csv_quotes: List<Bool> = [],  // one for each label, if they're for CSV
}

fn Labels.new(receipts: Receipts, singles: Level, format: Format) -> Labels {
  texts = parallel.map(receipts.names[..singles.size()], name => label(name))
  match format {
    :aligned => Labels.of(texts)
    :csv => Labels.for_csv(texts)
  }
}

// Quotes are doubled once, here, so that a row only has to copy its labels.
fn Labels.for_csv(texts: [Text]) -> Labels {
  var labels = Labels.of(parallel.map(texts, text => text.replace(`"`, `""`)))
  labels.needs_csv_quotes = texts.map(text => text.has(',') or text.has('"'))
  labels
}

fn Labels.of(take texts: List<Text>) -> Labels {
  cells = texts.map(text => {
    var cell = [u8(0); cell_bytes]
    if text.size < cell_bytes {
      cell[..text.size].copy_from(text)
      cell[cell_bytes - 1] = u8(text.size)
    }

    cell
  })

  Labels { cells, texts }
}

// Returns enough bytes for so many labels, and the word or LF after each. A long one makes its own.
fn room_for_names(count: Size) -> Size { count * (cell_bytes + " and ".size) }

// Text that's written into room made beforehand.
type Page { bytes: List<u8>, size: Size = 0 }

// Room is made this much ahead, so it's still in the cache when it's used.
const spare_room = 4096

fn Page.new(likely_room: Size) -> Page {
  var bytes = List<u8>()
  bytes.reserve_exact(likely_room + spare_room)
  Page { bytes }
}

inline fn Page.make_room(edit self, room: Size) {
  if @bytes.size - @size < room { @bytes.grow_to(@size + room + spare_room, 0) }
}

fn Page.finish(take self) -> List<u8> {
  var bytes = take @bytes
  bytes.truncate(@size)
  bytes
}

inline fn Page.add(edit self, text: [u8]) {
  @bytes[@size..@size + text.size].copy_from(text)
  @size += text.size
}

const eight_spaces: u64 = 0x2020_2020_2020_2020

// Writes a number at the right of a column, which has to be wide enough.
inline fn Page.add_number(edit self, number: Size, width: Size) {
  if number >= 100_000_000 {
    @add("{number}".pad_start(width))
  } else if width > 8 {
    @bytes[@size..@size + width - 8].fill(' ')
    @bytes.store_le64(@size + width - 8, eight_digits(number))
    @size += width
  } else {
    @bytes.store_le64(@size, eight_digits(number) >> (8 * (8 - width)))
    @size += width
  }
}

// The digits of each number below 10,000, one in each byte, with the first in the lowest.
const four_digits: List<u32> = List.filled_by(10_000, number => {
  u32(
    number / 1000 + ((number / 100 % 10) << 8) + ((number / 10 % 10) << 16) + ((number % 10) << 24)
  )
})

// Returns the number's text, with spaces before it.
inline fn eight_digits(number: Size) -> u64 {
  require number < 100_000_000

  digits = u64(four_digits[number / 10_000]) | (u64(four_digits[number % 10_000]) << 32)

  // A digit's byte has one more bit than a space's.
  blank_bits = (digits | (1 << 56)).trailing_zeros() / 8 * 8
  digits | eight_spaces | ((eight_spaces >> 1) <<% blank_bits)
}

inline fn Page.add_count(edit self, count: Size, width: Size) {
  @add_number(count, width)
  @add("  ")
}

inline fn Page.add_hundredths(edit self, hundredths: Size, width: Size) {
  @add_number(hundredths / 100, width - ".00".size)
  @add(['.', '0' + u8(hundredths % 100 / 10), '0' + u8(hundredths % 10), ' ', ' '])
}

inline fn Page.add_label(edit self, product: Product, labels: Labels) {
  cell = labels.cells[product]
  if cell[cell_bytes - 1] == 0 {
    @bytes.grow_by(labels.texts[product].size, 0)
    @add(labels.texts[product])
  } else {
    @bytes[@size..@size + cell_bytes].copy_from(cell)
    @size += cell[cell_bytes - 1]
  }
}

// Writes "a, b and c", with the commonest product first.
inline fn Page.add_names(edit self, set: [Product], left_out: Int?, labels: Labels) {
  count = set.size - Int(left_out is not none)
  for place in reverse 0..count {
    @add_label(set[place + Int(place >= (left_out else count))], labels)
    if place > 1 { @add(", ") } else if place == 1 { @add(" and ") }
  }
}

// Writes a number with no padding.
inline fn Page.add_digits(edit self, number: Size) {
  if number >= 100_000_000 {
    @add("{number}")
  } else {
    padded = eight_digits(number)
    spaces = (padded ^ eight_spaces).trailing_zeros() / 8
    @bytes.store_le64(@size, padded >> (8 * spaces))
    @size += 8 - spaces
  }
}

inline fn Page.add_csv_count(edit self, count: Size) {
  @add_digits(count)
  @add(",")
}

inline fn Page.add_csv_hundredths(edit self, hundredths: Size) {
  @add_digits(hundredths / 100)
  @add(['.', '0' + u8(hundredths % 100 / 10), '0' + u8(hundredths % 10), ','])
}

inline fn Page.add_csv_share(edit self, tenths: Size) {
  @add_digits(tenths / 10)
  @add(['.', '0' + u8(tenths % 10), '%', ','])
}

// Writes the names as one cell, from labels that were made for CSV.
inline fn Page.add_csv_names(edit self, set: [Product], left_out: Int?, labels: Labels) {
  // A list of three or more has a comma of its own.
  var is_quoted = set.size - Int(left_out is not none) >= 3
  for place, product in set {
    if place != left_out and labels.needs_csv_quotes[product] { is_quoted = true }
  }

  if is_quoted { @add(`"`) }
  @add_names(set, left_out, labels)
  if is_quoted { @add(`"`) }
}

// Quotes a name that could be read as two products, or could break a line or control a terminal.
fn label(name: Str) -> Text {
  has_joining_word = unicode.words(name).any(word => word is "and" | "suggest" | "suggests")
  has_odd_char = name.char_list().any(char => char is ',' | '"' or char.is_unsafe_to_print())
  if not has_joining_word and not has_odd_char { return name }

  var quoted = "\""
  for char in name.chars {
    if char is '"' | '\\' { quoted.push('\\') }
    if char.is_unsafe_to_print() {
      quoted.add("\\u\{{Int(char).hex(1)}}")
    } else {
      quoted.push_char(char)
    }
  }

  quoted + "\""
}
