// Words the results. A report can have millions of lines, so it's made a piece at a time.
import parallel
import ./labels { Labels, label }
import ./level { Level }
import ./page { Notation, Page, gap, room_for_names }
import ./ranking { Score, Ranking, Rule }
import ./receipts { Receipts }
import ./search { Found, Limits }
import ./sifting { SetAside }

pub type Format = aligned | csv

// This goes at the top, where it's seen even if the reader stops early. CSV has no totals, but it
// keeps the warning, or a saved file that lacks some sets would pass for a whole one.
pub fn summary(receipts: Receipts, found: Found, limits: Limits, format: Format) -> Text {
  claim result.starts_with("INCOMPLETE") == not found.is_complete
  claim if format is :csv and found.is_complete { result.is_empty() }

  sets = found.levels.sum(sets => sets.size()).with_noun("set", "sets")
  pile = receipts.total.with_noun("receipt", "receipts")
  products = receipts.names.size.with_noun("product", "products")
  max_size = limits.max_size.with_noun("product", "products")
  min_count = limits.min_count.with_noun("receipt", "receipts")
  totals = match format {
    :aligned =>
      "Read {pile} with {products}.\nFound {sets} of up to {max_size} on at least {min_count}.\n"
    :csv => ""
  }

  if found.is_complete { return totals }

  missing = "Sets and rules of {found.levels.size} or more products may be missing."
  "INCOMPLETE: the work limit was reached. {missing}\n{totals}"
}

// A table of rules or sets, which can be worded a piece at a time and in any order.
pub type Table {
  pub readonly heading: Text,
  levels: [Level],
  rows: Rows,
  format: Format,
  labels: Labels,
}

type Rows = rules(Ranking, RuleColumns) | sets(List<SetRow>, count_width: Size)

pub fn Table.pieces(self) -> Size {
  match @rows {
    :rules(rules, _) => rules.pieces()
    :sets(sets, _) => sets.size.ceil_div(piece_lines)
  }
}

pub fn Table.piece(self, number: Size) -> List<u8> {
  match @rows {
    :rules(rules, columns) => @rule_lines(rules.piece(number), columns)
    :sets(sets, count_width) => @set_lines(sets.chunk_up_to(number, piece_lines), count_width)
  }
}

fn labels_for(receipts: Receipts, singles: Level, format: Format) -> Labels {
  texts = parallel.map(receipts.names[..singles.size()], name => label(name))
  match format {
    :aligned => Labels.of(texts)
    :csv => Labels.for_csv(texts)
  }
}

// A column of counts has room for its title, and for a count of every receipt.
fn width_of_counts(title: Str, receipts: Receipts) -> Size {
  max(title.size, "{receipts.total}".size)
}

// A number in a rule's row.
table Figure | title: Str | notation: Notation {
  lift       | "lift"     | :hundredths
  gain       | "gain"     | :hundredths
  z          | "z"        | :hundredths
  together   | "together" | :count
  out_of     | "out of"   | :count
  share      | "share"    | :percent
  overall    | "overall"  | :count
}

// `overall` is how many receipts the suggested product is on.
inline fn Figure.of(self, rule: Rule, overall: Size) -> Size {
  (together, out_of) = (Size(rule.count), Size(rule.premise_count))
  match self {
    :lift => rule.lift
    :gain => rule.measures.gain
    :z => rule.measures.z
    :together => together
    :out_of => out_of
    :share => (2000 * together + out_of) / (2 * out_of)
    :overall => overall
  }
}

// The columns that come before a rule's names. Only sifted rules have those for gain and z.
type RuleColumns { lift_width: Size, measure_widths: MeasureWidths?, count_width: Size }

data MeasureWidths { gain: Size, z: Size }

fn RuleColumns.new(rules: Ranking, receipts: Receipts, has_measures: Bool) -> RuleColumns {
  RuleColumns {
    lift_width: width_of(rules, :lift),
    measure_widths: if has_measures {
      MeasureWidths { gain: width_of(rules, :gain), z: width_of(rules, :z) }
    } else {
      none
    },
    count_width: width_of_counts(Figure.together.title, receipts),
  }
}

// Visits each column's figure and its aligned width, from left to right. The headings, the rows and
// their room all come from here. It isn't a loop, since that would make every row look up what its
// figures are.
inline fn RuleColumns.each(self, visit: fn(Figure, Size)) {
  visit(:lift, @lift_width)
  if @measure_widths is some(widths) {
    visit(:gain, widths.gain)
    visit(:z, widths.z)
  }

  visit(:together, @count_width)
  visit(:out_of, @count_width)
  visit(:share, "100.0%".size)
  visit(:overall, @count_width)
}

fn RuleColumns.titles(self, format: Format) -> Text {
  var titles = ""
  @each((figure, width) => titles.add(match format {
    :aligned => "{figure.title.pad_start(width)}  "
    :csv => "{figure.title},"
  }))

  titles
}

// No column's title is wider than its narrowest number.
fn width_of(rules: Ranking, score: Score) -> Size {
  "{(rules.highest(score) else 0) / 100}.00".size
}

// Rules that were sifted have a `set_aside`, and get columns for their gain and z.
pub fn rule_table(
  receipts: Receipts,
  levels: [Level],
  take rules: Ranking,
  format: Format,
  set_aside: SetAside? = none,
) -> Table {
  columns = RuleColumns(rules, receipts, has_measures: set_aside is not none)
  titles = columns.titles(format)
  heading = match format {
    :aligned => rule_counts(rules.size, set_aside)
      + if rules.size == 0 { "" } else { "\n{titles}rule\n" }
    :csv => "{titles}bought,suggests\n"
  }

  labels = labels_for(receipts, levels[0], format)
  Table { heading, levels, rows: :rules(rules, columns), format, labels }
}

fn rule_counts(kept: Size, set_aside: SetAside?) -> Text {
  "Kept {kept.with_noun("rule", "rules")}.\n" + (set_aside.map(set_aside_lines) else "")
}

fn set_aside_lines(set_aside: SetAside) -> Text {
  var lines = ""
  if set_aside.bars.gain is some(bar) {
    lines.add(
      "Set aside {set_aside.under_gain.with_noun("rule", "rules")} with a gain under {bar}.\n"
    )
  }

  if set_aside.bars.z is some(bar) {
    lines.add("Set aside {set_aside.under_z.with_noun("rule", "rules")} with a z under {bar}.\n")
  }

  lines
}

// A row of CSV fits in the room for an aligned line, since its quotes take less than the verb.
simd fn Table.rule_lines(self, rules: [Rule], columns: RuleColumns) -> List<u8> {
  var line_room = " suggests ".size + room_for_names(@levels.size)
  columns.each((_, width) => line_room += width + gap)
  counts = @levels[0].counts[..]
  var page = Page(rules.size * line_room)
  for at, rule in rules {
    // The sets are all over memory, so each starts to load well before it's printed.
    if rules.get(at + 16) is some(later) { @levels[later.set_size - 1].prefetch(later.index) }
    set = @levels[rule.set_size - 1].set(rule.index)
    product = set[rule.position]
    overall = counts[product]
    page.make_room(line_room)
    match @format {
      :aligned => {
        columns.each((figure, width) => {
          page.add_aligned(figure.of(rule, overall), figure.notation, width)
        })

        page.add_names(set, rule.position, @labels)
        if set.size == 2 { page.add(" suggests ") } else { page.add(" suggest ") }
        page.add_label(product, @labels)
      }
      :csv => {
        columns.each((figure, _) => page.add_csv(figure.of(rule, overall), figure.notation))
        page.add_csv_names(set, rule.position, @labels)
        page.add(",")
        page.add_csv_names([product], none, @labels)
      }
    }

    page.add("\n")
  }

  page.finish()
}

data SetRow { set_size: Size, index: Size }

// A piece of this many sets stays in the cache until it's written.
const piece_lines = 4096

// Lists the smallest sets first, and those of one size from the commonest.
pub fn set_table(receipts: Receipts, levels: [Level], format: Format) -> Table {
  var rows = List<SetRow>()
  for sets in levels {
    first = rows.size
    for index in 0..sets.size() { rows.push(SetRow { set_size: sets.set_size, index }) }
    parallel.sort_by_int(edit rows[first..], row => -sets.counts[row.index])
  }

  width = width_of_counts("receipts", receipts)
  heading = match format {
    :aligned => if rows.is_empty() { "" } else { "\n{"receipts".pad_start(width)}  set\n" }
    :csv => "receipts,set\n"
  }

  labels = labels_for(receipts, levels[0], format)
  Table { heading, levels, rows: :sets(rows, width), format, labels }
}

fn Table.set_lines(self, rows: [SetRow], count_width: Size) -> List<u8> {
  line_room = count_width + gap + room_for_names(@levels.size)
  var page = Page(rows.size * line_room)
  for at, row in rows {
    if rows.get(at + 16) is some(later) { @levels[later.set_size - 1].prefetch(later.index) }
    sets = @levels[row.set_size - 1]
    page.make_room(line_room)
    match @format {
      :aligned => {
        page.add_aligned(sets.counts[row.index], :count, count_width)
        page.add_names(sets.set(row.index), none, @labels)
      }
      :csv => {
        page.add_csv(sets.counts[row.index], :count)
        page.add_csv_names(sets.set(row.index), none, @labels)
      }
    }

    page.add("\n")
  }

  page.finish()
}
