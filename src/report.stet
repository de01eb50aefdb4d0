// Words the results. A report can have millions of lines, so it's made a piece at a time.
import parallel
import ./labels { Labels, label }
import ./level { Level }
import ./page { Page, gap, room_for_names }
import ./ranking { Column, Ranking, Rule }
import ./receipts { Receipts }
import ./search { Found, Limits }
import ./sifting { SetAside }

pub type Format = aligned | csv

// This goes at the top, where it's seen even if the reader stops early. CSV has no totals, but it
// keeps the warning, or a saved file that lacks some sets would pass for a whole one.
pub fn summary(receipts: Receipts, found: Found, limits: Limits, format: Format) -> Text {
  claim result.starts_with("INCOMPLETE") == not found.is_complete
  claim if format is :csv and found.is_complete { result.is_empty() }

  sets = found.levels.sum(sets => sets.size()).with_noun("set", "sets")
  pile = receipts.total.with_noun("receipt", "receipts")
  products = receipts.names.size.with_noun("product", "products")
  max_size = limits.max_size.with_noun("product", "products")
  min_count = limits.min_count.with_noun("receipt", "receipts")
  totals = match format {
    :aligned =>
      "Read {pile} with {products}.\nFound {sets} of up to {max_size} on at least {min_count}.\n"
    :csv => ""
  }

  if found.is_complete { return totals }

  missing = "Sets and rules of {found.levels.size} or more products may be missing."
  "INCOMPLETE: the work limit was reached. {missing}\n{totals}"
}

// A table of rules or sets, which can be worded a piece at a time and in any order.
pub type Table {
  pub readonly heading: Text,
  levels: [Level],
  rows: Rows,
  format: Format,
  labels: Labels,
  count_width: Size,
  lift_width: Size = 0,
  measure_widths: MeasureWidths? = none,
}

data MeasureWidths { gain: Size, z: Size }

type Rows = rules(Ranking) | sets(List<SetRow>)

data SetRow { set_size: Size, index: Size }

// A piece of this many sets stays in the cache until it's written.
const piece_lines = 4096

// Rules that were sifted have a `set_aside`, and get columns for their gain and z.
pub fn rule_table(
  receipts: Receipts,
  levels: [Level],
  take rules: Ranking,
  format: Format,
  set_aside: SetAside? = none,
) -> Table {
  var heading = match format {
    :aligned => rule_counts(rules.size, set_aside)
    :csv => csv_rule_heading(set_aside is not none)
  }

  lift_width = width_of(rules, :lift)
  measure_widths =
    set_aside.map(_ => MeasureWidths { gain: width_of(rules, :gain), z: width_of(rules, :z) })
  width = max("together".size, "{receipts.total}".size)
  if format is :aligned and rules.size > 0 {
    heading.add("\n{"lift".pad_start(lift_width)}  ")
    if measure_widths is some(measures) {
      heading.add("{"gain".pad_start(measures.gain)}  {"z".pad_start(measures.z)}  ")
    }

    widths = [width, width, "100.0%".size, width]
    for i, title in ["together", "out of", "share", "overall"] {
      heading.add("{title.pad_start(widths[i])}  ")
    }

    heading.add("rule\n")
  }

  labels = labels_for(receipts, levels[0], format)
  Table {
    heading,
    levels,
    rows: :rules(rules),
    format,
    labels,
    count_width: width,
    lift_width,
    measure_widths,
  }
}

fn csv_rule_heading(has_measures: Bool) -> Text {
  measures = if has_measures { "gain,z," } else { "" }
  "lift,{measures}together,out of,share,overall,bought,suggests\n"
}

fn rule_counts(kept: Size, set_aside: SetAside?) -> Text {
  "Kept {kept.with_noun("rule", "rules")}.\n" + (set_aside.map(set_aside_lines) else "")
}

fn set_aside_lines(set_aside: SetAside) -> Text {
  var lines = ""
  if set_aside.bars.gain is some(bar) {
    lines.add(
      "Set aside {set_aside.under_gain.with_noun("rule", "rules")} with a gain under {bar}.\n"
    )
  }

  if set_aside.bars.z is some(bar) {
    lines.add("Set aside {set_aside.under_z.with_noun("rule", "rules")} with a z under {bar}.\n")
  }

  lines
}

// No column's title is wider than its narrowest number.
fn width_of(rules: Ranking, column: Column) -> Size {
  "{(rules.highest(column) else 0) / 100}.00".size
}

// Lists the smallest sets first, and those of one size from the commonest.
pub fn set_table(receipts: Receipts, levels: [Level], format: Format) -> Table {
  var rows = List<SetRow>()
  for sets in levels {
    first = rows.size
    for index in 0..sets.size() { rows.push(SetRow { set_size: sets.set_size, index }) }
    parallel.sort_by_int(edit rows[first..], row => -sets.counts[row.index])
  }

  width = max("receipts".size, "{receipts.total}".size)
  heading = match format {
    :aligned => if rows.is_empty() { "" } else { "\n{"receipts".pad_start(width)}  set\n" }
    :csv => "receipts,set\n"
  }

  Table {
    heading,
    levels,
    rows: :sets(rows),
    format,
    labels: labels_for(receipts, levels[0], format),
    count_width: width,
  }
}

pub fn Table.pieces(self) -> Size {
  match @rows {
    :rules(rules) => rules.pieces()
    :sets(sets) => sets.size.ceil_div(piece_lines)
  }
}

pub fn Table.piece(self, number: Size) -> List<u8> {
  match @rows {
    :rules(rules) => @rule_lines(rules.piece(number))
    :sets(sets) => @set_lines(sets.chunk_up_to(number, piece_lines))
  }
}

// A row of CSV fits in the room for an aligned line, since its quotes take less than the verb.
simd fn Table.rule_lines(self, rules: [Rule]) -> List<u8> {
  (lift_width, count_width) = (@lift_width, @count_width)
  measure_widths = @measure_widths
  measure_columns = measure_widths.map(widths => widths.gain + widths.z + 2 * gap) else 0
  columns = lift_width + measure_columns + 3 * count_width + "100.0%".size + 5 * gap
  line_room = columns + " suggests ".size + room_for_names(@levels.size)
  overall = @levels[0].counts[..]
  var page = Page(rules.size * line_room)
  for at, rule in rules {
    // The sets are all over memory, so each starts to load well before it's printed.
    if rules.get(at + 16) is some(later) { @levels[later.set_size - 1].prefetch(later.index) }
    set = @levels[rule.set_size - 1].set(rule.index)
    (together, out_of, product) = (Size(rule.count), Size(rule.premise_count), set[rule.position])
    share = (2000 * together + out_of) / (2 * out_of)
    page.make_room(line_room)
    match @format {
      :aligned => {
        page.add_hundredths(rule.lift, lift_width)
        if measure_widths is some(widths) {
          page.add_hundredths(rule.measures.gain, widths.gain)
          page.add_hundredths(rule.measures.z, widths.z)
        }

        page.add_count(together, count_width)
        page.add_count(out_of, count_width)
        page.add_share(share)
        page.add_count(overall[product], count_width)
        page.add_names(set, rule.position, @labels)
        if set.size == 2 { page.add(" suggests ") } else { page.add(" suggest ") }
        page.add_label(product, @labels)
      }
      :csv => {
        page.add_csv_hundredths(rule.lift)
        if measure_widths is not none {
          page.add_csv_hundredths(rule.measures.gain)
          page.add_csv_hundredths(rule.measures.z)
        }

        page.add_csv_count(together)
        page.add_csv_count(out_of)
        page.add_csv_share(share)
        page.add_csv_count(overall[product])
        page.add_csv_names(set, rule.position, @labels)
        page.add(",")
        page.add_csv_names([product], none, @labels)
      }
    }

    page.add("\n")
  }

  page.finish()
}

fn Table.set_lines(self, rows: [SetRow]) -> List<u8> {
  line_room = @count_width + gap + room_for_names(@levels.size)
  var page = Page(rows.size * line_room)
  for at, row in rows {
    if rows.get(at + 16) is some(later) { @levels[later.set_size - 1].prefetch(later.index) }
    sets = @levels[row.set_size - 1]
    page.make_room(line_room)
    match @format {
      :aligned => {
        page.add_count(sets.counts[row.index], @count_width)
        page.add_names(sets.set(row.index), none, @labels)
      }
      :csv => {
        page.add_csv_count(sets.counts[row.index])
        page.add_csv_names(sets.set(row.index), none, @labels)
      }
    }

    page.add("\n")
  }

  page.finish()
}

fn labels_for(receipts: Receipts, singles: Level, format: Format) -> Labels {
  texts = parallel.map(receipts.names[..singles.size()], name => label(name))
  match format {
    :aligned => Labels.of(texts)
    :csv => Labels.for_csv(texts)
  }
}
