// Words the results. A report can have millions of lines, so it's passed on a piece at a time.
import ./level { Level }
import ./receipts { Product, Receipts }
import ./rules { Rule }
import ./search { Found, Limits }

// This goes at the top, where it's seen even if the reader stops early.
pub fn summary(receipts: Receipts, found: Found, limits: Limits) -> Text {
  claim result.starts_with("INCOMPLETE") == not found.is_complete

  sets = found.levels.sum(sets => sets.size()).with_noun("set", "sets")
  pile = receipts.total.with_noun("receipt", "receipts")
  products = receipts.names.size.with_noun("product", "products")
  max_size = limits.max_size.with_noun("product", "products")
  min_count = limits.min_count.with_noun("receipt", "receipts")
  totals =
    "Read {pile} with {products}.\nFound {sets} of up to {max_size} on at least {min_count}.\n"
  if found.is_complete { return totals }

  missing = "Sets and rules of {found.levels.size} or more products may be missing."
  "INCOMPLETE: the work limit was reached. {missing}\n{totals}"
}

pub fn write_rules<E>(receipts: Receipts, levels: [Level], rules: [Rule], add: fn([u8]) fails E) {
  add("Kept {rules.size.with_noun("rule", "rules")}.\n")
  if rules.is_empty() { return }

  labels = labels_for(receipts, levels[0])
  lift_width = max("lift".size, "{rules[0].lift}".size + 1)
  width = max("together".size, "{receipts.total}".size)
  widths = [lift_width, width, width, "100.0%".size, width]
  var line = "\n"
  for i, title in ["lift", "together", "out of", "share", "overall"] {
    add_cell(edit line, title, widths[i])
  }

  add("{line}rule\n")
  for rule in rules {
    sets = levels[rule.set_size - 1]
    set = sets.set(rule.index)
    together = sets.counts[rule.index]
    tenths = together.mul_div(1000, rule.premise_count, :half_up) else panic("a share is at most 1")
    line.clear()
    add_cell(edit line, "{rule.lift / 100}.{(rule.lift % 100).zero_pad(2)}", widths[0])
    add_cell(edit line, "{together}", widths[1])
    add_cell(edit line, "{rule.premise_count}", widths[2])
    add_cell(edit line, "{tenths / 10}.{tenths % 10}%", widths[3])
    add_cell(edit line, "{receipts.counts[set[rule.position]]}", widths[4])
    add_names(edit line, set[..rule.position] + set[rule.position + 1..], labels)
    verb = if set.size == 2 { "suggests" } else { "suggest" }
    line.add(" {verb} {labels[set[rule.position]]}\n")
    add(line)
  }
}

// Lists the smallest sets first, and those of one size from the commonest.
pub fn write_sets<E>(receipts: Receipts, levels: [Level], add: fn([u8]) fails E) {
  if levels[0].size() == 0 { return }

  labels = labels_for(receipts, levels[0])
  width = max("receipts".size, "{receipts.total}".size)
  var line = "\n"
  add_cell(edit line, "receipts", width)
  add("{line}set\n")
  for sets in levels {
    var order = List.filled_by(sets.size(), index => index)
    order.sort_by_int(index => -sets.counts[index])
    for index in order {
      line.clear()
      add_cell(edit line, "{sets.counts[index]}", width)
      add_names(edit line, sets.set(index), labels)
      line.push('\n')
      add(line)
    }
  }
}

fn add_cell(edit line: Text, cell: Str, width: Int) {
  for _ in cell.size..width { line.push(' ') }
  line.add("{cell}  ")
}

// Writes "a, b and c", with the commonest product first.
fn add_names(edit line: Text, set: [Product], labels: [Text]) {
  for position, product in reverse set {
    line.add(labels[product])
    if position > 1 { line.add(", ") } else if position == 1 { line.add(" and ") }
  }
}

// The frequent products are the first ones.
fn labels_for(receipts: Receipts, singles: Level) -> List<Text> {
  receipts.names[..singles.size()].map(name => label(name))
}

// Quotes a name that could be read as two products, or could break a line or control a terminal.
fn label(name: Str) -> Text {
  has_joining_word = name.words().any(word => word is "and" | "suggest" | "suggests")
  has_odd_char = name.char_list().any(char => char is ',' | '"' or char.is_unsafe_to_print())
  if not has_joining_word and not has_odd_char { return name }

  var quoted = "\""
  for char in name.chars {
    if char is '"' | '\\' { quoted.push('\\') }
    if char.is_unsafe_to_print() {
      quoted.add("\\u\{{Int(char).hex(1)}}")
    } else {
      quoted.push_char(char)
    }
  }

  quoted + "\""
}
