// How the report writes each product's name.
import parallel
import unicode

// Quotes a name that could be read as two products, or could break a line or control a terminal.
pub fn label(name: Str) -> Text {
  has_joining_word = unicode.words(name).any(word => word is "and" | "suggest" | "suggests")
  has_odd_char = name.char_list().any(char => char is ',' | '"' or char.is_unsafe_to_print())
  if not has_joining_word and not has_odd_char { return name }

  var quoted = "\""
  for char in name.chars {
    if char is '"' | '\\' { quoted.push('\\') }
    if char.is_unsafe_to_print() {
      quoted.add("\\u\{{Int(char).hex(1)}}")
    } else {
      quoted.push_char(char)
    }
  }

  quoted + "\""
}

// A short label is copied with its whole cell, and what follows it is written over the excess.
pub const cell_bytes = 32

// The printed names of the frequent products, which are the first ones. A cell has a label and, in
// its last byte, the label's size. That's 0 if the label is too long for it.
pub type Labels {
  pub readonly cells: List<[u8; cell_bytes]>,
  pub readonly texts: List<Text>,
  pub readonly needs_csv_quotes: List<Bool> = [],  // one for each label, if they're for CSV
}

// Quotes are doubled once, here, so that a row only has to copy its labels.
pub fn Labels.for_csv(texts: [Text]) -> Labels {
  var labels = Labels.of(parallel.map(texts, text => text.replace(`"`, `""`)))
  labels.needs_csv_quotes = texts.map(text => text.has(',') or text.has('"'))
  labels
}

pub fn Labels.of(take texts: List<Text>) -> Labels {
  cells = texts.map(text => {
    var cell = [u8(0); cell_bytes]
    if text.size < cell_bytes {
      cell[..text.size].copy_from(text)
      cell[cell_bytes - 1] = u8(text.size)
    }

    cell
  })

  Labels { cells, texts }
}
