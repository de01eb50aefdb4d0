// Says what's wrong with bad input, and on which line. A tally only knows that something is.
import csv
import ./names

pub data BadInput { line: Int, reason: csv.ErrorKind }

pub data BadFile { name: Text, fault: BadInput }

// How far a cell has got. Padding leaves it `at_start`. A quote after `closed` is the second of a
// pair, and so opens it again, but once a space has followed, it has `ended`.
type Quoting = at_start | unquoted | open | closed | ended

// Returns the first thing that's wrong with the rows. The CSV library would need a copy of them,
// and memory for every cell of a row.
pub fn first_fault(rows: [u8], lines_before: Size, separator: csv.Separator) -> BadInput? {
  invalid = rows.find_invalid_utf8()
  var quoting = Quoting.at_start, line = lines_before + 1
  for at, byte in rows[..invalid else rows.size] {
    if byte == '"' {
      if quoting is :unquoted { return BadInput { line, reason: :bare_quote } }
      if quoting is :ended { return BadInput { line, reason: :text_after_quote } }
      quoting = if quoting is :open { :closed } else { :open }
    } else if quoting is :open {
      if byte == '\n' { return BadInput { line, reason: :unclosed_quote } }
    } else {
      if byte == '\r' and rows.get(at + 1) != '\n' { return BadInput { line, reason: :bare_cr } }
      if byte == u8(separator) or byte is '\r' | '\n' {
        quoting = :at_start
      } else if quoting is not :unquoted and rows.decode_char(at) is some((char, _)) {
        // A character is judged at its first byte, since no other decodes.
        if quoting is :at_start {
          if not names.is_padding(char) { quoting = :unquoted }
        } else {
          if not char.is_space() { return BadInput { line, reason: :text_after_quote } }
          quoting = :ended
        }
      }
    }

    if byte == '\n' { line += 1 }
  }

  if invalid is not none { return BadInput { line, reason: :invalid_utf8 } }
  if quoting is :open { return BadInput { line, reason: :unclosed_quote } }
  none
}

// A row may never end, as when lines end with a lone CR. So before more is asked for, what's here
// is refused if nothing that follows could make it right.
pub fn check_unfinished(rows: [u8], lines_before: Size, separator: csv.Separator) {
  settled = rows.strip_suffix("\r") else rows.trim_partial_char()
  bad = first_fault(settled, lines_before, separator) else return
  could_close = bad.reason is :unclosed_quote and bad.line > lines_before + count_of(settled, '\n')
  if not could_close { fail bad }
}

pub simd fn count_of(bytes: [u8], wanted: u8) -> Size { bytes.count(byte => byte == wanted) }
