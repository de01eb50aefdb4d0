// Reads the input on all cores, a piece at a time. Each line is a row of CSV, and a receipt.
import cores
import csv
import io
import ./names
import ./receipts { Pile }
import ./tally { Tally }

pub data BadInput { line: Int, reason: csv.ErrorKind }

// A piece of a file is small enough to stay in the cache between being read and being parsed.
const file_piece_bytes = 256 << 10
const stream_piece_bytes = 4 << 20

// Reads standard input if there's no path.
pub fn read(path: Path?, separator: csv.Separator) -> Pile {
  claim if succeeds { result.is_read() }

  opened = if path is some(named) { io.open(named) } else { io.open_stdin() }
  file = take opened else return read_in_order(io.stdin(), separator)
  stat = file.stat()
  if stat.kind is :file and stat.size > file_piece_bytes {
    if read_in_any_order(file, Size(stat.size), separator) is some(pile) { return pile }
  }

  read_in_order(file.into_reader(), separator)
}

fn read_in_order(take reader: io.Reader, separator: csv.Separator) -> Pile {
  var stream = Stream(separator, cores.count()), wanted = stream_piece_bytes * cores.count()
  loop {
    is_last = reader.fill(wanted + 4096) < wanted + 4096
    used = stream.add(reader.buffered(), is_last)
    if is_last { return stream.finish() }
    if used == 0 { wanted *= 2 }
    reader.skip(used)
  }
}

// Input that arrives in order, and so can be refused with the line of its first fault.
pub type Stream {
  separator: csv.Separator,
  cores: Size,
  piece_bytes: Size,
  tallies: List<Tally> = [],
  position: Size = 0,
  lines: Size = 0,
} where cores > 0, piece_bytes > 0

pub fn Stream.new(
  separator: csv.Separator,
  cores: Size,
  piece_bytes: Size = stream_piece_bytes,
) -> Stream {
  require cores > 0, piece_bytes > 0

  Stream { separator, cores, piece_bytes }
}

// Reads the whole pieces at the start of `bytes`, or all of it if it's the last, and returns how
// many bytes that was. The next call has to begin with the others.
pub fn Stream.add(edit self, bytes: [u8], is_last: Bool) -> Size {
  var pieces = List<[u8]>(), used: Size = 0
  while used < bytes.size {
    least = @piece_bytes - (@position + used) % @piece_bytes
    size = end_of_row(bytes[used..], least) else if is_last { bytes.size - used } else { break }
    pieces.push(bytes[used..used + size])
    used += size
  }

  for round in pieces.chunks(@cores) {
    while @tallies.size < round.size { @tallies.push(Tally(@separator)) }
    var lines: List<Size> = [@lines]
    for i, piece in round { lines.push(lines[i] + count_of(piece, '\n')) }
    separator = @separator
    @tallies[..round.size].parallel_each((i, edit tally) => {
      tally.add(round[i]) catch _ {
        fail first_fault(round[i], lines[i], separator)
          else panic("a tally only refuses what isn't CSV")
      }
    })

    @lines = lines[round.size]
  }

  if used == 0 { @check_unfinished(bytes) }
  @position += used
  used
}

// A row may never end, as when lines end with a lone CR. So before more is asked for, what's here
// is refused if nothing that follows could make it right.
fn Stream.check_unfinished(self, rows: [u8]) {
  settled = rows.strip_suffix("\r") else rows.trim_partial_char()
  bad = first_fault(settled, @lines, @separator) else return
  could_close = bad.reason is :unclosed_quote and bad.line > @lines + count_of(settled, '\n')
  if not could_close { fail bad }
}

pub fn Stream.finish(take self) -> Pile { receipts.merge(take @tallies) }

// Returns the position after the first LF from `least` on.
fn end_of_row(bytes: [u8], least: Size) -> Size? {
  if least >= bytes.size { return none }
  least + (try bytes[least..].find('\n')) + 1
}

simd fn count_of(bytes: [u8], wanted: u8) -> Size { bytes.count(byte => byte == wanted) }

// How far a cell has got. Padding leaves it `at_start`. A quote after `closed` is the second of a
// pair, and so opens it again, but once a space has followed, it has `ended`.
type Quoting = at_start | unquoted | open | closed | ended

// Returns the first thing that's wrong with the rows. The CSV library would need a copy of them,
// and memory for every cell of a row.
fn first_fault(rows: [u8], lines_before: Size, separator: csv.Separator) -> BadInput? {
  invalid = rows.find_invalid_utf8()
  var quoting = Quoting.at_start, line = lines_before + 1
  for at, byte in rows[..invalid else rows.size] {
    if byte == '"' {
      if quoting is :unquoted { return BadInput { line, reason: :bare_quote } }
      if quoting is :ended { return BadInput { line, reason: :text_after_quote } }
      quoting = if quoting is :open { :closed } else { :open }
    } else if quoting is :open {
      if byte == '\n' { return BadInput { line, reason: :unclosed_quote } }
    } else {
      if byte == '\r' and rows.get(at + 1) != '\n' { return BadInput { line, reason: :bare_cr } }
      if byte == u8(separator) or byte is '\r' | '\n' {
        quoting = :at_start
      } else if quoting is not :unquoted and rows.decode_char(at) is some((char, _)) {
        // A character is judged at its first byte, since no other decodes.
        if quoting is :at_start {
          if not names.is_padding(char) { quoting = :unquoted }
        } else {
          if not char.is_space() { return BadInput { line, reason: :text_after_quote } }
          quoting = :ended
        }
      }
    }

    if byte == '\n' { line += 1 }
  }

  if invalid is not none { return BadInput { line, reason: :invalid_utf8 } }
  if quoting is :open { return BadInput { line, reason: :unclosed_quote } }
  none
}

// What the cores share as they read a file.
type Progress { taken: Size = 0, is_abandoned: Bool = false, tallies: List<Tally> = [] }

locked port Shared = Progress { take_piece, abandon, hand_in, collect }

fn Progress.take_piece(edit self) -> Size? {
  if @is_abandoned { return none }
  @taken += 1
  @taken - 1
}

fn Progress.abandon(edit self) { @is_abandoned = true }

fn Progress.hand_in(edit self, take tally: Tally) { @tallies.push(tally) }

fn Progress.collect(edit self) -> List<Tally>? {
  if @is_abandoned { none } else { @tallies.take() }
}

// The file has become shorter since its size was taken.
data CutShort {}

// A row with no end in sight is left to a Stream, which checks it as it grows.
data LongRow {}

// Each core reads pieces of the file for itself. If one can't, this returns none, and the file has
// to be read in order.
fn read_in_any_order(
  file: io.File,
  size: Size,
  separator: csv.Separator,
  piece_bytes: Size = file_piece_bytes,
) -> Pile? {
  require piece_bytes > 0

  pieces = size.ceil_div(piece_bytes)
  tallies = with Shared = Progress {} {
    cores.each(min(min(cores.count(), 256), pieces), _ => {
      var tally = Tally(separator), buffer = List<u8>()
      while Shared.take_piece() is some(piece) and piece < pieces {
        from = piece * piece_bytes
        {
          (start, end) = read_rows(file, size, from, min(from + piece_bytes, size), edit buffer)
          tally.add(buffer[start..end])
        } catch _ {
          Shared.abandon()
        }
      }

      Shared.hand_in(tally)
    })

    Shared.collect()
  }

  receipts.merge(try take tallies)
}

// Reads the lines that begin after an LF in `from..to`, or at the start of the file if `from` is 0,
// and returns where they are in the buffer.
fn read_rows(
  file: io.File,
  size: Size,
  from: Size,
  to: Size,
  edit buffer: List<u8>,
) -> (Size, Size) {
  var filled: Size = 0, wanted = min(to + 2048, size) - from
  loop {
    buffer.grow_to(wanted, 0)
    if file.read_at(from + filled, edit buffer[filled..wanted]) < wanted - filled {
      fail CutShort {}
    }

    filled = wanted
    start = if from == 0 { 0 } else { (buffer[..to - from].find('\n') else return (0, 0)) + 1 }
    if buffer[to - from..filled].find('\n') is some(at) { return (start, to - from + at + 1) }
    if from + filled == size { return (start, filled) }
    if filled > stream_piece_bytes { fail LongRow {} }
    wanted = min(2 * filled, size - from)
  }
}
