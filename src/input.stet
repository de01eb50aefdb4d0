// Reads the input on all cores, a piece at a time. Each line is a row of CSV, and a receipt.
import cores
import csv
import io
import ./names
import ./receipts { Pile }
import ./tally { Tally }

pub data BadInput { line: Int, reason: csv.ErrorKind }

pub data BadFile { name: Text, fault: BadInput }

// A piece of a file is small enough to stay in the cache between being read and being parsed.
const file_piece_bytes = 256 << 10
const stream_piece_bytes = 4 << 20

// The cores are started once for this many files, so that small files keep them all busy.
const most_open_files = 64

// Reads the files into one pile, or fails with the first fault in their order. A path that's none
// is standard input. Every file adds to the same tallies, so a core only has to learn a name once.
pub fn read(paths: [Path?], separator: csv.Separator) -> Pile {
  claim if succeeds { result.is_read() }

  var tallies = List<Tally>(), waiting = List<SizedFile>()
  for path in paths {
    // An earlier file's fault comes first, and closing those files may let this one open.
    source = open(path) catch _ {
      read_in_any_order(waiting.take(), separator, edit tallies)
      open(path)
    }

    match take source {
      :sized(file) => {
        waiting.push(file)
        if waiting.size == most_open_files {
          read_in_any_order(waiting.take(), separator, edit tallies)
        }
      }
      :unsized(reader) => {
        read_in_any_order(waiting.take(), separator, edit tallies)
        read_in_order(reader, separator, edit tallies)
      }
    }
  }

  read_in_any_order(waiting, separator, edit tallies)
  receipts.merge(tallies)
}

type SizedFile { file: io.File, size: Size }

type Source = sized(SizedFile) | unsized(io.Reader)

// A file that the kernel makes up says that it's empty or has one page, whatever it holds.
const page_bytes = 4096

fn open(path: Path?) -> Source {
  opened = if path is some(named) { io.open(named) } else { io.open_stdin() }
  file = take opened else return :unsized(io.stdin())
  stat = file.stat()
  if stat.kind is :file and stat.size > page_bytes {
    :sized(SizedFile { file, size: Size(stat.size) })
  } else {
    :unsized(file.into_reader())
  }
}

fn read_in_order(take reader: io.Reader, separator: csv.Separator, edit tallies: List<Tally>) {
  var stream = Stream(separator, cores.count()), wanted = stream_piece_bytes * cores.count()
  stream.tallies = tallies.take()
  loop {
    is_last = reader.fill(wanted + 4096) < wanted + 4096
    used = stream.add(reader.buffered(), is_last) catch fault {
      fail BadFile { name: reader.name, fault }
    }

    if is_last { break }
    if used == 0 { wanted *= 2 }
    reader.skip(used)
  }

  tallies = stream.finish()
}

// Input that arrives in order, and so can be refused with the line of its first fault.
pub type Stream {
  separator: csv.Separator,
  cores: Size,
  piece_bytes: Size,
  tallies: List<Tally> = [],
  position: Size = 0,
  lines: Size = 0,
} where cores > 0, piece_bytes > 0

pub fn Stream.new(
  separator: csv.Separator,
  cores: Size,
  piece_bytes: Size = stream_piece_bytes,
) -> Stream {
  require cores > 0, piece_bytes > 0

  Stream { separator, cores, piece_bytes }
}

// Reads the whole pieces at the start of `bytes`, or all of it if it's the last, and returns how
// many bytes that was. The next call has to begin with the others.
pub fn Stream.add(edit self, bytes: [u8], is_last: Bool) -> Size {
  var pieces = List<[u8]>(), used: Size = 0
  while used < bytes.size {
    least = @piece_bytes - (@position + used) % @piece_bytes
    size = end_of_row(bytes[used..], least) else if is_last { bytes.size - used } else { break }
    pieces.push(bytes[used..used + size])
    used += size
  }

  for round in pieces.chunks(@cores) {
    while @tallies.size < round.size { @tallies.push(Tally(@separator)) }
    var lines: List<Size> = [@lines]
    for i, piece in round { lines.push(lines[i] + count_of(piece, '\n')) }
    separator = @separator
    @tallies[..round.size].parallel_each((i, edit tally) => {
      tally.add(round[i]) catch _ {
        fail first_fault(round[i], lines[i], separator)
          else panic("a tally only refuses what isn't CSV")
      }
    })

    @lines = lines[round.size]
  }

  if used == 0 { check_unfinished(bytes, @lines, @separator) }
  @position += used
  used
}

// A row may never end, as when lines end with a lone CR. So before more is asked for, what's here
// is refused if nothing that follows could make it right.
fn check_unfinished(rows: [u8], lines_before: Size, separator: csv.Separator) {
  settled = rows.strip_suffix("\r") else rows.trim_partial_char()
  bad = first_fault(settled, lines_before, separator) else return
  could_close = bad.reason is :unclosed_quote and bad.line > lines_before + count_of(settled, '\n')
  if not could_close { fail bad }
}

pub fn Stream.finish(take self) -> List<Tally> { take @tallies }

// Returns the position after the first LF from `least` on.
fn end_of_row(bytes: [u8], least: Size) -> Size? {
  if least >= bytes.size { return none }
  least + (try bytes[least..].find('\n')) + 1
}

simd fn count_of(bytes: [u8], wanted: u8) -> Size { bytes.count(byte => byte == wanted) }

// How far a cell has got. Padding leaves it `at_start`. A quote after `closed` is the second of a
// pair, and so opens it again, but once a space has followed, it has `ended`.
type Quoting = at_start | unquoted | open | closed | ended

// Returns the first thing that's wrong with the rows. The CSV library would need a copy of them,
// and memory for every cell of a row.
fn first_fault(rows: [u8], lines_before: Size, separator: csv.Separator) -> BadInput? {
  invalid = rows.find_invalid_utf8()
  var quoting = Quoting.at_start, line = lines_before + 1
  for at, byte in rows[..invalid else rows.size] {
    if byte == '"' {
      if quoting is :unquoted { return BadInput { line, reason: :bare_quote } }
      if quoting is :ended { return BadInput { line, reason: :text_after_quote } }
      quoting = if quoting is :open { :closed } else { :open }
    } else if quoting is :open {
      if byte == '\n' { return BadInput { line, reason: :unclosed_quote } }
    } else {
      if byte == '\r' and rows.get(at + 1) != '\n' { return BadInput { line, reason: :bare_cr } }
      if byte == u8(separator) or byte is '\r' | '\n' {
        quoting = :at_start
      } else if quoting is not :unquoted and rows.decode_char(at) is some((char, _)) {
        // A character is judged at its first byte, since no other decodes.
        if quoting is :at_start {
          if not names.is_padding(char) { quoting = :unquoted }
        } else {
          if not char.is_space() { return BadInput { line, reason: :text_after_quote } }
          quoting = :ended
        }
      }
    }

    if byte == '\n' { line += 1 }
  }

  if invalid is not none { return BadInput { line, reason: :invalid_utf8 } }
  if quoting is :open { return BadInput { line, reason: :unclosed_quote } }
  none
}

// What the cores share as they read some files. Pieces are taken in order, and one that's taken is
// always finished, so no file before `first_failed` has a fault.
type Progress { tallies: List<Tally>, taken: Size = 0, first_failed: Size? = none }

locked port Shared = Progress { take_tally, take_piece, fail_file, hand_in, collect }

fn Progress.take_tally(edit self) -> Tally? { @tallies.pop() }

fn Progress.take_piece(edit self) -> Size? {
  if @first_failed is not none { return none }
  @taken += 1
  @taken - 1
}

fn Progress.fail_file(edit self, file: Size) { @first_failed = min(@first_failed else file, file) }

fn Progress.hand_in(edit self, take tally: Tally) { @tallies.push(tally) }

fn Progress.collect(edit self) -> (List<Tally>, Size?) { (@tallies.take(), @first_failed) }

// Some bytes of one of the files.
data Piece { file: Size, from: Size, to: Size }

// Each core reads pieces of the files for itself.
fn read_in_any_order(
  take files: List<SizedFile>,
  separator: csv.Separator,
  edit tallies: List<Tally>,
  piece_bytes: Size = file_piece_bytes,
) {
  require piece_bytes > 0

  var pieces = List<Piece>()
  for file, sized in files {
    for from in 0..sized.size by piece_bytes {
      pieces.push(Piece { file, from, to: min(from + piece_bytes, sized.size) })
    }
  }

  (filled, first_failed) = with Shared = Progress { tallies: tallies.take() } {
    cores.each(min(min(cores.count(), 256), pieces.size), _ => {
      var tally = Shared.take_tally() else Tally(separator), buffer = List<u8>()
      while Shared.take_piece() is some(number) and pieces.get(number) is some(piece) {
        {
          (start, end) = files[piece.file].read_rows(piece.from, piece.to, separator, edit buffer)
          tally.add(buffer[start..end])
        } catch _ {
          Shared.fail_file(piece.file)
        }
      }

      Shared.hand_in(tally)
    })

    Shared.collect()
  }

  if first_failed is some(failed) { refuse(files[failed].file, separator) }
  tallies = filled
}

// A core doesn't know which line it's on, so a file that failed is read again to find its fault.
fn refuse(file: io.File, separator: csv.Separator) {
  var unused = List<Tally>()
  read_in_order(file.reader(), separator, edit unused)
  fail file.error(:changed)
}

// A row that's as long as this many pieces is checked as it grows.
const long_row_pieces = 64

// Reads the lines that begin after an LF in `from..to`, or at the start of the file if `from` is 0,
// and returns where they are in the buffer.
fn SizedFile.read_rows(
  self,
  from: Size,
  to: Size,
  separator: csv.Separator,
  edit buffer: List<u8>,
) -> (Size, Size) {
  var filled: Size = 0, wanted = min(to + 2048, @size) - from
  loop {
    buffer.grow_to(wanted, 0)
    if @file.read_at(from + filled, edit buffer[filled..wanted]) < wanted - filled {
      fail @file.error(:changed)
    }

    filled = wanted
    start = if from == 0 { 0 } else { (buffer[..to - from].find('\n') else return (0, 0)) + 1 }
    if buffer[to - from..filled].find('\n') is some(at) { return (start, to - from + at + 1) }
    if from + filled == @size { return (start, filled) }
    if filled > long_row_pieces * (to - from) {
      check_unfinished(buffer[start..filled], 0, separator)
    }

    wanted = min(2 * filled, @size - from)
  }
}
