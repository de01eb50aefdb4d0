// Reads files whose sizes are known. Each core reads and parses pieces of them for itself.
import cores
import csv
import io
import ./faults { check_unfinished }
import ./stream { read_in_order }
import ./tally { Tally }

pub data SizedFile { file: io.File, size: Size }

// A piece of a file is small enough to stay in the cache between being read and being parsed.
const file_piece_bytes = 256 << 10

// What the cores share as they read some files. Pieces are taken in order, and one that's taken is
// always finished, so no file before `first_failed` has a fault.
type Handout { tallies: List<Tally>, taken: Size = 0, first_failed: Size? = none }

locked port Shared = Handout { take_tally, take_piece, fail_file, hand_in, collect }

fn Handout.take_tally(edit self) -> Tally? { @tallies.pop() }

fn Handout.take_piece(edit self) -> Size? {
  if @first_failed is not none { return none }
  @taken += 1
  @taken - 1
}

fn Handout.fail_file(edit self, file: Size) { @first_failed = min(@first_failed else file, file) }

fn Handout.hand_in(edit self, take tally: Tally) { @tallies.push(tally) }

fn Handout.collect(edit self) -> (List<Tally>, Size?) { (@tallies.take(), @first_failed) }

// Some bytes of one of the files.
data Piece { file: Size, from: Size, to: Size }

// Adds the files to the tallies, or fails with the first fault in their order.
pub fn read_in_any_order(
  take files: List<SizedFile>,
  separator: csv.Separator,
  edit tallies: List<Tally>,
  piece_bytes: Size = file_piece_bytes,
) {
  require piece_bytes > 0

  var pieces = List<Piece>()
  for file, sized in files {
    for from in 0..sized.size by piece_bytes {
      pieces.push(Piece { file, from, to: min(from + piece_bytes, sized.size) })
    }
  }

  (filled, first_failed) = with Shared = Handout { tallies: tallies.take() } {
    cores.each(min(min(cores.count(), 256), pieces.size), _ => {
      var tally = Shared.take_tally() else Tally(separator), buffer = List<u8>()
      while Shared.take_piece() is some(number) and pieces.get(number) is some(piece) {
        {
          (start, end) = files[piece.file].read_rows(piece.from, piece.to, separator, edit buffer)
          tally.add(buffer[start..end])
        } catch _ {
          Shared.fail_file(piece.file)
        }
      }

      Shared.hand_in(tally)
    })

    Shared.collect()
  }

  if first_failed is some(failed) { refuse(files[failed].file, separator) }
  tallies = filled
}

// A core doesn't know which line it's on, so a file that failed is read again to find its fault.
fn refuse(file: io.File, separator: csv.Separator) {
  var unused = List<Tally>()
  read_in_order(file.reader(), separator, edit unused)
  fail file.error(:changed)
}

// A piece's last row usually ends within this many bytes after it, so one read is usually enough.
const likely_overrun = 2048

// A row that's as long as this many pieces is checked as it grows.
const long_row_pieces = 64

// Reads the lines that begin after an LF in `from..to`, or at the start of the file if `from` is 0,
// and returns where they are in the buffer.
fn SizedFile.read_rows(
  self,
  from: Size,
  to: Size,
  separator: csv.Separator,
  edit buffer: List<u8>,
) -> (Size, Size) {
  var filled: Size = 0, wanted = min(to + likely_overrun, @size) - from
  loop {
    buffer.grow_to(wanted, 0)
    if @file.read_at(from + filled, edit buffer[filled..wanted]) < wanted - filled {
      fail @file.error(:changed)
    }

    filled = wanted
    start = if from == 0 { 0 } else { (buffer[..to - from].find('\n') else return (0, 0)) + 1 }
    if buffer[to - from..filled].find('\n') is some(at) { return (start, to - from + at + 1) }
    if from + filled == @size { return (start, filled) }
    if filled > long_row_pieces * (to - from) {
      check_unfinished(buffer[start..filled], 0, separator)
    }

    wanted = min(2 * filled, @size - from)
  }
}
