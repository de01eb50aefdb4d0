// Reads input that can only be taken in order, such as a pipe. One core reads, and all of them
// parse.
import cores
import csv
import io
import ./faults { BadFile, check_unfinished, count_of, first_fault }
import ./tally { Tally }

const stream_piece_bytes = 4 << 20

// A piece goes on to the end of its last row. So this much more is read than the pieces' own bytes,
// or the last of them would seldom be whole, and its core would have nothing to do.
const last_row_bytes = 4096

// Adds the input to the tallies, or fails with its first fault.
pub fn read_in_order(take reader: io.Reader, separator: csv.Separator, edit tallies: List<Tally>) {
  var stream = Stream(separator, cores.count()), wanted = stream_piece_bytes * cores.count()
  loop {
    is_last = reader.fill(wanted + last_row_bytes) < wanted + last_row_bytes
    used = stream.add(reader.buffered(), is_last, edit tallies) catch fault {
      fail BadFile { name: reader.name, fault }
    }

    if is_last { break }
    if used == 0 { wanted *= 2 }  // One row is longer than all that was read.
    reader.skip(used)
  }
}

// Input that arrives in order, and so can be refused with the line of its first fault.
pub type Stream {
  separator: csv.Separator,
  cores: Size,
  piece_bytes: Size,
  position: Size = 0,  // how many bytes it has used
  lines: Size = 0,     // how many LFs those had
} where cores > 0, piece_bytes > 0

pub fn Stream.new(
  separator: csv.Separator,
  cores: Size,
  piece_bytes: Size = stream_piece_bytes,
) -> Stream {
  require cores > 0, piece_bytes > 0

  Stream { separator, cores, piece_bytes }
}

// Reads the whole pieces at the start of `bytes`, or all of it if it's the last, and returns how
// many bytes that was. The next call has to begin with the others.
pub fn Stream.add(edit self, bytes: [u8], is_last: Bool, edit tallies: List<Tally>) -> Size {
  var pieces = List<[u8]>(), used: Size = 0
  while used < bytes.size {
    // Pieces are cut near multiples of `piece_bytes` in the whole input, so one that runs over
    // makes the next one shorter. If those excesses added up, a read might not hold a piece for
    // each core.
    least = @piece_bytes - (@position + used) % @piece_bytes
    size = end_of_row(bytes[used..], least) else if is_last { bytes.size - used } else { break }
    pieces.push(bytes[used..used + size])
    used += size
  }

  for round in pieces.chunks(@cores) {
    while tallies.size < round.size { tallies.push(Tally(@separator)) }
    var lines: List<Size> = [@lines]
    for i, piece in round { lines.push(lines[i] + count_of(piece, '\n')) }
    separator = @separator
    tallies[..round.size].parallel_each((i, edit tally) => {
      tally.add(round[i]) catch _ {
        fail first_fault(round[i], lines[i], separator)
          else panic("a tally only refuses what isn't CSV")
      }
    })

    @lines = lines[round.size]
  }

  if used == 0 { check_unfinished(bytes, @lines, @separator) }
  @position += used
  used
}

// Returns the position after the first LF from `least` on.
fn end_of_row(bytes: [u8], least: Size) -> Size? {
  if least >= bytes.size { return none }
  least + (try bytes[least..].find('\n')) + 1
}
