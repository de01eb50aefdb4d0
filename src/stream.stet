// Reads input that can only be taken in order, such as a pipe. One core reads, and all of them
// parse.
import cores
import csv
import io
import ./faults { BadFile, check_unfinished, count_of, first_fault }
import ./tally { Tally }

const stream_piece_bytes = 4 << 20

pub fn read_in_order(take reader: io.Reader, separator: csv.Separator, edit tallies: List<Tally>) {
  var stream = Stream(separator, cores.count()), wanted = stream_piece_bytes * cores.count()
  stream.tallies = tallies.take()
  loop {
    is_last = reader.fill(wanted + 4096) < wanted + 4096
    used = stream.add(reader.buffered(), is_last) catch fault {
      fail BadFile { name: reader.name, fault }
    }

    if is_last { break }
    if used == 0 { wanted *= 2 }
    reader.skip(used)
  }

  tallies = stream.finish()
}

// Input that arrives in order, and so can be refused with the line of its first fault.
pub type Stream {
  separator: csv.Separator,
  cores: Size,
  piece_bytes: Size,
  tallies: List<Tally> = [],
  position: Size = 0,
  lines: Size = 0,
} where cores > 0, piece_bytes > 0

pub fn Stream.new(
  separator: csv.Separator,
  cores: Size,
  piece_bytes: Size = stream_piece_bytes,
) -> Stream {
  require cores > 0, piece_bytes > 0

  Stream { separator, cores, piece_bytes }
}

// Reads the whole pieces at the start of `bytes`, or all of it if it's the last, and returns how
// many bytes that was. The next call has to begin with the others.
pub fn Stream.add(edit self, bytes: [u8], is_last: Bool) -> Size {
  var pieces = List<[u8]>(), used: Size = 0
  while used < bytes.size {
    least = @piece_bytes - (@position + used) % @piece_bytes
    size = end_of_row(bytes[used..], least) else if is_last { bytes.size - used } else { break }
    pieces.push(bytes[used..used + size])
    used += size
  }

  for round in pieces.chunks(@cores) {
    while @tallies.size < round.size { @tallies.push(Tally(@separator)) }
    var lines: List<Size> = [@lines]
    for i, piece in round { lines.push(lines[i] + count_of(piece, '\n')) }
    separator = @separator
    @tallies[..round.size].parallel_each((i, edit tally) => {
      tally.add(round[i]) catch _ {
        fail first_fault(round[i], lines[i], separator)
          else panic("a tally only refuses what isn't CSV")
      }
    })

    @lines = lines[round.size]
  }

  if used == 0 { check_unfinished(bytes, @lines, @separator) }
  @position += used
  used
}

pub fn Stream.finish(take self) -> List<Tally> { take @tallies }

// Returns the position after the first LF from `least` on.
fn end_of_row(bytes: [u8], least: Size) -> Size? {
  if least >= bytes.size { return none }
  least + (try bytes[least..].find('\n')) + 1
}
