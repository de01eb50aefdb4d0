// Reads the input on all cores, a piece at a time. Each line is a row of CSV, and a receipt.
//
// There are two ways to read. The cores share out a file whose size is known (sized_files.stet),
// and anything else is read in order (stream.stet). Both leave it to faults.stet to say what's
// wrong.
import csv
import io
import ./receipts { Pile }
import ./sized_files { SizedFile, read_in_any_order }
import ./stream { read_in_order }
import ./tally { Tally }

// The cores are started once for this many files, so that small files keep them all busy.
const most_open_files = 64

// Reads the files into one pile, or fails with the first fault in their order. A path that's none
// is standard input. Every file adds to the same tallies, so a core only has to learn a name once.
pub fn read(paths: [Path?], separator: csv.Separator) -> Pile {
  claim if succeeds { result.is_read() }

  var tallies = List<Tally>(), done: Size = 0
  while done < paths.size {
    Opened { files, reader } = open_some(paths[done..])
    done += files.size + Int(reader is not none)
    read_in_any_order(files, separator, edit tallies)
    if take reader is some(unsized) { read_in_order(unsized, separator, edit tallies) }
  }

  receipts.merge(tallies)
}

// Some files that can be read together, and perhaps the input after them, whose size isn't known.
data Opened { files: List<SizedFile>, reader: io.Reader? = none }

// Opens at least the first path, and goes on while they're files of a known size.
fn open_some(paths: [Path?]) -> Opened {
  var files = List<SizedFile>()
  for path in paths.first_items(most_open_files) {
    // A path that fails is left for the next call, since an earlier file's fault comes first, and
    // closing those files may let this one open.
    source = open(path) catch e {
      if files.is_empty() { fail e }
      break
    }

    match take source {
      :sized(file) => files.push(file)
      :unsized(reader) => return Opened { files, reader }
    }
  }

  Opened { files }
}

type Source = sized(SizedFile) | unsized(io.Reader)

// A file that the kernel makes up says that it's empty or has one page, whatever it holds.
const page_bytes = 4096

fn open(path: Path?) -> Source {
  opened = if path is some(named) { io.open(named) } else { io.open_stdin() }
  file = take opened else return :unsized(io.stdin())
  stat = file.stat()
  if stat.kind is :file and stat.size > page_bytes {
    :sized(SizedFile { file, size: Size(stat.size) })
  } else {
    :unsized(file.into_reader())
  }
}
