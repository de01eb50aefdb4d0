// Reads a pile of receipts, each of which is a row of CSV with a product in each cell.
import csv
import parallel
import unicode
import csv/split

// A product's position in `Receipts.names`. The commonest product is 0, and ties go by name.
pub type Product = u32

pub type Receipts {
  pub readonly names: List<Text>,
  pub readonly counts: List<Size>,  // how many receipts each product is on
  products: List<Product>,          // every receipt's products, end to end
  bounds: List<Size>,               // where each receipt starts, and where the last one ends
} where counts.size == names.size, bounds.size >= 1

pub data BadInput { line: Int, reason: csv.ErrorKind }

pub fn Receipts.total(self) -> Size { @bounds.size - 1 }

// Returns a receipt's products in increasing order, each of them once.
pub fn Receipts.products_on(self, receipt: Int) -> [Product] {
  @products[@bounds[receipt]..@bounds[receipt + 1]]
}

// Starts loading two of the receipts that will be read next: where one is, and a nearer one's
// products.
pub inline fn Receipts.prefetch(self, upcoming: [Size]) {
  if upcoming.size <= 16 { return }
  @bounds.prefetch(upcoming[16])
  @products.prefetch(@bounds[upcoming[8]])
}

// The input is read on all cores, in chunks of about `chunk_size` bytes.
pub fn parse(input: [u8], separator: csv.Separator, chunk_size: Size = 4 << 20) -> Receipts {
  require chunk_size > 0

  var cuts: List<Size> = [0]
  cuts.append(split.split_offsets(input, chunk_size))
  cuts.push(input.size)
  chunks = parallel.filled_by(cuts.size - 1, i => {
    parse_chunk(input[cuts[i]..cuts[i + 1]], separator) catch bad {
      lines_before = input[..cuts[i]].count(byte => byte == '\n')
      fail BadInput { line: lines_before + bad.line, reason: bad.reason }
    }
  })

  merge(chunks)
}

// Some whole receipts, whose products are numbered in the order that this chunk first met them.
type Chunk { tallies: Map<Text, Tally> = Map(), numbers: List<u32> = [], ends: List<Size> = [] }

data Tally { number: u32, count: Size = 0, last_receipt: Int = -1 }

fn parse_chunk(bytes: [u8], separator: csv.Separator) -> Chunk {
  text = bytes.utf8() else fail BadInput { line: first_line_not_utf8(bytes), reason: :invalid_utf8 }
  var chunk = Chunk {}, reader = csv.reader(text, separator)
  while (reader.next() catch e { fail BadInput { line: e.line, reason: e.kind } }) {
    chunk.add_receipt(reader.row)
  }

  chunk
}

fn first_line_not_utf8(bytes: [u8]) -> Int {
  var number = 1
  for line in bytes.split('\n') {
    if line.utf8() is none { return number }
    number += 1
  }

  panic("text that isn't UTF-8 has a line that isn't")
}

fn Chunk.add_receipt(edit self, cells: [Text]) {
  receipt = @ends.size
  start = @numbers.size
  for cell in cells {
    // Files that were joined together can have a byte-order mark at the start of any line.
    name = unicode.trim(cell.trim_prefix("\u{feff}"))
    if name.is_empty() { continue }
    unseen = Tally { number: u32(@tallies.size) }
    edit tally = @tallies.get_or_insert(name, unseen)
    if tally.last_receipt == receipt { continue }
    tally.last_receipt = receipt
    tally.count += 1
    @numbers.push(tally.number)
  }

  if @numbers.size > start { @ends.push(@numbers.size) }
}

fn merge(chunks: [Chunk]) -> Receipts {
  ranking = commonest_first(chunks)
  var product_named = Map<Text, Product>()
  for rank, (name, _) in ranking { product_named[name] = u32(rank) }

  var bounds: List<Size> = [0], chunk_bounds: List<Int> = [0], size: Size = 0
  for chunk in chunks {
    for end in chunk.ends { bounds.push(size + end) }
    size += chunk.numbers.size
    chunk_bounds.push(size)
  }

  var products = List.filled(size, u32(0))
  parallel.parts(edit products, chunk_bounds, (i, edit part) => {
    chunks[i].renumber(product_named, edit part)
  })

  Receipts { names: ranking.map(row => row.0), counts: ranking.map(row => row.1), products, bounds }
}

// Returns each product's name, and how many receipts it's on.
fn commonest_first(chunks: [Chunk]) -> List<(Text, Size)> {
  var counts = Map<Text, Size>()
  for chunk in chunks {
    for name, tally in chunk.tallies { counts.get_or_insert(name, 0) += tally.count }
  }

  counts.map((name, count) => (copy name, count)).sorted_by(row => (-row.1, row.0[..]))
}

// Writes the chunk's receipts with the numbers that the whole pile uses, and sorts each one.
fn Chunk.renumber(self, product_named: Map<Text, Product>, edit products: [Product]) {
  require products.size == @numbers.size

  product_of = @tallies.map((name, _) => product_named.get(name) else panic("each name has a rank"))
  for i, number in @numbers { products[i] = product_of[number] }

  var start = 0
  for end in @ends {
    products[start..end].sort()
    start = end
  }
}
