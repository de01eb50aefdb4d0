// One core's share of the reading. It turns rows of CSV into numbers, and counts each product.
import csv
import ./cells { Scanner, room_for_ends, window_bytes }
import ./names { Names, Number }

// Some receipts, whose products have one tally's numbers.
pub type Batch {
  pub readonly receipts: Size = 0,
  pub readonly counts: List<u32> = [],  // how many of the receipts each number is on

  // An entry is twice a number, plus 1 if it begins a receipt. A number that doesn't fit is in
  // `large`, and `escape` stands in its place.
  entries: List<u16> = [],
  large: List<Number> = [],
}
  claim @receipts == @entries.count(entry => entry % 2 == 1)

pub spec fn Batch.size(self) -> Int { @entries.size }

pub spec fn Batch.number_at(self, at: Int) -> Number {
  entry = @entries.get(at) else return 0
  if entry / 2 != escape { return u32(entry / 2) }
  @large.get(@entries[..at].count(earlier => earlier / 2 == escape)) else 0
}

pub spec fn Batch.begins_at(self, at: Int) -> Bool {
  @entries.get(at) is some(entry) and entry % 2 == 1
}

// The receipts in the first `end` entries, with each number replaced by its product.
pub spec fn Batch.read(self, product_of: [u32], end: Int) -> List<List<u32>> {
  require 0 <= end <= @size()
  claim result.size == @entries[..end].count(entry => entry % 2 == 1)

  if end == 0 { return [] }
  earlier = @read(product_of, end - 1)
  product = product_of.get(@number_at(end - 1)) else 0
  if @begins_at(end - 1) { return earlier + [[product]] }
  last = earlier.last() else return []
  earlier.with_item_at(earlier.size - 1, last + [product])
}

const escape = 0x7fff

pub fn Batch.new() -> Batch { Batch {} }

// Calls `visit(at, number, 1)` for the first product of each receipt, and with 0 for the others.
pub inline fn Batch.each_entry(self, visit: fn(Int, Number, Int)) {
  var escapes: Size = 0
  for at, entry in @entries {
    invariant escapes == @entries[..at].count(earlier => earlier / 2 == escape)

    var number = u32(entry / 2)
    if number == escape {
      number = @large[escapes]
      escapes += 1
    }

    visit(at, number, Int(entry % 2))
  }
}

simd fn Batch.extend(edit self, entries: [u16]) {
  @receipts += entries.count(entry => entry % 2 == 1)
  @entries.extend(entries)
}

// A receipt is known by its start, which is the position of its first entry in the batch. A number
// is new to a receipt that starts at `new_from` or later.
data Seen { count: u32 = 0, new_from: u32 = 0 }

pub type Tally {
  pub readonly names: Names = Names(),
  batches: List<Batch> = [],
  batch: Batch = Batch {},
  batch_entries: Size,
  seen: List<Seen> = [],
  receipt_start: Size = 0,
  scanner: Scanner,

  // Scratch space, for one window.
  ends: List<u16> = List.filled(room_for_ends, 0),
  cells: List<Number> = List.filled(window_bytes, 0),
  kept: List<u16> = List.filled(window_bytes, 0),
}

// A batch is closed once it has about `batch_entries` entries.
pub fn Tally.new(separator: csv.Separator, batch_entries: Size = 1 << 21) -> Tally {
  Tally { scanner: Scanner(separator), batch_entries }
}

// Adds whole rows, of which the last needs no LF. After a failure the tally is of no use.
pub fn Tally.add(edit self, rows: [u8]) {
  var start: Size = 0
  for window in 0..rows.size by window_bytes {
    count = @scanner.scan(rows, window, edit @ends)
    if count == 0 { continue }
    @names.number_cells(rows, start, window, @ends[..count], edit @cells)
    @add_cells(rows[window..], count)
    start = window + @ends[count - 1] + 1
  }

  @cells[0] = @names.number_of(rows[start..])
  @ends[0] = 0
  @add_cells("\n", 1)

  // Each batch has a count for every name, so with many names the batches have to be larger.
  if @batch.entries.size >= max(@batch_entries, min(8 * @seen.size, 1 << 27)) { @close_batch() }
}

pub fn Tally.take_batches(edit self) -> List<Batch> {
  if @batch.receipts > 0 { @close_batch() }
  @batches.take()
}

// Adds the cells' numbers to the batch, leaving out those that are empty or already on the receipt.
fn Tally.add_cells(edit self, text: [u8], count: Size) {
  @seen.grow_to(@names.numbers.size, Seen {})
  @seen[0].new_from = u32.max_value()
  kept = @keep_new(text, count)
  @batch.extend(@kept[..kept])
}

// Writes the new entries in `kept`, and returns how many they are. It has no branch for the end of
// a receipt, since that comes at random.
simd fn Tally.keep_new(edit self, text: [u8], count: Size) -> Size {
  require count <= window_bytes, @batch.entries.size < u32.max_value() - window_bytes

  first = @batch.entries.size
  ends = @ends[..count]
  cells = @cells[..count]
  edit kept = @kept[..count]
  edit seen = @seen[..]
  var next = first, start = @receipt_start
  for i, number in cells {
    edit product = seen[number]
    is_new = product.new_from <= start
    product.new_from = max(product.new_from, u32(start + 1))
    product.count += u32(is_new)
    var short = number
    if number >= escape {
      if is_new { @batch.large.push(number) }
      short = escape
    }

    kept[next - first] = 2 * u16(short) + u16(next == start)
    next += Int(is_new)
    start = if text[ends[i]] == '\n' { next } else { start }
  }

  @receipt_start = start
  next - first
}

fn Tally.close_batch(edit self) {
  @batch.counts = @seen.map(product => product.count)
  @seen.fill(Seen {})
  @receipt_start = 0
  size = @batch.entries.size
  @batches.push(replace(edit @batch, Batch {}))
  @batch.entries.reserve(size + size / 32)
}
