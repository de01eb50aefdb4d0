// One core's portion of the reading. It turns rows of CSV into numbers, and counts each product.
part proofs/tally

import csv
import ./by_hand
import ./cells { Scanner, room_for_ends, window_bytes }
import ./names { Names, Number }

// Some receipts, whose products have one tally's numbers.
pub type Batch {
  pub readonly receipts: Size = 0,
  pub readonly counts: List<u32> = [],  // how many of the receipts each number is on

  // An entry is twice a number, plus 1 if it begins a receipt. A number that doesn't fit is in
  // `large`, and `escape` stands in its place.
  entries: List<u16> = [],
  large: List<Number> = [],
}
  claim @receipts == @entries.count(entry => entry % 2 == 1)

pub spec fn Batch.size(self) -> Int { @entries.size }

pub spec fn Batch.number_at(self, at: Int) -> Number {
  entry = @entries.get(at) else return 0
  if entry / 2 != escape { return u32(entry / 2) }
  @large.get(@entries[..at].count(earlier => earlier / 2 == escape)) else 0
}

pub spec fn Batch.begins_at(self, at: Int) -> Bool {
  @entries.get(at) is some(entry) and entry % 2 == 1
}

// The receipts in the first `end` entries, with each number replaced by its product.
pub spec fn Batch.read(self, product_of: [u32], end: Int) -> List<List<u32>> {
  require 0 <= end <= @size()
  claim result.size == @entries[..end].count(entry => entry % 2 == 1)

  if end == 0 { return [] }
  earlier = @read(product_of, end - 1)
  product = product_of.get(@number_at(end - 1)) else 0
  if @begins_at(end - 1) { return earlier + [[product]] }
  last = earlier.last() else return []
  earlier.with_item_at(earlier.size - 1, last + [product])
}

// No receipt has a number twice, and the counts are those of a plain pass.
pub spec fn Batch.is_counted(self) -> Bool { are_counts(@counts, decoded(@entries, @large)) }

// Giving each number its own product changes none of that.
pub proof fn products_are_counted(batch: Batch, product_of: [u32]) {
  require batch.is_counted(),
    batch.counts.size <= product_of.size,
    by_hand.has_no_repeat(product_of)

  spec receipts = batch.read(product_of, batch.size())
  claim receipts.size == batch.receipts,
    every receipt in receipts { by_hand.has_no_repeat(receipt) }
  claim every number, count in batch.counts {
    by_hand.count(receipts, [product_of[number]]) == count
  }

  claim every product: u32 {
    product_of[..batch.counts.size].has(product) or by_hand.count(receipts, [product]) == 0
  }

  numbers = decoded(batch.entries, batch.large)
  read_is_decoded(batch, product_of, batch.size())
  prove every at, receipt in receipts {
    by_hand.has_no_repeat(numbers[at]) and by_hand.has_no_repeat(receipt)
  }

  prove every number, count in batch.counts {
    by_hand.count(receipts, [product_of[number]]) == count
  } by {
    renamed_count(numbers, receipts, product_of, number)
  }

  prove every receipt in receipts {
    every product in receipt { product_of[..batch.counts.size].has(product) }
  }
}

const escape = 0x7fff

pub fn Batch.new() -> Batch { Batch {} }

// Calls `visit(at, number, 1)` for the first product of each receipt, and with 0 for the others.
pub inline fn Batch.each_entry(self, visit: fn(Int, Number, Int)) {
  var escapes: Size = 0
  for at, entry in @entries {
    invariant escapes == @entries[..at].count(earlier => earlier / 2 == escape)

    var number = u32(entry / 2)
    if number == escape {
      number = @large[escapes]
      escapes += 1
    }

    visit(at, number, Int(entry % 2))
  }
}

simd fn Batch.extend(edit self, entries: [u16]) {
  claim @entries == old @entries + entries and @large == old @large

  @receipts += entries.count(entry => entry % 2 == 1)
  @entries.extend(entries)
}

// A receipt is known by its start, which is the position of its first entry in the batch. A number
// is new to a receipt that starts at `new_from` or later.
data Seen { count: u32 = 0, new_from: u32 = 0 }

pub type Tally {
  pub readonly names: Names = Names(),
  batches: List<Batch> = [],
  batch: Batch = Batch {},
  batch_entries: Size,
  seen: List<Seen> = [],
  receipt_start: Size = 0,
  scanner: Scanner,

  // Scratch space, for one window.
  ends: List<u16> = List.filled(room_for_ends, 0),
  cells: List<Number> = List.filled(window_bytes, 0),
  kept: List<u16> = List.filled(window_bytes, 0),

  // What a plain pass would have made of the open batch's cells.
  plain: ProofOnly<Reading> = proof_only(Reading { done: [], open: [] }),
}
  claim every closed in @batches { closed.is_counted() }
  claim @plain.is_in(@batch.entries, @batch.large, @receipt_start)
    and @plain.is_seen(@seen, @receipt_start)

// The receipts that have ended, and the one that hasn't yet.
spec data Reading { done: List<List<Number>>, open: List<Number> }

spec fn Reading.receipts(self) -> List<List<Number>> {
  if @open.size == 0 { @done } else { @done + [@open] }
}

// An empty cell is ignored, and so is a product that's already on the receipt.
spec fn Reading.with_cell(self, number: Number, ends_row: Bool) -> Reading {
  open = if number == 0 or @open.has(number) { @open } else { @open + [number] }
  if ends_row and open.size > 0 {
    Reading { done: @done + [open], open: [] }
  } else {
    Reading { done: @done, open }
  }
}

spec fn Reading.with_cells(self, cells: [Number], ends: [u16], text: [u8], count: Int) -> Reading {
  require 0 <= count <= cells.size, count <= ends.size

  if count == 0 { return self }
  @with_cells(cells, ends, text, count - 1)
    .with_cell(cells[count - 1], text.get(ends[count - 1]) == '\n')
}

// A batch is closed once it has about `batch_entries` entries.
pub fn Tally.new(separator: csv.Separator, batch_entries: Size = 1 << 21) -> Tally {
  Tally { scanner: Scanner(separator), batch_entries }
}

// Adds whole rows, of which the last needs no LF. After a failure the tally is of no use.
pub fn Tally.add(edit self, rows: [u8]) {
  var start: Size = 0
  for window in 0..rows.size by window_bytes {
    count = @scanner.scan(rows, window, edit @ends)
    if count == 0 { continue }
    @names.number_cells(rows, start, window, @ends[..count], edit @cells)
    @add_cells(rows[window..], count)
    start = window + @ends[count - 1] + 1
  }

  @cells[0] = @names.number_of(rows[start..])
  @ends[0] = 0
  @add_cells("\n", 1)

  // Each batch has a count for every name, so with many names the batches have to be larger.
  if @batch.entries.size >= max(@batch_entries, min(8 * @seen.size, 1 << 27)) { @close_batch() }
}

pub fn Tally.take_batches(edit self) -> List<Batch> {
  claim every batch in result { batch.is_counted() }

  if @batch.receipts > 0 { @close_batch() }
  @batches.take()
}

// Adds the cells' numbers to the batch, leaving out those that are empty or already on the receipt.
// It has no branch for the end of a receipt, since that comes at random.
simd fn Tally.add_cells(edit self, text: [u8], count: Size) {
  require count <= window_bytes, @batch.entries.size < u32.max_value() - window_bytes
  require count <= @cells.size, count <= @ends.size
  claim @plain == (old @plain).with_cells(old @cells, old @ends, text, count)

  spec (had, had_seen) = (@plain, @seen)
  @seen.grow_to(@names.numbers.size, Seen {})
  @seen[0].new_from = u32.max_value()

  first = @batch.entries.size
  ends = @ends[..count]
  cells = @cells[..count]
  edit kept = @kept[..count]
  edit seen = @seen[..]
  var next = first, start = @receipt_start
  for i, number in cells {
    spec reading = had.with_cells(@cells, @ends, text, i)

    invariant first <= next <= first + i and seen.size > 0 and seen[0].new_from == u32.max_value()
    invariant reading.is_in(@batch.entries + kept[..next - first], @batch.large, start)

    spec (entries, large, before, had_start) =
      (@batch.entries + kept[..next - first], @batch.large, seen, start)
    edit product = seen[number]
    is_new = product.new_from <= start
    product.new_from = max(product.new_from, u32(start + 1))
    product.count += u32(is_new)
    var short = number
    if number >= escape {
      if is_new { @batch.large.push(number) }
      short = escape
    }

    entry = 2 * u16(short) + u16(next == start)
    kept[next - first] = entry
    next += Int(is_new)
    ends_row = text[ends[i]] == '\n'
    start = if ends_row { next } else { start }
    proof {
      if is_new { one_more_entry(entries, large, entry, number) }
      one_more_seen(reading, before, seen, had_start, start, number, ends_row)
    }
  }

  @receipt_start = start
  @batch.extend(kept[..next - first])
  @plain = proof_only(had.with_cells(@cells, @ends, text, count))
}

fn Tally.close_batch(edit self) {
  @batch.counts = @seen.map(product => product.count)
  @seen.fill(Seen {})
  @receipt_start = 0
  @plain = proof_only(Reading { done: [], open: [] })
  size = @batch.entries.size
  @batches.push(replace(edit @batch, Batch {}))
  @batch.entries.reserve(size + size / 32)
}
