// One part's receipts, copied out under each of some anchors that they have.
//
// Fetching an anchor's receipts from all over the pile would wait for memory at every one. So the
// pile is read in order, for a range of anchors at a time, and each anchor then has its own to
// read.
part proofs/extract

import masks
import ./bits
import ./part {
  Kept, Load, Part, is_first, listed_at, product_at, products_in, run_products, staples, start_of,
  within,
}
import ./receipts { Product }

pub type Extract {
  first: Product = 0,
  ends: List<Cursor> = [],  // for each anchor

  // For each anchor, its receipts' columns and then their lists. A list is copied up to the anchor,
  // which so marks its end. It's copied in whole runs, so a spare one follows each anchor's.
  bytes: List<u8> = [],
  spare_bytes: Size = 0,
}

// Where an anchor's next column and its next list go in the bytes.
data Cursor { column: Size, list: Size }

pub fn Extract.new() -> Extract { Extract {} }

// The receipts that have the anchor, each with its list cut off after that.
pub spec fn cuts(receipts: [Kept], anchor: Product) -> List<Kept> {
  last = receipts.last() else return []
  earlier = cuts(receipts[..receipts.size - 1], anchor)
  at = last.list.find(anchor) else return earlier
  earlier + [Kept { column: last.column, list: last.list[..at + 1] }]
}

pub spec fn joined_lists(receipts: [Kept]) -> List<Product> {
  receipts.flat_map(receipt => receipt.list)
}

// The bytes are these receipts' columns, and their lists.
pub spec fn are_copies(columns: [u8], lists: [u8], receipts: [Kept], width: Int) -> Bool {
  columns.size == 8 * receipts.size
    and (every at, receipt in receipts { columns.load_le64(8 * at) == receipt.column })
    and lists.size == width * joined_lists(receipts).size
    and products_in(lists, width, joined_lists(receipts).size) == joined_lists(receipts)
}

pub spec fn Extract.pieces(self, anchor: Int) -> (List<u8>, List<u8>) {
  end = @ends.get(anchor - @first) else return ([], [])
  start = if anchor == @first { 0 } else { @ends[anchor - @first - 1].list + @spare_bytes }
  (@bytes.slice(start, end.column) else [], @bytes.slice(end.column, end.list) else [])
}

pub spec fn Extract.holds(self, anchor: Product, receipts: [Kept], width: Int) -> Bool {
  are_copies(@pieces(anchor).0, @pieces(anchor).1, cuts(receipts, anchor), width)
}

// Replaces what it holds. The anchors are `first..end`, and none is a staple.
pub fn Extract.refill<width>(edit self, part: Part, first: Product, end: Size) {
  require first >= staples
  claim if part.is_sound(width) {
    every anchor: Product {
      if first <= anchor < end { @holds(anchor, part.kept, width) }
    }
  }

  loads = part.loads[first..end]
  @first = first
  @spare_bytes = width * run_products
  @ends.clear()
  var size: Size = 0
  for at, load in loads {
    invariant size == column_start(loads, width, at) and @ends.size == at
    invariant every i, cursor in @ends {
      cursor.column == column_start(loads, width, i) and cursor.list == list_start(loads, width, i)
    }

    list = size + 8 * Int(load.receipts)
    @ends.push(Cursor { column: size, list })
    size = list + width * Int(load.listed) + @spare_bytes
  }

  // What's left from the last range is written over, or else never read.
  @bytes.reserve_exact(max(size - @bytes.size, 0))
  @bytes.grow_to(size, 0)

  var hits = List.filled(window_words * 64, Hit { receipt: 0, start: 0, end: 0 }), scan = Scan {}
  while scan.word < part.firsts.size {
    spec done = places_of(part, width, first, end - 1, 0, 64 * scan.word)

    // Each anchor has its receipts from the windows so far, unless one has outgrown its room.
    invariant are_delivered(part, width, first, loads, done, @ends, @bytes)

    spec from = 64 * scan.word
    count = scan.find_hits<width>(part, first, u32(end - 1), edit hits)
    spec found = places_of(part, width, first, end - 1, from, 64 * scan.word)
    proof places_join(part, width, first, end - 1, from, 64 * scan.word)
    deliver<width>(
      part,
      hits[..count],
      first,
      edit @ends,
      edit @bytes,
      proof_only(Delivery { loads, done, found }),
    )
  }

  check_ends<width>(loads, @ends)
  proof if part.is_sound(width) {
    prove every anchor: Product {
      if first <= anchor < end { @holds(anchor, part.kept, width) }
    } by {
      all_cuts(part, width, first, end - 1, anchor)
      delivered_are_copies(
        self,
        part,
        width,
        loads,
        places_of(part, width, first, end - 1, 0, 64 * part.firsts.size),
        anchor,
      )
    }
  }
}

// An anchor that had more than its load would have written over the next one's receipts.
inline fn check_ends<width>(loads: [Load], ends: [Cursor]) {
  claim every i in 0..loads.size {
    ends.get(i) is some(cursor) and is_full(cursor, loads, width, i)
  }

  var size: Size = 0
  for at, load in loads {
    column = size + 8 * Int(load.receipts)
    list = column + width * Int(load.listed)
    if ends[at] != (Cursor { column, list }) { panic("a product's load is what its receipts have") }
    size = list + width * run_products
  }
}

// Returns the columns of the anchor's receipts, and their lists.
pub inline fn Extract.of(self, anchor: Product) -> ([u8], [u8]) {
  claim result.0 == @pieces(anchor).0 and result.1 == @pieces(anchor).1

  end = @ends[anchor - @first]
  start = if anchor == @first { 0 } else { @ends[anchor - @first - 1].list + @spare_bytes }
  (@bytes[start..end.column], @bytes[end.column..end.list])
}

// A receipt's products from `start` to `end`, the last of which is an anchor.
data Hit { receipt: u32, start: u32, end: u32 }

// The lists are scanned this many words of `firsts` at a time.
const window_words = 16

// `receipts` have begun before this word, the last of them at `start`.
data Scan { word: Size = 0, receipts: Size = 0, start: Size = 0 }

// Finds the products `first..=last` in the next window, and returns how many there are.
simd fn Scan.find_hits<width>(
  edit self,
  part: Part,
  first: Product,
  last: Product,
  edit hits: [Hit],
) -> Size {
  proved require @is_right(part.firsts), @word <= part.firsts.size
  claim @is_right(part.firsts), old @word <= @word <= part.firsts.size
  claim are_hits(
    hits,
    result,
    part.firsts,
    places_of(part, width, first, last, 64 * old @word, 64 * @word),
  )

  var count: Size = 0, receipts = @receipts, start = @start
  end = min(@word + window_words, part.firsts.size)
  spec from = 64 * @word
  for word in @word..end {
    invariant receipts == begun_before(part.firsts, 64 * word)
      and start == start_before(part.firsts, 64 * word)

    at = 64 * word
    firsts = part.firsts[word]
    for line in 0..width {
      part.lists.prefetch(width * (at + 64 * window_words) + 64 * line)
    }

    for line in 0..2 { part.columns.prefetch(receipts + 8 * line) }
    var found = within<width>(part.lists[width * at..width * (at + 64)], first, last)
    spec all = found
    prove every place in at..at + 64 {
      has_bit(all, place - at) == (first <= listed_at(part.lists, width, place) <= last)
    }

    spec var next = 0
    while found != 0 {
      invariant 0 <= next <= 64
        and every k in 0..64 { has_bit(found, k) == (k >= next and has_bit(all, k)) }
      invariant are_hits(
        hits,
        count,
        part.firsts,
        places_of(part, width, first, last, from, at + next),
      )

      bit = masks.first_set_bit(found)
      begun = firsts & (found ^ (found - 1))
      proof {
        bits.up_to_lowest(firsts, found, bit)
        within_word(part.firsts, word, begun, bit + 1)
        prove every place in at + next..at + bit { not has_bit(found, place - at) }
        no_places(part, width, first, last, from, at + next, at + bit)
      }

      hits[count] = Hit {
        receipt: u32(receipts + begun.count_ones() - 1),
        start: u32(if begun == 0 { start } else { at + 63 - begun.leading_zeros() }),
        end: u32(at + bit),
      }

      count += 1
      found = masks.clear_first_set_bit(found)
      spec next = bit + 1
    }

    proof {
      no_places(part, width, first, last, from, at + next, at + 64)
      within_word(part.firsts, word, firsts, 64)
    }

    receipts += firsts.count_ones()
    if firsts != 0 { start = at + 63 - firsts.leading_zeros() }
  }

  self = Scan { word: end, receipts, start }
  count
}

simd fn deliver<width>(
  part: Part,
  hits: [Hit],
  first: Product,
  edit cursors: [Cursor],
  edit bytes: [u8],
  delivery: ProofOnly<Delivery>,
) {
  proved require are_hits(hits, hits.size, part.firsts, delivery.found)
  proved require are_delivered(part, width, first, delivery.loads, delivery.done, cursors, bytes)
  claim are_delivered(
    part,
    width,
    first,
    delivery.loads,
    delivery.done + delivery.found,
    cursors,
    bytes,
  )

  from = part.lists[..]
  for at, hit in hits {
    spec done = delivery.done + delivery.found[..at]

    invariant are_delivered(part, width, first, delivery.loads, done, cursors, bytes)

    spec (had_cursors, had_bytes) = (cursors, bytes)
    slot = Int(product_at<width>(from, hit.end)) - first
    list = (width * Int(hit.start), width * (Int(hit.end) + 1))
    copy_receipt<width>(
      part.columns[hit.receipt],
      from,
      list.0,
      list.1,
      edit cursors[slot],
      edit bytes,
    )
    proof one_delivered(
      part, width, first, delivery.loads, done, hit.end, had_cursors, had_bytes, cursors, bytes,
    )
  }
}

// The list is `from[start..end]`. It's copied in whole runs, and so may spill over.
inline fn copy_receipt<width>(
  column: u64,
  from: [u8],
  start: Size,
  end: Size,
  edit cursor: Cursor,
  edit bytes: [u8],
) {
  proved require start < end
  claim end <= from.size
    and is_copied(column, from[start..end], width, old cursor, old bytes, cursor, bytes)

  run = width * run_products
  bytes.store_le64(cursor.column, column)
  cursor.column += 8
  var at = start, to = cursor.list
  cursor.list += end - at

  // There are too many anchors for the processor to follow, so each loads its own next lines.
  bytes.prefetch(cursor.column + 64)
  bytes.prefetch(cursor.list + run + 64)
  spec stored = bytes
  loop {
    invariant every k in 0..bytes.size {
      bytes.get(k) == if old cursor.list <= k < to { from.get(k - to + at) } else { stored.get(k) }
    }

    bytes[to..to + run].copy_from(from[at..at + run])
    at += run
    to += run
    if at >= end { break }
  }
}
