// One part's receipts, copied out under each of some anchors that they have.
//
// Fetching an anchor's receipts from all over the pile would wait for memory at every one. So the
// pile is read in order, for a range of anchors at a time, and each anchor then has its own to
// read.
import masks
import ./part { Part, product_at, run_products, within }
import ./receipts { Product }

pub type Extract {
  first: Product = 0,
  ends: List<Place> = [],  // for each anchor

  // For each anchor, its receipts' columns and then their lists. A list is copied up to the anchor,
  // which so marks its end. It's copied in whole runs, so a spare one follows each anchor's.
  bytes: List<u8> = [],
  spare_bytes: Size = 0,
}

data Place { column: Size, list: Size }

pub fn Extract.new() -> Extract { Extract {} }

// Replaces what it holds. The anchors are `first..end`, and none is a staple.
pub fn Extract.refill<width>(edit self, part: Part, first: Product, end: Size) {
  @first = first
  @spare_bytes = width * run_products
  @ends.clear()
  var size: Size = 0
  for load in part.loads[first..end] {
    list = size + 8 * Int(load.receipts)
    @ends.push(Place { column: size, list })
    size = list + width * Int(load.listed) + @spare_bytes
  }

  // What's left from the last range is written over, or else never read.
  @bytes.reserve_exact(max(size - @bytes.size, 0))
  @bytes.grow_to(size, 0)

  var hits = List.filled(window_words * 64, Hit { receipt: 0, start: 0, end: 0 }), scan = Scan {}
  while scan.word < part.firsts.size {
    count = scan.find_hits<width>(part, first, u32(end - 1), edit hits)
    deliver<width>(part, hits[..count], first, edit @ends, edit @bytes)
  }
}

// Returns the columns of the anchor's receipts, and their lists.
pub inline fn Extract.of(self, anchor: Product) -> ([u8], [u8]) {
  end = @ends[anchor - @first]
  start = if anchor == @first { 0 } else { @ends[anchor - @first - 1].list + @spare_bytes }
  (@bytes[start..end.column], @bytes[end.column..end.list])
}

// A receipt's products from `start` to `end`, the last of which is an anchor.
data Hit { receipt: u32, start: u32, end: u32 }

// The lists are scanned this many words of `firsts` at a time.
const window_words = 16

// `receipts` have begun before this word, the last of them at `start`.
data Scan { word: Size = 0, receipts: Size = 0, start: Size = 0 }

// Finds the products `first..=last` in the next window, and returns how many there are.
simd fn Scan.find_hits<width>(
  edit self,
  part: Part,
  first: Product,
  last: Product,
  edit hits: [Hit],
) -> Size {
  var count: Size = 0, receipts = @receipts, start = @start
  end = min(@word + window_words, part.firsts.size)
  for word in @word..end {
    at = 64 * word
    firsts = part.firsts[word]
    for line in 0..width {
      part.lists.prefetch(width * (at + 64 * window_words) + 64 * line)
    }

    for line in 0..2 { part.columns.prefetch(receipts + 8 * line) }
    var found = within<width>(part.lists[width * at..width * (at + 64)], first, last)
    while found != 0 {
      begun = firsts & (found ^ (found - 1))
      hits[count] = Hit {
        receipt: u32(receipts + begun.count_ones() - 1),
        start: u32(if begun == 0 { start } else { at + 63 - begun.leading_zeros() }),
        end: u32(at + masks.first_set_bit(found)),
      }

      count += 1
      found = masks.clear_first_set_bit(found)
    }

    receipts += firsts.count_ones()
    if firsts != 0 { start = at + 63 - firsts.leading_zeros() }
  }

  self = Scan { word: end, receipts, start }
  count
}

simd fn deliver<width>(
  part: Part,
  hits: [Hit],
  first: Product,
  edit places: [Place],
  edit bytes: [u8],
) {
  run = width * run_products
  from = part.lists[..]
  for hit in hits {
    edit place = places[Int(product_at<width>(from, hit.end)) - first]
    bytes.store_le64(place.column, part.columns[hit.receipt])
    place.column += 8
    var at = width * Int(hit.start), to = place.list
    end = width * (Int(hit.end) + 1)
    place.list += end - at

    // There are too many anchors for the processor to follow, so each loads its own next lines.
    bytes.prefetch(place.column + 64)
    bytes.prefetch(place.list + run + 64)
    loop {
      bytes[to..to + run].copy_from(from[at..at + run])
      at += run
      to += run
      if at >= end { break }
    }
  }
}
