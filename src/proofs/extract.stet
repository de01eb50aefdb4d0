// Why the scan finds each anchor's receipts, and why copying one doesn't write over another.
part of extract

// How many lists begin before a place.
spec fn begun_before(firsts: [u64], end: Int) -> Int {
  decreases end

  if end <= 0 {
    0
  } else {
    begun_before(firsts, end - 1) + Int(is_first(firsts, end - 1))
  }
}

// Where the last of those begins.
spec fn start_before(firsts: [u64], end: Int) -> Int {
  decreases end
  claim 0 <= result <= max(end - 1, 0)

  if end <= 0 {
    0
  } else if is_first(firsts, end - 1) {
    end - 1
  } else {
    start_before(firsts, end - 1)
  }
}

spec fn Scan.is_right(self, firsts: [u64]) -> Bool {
  @receipts == begun_before(firsts, 64 * @word) and @start == start_before(firsts, 64 * @word)
}

// `begun` has the first `end` bits of one word of `firsts`.
proof fn within_word(firsts: [u64], word: Int, begun: u64, end: Int) {
  require 0 <= word < firsts.size, 0 <= end <= 64
  require every k in 0..64 { has_bit(begun, k) == (k < end and has_bit(firsts[word], k)) }

  spec at = 64 * word
  claim begun_before(firsts, at + end) == begun_before(firsts, at) + begun.count_ones()
  claim start_before(firsts, at + end)
    == if begun == 0 { start_before(firsts, at) } else { at + 63 - begun.leading_zeros() }

  bits.first_ones(firsts[word], begun, end)
  bits.highest_bit(begun)
  prove every k in 0..end + 1 {
    begun_before(firsts, at + k) == begun_before(firsts, at) + bits.ones_below(firsts[word], k)
  }

  top = if begun == 0 { -1 } else { 63 - begun.leading_zeros() }
  prove every k in top + 1..end + 1 {
    start_before(firsts, at + k) == start_before(firsts, at + top + 1)
  }
}

// The places in `from..to` that have one of the products `first..=last`.
spec fn places_of(part: Part, width: Int, first: Int, last: Int, from: Int, to: Int) -> List<Int> {
  decreases to - from

  if to <= from { return [] }
  earlier = places_of(part, width, first, last, from, to - 1)
  if first <= listed_at(part.lists, width, to - 1) <= last { earlier + [to - 1] } else { earlier }
}

proof fn no_places(part: Part, width: Int, first: Int, last: Int, from: Int, middle: Int, to: Int) {
  require from <= middle <= to,
    every place in middle..to { not (first <= listed_at(part.lists, width, place) <= last) }
  decreases to - middle
  claim places_of(part, width, first, last, from, to)
    == places_of(part, width, first, last, from, middle)

  if middle < to { no_places(part, width, first, last, from, middle, to - 1) }
}

proof fn places_join(part: Part, width: Int, first: Int, last: Int, middle: Int, to: Int) {
  require 0 <= middle <= to
  claim places_of(part, width, first, last, 0, to)
    == places_of(part, width, first, last, 0, middle)
      + places_of(part, width, first, last, middle, to)

  if middle < to { places_join(part, width, first, last, middle, to - 1) }
}

spec fn is_hit(hit: Hit, firsts: [u64], place: Int) -> Bool {
  hit.end == place
    and hit.receipt == begun_before(firsts, place + 1) - 1
    and hit.start == start_before(firsts, place + 1)
}

spec fn are_hits(hits: [Hit], count: Int, firsts: [u64], places: [Int]) -> Bool {
  count == places.size
    and count <= hits.size
    and every at, place in places { is_hit(hits[at], firsts, place) }
}

// The receipt that a place is in, up to that place.
spec fn cut_at(part: Part, width: Int, place: Int) -> Kept {
  all = products_in(part.lists, width, place + 1)
  Kept {
    column: part.columns.get(begun_before(part.firsts, place + 1) - 1) else 0,
    list: all[start_before(part.firsts, place + 1)..],
  }
}

spec fn cuts_at(part: Part, width: Int, anchor: Int, places: [Int]) -> List<Kept> {
  place = places.last() else return []
  earlier = cuts_at(part, width, anchor, places[..places.size - 1])
  if listed_at(part.lists, width, place) == anchor {
    earlier + [cut_at(part, width, place)]
  } else {
    earlier
  }
}

spec fn cuts_before(part: Part, width: Int, anchor: Int, end: Int) -> List<Kept> {
  decreases end

  if end <= 0 { return [] }
  earlier = cuts_before(part, width, anchor, end - 1)
  if listed_at(part.lists, width, end - 1) == anchor {
    earlier + [cut_at(part, width, end - 1)]
  } else {
    earlier
  }
}

proof fn cuts_by_places(part: Part, width: Int, first: Int, last: Int, anchor: Int, end: Int) {
  require first <= anchor <= last, end >= 0
  claim cuts_at(part, width, anchor, places_of(part, width, first, last, 0, end))
    == cuts_before(part, width, anchor, end)

  if end > 0 { cuts_by_places(part, width, first, last, anchor, end - 1) }
}

// Having come through the receipts before `at`, the scan goes through `end` products of that one.
proof fn through_one(part: Part, width: Int, anchor: Product, at: Int, end: Int) {
  require part.is_sound(width), 0 <= at < part.kept.size, 0 <= end <= part.kept[at].list.size

  spec start = start_of(part.kept, at)
  spec receipt = part.kept[at]

  require begun_before(part.firsts, start) == at

  claim if end > 0 {
    begun_before(part.firsts, start + end) == at + 1
      and start_before(part.firsts, start + end) == start
  }

  claim cuts_before(part, width, anchor, start + end)
    == cuts_before(part, width, anchor, start)
      + if receipt.list.find(anchor) is some(k) and k < end {
        [Kept { column: receipt.column, list: receipt.list[..k + 1] }]
      } else {
        []
      }

  if end > 0 { through_one(part, width, anchor, at, end - 1) }
}

proof fn through_all(part: Part, width: Int, anchor: Product, end: Int) {
  require part.is_sound(width), 0 <= end <= part.kept.size
  claim begun_before(part.firsts, start_of(part.kept, end)) == end
  claim cuts_before(part, width, anchor, start_of(part.kept, end)) == cuts(part.kept[..end], anchor)

  if end > 0 {
    through_all(part, width, anchor, end - 1)
    through_one(part, width, anchor, end - 1, part.kept[end - 1].list.size)
  }
}

proof fn all_cuts(part: Part, width: Int, first: Int, last: Int, anchor: Product) {
  require part.is_sound(width), staples <= first <= anchor <= last
  claim cuts_at(part, width, anchor, places_of(part, width, first, last, 0, 64 * part.firsts.size))
    == cuts(part.kept, anchor)

  through_all(part, width, anchor, part.kept.size)
  no_places(part, width, first, last, 0, part.listed, 64 * part.firsts.size)
  cuts_by_places(part, width, first, last, anchor, part.listed)
}

// Where the room for an anchor's columns begins, and that for its lists.
spec fn column_start(loads: [Load], width: Int, at: Int) -> Int {
  require 0 <= at <= loads.size, width > 0
  claim result >= 0,
    every earlier in 0..at {
      column_start(loads, width, earlier) + room_for(loads[earlier], width) <= result
    }

  if at == 0 {
    0
  } else {
    column_start(loads, width, at - 1) + room_for(loads[at - 1], width)
  }
}

spec fn room_for(load: Load, width: Int) -> Int {
  8 * load.receipts + width * (load.listed + run_products)
}

spec fn list_start(loads: [Load], width: Int, at: Int) -> Int {
  require 0 <= at < loads.size, width > 0

  column_start(loads, width, at) + 8 * loads[at].receipts
}

spec fn fits(cursor: Cursor, loads: [Load], width: Int, at: Int) -> Bool {
  require 0 <= at < loads.size, width > 0

  cursor.column <= list_start(loads, width, at)
    and cursor.list + width * run_products <= column_start(loads, width, at + 1)
}

spec fn is_full(cursor: Cursor, loads: [Load], width: Int, at: Int) -> Bool {
  require 0 <= at < loads.size, width > 0

  cursor.column == list_start(loads, width, at)
    and cursor.list + width * run_products == column_start(loads, width, at + 1)
}

// The places that have been delivered, and those that are next.
spec data Delivery { loads: List<Load>, done: List<Int>, found: List<Int> }

spec fn has_copies(
  bytes: [u8],
  cursor: Cursor,
  loads: [Load],
  width: Int,
  at: Int,
  receipts: [Kept],
) -> Bool {
  require 0 <= at < loads.size, width > 0

  are_copies(
    bytes.slice(column_start(loads, width, at), cursor.column) else [],
    bytes.slice(list_start(loads, width, at), cursor.list) else [],
    receipts,
    width,
  )
}

// Unless an anchor has outgrown its room, each has the receipts that it was found in.
spec fn are_delivered(
  part: Part,
  width: Int,
  first: Int,
  loads: [Load],
  done: [Int],
  cursors: [Cursor],
  bytes: [u8],
) -> Bool {
  require width > 0

  cursors.size == loads.size
    and (every at, cursor in cursors {
      column_start(loads, width, at) <= cursor.column
        and list_start(loads, width, at) <= cursor.list
    })
    and ((any at in 0..cursors.size { not fits(cursors[at], loads, width, at) })
      or (column_start(loads, width, loads.size) <= bytes.size and every at, cursor in cursors {
        has_copies(bytes, cursor, loads, width, at, cuts_at(part, width, first + at, done))
      }))
}

// The column and the list were added at a cursor, and only the spare room after that was touched.
spec fn is_copied(
  column: u64,
  list: [u8],
  width: Int,
  had: Cursor,
  had_bytes: [u8],
  cursor: Cursor,
  bytes: [u8],
) -> Bool {
  cursor.column == had.column + 8
    and cursor.list == had.list + list.size
    and bytes.size == had_bytes.size
    and cursor.column <= bytes.size
    and bytes.slice(had.list, cursor.list) == list
    and (cursor.column > had.list or bytes.load_le64(had.column) == column)
    and every k in 0..bytes.size {
      had.column <= k < cursor.column
        or had.list <= k < cursor.list + width * run_products
        or bytes[k] == had_bytes[k]
    }
}

proof fn copies_grow(
  columns: [u8],
  lists: [u8],
  receipts: [Kept],
  width: Int,
  column: [u8],
  list: [u8],
  next: Kept,
) {
  require width == 2 or width == 4, are_copies(columns, lists, receipts, width)
  require column.size == 8, column.load_le64(0) == next.column
  require list.size == width * next.list.size, products_in(list, width, next.list.size) == next.list
  claim are_copies(columns + column, lists + list, receipts + [next], width)

  had = joined_lists(receipts)
  prove every k, product in had + next.list { listed_at(lists + list, width, k) == product }
}

proof fn one_delivered(
  part: Part,
  width: Int,
  first: Int,
  loads: [Load],
  done: [Int],
  end: Int,
  had_cursors: [Cursor],
  had_bytes: [u8],
  cursors: [Cursor],
  bytes: [u8],
) {
  require width == 2 or width == 4,
    are_delivered(part, width, first, loads, done, had_cursors, had_bytes)

  spec slot = listed_at(part.lists, width, end) - first
  spec start = start_before(part.firsts, end + 1)

  require 0 <= slot < had_cursors.size,
    cursors.size == had_cursors.size,
    every at, cursor in cursors { at == slot or cursor == had_cursors[at] }
  require end >= 0, width * (end + 1) <= part.lists.size

  spec list = part.lists[width * start..width * (end + 1)]
  spec cut = cut_at(part, width, end)

  require is_copied(cut.column, list, width, had_cursors[slot], had_bytes, cursors[slot], bytes)

  claim are_delivered(part, width, first, loads, done + [end], cursors, bytes)

  if every at, cursor in cursors { fits(cursor, loads, width, at) } {
    (had, now) = (had_cursors[slot], cursors[slot])
    prove fits(now, loads, width, slot)
    prove every at, cursor in had_cursors {
      bytes.slice(column_start(loads, width, at), cursor.column)
          == had_bytes.slice(column_start(loads, width, at), cursor.column)
        and bytes.slice(list_start(loads, width, at), cursor.list)
          == had_bytes.slice(list_start(loads, width, at), cursor.list)
    } by {
      prove fits(cursors[at], loads, width, at)
    }

    prove products_in(list, width, cut.list.size) == cut.list
    (columns, lists) = (
      bytes[column_start(loads, width, slot)..had.column],
      bytes[list_start(loads, width, slot)..had.list],
    )
    copies_grow(
      columns,
      lists,
      cuts_at(part, width, first + slot, done),
      width,
      bytes[had.column..now.column],
      list,
      cut,
    )
    prove bytes[list_start(loads, width, slot)..now.list] == lists + list
  }
}

proof fn delivered_are_copies(
  extract: Extract,
  part: Part,
  width: Int,
  loads: [Load],
  done: [Int],
  anchor: Product,
) {
  require width > 0,
    are_delivered(part, width, extract.first, loads, done, extract.ends, extract.bytes)
  require 0 <= anchor - extract.first < loads.size, extract.spare_bytes == width * run_products
  require every at, cursor in extract.ends { is_full(cursor, loads, width, at) }
  claim are_copies(
    extract.pieces(anchor).0,
    extract.pieces(anchor).1,
    cuts_at(part, width, anchor, done),
    width,
  )
}
