// Why a batch has each of a receipt's products once, and counts them as a plain pass would.
part of tally

spec fn escapes_in(entries: [u16]) -> Int { entries.count(entry => entry / 2 == escape) }

spec fn decoded(entries: [u16], large: [Number]) -> List<List<Number>> {
  entry = entries.last() else return []
  before = entries[..entries.size - 1]
  earlier = decoded(before, large)
  number = if entry / 2 == escape { large.get(escapes_in(before)) else 0 } else { u32(entry / 2) }
  if entry % 2 == 1 { return earlier + [[number]] }
  last = earlier.last() else return []
  earlier.with_item_at(earlier.size - 1, last + [number])
}

spec fn are_distinct_below(receipts: [List<Number>], end: Int) -> Bool {
  every receipt in receipts {
    by_hand.has_no_repeat(receipt) and every number in receipt { number < end }
  }
}

spec fn times_on(receipts: [List<Number>], number: Int) -> Int {
  receipts.count(receipt => any own in receipt { own == number })
}

spec fn are_counts(counts: [u32], receipts: [List<Number>]) -> Bool {
  are_distinct_below(receipts, counts.size)
    and every number, count in counts { count == times_on(receipts, number) }
}

// The entries are these receipts, and the open one's begin at `start`.
spec fn Reading.is_in(self, entries: [u16], large: [Number], start: Int) -> Bool {
  large.size == escapes_in(entries)
    and decoded(entries, large) == @receipts()
    and start + @open.size == entries.size
}

spec fn Reading.is_seen(self, seen: [Seen], start: Int) -> Bool {
  are_distinct_below(@receipts(), seen.size) and every number, product in seen {
    product.count == times_on(@receipts(), number)
      and (number == 0
        or product.new_from <= start + 1
          and (product.new_from > start) == any own in @open { own == number })
  }
}

proof fn later_escapes(entries: [u16], large: [Number], number: Number) {
  require escapes_in(entries) <= large.size
  claim decoded(entries, large + [number]) == decoded(entries, large)

  if entries.size > 0 { later_escapes(entries[..entries.size - 1], large, number) }
}

proof fn one_more_entry(entries: [u16], large: [Number], entry: u16, number: Number) {
  require large.size == escapes_in(entries), entry / 2 == min(number, escape)

  spec now_large = if number >= escape { large + [number] } else { large }
  spec earlier = decoded(entries, large)
  claim now_large.size == escapes_in(entries + [entry])
  claim decoded(entries + [entry], now_large)
    == if entry % 2 == 1 {
      earlier + [[number]]
    } else if earlier.last() is some(last) {
      earlier.with_item_at(earlier.size - 1, last + [number])
    } else {
      []
    }

  later_escapes(entries, large, number)
}

proof fn one_more_seen(
  reading: Reading,
  had: [Seen],
  seen: [Seen],
  had_start: Int,
  start: Int,
  number: Number,
  ends_row: Bool,
) {
  spec is_new = number != 0 and not reading.open.has(number)
  spec size = reading.open.size + Int(is_new)

  require reading.is_seen(had, had_start),
    number < had.size,
    seen.size == had.size,
    start == had_start + if ends_row { size } else { 0 }
  require every other, product in seen { other == number or product == had[other] }
  require seen[number].count == had[number].count + Int(is_new),
    seen[number].new_from == max(had[number].new_from, had_start + 1)

  claim reading.with_cell(number, ends_row).is_seen(seen, start)

  after = reading.with_cell(number, ends_row)
  prove every other in 0..seen.size {
    times_on(after.receipts(), other)
      == times_on(reading.receipts(), other) + Int(is_new and other == number)
  }
}

spec fn are_renamed(numbers: [List<Number>], receipts: [List<u32>], product_of: [u32]) -> Bool {
  receipts.size == numbers.size and every at, receipt in receipts {
    receipt.size == numbers[at].size
      and every k, product in receipt { product == (product_of.get(numbers[at][k]) else 0) }
  }
}

proof fn read_is_decoded(batch: Batch, product_of: [u32], end: Int) {
  require 0 <= end <= batch.size()
  claim are_renamed(
    decoded(batch.entries[..end], batch.large),
    batch.read(product_of, end),
    product_of,
  )

  if end > 0 { read_is_decoded(batch, product_of, end - 1) }
}

proof fn renamed_count(
  numbers: [List<Number>],
  receipts: [List<u32>],
  product_of: [u32],
  number: Int,
) {
  require are_renamed(numbers, receipts, product_of), are_distinct_below(numbers, product_of.size)
  require by_hand.has_no_repeat(product_of), 0 <= number < product_of.size
  claim by_hand.count(receipts, [product_of[number]]) == times_on(numbers, number)

  if numbers.size > 0 {
    last = numbers.size - 1
    renamed_count(numbers[..last], receipts[..last], product_of, number)
    prove every k, own in numbers[last] {
      (receipts[last][k] == product_of[number]) == (own == number)
    }
  }
}
