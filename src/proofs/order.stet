// A row's bits aren't in the order of its columns, but a count comes out the same in either order.
// A bit's place in its row is its slot.
part of bit_rows

spec fn slot_of(column: Int) -> Int {
  column / block_bits * block_bits + column % 8 * 64 + column % block_bits / 8
}

spec fn column_of(slot: Int) -> Int {
  slot / block_bits * block_bits + slot % 64 * 8 + slot % block_bits / 64
}

proof fn round_trip(n: Int) {
  require n >= 0
  claim column_of(slot_of(n)) == n and slot_of(column_of(n)) == n
  claim slot_of(n) / block_bits == n / block_bits and column_of(n) / block_bits == n / block_bits
  claim slot_of(n) >= 0 and column_of(n) >= 0
  claim slot_of(n) % block_bits == n % 8 * 64 + n % block_bits / 8
}

proof fn count_in_either_order(blocks: Int, by_slot: fn(Int) -> Bool, by_column: fn(Int) -> Bool) {
  require blocks >= 0
  require every column in 0..blocks * block_bits { by_column(column) == by_slot(slot_of(column)) }
  claim range_list(0, blocks * block_bits).count(by_column)
    == range_list(0, blocks * block_bits).count(by_slot)

  size = blocks * block_bits
  first_columns(blocks, size, by_slot, by_column)
  prove every slot in 0..size { column_of(slot) < size }
  count_same(range_list(0, size), slot => column_of(slot) < size and by_slot(slot), by_slot)
}

proof fn first_columns(
  blocks: Int,
  end: Int,
  by_slot: fn(Int) -> Bool,
  by_column: fn(Int) -> Bool,
) {
  require 0 <= end <= blocks * block_bits
  require every column in 0..blocks * block_bits { by_column(column) == by_slot(slot_of(column)) }
  claim range_list(0, end).count(by_column)
    == range_list(0, blocks * block_bits).count(slot => column_of(slot) < end and by_slot(slot))

  slots = range_list(0, blocks * block_bits)
  if end > 0 {
    last = end - 1
    first_columns(blocks, last, by_slot, by_column)
    round_trip(last)

    count_differs_at(
      slots,
      slot_of(last),
      slot => column_of(slot) < end and by_slot(slot),
      slot => column_of(slot) < last and by_slot(slot),
    )
  }
}

// A count goes on for `more` numbers, which `later` tests from 0.
proof fn count_on(start: Int, more: Int, whole: fn(Int) -> Bool, later: fn(Int) -> Bool) {
  require start >= 0, more >= 0, every i in 0..more { whole(start + i) == later(i) }
  claim range_list(0, start + more).count(whole)
    == range_list(0, start).count(whole) + range_list(0, more).count(later)

  if more > 0 { count_on(start, more - 1, whole, later) }
}
