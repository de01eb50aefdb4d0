// Why a receipt's column and its list have all of its frequent products.
part of part

spec fn start_in(ends: [u32], receipt: Int) -> Int { Int(ends.get(receipt - 1) else 0) }

spec fn others_of(receipt: [Product], frequent: Int) -> List<Product> {
  receipt.filter(product => staples <= product < frequent)
}

spec fn is_column_of(column: Column, receipt: [Product]) -> Bool {
  every staple in 0..staples { has_bit(column, staple) == receipt.has(u32(staple)) }
}

// The receipts from `first` on have their columns, and their other products are listed in turn.
spec fn is_split(
  receipts: [Receipt],
  frequent: Int,
  columns: [Column],
  others: [Product],
  ends: [u32],
  first: Size,
) -> Bool {
  receipts.size <= columns.size
    and receipts.size <= ends.size
    and (every j in 0..receipts.size {
      every i in 0..j { ends[i] <= ends[j] }
    })
    and every at in first..receipts.size {
      is_column_of(columns[at], receipts[at])
        and others.slice(start_in(ends, at), ends[at]) == others_of(receipts[at], frequent)
    }
}

// Each receipt has its column, and any after those are empty.
spec fn are_columns_of(columns: [Column], receipts: [Receipt]) -> Bool {
  receipts.size <= columns.size and every at, column in columns {
    if at < receipts.size { is_column_of(column, receipts[at]) } else { column == 0 }
  }
}

proof fn rows_are_columns(rows: BitRows, columns: [Column], set: [Row]) {
  require set.size > 0, every row in set { rows.is_row(row, columns) }
  claim rows.count(set) == columns.count(column => bit_rows.has_bits(column, set))

  bit_rows.count_by_position(
    columns,
    columns.size,
    column => bit_rows.has_bits(column, set),
    at => rows.has_all(set, at),
  )
}

proof fn columns_are_receipts(columns: [Column], receipts: [Receipt], set: [Row]) {
  require are_columns_of(columns, receipts), bit_rows.is_below(set, staples)
  claim columns.count(column => bit_rows.has_bits(column, set)) == by_hand.count(receipts, set)

  bit_rows.count_by_position(
    columns,
    columns.size,
    column => bit_rows.has_bits(column, set),
    at => at < receipts.size and by_hand.is_within(set, receipts.get(at) else []),
  )
  bit_rows.count_by_position(
    receipts,
    columns.size,
    receipt => by_hand.is_within(set, receipt),
    at => at < receipts.size and by_hand.is_within(set, receipts.get(at) else []),
  )
}
