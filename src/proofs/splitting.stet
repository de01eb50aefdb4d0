// Why a receipt's column and its list have all of its frequent products.
part of part

spec fn start_in(ends: [u32], receipt: Int) -> Int { Int(ends.get(receipt - 1) else 0) }

spec fn others_of(receipt: [Product], frequent: Int) -> List<Product> {
  receipt.filter(product => staples <= product < frequent)
}

spec fn is_column_of(column: Column, receipt: [Product]) -> Bool {
  every staple in 0..staples { has_bit(column, staple) == receipt.has(u32(staple)) }
}

// The receipts from `first` on have their columns, and their other products are listed in turn.
spec fn is_split(
  receipts: [Receipt],
  frequent: Int,
  columns: [Column],
  others: [Product],
  ends: [u32],
  first: Size,
) -> Bool {
  receipts.size <= columns.size
    and receipts.size <= ends.size
    and (every j in 0..receipts.size {
      every i in 0..j { ends[i] <= ends[j] }
    })
    and every at in first..receipts.size {
      is_column_of(columns[at], receipts[at])
        and others.slice(start_in(ends, at), ends[at]) == others_of(receipts[at], frequent)
    }
}
