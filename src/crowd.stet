// Counts the pairs of several anchors in one set of bit rows.
//
// Anchors usually get rows of their own. But if receipts are so long that most have many of the
// anchors, that would go through each receipt many times.
import ./bit_rows { BitRows, Column }
import ./part { Part, product_at, staples }

// Rows are made for this many receipts at a time.
const stripe_receipts = 4096

data Receipt { column: Column, list: [u8] }

// For each of the anchors `first..end`, returns how many receipts it shares with each product
// before it.
pub fn count_pairs<width>(parts: [Part], first: Size, end: Size) -> List<List<Size>> {
  require staples <= first < end

  var sums = List.filled_by(end - first, at => List.filled(first + at, Size(0)))
  members = List.filled_by(end, row => u32(row))
  for part in parts {
    for stripe in with_any<width>(part, first, end).chunks(stripe_receipts) {
      counts = rows_of<width>(stripe, end).count_pairs([], members, first)
      for at, edit anchor_sums in sums {
        for other, count in counts.of(first + at) { anchor_sums[other] += count }
      }
    }
  }

  sums
}

// Returns the receipts that have any of the products `first..end`, without their rarer ones.
fn with_any<width>(part: Part, first: Size, end: Size) -> List<Receipt> {
  var receipts = List<Receipt>()
  bounds = part.list_bounds()
  for at, column in part.columns {
    var stop = bounds[at]
    while stop < bounds[at + 1] and product_at<width>(part.lists, stop) < end { stop += 1 }
    if stop > bounds[at] and product_at<width>(part.lists, stop - 1) >= first {
      receipts.push(Receipt { column, list: part.lists[width * bounds[at]..width * stop] })
    }
  }

  receipts
}

fn rows_of<width>(receipts: [Receipt], products: Size) -> BitRows {
  var rows = BitRows(products, receipts.size)
  rows.set_columns(staples, 0, receipts.map(receipt => receipt.column))
  for column, receipt in receipts {
    for place in 0..receipt.list.size / width {
      rows.set(product_at<width>(receipt.list, place), column)
    }
  }

  rows
}
