// Makes one set of bit rows for counting the pairs of several anchors.
//
// Anchors usually get rows of their own. But if receipts are so long that most have many of the
// anchors, that would go through each receipt many times.
part proofs/crowd

import ./bit_rows { BitRows, Column, Row }
import ./part {
  Kept, Part, count_in, kept_in, listed_at, product_at, products_in, staples, start_of,
}
import ./receipts { Product }
import ./tile { block_bits }

// A receipt's staples, and its other products as far as the last anchor.
data CutReceipt { column: Column, list: [u8] }

// Returns a row for each product before `end`, with a column for each receipt that has any of the
// anchors `first..end`. Counting takes time for every pair however few the columns are, and more
// cores make more parts, so all of the parts go in one set of rows.
pub fn rows_for<width>(parts: [Part], first: Size, end: Size) -> BitRows {
  require staples <= first < end <= u32.max_value()
  spec is_valid = every part in parts { part.is_sound(width) }
  spec all = kept_in(parts, parts.size)
  claim if is_valid {
    every anchor in first..end {
      every other in 0..anchor {
        result.count([u32(anchor), u32(other)]) == count_in(all, [u32(anchor), u32(other)])
      }
    }
  }

  var receipts = List<CutReceipt>()
  for number, part in parts {
    invariant if is_valid {
      have_pairs_of(as_kept(receipts, width), kept_in(parts, number), first, end)
    }

    receipts.append(with_any<width>(part, first, end))
  }

  rows = rows_of<width>(receipts, end)
  proof if is_valid {
    prove every anchor in first..end {
      every other in 0..anchor {
        rows.count([u32(anchor), u32(other)]) == count_in(all, [u32(anchor), u32(other)])
      }
    } by {
      pair_in_rows(rows, as_kept(receipts, width), u32(anchor), u32(other))
      same_pair(as_kept(receipts, width), all, first, end, u32(anchor), u32(other))
    }
  }

  rows
}

// Returns the receipts that have any of the products `first..end`, without their rarer ones.
fn with_any<width>(part: Part, first: Size, end: Size) -> List<CutReceipt> {
  proved require staples <= first
  claim if part.is_sound(width) { have_pairs_of(as_kept(result, width), part.kept, first, end) }

  var receipts = List<CutReceipt>()
  bounds = part.list_bounds()
  for at, column in part.columns {
    invariant if part.is_sound(width) {
      have_pairs_of(as_kept(receipts, width), part.kept[..at], first, end)
    }

    var stop = bounds[at]
    while stop < bounds[at + 1] and product_at<width>(part.lists, stop) < end {
      invariant every place in bounds[at]..stop { listed_at(part.lists, width, place) < end }

      stop += 1
    }

    spec had = as_kept(receipts, width)
    proof if part.is_sound(width) {
      one_receipt(part, width, had, first, end, at, stop - bounds[at])
    }

    if stop > bounds[at] and product_at<width>(part.lists, stop - 1) >= first {
      list = part.lists[width * bounds[at]..width * stop]
      prove if part.is_sound(width) {
        products_in(list, width, list.size / width) == part.kept[at].list[..stop - bounds[at]]
      }

      receipts.push(CutReceipt { column, list })
      prove if part.is_sound(width) {
        as_kept(receipts, width)
          == had + [Kept { column, list: part.kept[at].list[..stop - bounds[at]] }]
      }
    }
  }

  receipts
}

fn rows_of<width>(receipts: [CutReceipt], products: Size) -> BitRows {
  spec kept = as_kept(receipts, width)
  claim result.size * block_bits >= receipts.size
  claim has_bits_of(result, kept, kept.size, [])

  var rows = BitRows(products, receipts.size)
  rows.set_columns(staples, 0, receipts.map(receipt => receipt.column))
  for column, receipt in receipts {
    invariant rows.size * block_bits >= receipts.size and has_bits_of(rows, kept, column, [])

    for place in 0..receipt.list.size / width {
      invariant rows.size * block_bits >= receipts.size
        and has_bits_of(rows, kept, column, products_in(receipt.list, width, place))

      rows.set(product_at<width>(receipt.list, place), column)
    }
  }

  rows
}
