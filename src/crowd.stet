// Counts the pairs of several anchors in one set of bit rows.
//
// Anchors usually get rows of their own. But if receipts are so long that most have many of the
// anchors, that would go through each receipt many times.
part proofs/crowd

import ./bit_rows { BitRows, Column, Row }
import ./part {
  Kept, Part, count_in, kept_in, listed_at, product_at, products_in, staples, start_of,
}
import ./receipts { Product }
import ./tile { block_bits }

// Rows are made for this many receipts at a time.
const stripe_receipts = 4096

data Receipt { column: Column, list: [u8] }

// For each of the anchors from `first` on, how many receipts it shares with each product before it.
pub spec fn are_pair_counts(sums: [List<Size>], first: Int, receipts: [Kept]) -> Bool {
  require 0 <= first, first + sums.size <= u32.max_value()

  every at, counts in sums {
    counts.size == first + at and every other, count in counts {
      count == count_in(receipts, [u32(first + at), u32(other)])
    }
  }
}

pub fn count_pairs<width>(parts: [Part], first: Size, end: Size) -> List<List<Size>> {
  require staples <= first < end <= u32.max_value()
  spec is_valid = every part in parts { part.is_sound(width) }
  claim result.size == end - first
  claim if is_valid { are_pair_counts(result, first, kept_in(parts, parts.size)) }

  var sums = List.filled_by(end - first, at => List.filled(first + at, Size(0)))
  members = List.filled_by(end, row => u32(row))
  for number, part in parts {
    invariant if is_valid { are_pair_counts(sums, first, kept_in(parts, number)) }

    receipts = with_any<width>(part, first, end)
    spec (earlier, cut) = (kept_in(parts, number), as_kept(receipts, width))
    for start in 0..receipts.size by stripe_receipts {
      invariant if is_valid {
        are_pair_counts(sums, first, earlier + cut[..min(start, cut.size)])
      }

      stop = min(start + stripe_receipts, receipts.size)
      rows = rows_of<width>(receipts[start..stop], end)
      counts = rows.count_pairs([], members, first)
      prove as_kept(receipts[start..stop], width) == cut[start..stop]
      proof if is_valid {
        prove every later in first..end {
          every other in 0..later {
            counts.get(later, other) == count_in(cut[start..stop], [u32(later), u32(other)])
          }
        } by {
          pair_in_rows(rows, cut[start..stop], u32(later), u32(other))
        }
      }

      spec had = sums
      counts.add_to(first, edit sums)
      proof if is_valid {
        one_more_stripe(had, sums, counts, first, earlier + cut[..start], cut[start..stop])
      }
    }

    proof if is_valid { same_pairs(sums, first, earlier, cut, part.kept) }
  }

  sums
}

// Returns the receipts that have any of the products `first..end`, without their rarer ones.
fn with_any<width>(part: Part, first: Size, end: Size) -> List<Receipt> {
  proved require staples <= first
  claim if part.is_sound(width) { have_pairs_of(as_kept(result, width), part.kept, first, end) }

  var receipts = List<Receipt>()
  bounds = part.list_bounds()
  for at, column in part.columns {
    invariant if part.is_sound(width) {
      have_pairs_of(as_kept(receipts, width), part.kept[..at], first, end)
    }

    var stop = bounds[at]
    while stop < bounds[at + 1] and product_at<width>(part.lists, stop) < end {
      invariant every place in bounds[at]..stop { listed_at(part.lists, width, place) < end }

      stop += 1
    }

    spec had = as_kept(receipts, width)
    proof if part.is_sound(width) {
      one_receipt(part, width, had, first, end, at, stop - bounds[at])
    }

    if stop > bounds[at] and product_at<width>(part.lists, stop - 1) >= first {
      list = part.lists[width * bounds[at]..width * stop]
      prove if part.is_sound(width) {
        products_in(list, width, list.size / width) == part.kept[at].list[..stop - bounds[at]]
      }

      receipts.push(Receipt { column, list })
      prove if part.is_sound(width) {
        as_kept(receipts, width)
          == had + [Kept { column, list: part.kept[at].list[..stop - bounds[at]] }]
      }
    }
  }

  receipts
}

fn rows_of<width>(receipts: [Receipt], products: Size) -> BitRows {
  spec kept = as_kept(receipts, width)
  claim result.size * block_bits >= receipts.size
  claim has_bits_of(result, kept, kept.size, [])

  var rows = BitRows(products, receipts.size)
  rows.set_columns(staples, 0, receipts.map(receipt => receipt.column))
  for column, receipt in receipts {
    invariant rows.size * block_bits >= receipts.size and has_bits_of(rows, kept, column, [])

    for place in 0..receipt.list.size / width {
      invariant rows.size * block_bits >= receipts.size
        and has_bits_of(rows, kept, column, products_in(receipt.list, width, place))

      rows.set(product_at<width>(receipt.list, place), column)
    }
  }

  rows
}
