// Finds the frequent sets, one size after another.
import chip { VectorWidth }
import parallel
import ./bit_rows { BitRows }
import ./level { Level, SetSize }
import ./receipts { Receipts }

pub type MinCount = Int where it >= 1, "must be at least 1"

pub data Limits { min_count: MinCount, max_size: SetSize }

// `levels[i]` has the sets of i + 1 products.
pub data Found { levels: List<Level> }

// How many rows are paired with those before them in one pass over the bits.
const band_rows = 64

pub fn find_sets(receipts: Receipts, limits: Limits, width: VectorWidth) -> Found {
  var levels: List<Level> = [singles(receipts, limits.min_count)]
  if limits.max_size >= 2 {
    levels.push(pairs(receipts, levels[0], limits.min_count, width))
  }

  Found { levels }
}

fn singles(receipts: Receipts, min_count: MinCount) -> Level {
  var level = Level(1)
  for product, count in receipts.counts {
    if count >= min_count { level.push([], u32(product), count) }
  }

  level
}

fn pairs(receipts: Receipts, singles: Level, min_count: MinCount, width: VectorWidth) -> Level {
  rows = product_rows(receipts, singles.size())
  parts = parallel.filled_by(singles.size().ceil_div(band_rows), band => {
    first = band * band_rows
    members = List.filled_by(min(first + band_rows, singles.size()), i => singles.last_product(i))
    var part = Level(2)
    rows.count_pairs([], members, first, width, (later, earlier, count) => {
      if count >= min_count { part.push(singles.set(later), members[earlier], count) }
    })

    part
  })

  var level = Level(2)
  for part in parts { level.append(part, part.size()) }
  level
}

// Gives each of the commonest products a row, with a bit for each receipt.
fn product_rows(receipts: Receipts, products: Size) -> BitRows {
  BitRows.of(products, receipts.total(), (receipt, edit stripe) => {
    for product in receipts.products_on(receipt) {
      if product >= products { break }
      stripe.set(product, receipt)
    }
  })
}
