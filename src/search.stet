// Finds the frequent sets, one size after another.
import chip { VectorWidth }
import parallel
import ./bit_rows { BitRows, Row }
import ./level { Level, SetSize }
import ./plan { Job }
import ./receipts { Product, Receipts }

pub type MinCount = Int where it >= 1, "must be at least 1"

pub data Limits { min_count: MinCount, max_size: SetSize }

// `levels[i]` has the sets of i + 1 products.
pub data Found { levels: List<Level> }

// What every job reads. `rows` has a row for each frequent product, and a bit for each receipt.
type Search { receipts: read Receipts, rows: BitRows, min_count: MinCount, width: VectorWidth }

pub fn find_sets(receipts: Receipts, limits: Limits, width: VectorWidth) -> Found {
  var levels: List<Level> = [singles(receipts, limits.min_count)]
  rows = product_rows(receipts, if limits.max_size == 1 { 0 } else { levels[0].size() })
  search = Search { receipts, rows, min_count: limits.min_count, width }
  while levels.size < limits.max_size {
    next = search.extend(levels[levels.size - 1])
    if next.size() == 0 { break }
    levels.push(next)
  }

  Found { levels }
}

fn singles(receipts: Receipts, min_count: MinCount) -> Level {
  var level = Level(1)
  for product, count in receipts.counts {
    if count >= min_count { level.push([], u32(product), count) }
  }

  level
}

// Gives each of the commonest products a row, with a bit for each receipt.
fn product_rows(receipts: Receipts, products: Size) -> BitRows {
  BitRows.of(products, receipts.total(), (receipt, edit stripe) => {
    for product in receipts.products_on(receipt) {
      if product >= products { break }
      stripe.set(product, receipt)
    }
  })
}

// Returns the frequent sets that have one more product than these.
fn Search.extend(self, sets: Level) -> Level {
  var next = Level(sets.set_size + 1)
  for part in parallel.map(plan.jobs_for(sets), job => @run(job, sets)) {
    next.append(part, part.size())
  }

  next
}

// Beyond pairs, only the receipts that have the job's rarest product can count. That's usually a
// small part of the pile, so the job makes shorter rows of its own for just those.
fn Search.run(self, job: Job, sets: Level) -> Level {
  if sets.set_size == 1 { return @count_bands(job, sets, @rows, product => product) }

  rarest = sets.set(job.bands[0].first)[0]
  var row_of: List<Row?> = List.filled(Int(rarest) + 1, none), rows: Size = 0
  for band in job.bands {
    for index in band.group..band.end {
      for product in sets.set(index) {
        if row_of[product] is none {
          row_of[product] = u32(rows)
          rows += 1
        }
      }
    }
  }

  chosen = @rows.columns_of(rarest)
  short_rows = BitRows.of(rows, chosen.size, (column, edit stripe) => {
    for product in @receipts.products_on(chosen[column]) {
      if product > rarest { break }
      if row_of[product] is some(row) { stripe.set(row, column) }
    }
  })

  @count_bands(job, sets, short_rows, product => row_of[product] else panic("it was given a row"))
}

fn Search.count_bands(
  self,
  job: Job,
  sets: Level,
  rows: BitRows,
  row_of: fn(Product) -> Row,
) -> Level {
  var found = Level(sets.set_size + 1)
  for band in job.bands {
    common = sets.start_of(band.group).map(row_of)
    members = List.filled_by(band.end - band.group, i => row_of(sets.last_product(band.group + i)))
    rows.count_pairs(common, members, band.first - band.group, @width, (later, earlier, count) => {
      if count >= @min_count {
        found.push(sets.set(band.group + later), sets.last_product(band.group + earlier), count)
      }
    })
  }

  found
}
