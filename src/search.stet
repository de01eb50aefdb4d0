// Finds the frequent sets, one size after another.
import chip { VectorWidth }
import parallel
import ./bit_rows { BitRows, Row }
import ./level { Level, SetSize }
import ./plan { Job }
import ./receipts { Product, Receipts }
import ./work { Budget, Prices, Steps }

pub type MinCount = Int where it >= 1, "must be at least 1"

pub data Limits { min_count: MinCount, max_size: SetSize, max_work: Steps }

// `levels[i]` has the sets of i + 1 products. If the search isn't complete, the last level lacks
// some of its sets, or may. The others never do, so every subset of a set that was found was found
// too.
pub data Found { levels: List<Level>, is_complete: Bool }

// What every job reads. `rows` has a row for each frequent product, and a bit for each receipt.
type Search {
  receipts: read Receipts,
  rows: BitRows,
  prices: Prices,
  min_count: MinCount,
  width: VectorWidth,
}

// How many jobs run before their results are paid for. It doesn't affect what's found.
const jobs_per_wave = 64

pub fn find_sets(receipts: Receipts, limits: Limits, width: VectorWidth) -> Found {
  var levels: List<Level> = [singles(receipts, limits.min_count)], budget = Budget(limits.max_work)
  if limits.max_size == 1 { return Found { levels, is_complete: true } }

  prices = Prices(receipts)
  rows = product_rows(receipts, products_within_reach(levels[0], prices, budget))
  search = Search { receipts, rows, prices, min_count: limits.min_count, width }
  while levels.size < limits.max_size and not budget.has_refused {
    next = search.extend(levels[levels.size - 1], edit budget)
    if next.size() == 0 and not budget.has_refused { break }
    levels.push(next)
  }

  Found { levels, is_complete: not budget.has_refused }
}

fn singles(receipts: Receipts, min_count: MinCount) -> Level {
  var level = Level(1)
  for product, count in receipts.counts {
    if count >= min_count { level.push([], u32(product), count) }
  }

  level
}

// The search never pairs more products than this, so the others aren't given memory for a row.
fn products_within_reach(singles: Level, prices: Prices, budget: Budget) -> Size {
  jobs = plan.jobs_for(singles)
  affordable(jobs, singles, prices, budget).sum(job => job.bands.sum(band => band.end - band.first))
}

// Returns as many of the first jobs as the budget could pay for, if they found nothing to keep.
fn affordable(jobs: [Job], sets: Level, prices: Prices, budget: Budget) -> [Job] {
  var trial = copy budget
  for at, job in jobs {
    if trial.buy(1, prices.of_job(job, sets)) == 0 { return jobs[..at] }
  }

  jobs
}

// Gives each of the commonest products a row, with a bit for each receipt.
fn product_rows(receipts: Receipts, products: Size) -> BitRows {
  BitRows.of(products, receipts.total(), (receipt, edit stripe) => {
    for product in receipts.products_on(receipt) {
      if product >= products { break }
      stripe.set(product, receipt)
    }
  })
}

// Returns the frequent sets that have one more product than these, or as many of the first as the
// budget pays for.
fn Search.extend(self, sets: Level, edit budget: Budget) -> Level {
  var next = Level(sets.set_size + 1)
  jobs = plan.jobs_for(sets)
  for wave in jobs.chunks(jobs_per_wave) {
    // Keeping sets only leaves less to spend, so every job that's paid for below is among these.
    parts = parallel.map(affordable(wave, sets, @prices, budget), job => @run(job, sets))
    for at, job in wave {
      if budget.buy(1, @prices.of_job(job, sets)) == 0 { return next }
      next.append(parts[at], budget.buy(parts[at].size(), work.price_of_keeping(next.set_size)))
      if budget.has_refused { return next }
    }
  }

  next
}

// Beyond pairs, only the receipts that have the job's rarest product can count. That's usually a
// small part of the pile, so the job makes shorter rows of its own for just those.
fn Search.run(self, job: Job, sets: Level) -> Level {
  if sets.set_size == 1 { return @count_bands(job, sets, @rows, product => product) }

  rarest = job.rarest_product(sets)
  var row_of: List<Row?> = List.filled(Int(rarest) + 1, none), rows: Size = 0
  for band in job.bands {
    for index in band.group..band.end {
      for product in sets.set(index) {
        if row_of[product] is none {
          row_of[product] = u32(rows)
          rows += 1
        }
      }
    }
  }

  chosen = @rows.columns_of(rarest)
  short_rows = BitRows.of(rows, chosen.size, (column, edit stripe) => {
    for product in @receipts.products_on(chosen[column]) {
      if product > rarest { break }
      if row_of[product] is some(row) { stripe.set(row, column) }
    }
  })

  @count_bands(job, sets, short_rows, product => row_of[product] else panic("it was given a row"))
}

fn Search.count_bands(
  self,
  job: Job,
  sets: Level,
  rows: BitRows,
  row_of: fn(Product) -> Row,
) -> Level {
  var found = Level(sets.set_size + 1)
  for band in job.bands {
    common = sets.start_of(band.group).map(row_of)
    members = List.filled_by(band.end - band.group, i => row_of(sets.last_product(band.group + i)))
    rows.count_pairs(common, members, band.first - band.group, @width, (later, earlier, count) => {
      if count >= @min_count {
        found.push(sets.set(band.group + later), sets.last_product(band.group + earlier), count)
      }
    })
  }

  found
}
