// Finds the frequent sets, one size after another.
import parallel
import ./bit_rows { BitRows, PairCounts, Row }
import ./level { Level, SetSize }
import ./plan { Band, Job }
import ./postings { Postings }
import ./receipts { Product, Receipts }
import ./work { Budget, Steps }

pub type MinCount = Int where it >= 1, "must be at least 1"

pub data Limits { min_count: MinCount, max_size: SetSize, max_work: Steps }

// `levels[i]` has the sets of i + 1 products. Even if the search is incomplete, only the last level
// can have sets missing, so every subset of a set that was found was found too.
pub data Found { levels: List<Level>, is_complete: Bool }

// What every job reads.
type Search { receipts: read Receipts, postings: Postings, min_count: MinCount }

// How many jobs run before their results are paid for. It doesn't affect what's found.
const jobs_per_wave = 64

pub fn find_sets(receipts: Receipts, limits: Limits) -> Found {
  var levels: List<Level> = [singles(receipts, limits.min_count)], budget = Budget(limits.max_work)
  if limits.max_size == 1 { return Found { levels, is_complete: true } }

  postings = Postings(receipts, levels[0].size())
  search = Search { receipts, postings, min_count: limits.min_count }
  while levels.size < limits.max_size and not budget.has_refused {
    next = search.extend(levels[levels.size - 1], edit budget)
    if next.size() == 0 and not budget.has_refused { break }
    levels.push(next)
  }

  Found { levels, is_complete: not budget.has_refused }
}

fn singles(receipts: Receipts, min_count: MinCount) -> Level {
  var level = Level(1)
  for product, count in receipts.counts {
    if count >= min_count { level.push([], u32(product), count) }
  }

  level
}

// Returns the frequent sets that have one more product than these, or as many of the first as the
// budget pays for.
fn Search.extend(self, sets: Level, edit budget: Budget) -> Level {
  var next = Level(sets.set_size + 1)
  jobs = plan.jobs_for(sets)
  for wave in jobs.chunks(jobs_per_wave) {
    // Keeping sets only leaves less to spend, so every job that's paid for below is among these.
    parts = parallel.map(@affordable(wave, sets, budget), job => @run(job, sets))
    for at, job in wave {
      if budget.buy(1, work.price_of_job(job, sets, @postings)) == 0 { return next }
      next.append(parts[at], budget.buy(parts[at].size(), work.price_of_keeping(next.set_size)))
      if budget.has_refused { return next }
    }
  }

  next
}

// Returns as many of the first jobs as the budget could pay for, if they found nothing to keep.
fn Search.affordable(self, jobs: [Job], sets: Level, budget: Budget) -> [Job] {
  var trial = copy budget
  for at, job in jobs {
    if trial.buy(1, work.price_of_job(job, sets, @postings)) == 0 { return jobs[..at] }
  }

  jobs
}

// Returns the frequent sets among the unions of the job's pairs.
fn Search.run(self, job: Job, sets: Level) -> Level {
  (first, last) = job.rarest_products(sets)
  numbering = Numbering(job, sets, last)
  var band_counts = job.bands.map(band => numbering.pair_counts(band, sets))
  for stripe in @postings.with_any(first, last).chunks(bit_rows.stripe_columns) {
    rows = numbering.bit_rows(@receipts, stripe)
    for edit counts in band_counts { counts.add(rows) }
  }

  var found = Level(sets.set_size + 1)
  for at, band in job.bands {
    band_counts[at].each((later, earlier, count) => {
      if count >= @min_count {
        found.push(sets.set(band.group + later), sets.last_product(band.group + earlier), count)
      }
    })
  }

  found
}

// Gives a row to each product in a job's sets.
type Numbering { row_of: List<Row?>, rows: Size }

fn Numbering.new(job: Job, sets: Level, rarest: Product) -> Numbering {
  var row_of: List<Row?> = List.filled(Int(rarest) + 1, none), rows: Size = 0
  for band in job.bands {
    for index in band.group..band.end {
      for product in sets.set(index) {
        if row_of[product] is not none { continue }
        row_of[product] = u32(rows)
        rows += 1
      }
    }
  }

  Numbering { row_of, rows }
}

fn Numbering.row(self, product: Product) -> Row {
  @row_of[product] else panic("each of the job's products has a row")
}

fn Numbering.pair_counts(self, band: Band, sets: Level) -> PairCounts {
  common = sets.start_of(band.group).map(product => @row(product))
  members = List.filled_by(band.end - band.group, i => @row(sets.last_product(band.group + i)))
  PairCounts(common, members, band.first - band.group)
}

// Returns the rows with one bit for each of the chosen receipts.
fn Numbering.bit_rows(self, receipts: Receipts, chosen: [Size]) -> BitRows {
  var bits = BitRows(@rows, chosen.size)
  for column, receipt in chosen {
    receipts.prefetch(chosen[column..])
    for product in receipts.products_on(receipt) {
      if product >= @row_of.size { break }
      if @row_of[product] is some(row) { bits.set(row, column) }
    }
  }

  bits
}
