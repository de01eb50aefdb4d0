// Finds the frequent sets. They're paid for one size after another, which decides where the work
// limit stops the search. But making an anchor's bit rows is most of the cost, so while they're at
// hand for its pairs, its larger sets are counted too.
import parallel
import ./bit_rows { Wanted }
import ./index { Anchors, Index, Projection }
import ./level { Level, SetSize }
import ./part { Layout, staples }
import ./plan { Band, Job }
import ./receipts { Product, Receipts, Share }
import ./work { Budget, Steps }

pub type MinCount = Int where it >= 1, "must be at least 1"

pub data Limits { min_count: MinCount, max_size: SetSize, max_work: Steps }

// `levels[i]` has the sets of i + 1 products. Even if the search is incomplete, only the last level
// can have sets missing, so every subset of a set that was found was found too.
pub data Found { levels: List<Level>, is_complete: Bool }

// What every job reads.
type Search { index: Index, limits: Limits }

// All of one anchor's sets, of as many sizes as have been counted. `levels[0]` has its pairs.
// It's whole if there's no larger size left to count.
data Family { levels: List<Level>, is_whole: Bool = true }

// How many jobs run before their results are paid for. It doesn't affect what's found.
const jobs_per_wave = 64

pub fn find_sets(receipts: Receipts, take shares: List<Share>, limits: Limits) -> Found {
  var levels: List<Level> = [singles(receipts, limits.min_count)], budget = Budget(limits.max_work)
  products = levels[0].size()
  if limits.max_size == 1 or products < 2 { return Found { levels, is_complete: true } }

  layout = Layout { products, is_wide: products > 1 << 16, has_staple_rows: limits.max_size > 2 }
  var search = Search { index: Index(receipts, shares, layout), limits }
  var families = List<Family>()
  while levels.size < limits.max_size and not budget.has_refused {
    next = if levels.size == 1 {
      search.find_pairs(levels[0], edit families, edit budget)
    } else {
      search.extend(levels[levels.size - 1], families, edit budget)
    }

    if next.size() == 0 and not budget.has_refused { break }
    levels.push(next)
  }

  Found { levels, is_complete: not budget.has_refused }
}

fn singles(receipts: Receipts, min_count: MinCount) -> Level {
  var level = Level(1)
  for product, count in receipts.counts {
    if count >= min_count { level.push([], u32(product), count) }
  }

  level
}

// Returns the frequent pairs, or as many of the first as the budget pays for, and adds a family for
// each of their anchors.
fn Search.find_pairs(
  edit self,
  singles: Level,
  edit families: List<Family>,
  edit budget: Budget,
) -> Level {
  var pairs = Level(2), anchors = Anchors()
  jobs = plan.jobs_for(singles)
  for wave in jobs.chunks(jobs_per_wave) {
    // Keeping sets only leaves less to spend, so every job that's paid for below is among these.
    wanted = @affordable(wave, singles, budget).size
    for alike in wave[..wanted].chunks_by(job => @is_crowd(job, singles)) {
      if @is_crowd(alike[0], singles) {
        for found in take parallel.map(alike, job => @families_of_crowd(job)) {
          families.append(found)
        }
      } else {
        @add_families(singles, alike[alike.size - 1].sets().1, edit anchors, edit families)
      }
    }

    for job in wave {
      if budget.buy(1, work.price_of_job(job, singles, @index)) == 0 { return pairs }
      (first, end) = job.sets()
      for family in families[first..end] {
        found = family.levels[0]
        pairs.append(found, 0, budget.buy(found.size(), work.price_of_keeping(2)))
        if budget.has_refused { return pairs }
      }
    }
  }

  pairs
}

fn Search.is_crowd(self, job: Job, singles: Level) -> Bool {
  (first, last) = job.rarest_products(singles)
  @index.is_crowd(first, last)
}

// They have only their pairs, since a crowd's rows aren't kept.
fn Search.families_of_crowd(self, job: Job) -> List<Family> {
  (first, end) = job.sets()
  counts = @index.count_crowd(first, end)
  List.filled_by(end - first, at => {
    pairs = @frequent_pairs(u32(first + at), counts[at], product => u32(product))
    Family { levels: [pairs], is_whole: @limits.max_size == 2 }
  })
}

// Adds the families of the anchors before `end`.
fn Search.add_families(
  edit self,
  singles: Level,
  end: Size,
  edit anchors: Anchors,
  edit families: List<Family>,
) {
  all_bits = singles.counts.sum()
  while families.size < end {
    first = families.size
    if first == staples and families.all(family => family.is_whole) { @index.drop_staple_rows() }
    anchors.reach(@index, u32(first))
    families.append(parallel.filled_by(min(end, anchors.end) - first, at => {
      // The anchors share one more budget for looking ahead, which bounds the work that's wasted.
      allowance = @limits.max_work.mul_div(singles.counts[first + at], all_bits, :half_up)
        else panic("a share is at most the whole")
      @family_of(anchors, u32(first + at), Budget(allowance))
    }))
  }
}

// Counts the anchor's pairs, and then as many larger sizes as the allowance covers.
fn Search.family_of(self, anchors: Anchors, anchor: Product, allowance: Budget) -> Family {
  if anchor < staples {
    pairs = @frequent_pairs(anchor, @index.staple_pairs[anchor], staple => u32(staple))
    if @limits.max_size == 2 { return Family { levels: [pairs] } }
    return @look_ahead(pairs, @index.project(anchors, anchor, @limits.min_count), allowance)
  }

  projection = @index.project(anchors, anchor, @limits.min_count)
  last = projection.products.size - 1
  counts = projection.rows.count_pairs([], List.filled_by(last + 1, row => u32(row)), last)
  pairs = @frequent_pairs(anchor, counts.of(last), row => projection.products[row])
  @look_ahead(pairs, projection, allowance)
}

fn Search.frequent_pairs(
  self,
  anchor: Product,
  counts: [Size],
  partner: fn(Int) -> Product,
) -> Level {
  var pairs = Level(2)
  for at, count in counts {
    if count >= @limits.min_count { pairs.push([anchor], partner(at), count) }
  }

  pairs
}

fn Search.look_ahead(self, take pairs: Level, projection: Projection, allowance: Budget) -> Family {
  var levels: List<Level> = [pairs], left = copy allowance
  while levels.size + 1 < @limits.max_size and levels[levels.size - 1].size() > 1 {
    sets = levels[levels.size - 1]
    var next = Level(sets.set_size + 1)
    for job in plan.jobs_for(sets) {
      if left.buy(1, work.price_of_job(job, sets, @index)) == 0 {
        return Family { levels, is_whole: false }
      }

      for band in job.bands {
        before = next.size()
        @run(band, sets, projection, edit next)
        _ = left.buy(next.size() - before, work.price_of_holding(next.set_size))
        if left.has_refused { return Family { levels, is_whole: false } }
      }
    }

    levels.push(next)
  }

  Family { levels }
}

// Returns the frequent sets that have one more product than these, or as many of the first as the
// budget pays for.
fn Search.extend(self, sets: Level, families: [Family], edit budget: Budget) -> Level {
  var next = Level(sets.set_size + 1), anchors = Anchors()
  jobs = plan.jobs_for(sets)
  for wave in jobs.chunks(jobs_per_wave) {
    uncounted = @affordable(wave, sets, budget).filter(job => counted(job, sets, families) is none)
    fresh = @run_all(uncounted, sets, edit anchors)
    var used: Size = 0
    for job in wave {
      if budget.buy(1, work.price_of_job(job, sets, @index)) == 0 { return next }
      found = counted(job, sets, families) else {
        used += 1
        fresh[used - 1]
      }

      // A family's sets may have come from several jobs.
      (first, end) = job.sets()
      from = if first == 0 { 0 } else { found.count_up_to(sets.set(first - 1)) }
      count = found.count_up_to(sets.set(end - 1)) - from
      next.append(found, from, from + budget.buy(count, work.price_of_keeping(next.set_size)))
      if budget.has_refused { return next }
    }
  }

  next
}

// Returns the sets of the next size that have the job's anchor, if they've been counted already.
fn counted(job: Job, sets: Level, families: [Family]) -> read Level? {
  families[job.anchor(sets)].levels.get(sets.set_size - 1)
}

// Returns as many of the first jobs as the budget could pay for, if they found nothing to keep.
fn Search.affordable(self, jobs: [Job], sets: Level, budget: Budget) -> [Job] {
  var trial = copy budget
  for at, job in jobs {
    if trial.buy(1, work.price_of_job(job, sets, @index)) == 0 { return jobs[..at] }
  }

  jobs
}

// Returns what each job finds.
fn Search.run_all(self, jobs: [Job], sets: Level, edit anchors: Anchors) -> List<Level> {
  var all = List<Level>()
  while all.size < jobs.size {
    rest = jobs[all.size..]
    anchors.reach(@index, rest[0].anchor(sets))
    ready = rest[..rest.partition_point(job => job.anchor(sets) < anchors.end)]
    all.append(parallel.map(ready, job => {
      var found = Level(sets.set_size + 1)
      projection = @index.project(anchors, job.anchor(sets), @limits.min_count)
      for band in job.bands { @run(band, sets, projection, edit found) }
      found
    }))
  }

  all
}

// Adds the frequent sets among the unions of the band's pairs.
fn Search.run(self, band: Band, sets: Level, projection: Projection, edit found: Level) {
  // The anchor is on every column.
  common = sets.start_of(band.group)[1..].map(product => projection.row_of(product))
  members = List.filled_by(band.end - band.group, i => {
    projection.row_of(sets.last_product(band.group + i))
  })

  wanted = Wanted { least: @limits.min_count, totals: sets.counts[band.first..band.end] }
  counts = projection.rows.count_pairs(common, members, band.first - band.group, wanted)
  for later in band.first..band.end {
    for earlier, count in counts.of(later - band.group) {
      if count >= @limits.min_count {
        found.push(sets.set(later), sets.last_product(band.group + earlier), count)
      }
    }
  }
}
