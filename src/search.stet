// Finds the frequent sets. They're paid for one size after another, which decides where the work
// limit stops the search. But making an anchor's bit rows is most of the cost, so while they're at
// hand for its pairs, its larger sets are counted too.
part proofs/extending

import parallel
import ./bit_rows { Row, Wanted }
import ./by_hand { Products, Receipt }
import ./index { Anchors, Index, Projection }
import ./level { Level, SetSize, parent_of }
import ./part { Layout, staples }
import ./plan { Band, Job }
import ./receipts { Product, Receipts, Share }
import ./work { Budget, Steps }

pub type MinCount = Int where it >= 1, "must be at least 1"

pub data Limits { min_count: MinCount, max_size: SetSize, max_work: Steps }

// `levels[i]` has the sets of i + 1 products. Even if the search is incomplete, only the last level
// can have sets missing, so every subset of a set that was found was found too.
pub data Found { levels: List<Level>, is_complete: Bool }

// What every job reads.
type Search { index: Index, limits: Limits }

// All of one anchor's sets, of as many sizes as have been counted. `levels[0]` has its pairs.
// It's whole if there's no larger size left to count.
data Family { levels: List<Level>, is_whole: Bool = true }

// How many jobs run before their results are paid for. It doesn't affect what's found.
const jobs_per_wave = 64

pub fn find_sets(receipts: Receipts, take shares: List<Share>, limits: Limits) -> Found {
  var levels: List<Level> = [singles(receipts, limits.min_count)], budget = Budget(limits.max_work)
  products = levels[0].size()
  if limits.max_size == 1 or products < 2 { return Found { levels, is_complete: true } }

  layout = Layout { products, is_wide: products > 1 << 16, has_staple_rows: limits.max_size > 2 }
  var search = Search { index: Index(receipts, shares, layout), limits }
  var families = List<Family>()
  while levels.size < limits.max_size and not budget.has_refused {
    next = if levels.size == 1 {
      search.find_pairs(levels[0], edit families, edit budget)
    } else {
      search.extend(levels[levels.size - 1], families, edit budget)
    }

    if next.size() == 0 and not budget.has_refused { break }
    levels.push(next)
  }

  Found { levels, is_complete: not budget.has_refused }
}

fn singles(receipts: Receipts, min_count: MinCount) -> Level {
  var level = Level(1)
  for product, count in receipts.counts {
    if count >= min_count { level.push([], u32(product), count) }
  }

  level
}

// Returns the frequent pairs, or as many of the first as the budget pays for, and adds a family for
// each of their anchors.
fn Search.find_pairs(
  edit self,
  singles: Level,
  edit families: List<Family>,
  edit budget: Budget,
) -> Level {
  var pairs = Level(2), anchors = Anchors()
  jobs = plan.jobs_for(singles)
  for wave in jobs.chunks(jobs_per_wave) {
    // Keeping sets only leaves less to spend, so every job that's paid for below is among these.
    wanted = @affordable(wave, singles, budget).size
    for alike in wave[..wanted].chunks_by(job => @is_crowd(job, singles)) {
      if @is_crowd(alike[0], singles) {
        for found in take parallel.map(alike, job => @families_of_crowd(job)) {
          families.append(found)
        }
      } else {
        @add_families(singles, alike[alike.size - 1].sets().1, edit anchors, edit families)
      }
    }

    for job in wave {
      if budget.buy(1, work.price_of_job(job, singles, @index)) == 0 { return pairs }
      (first, end) = job.sets()
      for family in families[first..end] {
        found = family.levels[0]
        pairs.append(found, 0, budget.buy(found.size(), work.price_of_keeping(2)))
        if budget.has_refused { return pairs }
      }
    }
  }

  pairs
}

fn Search.is_crowd(self, job: Job, singles: Level) -> Bool {
  (first, last) = job.rarest_products(singles)
  @index.is_crowd(first, last)
}

// They have only their pairs, since a crowd's rows aren't kept.
fn Search.families_of_crowd(self, job: Job) -> List<Family> {
  (first, end) = job.sets()
  counts = @index.count_crowd(first, end)
  List.filled_by(end - first, at => {
    pairs = @frequent_pairs(u32(first + at), counts[at], none)
    Family { levels: [pairs], is_whole: @limits.max_size == 2 }
  })
}

// Adds the families of the anchors before `end`.
fn Search.add_families(
  edit self,
  singles: Level,
  end: Size,
  edit anchors: Anchors,
  edit families: List<Family>,
) {
  all_bits = singles.counts.sum()
  while families.size < end {
    first = families.size
    if first == staples and families.all(family => family.is_whole) { @index.drop_staple_rows() }
    anchors.reach(@index, u32(first))
    families.append(parallel.filled_by(min(end, anchors.end) - first, at => {
      // The anchors share one more budget for looking ahead, which bounds the work that's wasted.
      allowance = @limits.max_work.mul_div(singles.counts[first + at], all_bits, :half_up)
        else panic("a share is at most the whole")
      @family_of(anchors, u32(first + at), Budget(allowance))
    }))
  }
}

// Counts the anchor's pairs, and then as many larger sizes as the allowance covers.
fn Search.family_of(self, anchors: Anchors, anchor: Product, allowance: Budget) -> Family {
  spec goal = @goal()
  claim if @is_valid() and anchors.are_from(@index) and anchor < @index.layout.products {
    result.is_for(anchor, goal)
  }

  if anchor < staples {
    pairs = @frequent_pairs(anchor, @index.staple_pairs[anchor], none)
    if @limits.max_size == 2 { return Family { levels: [pairs] } }
    return @look_ahead(pairs, @index.project(anchors, anchor, @limits.min_count), allowance, anchor)
  }

  projection = @index.project(anchors, anchor, @limits.min_count)
  @look_ahead(@pairs_in(projection, anchor), projection, allowance, anchor)
}

fn Search.pairs_in(self, projection: Projection, anchor: Product) -> Level {
  claim result.set_size == 2
  claim if projection.is_for(anchor, @index.pile(), @limits.min_count) {
    @goal().is_family(result, anchor)
  }

  last = projection.products.size - 1
  counts = projection.rows.count_pairs([], List.filled_by(last + 1, row => u32(row)), last)
  prove if projection.is_for(anchor, @index.pile(), @limits.min_count) {
    every row in 0..last {
      counts.get(last, row) == by_hand.count(@index.pile(), [anchor, projection.products[row]])
    }
  } by {
    prove every row in 0..last {
      counts.get(last, row) == by_hand.count(@index.pile(), [anchor, projection.products[row]])
    } by {
      prove counts.get(last, row) == projection.rows.count([u32(last), u32(row)])
      pair_in_rows(projection, anchor, @goal(), u32(last), u32(row))
    }
  }

  @frequent_pairs(anchor, counts.of(last), projection.products[..last])
}

// There's a count for each of `partners`, or if that's none, for each product before the anchor.
fn Search.frequent_pairs(self, anchor: Product, counts: [Size], partners: [Product]?) -> Level {
  spec goal = @goal()
  spec is_valid = if partners is some(listed) {
    goal.are_partners(anchor, counts, listed)
  } else {
    index.are_pairs_of(anchor, counts, goal.pile)
  }

  claim result.set_size == 2
  claim if is_valid { goal.is_family(result, anchor) }

  spec all = partners else range_list(0, counts.size).map(at => u32.wrap(at))
  prove if is_valid { goal.are_partners(anchor, counts, all) } by {
    prove partners is not none
      or every product: Product { product >= anchor or all[product] == product }
  }

  var pairs = Level(2)
  for at, count in counts {
    invariant if is_valid { goal.has_pairs(pairs, anchor, all[..at]) }

    spec had = pairs
    if count >= @limits.min_count {
      pairs.push([anchor], if partners is some(listed) { listed[at] } else { u32(at) }, count)
    }

    proof if is_valid { one_more_pair(goal, had, pairs, anchor, counts, all, at) }
  }

  proof if is_valid { all_pairs(goal, pairs, anchor, counts, all) }
  pairs
}

fn Search.look_ahead(
  self,
  take pairs: Level,
  projection: Projection,
  allowance: Budget,
  anchor: Product,
) -> Family {
  spec goal = @goal()
  spec is_valid = projection.is_for(anchor, goal.pile, goal.min_count)
    and (old pairs).set_size == 2
    and goal.is_family(old pairs, anchor)
  claim if is_valid { result.is_for(anchor, goal) }

  var levels: List<Level> = [pairs], left = copy allowance
  while levels.size + 1 < @limits.max_size and levels[levels.size - 1].size() > 1 {
    invariant levels.size > 0
    invariant if is_valid { goal.are_family(levels, anchor) }

    next = @next_ahead(levels[levels.size - 1], projection, anchor, edit left)
      else return Family { levels, is_whole: false }
    levels.push(next)
  }

  Family { levels }
}

// Returns all of the anchor's sets of the next size, or none if the allowance runs out.
inline fn Search.next_ahead(
  self,
  sets: Level,
  projection: Projection,
  anchor: Product,
  edit allowance: Budget,
) -> Level? {
  spec goal = @goal()
  spec is_valid = projection.is_for(anchor, goal.pile, goal.min_count)
    and sets.set_size >= 2
    and goal.is_family(sets, anchor)
  claim if result is some(next) {
    next.set_size == sets.set_size + 1 and (not is_valid or goal.is_family(next, anchor))
  }

  proof if is_valid { family_is_closed(goal, sets, anchor) }
  jobs = plan.jobs_for(sets)
  var next = Level(sets.set_size + 1)
  for number, job in jobs {
    invariant if is_valid {
      goal.are_children(next, sets, 0, plan.end_of(jobs, number)) and is_under(next, anchor)
    }

    if allowance.buy(1, work.price_of_job(job, sets, @index)) == 0 { return none }
    for at, band in job.bands {
      spec done = if at == 0 { plan.end_of(jobs, number) } else { job.bands[at - 1].end }

      invariant if is_valid {
        goal.are_children(next, sets, 0, done) and is_under(next, anchor)
      }

      proof if is_valid { over_a_gap(goal, next, sets, 0, done, band.first) }
      before = next.size()
      @run(band, sets, projection, edit next, proof_only(0))
      _ = allowance.buy(next.size() - before, work.price_of_holding(next.set_size))
      if allowance.has_refused { return none }
    }
  }

  proof if is_valid {
    over_a_gap(goal, next, sets, 0, plan.end_of(jobs, jobs.size), sets.size())
    children_are_all(goal, next, sets, anchor, anchor + 1)
  }

  next
}

// Returns the frequent sets that have one more product than these, or as many of the first as the
// budget pays for.
fn Search.extend(self, sets: Level, families: [Family], edit budget: Budget) -> Level {
  var next = Level(sets.set_size + 1), anchors = Anchors()
  jobs = plan.jobs_for(sets)
  for wave in jobs.chunks(jobs_per_wave) {
    uncounted = @affordable(wave, sets, budget).filter(job => counted(job, sets, families) is none)
    fresh = @run_all(uncounted, sets, edit anchors)
    var used: Size = 0
    for job in wave {
      if budget.buy(1, work.price_of_job(job, sets, @index)) == 0 { return next }
      found = counted(job, sets, families) else {
        used += 1
        fresh[used - 1]
      }

      // A family's sets may have come from several jobs.
      (first, end) = job.sets()
      from = if first == 0 { 0 } else { found.count_up_to(sets.set(first - 1)) }
      count = found.count_up_to(sets.set(end - 1)) - from
      next.append(found, from, from + budget.buy(count, work.price_of_keeping(next.set_size)))
      if budget.has_refused { return next }
    }
  }

  next
}

// Returns the sets of the next size that have the job's anchor, if they've been counted already.
fn counted(job: Job, sets: Level, families: [Family]) -> read Level? {
  families[job.anchor(sets)].levels.get(sets.set_size - 1)
}

// Returns as many of the first jobs as the budget could pay for, if they found nothing to keep.
fn Search.affordable(self, jobs: [Job], sets: Level, budget: Budget) -> [Job] {
  var trial = copy budget
  for at, job in jobs {
    if trial.buy(1, work.price_of_job(job, sets, @index)) == 0 { return jobs[..at] }
  }

  jobs
}

// Returns what each job finds.
fn Search.run_all(self, jobs: [Job], sets: Level, edit anchors: Anchors) -> List<Level> {
  var all = List<Level>()
  while all.size < jobs.size {
    rest = jobs[all.size..]
    anchors.reach(@index, rest[0].anchor(sets))
    ready = rest[..rest.partition_point(job => job.anchor(sets) < anchors.end)]
    all.append(parallel.map(ready, job => @run_job(job, sets, anchors)))
  }

  all
}

fn Search.run_job(self, job: Job, sets: Level, anchors: Anchors) -> Level {
  spec goal = @goal()
  spec is_valid =
    @is_valid() and anchors.are_from(@index) and goal.is_closed(sets) and job.is_in(sets)
  claim if is_valid { goal.covers(result, sets, job.first(), job.end()) }

  var found = Level(sets.set_size + 1)
  anchor = job.anchor(sets)
  proof if is_valid { member_is_frequent(goal, sets.sets()[job.first()], anchor) }
  projection = @index.project(anchors, anchor, @limits.min_count)
  prove if is_valid { projection.is_for(anchor, goal.pile, goal.min_count) }
  for at, band in job.bands {
    spec done = if at == 0 { job.first() } else { Int(job.bands[at - 1].end) }

    invariant if is_valid { goal.are_children(found, sets, job.first(), done) }

    proof if is_valid { over_a_gap(goal, found, sets, job.first(), done, band.first) }
    prove if is_valid { band.is_in(sets) and anchor_at(sets, band.first) == anchor }
    @run(band, sets, projection, edit found, proof_only(job.first()))
  }

  found
}

// Adds the frequent sets among the unions of the band's pairs. Those before it were paired from
// `first` on.
fn Search.run(
  self,
  band: Band,
  sets: Level,
  projection: Projection,
  edit found: Level,
  first: ProofOnly<Int>,
) {
  spec goal = @goal()
  spec anchor = anchor_at(sets, band.first)
  spec is_valid = band.is_in(sets)
    and goal.is_closed(sets)
    and projection.is_for(anchor, goal.pile, goal.min_count)
    and goal.are_children(old found, sets, first, band.first)
  claim if is_valid { goal.are_children(found, sets, first, band.end) }
  claim if is_valid and is_under(old found, anchor) { is_under(found, anchor) }

  // The anchor is on every column.
  common = sets.start_of(band.group)[1..].map(product => projection.row_of(product))
  members = List.filled_by(band.end - band.group, i => {
    projection.row_of(sets.last_product(band.group + i))
  })

  wanted = Wanted { least: @limits.min_count, totals: sets.counts[band.first..band.end] }
  counts = projection.rows.count_pairs(common, members, band.first - band.group, wanted)
  prove if is_valid { are_rows_of(band, sets, projection, common, members) }
  for later in band.first..band.end {
    invariant if is_valid { goal.are_children(found, sets, first, later) }
    invariant if is_valid and is_under(old found, anchor) { is_under(found, anchor) }

    own = counts.of(later - band.group)
    prove if is_valid {
      every earlier, count in own {
        goal.is_count_of(count, union_of(sets, later, band.group + earlier))
      }
    } by {
      prove every earlier, count in own {
        goal.is_count_of(count, union_of(sets, later, band.group + earlier))
      } by {
        union_in_rows(goal, band, sets, projection, common, members, later, band.group + earlier)
        prove wanted.totals.get(later - band.group - (band.first - band.group))
          == sets.counts[later]
        prove count == counts.get(later - band.group, earlier)
      }
    }

    @add_unions(sets, band.group, later, own, edit found, first)
  }
}

// Adds the set's frequent unions with those before it in its group, which have these counts.
inline fn Search.add_unions(
  self,
  sets: Level,
  group: Size,
  later: Size,
  counts: [Size],
  edit found: Level,
  first: ProofOnly<Int>,
) {
  spec goal = @goal()
  spec is_valid = goal.is_closed(sets)
    and is_group(sets, group, later)
    and goal.are_children(old found, sets, first, later)
    and counts.size == later - group
    and every earlier, count in counts {
      goal.is_count_of(count, union_of(sets, later, group + earlier))
    }

  claim if is_valid { goal.are_children(found, sets, first, later + 1) }
  claim if is_valid and is_under(old found, anchor_at(sets, later)) {
    is_under(found, anchor_at(sets, later))
  }

  proof if is_valid { no_unions_yet(goal, found, sets, group, later, first) }
  for earlier, count in counts {
    invariant if is_valid {
      goal.has_unions(found, sets, first, group, later, group + earlier)
    }

    invariant if is_valid and is_under(old found, anchor_at(sets, later)) {
      is_under(found, anchor_at(sets, later))
    }

    spec had = found
    if count >= @limits.min_count {
      found.push(sets.set(later), sets.last_product(group + earlier), count)
    }

    proof if is_valid {
      one_more_union(goal, had, found, sets, first, group, later, group + earlier, count)
    }
  }

  proof if is_valid { all_unions(goal, found, sets, first, group, later) }
}
