// Finds the frequent sets. They're paid for one size after another, which decides where the work
// limit stops the search. But making an anchor's bit rows is most of the cost, so while they're at
// hand for its pairs, its larger sets are counted too.
part proofs/extending, proofs/search

import parallel
import ./bit_rows { Row, Wanted }
import ./by_hand { Products, Receipt }
import ./index { Anchors, Index, Projection }
import ./level { Level, SetSize, parent_of }
import ./part { Layout, staples }
import ./plan { Band, Job }
import ./receipts { Product, Receipts, Portion, is_ranked, is_read, pile_of }
import ./rules
import ./tile
import ./work { Budget, Steps }

pub type MinCount = Int where it >= 1, "must be at least 1"

pub data Limits { min_count: MinCount, max_size: SetSize, max_work: Steps }

// `levels[i]` has the sets of i + 1 products. Even if the search is incomplete, only the last level
// can have sets missing, so every subset of a set that was found was found too.
pub data Found { levels: List<Level>, is_complete: Bool }

// What every job reads.
type Search { index: Index, limits: Limits }

// All of one anchor's sets, of as many sizes as have been counted. `levels[0]` has its pairs.
// It's whole if there's no larger size left to count.
data Family { levels: List<Level>, is_whole: Bool = true }

// How many jobs run before their results are paid for. It doesn't affect what's found.
const jobs_per_wave = 64

// Each level has sets of its own size, once each, whose counts are exact and reach the minimum.
pub spec fn Found.is_true(self, pile: [Receipt], limits: Limits) -> Bool {
  1 <= @levels.size <= limits.max_size and every at, sets in @levels {
    sets.set_size == at + 1 and sets.is_true(pile, limits.min_count)
  }
}

// It has every set of up to `size` products that reaches the minimum.
pub spec fn Found.has_all(self, pile: [Receipt], limits: Limits, size: Int) -> Bool {
  every set: Products {
    if set.all.size <= size and by_hand.is_frequent(pile, set.all, limits.min_count) {
      @levels.get(set.all.size - 1) is some(sets) and sets.sets().has(set.all)
    }
  }
}

spec fn was_refused() -> Bool {
  (any Search.find_pairs(budget: left) returned _ { left.has_refused })
    or any Search.extend(budget: left) returned _ { left.has_refused }
}

// The budget is as the last size left it.
spec fn was_left(budget: Budget) -> Bool {
  if Search.extend returned _ {
    last Search.extend(budget: left) returned _ and left == budget
  } else {
    last Search.find_pairs(budget: left) returned _ and left == budget
  }
}

pub fn find_sets(receipts: Receipts, take portions: List<Portion>, limits: Limits) -> Found {
  spec pile = pile_of(old portions)
  spec is_valid = is_read(receipts, pile)

  // Every count is that of a plain pass, whether or not the search is cut short.
  claim if is_valid { result.is_true(pile, limits) }

  // No frequent set is missed, except of the last size in a search that says it's incomplete.
  claim if is_valid {
    result.has_all(
      pile,
      limits,
      if result.is_complete { limits.max_size } else { result.levels.size - 1 },
    )
  }

  // It's complete just if its budget refused nothing.
  claim result.is_complete == not was_refused()

  // That budget begins with all of the work limit, and each size gets what the one before it left.
  claim before Search.find_pairs(budget: given) { given.left == limits.max_work }
  claim before Search.extend(budget: given) { was_left(given) }

  // So the rules can be judged from them.
  claim if is_valid { rules.are_true(result.levels, pile) }

  spec goal = Goal { pile, min_count: limits.min_count }
  var levels: List<Level> = [singles(receipts, limits.min_count)], budget = Budget(limits.max_work)
  products = levels[0].size()
  proof if is_valid { singles_are_exact(goal, receipts, levels[0]) }
  if limits.max_size == 1 or products < 2 {
    found = Found { levels, is_complete: true }
    return found
  }

  layout = Layout { products, is_wide: products > 1 << 16, has_staple_rows: limits.max_size > 2 }
  var search = Search { index: Index(receipts, portions, layout), limits }
  var families = List<Family>()

  while levels.size < limits.max_size and not budget.has_refused {
    invariant if levels.size == 1 {
      budget.left == limits.max_work and Search.extend never called
    } else {
      was_left(budget)
    }

    next = if levels.size == 1 {
      search.find_pairs(levels[0], edit families, edit budget)
    } else {
      search.extend(levels[levels.size - 1], families, edit budget)
    }

    if next.size() == 0 and not budget.has_refused {
      proof if is_valid { none_is_larger(goal, next) }

      break
    }

    levels.push(next)
  }

  found = Found { levels, is_complete: not budget.has_refused }
  proof if is_valid { levels_are_found(goal, found, limits) }
  found
}

fn singles(receipts: Receipts, min_count: MinCount) -> Level {
  claim result.set_size == 1
  claim if is_ranked(receipts.counts) {
    are_singles(result, receipts.counts, receipts.counts.size, min_count)
  }

  var level = Level(1)
  for product, count in receipts.counts {
    if count >= min_count { level.push([], u32(product), count) }
  }

  level
}

// Returns the frequent pairs, or as many of the first as the budget pays for, and adds a family for
// each of their anchors.
fn Search.find_pairs(
  edit self,
  singles: Level,
  edit families: List<Family>,
  edit budget: Budget,
) -> Level {
  spec goal = (old self).goal()
  spec is_valid = (old self).is_valid()
    and goal.are_families(old families)
    and singles.set_size == 1
    and singles.size() == (old self).index.layout.products
  claim result.set_size == 2 and @is_like(old self)
  claim if is_valid {
    @is_valid() and goal.are_families(families) and goal.is_true(result)
  }

  claim if is_valid and not budget.has_refused { goal.is_whole(result) }

  var pairs = Level(2), anchors = Anchors()
  jobs = plan.jobs_for(singles)
  for start in 0..jobs.size by jobs_per_wave {
    invariant if is_valid {
      @is_valid() and anchors.are_from(@index) and goal.are_families(families)
    }

    invariant if is_valid {
      goal.has_pairs_before(pairs, plan.end_of(jobs, min(start, jobs.size)))
    }

    // Keeping sets only leaves less to spend, so every job that's paid for below is among these.
    end = min(start + jobs_per_wave, jobs.size)
    @count_pairs(
      @affordable(jobs[start..end], singles, budget),
      singles,
      edit anchors,
      edit families,
    )
    for number in start..end {
      invariant if is_valid { goal.has_pairs_before(pairs, plan.end_of(jobs, number)) }

      job = jobs[number]
      if budget.buy(1, work.price_of_job(job, singles, @index)) == 0 { return pairs }
      proof if is_valid {
        over_a_single(goal, pairs, singles, plan.end_of(jobs, number), job.first())
        plan.job_goes_forward(job, singles)
      }

      for anchor in job.sets().0..job.sets().1 {
        invariant if is_valid { goal.has_pairs_before(pairs, anchor) }

        spec had = pairs
        found = families[anchor].levels[0]
        bought = budget.buy(found.size(), work.price_of_keeping(2))
        pairs.append(found, 0, bought)
        proof if is_valid {
          one_more_anchor(goal, had, pairs, found, u32(anchor), bought)
        }

        if budget.has_refused { return pairs }
      }
    }
  }

  proof if is_valid { no_rarer_anchor(goal, pairs, singles.size()) }

  pairs
}

// Adds the families of the jobs' anchors.
fn Search.count_pairs(
  edit self,
  jobs: [Job],
  singles: Level,
  edit anchors: Anchors,
  edit families: List<Family>,
) {
  spec goal = (old self).goal()
  spec is_valid = (old self).is_valid()
    and (old anchors).are_from((old self).index)
    and goal.are_families(old families)
  claim @is_like(old self)
  claim if is_valid {
    @is_valid() and anchors.are_from(@index) and goal.are_families(families)
  }

  for alike in jobs.chunks_by(job => @is_crowd(job, singles)) {
    invariant if is_valid {
      @is_valid() and anchors.are_from(@index) and goal.are_families(families)
    }

    if @is_crowd(alike[0], singles) {
      crowds = parallel.map(alike, job => @families_of_crowd(job))
      for at, found in take crowds {
        if families.size != alike[at].sets().0 { panic("a family's place is its anchor") }
        families.append(found)
      }
    } else {
      @add_families(singles, alike[alike.size - 1].sets().1, edit anchors, edit families)
    }
  }
}

fn Search.is_crowd(self, job: Job, singles: Level) -> Bool {
  (first, last) = job.rarest_products(singles)
  @index.is_crowd(first, last)
}

// They have only their pairs, since a crowd's rows aren't kept.
fn Search.families_of_crowd(self, job: Job) -> List<Family> {
  require job.sets().1 <= @index.layout.products
  claim if @is_valid() { @goal().are_families_from(result, job.first()) }

  (first, end) = job.sets()
  rows = @index.crowd_rows(first, end)
  members = List.filled_by(end, row => u32(row))
  var families = List<Family>()

  // The counts of all the anchors at once wouldn't stay in the cache until they're read.
  for start in first..end by tile.side {
    invariant families.size == min(start, end) - first
    invariant if @is_valid() { @goal().are_families_from(families, first) }

    stop = min(start + tile.side, end)
    counts = rows.count_pairs([], members[..stop], start)
    prove if @is_valid() {
      every anchor in start..stop {
        every other in 0..anchor {
          counts.get(anchor, other) == by_hand.count(@index.pile(), [u32(anchor), u32(other)])
        }
      }
    }

    families.append(List.filled_by(stop - start, at => {
      pairs = @frequent_pairs(u32(start + at), counts.of(start + at), none)
      Family { levels: [pairs], is_whole: @limits.max_size == 2 }
    }))
  }

  families
}

// Adds the families of the anchors before `end`.
fn Search.add_families(
  edit self,
  singles: Level,
  end: Size,
  edit anchors: Anchors,
  edit families: List<Family>,
) {
  require end <= @index.layout.products
  spec goal = (old self).goal()
  spec is_valid = (old self).is_valid()
    and (old anchors).are_from((old self).index)
    and goal.are_families(old families)
  claim @is_like(old self)
  claim if is_valid {
    @is_valid() and anchors.are_from(@index) and goal.are_families(families)
  }

  while families.size < end {
    first = families.size
    if first == staples and families.all(family => family.is_whole) { @index.drop_staple_rows() }
    anchors.reach(@index, u32(first))
    families.append(parallel.filled_by(min(end, anchors.end) - first, at => {
      // The anchors share one more budget for looking ahead, which bounds the work that's wasted.
      allowance = @limits.max_work.mul_div(singles.counts[first + at], @index.purchases(), :half_up)
        else panic("a share is at most the whole")
      @family_of(anchors, u32(first + at), Budget(allowance))
    }))
  }
}

// Counts the anchor's pairs, and then as many larger sizes as the allowance covers.
fn Search.family_of(self, anchors: Anchors, anchor: Product, allowance: Budget) -> Family {
  spec goal = @goal()
  claim if @is_valid() and anchors.are_from(@index) and anchor < @index.layout.products {
    result.is_for(anchor, goal)
  }

  if anchor < staples {
    pairs = @frequent_pairs(anchor, @index.staple_pairs[anchor], none)
    if @limits.max_size == 2 { return Family { levels: [pairs] } }
    return @look_ahead(pairs, @index.project(anchors, anchor, @limits.min_count), allowance, anchor)
  }

  projection = @index.project(anchors, anchor, @limits.min_count)
  @look_ahead(@pairs_in(projection, anchor), projection, allowance, anchor)
}

fn Search.pairs_in(self, projection: Projection, anchor: Product) -> Level {
  claim result.set_size == 2
  claim if projection.is_for(anchor, @index.pile(), @limits.min_count) {
    @goal().is_family(result, anchor)
  }

  last = projection.products.size - 1
  counts = projection.rows.count_pairs([], List.filled_by(last + 1, row => u32(row)), last)
  proof if projection.is_for(anchor, @index.pile(), @limits.min_count) {
    prove every row in 0..last {
      counts.get(last, row) == by_hand.count(@index.pile(), [anchor, projection.products[row]])
    } by {
      pair_in_rows(projection, anchor, @goal(), u32(last), u32(row))
    }
  }

  @frequent_pairs(anchor, counts.of(last), projection.products[..last])
}

// There's a count for each of `partners`, or if that's none, for each product before the anchor.
fn Search.frequent_pairs(self, anchor: Product, counts: [Size], partners: [Product]?) -> Level {
  spec goal = @goal()
  spec is_valid = if partners is some(listed) {
    goal.are_partners(anchor, counts, listed)
  } else {
    index.are_pairs_of(anchor, counts, goal.pile)
  }

  claim result.set_size == 2
  claim if is_valid { goal.is_family(result, anchor) }

  spec all = partners else range_list(0, counts.size).map(at => u32.wrap(at))
  prove if is_valid { goal.are_partners(anchor, counts, all) }

  var pairs = Level(2)
  for at, count in counts {
    invariant if is_valid { goal.has_pairs(pairs, anchor, all[..at]) }

    spec had = pairs
    if count >= @limits.min_count {
      pairs.push([anchor], if partners is some(listed) { listed[at] } else { u32(at) }, count)
    }

    proof if is_valid { one_more_pair(goal, had, pairs, anchor, counts, all, at) }
  }

  proof if is_valid { all_pairs(goal, pairs, anchor, counts, all) }
  pairs
}

fn Search.look_ahead(
  self,
  take pairs: Level,
  projection: Projection,
  allowance: Budget,
  anchor: Product,
) -> Family {
  spec goal = @goal()
  spec is_valid = projection.is_for(anchor, goal.pile, goal.min_count)
    and (old pairs).set_size == 2
    and goal.is_family(old pairs, anchor)
  claim if is_valid { result.is_for(anchor, goal) }

  var levels: List<Level> = [pairs], left = copy allowance
  while levels.size + 1 < @limits.max_size and levels[levels.size - 1].size() > 1 {
    next = @next_ahead(levels[levels.size - 1], projection, anchor, edit left)
      else return Family { levels, is_whole: false }
    levels.push(next)
  }

  Family { levels }
}

// Returns all of the anchor's sets of the next size, or none if the allowance runs out.
inline fn Search.next_ahead(
  self,
  sets: Level,
  projection: Projection,
  anchor: Product,
  edit allowance: Budget,
) -> Level? {
  spec goal = @goal()
  spec is_valid = projection.is_for(anchor, goal.pile, goal.min_count)
    and sets.set_size >= 2
    and goal.is_family(sets, anchor)
  claim if result is some(next) {
    next.set_size == sets.set_size + 1 and (not is_valid or goal.is_family(next, anchor))
  }

  jobs = plan.jobs_for(sets)
  var next = Level(sets.set_size + 1)
  for number, job in jobs {
    invariant if is_valid {
      goal.are_children(next, sets, 0, plan.end_of(jobs, number)) and is_under(next, anchor)
    }

    if allowance.buy(1, work.price_of_job(job, sets, @index)) == 0 { return none }
    for at, band in job.bands {
      spec done = if at == 0 { plan.end_of(jobs, number) } else { job.bands[at - 1].end }

      invariant if is_valid {
        goal.are_children(next, sets, 0, done) and is_under(next, anchor)
      }

      proof if is_valid { over_a_gap(goal, next, sets, 0, done, band.first) }
      before = next.size()
      @run(band, sets, projection, edit next, proof_only(0))
      _ = allowance.buy(next.size() - before, work.price_of_holding(next.set_size))
      if allowance.has_refused { return none }
    }
  }

  proof if is_valid {
    over_a_gap(goal, next, sets, 0, plan.end_of(jobs, jobs.size), sets.size())
    children_are_all(goal, next, sets, anchor, anchor + 1)
  }

  next
}

// Returns the frequent sets that have one more product than these, or as many of the first as the
// budget pays for.
fn Search.extend(self, sets: Level, families: [Family], edit budget: Budget) -> Level {
  spec goal = @goal()
  spec is_valid =
    @is_valid() and goal.are_families(families) and sets.set_size >= 2 and goal.is_whole(sets)
  claim result.set_size == sets.set_size + 1
  claim if is_valid { goal.is_true(result) }
  claim if is_valid and not budget.has_refused { goal.is_whole(result) }

  proof if is_valid { whole_is_closed(goal, sets) }
  var next = Level(sets.set_size + 1), anchors = Anchors()
  jobs = plan.jobs_for(sets)
  for start in 0..jobs.size by jobs_per_wave {
    invariant if is_valid {
      anchors.are_from(@index)
        and goal.are_children(next, sets, 0, plan.end_of(jobs, min(start, jobs.size)))
    }

    wave = jobs[start..min(start + jobs_per_wave, jobs.size)]
    affordable = @affordable(wave, sets, budget)
    uncounted = affordable.filter(job => counted(job, sets, families) is none)
    prove uncounted == wave[..affordable.size].filter(other => is_uncounted(other, sets, families))
    prove every job in uncounted { job.is_in(sets) }
    fresh = @run_all(uncounted, sets, edit anchors)
    var used: Size = 0
    for at, job in wave {
      invariant used == wave[..at].count(other => is_uncounted(other, sets, families))
      invariant if is_valid {
        goal.are_children(next, sets, 0, plan.end_of(jobs, start + at))
      }

      if budget.buy(1, work.price_of_job(job, sets, @index)) == 0 { return next }
      proof place_among_kept(
        wave,
        affordable.size,
        at,
        other => is_uncounted(other, sets, families),
      )
      found = counted(job, sets, families) else {
        used += 1
        fresh[used - 1]
      }

      prove job == jobs[start + at] and job.is_in(sets)
      proof if is_valid {
        over_a_gap(goal, next, sets, 0, plan.end_of(jobs, start + at), job.first())
        if not is_uncounted(job, sets, families) { family_covers(goal, found, sets, job) }
      }

      keep(job, sets, found, edit next, edit budget, proof_only(goal))
      if budget.has_refused { return next }
    }
  }

  proof if is_valid {
    over_a_gap(goal, next, sets, 0, plan.end_of(jobs, jobs.size), sets.size())
    children_are_all(goal, next, sets, 0, all_products)
  }

  next
}

// Adds the job's own sets from among those that were found, as far as the budget goes.
inline fn keep(
  job: Job,
  sets: Level,
  found: Level,
  edit next: Level,
  edit budget: Budget,
  goal: ProofOnly<Goal>,
) {
  spec is_valid = sets.is_sorted()
    and job.first() < job.end()
    and goal.are_children(old next, sets, 0, job.first())
    and goal.covers(found, sets, job.first(), job.end())
  claim next.set_size == old next.set_size
  claim if is_valid { goal.is_true(next) }
  claim if is_valid and not budget.has_refused { goal.are_children(next, sets, 0, job.end()) }

  // A family's sets may have come from several jobs.
  (first, end) = job.sets()
  from = if first == 0 { 0 } else { found.count_up_to(sets.set(first - 1)) }
  to = found.count_up_to(sets.set(end - 1))
  bought = budget.buy(to - from, work.price_of_keeping(next.set_size))
  next.append(found, from, from + bought)
  proof if is_valid {
    one_more_job(goal, old next, next, found, sets, first, end, from, from + bought, to)
  }
}

// Returns the sets of the next size that have the job's anchor, if they've been counted already.
fn counted(job: Job, sets: Level, families: [Family]) -> read Level? {
  families[job.anchor(sets)].levels.get(sets.set_size - 1)
}

// Returns as many of the first jobs as the budget could pay for, if they found nothing to keep.
fn Search.affordable(self, jobs: [Job], sets: Level, budget: Budget) -> [Job] {
  from jobs
  claim result.is_prefix_of(jobs)

  var trial = copy budget
  for at, job in jobs {
    if trial.buy(1, work.price_of_job(job, sets, @index)) == 0 { return jobs[..at] }
  }

  jobs
}

// Returns what each job finds.
fn Search.run_all(self, jobs: [Job], sets: Level, edit anchors: Anchors) -> List<Level> {
  spec goal = @goal()
  spec is_valid = @is_valid()
    and (old anchors).are_from(@index)
    and goal.is_closed(sets)
    and every job in jobs { job.is_in(sets) }
  claim result.size == jobs.size
  claim if is_valid { anchors.are_from(@index) }
  claim if is_valid {
    every at, found in result { goal.covers(found, sets, jobs[at].first(), jobs[at].end()) }
  }

  var all = List<Level>()
  while all.size < jobs.size {
    rest = jobs[all.size..]
    anchors.reach(@index, rest[0].anchor(sets))
    ready = rest[..rest.partition_point(job => job.anchor(sets) < anchors.end)]
    all.append(parallel.map(ready, job => @run_job(job, sets, anchors)))
  }

  all
}

fn Search.run_job(self, job: Job, sets: Level, anchors: Anchors) -> Level {
  spec goal = @goal()
  spec is_valid =
    @is_valid() and anchors.are_from(@index) and goal.is_closed(sets) and job.is_in(sets)
  claim if is_valid { goal.covers(result, sets, job.first(), job.end()) }

  var found = Level(sets.set_size + 1)
  anchor = job.anchor(sets)
  proof if is_valid { member_is_frequent(goal, sets.sets()[job.first()], anchor) }
  projection = @index.project(anchors, anchor, @limits.min_count)
  prove if is_valid { projection.is_for(anchor, goal.pile, goal.min_count) }
  for at, band in job.bands {
    spec done = if at == 0 { job.first() } else { Int(job.bands[at - 1].end) }

    proof if is_valid { over_a_gap(goal, found, sets, job.first(), done, band.first) }
    @run(band, sets, projection, edit found, proof_only(job.first()))
  }

  found
}

// Adds the frequent sets among the unions of the band's pairs. Those before it were paired from
// `first` on.
fn Search.run(
  self,
  band: Band,
  sets: Level,
  projection: Projection,
  edit found: Level,
  first: ProofOnly<Int>,
) {
  spec goal = @goal()
  spec anchor = anchor_at(sets, band.first)
  spec is_valid = band.is_in(sets)
    and goal.is_closed(sets)
    and projection.is_for(anchor, goal.pile, goal.min_count)
    and goal.are_children(old found, sets, first, band.first)
  claim if is_valid { goal.are_children(found, sets, first, band.end) }
  claim if is_valid and is_under(old found, anchor) { is_under(found, anchor) }

  // The anchor is on every column.
  common = sets.start_of(band.group)[1..].map(product => projection.row_of(product))
  members = List.filled_by(band.end - band.group, i => {
    projection.row_of(sets.last_product(band.group + i))
  })

  wanted = Wanted { least: @limits.min_count, totals: sets.counts[band.first..band.end] }
  counts = projection.rows.count_pairs(common, members, band.first - band.group, wanted)
  for later in band.first..band.end {
    invariant if is_valid { goal.are_children(found, sets, first, later) }

    own = counts.of(later - band.group)
    proof if is_valid {
      prove every earlier, count in own {
        goal.is_count_of(count, union_of(sets, later, band.group + earlier))
      } by {
        union_in_rows(goal, band, sets, projection, common, members, later, band.group + earlier)
      }
    }

    @add_unions(sets, band.group, later, own, edit found, first)
  }
}

// Adds the set's frequent unions with those before it in its group, which have these counts.
inline fn Search.add_unions(
  self,
  sets: Level,
  group: Size,
  later: Size,
  counts: [Size],
  edit found: Level,
  first: ProofOnly<Int>,
) {
  spec goal = @goal()
  spec is_valid = goal.is_closed(sets)
    and is_group(sets, group, later)
    and goal.are_children(old found, sets, first, later)
    and counts.size == later - group
    and every earlier, count in counts {
      goal.is_count_of(count, union_of(sets, later, group + earlier))
    }

  claim if is_valid { goal.are_children(found, sets, first, later + 1) }
  claim if is_valid and is_under(old found, anchor_at(sets, later)) {
    is_under(found, anchor_at(sets, later))
  }

  proof if is_valid { no_unions_yet(goal, found, sets, group, later, first) }
  for earlier, count in counts {
    spec had = found
    if count >= @limits.min_count {
      found.push(sets.set(later), sets.last_product(group + earlier), count)
    }

    proof if is_valid {
      one_more_union(goal, had, found, sets, first, group, later, group + earlier, count)
    }
  }

  proof if is_valid { all_unions(goal, found, sets, first, group, later) }
}
