// Why a search that's refused no work keeps all that its jobs find, and stops only when it's done.
part of search

const all_products = 1 << 32

// The level is true, and has every frequent set of its size.
spec fn Goal.is_whole(self, sets: Level) -> Bool { @is_exact(sets, 0, all_products) }

// Only the last level can have sets missing. A single product's place is its number.
spec fn Goal.are_levels(self, levels: [Level], is_last_whole: Bool) -> Bool {
  levels.size > 0
    and (every product, set in levels[0].sets() { set[0] == product })
    and every at, sets in levels {
      sets.set_size == at + 1
        and @is_true(sets)
        and (@is_whole(sets) or (at == levels.size - 1 and not is_last_whole))
    }
}

spec fn Goal.has_none_from(self, size: Int) -> Bool {
  every set: Products { set.all.size < size or not @wants(set.all) }
}

spec fn Goal.are_families_from(self, families: [Family], first: Int) -> Bool {
  every at, family in families {
    0 <= first + at < all_products and family.is_for(u32(first + at), self)
  }
}

spec fn Goal.are_families(self, families: [Family]) -> Bool { @are_families_from(families, 0) }

spec fn Search.is_like(self, other: Search) -> Bool {
  @limits == other.limits
    and @index.layout == other.index.layout
    and @index.pile() == other.index.pile()
}

// The level has the frequent products among the first `end`, which come before any others.
spec fn are_singles(level: Level, counts: [Size], end: Int, min_count: Int) -> Bool {
  require end <= counts.size

  level.counts.size <= end
    and (every product, set in level.sets() {
      set[0] == product
        and level.counts[product] == counts[product]
        and counts[product] >= min_count
    })
    and every product in level.counts.size..end { counts[product] < min_count }
}

proof fn singles_are_exact(goal: Goal, receipts: Receipts, level: Level) {
  require goal.min_count >= 1, is_read(receipts, goal.pile), level.set_size == 1
  require are_singles(level, receipts.counts, receipts.counts.size, goal.min_count)
  claim goal.are_levels([level], true)
  claim every product: Product { product < level.counts.size or not goal.wants([product]) }
  claim if level.counts.size < 2 { goal.has_none_from(2) }

  prove every set: Products {
    if goal.wants(set.all) { set.all[0] < level.counts.size }
  }

  prove every set: Products {
    if set.all.size == 1 and goal.wants(set.all) { level.sets()[set.all[0]] == set.all }
  }

  prove every set: Products {
    if set.all.size >= 2 and goal.wants(set.all) { set.all[0] > set.all[1] }
  }
}

proof fn none_is_larger(goal: Goal, sets: Level) {
  require goal.is_whole(sets), sets.counts.size == 0
  claim goal.has_none_from(sets.set_size)

  prove every set: Products {
    if set.all.size >= sets.set_size { not goal.wants(set.all) }
  } by {
    start = Products { all: set.all[..sets.set_size] }
    prove not goal.wants(start.all)
  }
}

proof fn levels_are_found(goal: Goal, found: Found, limits: Limits) {
  spec levels = found.levels

  require goal.min_count == limits.min_count,
    goal.are_levels(levels, found.is_complete),
    levels.size <= limits.max_size
  require not found.is_complete
    or levels.size == limits.max_size
    or goal.has_none_from(levels.size + 1)

  claim found.is_true(goal.pile, limits), rules.are_true(levels, goal.pile)
  claim found.has_all(
    goal.pile,
    limits,
    if found.is_complete { limits.max_size } else { levels.size - 1 },
  )

  prove every at in 1..levels.size {
    every set in levels[at].sets() { levels[at - 1].sets().has(parent_of(set)) }
  } by {
    start_is_frequent(goal, set, at)
  }
}

// It has just the frequent pairs of the anchors before `end`.
spec fn Goal.has_pairs_before(self, pairs: Level, end: Int) -> Bool {
  pairs.set_size == 2 and @is_exact(pairs, 0, end) and every set in pairs.sets() { set[0] < end }
}

// The only single product that can be in a gap is the commonest, which anchors nothing.
proof fn over_a_single(goal: Goal, pairs: Level, singles: Level, from: Int, to: Int) {
  require singles.set_size == 1, goal.has_pairs_before(pairs, from), plan.is_gap(singles, from, to)
  claim goal.has_pairs_before(pairs, to)
}

// `joined` is `had`, and then the sets `from..to` of `later`.
spec fn is_joined(had: Level, joined: Level, later: Level, from: Int, to: Int) -> Bool {
  0 <= from <= to <= later.counts.size
    and joined.set_size == had.set_size
    and joined.sets() == had.sets() + later.sets()[from..to]
    and joined.counts == had.counts + later.counts[from..to]
}

proof fn joined_is_true(goal: Goal, had: Level, joined: Level, later: Level, from: Int, to: Int) {
  require is_joined(had, joined, later, from, to), goal.is_true(had), goal.is_true(later)
  require every set in had.sets() {
    every at in from..to { set < later.sets()[at] }
  }

  claim goal.is_true(joined), every set in had.sets() { joined.sets().has(set) }
  claim every at in from..to { joined.sets().has(later.sets()[at]) }
}

proof fn one_more_anchor(
  goal: Goal,
  had: Level,
  pairs: Level,
  found: Level,
  anchor: Product,
  bought: Int,
) {
  require goal.has_pairs_before(had, anchor),
    found.set_size == 2,
    goal.is_family(found, anchor),
    is_joined(had, pairs, found, 0, bought)
  claim goal.is_true(pairs)
  claim if bought == found.counts.size { goal.has_pairs_before(pairs, anchor + 1) }
}

proof fn no_rarer_anchor(goal: Goal, pairs: Level, products: Int) {
  require goal.has_pairs_before(pairs, products),
    every product: Product { product < products or not goal.wants([product]) }
  claim goal.is_whole(pairs)

  prove every set: Products {
    if goal.wants(set.all) { set.all[0] < products }
  } by {
    member_is_frequent(goal, set.all, set.all[0])
  }
}

proof fn whole_is_closed(goal: Goal, sets: Level) {
  require sets.set_size >= 2, goal.is_whole(sets)
  claim goal.is_closed(sets)
}

spec fn is_uncounted(job: Job, sets: Level, families: [Family]) -> Bool {
  families.get(anchor_at(sets, job.first())) is some(family) and family.levels.size < sets.set_size
}

// If an item passes, it's in the filtered start of the list just where the count so far says.
proof fn place_among_kept(jobs: [Job], size: Int, at: Int, is_kept: fn(Job) -> Bool) {
  require 0 <= size <= jobs.size, 0 <= at < jobs.size
  claim if is_kept(jobs[at]) {
    if at < size {
      jobs[..size].filter(is_kept).get(jobs[..at].count(is_kept)) == jobs[at]
    } else {
      jobs[..size].filter(is_kept).size <= jobs[..at].count(is_kept)
    }
  }

  if at < size {
    prove jobs[..size] == jobs[..at] + [jobs[at]] + jobs[at + 1..size]
  } else {
    prove jobs[..at] == jobs[..size] + jobs[size..at]
  }
}

proof fn family_covers(goal: Goal, found: Level, sets: Level, job: Job) {
  require job.is_in(sets),
    goal.is_closed(sets),
    found.set_size == sets.set_size + 1,
    goal.is_family(found, anchor_at(sets, job.first()))
  claim goal.covers(found, sets, job.first(), job.end())

  plan.job_has_one_anchor(job, sets)
}

// The sets `from..to` of `found` are the children of `first..end`, and those before `stop` are
// kept.
proof fn one_more_job(
  goal: Goal,
  had: Level,
  next: Level,
  found: Level,
  sets: Level,
  first: Int,
  end: Int,
  from: Int,
  stop: Int,
  to: Int,
) {
  require sets.is_sorted(),
    first < end,
    goal.are_children(had, sets, 0, first),
    goal.covers(found, sets, first, end)
  require is_joined(had, next, found, from, stop), stop <= to <= found.counts.size
  require every at, set in found.sets() {
    (at < from) == (first > 0 and parent_of(set) <= sets.sets()[first - 1])
  }

  require every at, set in found.sets() { (at < to) == (parent_of(set) <= sets.sets()[end - 1]) }
  claim goal.is_true(next)
  claim if stop == to { goal.are_children(next, sets, 0, end) }

  prove every set in had.sets() {
    every at in from..stop { set < found.sets()[at] }
  } by {
    level.order_by_parent(set, found.sets()[at])
  }

  joined_is_true(goal, had, next, found, from, stop)
  if stop == to {
    prove every index in 0..end {
      every product: Product {
        if goal.wants(sets.sets()[index] + [product]) {
          next.sets().has(sets.sets()[index] + [product])
        }
      }
    } by {
      child = sets.sets()[index] + [product]
      prove parent_of(child) == sets.sets()[index] and sets.sets()[index] <= sets.sets()[end - 1]
      prove index < first or first == 0 or sets.sets()[first - 1] < sets.sets()[index]
      child_is_there(
        goal,
        if index < first { had } else { found },
        sets.sets()[index],
        product,
        child,
      )
    }

    prove first == 0 or sets.sets()[first - 1] < sets.sets()[end - 1]
  }
}
