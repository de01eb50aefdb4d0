// Why pairing the sets of each group finds every frequent set of the next size, once and in order.
part of search

// What a search is looking for.
spec data Goal { pile: List<Receipt>, min_count: Int }

spec fn Search.goal(self) -> Goal { Goal { pile: @index.pile(), min_count: @limits.min_count } }

// Its index is true of the pile, and has every frequent product.
spec fn Search.is_valid(self) -> Bool {
  @index.is_sound() and every product: Product {
    product < @index.layout.products or not @goal().wants([product])
  }
}

spec fn Goal.wants(self, set: [Product]) -> Bool { by_hand.is_frequent(@pile, set, @min_count) }

spec fn Goal.is_true(self, sets: Level) -> Bool { sets.is_true(@pile, @min_count) }

// The level is true, and has every frequent set of its size whose anchor is in `first..end`.
spec fn Goal.is_exact(self, sets: Level, first: Int, end: Int) -> Bool {
  @is_true(sets) and every set: Products {
    if set.all.size == sets.set_size and first <= set.all[0] < end and @wants(set.all) {
      sets.sets().has(set.all)
    }
  }
}

spec fn is_under(sets: Level, anchor: Product) -> Bool {
  every set in sets.sets() { set[0] == anchor }
}

spec fn anchor_at(sets: Level, index: Int) -> Product {
  if sets.sets().get(index) is some(set) { set[0] } else { 0 }
}

spec fn Goal.is_family(self, sets: Level, anchor: Product) -> Bool {
  @is_exact(sets, anchor, anchor + 1) and is_under(sets, anchor)
}

spec fn Goal.are_family(self, levels: [Level], anchor: Product) -> Bool {
  every at, sets in levels { sets.set_size == at + 2 and @is_family(sets, anchor) }
}

spec fn Family.is_for(self, anchor: Product, goal: Goal) -> Bool {
  @levels.size > 0 and goal.are_family(@levels, anchor)
}

spec fn Goal.has_children(self, next: Level, parent: [Product]) -> Bool {
  every product: Product {
    if @wants(parent + [product]) { next.sets().has(parent + [product]) }
  }
}

// Each of its groups is whole.
spec fn Goal.is_closed(self, sets: Level) -> Bool {
  sets.set_size >= 2
    and @is_true(sets)
    and every set in sets.sets() { @has_children(sets, parent_of(set)) }
}

// `next` is true, and has the frequent children of the sets `first..end`.
spec fn Goal.covers(self, next: Level, sets: Level, first: Int, end: Int) -> Bool {
  next.set_size == sets.set_size + 1
    and @is_true(next)
    and 0 <= first <= end <= sets.counts.size
    and every index in first..end { @has_children(next, sets.sets()[index]) }
}

// It has no children of later sets.
spec fn Goal.are_children(self, next: Level, sets: Level, first: Int, end: Int) -> Bool {
  @covers(next, sets, first, end)
    and every set in next.sets() { end > 0 and parent_of(set) <= sets.sets()[end - 1] }
}

proof fn member_is_frequent(goal: Goal, set: [Product], product: Product) {
  require goal.wants(set), set.has(product)
  claim goal.wants([product])
}

proof fn start_is_frequent(goal: Goal, set: [Product], size: Int) {
  require goal.wants(set), 0 < size <= set.size
  claim goal.wants(set[..size])
}

// Leaving out a frequent set's last product but one gives a set that's earlier in the same group.
proof fn has_a_sibling(goal: Goal, sets: Level, group: Int, later: Int, product: Product) {
  require goal.is_closed(sets),
    is_group(sets, group, later),
    goal.wants(sets.sets()[later] + [product])
  claim any earlier in group..later {
    union_of(sets, later, earlier) == sets.sets()[later] + [product]
  }

  set = sets.sets()[later]
  sibling = parent_of(set) + [product]
  by_hand.subset_is_as_common(goal.pile, sibling, set + [product])
  prove (set + [product])[set.size - 1] > (set + [product])[set.size]
  prove every j in 0..sibling.size {
    sibling[j] == (set + [product])[if j < set.size - 1 { j } else { j + 1 }]
  }

  prove goal.wants(sibling) and sets.sets().has(sibling)
  level.order_by_parent(sibling, set)
  level.parents_are_sorted(sets)
  if sets.sets().find(sibling) is some(earlier) {
    prove earlier < later and parent_of(sets.sets()[earlier]) == parent_of(sets.sets()[group])
    prove earlier >= group
  }
}

proof fn over_a_gap(goal: Goal, next: Level, sets: Level, first: Int, from: Int, to: Int) {
  require goal.is_closed(sets),
    goal.are_children(next, sets, first, from),
    plan.is_gap(sets, from, to)
  claim goal.are_children(next, sets, first, to)

  prove every index in from..to {
    every product: Product { not goal.wants(sets.sets()[index] + [product]) }
  } by {
    if goal.wants(sets.sets()[index] + [product]) {
      has_a_sibling(goal, sets, index, index, product)
    }
  }

  prove from == 0 or sets.sets()[from - 1] <= sets.sets()[to - 1]
}

proof fn child_is_there(
  goal: Goal,
  next: Level,
  parent: [Product],
  product: Product,
  set: [Product],
) {
  require goal.has_children(next, parent), set == parent + [product], goal.wants(set)
  claim next.sets().has(set)

  prove goal.wants(parent + [product])
}

proof fn children_are_all(goal: Goal, next: Level, sets: Level, first: Int, end: Int) {
  require goal.is_exact(sets, first, end), goal.covers(next, sets, 0, sets.counts.size)
  claim goal.is_exact(next, first, end)

  prove every set: Products {
    if set.all.size == next.set_size and first <= set.all[0] < end and goal.wants(set.all) {
      next.sets().has(set.all)
    }
  } by {
    parent = Products { all: set.all[..sets.set_size] }
    product = set.all[sets.set_size]
    child_is_there(goal, next, parent.all, product, set.all)
  }
}

// The sets `group..=later` are the start of a group.
spec fn is_group(sets: Level, group: Int, later: Int) -> Bool {
  group <= later < sets.counts.size
    and plan.leads(sets, group)
    and every index in group..later + 1 {
      parent_of(sets.sets()[index]) == parent_of(sets.sets()[group])
    }
}

spec fn last_at(sets: Level, index: Int) -> Product {
  if sets.sets().get(index) is some(set) { set[set.size - 1] } else { 0 }
}

spec fn union_of(sets: Level, later: Int, earlier: Int) -> List<Product> {
  (sets.sets().get(later) else []) + [last_at(sets, earlier)]
}

// The count is exact, unless neither it nor the true one reaches the minimum.
spec fn Goal.is_count_of(self, count: Int, set: [Product]) -> Bool {
  count == by_hand.count(@pile, set) or count < by_hand.count(@pile, set) < @min_count
}

// It has the children of the sets before `later`, and that one's unions with those before `end`.
spec fn Goal.has_unions(
  self,
  found: Level,
  sets: Level,
  first: Int,
  group: Int,
  later: Int,
  end: Int,
) -> Bool {
  @covers(found, sets, first, later)
    and (every earlier in group..end {
      if @wants(union_of(sets, later, earlier)) { found.sets().has(union_of(sets, later, earlier)) }
    })
    and every set in found.sets() { set < union_of(sets, later, end) }
}

proof fn no_unions_yet(goal: Goal, found: Level, sets: Level, group: Int, later: Int, first: Int) {
  require goal.is_closed(sets),
    is_group(sets, group, later),
    goal.are_children(found, sets, first, later)
  claim goal.has_unions(found, sets, first, group, later, group)

  prove every set in found.sets() { set < union_of(sets, later, group) } by {
    prove parent_of(union_of(sets, later, group)) == sets.sets()[later]
      and parent_of(set) < sets.sets()[later]
    level.order_by_parent(set, union_of(sets, later, group))
  }
}

// `sets` is `had` with a set added at the end, if its count reaches the minimum.
spec fn Goal.has_weighed(self, had: Level, sets: Level, set: [Product], count: Int) -> Bool {
  sets.set_size == had.set_size
    and if count >= @min_count {
      sets.sets() == had.sets() + [set]
        and sets.counts.size == had.counts.size + 1
        and had.counts.is_prefix_of(sets.counts)
        and sets.counts[had.counts.size] == count
    } else {
      sets.sets() == had.sets() and sets.counts == had.counts
    }
}

proof fn one_more_set(goal: Goal, had: Level, sets: Level, set: [Product], count: Int) {
  require goal.is_true(had),
    goal.has_weighed(had, sets, set, count),
    by_hand.is_set(set),
    set.size > 0,
    goal.is_count_of(count, set)
  require every earlier in had.sets() { earlier < set }
  claim goal.is_true(sets), every earlier in had.sets() { sets.sets().has(earlier) }
  claim if goal.wants(set) { sets.sets().has(set) }
  claim every other in sets.sets() { other <= set }
}

proof fn one_more_union(
  goal: Goal,
  had: Level,
  found: Level,
  sets: Level,
  first: Int,
  group: Int,
  later: Int,
  earlier: Int,
  count: Int,
) {
  spec union = union_of(sets, later, earlier)

  require goal.is_closed(sets), is_group(sets, group, later), group <= earlier < later
  require goal.has_unions(had, sets, first, group, later, earlier),
    goal.is_count_of(count, union),
    goal.has_weighed(had, found, union, count)

  claim goal.has_unions(found, sets, first, group, later, earlier + 1)

  level.order_by_parent(sets.sets()[earlier], sets.sets()[later])
  level.order_by_parent(sets.sets()[earlier], sets.sets()[earlier + 1])
  prove last_at(sets, earlier) < last_at(sets, later) and by_hand.is_set(sets.sets()[later])
  prove by_hand.is_set(union)
  one_more_set(goal, had, found, union, count)
  prove union < union_of(sets, later, earlier + 1)
}

proof fn all_unions(goal: Goal, found: Level, sets: Level, first: Int, group: Int, later: Int) {
  require goal.is_closed(sets),
    is_group(sets, group, later),
    goal.has_unions(found, sets, first, group, later, later)
  claim goal.are_children(found, sets, first, later + 1)

  prove every product: Product {
    if goal.wants(sets.sets()[later] + [product]) {
      found.sets().has(sets.sets()[later] + [product])
    }
  } by {
    has_a_sibling(goal, sets, group, later, product)
  }
}

spec fn is_row_for(projection: Projection, row: Row, product: Product) -> Bool {
  if product < staples { row == product } else { projection.products.get(row) == product }
}

spec fn are_rows_of(
  band: Band,
  sets: Level,
  projection: Projection,
  common: [Row],
  members: [Row],
) -> Bool {
  require band.is_in(sets)

  common.size == sets.set_size - 2
    and members.size == band.end - band.group
    and (every at, row in common { is_row_for(projection, row, sets.sets()[band.group][at + 1]) })
    and every at, row in members { is_row_for(projection, row, last_at(sets, band.group + at)) }
}

// The rows stand for the set's products after its anchor.
proof fn set_in_rows(goal: Goal, projection: Projection, set: [Product], rows: [Row]) {
  require set.size == rows.size + 1,
    rows.size > 0,
    rows.size <= 1 << 48,
    projection.is_for(set[0], goal.pile, goal.min_count)
  require every at, row in rows {
    set[at + 1] < set[0] and is_row_for(projection, row, set[at + 1])
  }

  claim projection.rows.count(rows) == by_hand.count(goal.pile, set)

  prove rows[0] < projection.products.size - 1 and projection.can_count(rows)
}

proof fn union_in_rows(
  goal: Goal,
  band: Band,
  sets: Level,
  projection: Projection,
  common: [Row],
  members: [Row],
  later: Int,
  earlier: Int,
) {
  require band.is_in(sets),
    goal.is_closed(sets),
    projection.is_for(anchor_at(sets, band.first), goal.pile, goal.min_count)
  require are_rows_of(band, sets, projection, common, members),
    band.group <= earlier < later < band.end

  spec own = members[later - band.group]
  claim projection.rows.count(common + [own]) == sets.counts[later]
  claim projection.rows.count(common + [own, members[earlier - band.group]])
    == by_hand.count(goal.pile, union_of(sets, later, earlier))

  (set, other, leader) = (sets.sets()[later], sets.sets()[earlier], sets.sets()[band.group])

  set_in_rows(goal, projection, set, common + [own])
  set_in_rows(
    goal,
    projection,
    union_of(sets, later, earlier),
    common + [own, members[earlier - band.group]],
  )
}

proof fn pair_in_rows(projection: Projection, anchor: Product, goal: Goal, last: Row, row: Row) {
  require projection.is_for(anchor, goal.pile, goal.min_count),
    last == projection.products.size - 1,
    row < last
  claim projection.rows.count([last, row])
    == by_hand.count(goal.pile, [anchor, projection.products[row]])

  rows: List<Row> = [last, row]
  (pair, counted) = ([anchor, projection.products[row]], [anchor] + projection.products_at(rows))
  by_hand.subset_is_as_common(goal.pile, pair, counted)
}

// The partners are in order, have these counts with the anchor, and include all that are frequent.
spec fn Goal.are_partners(self, anchor: Product, counts: [Size], partners: [Product]) -> Bool {
  counts.size == partners.size
    and part.is_increasing(partners)
    and (every at, partner in partners {
      partner < anchor and counts[at] == by_hand.count(@pile, [anchor, partner])
    })
    and every product: Product {
      if product < anchor and by_hand.count(@pile, [anchor, product]) >= @min_count {
        partners.has(product)
      }
    }
}

spec fn Goal.has_pairs(self, pairs: Level, anchor: Product, partners: [Product]) -> Bool {
  pairs.set_size == 2
    and @is_true(pairs)
    and (every set in pairs.sets() { set[0] == anchor and partners.has(set[1]) })
    and every partner in partners {
      if @wants([anchor, partner]) { pairs.sets().has([anchor, partner]) }
    }
}

proof fn one_more_pair(
  goal: Goal,
  had: Level,
  pairs: Level,
  anchor: Product,
  counts: [Size],
  partners: [Product],
  at: Int,
) {
  require goal.are_partners(anchor, counts, partners),
    0 <= at < partners.size,
    goal.has_pairs(had, anchor, partners[..at])
  require goal.has_weighed(had, pairs, [anchor, partners[at]], counts[at])
  claim goal.has_pairs(pairs, anchor, partners[..at + 1])
}

proof fn all_pairs(goal: Goal, pairs: Level, anchor: Product, counts: [Size], partners: [Product]) {
  require goal.are_partners(anchor, counts, partners), goal.has_pairs(pairs, anchor, partners)
  claim goal.is_family(pairs, anchor)

  prove every set: Products {
    if set.all.size == 2 and set.all[0] == anchor and goal.wants(set.all) {
      pairs.sets().has(set.all)
    }
  } by {
    prove partners.has(set.all[1])
  }
}
