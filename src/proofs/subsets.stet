// Why each set's subsets are where they're looked for.
part of subsets

// The bounds cut the sets into each parent's children.
spec fn are_bounds(bounds: [Size], parents: [List<Product>], sets: Level) -> Bool {
  bounds.size == parents.size + 1
    and bounds[0] == 0
    and bounds[parents.size] == sets.counts.size
    and (every j in 0..bounds.size {
      every i in 0..j { bounds[i] <= bounds[j] }
    })
    and every at, parent in parents {
      every child in bounds[at]..bounds[at + 1] {
        sets.sets().get(child) is some(set) and parent_of(set) == parent
      }
    }
}

// The sets before the bound are those whose parents come before this one.
spec fn is_bound(bound: Int, parent: [Product], sets: Level) -> Bool {
  0 <= bound <= sets.counts.size
    and every index, set in sets.sets() { (index < bound) == (parent_of(set) < parent) }
}

// The sets before `child` are the children of the first `end` parents.
spec fn is_past(child: Int, parents: Level, end: Int, sets: Level) -> Bool {
  require 0 <= end <= parents.counts.size

  every index, set in sets.sets() {
    (index < child) == (end > 0 and parent_of(set) <= parents.sets()[end - 1])
  }
}

proof fn past_is_bound(child: Int, parents: Level, end: Int, sets: Level) {
  require 0 <= end < parents.counts.size,
    0 <= child <= sets.counts.size,
    follows(sets, parents),
    is_past(child, parents, end, sets)
  claim is_bound(child, parents.sets()[end], sets)
}

proof fn bounds_enclose(bounds: [Size], parents: Level, sets: Level) {
  require follows(sets, parents),
    bounds.size == parents.counts.size + 1,
    bounds[bounds.size - 1] == sets.counts.size
  require every at, parent in parents.sets() { is_bound(bounds[at], parent, sets) }
  claim are_bounds(bounds, parents.sets(), sets)

  prove if sets.counts.size > 0 { parents.sets().has(parent_of(sets.sets()[0])) }
  prove every j in 0..parents.counts.size {
    every i in 0..j { bounds[i] <= bounds[j] }
  } by {
    prove if bounds[j] < sets.counts.size { parents.sets()[j] <= parent_of(sets.sets()[bounds[j]]) }
  }
}

// `found` has the subsets of the sets `from..to`, and some of the next one's.
spec fn has_subsets(
  found: [Size],
  parents: Level,
  sets: Level,
  from: Int,
  to: Int,
  more: Int,
) -> Bool {
  every index, set in sets.sets() {
    every position in 0..sets.set_size {
      if from <= index and (index < to or (index == to and position < more)) {
        found.get((index - from) * sets.set_size + position) is some(subset)
          and parents.sets().get(subset) == set.without(position)
      }
    }
  }
}
