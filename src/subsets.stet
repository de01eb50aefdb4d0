// For each set of one level, the sets of the level before that have one product fewer.
//
// A set is its parent and one more product, its last. Leaving out any other product gives a child
// of one of the parent's own subsets. Children are next to each other, so there's little to search.
part proofs/subsets

import parallel
import ./level { Level, parent_of }
import ./receipts { Product }

pub type Subsets {
  set_size: Size,
  indexes: List<Size>,

  // Where the children of each set of the level before begin, and where the last one's end.
  child_bounds: List<Size>,

  // The sets of the level before.
  pub readonly smaller: ProofOnly<List<List<Product>>>,
}

pub spec fn Subsets.get(self, index: Int, position: Int) -> Int {
  @indexes.get(index * @set_size + position) else -1
}

// Whether these give every subset of the level's sets, by its place in `smaller`.
pub spec fn Subsets.are_for(self, sets: Level) -> Bool {
  @set_size == sets.set_size
    and are_bounds(@child_bounds, @smaller, sets)
    and every index, set in sets.sets() {
      every position in 0..set.size { @smaller.get(@get(index, position)) == set.without(position) }
    }
}

// Whether `sets` could be the level after `parents`.
pub spec fn follows(sets: Level, parents: Level) -> Bool {
  sets.set_size == parents.set_size + 1
    and sets.is_sorted()
    and parents.is_sorted()
    and every set in sets.sets() { parents.sets().has(parent_of(set)) }
}

// The only subset of a single product is the empty set.
pub fn Subsets.of_singles(singles: Level) -> Subsets {
  claim if singles.set_size == 1 { result.are_for(singles) }

  Subsets {
    set_size: 1,
    indexes: List.filled(singles.size(), 0),
    child_bounds: [0, singles.size()],
    smaller: proof_only([[]]),
  }
}

// Item i is the index of the set that's left when this one loses its product i.
pub inline fn Subsets.of(self, index: Int) -> [Size] {
  claim result.size == @set_size,
    every position, subset in result { subset == @get(index, position) }

  @indexes[index * @set_size..(index + 1) * @set_size]
}

// Each core takes this many parents at a time.
const run_parents = 1024

// `parents` is the level that these subsets are for, and the result is for the next one.
pub fn Subsets.next(self, parents: Level, sets: Level) -> Subsets {
  spec is_valid = @are_for(parents) and follows(sets, parents)
  claim if is_valid { result.are_for(sets) and result.smaller == parents.sets() }

  size = sets.set_size
  child_bounds = child_bounds_of(parents, sets)
  runs = List.filled_by(parents.size().ceil_div(run_parents) + 1, run => {
    Int(child_bounds[min(run * run_parents, parents.size())]) * size
  })

  var indexes: List<Size> = List.filled(sets.size() * size, 0)
  parallel.parts(edit indexes, runs, (run, edit found) => {
    invariant if is_valid {
      has_subsets(
        indexes,
        parents,
        sets,
        0,
        child_bounds[min(run * run_parents, parents.size())],
        0,
      )
    }

    (first, end) = (run * run_parents, min((run + 1) * run_parents, parents.size()))
    @write_children(parents, sets, child_bounds, first, end, edit found)
  })

  Subsets { set_size: size, indexes, child_bounds, smaller: proof_only(parents.sets()) }
}

fn child_bounds_of(parents: Level, sets: Level) -> List<Size> {
  spec is_valid = follows(sets, parents)
  claim result.size == parents.size() + 1
  claim if is_valid { are_bounds(result, parents.sets(), sets) }

  var child_bounds: List<Size> = List.filled(parents.size(), 0)
  child_bounds.parallel_chunks(run_parents, (first, edit bounds) => {
    find_bounds(parents, sets, first, edit bounds)
  })

  child_bounds.push(sets.size())
  proof if is_valid { bounds_enclose(child_bounds, parents, sets) }
  child_bounds
}

// Writes where the children begin, for each parent from `first` on.
inline fn find_bounds(parents: Level, sets: Level, first: Size, edit bounds: [Size]) {
  require first + bounds.size <= parents.size()
  spec is_valid = follows(sets, parents)
  claim if is_valid {
    every i, bound in bounds { is_bound(bound, parents.sets()[first + i], sets) }
  }

  proof if is_valid { level.parents_are_sorted(sets) }
  var child = if first == 0 { 0 } else { sets.count_up_to(parents.set(first - 1)) }
  for i in 0..bounds.size {
    invariant if is_valid { is_past(child, parents, first + i, sets) }
    invariant if is_valid {
      every k in 0..i { is_bound(bounds[k], parents.sets()[first + k], sets) }
    }

    proof if is_valid { past_is_bound(child, parents, first + i, sets) }
    bounds[i] = child
    while child < sets.size() and sets.start_of(child) == parents.set(first + i) { child += 1 }
  }
}

// Writes the subsets for each child of the parents `first..end`.
inline fn Subsets.write_children(
  self,
  parents: Level,
  sets: Level,
  bounds: [Size],
  first: Size,
  end: Size,
  edit found: [Size],
) {
  require first <= end < bounds.size
  spec is_valid = @are_for(parents)
    and sets.set_size == parents.set_size + 1
    and are_bounds(bounds, parents.sets(), sets)
  claim if is_valid {
    has_subsets(found, parents, sets, bounds[first], bounds[end], 0)
  }

  size = sets.set_size
  for parent in first..end {
    invariant if is_valid {
      has_subsets(found, parents, sets, bounds[first], bounds[parent], 0)
    }

    for child in bounds[parent]..bounds[parent + 1] {
      invariant if is_valid { has_subsets(found, parents, sets, bounds[first], child, 0) }

      at = (child - bounds[first]) * size
      last = sets.last_product(child)
      spec set = sets.sets()[child]
      prove if is_valid { set == parents.sets()[parent] + [last] }
      for i, subset in @of(parent) {
        invariant if is_valid { has_subsets(found, parents, sets, bounds[first], child, i) }

        prove if is_valid {
          @smaller.get(subset) == parents.sets()[parent].without(i)
            and set.without(i) == parents.sets()[parent].without(i) + [last]
        }

        found[at + i] = @child_of(subset, last, parents)
      }

      found[at + size - 1] = parent
    }
  }
}

inline fn Subsets.child_of(self, parent: Size, last: Product, children: Level) -> Size {
  claim if are_bounds(@child_bounds, @smaller, children) {
    parent < @smaller.size and children.sets().get(result) == @smaller[parent] + [last]
  }

  // The commonest products are seldom missing, so the child is usually as far along as it can be.
  var low = @child_bounds[parent], high = min(low + last, @child_bounds[parent + 1] - 1)
  if high < low { panic("every subset was found too") }
  if children.last_product(high) == last { return high }
  while low < high {
    invariant @child_bounds[parent] <= low <= high < @child_bounds[parent + 1]

    middle = low + (high - low) / 2
    if children.last_product(middle) < last { low = middle + 1 } else { high = middle }
  }

  if children.last_product(low) != last { panic("every subset was found too") }
  low
}
