// For each set of one level, the sets of the level before that have one product fewer.
//
// A set is its parent and one more product, its last. Leaving out any other product gives a child
// of one of the parent's own subsets. Children are next to each other, so there's little to search.
import parallel
import ./level { Level }
import ./receipts { Product }

pub type Subsets {
  set_size: Size,
  indexes: List<Size>,

  // Where the children of each set of the level before begin, and where the last one's end.
  child_bounds: List<Size>,
}

// The only subset of a single product is the empty set.
pub fn Subsets.of_singles(singles: Level) -> Subsets {
  Subsets {
    set_size: 1,
    indexes: List.filled(singles.size(), 0),
    child_bounds: [0, singles.size()],
  }
}

// Item i is the index of the set that's left when this one loses its product i.
pub inline fn Subsets.of(self, index: Int) -> [Size] {
  @indexes[index * @set_size..(index + 1) * @set_size]
}

// Each core takes this many parents at a time.
const run_parents = 1024

// `parents` is the level that these subsets are for, and the result is for the next one.
pub fn Subsets.next(self, parents: Level, sets: Level) -> Subsets {
  size = sets.set_size
  var child_bounds: List<Size> = List.filled(parents.size() + 1, sets.size())
  child_bounds[..parents.size()].parallel_chunks(run_parents, (first, edit bounds) => {
    var child = if first == 0 { 0 } else { sets.count_up_to(parents.set(first - 1)) }
    for i, edit bound in bounds {
      bound = child
      while child < sets.size() and sets.start_of(child) == parents.set(first + i) { child += 1 }
    }
  })

  runs = List.filled_by(parents.size().ceil_div(run_parents) + 1, run => {
    Int(child_bounds[min(run * run_parents, parents.size())]) * size
  })

  var indexes: List<Size> = List.filled(sets.size() * size, 0)
  parallel.parts(edit indexes, runs, (run, edit found) => {
    var at: Size = 0
    for parent in run * run_parents..min((run + 1) * run_parents, parents.size()) {
      for child in child_bounds[parent]..child_bounds[parent + 1] {
        last = sets.last_product(child)
        for i, subset in @of(parent) { found[at + i] = @child_of(subset, last, parents) }
        found[at + size - 1] = parent
        at += size
      }
    }
  })

  Subsets { set_size: size, indexes, child_bounds }
}

inline fn Subsets.child_of(self, parent: Size, last: Product, children: Level) -> Size {
  // The commonest products are seldom missing, so the child is usually as far along as it can be.
  var low = @child_bounds[parent], high = min(low + last, @child_bounds[parent + 1] - 1)
  if children.last_product(high) == last { return high }
  while low < high {
    middle = low + (high - low) / 2
    if children.last_product(middle) < last { low = middle + 1 } else { high = middle }
  }

  if children.last_product(low) != last { panic("every subset was found too") }
  low
}
