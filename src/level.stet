// The frequent sets of one size, with their counts.
import ./by_hand { Receipt }
import ./receipts { Product }

pub type SetSize = Int where it >= 1, "must be at least 1"

// A set lists its rarest product first, and so its numbers decrease. The sets are in dictionary
// order, which puts those that differ only in their last product next to each other.
pub type Level {
  pub readonly set_size: SetSize,
  pub readonly counts: List<Size> = [],
  products: List<Product> = [],
}
  claim @products.size == @counts.size * @set_size

pub spec fn Level.sets(self) -> List<List<Product>> {
  opaque

  claim result.size == @counts.size, every set in result { set.size == @set_size }

  range_list(0, @counts.size)
    .map(index => @products.slice(index * @set_size, (index + 1) * @set_size) else [])
}

pub spec fn Level.is_sorted(self) -> Bool {
  every j in 0..@counts.size {
    every i in 0..j { @sets()[i] < @sets()[j] }
  }
}

// The sets are in order, so none is repeated. Each has its true count, which reaches the minimum.
pub spec fn Level.is_true(self, pile: [Receipt], min_count: Int) -> Bool {
  @is_sorted() and every index, set in @sets() {
    by_hand.is_set(set)
      and @counts[index] == by_hand.count(pile, set)
      and @counts[index] >= min_count
  }
}

// All of a set's products but the last.
pub spec fn parent_of(set: [Product]) -> [Product] { set[..max(set.size - 1, 0)] }

// Sets are in the order of their parents, and then of their last products.
pub proof fn order_by_parent(a: [Product], b: [Product]) {
  require a.size == b.size, a.size > 0
  claim (a < b)
    == (parent_of(a) < parent_of(b)
      or (parent_of(a) == parent_of(b) and a[a.size - 1] < b[b.size - 1]))
}

pub proof fn parents_are_sorted(level: Level) {
  require level.is_sorted()
  claim every j in 0..level.counts.size {
    every i in 0..j { parent_of(level.sets()[i]) <= parent_of(level.sets()[j]) }
  }
}

pub fn Level.new(set_size: SetSize) -> Level { Level { set_size } }

pub fn Level.size(self) -> Size { @counts.size }

pub fn Level.set(self, index: Int) -> [Product] {
  claim 0 <= index < @size() and result == @sets()[index]

  @products[index * @set_size..(index + 1) * @set_size]
}

pub inline fn Level.prefetch(self, index: Size) { @products.prefetch(index * @set_size) }

// Returns all of a set's products but the last.
pub fn Level.start_of(self, index: Int) -> [Product] {
  claim 0 <= index < @size() and result == parent_of(@sets()[index])

  @set(index)[..@set_size - 1]
}

pub fn Level.last_product(self, index: Int) -> Product {
  claim 0 <= index < @size() and result == @sets()[index][@set_size - 1]

  @set(index)[@set_size - 1]
}

// Adds the set of `start` and `last`, which has to come after all the others.
pub fn Level.push(edit self, start: [Product], last: Product, count: Size) {
  require start.size + 1 == @set_size
  claim @sets() == (old self).sets() + [start + [last]], @counts == old @counts + [count]

  @products.extend(start)
  @products.push(last)
  @counts.push(count)
}

// Adds the sets `from..to` of `later`, which have to come after all the others.
pub fn Level.append(edit self, later: Level, from: Size, to: Size) {
  require later.set_size == @set_size, from <= to <= later.size()
  claim @sets() == (old self).sets() + later.sets()[from..to],
    @counts == old @counts + later.counts[from..to]

  @products.extend(later.products[from * @set_size..to * @set_size])
  @counts.extend(later.counts[from..to])
  proof sets_are_joined(old self, self, later.products[from * @set_size..to * @set_size], to - from)
}

// Returns how many sets have a start that's no later than this one.
pub fn Level.count_up_to(self, start: [Product]) -> Size {
  claim result <= @size()
  claim if @is_sorted() {
    every index, set in @sets() { (index < result) == (parent_of(set) <= start) }
  }

  proof if @is_sorted() { parents_are_sorted(self) }
  var low: Size = 0, high = @size()
  while low < high {
    invariant if @is_sorted() {
      every index, set in @sets() {
        if parent_of(set) <= start { index < high } else { index >= low }
      }
    }

    middle = low + (high - low) / 2
    if @start_of(middle) <= start { low = middle + 1 } else { high = middle }
  }

  low
}

proof fn sets_are_joined(before: Level, after: Level, added: [Product], count: Int) {
  require after.set_size == before.set_size, after.products == before.products + added
  require count >= 0, after.counts.size == before.counts.size + count
  claim every i in 0..before.counts.size { after.sets()[i] == before.sets()[i] }

  claim every i in 0..count {
    after.sets()[before.counts.size + i] == added[i * before.set_size..(i + 1) * before.set_size]
  }
}
