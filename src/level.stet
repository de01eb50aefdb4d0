// The frequent sets of one size, with their counts.
import ./receipts { Product }

pub type SetSize = Int where it >= 1, "must be at least 1"

// A set lists its rarest product first, and so its numbers decrease. The sets are in dictionary
// order, which puts those that differ only in their last product next to each other.
pub type Level {
  pub readonly set_size: SetSize,
  pub readonly counts: List<Size> = [],
  products: List<Product> = [],
}

pub fn Level.new(set_size: SetSize) -> Level { Level { set_size } }

pub fn Level.size(self) -> Size { @counts.size }

pub fn Level.set(self, index: Int) -> [Product] {
  @products[index * @set_size..(index + 1) * @set_size]
}

pub inline fn Level.prefetch(self, index: Size) { @products.prefetch(index * @set_size) }

// Returns all of a set's products but the last.
pub fn Level.start_of(self, index: Int) -> [Product] { @set(index)[..@set_size - 1] }

pub fn Level.last_product(self, index: Int) -> Product { @set(index)[@set_size - 1] }

// Adds the set of `start` and `last`, which has to come after all the others.
pub fn Level.push(edit self, start: [Product], last: Product, count: Size) {
  require start.size + 1 == @set_size

  @products.extend(start)
  @products.push(last)
  @counts.push(count)
}

// Adds the sets `from..to` of `later`, which have to come after all the others.
pub fn Level.append(edit self, later: Level, from: Size, to: Size) {
  require later.set_size == @set_size, from <= to <= later.size()

  @products.extend(later.products[from * @set_size..to * @set_size])
  @counts.extend(later.counts[from..to])
}

// Returns how many sets have a start that's no later than this one.
pub fn Level.count_up_to(self, start: [Product]) -> Size {
  var low: Size = 0, high = @size()
  while low < high {
    middle = low + (high - low) / 2
    if @start_of(middle) <= start { low = middle + 1 } else { high = middle }
  }

  low
}
