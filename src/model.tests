// A slow and obvious version of the spec. It calls nothing of the program's, and has no bit rows.
import random

pub type Basket = List<Text>

// Each key is a set's names, sorted.
pub type SetCounts = Map<List<Text>, Int>

pub fn count_of(baskets: [Basket], set: [Text]) -> Int {
  baskets.count(basket => set.all(name => basket.has(name)))
}

// Returns every choice of up to `max_size` of the names, including the empty one.
pub fn subsets(names: [Text], max_size: Int) -> List<List<Text>> {
  var all: List<List<Text>> = [[]]
  for name in names {
    for i in 0..all.size {
      if all[i].size < max_size { all.push(all[i] + [copy name]) }
    }
  }

  all
}

// Tallies every subset of every basket.
pub fn frequent_sets(baskets: [Basket], min_count: Int, max_size: Int) -> SetCounts {
  var counts = SetCounts()
  for basket in baskets {
    for set in subsets(Set.of(basket).keys().sorted(), max_size) { counts.increment(set) }
  }

  counts.retain((set, count) => set.size >= 1 and count >= min_count)
  counts
}

// Returns each (premise, product) that predicts better than every part of its premise does, down to
// the empty part. The sets have to come from these baskets.
pub fn useful_rules(baskets: [Basket], sets: SetCounts) -> List<(List<Text>, Text)> {
  var rules = List<(List<Text>, Text)>()
  for set, together in sets {
    for product in set {
      premise = set.filter(name => name != product)
      if premise.is_empty() { continue }
      out_of = count_of(baskets, premise)
      is_useful = subsets(premise, premise.size - 1).all(part => {
        together * count_of(baskets, part) > count_of(baskets, part + [copy product]) * out_of
      })

      if is_useful { rules.push((premise, product)) }
    }
  }

  rules
}

// A number as the fraction `above / below`.
pub data Fraction { above: Int, below: Int }

// A rule's gain against each of its shorter forms, and the square of its z.
pub data Against { gains: List<Fraction>, z_squares: List<Fraction> }

pub fn against_shorter(baskets: [Basket], premise: [Text], product: Text) -> Against {
  (k, n) = (count_of(baskets, premise + [copy product]), count_of(baskets, premise))
  var against = Against { gains: [], z_squares: [] }
  for form in subsets(premise, premise.size - 1) {
    (form_k, form_n) = (count_of(baskets, form + [copy product]), count_of(baskets, form))
    against.gains.push(Fraction { above: k * form_n, below: n * form_k })
    against.z_squares.push(Fraction {
      above: (k * form_n - n * form_k).pow(2) * form_n,
      below: n * (form_n - n) * form_k * (form_n - form_k),
    })
  }

  against
}

// Whether the gain is at least `above / below` against every form.
pub fn Against.has_gain(self, above: Int, below: Int) -> Bool {
  @gains.all(gain => gain.above * below >= above * gain.below)
}

pub fn Against.has_z(self, above: Int, below: Int) -> Bool {
  @z_squares.all(square => i128(square.above) * below * below >= i128(square.below) * above * above)
}

pub fn as_input(baskets: [Basket]) -> Text { baskets.map(basket => basket.join(",")).join("\n") }

// Each byte is a basket, with a product for each of its bits. Empty ones are left out.
pub fn small_shop(choices: [u8]) -> List<Basket> {
  var baskets = List<Basket>()
  for choice in choices {
    var basket = Basket()
    for bit in 0..8 {
      if (choice >> bit) & 1 == 1 { basket.push("p{bit}") }
    }

    if not basket.is_empty() { baskets.push(basket) }
  }

  baskets
}

// Each basket has its own appetite for all of the products, so even long rules are kept.
pub fn mixed_appetites(receipts: Size, products: Size, seed: Int) -> List<Basket> {
  var rng = random.new(seed)
  List
    .filled_by(receipts, _ => {
      appetite = rng.float()
      List.filled_by(products, number => "p{number}").filter(_ => rng.float() < appetite)
    })
    .filter(basket => not basket.is_empty())
}

// Every basket has the staples, and then `picks` random products, which may repeat.
pub fn large_shop(
  receipts: Size,
  products: Size,
  picks: Size,
  staples: Basket = [],
  seed: Int = 3,
) -> List<Basket> {
  var rng = random.new(seed)
  List.filled_by(receipts, _ => staples + List.filled_by(picks, _ => "p{rng.below(products)}"))
}
