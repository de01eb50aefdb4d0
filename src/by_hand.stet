// What the spec promises, in terms of a plain pass over the receipts. Only claims use it.
import ./receipts { Product }

// A receipt is a list of products in any order, and a product that's on it twice counts once.
pub type Receipt = List<Product>

// Any list of products, for a claim about every one.
pub spec data Products { all: List<Product> }

pub spec fn is_within(set: [Product], receipt: [Product]) -> Bool {
  every product in set { receipt.has(product) }
}

pub spec fn has_no_repeat(receipt: [Product]) -> Bool {
  every j in 0..receipt.size {
    every i in 0..j { receipt[i] != receipt[j] }
  }
}

// How many receipts have all of the set.
pub spec fn count(pile: [Receipt], set: [Product]) -> Int {
  pile.count(receipt => is_within(set, receipt))
}

// A set is written with its rarest product first, so there's just one way to write it.
pub spec fn is_set(set: [Product]) -> Bool {
  every j in 0..set.size {
    every i in 0..j { set[i] > set[j] }
  }
}

pub spec fn is_frequent(pile: [Receipt], set: [Product], min_count: Int) -> Bool {
  set.size > 0 and is_set(set) and count(pile, set) >= min_count
}

// A shorter form has part of the premise, or none of it, and then it predicts by chance.
pub spec fn is_shorter(form: [Product], premise: [Product]) -> Bool {
  is_within(form, premise) and not is_within(premise, form)
}

// The product is on a greater share of the premise's receipts than of any shorter form's.
pub spec fn is_useful(pile: [Receipt], premise: [Product], product: Product) -> Bool {
  every form: Products {
    if is_shorter(form.all, premise) {
      count(pile, premise + [product]) * count(pile, form.all)
        > count(pile, form.all + [product]) * count(pile, premise)
    }
  }
}

// A product is on `part` of the `whole` receipts that have a premise.
pub spec data Odds { part: Int, whole: Int }

pub spec fn odds(pile: [Receipt], premise: [Product], product: Product) -> Odds {
  Odds { part: count(pile, premise + [product]), whole: count(pile, premise) }
}

pub spec fn gain_reaches(rule: Odds, form: Odds, halves: Int) -> Bool {
  halves * rule.whole * form.part <= 200 * rule.part * form.whole
}

pub spec fn z_squared_reaches(rule: Odds, form: Odds, square: Int) -> Bool {
  opaque

  lead = rule.part * form.whole - rule.whole * form.part
  square * rule.whole * (form.whole - rule.whole) * form.part * (form.whole - form.part)
    <= 200 * 200 * lead * lead * form.whole
}

// The rule's gain is at least `halves / 200` against every shorter form.
pub spec fn has_gain(pile: [Receipt], premise: [Product], product: Product, halves: Int) -> Bool {
  every form: Products {
    if is_shorter(form.all, premise) {
      gain_reaches(odds(pile, premise, product), odds(pile, form.all, product), halves)
    }
  }
}

// The same for the z of a useful rule, which is above 0.
pub spec fn has_z(pile: [Receipt], premise: [Product], product: Product, halves: Int) -> Bool {
  halves <= 0 or every form: Products {
    if is_shorter(form.all, premise) {
      z_squared_reaches(
        odds(pile, premise, product),
        odds(pile, form.all, product),
        halves * halves,
      )
    }
  }
}

pub proof fn subset_is_as_common(pile: [Receipt], subset: [Product], set: [Product]) {
  require is_within(subset, set)
  claim count(pile, subset) >= count(pile, set)
}
