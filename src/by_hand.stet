// What the spec promises, in terms of a plain pass over the receipts. Only claims use it.
import ./receipts { Product }

// A receipt is a list of products in any order, and a product that's on it twice counts once.
pub type Receipt = List<Product>

// Any list of products, for a claim about every one.
pub spec data Products { all: List<Product> }

pub spec fn is_within(set: [Product], receipt: [Product]) -> Bool {
  every product in set { receipt.has(product) }
}

pub spec fn has_no_repeat(receipt: [Product]) -> Bool {
  every j in 0..receipt.size {
    every i in 0..j { receipt[i] != receipt[j] }
  }
}

// How many receipts have all of the set.
pub spec fn count(pile: [Receipt], set: [Product]) -> Int {
  pile.count(receipt => is_within(set, receipt))
}

// A set is written with its rarest product first, so there's just one way to write it.
pub spec fn is_set(set: [Product]) -> Bool {
  every j in 0..set.size {
    every i in 0..j { set[i] > set[j] }
  }
}

pub spec fn is_frequent(pile: [Receipt], set: [Product], min_count: Int) -> Bool {
  set.size > 0 and is_set(set) and count(pile, set) >= min_count
}

// A shorter form has part of the premise, or none of it, and then it predicts by chance.
pub spec fn is_shorter(form: [Product], premise: [Product]) -> Bool {
  is_within(form, premise) and not is_within(premise, form)
}

// The product is on a greater share of the premise's receipts than of any shorter form's.
pub spec fn is_useful(pile: [Receipt], premise: [Product], product: Product) -> Bool {
  every form: Products {
    if is_shorter(form.all, premise) {
      count(pile, premise + [product]) * count(pile, form.all)
        > count(pile, form.all + [product]) * count(pile, premise)
    }
  }
}

pub proof fn subset_is_as_common(pile: [Receipt], subset: [Product], set: [Product]) {
  require is_within(subset, set)
  claim count(pile, subset) >= count(pile, set)
}
