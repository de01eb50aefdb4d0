// Why a census has each of a rule's shorter forms, and nothing else.
part of measures

// The subset at a place.
spec fn subset_at(set: [Product], place: Int) -> List<Product> {
  last = set.last() else return []
  earlier = subset_at(set[..set.size - 1], place / 2)
  if place % 2 == 0 { earlier + [last] } else { earlier }
}

proof fn lacks_none(set: [Product]) {
  claim subset_at(set, 0) == set

  if set.size > 0 { lacks_none(set[..set.size - 1]) }
}

proof fn lacks_one_more(set: [Product], place: Int, bit: Int) {
  require 0 <= bit < set.size, bit < 62, 0 <= place < 1 << bit

  spec position = set.size - 1 - bit
  claim position < subset_at(set, place).size
    and subset_at(set, place + (1 << bit)) == subset_at(set, place).without(position)

  if bit == 0 {
    lacks_none(set[..set.size - 1])
  } else {
    lacks_one_more(set[..set.size - 1], place / 2, bit - 1)
  }
}

spec fn are_subsets(subsets: [SetId], forms: Forms, set: [Product], end: Int) -> Bool {
  every place in 0..end {
    subsets.get(place) is some(subset)
      and forms.has_set(subset)
      and forms.products(subset) == subset_at(set, place)
  }
}

spec fn are_counted(
  counts: [u32],
  inverses: [u64],
  pile: [Receipt],
  set: [Product],
  end: Int,
) -> Bool {
  end <= counts.size and end <= inverses.size and every place in 0..end {
    counts[place] == by_hand.count(pile, subset_at(set, place))
      and counts[place] > 0
      and inverses[place] == one * one / counts[place]
  }
}

spec fn Census.is_of(self, pile: [Receipt], set: [Product]) -> Bool {
  set.size <= 56 and are_counted(@counts, @inverses, pile, set, 1 << set.size)
}

pub spec fn Census.is_from(self, forms: Forms) -> Bool {
  set = @set else return true
  not forms.has_set(set) or set.size == 0 or @is_of(forms.pile, forms.products(set))
}

spec fn AllForms.is_form(self, place: Int) -> Bool { 0 < place < @places and place & @product == 0 }

spec fn AllForms.odds(self, place: Int) -> Odds {
  Odds { part: @counts.get(place) else 0, whole: @counts.get(place + @product) else 0 }
}

spec fn AllForms.square(self, place: Int) -> Int { square_of(@rule, @odds(place)) }

spec fn AllForms.are_beaten(self) -> Bool {
  @product.is_power_of_two() and @is_form(@places - 1 - @product) and every place in 0..@places {
    if @is_form(place) {
      is_beaten(@odds(place), @rule)
        and @inverses.get(place + @product) is some(inverse)
        and inverse == one * one / @odds(place).whole
    }
  }
}

// It's reached against the forms before `end`, and no more is against some form.
spec fn AllForms.is_lowest(self, z: Int, end: Int) -> Bool {
  (every place in 0..end { not @is_form(place) or z * z <= @square(place) })
    and any place in 0..@places { @is_form(place) and @square(place) < (z + 1) * (z + 1) }
}

// It's reached against each of a block's forms that isn't in doubt.
spec fn AllForms.are_settled(self, z: Int, first: Int, doubtful: u64) -> Bool {
  every place in first..first + block_forms {
    if @is_form(place) and not has_bit(doubtful, place - first) { z * z <= @square(place) }
  }
}

// Each of these lanes of a block is a subset that has the product.
spec fn AllForms.have_product(self, first: Int, lanes: u64) -> Bool {
  every lane in 0..64 {
    if has_bit(lanes, lane) { lane < block_forms and (first + lane) & @product == 0 }
  }
}

proof fn bits_in_block(first: Size, product: Size) {
  require first % block_forms == 0
  claim every lane in 0..32 {
    ((first + lane) & product == 0) == (first & product == 0 and lane & product == 0)
  } by bits
}

// Adding a product's bit to a place that hasn't it takes just that product out.
proof fn lacks_product(set: [Product], place: Size, bit: Int) {
  require by_hand.is_set(set), 0 <= bit < set.size <= 56, place < 1 << set.size

  spec product = set[set.size - 1 - bit]
  spec subset = subset_at(set, place)
  claim subset.has(product) == (place & (1 << bit) == 0)
  claim if subset.has(product) {
    place + (1 << bit) < 1 << set.size and every other: Product {
      subset_at(set, place + (1 << bit)).has(other) == (subset.has(other) and other != product)
    }
  }

  earlier = set[..set.size - 1]
  is_subset(earlier, place / 2)
  if bit > 0 {
    prove (place & (1 << bit) == 0) == ((place / 2) & (1 << (bit - 1)) == 0) by bits
    lacks_product(earlier, place / 2, bit - 1)
  }
}

proof fn is_subset(set: [Product], place: Size) {
  require by_hand.is_set(set), set.size <= 56, place < 1 << set.size
  claim by_hand.is_within(subset_at(set, place), set)
  claim by_hand.is_within(set, subset_at(set, place)) == (place == 0)

  if set.size > 0 { is_subset(set[..set.size - 1], place / 2) }
}

// The place of the subset that has just those of the set's products that are in `kept`.
spec fn place_of(set: [Product], kept: [Product]) -> Int {
  require set.size <= 56
  claim 0 <= result < 1 << set.size
  claim every product: Product {
    subset_at(set, result).has(product) == (set.has(product) and kept.has(product))
  }

  last = set.last() else return 0
  2 * place_of(set[..set.size - 1], kept) + Int(not kept.has(last))
}

// These are the forms of the set's rule that suggests the product at `position`.
spec fn AllForms.are_of(self, pile: [Receipt], set: [Product], position: Int) -> Bool {
  by_hand.is_set(set)
    and 0 <= position < set.size <= 56
    and @places == 1 << set.size
    and @product == 1 << (set.size - 1 - position)
    and are_counted(@counts, @inverses, pile, set, @places)
    and is_share(@rule, pile, set.without(position), set[position])
}

// A place with the product has the odds of a form, which is shorter unless that's place 0.
proof fn form_at(all: AllForms, pile: [Receipt], set: [Product], position: Int, place: Size) {
  require all.are_of(pile, set, position), all.is_form(place)

  spec form = subset_at(set, place + all.product)
  claim by_hand.is_shorter(form, set.without(position))
  claim place + all.product < all.places
  claim all.odds(place) == by_hand.odds(pile, form, set[position])

  lacks_product(set, place, set.size - 1 - position)
  is_subset(set, place)
  rules.same_members(pile, form + [set[position]], subset_at(set, place))
}

proof fn form_is_at(
  all: AllForms,
  pile: [Receipt],
  set: [Product],
  position: Int,
  form: [Product],
) {
  require all.are_of(pile, set, position), by_hand.is_shorter(form, set.without(position))

  spec place = place_of(set, form + [set[position]])
  claim all.is_form(place) and all.odds(place) == by_hand.odds(pile, form, set[position])

  lacks_product(set, place, set.size - 1 - position)
  is_subset(set, place)
  prove not form.has(set[position])
  rules.same_members(pile, form + [set[position]], subset_at(set, place))
  rules.same_members(pile, form, subset_at(set, place + all.product))
}

proof fn forms_are_beaten(all: AllForms, pile: [Receipt], set: [Product], position: Int) {
  require all.are_of(pile, set, position), set.size >= 2
  require by_hand.is_useful(pile, set.without(position), set[position])
  claim all.are_beaten()

  bit = set.size - 1 - position
  prove ((1 << set.size) - 1 - (1 << bit)) & (1 << bit) == 0 by bits
  prove every place in 0..all.places {
    if all.is_form(place) {
      is_beaten(all.odds(place), all.rule) and place + all.product < all.places
    }
  } by {
    form = Products { all: subset_at(set, place + all.product) }
    form_at(all, pile, set, position, place)
    counts_grow(pile, form.all, set.without(position), set[position])
  }
}

proof fn lowest_is_z(all: AllForms, pile: [Receipt], set: [Product], position: Int, z: Int) {
  require all.are_of(pile, set, position), all.are_beaten(), z >= 0, all.is_lowest(z, all.places)
  claim is_z(z, pile, set.without(position), set[position])

  (premise, product) = (set.without(position), set[position])
  prove every form: Products {
    if by_hand.is_shorter(form.all, premise) {
      by_hand.z_squared_reaches(odds_of(all.rule), by_hand.odds(pile, form.all, product), z * z)
    }
  } by {
    form_is_at(all, pile, set, position, form.all)
    place = place_of(set, form.all + [product])
    square_is_reached(all.rule, all.odds(place), z * z)
  }

  above = (z + 1) * (z + 1)
  prove every place in 0..all.places {
    if all.is_form(place) and all.square(place) < above {
      not all_reach(above, all.rule, pile, premise, product, premise.size)
    }
  } by {
    form_at(all, pile, set, position, place)
  }

  z_is_found(all.rule, pile, premise, product, z * z, above, z)
}
