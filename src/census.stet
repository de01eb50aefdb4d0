// Finds a rule's z by trying every one of its shorter forms, for when too few can be ruled out.
part of measures

// The counts of every subset of one set, which all of that set's rules share. A subset's place has
// a bit for each product that it lacks, and the lowest is for the set's last product.
pub type Census {
  set: SetId? = none,
  subsets: List<SetId> = [],
  counts: List<u32> = [],
  inverses: List<u64> = [],
}

pub fn Census.new() -> Census {
  claim every forms: Forms { result.is_from(forms) }

  Census {}
}

// Forms are screened this many at a time, so a census has room for that after its last subset.
const block_forms = 32

// Replaces what it holds.
fn Census.refill(edit self, forms: Forms, set: SetId) {
  spec is_valid = forms.has_set(set) and set.size > 0
  spec products = forms.products(set)
  claim @set == set
  claim if is_valid { @is_of(forms.pile, products) }

  places = 1 << set.size
  @set = set
  @subsets.grow_to(places, set)
  edit subsets = @subsets[..places]
  subsets[0] = set
  proof lacks_none(products)
  for bit in 0..set.size {
    invariant if is_valid { are_subsets(subsets, forms, products, 1 << bit) }

    known = 1 << bit
    for place in 0..known {
      invariant if is_valid { are_subsets(subsets, forms, products, known + place) }

      proof if is_valid { lacks_one_more(products, place, bit) }
      subsets[known + place] = forms.without(subsets[place], set.size - 1 - bit)
    }
  }

  @counts.grow_to(places + block_forms, 0)
  @inverses.grow_to(places + block_forms, 0)
  edit counts = @counts[..places]
  edit inverses = @inverses[..places]
  for place, subset in subsets {
    invariant if is_valid { are_counted(counts, inverses, forms.pile, products, place) }

    count = u32(forms.count(subset))
    counts[place] = count
    inverses[place] = inverse_of(count)
  }
}

// Returns a kept rule's lowest z against any shorter form. The census has to be of its set.
fn Forms.z_by_census(self, rule: Form, census: Census) -> Halves {
  spec is_valid = @is_kept(rule) and census.is_of(@pile, @products(rule.set))
  claim if is_valid { is_z(result, @pile, @premise(rule), @product(rule)) }

  all = AllForms {
    rule: @share(rule),
    places: 1 << rule.set.size,
    product: 1 << (rule.set.size - 1 - rule.position),
    counts: census.counts,
    inverses: census.inverses,
  }

  proof if is_valid {
    forms_are_beaten(all, @pile, @products(rule.set), rule.position)
  }

  z = all.lowest_z()
  proof if is_valid {
    lowest_is_z(all, @pile, @products(rule.set), rule.position, z)
  }

  z
}

// A rule's shorter forms, in a census. `product` is the bit for the product that they suggest. So a
// form's set is at a place without that bit, and its premise is at the same place with it. Place 0
// is the rule itself.
type AllForms { rule: Share, places: Size, product: Size, counts: [u32], inverses: [u64] }

simd fn AllForms.lowest_z(self) -> Halves {
  claim if @are_beaten() { @is_lowest(result, @places) }

  simd512.enable()

  // It starts from the shortest form, which is chance.
  var lowest = @z_against(@places - 1 - @product), screen = Screen(@rule, lowest)
  for first in 0..@places by block_forms {
    // Whatever the screen clears can't lower it.
    invariant screen.is_for(@rule, lowest)
    invariant if @are_beaten() { @is_lowest(lowest, first) }

    var doubtful = @in_doubt(screen, first, proof_only(lowest))
    before = lowest
    while doubtful != 0 {
      invariant @have_product(first, doubtful)
      invariant if @are_beaten() {
        @is_lowest(lowest, first) and @are_settled(lowest, first, doubtful)
      }

      place = first + masks.first_set_bit(doubtful)
      doubtful = masks.clear_first_set_bit(doubtful)
      if 0 < place < @places and not @z_squared(place).reaches(lowest * lowest) {
        lowest = @z_against(place)
      }
    }

    if lowest != before { screen = Screen(@rule, lowest) }
  }

  lowest
}

inline fn AllForms.z_squared(self, place: Size) -> ZSquared {
  claim if @are_beaten() and @is_form(place) {
    every square: Int { result.is_at_least(square) == (square <= @square(place)) }
  }

  form = Share { part: @counts[place], whole: @counts[place + @product] }
  proof if @are_beaten() and @is_form(place) { bound_is_square(@rule, form) }
  ZSquared(@rule, form, form.whole)
}

fn AllForms.z_against(self, place: Size) -> Halves {
  claim if @are_beaten() and @is_form(place) {
    result * result <= @square(place) < (result + 1) * (result + 1)
  }

  @z_squared(place).rounded_down().isqrt()
}

// Returns a bit for each of a block's forms that the screen doesn't clear.
inline fn AllForms.in_doubt(self, screen: Screen, first: Size, z: ProofOnly<Halves>) -> u64 {
  proved require screen.is_for(@rule, z), first % block_forms == 0
  claim if @are_beaten() { @are_settled(z, first, result) }
  claim @have_product(first, result)

  proof bits_in_block(first, @product)
  if first & @product != 0 { return 0 }
  parts = @counts[first..first + block_forms]
  inverses = @inverses[first + @product..first + @product + block_forms]
  forms = masks.bitmask_x32(lane => lane & @product == 0)
  cleared = masks.bitmask_x32(lane => screen.clears(parts[lane], inverses[lane]))
  proof if @are_beaten() {
    prove every lane in 0..block_forms {
      if @is_form(first + lane) and has_bit(cleared, lane) { z * z <= @square(first + lane) }
    } by {
      cleared_form_reaches(screen, @rule, z, parts[lane], @counts[first + lane + @product])
    }
  }

  forms & ~cleared
}
