// A rule's gain and z, which say how far it beats its shorter forms.
part census, screen, proofs/census, proofs/measures, proofs/screen

import masks
import cpu/simd512
import ./by_hand { Odds, Products, Receipt }
import ./level { Level }
import ./receipts { Product }
import ./rules { Share, Tier }

// A measure in halves of a hundredth, rounded down. That's just enough to compare it with a bar
// exactly, and to round it half up.
pub type Halves = Size

const halves_in_one = 200

pub fn to_hundredths(measure: Halves) -> Size { (measure + 1) / 2 }

// A set, by its place in its level. The empty set has no level, and is on every receipt.
pub data SetId { size: Size, index: Size }

// A rule, or a shorter form of one: the product at `position` in a set is suggested by the others,
// which are the premise.
pub data Form { set: SetId, position: Size }

// Every form that the levels' sets give.
pub data Forms { levels: [Level], tiers: [Tier], receipts: Size, pile: ProofOnly<List<Receipt>> }

pub spec fn Forms.is_valid(self) -> Bool {
  opaque

  rules.are_true(@levels, @pile)
    and @receipts == @pile.size
    and rules.are_tiers(@tiers, @levels, @levels.size, @pile)
}

// It's one of the levels' rules, and beats all of its shorter forms.
pub spec fn Forms.is_kept(self, rule: Form) -> Bool {
  @has(rule) and rule.set.size >= 2 and by_hand.is_useful(@pile, @premise(rule), @product(rule))
}

// Returns a kept rule's lowest gain against any shorter form.
pub fn Forms.gain(self, rule: Form) -> Halves {
  spec premise = @premise(rule)
  spec product = @product(rule)
  claim if @is_kept(rule) {
    every halves: Int {
      by_hand.has_gain(@pile, premise, product, halves) == (halves <= result)
    }
  }

  share = @share(rule)
  chance = @chance(rule)
  var lowest = gain_against(share, chance)
  proof if @is_kept(rule) {
    premise_is_a_set(self, rule)
    gain_starts(share, chance, @pile, premise, product, lowest)
  }

  for left_out in 0..rule.set.size - 1 {
    // Gain is lowest against the best share, so each step settles all forms without one product.
    invariant if @is_kept(rule) { is_lowest_gain(lowest, @pile, premise, product, left_out) }

    best = @best(@shorter(rule, left_out))
    gain = gain_against(share, best)
    proof if @is_kept(rule) {
      gain_goes_on(share, best, @pile, premise, product, left_out, lowest, gain)
    }

    lowest = min(lowest, gain)
  }

  proof if @is_kept(rule) { gain_is_found(@pile, premise, product, lowest) }
  lowest
}

// Returns a kept rule's lowest z against any shorter form. It's quickest if each set's rules are
// asked for together, with the same census.
pub fn Forms.z(self, rule: Form, edit census: Census) -> Halves {
  spec is_valid = @is_kept(rule) and (old census).is_from(self)
  claim if is_valid {
    census.is_from(self) and every halves: Int {
      by_hand.has_z(@pile, @premise(rule), @product(rule), halves) == (halves <= result)
    }
  }

  if census.set != rule.set {
    if @z_by_walk(rule, steps_worth_walking(rule.set, census)) is some(z) { return z }
    census.refill(self, rule.set)
  }

  @z_by_census(rule, census)
}

// A walk usually ends in a few steps, but on some piles it meets nearly every form, and each takes
// some fifty times as long as in a census. Timing shows that it's best given up after this many.
// A set that follows one whose walk was given up will probably be no better.
fn steps_worth_walking(set: SetId, census: Census) -> Size {
  follows_census = census.set is some(last) and last.index + 1 == set.index
  64 + (1 << set.size) / if follows_census { 256 } else { 16 }
}

// Returns none if it would take more steps than that.
fn Forms.z_by_walk(self, rule: Form, most_steps: Size) -> Halves? {
  spec premise = @premise(rule)
  spec product = @product(rule)
  claim if @is_kept(rule) and result is some(z) { is_z(z, @pile, premise, product) }

  share = @share(rule)
  chance = @chance(rule)
  against_chance = ZSquared(share, chance, chance.whole).rounded_down()
  proof if @is_kept(rule) {
    premise_is_a_set(self, rule)
    z_starts(share, chance, @pile, premise, product, against_chance)
  }

  var steps = most_steps
  square = try @lowest_z_squared(share, rule, rule.set.size - 1, against_chance, edit steps)
  z = square.isqrt()
  proof if @is_kept(rule) {
    z_is_found(share, @pile, premise, product, square, square + 1, z)
  }

  z
}

// Lowers `so_far` by the forms that leave out some of the first `end` products of this one's
// premise. Products are left out from the last to the first, so no form is met twice. Each
// takes one of the `steps`, and it returns none if they run out.
//
// Unlike gain, z needn't be lowest against the best share, since it also falls as a form has more
// receipts. But among some forms it's no lower than it would be against their best share with their
// most receipts, and that usually rules out most of a long rule's exponentially many forms.
fn Forms.lowest_z_squared(
  self,
  rule: Share,
  form: Form,
  end: Size,
  so_far: Size,
  edit steps: Size,
) -> Size? {
  spec premise = @premise(form)
  spec product = @product(form)
  spec is_valid = @has(form) and end < form.set.size and is_longer(rule, @pile, premise, product)
  claim if is_valid and result is some(square) {
    is_lowered(square, so_far, rule, @pile, premise, product, end)
  }

  steps = try Size.of(steps - end)
  var lowest = so_far, shortest = @without(form.set, form.position)
  proof if is_valid {
    premise_is_a_set(self, form)
    nothing_is_left_out(so_far, rule, @pile, premise, product)
  }

  for left_out in 0..end {
    // Each form that's been dealt with has all of `shortest`, and so is on no more receipts.
    invariant if is_valid {
      @has_set(shortest) and @products(shortest) == premise[left_out..]
    }

    invariant if is_valid {
      is_lowered(lowest, so_far, rule, @pile, premise, product, left_out)
    }

    shorter = @shorter(form, left_out)
    shortest = @without(shortest, 0)
    prove if is_valid { @products(shortest) == premise[left_out + 1..] }
    (best, most) = (@best(shorter), @count(shortest))
    if ZSquared(rule, best, most).reaches(lowest) {
      proof if is_valid {
        ruled_out(lowest, so_far, rule, @pile, premise, product, left_out, best, most)
      }

      continue
    }

    share = @share(shorter)
    square = ZSquared(rule, share, share.whole)
    own = if square.reaches(lowest) { lowest } else { square.rounded_down() }
    spec before = lowest
    lowest = try @lowest_z_squared(rule, shorter, left_out, own, edit steps)
    proof if is_valid {
      longer_still(rule, @pile, premise, product, left_out)
      looked_at(before, so_far, rule, @pile, premise, product, left_out, share, own, lowest)
    }
  }

  lowest
}

inline fn Forms.without(self, set: SetId, position: Size) -> SetId {
  claim if @has_set(set) and position < set.size {
    @has_set(result) and @products(result) == @products(set).without(position)
  }

  SetId { size: set.size - 1, index: @tiers[set.size - 1].subsets.of(set.index)[position] }
}

inline fn Forms.count(self, set: SetId) -> Size {
  claim if @has_set(set) { result == by_hand.count(@pile, @products(set)) }

  if set.size == 0 { @receipts } else { @levels[set.size - 1].counts[set.index] }
}

// `left_out` is a position in the premise.
inline fn Forms.shorter(self, form: Form, left_out: Size) -> Form {
  claim result.set.size == form.set.size - 1
  claim if @has(form) and left_out < form.set.size - 1 {
    @has(result)
      and @premise(result) == @premise(form).without(left_out)
      and @product(result) == @product(form)
  }

  if left_out < form.position {
    Form { set: @without(form.set, left_out), position: form.position - 1 }
  } else {
    Form { set: @without(form.set, left_out + 1), position: form.position }
  }
}

inline fn Forms.share(self, form: Form) -> Share {
  claim if @has(form) { is_share(result, @pile, @premise(form), @product(form)) }

  proof if @has(form) {
    rules.same_members(@pile, @premise(form) + [@product(form)], @products(form.set))
  }

  Share { part: @count(form.set), whole: @count(@without(form.set, form.position)) }
}

// Returns the best share of a form or any of its own shorter forms.
inline fn Forms.best(self, form: Form) -> Share {
  claim if @has(form) and form.set.size < @levels.size {
    rules.is_best(result, @pile, @premise(form), @product(form))
  }

  @tiers[form.set.size - 1].best[form.set.index * form.set.size + form.position]
}

inline fn Forms.chance(self, form: Form) -> Share {
  claim if @has(form) { is_share(result, @pile, [], @product(form)) }

  product = @levels[form.set.size - 1].set(form.set.index)[form.position]
  Share { part: @levels[0].counts[product], whole: @receipts }
}

fn gain_against(rule: Share, form: Share) -> Halves {
  require rule.whole > 0, form.part > 0
  claim is_gain(result, rule, form)

  Int(halves_in_one * i128(rule.part) * form.whole / (i128(rule.whole) * form.part))
}

// The square of a z in halves, which is `lead_squared * scale / spread`.
type ZSquared { lead_squared: i128, scale: Int, spread: i128 } where spread > 0

// It's against a form that has this share of so many receipts.
inline fn ZSquared.new(rule: Share, form: Share, receipts: Size) -> ZSquared {
  require 0 < form.part < form.whole, 0 < rule.whole < receipts
  claim every square: Int {
    result.is_at_least(square) == bound_reaches(rule, form, receipts, square)
  }

  lead = Int(i128(rule.part) * form.whole - i128(rule.whole) * form.part)
  (rule_spread, form_spread) =
    (rule.whole * (receipts - rule.whole), form.part * (form.whole - form.part))
  ZSquared {
    lead_squared: i128(lead) * lead,
    scale: halves_in_one * halves_in_one * receipts,
    spread: i128(rule_spread) * form_spread,
  }
}

fn ZSquared.rounded_down(self) -> Size {
  claim @is_at_least(result) and not @is_at_least(result + 1)

  Int(
    @lead_squared.mul_div(@scale, @spread, :floor)
      else panic("a z's square is at most the receipts")
  )
}

// Dividing is slow, so it's only done if the products are too large.
inline fn ZSquared.reaches(self, square: Size) -> Bool {
  claim result == @is_at_least(square)

  if @lead_squared.checked_mul(@scale) is some(above)
      and @spread.checked_mul(square) is some(needed) {
    return above >= needed
  }

  @rounded_down() >= square
}
