// Why the forms that are looked at give a rule's lowest gain and z against all of them.
part of measures

spec fn Forms.has_set(self, set: SetId) -> Bool {
  @is_valid()
    and (set.size == 0
      or (@levels.get(set.size - 1) is some(sets) and set.index < sets.counts.size))
}

spec fn Forms.has(self, form: Form) -> Bool { @has_set(form.set) and form.position < form.set.size }

spec fn Forms.products(self, set: SetId) -> [Product] {
  sets = @levels.get(set.size - 1) else return []
  sets.sets().get(set.index) else []
}

pub spec fn Forms.premise(self, form: Form) -> [Product] {
  set = @products(form.set)
  if form.position < set.size { set.without(form.position) } else { [] }
}

pub spec fn Forms.product(self, form: Form) -> Product {
  @products(form.set).get(form.position) else 0
}

proof fn premise_is_a_set(forms: Forms, form: Form) {
  require forms.has(form)
  claim by_hand.is_set(forms.premise(form)) and forms.premise(form).size == form.set.size - 1
  claim forms.pile.size == forms.receipts
  claim by_hand.count(forms.pile, forms.premise(form) + [forms.product(form)]) > 0

  rules.same_members(
    forms.pile,
    forms.premise(form) + [forms.product(form)],
    forms.products(form.set),
  )
}

spec fn odds_of(share: Share) -> Odds { Odds { part: share.part, whole: share.whole } }

spec fn is_share(share: Share, pile: [Receipt], premise: [Product], product: Product) -> Bool {
  odds_of(share) == by_hand.odds(pile, premise, product)
}

proof fn counts_grow(pile: [Receipt], form: [Product], premise: [Product], product: Product) {
  require by_hand.is_within(form, premise)

  spec own = by_hand.odds(pile, premise, product)
  spec other = by_hand.odds(pile, form, product)
  claim 0 <= own.part <= own.whole <= other.whole <= pile.size
  claim own.part <= other.part <= other.whole

  by_hand.subset_is_as_common(pile, form, premise)
}

proof fn none_beats_the_best(
  best: Share,
  pile: [Receipt],
  premise: [Product],
  product: Product,
  form: [Product],
) {
  require rules.is_best(best, pile, premise, product), by_hand.is_within(form, premise)
  require pile.size <= 1 << 56, by_hand.count(pile, form) > 0

  spec odds = by_hand.odds(pile, form, product)
  claim best.whole > 0 and odds.part * best.whole <= best.part * odds.whole

  share = Share { part: odds.part, whole: odds.whole }
  prove not rules.beats_form(share, pile, form, product)
  prove not rules.beats_all(share, pile, premise, product)
}

// If `x / y <= a / b` and `a / b <= c / d`, then `x / y <= c / d`.
proof fn fractions_in_order(x: Int, y: Int, a: Int, b: Int, c: Int, d: Int) {
  require y >= 0, b > 0, d >= 0, x * b <= a * y, a * d <= c * b
  claim x * d <= c * y
}

spec fn is_gain(halves: Int, rule: Share, form: Share) -> Bool {
  by_hand.gain_reaches(odds_of(rule), odds_of(form), halves)
    and not by_hand.gain_reaches(odds_of(rule), odds_of(form), halves + 1)
}

// No more is reached against all forms, and it's reached against those that lack one of the
// premise's first `end` products.
spec fn is_lowest_gain(
  halves: Int,
  pile: [Receipt],
  premise: [Product],
  product: Product,
  end: Int,
) -> Bool {
  not by_hand.has_gain(pile, premise, product, halves + 1) and every form: Products {
    if by_hand.is_within(form.all, premise)
        and not by_hand.is_within(premise.first_items(max(end, 0)), form.all) {
      by_hand.gain_reaches(
        by_hand.odds(pile, premise, product),
        by_hand.odds(pile, form.all, product),
        halves,
      )
    }
  }
}

proof fn gain_starts(
  rule: Share,
  chance: Share,
  pile: [Receipt],
  premise: [Product],
  product: Product,
  gain: Int,
) {
  require premise.size > 0,
    is_share(rule, pile, premise, product),
    is_share(chance, pile, [], product)
  require is_gain(gain, rule, chance)
  claim is_lowest_gain(gain, pile, premise, product, 0)

  prove by_hand.is_shorter([], premise)
}

proof fn gain_falls(rule: Odds, form: Odds, low: Int, high: Int) {
  require rule.whole >= 0, form.part >= 0, low <= high
  claim if by_hand.gain_reaches(rule, form, high) { by_hand.gain_reaches(rule, form, low) }
}

// Gain is no lower against a form whose share is no better.
proof fn gain_by_share(rule: Odds, better: Odds, worse: Odds, halves: Int) {
  require rule.part >= 0, better.part > 0, worse.part >= 0
  require worse.part * better.whole <= better.part * worse.whole
  claim if by_hand.gain_reaches(rule, better, halves) { by_hand.gain_reaches(rule, worse, halves) }
}

proof fn gain_goes_on(
  rule: Share,
  best: Share,
  pile: [Receipt],
  premise: [Product],
  product: Product,
  at: Int,
  lowest: Int,
  gain: Int,
) {
  require by_hand.is_set(premise), 0 <= at < premise.size, pile.size <= 1 << 56
  require is_share(rule, pile, premise, product), rule.part > 0, best.part > 0
  require rules.is_best(best, pile, premise.without(at), product), is_gain(gain, rule, best)
  require is_lowest_gain(lowest, pile, premise, product, at)
  claim is_lowest_gain(min(lowest, gain), pile, premise, product, at + 1)

  prove every form: Products {
    if by_hand.is_within(form.all, premise) and not by_hand.is_within(premise[..at + 1], form.all) {
      by_hand.gain_reaches(odds_of(rule), by_hand.odds(pile, form.all, product), min(lowest, gain))
    }
  } by {
    odds = by_hand.odds(pile, form.all, product)
    counts_grow(pile, form.all, premise, product)
    if form.all.has(premise[at]) {
      gain_falls(odds_of(rule), odds, min(lowest, gain), lowest)
    } else {
      none_beats_the_best(best, pile, premise.without(at), product, form.all)
      gain_by_share(odds_of(rule), odds_of(best), odds, gain)
    }
  }

  // Some form has the best share.
  prove not rules.beats_all(best, pile, premise.without(at), product)
  prove every form: Products {
    if by_hand.is_within(form.all, premise.without(at))
        and not rules.beats_form(best, pile, form.all, product) {
      by_hand.is_shorter(form.all, premise)
        and not by_hand.gain_reaches(odds_of(rule), by_hand.odds(pile, form.all, product), gain + 1)
    }
  } by {
    prove not form.all.has(premise[at])
    counts_grow(pile, form.all, premise, product)
  }
}

proof fn gain_is_found(pile: [Receipt], premise: [Product], product: Product, lowest: Int) {
  require is_lowest_gain(lowest, pile, premise, product, premise.size)
  claim every halves: Int {
    by_hand.has_gain(pile, premise, product, halves) == (halves <= lowest)
  }
}

spec fn ZSquared.is_at_least(self, square: Int) -> Bool {
  square * @spread <= @lead_squared * @scale
}

// It would be reached against a form with this share of so many receipts.
spec fn bound_reaches(rule: Share, form: Share, receipts: Int, square: Int) -> Bool {
  opaque

  lead = rule.part * form.whole - rule.whole * form.part
  square * rule.whole * (receipts - rule.whole) * form.part * (form.whole - form.part)
    <= 200 * 200 * lead * lead * receipts
}

// The square of z is a product of three fractions, and none is lower for a form with no better a
// share and no more receipts.
proof fn bound_holds(rule: Share, best: Share, most: Int, form: Odds, square: Int) {
  require rule.part <= rule.whole <= form.whole <= most, rule.whole < most
  require 0 < best.part < best.whole, 0 < form.part <= form.whole
  require rule.part * best.whole > best.part * rule.whole,
    form.part * best.whole <= best.part * form.whole
  require bound_reaches(rule, best, most, square)
  claim by_hand.z_squared_reaches(odds_of(rule), form, square)

  (k, n) = (rule.part, rule.whole)
  least = k * best.whole - n * best.part
  lead = k * form.whole - n * form.part

  // These are two of the fractions. The third is the receipts over those without the premise.
  prove least * form.part <= lead * best.part
  prove least * (form.whole - form.part) <= lead * (best.whole - best.part)
  fractions_in_order(
    square * n * (most - n) * (best.whole - best.part),
    40_000 * most * least,
    least,
    best.part,
    lead,
    form.part,
  )
  fractions_in_order(
    square * n * (most - n) * form.part,
    40_000 * most * lead,
    least,
    best.whole - best.part,
    lead,
    form.whole - form.part,
  )
  fractions_in_order(
    square * n * form.part * (form.whole - form.part),
    40_000 * lead * lead,
    most,
    most - n,
    form.whole,
    form.whole - n,
  )
}

proof fn own_bound(rule: Share, form: Share, square: Int) {
  claim bound_reaches(rule, form, form.whole, square)
    == by_hand.z_squared_reaches(odds_of(rule), odds_of(form), square)
}

proof fn z_falls(rule: Odds, form: Odds, low: Int, high: Int) {
  require 0 <= rule.whole <= form.whole, 0 <= form.part <= form.whole, low <= high
  claim if by_hand.z_squared_reaches(rule, form, high) {
    by_hand.z_squared_reaches(rule, form, low)
  }

  mul_nonnegative(rule.whole * (form.whole - rule.whole), form.part * (form.whole - form.part))
}

// The share could be that of a kept rule whose premise has all of this one.
spec fn is_longer(rule: Share, pile: [Receipt], premise: [Product], product: Product) -> Bool {
  0 < rule.part <= rule.whole <= by_hand.count(pile, premise)
    and rule.part <= by_hand.count(pile, premise + [product])
    and rules.beats_shorter(rule, pile, premise, product)
}

proof fn longer_still(rule: Share, pile: [Receipt], premise: [Product], product: Product, at: Int) {
  require by_hand.is_set(premise), 0 <= at < premise.size, is_longer(rule, pile, premise, product)
  claim is_longer(rule, pile, premise.without(at), product)
  claim rules.beats_all(rule, pile, premise.without(at), product)

  counts_grow(pile, premise.without(at), premise, product)
  prove not premise.without(at).has(premise[at])
}

// It's reached against each shorter form that leaves out only some of the first `end` products.
spec fn all_reach(
  square: Int,
  rule: Share,
  pile: [Receipt],
  premise: [Product],
  product: Product,
  end: Int,
) -> Bool {
  0 <= end <= premise.size and every form: Products {
    if by_hand.is_shorter(form.all, premise) and by_hand.is_within(premise[end..], form.all) {
      by_hand.z_squared_reaches(odds_of(rule), by_hand.odds(pile, form.all, product), square)
    }
  }
}

// It's low enough for those forms, and was only lowered as far as some form needs.
spec fn is_lowered(
  square: Int,
  so_far: Int,
  rule: Share,
  pile: [Receipt],
  premise: [Product],
  product: Product,
  end: Int,
) -> Bool {
  square <= so_far
    and all_reach(square, rule, pile, premise, product, end)
    and (square == so_far or not all_reach(square + 1, rule, pile, premise, product, premise.size))
}

proof fn nothing_is_left_out(
  square: Int,
  rule: Share,
  pile: [Receipt],
  premise: [Product],
  product: Product,
) {
  claim is_lowered(square, square, rule, pile, premise, product, 0)
}

proof fn ruled_out(
  square: Int,
  so_far: Int,
  rule: Share,
  pile: [Receipt],
  premise: [Product],
  product: Product,
  at: Int,
  best: Share,
  most: Int,
) {
  require by_hand.is_set(premise), 0 <= at < premise.size, pile.size <= 1 << 56
  require is_longer(rule, pile, premise, product),
    is_lowered(square, so_far, rule, pile, premise, product, at)
  require rules.is_best(best, pile, premise.without(at), product), 0 < best.part < best.whole
  require most == by_hand.count(pile, premise[at + 1..]), rule.whole < most
  require bound_reaches(rule, best, most, square)
  claim is_lowered(square, so_far, rule, pile, premise, product, at + 1)

  longer_still(rule, pile, premise, product, at)
  prove rule.part * best.whole > best.part * rule.whole
  prove every form: Products {
    if by_hand.is_shorter(form.all, premise) and by_hand.is_within(premise[at + 1..], form.all) {
      by_hand.z_squared_reaches(odds_of(rule), by_hand.odds(pile, form.all, product), square)
    }
  } by {
    if form.all.has(premise[at]) {
      prove by_hand.is_within(premise[at..], form.all)
    } else {
      counts_grow(pile, form.all, premise, product)
      by_hand.subset_is_as_common(pile, premise[at + 1..], form.all)
      none_beats_the_best(best, pile, premise.without(at), product, form.all)
      bound_holds(rule, best, most, by_hand.odds(pile, form.all, product), square)
    }
  }
}

// `own` allows for the form without the product `at`, and `after` for that one's shorter forms.
proof fn looked_at(
  before: Int,
  so_far: Int,
  rule: Share,
  pile: [Receipt],
  premise: [Product],
  product: Product,
  at: Int,
  share: Share,
  own: Int,
  after: Int,
) {
  require by_hand.is_set(premise), 0 <= at < premise.size, is_longer(rule, pile, premise, product)
  require is_lowered(before, so_far, rule, pile, premise, product, at)
  require is_share(share, pile, premise.without(at), product),
    bound_reaches(rule, share, share.whole, own)
  require own == before
    or (not bound_reaches(rule, share, share.whole, before)
      and not bound_reaches(rule, share, share.whole, own + 1))
  require is_lowered(after, own, rule, pile, premise.without(at), product, at)
  claim is_lowered(after, so_far, rule, pile, premise, product, at + 1)

  shorter = premise.without(at)
  prove not shorter.has(premise[at]) and by_hand.is_shorter(shorter, premise)
  own_bound(rule, share, before)
  own_bound(rule, share, own)
  counts_grow(pile, shorter, premise, product)
  z_falls(odds_of(rule), odds_of(share), after, own)
  prove every form: Products {
    if by_hand.is_shorter(form.all, premise) and by_hand.is_within(premise[at + 1..], form.all) {
      by_hand.z_squared_reaches(odds_of(rule), by_hand.odds(pile, form.all, product), after)
    }
  } by {
    if form.all.has(premise[at]) {
      counts_grow(pile, form.all, premise, product)
    } else if by_hand.is_within(shorter, form.all) {
      rules.same_members(pile, form.all, shorter)
      rules.same_members(pile, form.all + [product], shorter + [product])
    } else {
      prove by_hand.is_shorter(form.all, shorter) and by_hand.is_within(shorter[at..], form.all)
    }
  }

  prove every form: Products {
    if by_hand.is_shorter(form.all, shorter) { by_hand.is_shorter(form.all, premise) }
  }
}

proof fn z_starts(
  rule: Share,
  chance: Share,
  pile: [Receipt],
  premise: [Product],
  product: Product,
  square: Int,
) {
  require premise.size > 0,
    is_share(rule, pile, premise, product),
    is_share(chance, pile, [], product)
  require rule.part > 0, by_hand.is_useful(pile, premise, product)
  require not bound_reaches(rule, chance, chance.whole, square + 1)
  claim is_longer(rule, pile, premise, product)
  claim not all_reach(square + 1, rule, pile, premise, product, premise.size)

  counts_grow(pile, [], premise, product)
  prove by_hand.is_shorter([], premise)
}

spec fn is_z(z: Int, pile: [Receipt], premise: [Product], product: Product) -> Bool {
  every halves: Int {
    by_hand.has_z(pile, premise, product, halves) == (halves <= z)
  }
}

proof fn z_is_found(
  rule: Share,
  pile: [Receipt],
  premise: [Product],
  product: Product,
  reached: Int,
  missed: Int,
  root: Int,
) {
  require is_share(rule, pile, premise, product),
    root >= 0,
    root * root <= reached,
    missed <= (root + 1) * (root + 1)
  require all_reach(reached, rule, pile, premise, product, premise.size)
  require not all_reach(missed, rule, pile, premise, product, premise.size)
  claim is_z(root, pile, premise, product)

  prove every halves: Int {
    by_hand.has_z(pile, premise, product, halves) == (halves <= root)
  } by {
    if halves > 0 {
      (low, high) = if halves <= root {
        (halves * halves, reached)
      } else {
        (missed, halves * halves)
      }

      prove every form: Products {
        if by_hand.is_shorter(form.all, premise) {
          odds = by_hand.odds(pile, form.all, product)
          not by_hand.z_squared_reaches(odds_of(rule), odds, high)
            or by_hand.z_squared_reaches(odds_of(rule), odds, low)
        }
      } by {
        counts_grow(pile, form.all, premise, product)
        z_falls(odds_of(rule), by_hand.odds(pile, form.all, product), low, high)
      }
    }
  }
}
