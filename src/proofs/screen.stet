// Why a form that the screen clears has at least its z.
part of measures

spec fn Screen.is_for(self, rule: Share, z: Int) -> Bool {
  opaque

  @receipts == rule.whole
    and @share <= one
    and @share * rule.whole <= rule.part * one
    and @scale * @scale * z * z <= (40_000 << 40) * rule.whole
}

proof fn scale_is_low(scale: Int, root: Int, receipts: Int, z: Int) {
  require scale >= 0, root >= 0, z >= 0, scale * z <= 200 * root, root * root <= receipts << 40
  claim scale * scale * z * z <= (40_000 << 40) * receipts
}

// It has a lower share than the rule, of more receipts.
spec fn is_beaten(form: Odds, rule: Share) -> Bool {
  0 < form.part < form.whole
    and 0 < rule.whole < form.whole
    and rule.part <= rule.whole
    and form.part * rule.whole < rule.part * form.whole
}

// The square of the rule's z against the form, rounded down.
spec fn square_of(rule: Share, form: Odds) -> Int {
  opaque

  lead = rule.part * form.whole - rule.whole * form.part
  spread = rule.whole * (form.whole - rule.whole) * form.part * (form.whole - form.part)
  if spread > 0 { 200 * 200 * lead * lead * form.whole / spread } else { 0 }
}

proof fn square_is_reached(rule: Share, form: Odds, square: Int) {
  require is_beaten(form, rule)
  claim by_hand.z_squared_reaches(odds_of(rule), form, square) == (square <= square_of(rule, form))

  lead = rule.part * form.whole - rule.whole * form.part
  spread = rule.whole * (form.whole - rule.whole) * form.part * (form.whole - form.part)
  above = 200 * 200 * lead * lead * form.whole
  under_quotient(square, above, spread)
}

proof fn bound_is_square(rule: Share, form: Share) {
  require is_beaten(odds_of(form), rule)
  claim every square: Int {
    bound_reaches(rule, form, form.whole, square) == (square <= square_of(rule, odds_of(form)))
  } by {
    square_is_reached(rule, odds_of(form), square)
  }
}

proof fn under_quotient(value: Int, above: Int, below: Int) {
  require above >= 0, below > 0
  claim (value * below <= above) == (value <= above / below)
}

spec fn lead_of(screen: Screen, share: Int) -> Int {
  min((screen.share - share) * screen.scale / (1 << scale_bits), one)
}

spec fn spread_of(share: Int) -> Int { share * (one - share) / one + 1 }

// The screen's test, with no limit on its numbers.
spec fn is_clear(screen: Screen, share: Int, rest: Int) -> Bool {
  share < screen.share and lead_of(screen, share) * lead_of(screen, share) > spread_of(share) * rest
}

// Multiplying by the inverse gives a fraction that's at most 3 too low.
proof fn by_inverse(part: Int, whole: Int, inverse: Int) {
  require 0 <= part <= whole, 0 < whole <= u32.max_value(), inverse == one * one / whole

  spec fraction = part * inverse / one
  claim 0 <= part * inverse <= one * one
  claim fraction * whole <= part * one <= (fraction + 3) * whole
}

proof fn cleared_form_reaches(screen: Screen, rule: Share, z: Int, part: u32, whole: u32) {
  spec form = Odds { part, whole }

  require screen.is_for(rule, z), is_beaten(form, rule)

  claim if screen.clears(part, inverse_of(whole)) { z * z <= square_of(rule, form) }

  inverse = inverse_of(whole)
  by_inverse(part, whole, inverse)
  by_inverse(rule.whole, whole, inverse)
  if screen.clears(part, inverse) {
    best = Share { part: part * inverse / one + 3, whole: Int(one) }
    rest = one - rule.whole * inverse / one
    rounded_against(screen, rule, z, best, whole, rest)
    bound_holds(rule, best, whole, form, z * z)
    square_is_reached(rule, form, z * z)
  }
}

proof fn squares_in_order(low: Int, high: Int, factor: Int) {
  require 0 <= low <= high, factor >= 0
  claim low * low * factor <= high * high * factor
}

// Each of the screen's numbers errs on the safe side, so z is reached against the rounded share.
proof fn rounded_against(
  screen: Screen,
  rule: Share,
  z: Int,
  best: Share,
  receipts: Int,
  rest: Int,
) {
  require screen.is_for(rule, z), 0 < rule.whole < receipts, best.part > 0, best.whole == one
  require is_clear(screen, best.part, rest), (receipts - rule.whole) * one <= rest * receipts
  claim bound_reaches(rule, best, receipts, z * z)

  (n, gap) = (rule.whole, screen.share - best.part)
  (lead, spread) = (lead_of(screen, best.part), spread_of(best.part))
  prove 0 <= best.part * (one - best.part) <= spread * one
  right = (receipts - n) * best.part * (one - best.part)
  exact = rule.part * one - n * best.part
  prove right <= spread * rest * receipts

  // The screen's test bounds the right side by the lead, and the scale bounds that by the gap.
  prove right <= lead * lead * receipts
  squares_in_order(lead << 20, gap * screen.scale, z * z)
  mul_monotonic(screen.scale * screen.scale * z * z, (40_000 << 40) * n, gap * gap)
  prove z * z * lead * lead <= 40_000 * n * gap * gap
  mul_monotonic(right, lead * lead * receipts, z * z)

  // The gap between the rounded shares is no more than the exact one.
  prove 0 <= n * gap <= exact
  squares_in_order(n * gap, exact, receipts)
  mul_monotonic(z * z * right, 40_000 * n * gap * gap * receipts, n)
}
