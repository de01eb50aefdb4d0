// A rule's gain and z, which say how far it beats its shorter forms.
import ./level { Level }
import ./rules { Share, Tier }

// A measure in halves of a hundredth, rounded down. That's just enough to compare it with a bar
// exactly, and to round it half up.
pub type Halves = Size

const halves_in_one = 200

pub fn to_hundredths(measure: Halves) -> Size { (measure + 1) / 2 }

// A set, by its place in its level. The empty set has no level, and is on every receipt.
pub data SetId { size: Size, index: Size }

// A rule, or a shorter form of one: the product at `position` in a set is suggested by the others,
// which are the premise.
pub data Form { set: SetId, position: Size }

// Every form that the levels' sets give.
pub data Forms { levels: [Level], tiers: [Tier], receipts: Size }

// Returns a kept rule's lowest gain against any shorter form.
pub fn Forms.gain(self, rule: Form) -> Halves {
  share = @share(rule)
  var lowest = gain_against(share, @chance(rule))
  for left_out in 0..rule.set.size - 1 {
    lowest = min(lowest, gain_against(share, @best(@shorter(rule, left_out))))
  }

  lowest
}

// Returns a kept rule's lowest z against any shorter form.
pub fn Forms.z(self, rule: Form) -> Halves {
  share = @share(rule)
  against_chance = ZSquared(share, @chance(rule), @receipts).rounded_down()
  @lowest_z_squared(share, rule, rule.set.size - 1, against_chance).isqrt()
}

// Lowers `so_far` by the forms that leave out some of the first `end` products of this one's
// premise. Products are left out from the last to the first, so no form is met twice.
//
// Unlike gain, z needn't be lowest against the best share, since it also falls as a form has more
// receipts. But among some forms it's no lower than it would be against their best share with their
// most receipts, and that rules out most of a long rule's exponentially many forms.
fn Forms.lowest_z_squared(self, rule: Share, form: Form, end: Size, so_far: Size) -> Size {
  var lowest = so_far, shortest = @without(form.set, form.position)
  for left_out in 0..end {
    shorter = @shorter(form, left_out)
    shortest = @without(shortest, 0)
    if ZSquared(rule, @best(shorter), @count(shortest)).reaches(lowest) { continue }

    share = @share(shorter)
    square = ZSquared(rule, share, share.whole)
    if not square.reaches(lowest) { lowest = square.rounded_down() }
    lowest = @lowest_z_squared(rule, shorter, left_out, lowest)
  }

  lowest
}

inline fn Forms.without(self, set: SetId, position: Size) -> SetId {
  SetId { size: set.size - 1, index: @tiers[set.size - 1].subsets.of(set.index)[position] }
}

inline fn Forms.count(self, set: SetId) -> Size {
  if set.size == 0 { @receipts } else { @levels[set.size - 1].counts[set.index] }
}

// `left_out` is a position in the premise.
inline fn Forms.shorter(self, form: Form, left_out: Size) -> Form {
  if left_out < form.position {
    Form { set: @without(form.set, left_out), position: form.position - 1 }
  } else {
    Form { set: @without(form.set, left_out + 1), position: form.position }
  }
}

inline fn Forms.share(self, form: Form) -> Share {
  Share { part: @count(form.set), whole: @count(@without(form.set, form.position)) }
}

// Returns the best share of a form or any of its own shorter forms.
inline fn Forms.best(self, form: Form) -> Share {
  @tiers[form.set.size - 1].best[form.set.index * form.set.size + form.position]
}

inline fn Forms.chance(self, form: Form) -> Share {
  product = @levels[form.set.size - 1].set(form.set.index)[form.position]
  Share { part: @levels[0].counts[product], whole: @receipts }
}

fn gain_against(rule: Share, form: Share) -> Halves {
  Int(halves_in_one * i128(rule.part) * form.whole / (i128(rule.whole) * form.part))
}

// The square of a z in halves, which is `lead_squared * scale / spread`.
type ZSquared { lead_squared: i128, scale: Int, spread: i128 }

// It's against a form that has this share of so many receipts.
inline fn ZSquared.new(rule: Share, form: Share, receipts: Size) -> ZSquared {
  require 0 < form.part < form.whole, 0 < rule.whole < receipts

  lead = Int(i128(rule.part) * form.whole - i128(rule.whole) * form.part)
  (rule_spread, form_spread) =
    (rule.whole * (receipts - rule.whole), form.part * (form.whole - form.part))
  ZSquared {
    lead_squared: i128(lead) * lead,
    scale: halves_in_one * halves_in_one * receipts,
    spread: i128(rule_spread) * form_spread,
  }
}

fn ZSquared.rounded_down(self) -> Size {
  Int(
    @lead_squared.mul_div(@scale, @spread, :floor)
      else panic("a z's square is at most the receipts")
  )
}

// Dividing is slow, so it's only done if the products are too large.
inline fn ZSquared.reaches(self, square: Size) -> Bool {
  if @lead_squared.checked_mul(@scale) is some(above)
      and @spread.checked_mul(square) is some(needed) {
    return above >= needed
  }

  @rounded_down() >= square
}
