// A rule's gain and z, which say how far it beats its shorter forms.
import ./level { Level }
import ./rules { Share, Tier }

// A measure in halves of a hundredth, rounded down. That's just enough to compare it with a bar
// exactly, and to round it half up.
pub type Halves = Size

const halves_in_one = 200

pub fn to_hundredths(measure: Halves) -> Size { (measure + 1) / 2 }

// A rule, or a shorter form of one: the product at `position` in a set is suggested by the others.
pub data Form { set_size: Size, index: Size, position: Size }

// Every form that the levels' sets give.
pub data Forms { levels: [Level], tiers: [Tier], receipts: Size }

// Returns a kept rule's lowest gain against any shorter form.
pub fn Forms.gain(self, rule: Form) -> Halves {
  share = @share(rule)
  var lowest = gain_against(share, @chance(rule))
  for left_out in 0..rule.set_size {
    if left_out == rule.position { continue }
    lowest = min(lowest, gain_against(share, @best(@without(rule, left_out))))
  }

  lowest
}

// Returns a kept rule's lowest z against any shorter form.
pub fn Forms.z(self, rule: Form) -> Halves {
  share = @share(rule)
  against_chance = z_squared_against(share, @chance(rule), @receipts)
  @lowest_z_squared(share, rule, rule.set_size, against_chance).isqrt()
}

// Lowers `so_far` by the forms that leave out some of the first `end` products of this one's set.
// Products are left out from the last to the first, so no form is met twice.
//
// Unlike gain, z needn't be lowest against the best share, since it also falls as a form has more
// receipts. But it can't be lower than against the best share of the whole pile, and that rules out
// most of a long rule's exponentially many forms.
fn Forms.lowest_z_squared(self, rule: Share, form: Form, end: Size, so_far: Size) -> Size {
  var lowest = so_far
  for left_out in 0..end {
    if left_out == form.position { continue }
    shorter = @without(form, left_out)
    if z_squared_against(rule, @best(shorter), @receipts) >= lowest { continue }

    share = @share(shorter)
    lowest = min(lowest, z_squared_against(rule, share, share.whole))
    lowest = @lowest_z_squared(rule, shorter, left_out, lowest)
  }

  lowest
}

inline fn Forms.without(self, form: Form, left_out: Size) -> Form {
  Form {
    set_size: form.set_size - 1,
    index: @tiers[form.set_size - 1].subsets.of(form.index)[left_out],
    position: if left_out < form.position { form.position - 1 } else { form.position },
  }
}

inline fn Forms.share(self, form: Form) -> Share {
  part = @levels[form.set_size - 1].counts[form.index]
  if form.set_size == 1 { return Share { part, whole: @receipts } }

  premise = @tiers[form.set_size - 1].subsets.of(form.index)[form.position]
  Share { part, whole: @levels[form.set_size - 2].counts[premise] }
}

// Returns the best share of a form or any of its own shorter forms.
inline fn Forms.best(self, form: Form) -> Share {
  @tiers[form.set_size - 1].best[form.index * form.set_size + form.position]
}

inline fn Forms.chance(self, form: Form) -> Share {
  product = @levels[form.set_size - 1].set(form.index)[form.position]
  Share { part: @levels[0].counts[product], whole: @receipts }
}

fn gain_against(rule: Share, form: Share) -> Halves {
  Int(halves_in_one * i128(rule.part) * form.whole / (i128(rule.whole) * form.part))
}

// Returns the square of z in halves, rounded down, for a form that has this share of `receipts`.
fn z_squared_against(rule: Share, form: Share, receipts: Size) -> Size {
  require 0 < form.part < form.whole, 0 < rule.whole < receipts

  lead = i128(rule.part) * form.whole - i128(rule.whole) * form.part
  spread = i128(rule.whole) * (receipts - rule.whole) * (i128(form.part) * (form.whole - form.part))
  square = (lead * lead).mul_div(halves_in_one * halves_in_one * receipts, spread, :floor)
    else panic("z squared is at most the number of receipts")
  Int(square)
}
