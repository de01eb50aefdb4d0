// A rule's gain and z, which say how far it beats its shorter forms.
import ./rules { Share }

// A measure in halves of a hundredth, rounded down. That's just enough to compare it with a bar
// exactly, and to round it half up.
pub type Halves = Size

const halves_in_one = 200

pub fn to_hundredths(measure: Halves) -> Size { (measure + 1) / 2 }

fn gain_against(rule: Share, form: Share) -> Halves {
  Int(halves_in_one * i128(rule.part) * form.whole / (i128(rule.whole) * form.part))
}

// Returns the square of z in halves, rounded down, for a form that has this share of `receipts`.
fn z_squared_against(rule: Share, form: Share, receipts: Size) -> Size {
  require 0 < form.part < form.whole, 0 < rule.whole < receipts

  lead = i128(rule.part) * form.whole - i128(rule.whole) * form.part
  spread = i128(rule.whole) * (receipts - rule.whole) * (i128(form.part) * (form.whole - form.part))
  square = (lead * lead).mul_div(halves_in_one * halves_in_one * receipts, spread, :floor)
    else panic("z squared is at most the number of receipts")
  Int(square)
}
