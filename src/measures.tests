import big
import ./model { Basket }
import ./piles

fn share(part: Size, whole: Size) -> Share { Share { part, whole } }

fn z_against(rule: Share, form: Share) -> Halves {
  ZSquared(rule, form, form.whole).rounded_down().isqrt()
}

test "a measure that's exactly a hundredth reaches it, and one that only rounds to it doesn't" {
  expect gain_against(share(4, 4), share(4, 7)) == 2 * 175
  expect z_against(share(4, 4), share(4, 16)) == 2 * 400

  root_of_seven = z_against(share(2, 2), share(2, 7))
  expect root_of_seven < 2 * 265 and to_hundredths(root_of_seven) == 265
}

test "half a hundredth is rounded up" {
  expect to_hundredths(gain_against(share(9, 16), share(16, 32))) == 113
  expect to_hundredths(z_against(share(9, 16), share(16, 36))) == 128  // from 1.275
}

test "a z that a float would round up to its bar is under it" {
  // A perfect rule's z is the root of the number of receipts.
  root = 65_535
  expect z_against(share(1 << 31, 1 << 31), share(1 << 31, root * root)) == 200 * root
  expect z_against(share(1 << 31, 1 << 31), share(1 << 31, root * root - 1)) == 200 * root - 1
}

fn product_of(factors: [Int]) -> big.Integer {
  var product = big.Integer.from_int(1)
  for factor in factors { product = product.mul_int(factor) }
  product
}

// The four numbers cut a form's receipts by whether they have the premise, and the product.
test "z is exact for up to four billion receipts" (a: u32, b: u32, c: u32, d: u32) {
  (both, premise_only) = (Int(a / 4) + 1, Int(b / 4))
  (product_only, neither) = (Int(c / 4), Int(d / 4) + 1)
  rule = share(both, both + premise_only)
  form = share(both + product_only, rule.whole + product_only + neither)
  lead = both * neither - premise_only * product_only
  above = product_of([200 * 200, lead, lead, form.whole])
  margins = [rule.whole, product_only + neither, form.part, premise_only + neither]
  z = z_against(rule, form)
  expect product_of([z, z] + margins).compare(above) <= 0
  expect product_of([z + 1, z + 1] + margins).compare(above) > 0

  square = ZSquared(rule, form, form.whole)
  expect square.reaches(square.rounded_down()) and not square.reaches(square.rounded_down() + 1)
}

// The same four numbers, each of any width.
test "the screen clears a form that's well above a z, and never one that's under it" (
  numbers: [u32; 4],
  shifts: [u8; 4],
) {
  [a, b, c, d] = List.filled_by(4, i => Int(numbers[i] / 4) >> Int(shifts[i] % 30)) else return
  (rule, form) = (share(a + 1, a + 1 + b), share(a + 1 + c, a + b + c + d + 2))
  if not rule.beats(form) { return }

  (z, inverse) = (z_against(rule, form), inverse_of(u32(form.whole)))
  expect not Screen(rule, z + 1).clears(u32(form.part), inverse)
  if form.whole < 10_000 and z > 100 {
    expect Screen(rule, z * 99 / 100).clears(u32(form.part), inverse)
  }
}

// Returns the most products in a rule that was checked.
fn check_measures(baskets: [Basket], min_count: Int) -> Int {
  searched = piles.searched(baskets, min_count, max_size: 8)
  judged = searched.judged(keeps_tiers: true)
  forms = searched.forms(judged)
  var longest = 0, census = Census()
  for run in judged.runs {
    for entry in run.entries {
      (index, position) = (run.first_set + entry.offset, entry.position)
      (names, product) = searched.rule_names(run.set_size, index, position)
      against = model.against_shorter(baskets, names, product)
      rule = Form { set: SetId { size: run.set_size, index }, position }
      (gain, z) = (forms.gain(rule), forms.z(rule, edit census))
      expect against.has_gain(gain, 200) and not against.has_gain(gain + 1, 200)
      expect against.has_z(z, 200) and not against.has_z(z + 1, 200)

      // Either way finds it alone, whichever would have been chosen.
      census.refill(forms, rule.set)
      expect forms.z_by_census(rule, census) == z and forms.z_by_walk(rule, 1 << 8) == z
      longest = max(longest, run.set_size)
    }
  }

  longest
}

test "gain and z are the lowest against any shorter form" (choices: List<u8>, least: u8) {
  _ = check_measures(model.small_shop(choices.map(choice => choice % 64)), Int(least % 3) + 1)
}

test "a long rule's gain and z are the lowest too" {
  expect check_measures(model.mixed_appetites(150, 7, each(1..=4)), 2) >= 6
}

test "z can be lowest against a form that has neither the best share nor the most receipts" {
  // For a, b and c suggest x, that's a alone. The best share is that of a and b.
  rows = [
    ("abcx", 8),
    ("abx", 1),
    ("ab", 1),
    ("ac", 9),
    ("bc", 9),
    ("ax", 90),
    ("a", 10),
    ("y", 200),
  ]
  baskets = rows.flat_map(((letters, times)) => {
    List.filled(times, letters.char_list().map(letter => "{letter}"))
  })

  expect check_measures(baskets, 1) == 4
}
