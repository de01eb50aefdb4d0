// A quick test that a rule's z against a form is at least some value, which suits vectors.
//
// If the rule has a share q of n receipts, and the form a share p of N, that's so just if
// ((q - p) √n / z)² ≥ p (1 - p) (1 - n / N). The screen works out both sides in fixed point, and
// rounds each step against the form. So one that it clears is sure, and a near miss is left in
// doubt.
part of measures

const fraction_bits = 31
const one: u64 = 1 << fraction_bits
const scale_bits = 20

// `share` is q as a fraction of `one`, and `scale` is √n / z.
type Screen { share: u32, receipts: u32, scale: u32 }

fn Screen.new(rule: Share, z: Halves) -> Screen {
  require rule.part <= rule.whole, 0 < rule.whole <= u32.max_value()
  claim result.is_for(rule, z)

  // Only 15 of the scale's bits fit under the root.
  root = (rule.whole << 30).isqrt() << (scale_bits - 15)
  scale = min(halves_in_one * root / max(z, 1), u32.max_value())
  proof scale_is_low(scale, root, rule.whole, z)
  Screen {
    share: u32((rule.part << fraction_bits) / rule.whole),
    receipts: u32(rule.whole),
    scale: u32(scale),
  }
}

// Vectors can't divide, so a form's receipts are given as this.
inline fn inverse_of(receipts: u32) -> u64 { one * one / receipts }

// Nothing wraps for a shorter form, but the other lanes of a vector can hold anything.
inline fn Screen.clears(self, part: u32, inverse: u64) -> Bool {
  claim if result and @share <= one and max(part, @receipts) * inverse <= one * one {
    is_clear(self, part * inverse / one + 3, one - @receipts * inverse / one)
  }

  // The inverse and the shift both round down, which leaves the form's share at most 3 too low, as
  // `by_inverse` proves. It's added back, since a share that's too low could clear the wrong form.
  share = min(((u64(part) *% inverse) >> fraction_bits) + 3, u64(@share))
  lead = min(times(u64(@share) -% share, u64(@scale)) >> scale_bits, one)
  spread = (times(share, one -% share) >> fraction_bits) + 1
  rest = one -% ((u64(@receipts) *% inverse) >> fraction_bits)
  times(lead, lead) > times(spread, rest)
}

// Vectors are far quicker at multiplying numbers of 32 bits.
inline fn times(a: u64, b: u64) -> u64 {
  claim if a <= u32.max_value() and b <= u32.max_value() { result == a * b }

  (a & 0xffff_ffff) * (b & 0xffff_ffff)
}
