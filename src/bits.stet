// Lemmas about a word's bits, for the loops that visit or count them.

pub spec fn ones_below(word: u64, end: Int) -> Int {
  decreases end
  claim 0 <= result <= max(end, 0)

  if end <= 0 { 0 } else { ones_below(word, end - 1) + Int(has_bit(word, end - 1)) }
}

pub proof fn all_ones(word: u64) { claim word.count_ones() == ones_below(word, 64) }

// `part` has the word's first `end` bits, and no others.
pub proof fn first_ones(word: u64, part: u64, end: Int) {
  require 0 <= end <= 64, every k in 0..64 { has_bit(part, k) == (k < end and has_bit(word, k)) }
  claim part.count_ones() == ones_below(word, end)

  all_ones(part)
  prove every k in 0..65 { ones_below(part, k) == ones_below(word, min(k, end)) }
}

// The usual trick for the bits up to and including the lowest that's set.
pub proof fn up_to_lowest(word: u64, found: u64, lowest: Int) {
  require has_bit(found, lowest), every k in 0..lowest { not has_bit(found, k) }

  spec begun = word & (found ^ (found - 1))
  claim every k in 0..64 { has_bit(begun, k) == (k <= lowest and has_bit(word, k)) }
  claim begun.count_ones() == ones_below(word, lowest + 1)

  prove every k in 0..64 { has_bit(found ^ (found - 1), k) == (k <= lowest) } by bits
  first_ones(word, begun, lowest + 1)
}

pub proof fn highest_bit(word: u64) {
  claim if word != 0 { has_bit(word, 63 - word.leading_zeros()) } by bits
  claim every k in 0..64 { k <= 63 - word.leading_zeros() or not has_bit(word, k) } by bits
}
