// Lemmas about a word's bits, for the loops that visit or count them.

pub spec fn ones_below(word: u64, end: Int) -> Int {
  decreases end
  claim 0 <= result <= max(end, 0)

  if end <= 0 { 0 } else { ones_below(word, end - 1) + Int(has_bit(word, end - 1)) }
}

pub proof fn all_ones(word: u64) {
  claim word.count_ones() == ones_below(word, 64) by { unfold ones_below(word, 64) 65 }
}

// `part` has the word's first `end` bits, and no others.
pub proof fn first_ones(word: u64, part: u64, end: Int) {
  require 0 <= end <= 64, every k in 0..64 { has_bit(part, k) == (k < end and has_bit(word, k)) }
  claim part.count_ones() == ones_below(word, end)

  all_ones(part)
  prove every k in 0..65 { ones_below(part, k) == ones_below(word, min(k, end)) }
}
