import ./model { Basket }
import ./piles
import ./ranking { Ranking, all_rules }

// Returns each rule's sorted premise and its product, in the order that they were found.
fn named_rules(baskets: [Basket], min_count: Int = 1) -> List<(List<Text>, Text)> {
  searched = piles.searched(baskets, min_count, max_size: 8)
  var named = List<(List<Text>, Text)>()
  for rule in all_rules(Ranking(searched.judged().runs)) {
    (names, product) = searched.rule_names(rule.set_size, rule.index, rule.position)
    expect rule.premise_count == model.count_of(baskets, names)
    named.push((names.sorted(), product))
  }

  named
}

fn baskets_of(words: Str) -> List<Basket> {
  words.words().map(word => word.char_list().map(letter => "{letter}"))
}

fn suggests(words: Str, premise: Str, product: Str) -> Bool {
  named_rules(baskets_of(words)).has((baskets_of(premise)[0], copy product))
}

test "products that are independent, or avoid each other, make no rule" {
  expect named_rules(baskets_of("abx ax bx x")) == []
  expect named_rules(baskets_of("ab a a b b")) == []
  expect named_rules([]) == []
}

test "a longer rule that only ties with a shorter one is dropped" {
  expect suggests("abc ac b x", "a", "c") and not suggests("abc ac b x", "ab", "c")
}

test "a longer rule is kept even if none of its shorter forms was" {
  expect not suggests("abc a b c", "a", "c") and not suggests("abc a b c", "b", "c")
  expect suggests("abc a b c", "ab", "c")
}

test "a rule has to beat all of its shorter forms, and not only the longest" {
  // a suggests z on 8 of 11 receipts, and abc on 1 of 2. Each pair from abc does worse than that.
  words = "abcz abc ab ac bc az az az az az az az x x x x x x x x x"
  expect suggests(words, "a", "z") and not suggests(words, "abc", "z")
}

test "shares that floats would call equal are told apart" {
  large = 1 << 55
  expect Share { part: large, whole: large + 1 }.beats(Share { part: large - 1, whole: large })
}

expect lift_in_hundredths(Share { part: 9, whole: 16 }, Share { part: 1, whole: 2 }) == 113

test "the rules match the model" (choices: List<u8>, least: u8) {
  baskets = model.small_shop(choices.map(choice => choice % 64))
  min_count = Int(least % 3) + 1
  expect named_rules(baskets, min_count).sorted()
    == model.useful_rules(baskets, model.frequent_sets(baskets, min_count, 8)).sorted()
}
