import ./model
import ./piles

test "a bar is digits, and then perhaps a point and one or two more" {
  for (text, hundredths) in [
    ("0", 0),
    ("0.01", 1),
    ("1.5", 150),
    ("1.05", 105),
    ("1000.00", 100_000),
  ] {
    expect Bar.read(text) == Bar { hundredths }
  }

  expect Bar.read("0".repeat(40) + "7.50") == Bar { hundredths: 750 }
}

test "anything else isn't a bar" {
  for text in [
    "", ".", "1.", ".5", "1.255", "1.500", "1.2.", "1,5", "1e2", "1_0", "0x1", "inf", "٣",
  ] {
    expect Bar.read(text) is none
  }

  for text in ["-0", "+1", "1.-5", "1.+5", " 1", "1 ", "1. 5", "1000.01", "1001", "9".repeat(30)] {
    expect Bar.read(text) is none
  }
}

test "a bar is read as it's printed" (number: u32) {
  bar = Bar { hundredths: number % 100_001 }
  expect Bar.read("{bar}") == bar
}

test "each rule is shown or counted, as in the model" (choices: List<u8>, gain: u8, z: u8) {
  baskets = model.small_shop(choices.map(choice => choice % 32))

  // Round numbers are the likeliest to be met exactly.
  (min_gain, min_z) = (100 + 25 * Int(gain % 5), 50 * Int(z % 6))
  useful = model.useful_rules(baskets, model.frequent_sets(baskets, 1, 5))
    .map(((premise, product)) => model.against_shorter(baskets, premise, product))
  with_gain = useful.filter(rule => rule.has_gain(min_gain, 100))
  with_both = with_gain.count(rule => rule.has_z(min_z, 100))

  searched = piles.searched(baskets, min_count: 1, max_size: 5)
  judged = searched.judged(keeps_tiers: true)
  bars = Bars { gain: Bar { hundredths: min_gain }, z: Bar { hundredths: min_z } }
  sifted = sift(judged.runs, searched.forms(judged), bars, :z)
  expect sifted.shown.size == with_both
  expect sifted.set_aside.under_gain == useful.size - with_gain.size
  expect sifted.set_aside.under_z == with_gain.size - with_both
}
