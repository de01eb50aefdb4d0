// Sets aside the rules that miss a bar, and gives the others their gain and z.
part proofs/sifting

import parallel
import ./by_hand
import ./measures { Census, Form, Forms, Halves, SetId, to_hundredths }
import ./ranking { Score, Entry, Measured, Measures, Ranking, Run }
import ./receipts { Product }
import ./rules

// The least that a gain or a z may be.
pub data Bar { hundredths: Size }

pub Bar is Shown, FromText {
  misfit = "must be a number up to 1000, with at most two decimals"

  fn text(self) -> Text { "{@hundredths / 100}.{(@hundredths % 100).zero_pad(2)}" }

  fn read(text: Str) -> Bar? {
    (digits, after_point) = text.cut('.')
    decimals = after_point else "0"
    if decimals.size > 2 { return none }

    whole = try digits.parse_digits_max(10, 1000)
    hundredths = 100 * whole
      + (try decimals.parse_digits(10)) * if decimals.size == 1 { 10 } else { 1 }
    if hundredths > 100 * 1000 { none } else { Bar { hundredths } }
  }
}

pub data Bars { gain: Bar?, z: Bar? }

// A rule that misses both bars is counted under gain alone.
pub data SetAside { bars: Bars, under_gain: Size = 0, under_z: Size = 0 }

pub data Sifted { shown: Ranking, set_aside: SetAside }

// What a rule says, and the pile that it's about.
spec data Statement { pile: List<by_hand.Receipt>, premise: List<Product>, product: Product }

spec fn statement(run: Run, entry: Entry, forms: Forms) -> Statement {
  set = forms.levels.get(run.set_size - 1)?.sets().get(run.first_set + entry.offset) else []
  product = set.get(entry.position)
    else return Statement { pile: forms.pile, premise: [], product: 0 }
  Statement { pile: forms.pile, premise: set.without(entry.position), product }
}

spec fn Statement.meets_gain(self, bars: Bars) -> Bool {
  bar = bars.gain else return true
  by_hand.has_gain(@pile, @premise, @product, 2 * bar.hundredths)
}

spec fn Statement.meets_z(self, bars: Bars) -> Bool {
  bar = bars.z else return true
  by_hand.has_z(@pile, @premise, @product, 2 * bar.hundredths)
}

// They're its lowest gain and z in hundredths, with a half rounded up.
spec fn Statement.has_measures(self, measures: Measures) -> Bool {
  by_hand.has_gain(@pile, @premise, @product, 2 * measures.gain - 1)
    and not by_hand.has_gain(@pile, @premise, @product, 2 * measures.gain + 1)
    and by_hand.has_z(@pile, @premise, @product, 2 * measures.z - 1)
    and not by_hand.has_z(@pile, @premise, @product, 2 * measures.z + 1)
}

// `shown` has just the run's rules that meet both bars, with their true measures.
spec fn is_sifted(shown: Run, run: Run, forms: Forms, bars: Bars) -> Bool {
  meeting = run.entries.filter(entry => {
    statement(run, entry, forms).meets_gain(bars) and statement(run, entry, forms).meets_z(bars)
  })

  shown.set_size == run.set_size
    and shown.first_set == run.first_set
    and is_permutation(shown.entries, meeting)
    and shown.measures.size == shown.entries.size
    and every at, entry in shown.entries {
      statement(run, entry, forms).has_measures(shown.measures[at])
    }
}

spec fn count_under_gain(run: Run, forms: Forms, bars: Bars) -> Int {
  run.entries.count(entry => not statement(run, entry, forms).meets_gain(bars))
}

// The runs have the rules that beat their shorter forms.
pub fn sift(runs: [Run], forms: Forms, bars: Bars, order: Score) -> Sifted {
  spec is_valid = forms.is_valid() and rules.are_the_rules(runs, forms.levels, forms.pile)
  claim result.shown.runs.size == runs.size, result.set_aside.bars == bars
  claim if is_valid {
    every at, run in runs { is_sifted(result.shown.runs[at], run, forms, bars) }
  }

  claim if is_valid {
    result.set_aside.under_gain == runs.sum(run => count_under_gain(run, forms, bars))
  }

  // No rule is lost, or counted twice.
  claim result.shown.size + result.set_aside.under_gain + result.set_aside.under_z
    == runs.sum(run => run.entries.size)

  sifted = parallel.map(runs, run => sift_run(run, forms, bars, order))
  set_aside = SetAside {
    bars,
    under_gain: sifted.sum(part => part.under_gain),
    under_z: sifted.sum(part => part.under_z),
  }

  var shown = List<Run>()
  for part in take sifted { shown.push(part.shown) }
  Sifted { shown: Ranking(shown, order), set_aside }
}

data SiftedRun { shown: Run, under_gain: Size, under_z: Size }

fn sift_run(run: Run, forms: Forms, bars: Bars, order: Score) -> SiftedRun {
  spec is_valid = are_kept(run, forms)
  claim if is_valid { is_sifted(result.shown, run, forms, bars) }
  claim if is_valid { result.under_gain == count_under_gain(run, forms, bars) }
  claim result.shown.entries.size + result.under_gain + result.under_z == run.entries.size

  // Rules whose sets are close share many of their forms, which then stay in the cache.
  var by_set = List.filled_by(run.entries.size, at => at)
  by_set.sort_by_int(at => run.entries[at].offset)
  var verdicts = List.filled(run.entries.size, Verdict.under_gain), census = Census()
  for done, at in by_set {
    invariant if is_valid { census.is_from(forms) }
    invariant if is_valid {
      every k in by_set[..done] {
        is_verdict(verdicts[k], statement(run, run.entries[k], forms), bars)
      }
    }

    verdicts[at] = judge(run, run.entries[at], forms, bars, edit census)
  }

  prove if is_valid {
    every at, entry in run.entries { is_verdict(verdicts[at], statement(run, entry, forms), bars) }
  }

  var shown = List<Measured>()
  for at, entry in run.entries {
    invariant shown.size
        + verdicts[..at].count(verdict => verdict is :under_gain)
        + verdicts[..at].count(verdict => verdict is :under_z)
      == at
    invariant if is_valid {
      shown.map(rule => rule.entry) == run.entries[..at].filter(earlier => {
        statement(run, earlier, forms).meets_gain(bars)
          and statement(run, earlier, forms).meets_z(bars)
      })
    }

    invariant if is_valid {
      every rule in shown {
        statement(run, rule.entry, forms).has_measures(rule.measures)
      }
    }

    invariant if is_valid {
      verdicts[..at].count(verdict => verdict is :under_gain)
        == run.entries[..at].count(earlier => not statement(run, earlier, forms).meets_gain(bars))
    }

    if verdicts[at] is :shown(measures) { shown.push(Measured { entry, measures }) }
  }

  SiftedRun {
    shown: run.with_only(shown, order),
    under_gain: verdicts.count(verdict => verdict is :under_gain),
    under_z: verdicts.count(verdict => verdict is :under_z),
  }
}

type Verdict = under_gain | under_z | shown(Measures)

fn judge(run: Run, entry: Entry, forms: Forms, bars: Bars, edit census: Census) -> Verdict {
  claim if is_kept(run, entry, forms) and (old census).is_from(forms) {
    is_verdict(result, statement(run, entry, forms), bars) and census.is_from(forms)
  }

  // Rounding never makes a rule that's shown seem to miss a bar.
  claim if result is :shown(measures) {
    measures.gain >= (bars.gain?.hundredths else 0) and measures.z >= (bars.z?.hundredths else 0)
  }

  set = SetId { size: run.set_size, index: run.first_set + entry.offset }
  rule = Form { set, position: entry.position }
  gain = forms.gain(rule)
  if is_under(gain, bars.gain) { return :under_gain }
  z = forms.z(rule, edit census)
  if is_under(z, bars.z) { return :under_z }
  :shown(Measures { gain: to_hundredths(gain), z: to_hundredths(z) })
}

fn is_under(measure: Halves, bar: Bar?) -> Bool {
  bar is some(least) and measure < 2 * least.hundredths
}
