// Sets aside the rules that miss a bar, and gives the others their gain and z.
import parallel
import ./measures { Form, Forms, Halves, SetId, to_hundredths }
import ./ranking { Column, Entry, Measured, Measures, Ranking, Run }

// The least that a gain or a z may be.
pub data Bar { hundredths: Size }

pub Bar is Shown, FromText {
  misfit = "must be a number up to 1000, with at most two decimals"

  fn text(self) -> Text { "{@hundredths / 100}.{(@hundredths % 100).zero_pad(2)}" }

  fn read(text: Str) -> Bar? {
    (digits, after_point) = text.cut('.')
    decimals = after_point else "0"
    if decimals.size > 2 { return none }

    whole = try digits.parse_digits_max(10, 1000)
    hundredths = 100 * whole
      + (try decimals.parse_digits(10)) * if decimals.size == 1 { 10 } else { 1 }
    if hundredths > 100 * 1000 { none } else { Bar { hundredths } }
  }
}

pub data Bars { gain: Bar?, z: Bar? }

// A rule that misses both bars is counted under gain alone.
pub data SetAside { bars: Bars, under_gain: Size = 0, under_z: Size = 0 }

pub data Sifted { shown: Ranking, set_aside: SetAside }

// The runs have the rules that beat their shorter forms.
pub fn sift(runs: [Run], forms: Forms, bars: Bars, order: Column) -> Sifted {
  sifted = parallel.map(runs, run => sift_run(run, forms, bars, order))
  set_aside = SetAside {
    bars,
    under_gain: sifted.sum(part => part.under_gain),
    under_z: sifted.sum(part => part.under_z),
  }

  var shown = List<Run>()
  for part in take sifted { shown.push(part.shown) }
  Sifted { shown: Ranking(shown, order), set_aside }
}

data SiftedRun { shown: Run, under_gain: Size, under_z: Size }

fn sift_run(run: Run, forms: Forms, bars: Bars, order: Column) -> SiftedRun {
  // Rules whose sets are close share many of their forms, which then stay in the cache.
  var by_set = List.filled_by(run.entries.size, at => at)
  by_set.sort_by_int(at => run.entries[at].offset)
  var verdicts = List.filled(run.entries.size, Verdict.under_gain)
  for at in by_set {
    verdicts[at] = judge(form_of(run, run.entries[at]), forms, bars)
  }

  var shown = List<Measured>()
  for at, entry in run.entries {
    if verdicts[at] is :shown(measures) { shown.push(Measured { entry, measures }) }
  }

  SiftedRun {
    shown: run.with_only(shown, order),
    under_gain: verdicts.count(verdict => verdict is :under_gain),
    under_z: verdicts.count(verdict => verdict is :under_z),
  }
}

fn form_of(run: Run, entry: Entry) -> Form {
  set = SetId { size: run.set_size, index: run.first_set + entry.offset }
  Form { set, position: entry.position }
}

type Verdict = under_gain | under_z | shown(Measures)

fn judge(rule: Form, forms: Forms, bars: Bars) -> Verdict {
  gain = forms.gain(rule)
  if is_under(gain, bars.gain) { return :under_gain }
  z = forms.z(rule)
  if is_under(z, bars.z) { return :under_z }
  :shown(Measures { gain: to_hundredths(gain), z: to_hundredths(z) })
}

fn is_under(measure: Halves, bar: Bar?) -> Bool {
  bar is some(least) and measure < 2 * least.hundredths
}
