// Sets aside the rules that miss a bar, and gives the others their gain and z.
import parallel
import ./measures { Form, Forms, Halves, to_hundredths }
import ./ranking { Column, Measured, Measures, Ranking, Run }

// The least that a gain or a z may be.
pub data Bar { hundredths: Size }

pub Bar is Shown, FromText {
  misfit = "must be a number up to 1000, with at most two decimals"

  fn text(self) -> Text { "{@hundredths / 100}.{(@hundredths % 100).zero_pad(2)}" }

  fn read(text: Str) -> Bar? {
    (digits, after_point) = text.cut('.')
    decimals = after_point else "0"
    if decimals.size > 2 { return none }

    whole = try digits.parse_digits_max(10, 1000)
    hundredths = 100 * whole
      + (try decimals.parse_digits(10)) * if decimals.size == 1 { 10 } else { 1 }
    if hundredths > 100 * 1000 { none } else { Bar { hundredths } }
  }
}

pub data Bars { gain: Bar?, z: Bar? }

// A rule that misses both bars is counted under gain alone.
pub data SetAside { bars: Bars, under_gain: Size = 0, under_z: Size = 0 }

pub data Sifted { shown: Ranking, set_aside: SetAside }

// The runs have the rules that beat their shorter forms.
pub fn sift(runs: [Run], forms: Forms, bars: Bars, order: Column) -> Sifted {
  sifted = parallel.map(runs, run => sift_run(run, forms, bars, order))
  set_aside = SetAside {
    bars,
    under_gain: sifted.sum(part => part.under_gain),
    under_z: sifted.sum(part => part.under_z),
  }

  var shown = List<Run>()
  for part in take sifted { shown.push(part.shown) }
  Sifted { shown: Ranking(shown, order), set_aside }
}

data SiftedRun { shown: Run, under_gain: Size, under_z: Size }

fn sift_run(run: Run, forms: Forms, bars: Bars, order: Column) -> SiftedRun {
  var shown = List<Measured>(), under_gain: Size = 0, under_z: Size = 0
  for entry in run.entries {
    rule = Form {
      set_size: run.set_size,
      index: run.first_set + entry.offset,
      position: entry.position,
    }

    gain = forms.gain(rule)
    if is_under(gain, bars.gain) {
      under_gain += 1
      continue
    }

    z = forms.z(rule)
    if is_under(z, bars.z) {
      under_z += 1
      continue
    }

    measures = Measures { gain: to_hundredths(gain), z: to_hundredths(z) }
    shown.push(Measured { entry, measures })
  }

  SiftedRun { shown: run.with_only(shown, order), under_gain, under_z }
}

fn is_under(measure: Halves, bar: Bar?) -> Bool {
  bar is some(least) and measure < 2 * least.hundredths
}
