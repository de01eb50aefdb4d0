// What's known of each rule as a run is sifted.
part of sifting

spec fn is_kept(run: Run, entry: Entry, forms: Forms) -> Bool {
  forms.is_valid()
    and forms.levels.get(run.set_size - 1) is some(sets)
    and rules.is_right(entry, run.first_set, sets, forms.pile)
}

spec fn are_kept(run: Run, forms: Forms) -> Bool {
  every entry in run.entries { is_kept(run, entry, forms) }
}

spec fn is_verdict(verdict: Verdict, rule: Statement, bars: Bars) -> Bool {
  match verdict {
    :under_gain => not rule.meets_gain(bars)
    :under_z => rule.meets_gain(bars) and not rule.meets_z(bars)
    :shown(measures) => rule.meets_gain(bars) and rule.meets_z(bars) and rule.has_measures(measures)
  }
}
