pub fn all_rules(ranking: Ranking) -> List<Rule> {
  List.filled_by(ranking.pieces(), piece => ranking.piece(piece)).flatten()
}

// Each byte is a rule. Few values are used, so that many rules tie.
fn entries_from(bytes: [u8]) -> List<Entry> {
  List.filled_by(bytes.size, offset => {
    byte = bytes[offset]
    (lift, count) = (100 + Int(byte % 3), byte / 3 % 3)
    Entry { lift, count, premise_count: byte, offset: u16(offset), position: 1 }
  })
}

fn runs_from(choices: [List<u8>]) -> List<Run> {
  List.filled_by(choices.size, number => {
    Run(2, number * run_sets, entries_from(choices[number]).sorted_by(entry => -Int(entry.count)))
  })
}

fn measures_from(byte: Int) -> Measures { Measures { gain: 100 + byte / 9 % 3, z: byte / 27 % 3 } }

test "the pieces make up a plain stable sort" (choices: List<List<u8>>, spacing: u8) {
  var expected = List<Rule>()
  for number, bytes in choices {
    for offset, entry in entries_from(bytes) {
      Entry { lift, count, premise_count, .. } = entry
      index = number * run_sets + offset
      expected.push(Rule { set_size: 2, index, position: 1, count, premise_count, lift })
    }
  }

  expected.sort_by(rule => (-rule.lift, -Int(rule.count)))
  ranking = Ranking(runs_from(choices), spacing: spacing % 4 + 1)
  expect all_rules(ranking) == expected
  expect ranking.size == expected.size and ranking.highest(:lift) == expected.first()?.lift
}

test "rules that tie in a score stay in the order by lift" (choices: List<List<u8>>, spacing: u8) {
  runs = runs_from(choices)
  by_lift = all_rules(Ranking(runs))
    .map(rule => Rule { ..rule, measures: measures_from(rule.premise_count) })
  for order in Score.all {
    measured = runs.map(run => {
      rules =
        run.entries.map(entry => Measured { entry, measures: measures_from(entry.premise_count) })
      run.with_only(rules, order)
    })

    ranking = Ranking(measured, order, spacing % 4 + 1)
    expect all_rules(ranking) == match order {
      :lift => by_lift
      :gain => by_lift.sorted_by(rule => -rule.measures.gain)
      :z => by_lift.sorted_by(rule => -rule.measures.z)
    }

    expect ranking.highest(:lift) == by_lift.map(rule => rule.lift).max()
    expect ranking.highest(:gain) == by_lift.map(rule => rule.measures.gain).max()
    expect ranking.highest(:z) == by_lift.map(rule => rule.measures.z).max()
  }
}
