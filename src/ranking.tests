// Few values are used, so that many rules tie.
test "the pieces make up a plain stable sort" (choices: List<List<u8>>, spacing: u8) {
  var runs = List<Run>(), expected = List<Rule>()
  for number, bytes in choices {
    var entries = List<Entry>()
    for offset, byte in bytes {
      (lift, count) = (100 + Int(byte % 3), byte / 3 % 3)
      entries.push(Entry { lift, count, premise_count: byte, offset: u16(offset), position: 1 })
      index = number * run_sets + offset
      expected.push(Rule { set_size: 2, index, position: 1, count, premise_count: byte, lift })
    }

    runs.push(Run(2, number * run_sets, entries.sorted_by(entry => -Int(entry.count))))
  }

  expected.sort_by(rule => (-rule.lift, -Int(rule.count)))
  ranking = Ranking(runs, spacing: spacing % 4 + 1)
  expect List.filled_by(ranking.pieces(), piece => ranking.piece(piece)).flatten() == expected
  expect ranking.size == expected.size and ranking.highest(:lift) == expected.first()?.lift
}

fn all_rules(ranking: Ranking) -> List<Rule> {
  List.filled_by(ranking.pieces(), piece => ranking.piece(piece)).flatten()
}

fn measures_from(byte: Int) -> Measures { Measures { gain: 100 + byte / 9 % 3, z: byte / 27 % 3 } }

test "rules that tie in a score stay in the order by lift" (choices: List<List<u8>>, spacing: u8) {
  var runs = List<Run>()
  for number, bytes in choices {
    entries = List.filled_by(bytes.size, offset => {
      byte = bytes[offset]
      (lift, count) = (100 + Int(byte % 3), byte / 3 % 3)
      Entry { lift, count, premise_count: byte, offset: u16(offset), position: 1 }
    })

    runs.push(Run(2, number * run_sets, entries.sorted_by(entry => -Int(entry.count))))
  }

  by_lift = all_rules(Ranking(runs))
    .map(rule => Rule { ..rule, measures: measures_from(rule.premise_count) })
  for order in Score.all {
    measured = runs.map(run => {
      rules =
        run.entries.map(entry => Measured { entry, measures: measures_from(entry.premise_count) })
      run.with_only(rules, order)
    })

    ranking = Ranking(measured, order, spacing % 4 + 1)
    expect all_rules(ranking) == match order {
      :lift => by_lift
      :gain => by_lift.sorted_by(rule => -rule.measures.gain)
      :z => by_lift.sorted_by(rule => -rule.measures.z)
    }

    expect ranking.highest(:lift) == by_lift.map(rule => rule.lift).max()
    expect ranking.highest(:gain) == by_lift.map(rule => rule.measures.gain).max()
    expect ranking.highest(:z) == by_lift.map(rule => rule.measures.z).max()
  }
}
