// Few values are used, so that many rules tie.
test "the pieces make up a plain stable sort" (choices: List<List<u8>>, spacing: u8) {
  var runs = List<Run>(), expected = List<Rule>()
  for number, bytes in choices {
    var entries = List<Entry>()
    for offset, byte in bytes {
      (lift, count) = (100 + Int(byte % 3), byte / 3 % 3)
      entries.push(Entry { lift, count, premise_count: byte, offset: u16(offset), position: 1 })
      index = number * run_sets + offset
      expected.push(Rule { set_size: 2, index, position: 1, count, premise_count: byte, lift })
    }

    runs.push(Run(2, number * run_sets, entries.sorted_by(entry => -Int(entry.count))))
  }

  expected.sort_by(rule => (-rule.lift, -rule.count))
  ranking = Ranking(runs, spacing % 4 + 1)
  expect List.filled_by(ranking.pieces(), piece => ranking.piece(piece)).flatten() == expected
  expect ranking.size == expected.size and ranking.highest_lift() == expected.first()?.lift
}
