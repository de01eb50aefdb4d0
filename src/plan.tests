fn level_of(sets: [List<u32>]) -> Level {
  var level = Level(sets[0].size)
  for set in sets { level.push(set[..set.size - 1], set[set.size - 1], 1) }
  level
}

test "a set with no other in its group needs no work, and each rarest product has its own job" {
  sets = level_of([[3, 1, 0], [3, 2, 0], [3, 2, 1], [4, 2, 0], [4, 2, 1], [4, 3, 0], [4, 3, 2]])
  expect jobs_for(sets).map(job => job.bands.map(band => (band.group, band.first, band.end)))
    == [[(1, 1, 3)], [(3, 3, 5), (5, 5, 7)]]
}

test "a large group is cut into bands and jobs, with no set left out" {
  sets = level_of(List.filled_by(1000, i => [1000, u32(i)]))
  jobs = jobs_for(sets)
  expect jobs.size > 1
  var next = 0
  for band in jobs.flat_map(job => job.bands) {
    expect band.group == 0 and band.first == next
    next = band.end
  }

  expect next == 1000
}
