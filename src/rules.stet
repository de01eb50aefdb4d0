// Turns frequent sets into rules, and keeps those that add something to their shorter forms.
import parallel
import ./level { Level }
import ./ranking { Entry, Ranking, Run, run_sets }
import ./subsets { Subsets }

// A share of some receipts, kept as a fraction so that ties are exact.
data Share { part: Size, whole: Size }

fn Share.beats(self, other: Share) -> Bool {
  claim result == (@part * other.whole > other.part * @whole)

  i128(@part) * other.whole > i128(other.part) * @whole
}

// A rule's shorter forms suggest the same product from any part of its premise. The shortest has no
// premise at all, and so predicts by chance. There are exponentially many, but each set remembers
// the best share of any of its forms, so a rule only looks at those with one product fewer.
pub fn find(levels: [Level], receipts: Size) -> Ranking {
  var runs = List<Run>(), subsets = Subsets.of_singles(levels[0])
  var best = levels[0].counts.map(count => Share { part: count, whole: receipts })
  for size in 2..=levels.size {
    subsets = subsets.next(levels[size - 2], levels[size - 1])
    judge = Judge { levels: levels[..size], subsets, shorter: best, receipts }
    sets = levels[size - 1].size()

    // Nothing reads the last level's shares, so they aren't kept.
    var next =
      List.filled(if size < levels.size { sets * size } else { 0 }, Share { part: 0, whole: 0 })
    bounds =
      List.filled_by(sets.ceil_div(run_sets) + 1, run => min(run * run_sets * size, next.size))
    runs.append(
      parallel.map_parts(
        edit next,
        bounds,
        (run, edit shares) => judge.run_from(run * run_sets, edit shares),
      )
    )
    best = next
  }

  Ranking(runs)
}

// Judges the last level's rules. `shorter` has the best share for each product of each set in the
// level before.
type Judge { levels: [Level], subsets: read Subsets, shorter: [Share], receipts: Size }

// Returns the rules of a run of sets, and writes their best shares unless `best` is empty.
fn Judge.run_from(self, first: Size, edit best: [Share]) -> Run {
  sets = @levels[@levels.size - 1]
  premise_counts = @levels[@levels.size - 2].counts[..]
  size = sets.set_size
  end = min(first + run_sets, sets.size())
  var entries = List<Entry>()
  entries.reserve_exact((end - first) * size)

  // A run wants its rules in order of count, and there are fewer sets than rules to sort.
  var order = List.filled_by(end - first, offset => first + offset)
  order.sort_by_int(index => -sets.counts[index])
  for index in order {
    subsets = @subsets.of(index)
    for position, product in sets.set(index) {
      share = Share { part: sets.counts[index], whole: premise_counts[subsets[position]] }
      to_beat = best_shorter(subsets, position, @shorter)
      is_kept = share.beats(to_beat)
      if not best.is_empty() {
        best[(index - first) * size + position] = if is_kept { share } else { to_beat }
      }

      if not is_kept { continue }

      chance = Share { part: @levels[0].counts[product], whole: @receipts }
      entries.push(Entry {
        lift: lift_in_hundredths(share, chance),
        count: u32(share.part),
        premise_count: u32(share.whole),
        offset: u16(index - first),
        position: u8(position),
      })
    }
  }

  Run(size, first, entries)
}

// `subsets[i]` is the index of the set without its product i.
inline fn best_shorter(subsets: [Size], position: Size, shorter: [Share]) -> Share {
  var best = Share { part: 0, whole: 1 }
  for left_out, subset in subsets {
    if left_out == position { continue }
    moved_to = if left_out < position { position - 1 } else { position }
    share = shorter[subset * (subsets.size - 1) + moved_to]
    if share.beats(best) { best = share }
  }

  best
}

// Returns how many times `chance` goes into `share`, to the nearest hundredth, with halves rounded
// up.
fn lift_in_hundredths(share: Share, chance: Share) -> Int {
  require share.whole > 0, chance.part > 0
  claim (2 * result - 1) * share.whole * chance.part <= 200 * share.part * chance.whole
  claim 200 * share.part * chance.whole < (2 * result + 1) * share.whole * chance.part

  above = i128(share.part) * chance.whole
  below = i128(share.whole) * chance.part
  Int((200 * above + below) / (2 * below))
}
