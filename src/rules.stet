// Turns frequent sets into rules, and keeps those that add something to their shorter forms.
import parallel
import ./level { Level }

// A share of some receipts, kept as a fraction so that ties are exact.
data Share { part: Size, whole: Size }

fn Share.beats(self, other: Share) -> Bool {
  claim result == (@part * other.whole > other.part * @whole)

  i128(@part) * other.whole > i128(other.part) * @whole
}

// The product at `position` in a set is suggested by the set's other products, which are the
// premise.
pub data Rule {
  set_size: Size,
  index: Size,  // the set's place in its level
  position: Size,
  premise_count: Size,
  lift: Int,  // in hundredths
}

// Returns the rules with the highest lift first, and then those with the most receipts.
//
// A rule's shorter forms suggest the same product from any part of its premise. The shortest has no
// premise at all, and so predicts by chance. There are exponentially many, but each set remembers
// the best share of any of its forms, so a rule only looks at those with one product fewer.
pub fn find(levels: [Level], receipts: Size) -> List<Rule> {
  var rules = List<Rule>()
  var best = levels[0].counts.map(count => Share { part: count, whole: receipts })
  for size in 2..=levels.size { best = add_rules(levels[..size], best, receipts, edit rules) }

  rules.sort_by_int(rule => -levels[rule.set_size - 1].counts[rule.index])
  rules.sort_by_int(rule => -rule.lift)
  rules
}

// Adds the last level's rules. `shorter` is for the level before, and the result is for this one.
// Each has the best share for each product of each set.
fn add_rules(
  levels: [Level],
  shorter: [Share],
  receipts: Size,
  edit rules: List<Rule>,
) -> List<Share> {
  sets = levels[levels.size - 1]
  smaller = levels[levels.size - 2]
  size = sets.set_size
  all_subsets = parallel.filled_by(sets.size() * size, at => {
    smaller.find_without(sets.set(at / size), at % size) else panic("every subset was found too")
  })

  var best = List<Share>()
  for index, count in sets.counts {
    subsets = all_subsets[index * size..(index + 1) * size]
    for position, product in sets.set(index) {
      share = Share { part: count, whole: smaller.counts[subsets[position]] }
      to_beat = best_shorter(subsets, position, shorter)
      if not share.beats(to_beat) {
        best.push(to_beat)
        continue
      }

      best.push(share)
      lift = lift_in_hundredths(share, Share { part: levels[0].counts[product], whole: receipts })
      rules.push(Rule { set_size: size, index, position, premise_count: share.whole, lift })
    }
  }

  best
}

// `subsets[i]` is the index of the set without its product i.
fn best_shorter(subsets: [Size], position: Size, shorter: [Share]) -> Share {
  var best = Share { part: 0, whole: 1 }
  for left_out, subset in subsets {
    if left_out == position { continue }
    moved_to = if left_out < position { position - 1 } else { position }
    share = shorter[subset * (subsets.size - 1) + moved_to]
    if share.beats(best) { best = share }
  }

  best
}

// Returns how many times `chance` goes into `share`, to the nearest hundredth, with halves rounded
// up.
fn lift_in_hundredths(share: Share, chance: Share) -> Int {
  require share.whole > 0, chance.part > 0
  claim (2 * result - 1) * share.whole * chance.part <= 200 * share.part * chance.whole
  claim 200 * share.part * chance.whole < (2 * result + 1) * share.whole * chance.part

  above = i128(share.part) * chance.whole
  below = i128(share.whole) * chance.part
  Int((200 * above + below) / (2 * below))
}
