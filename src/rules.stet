// Turns frequent sets into rules, and keeps those that add something to their shorter forms.
part proofs/rules

import parallel
import ./by_hand { Products, Receipt }
import ./level { Level }
import ./ranking { Entry, Run, run_sets }
import ./receipts { Product }
import ./subsets { Subsets, follows }

// A share of some receipts, kept as a fraction so that ties are exact.
pub data Share { part: Size, whole: Size }

pub fn Share.beats(self, other: Share) -> Bool {
  claim result == (@part * other.whole > other.part * @whole)

  i128(@part) * other.whole > i128(other.part) * @whole
}

// The levels have sets of one product, of two and so on, with their true counts.
pub spec fn are_true(levels: [Level], pile: [Receipt]) -> Bool {
  levels.size > 0
    and (every at, sets in levels { sets.set_size == at + 1 and sets.is_true(pile, 1) })
    and (every at in 1..levels.size { follows(levels[at], levels[at - 1]) })
    and every product, set in levels[0].sets() { set[0] == product }
}

// The entry is a rule that beats all of its shorter forms, and its numbers are true.
pub spec fn is_right(entry: Entry, first_set: Int, sets: Level, pile: [Receipt]) -> Bool {
  set = sets.sets().get(first_set + entry.offset) else return false
  product = set.get(entry.position) else return false
  premise = set.without(entry.position)
  premise.size > 0
    and by_hand.is_useful(pile, premise, product)
    and entry.count == by_hand.count(pile, set)
    and entry.premise_count == by_hand.count(pile, premise)
    and is_rounded(
      entry.lift,
      entry.count * pile.size,
      entry.premise_count * by_hand.count(pile, [product]),
    )
}

// Whether it's `above / below` in hundredths, with a half rounded up.
spec fn is_rounded(hundredths: Int, above: Int, below: Int) -> Bool {
  (2 * hundredths - 1) * below <= 200 * above < (2 * hundredths + 1) * below
}

pub spec fn has_entry(entries: [Entry], offset: Int, position: Int) -> Bool {
  any entry in entries { entry.offset == offset and entry.position == position }
}

// Every rule in the runs is right, and they have each useful rule from the levels' sets.
pub spec fn are_the_rules(runs: [Run], levels: [Level], pile: [Receipt]) -> Bool {
  (every run in runs {
    levels.get(run.set_size - 1) is some(sets)
      and every entry in run.entries { is_right(entry, run.first_set, sets, pile) }
  }) and every at in 1..levels.size { has_useful(runs, levels[at], pile) }
}

spec fn has_useful(runs: [Run], sets: Level, pile: [Receipt]) -> Bool {
  every index, set in sets.sets() {
    every position, product in set {
      if by_hand.is_useful(pile, set.without(position), product) {
        any run in runs {
          run.set_size == set.size and has_entry(run.entries, index - run.first_set, position)
        }
      }
    }
  }
}

// Leads from a level's rules to their shorter forms. `best` has the best share for each product of
// each set, except in the last level.
pub data Tier { subsets: Subsets, best: List<Share> }

pub spec fn Tier.is_for(self, levels: [Level], at: Int, pile: [Receipt]) -> Bool {
  sets = levels.get(at) else return false
  @subsets.are_for(sets)
    and (at == 0 or @subsets.smaller == levels[at - 1].sets())
    and (at == levels.size - 1 or are_best(@best, sets, pile, 0, sets.counts.size))
}

pub spec fn are_tiers(tiers: [Tier], levels: [Level], end: Int, pile: [Receipt]) -> Bool {
  tiers.size == end and every at, tier in tiers { tier.is_for(levels, at, pile) }
}

// `tiers` has one for each level if they were asked for, and is empty otherwise.
pub data Judged { runs: List<Run>, tiers: List<Tier> }

// A rule's shorter forms suggest the same product from any part of its premise. The shortest has no
// premise at all, and so predicts by chance. There are exponentially many, but each set remembers
// the best share of any of its forms, so a rule only looks at those with one product fewer.
//
// The claim holds for any `pile` that the counts are true of.
pub fn find(
  levels: [Level],
  receipts: Size,
  pile: ProofOnly<List<Receipt>>,
  keeps_tiers: Bool = false,
) -> Judged {
  spec is_valid = are_true(levels, pile) and receipts == pile.size
  claim if is_valid { are_the_rules(result.runs, levels, pile) }
  claim if is_valid and keeps_tiers { are_tiers(result.tiers, levels, levels.size, pile) }

  var runs = List<Run>(), tiers = List<Tier>(), subsets = Subsets.of_singles(levels[0])
  var best = levels[0].counts.map(count => Share { part: count, whole: receipts })
  proof if is_valid { chance_is_best(best, levels[0], pile) }
  for size in 2..levels.size + 1 {
    invariant if is_valid {
      subsets.are_for(levels[size - 2])
        and are_best(
          best,
          levels[size - 2],
          pile,
          0,
          if size <= levels.size { levels[size - 2].counts.size } else { 0 },
        )
    }

    invariant if is_valid and size > 2 { subsets.smaller == levels[size - 3].sets() }
    invariant if is_valid and keeps_tiers { are_tiers(tiers, levels, size - 2, pile) }

    if keeps_tiers { tiers.push(Tier { subsets, best }) }
    subsets = subsets.next(levels[size - 2], levels[size - 1])
    judge = Judge { levels: levels[..size], subsets, shorter: best, receipts, pile }

    // Nothing reads the last level's shares, so they aren't kept.
    shares = if size < levels.size { levels[size - 1].size() * size } else { 0 }
    var next = List.filled(shares, Share { part: 0, whole: 0 })
    spec earlier = runs
    found = judge.runs(edit next)
    proof if is_valid { one_more_level(earlier, found, levels, size, pile) }
    runs.append(found)
    best = next
  }

  if keeps_tiers { tiers.push(Tier { subsets, best }) }
  Judged { runs, tiers }
}

// Judges the last level's rules. `shorter` has the best share for each product of each set in the
// level before.
type Judge {
  levels: [Level],
  subsets: read Subsets,
  shorter: [Share],
  receipts: Size,
  pile: ProofOnly<List<Receipt>>,
} where levels.size >= 2

// Returns all of the level's rules, and writes their best shares unless `best` is empty.
fn Judge.runs(self, edit best: [Share]) -> List<Run> {
  spec sets = @levels[@levels.size - 1]
  claim if @is_valid() { are_runs(result, sets, @pile) }
  claim if @is_valid() and best.size == sets.counts.size * sets.set_size {
    are_best(best, sets, @pile, 0, sets.counts.size)
  }

  size = @levels.size
  count = @levels[size - 1].size()
  bounds =
    List.filled_by(count.ceil_div(run_sets) + 1, run => min(run * run_sets * size, best.size))
  parallel.map_parts(edit best, bounds, (run, edit shares) => {
    invariant if @is_valid() and best.size == count * size {
      are_best(best, sets, @pile, 0, min(run * run_sets, count))
    }

    @run_from(run * run_sets, edit shares)
  })
}

// Returns the rules of a run of sets, and writes their best shares unless `best` is empty.
fn Judge.run_from(self, first: Size, edit best: [Share]) -> Run {
  spec judged = @levels[@levels.size - 1]
  claim if @is_valid() { is_run(result, first, judged, @pile) }
  claim if @is_valid() and best.size > 0 {
    are_best(best, judged, @pile, first, min(first + run_sets, judged.counts.size))
  }

  sets = @levels[@levels.size - 1]
  size = sets.set_size
  end = min(first + run_sets, sets.size())
  var entries = List<Entry>()
  entries.reserve_exact((end - first) * size)

  // A run wants its rules in order of count, and there are fewer sets than rules to sort.
  var order = List.filled_by(end - first, offset => first + offset)
  order.sort_by_int(index => -sets.counts[index])
  prove every index in order { first <= index < end }
  prove every index in first..end { order.has(index) }
  for done, index in order {
    invariant if @is_valid() {
      every entry in entries { is_right(entry, first, sets, @pile) }
    }

    invariant if @is_valid() {
      every k in 0..done { @is_judged(order[k], size, first, entries, best) }
    }

    for position in 0..size {
      invariant if @is_valid() {
        every k in 0..done { @is_judged(order[k], size, first, entries, best) }
      }

      invariant if @is_valid() { @is_judged(index, position, first, entries, best) }

      (most, kept) = @judge(index, position, first)
      if not best.is_empty() { best[(index - first) * size + position] = most }
      if kept is some(entry) { entries.push(entry) }
    }
  }

  prove if @is_valid() {
    every index in first..end { @is_judged(index, size, first, entries, best) }
  }

  Run(size, first, entries)
}

// Returns the best share of a rule or any of its shorter forms, and its entry if it's kept.
inline fn Judge.judge(self, index: Size, position: Size, first: Size) -> (Share, Entry?) {
  spec judged = @levels[@levels.size - 1]
  proved require first <= index < judged.counts.size, position < judged.set_size
  spec premise = judged.sets()[index].without(position)
  spec suggested = judged.sets()[index][position]
  claim if @is_valid() { is_best(result.0, @pile, premise, suggested) }
  claim if @is_valid() {
    (result.1 is not none) == by_hand.is_useful(@pile, premise, suggested)
  }

  claim if result.1 is some(entry) {
    entry.offset == index - first
      and entry.position == position
      and (not @is_valid() or is_right(entry, first, judged, @pile))
  }

  sets = @levels[@levels.size - 1]
  subsets = @subsets.of(index)
  share = Share {
    part: sets.counts[index],
    whole: @levels[@levels.size - 2].counts[subsets[position]],
  }

  to_beat = best_shorter(subsets, position, @shorter)
  proof if @is_valid() { verdict(self, index, position, subsets, share, to_beat) }
  if not share.beats(to_beat) { return (to_beat, none) }

  chance = Share { part: @levels[0].counts[sets.set(index)[position]], whole: @receipts }
  prove if @is_valid() { @levels[0].sets()[suggested] == [suggested] }
  entry = Entry {
    lift: lift_in_hundredths(share, chance),
    count: u32(share.part),
    premise_count: u32(share.whole),
    offset: u16(index - first),
    position: u8(position),
  }

  (share, entry)
}

// `subsets[i]` is the index of the set without its product i.
inline fn best_shorter(subsets: [Size], position: Size, shorter: [Share]) -> Share {
  claim is_greatest(result, subsets, position, shorter, subsets.size)

  var best = Share { part: 0, whole: 1 }
  for left_out, subset in subsets {
    if left_out == position { continue }
    moved_to = if left_out < position { position - 1 } else { position }
    share = shorter[subset * (subsets.size - 1) + moved_to]
    if share.beats(best) { best = share }
  }

  best
}

// Returns how many times `chance` goes into `share`, to the nearest hundredth, with halves rounded
// up.
fn lift_in_hundredths(share: Share, chance: Share) -> Int {
  require share.whole > 0, chance.part > 0
  claim (2 * result - 1) * share.whole * chance.part <= 200 * share.part * chance.whole
  claim 200 * share.part * chance.whole < (2 * result + 1) * share.whole * chance.part

  above = i128(share.part) * chance.whole
  below = i128(share.whole) * chance.part
  Int((200 * above + below) / (2 * below))
}
