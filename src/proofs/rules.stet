// Why a rule that beats the best shares of its subsets beats every one of its shorter forms.
part of rules

spec fn is_above(a: Share, b: Share) -> Bool { a.part * b.whole > b.part * a.whole }

pub spec fn beats_form(share: Share, pile: [Receipt], form: [Product], product: Product) -> Bool {
  share.part * by_hand.count(pile, form) > by_hand.count(pile, form + [product]) * share.whole
}

pub spec fn beats_shorter(
  share: Share,
  pile: [Receipt],
  premise: [Product],
  product: Product,
) -> Bool {
  every form: Products {
    if by_hand.is_shorter(form.all, premise) { beats_form(share, pile, form.all, product) }
  }
}

// It beats the rule itself too.
pub spec fn beats_all(share: Share, pile: [Receipt], premise: [Product], product: Product) -> Bool {
  every form: Products {
    if by_hand.is_within(form.all, premise) { beats_form(share, pile, form.all, product) }
  }
}

// To beat this share is to beat the rule and all of its shorter forms.
pub spec fn is_best(best: Share, pile: [Receipt], premise: [Product], product: Product) -> Bool {
  opaque

  best.whole > 0 and every other: Share {
    if other.whole > 0 {
      is_above(other, best) == beats_all(other, pile, premise, product)
    }
  }
}

spec fn has_best(best: [Share], at: Int, pile: [Receipt], set: [Product], position: Int) -> Bool {
  require 0 <= position < set.size

  best.get(at * set.size + position) is some(share)
    and is_best(share, pile, set.without(position), set[position])
}

// `best` has the shares of the sets `first..end`.
spec fn are_best(best: [Share], sets: Level, pile: [Receipt], first: Int, end: Int) -> Bool {
  every index, set in sets.sets() {
    if first <= index < end {
      every position in 0..set.size { has_best(best, index - first, pile, set, position) }
    }
  }
}

pub proof fn same_members(pile: [Receipt], a: [Product], b: [Product]) {
  require by_hand.is_within(a, b), by_hand.is_within(b, a)
  claim by_hand.count(pile, a) == by_hand.count(pile, b)
}

proof fn own_form_and_shorter(share: Share, pile: [Receipt], premise: [Product], product: Product) {
  claim beats_all(share, pile, premise, product)
    == (beats_form(share, pile, premise, product) and beats_shorter(share, pile, premise, product))

  prove every form: Products {
    if by_hand.is_within(form.all, premise) and by_hand.is_within(premise, form.all) {
      beats_form(share, pile, form.all, product) == beats_form(share, pile, premise, product)
    }
  } by {
    same_members(pile, form.all + [product], premise + [product])
  }
}

proof fn one_product_fewer(share: Share, pile: [Receipt], premise: [Product], product: Product) {
  require by_hand.is_set(premise)
  claim beats_shorter(share, pile, premise, product)
    == every i in 0..premise.size { beats_all(share, pile, premise.without(i), product) }
}

proof fn chance_is_best(best: [Share], singles: Level, pile: [Receipt]) {
  require singles.set_size == 1, singles.is_true(pile, 1), best.size == singles.counts.size
  require every i, share in best { share.part == singles.counts[i] and share.whole == pile.size }
  claim are_best(best, singles, pile, 0, best.size)

  prove by_hand.count(pile, []) == pile.size
  prove every i, set in singles.sets() { is_best(best[i], pile, [], set[0]) } by {
    prove every other: Share {
      beats_all(other, pile, [], set[0]) == is_above(other, best[i])
    } by {
      own_form_and_shorter(other, pile, [], set[0])
    }
  }
}

spec fn shorter_share(subsets: [Size], position: Int, shorter: [Share], left_out: Int) -> Share {
  moved_to = if left_out < position { position - 1 } else { position }
  shorter.get((subsets.get(left_out) else 0) * (subsets.size - 1) + moved_to)
    else Share { part: 0, whole: 0 }
}

// To beat `best` is to beat the shares for leaving out each of the first `end` products.
spec fn is_greatest(
  best: Share,
  subsets: [Size],
  position: Int,
  shorter: [Share],
  end: Int,
) -> Bool {
  if every i in 0..end {
    i == position or shorter_share(subsets, position, shorter, i).whole > 0
  } {
    best.whole > 0 and every other: Share {
      if other.whole > 0 {
        is_above(other, best)
          == (other.part > 0 and every i in 0..end {
            i == position or is_above(other, shorter_share(subsets, position, shorter, i))
          })
      }
    }
  } else {
    true
  }
}

spec fn Judge.is_valid(self) -> Bool {
  (smaller, sets) = (@levels[@levels.size - 2], @levels[@levels.size - 1])
  are_true(@levels, @pile)
    and @receipts == @pile.size
    and @subsets.are_for(sets)
    and @subsets.smaller == smaller.sets()
    and are_best(@shorter, smaller, @pile, 0, smaller.counts.size)
}

// The shares of a set's subsets are those of the rules with one product fewer in the premise.
proof fn shorter_is_best(judge: Judge, index: Int, position: Int, subsets: [Size], i: Int) {
  spec sets = judge.levels[judge.levels.size - 1]

  require judge.is_valid(),
    0 <= index < sets.counts.size,
    0 <= position < sets.set_size,
    0 <= i < sets.set_size - 1
  require subsets.size == sets.set_size,
    every k, subset in subsets { subset == judge.subsets.get(index, k) }

  spec set = sets.sets()[index]
  spec left_out = if i < position { i } else { i + 1 }
  claim is_best(
    shorter_share(subsets, position, judge.shorter, left_out),
    judge.pile,
    set.without(position).without(i),
    set[position],
  )

  moved_to = if left_out < position { position - 1 } else { position }
  subset = set.without(left_out)
  prove has_best(judge.shorter, subsets[left_out], judge.pile, subset, moved_to)
}

proof fn beats_the_greatest(
  other: Share,
  to_beat: Share,
  subsets: [Size],
  position: Int,
  shorter: [Share],
  pile: [Receipt],
  premise: [Product],
  product: Product,
) {
  require by_hand.is_set(premise),
    subsets.size == premise.size + 1,
    0 <= position <= premise.size,
    premise.size > 0,
    other.whole > 0
  require is_greatest(to_beat, subsets, position, shorter, subsets.size)
  require every i in 0..premise.size {
    is_best(
      shorter_share(subsets, position, shorter, if i < position { i } else { i + 1 }),
      pile,
      premise.without(i),
      product,
    )
  }

  claim to_beat.whole > 0
    and is_above(other, to_beat) == beats_shorter(other, pile, premise, product)

  one_product_fewer(other, pile, premise, product)
  prove every k in 0..subsets.size {
    if k != position {
      share = shorter_share(subsets, position, shorter, k)
      share.whole > 0
        and is_above(other, share)
          == beats_all(other, pile, premise.without(if k < position { k } else { k - 1 }), product)
    }
  } by {
    prove is_best(
      shorter_share(subsets, position, shorter, k),
      pile,
      premise.without(if k < position { k } else { k - 1 }),
      product,
    )
  }
}

proof fn verdict(
  judge: Judge,
  index: Int,
  position: Int,
  subsets: [Size],
  share: Share,
  to_beat: Share,
) {
  spec smaller = judge.levels[judge.levels.size - 2]
  spec sets = judge.levels[judge.levels.size - 1]

  require judge.is_valid(), 0 <= index < sets.counts.size, 0 <= position < sets.set_size
  require subsets.size == sets.set_size,
    every k, subset in subsets { subset == judge.subsets.get(index, k) }
  require share.part == sets.counts[index], smaller.counts.get(subsets[position]) == share.whole
  require is_greatest(to_beat, subsets, position, judge.shorter, subsets.size)

  spec pile = judge.pile
  spec set = sets.sets()[index]
  spec premise = set.without(position)
  spec product = set[position]
  claim share.whole == by_hand.count(pile, premise)
  claim is_above(share, to_beat) == by_hand.is_useful(pile, premise, product)
  claim is_best(if is_above(share, to_beat) { share } else { to_beat }, pile, premise, product)

  prove share.whole == by_hand.count(pile, premise) and share.whole > 0 and by_hand.is_set(premise)
  same_members(pile, premise + [product], set)
  prove every i in 0..premise.size {
    is_best(
      shorter_share(subsets, position, judge.shorter, if i < position { i } else { i + 1 }),
      pile,
      premise.without(i),
      product,
    )
  } by {
    shorter_is_best(judge, index, position, subsets, i)
  }

  beats_the_greatest(share, to_beat, subsets, position, judge.shorter, pile, premise, product)
  prove every other: Share {
    if other.whole > 0 {
      beats_all(other, pile, premise, product)
        == (is_above(other, share) and is_above(other, to_beat))
    }
  } by {
    beats_the_greatest(other, to_beat, subsets, position, judge.shorter, pile, premise, product)
    own_form_and_shorter(other, pile, premise, product)
  }
}

// The set's first `end` rules have their best shares, and the useful ones have entries.
spec fn Judge.is_judged(
  self,
  index: Int,
  end: Int,
  first: Int,
  entries: [Entry],
  best: [Share],
) -> Bool {
  set = @levels[@levels.size - 1].sets().get(index) else return false
  every position in 0..min(end, set.size) {
    (best.size == 0 or has_best(best, index - first, @pile, set, position))
      and (not by_hand.is_useful(@pile, set.without(position), set[position])
        or has_entry(entries, index - first, position))
  }
}

// The run has just the useful rules of the sets from `first` on, as far as a run goes.
spec fn is_run(run: Run, first: Int, sets: Level, pile: [Receipt]) -> Bool {
  run.set_size == sets.set_size
    and run.first_set == first
    and (every entry in run.entries { is_right(entry, first, sets, pile) })
    and every index, set in sets.sets() {
      every position, product in set {
        if first <= index < first + run_sets
            and by_hand.is_useful(pile, set.without(position), product) {
          has_entry(run.entries, index - first, position)
        }
      }
    }
}

spec fn are_runs(runs: [Run], sets: Level, pile: [Receipt]) -> Bool {
  runs.size == sets.counts.size.ceil_div(run_sets)
    and every at, run in runs { is_run(run, at * run_sets, sets, pile) }
}

proof fn one_more_level(runs: [Run], found: [Run], levels: [Level], size: Int, pile: [Receipt]) {
  require 2 <= size <= levels.size, levels[size - 1].set_size == size
  require are_the_rules(runs, levels[..size - 1], pile), are_runs(found, levels[size - 1], pile)
  claim are_the_rules(runs + found, levels[..size], pile)

  prove every index, set in levels[size - 1].sets() {
    every position, product in set {
      if by_hand.is_useful(pile, set.without(position), product) {
        run = (runs + found)[runs.size + index / run_sets]
        run.set_size == set.size and has_entry(run.entries, index - run.first_set, position)
      }
    }
  }
}
