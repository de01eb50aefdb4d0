// Puts rules in the report's order: the highest lift first, and then the most receipts. If they're
// sorted by gain or z, that comes before both.
//
// They're never sorted as a whole. Each run of rules is sorted by itself, and a piece of the report
// is made from a slice of every run, so the first pieces can be written before the others are
// ready.
import parallel

// What rules can be sorted by.
pub type Score = lift | gain | z

// Both are in hundredths, as they're printed.
pub data Measures { gain: Int = 0, z: Int = 0 }

inline fn Score.of(self, lift: Int, measures: Measures) -> Int {
  match self {
    :lift => lift
    :gain => measures.gain
    :z => measures.z
  }
}

// The product at `position` in a set is suggested by the set's other products, which are the
// premise. Its numbers are as narrow as an Entry's, since every piece is sorted.
pub data Rule {
  index: Size,  // the set's place in its level
  set_size: u8,
  position: u8,
  count: u32,
  premise_count: u32,
  lift: Int,  // in hundredths
  measures: Measures = Measures {},
}

// A run has the rules of at most this many sets, which follow each other in a level.
pub const run_sets = 1 << 14

// A rule in a run. Every subset of a set is held in memory, so its size is far below 256.
pub data Entry { lift: Int, count: u32, premise_count: u32, offset: u16, position: u8 }

pub type Run {
  pub readonly set_size: Size,
  pub readonly first_set: Size,
  pub readonly entries: List<Entry>,

  // One for each entry, if they were measured. They're kept apart so as to cost nothing otherwise.
  pub readonly measures: List<Measures> = [],
}

// Those with the most receipts have to come first.
pub fn Run.new(set_size: Size, first_set: Size, take entries: List<Entry>) -> Run {
  require entries.is_sorted_by(entry => -Int(entry.count))
  claim result.set_size == set_size,
    result.first_set == first_set,
    is_permutation(result.entries, entries)

  var sorted = entries
  sorted.sort_by_int(entry => -entry.lift)
  Run { set_size, first_set, entries: sorted }
}

pub data Measured { entry: Entry, measures: Measures }

// Returns a run with these of its rules, which have to be in the order that it had them.
pub fn Run.with_only(self, take rules: List<Measured>, order: Score) -> Run {
  claim result.set_size == @set_size, result.first_set == @first_set
  claim is_permutation(result.entries, rules.map(rule => rule.entry))
  claim result.measures.size == result.entries.size
  claim every at, entry in result.entries {
    rules.has(Measured { entry, measures: result.measures[at] })
  }

  var sorted = rules
  sorted.sort_by_int(rule => -order.of(rule.entry.lift, rule.measures))
  Run {
    set_size: @set_size,
    first_set: @first_set,
    entries: sorted.map(rule => rule.entry),
    measures: sorted.map(rule => rule.measures),
  }
}

inline fn Run.measures_of(self, at: Size) -> Measures {
  if @measures.is_empty() { Measures {} } else { @measures[at] }
}

inline fn Run.value(self, at: Size, score: Score) -> Int {
  score.of(@entries[at].lift, @measures_of(at))
}

// A place in the order. Rules that tie are in the order of their runs.
type Place = (Int, Int, Int, Int)

inline fn Run.place(self, at: Size, number: Int, order: Score) -> Place {
  (-@value(at, order), -@entries[at].lift, -Int(@entries[at].count), number)
}

// Returns how many of the run's rules come before a place.
fn Run.count_before(self, place: Place, number: Int, order: Score) -> Size {
  var low: Size = 0, high = @entries.size
  while low < high {
    middle = low + (high - low) / 2
    if @place(middle, number, order) < place { low = middle + 1 } else { high = middle }
  }

  low
}

pub type Ranking {
  pub readonly size: Size,
  pub readonly runs: List<Run>,
  order: Score,
  starts: List<Place>,  // where each piece begins
}

// Each run has to be in this order. A piece has about `spacing` squared rules. By default its lines
// stay in the cache until they're written.
pub fn Ranking.new(take runs: List<Run>, order: Score = :lift, spacing: Size = 80) -> Ranking {
  require spacing > 0
  claim result.runs == runs, result.size == runs.sum(run => run.entries.size)

  var samples = List<Place>()
  for number, run in runs {
    for at in 0..run.entries.size by spacing { samples.push(run.place(at, number, order)) }
  }

  parallel.sort_by(edit samples, place => place)
  var starts = List.filled_by(samples.size.ceil_div(spacing), piece => samples[piece * spacing])
  starts.dedup()
  Ranking { size: runs.sum(run => run.entries.size), runs, order, starts }
}

pub fn Ranking.highest(self, score: Score) -> Int? {
  if score == @order { return -(try @starts.first()).0 }

  var highest: Int? = none
  for run in @runs {
    for at in 0..run.entries.size { highest = max(highest else 0, run.value(at, score)) }
  }

  highest
}

pub fn Ranking.pieces(self) -> Size { @starts.size }

pub fn Ranking.piece(self, piece: Size) -> List<Rule> {
  var rules = List<Rule>()
  for number, run in @runs {
    for at in run.count_before(@starts[piece], number, @order)..run.entries.size {
      if @starts.get(piece + 1) is some(next) and run.place(at, number, @order) >= next { break }
      entry = run.entries[at]
      rules.push(Rule {
        set_size: u8(run.set_size),
        index: run.first_set + entry.offset,
        position: entry.position,
        count: entry.count,
        premise_count: entry.premise_count,
        lift: entry.lift,
        measures: run.measures_of(at),
      })
    }
  }

  rules.sort_by_int(rule => -Int(rule.count))
  rules.sort_by_int(rule => -rule.lift)
  if @order != :lift {
    rules.sort_by_int(rule => -@order.of(rule.lift, rule.measures))
  }

  rules
}
