// Puts rules in the report's order: the highest lift first, and then the most receipts.
//
// They're never sorted as a whole. Each run of rules is sorted by itself, and a piece of the report
// is made from a slice of every run, so the first pieces can be written before the others are
// ready.
import parallel

// The product at `position` in a set is suggested by the set's other products, which are the
// premise.
pub data Rule {
  set_size: Size,
  index: Size,  // the set's place in its level
  position: Size,
  count: Size,
  premise_count: Size,
  lift: Int,  // in hundredths
}

// A run has the rules of at most this many sets, which follow each other in a level.
pub const run_sets = 1 << 14

// A rule in a run. Every subset of a set is held in memory, so its size is far below 256.
pub data Entry { lift: Int, count: u32, premise_count: u32, offset: u16, position: u8 }

pub type Run {
  pub readonly set_size: Size,
  pub readonly first_set: Size,
  pub readonly entries: List<Entry>,
}

// Those with the most receipts have to come first.
pub fn Run.new(set_size: Size, first_set: Size, take entries: List<Entry>) -> Run {
  require entries.is_sorted_by(entry => -Int(entry.count))
  claim result.set_size == set_size,
    result.first_set == first_set,
    is_permutation(result.entries, entries)

  var sorted = entries
  sorted.sort_by_int(entry => -entry.lift)
  Run { set_size, first_set, entries: sorted }
}

// A place in the order. Rules that tie are in the order of their runs.
type Place = (Int, Int, Int)

inline fn place_of(entry: Entry, run: Int) -> Place { (-entry.lift, -Int(entry.count), run) }

pub type Ranking {
  pub readonly size: Size,
  pub readonly runs: List<Run>,
  starts: List<Place>,  // where each piece begins
}

// A piece has about `spacing` squared rules. By default its lines stay in the cache until they're
// written.
pub fn Ranking.new(take runs: List<Run>, spacing: Size = 80) -> Ranking {
  require spacing > 0
  claim result.runs == runs

  var samples = List<Place>()
  for number, run in runs {
    for at in 0..run.entries.size by spacing { samples.push(place_of(run.entries[at], number)) }
  }

  parallel.sort_by(edit samples, place => place)
  var starts = List.filled_by(samples.size.ceil_div(spacing), piece => samples[piece * spacing])
  starts.dedup()
  Ranking { size: runs.sum(run => run.entries.size), runs, starts }
}

pub fn Ranking.highest_lift(self) -> Int? { -(try @starts.first()).0 }

pub fn Ranking.pieces(self) -> Size { @starts.size }

pub fn Ranking.piece(self, piece: Size) -> List<Rule> {
  var rules = List<Rule>()
  for number, run in @runs {
    from = run.entries.partition_point(entry => place_of(entry, number) < @starts[piece])
    for entry in run.entries[from..] {
      if @starts.get(piece + 1) is some(next) and place_of(entry, number) >= next { break }
      rules.push(Rule {
        set_size: run.set_size,
        index: run.first_set + entry.offset,
        position: entry.position,
        count: entry.count,
        premise_count: entry.premise_count,
        lift: entry.lift,
      })
    }
  }

  rules.sort_by_int(rule => -rule.count)
  rules.sort_by_int(rule => -rule.lift)
  rules
}
