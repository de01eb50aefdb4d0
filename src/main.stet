// The command: it reads the options and the receipts, and prints the report.
import cli
import cores
import csv
import io
import ./by_hand { Receipt }
import ./faults { BadFile }
import ./input
import ./level { Level, SetSize }
import ./measures { Forms }
import ./ranking { Score, Ranking }
import ./receipts { Pile, Receipts, is_read, pile_of }
import ./report
import ./rules { Judged }
import ./search { Found, Limits }
import ./sifting { Bar, Bars, Sifted }

// Finds products that are often bought together. Each line of each FILE, or of standard input, is a
// receipt. The exit code is 1 if the work limit left the report incomplete.
data Options {
  files: List<cli.FileOrDash>,
  min_count: search.MinCount,     // the fewest receipts that a set has to be on
  max_size: SetSize = 4,          // the most products in a set or a rule
  max_work: Millions = 100_000,   // the work limit, in millions of steps
  separator: Separator = :comma,  // what stands between a receipt's products
  sets: Bool,                     // list the frequent sets in place of the rules
  min_gain: GainBar? = none,      // set aside the rules whose gain is under G, from 1 to 1000
  min_z: Bar? = none,             // set aside the rules whose z is under Z, from 0 to 1000
  sort: Score? = none,            // the column to list the rules by, if not lift
  csv: Bool = false,              // write the table as CSV, for a spreadsheet
}
  where not sets or (min_gain is none and min_z is none and sort is none),
    "--sets can't be used with --min-gain, --min-z or --sort",
    files.count(file => file.path() is none) <= 1, "standard input can only be named once"

Options is cli.Cli {
  files as "FILE",
  min_count as "-m --min-count",
  max_size as "-s --max-size",
  separator as "--separator",
  min_gain as "--min-gain G",
  min_z as "--min-z Z",
  sort as "--sort"
}

// A path that's none is standard input.
fn Options.paths(self) -> List<Path?> {
  if @files.is_empty() { [none] } else { @files.map(file => file.path()) }
}

fn Options.measures_rules(self) -> Bool {
  @min_gain is not none or @min_z is not none or @sort is not none
}

fn Options.format(self) -> report.Format {
  if @csv { :csv } else { :aligned }
}

fn Options.describe(self, bad: BadFile) -> LogLine {
  fault: LogLine = "line {bad.fault.line}: {bad.fault.reason.message()}"
  if @files.size > 1 { "{quoted_line(bad.name)}: {fault}" } else { fault }
}

type GainBar = Bar where it.hundredths >= 100, "must be at least 1"

const million = 1_000_000

type Millions = Int where 0 <= it <= Int.max_value() / million

table Separator | character: csv.Separator {
  comma         | ','
  semicolon     | ';'
  tab           | '\t'
  space         | ' '
}

const exit_incomplete: u8 = 1
const exit_bad_input: u8 = 2
const exit_output_lost: u8 = 3
const exit_reader_gone: u8 = 141  // as if by SIGPIPE

fn rule_table(
  pile: Receipts,
  levels: [Level],
  options: Options,
  read: ProofOnly<List<Receipt>>,
) -> report.Table {
  Judged { runs, tiers } = rules.find(levels, pile.total, read, options.measures_rules())
  if not options.measures_rules() {
    return report.rule_table(pile, levels, Ranking(runs), options.format())
  }

  forms = Forms { levels, tiers, receipts: pile.total, pile: read }
  bars = Bars { gain: options.min_gain, z: options.min_z }
  Sifted { shown, set_aside } = sifting.sift(runs, forms, bars, options.sort else :lift)
  report.rule_table(pile, levels, shown, options.format(), set_aside)
}

// One core writes a piece while the others word the next ones.
fn print_report(
  pile: Receipts,
  found: Found,
  limits: Limits,
  options: Options,
  read: ProofOnly<List<Receipt>>,
) {
  table = if options.sets {
    report.set_table(pile, found.levels, options.format())
  } else {
    rule_table(pile, found.levels, options, read)
  }

  io.write_stdout(report.summary(pile, found, limits, options.format()) + table.heading)
  _ = cores.fold(
    List.filled_by(table.pieces(), number => Size(number)),
    :in_order,
    0,
    number => table.piece(number),
    (edit _, take lines) => io.write_stdout(lines),
  )
}

// Every search has just the limits that were asked for.
claim before search.find_sets(_, _, limits) {
  any cli.read<Options>(_, _, _, _, _) returned options {
    limits.min_count == options.min_count
      and limits.max_size == options.max_size
      and limits.max_work == options.max_work * 1_000_000
  }
}

// Rules are sifted by just the bars that were asked for.
claim before sifting.sift(_, _, bars, _) {
  any cli.read<Options>(_, _, _, _, _) returned options {
    bars.gain?.hundredths == options.min_gain?.hundredths and bars.z == options.min_z
  }
}

fn main() -> u8 {
  // What's searched and judged meets the conditions of the search's claims, and of the rules'.
  claim before search.find_sets(read, portions, _) { is_read(read, pile_of(portions)) }
  claim before rules.find(levels, total, read, _) {
    rules.are_true(levels, read) and total == read.size
  }

  claim before sifting.sift(runs, forms, _, _) {
    forms.is_valid() and rules.are_the_rules(runs, forms.levels, forms.pile)
  }

  options = cli.read<Options>("together") catch e { return cli.report(e) }
  Pile { receipts: pile, portions } = input.read(
    options.paths(),
    options.separator.character,
  ) catch e {
    return match e {
      io.Error(error) => io.report(exit_bad_input, "together: {error}")
      BadFile(bad) => io.report(exit_bad_input, "together: {options.describe(bad)}")
    }
  }

  limits = Limits {
    min_count: options.min_count,
    max_size: options.max_size,
    max_work: options.max_work * million,
  }

  spec read = pile_of(portions)
  found = search.find_sets(pile, portions, limits)
  print_report(pile, found, limits, options, proof_only(read)) catch e {
    if e.reason is :closed { return exit_reader_gone }
    return io.report(exit_output_lost, "together: output was lost: {e}")
  }

  if found.is_complete { return 0 }
  io.report(exit_incomplete, "together: the report is incomplete; raise --max-work or --min-count")
}
