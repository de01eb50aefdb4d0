// These tests run the real main on a simulated machine. This file has the plain report and its
// limits, and the helpers for the other subjects, which are in command/.
import server/scenarios { CommandResult, run_command, start_command }
import ./model { Basket }

with scenarios

pub const bakery: [u8] = embed "../examples/bakery.csv"

pub const incomplete = "together: the report is incomplete; raise --max-work or --min-count\n"

pub fn with_tool(scene: fn()) {
  scenarios.run(main, autostart: false, files: [("in", "tea,jam\ntea\n")], scene)
}

pub fn repeated(rows: [(Int, Str)]) -> Text {
  rows.map(((times, row)) => "{row}\n".repeat(times)).join("")
}

pub fn expect_report(options: Str, input: [u8], take stdout: Text) {
  with_tool(() => {
    expect run_command(options, input: input) == CommandResult { stdout }
  })
}

pub fn refused(message: Str) -> CommandResult {
  CommandResult { exit_code: 2, stderr: "together: {message}\n" }
}

// The options are bad, and the message has to contain `named`. It's called inside `with_tool`.
pub fn expect_refusal(options: Str, named: Str) {
  result = run_command("-m 1 {options}", input: "tea,jam\nmilk\n")
  expect result.exit_code == 2 and result.stdout == "" and result.stderr.contains(named)
}

test "flour and eggs suggest sugar" {
  stdout = """
    Read 12 receipts with 7 products.
    Found 9 sets of up to 4 products on at least 4 receipts.
    Kept 7 rules.

    lift  together    out of   share   overall  rule
    2.40         4         4  100.0%         5  eggs and flour suggest sugar
    1.71         4         4  100.0%         7  eggs and sugar suggest flour
    1.71         4         4  100.0%         7  flour and sugar suggest eggs
    1.37         4         7   57.1%         5  eggs suggests sugar
    1.37         4         5   80.0%         7  sugar suggests eggs
    1.37         4         7   57.1%         5  flour suggests sugar
    1.37         4         5   80.0%         7  sugar suggests flour

    """
  expect_report("-m 4", bakery, stdout)
}

test "a longer rule is shown even if its shorter forms are no better than chance" {
  stdout = """
    Read 4 receipts with 3 products.
    Found 7 sets of up to 4 products on at least 1 receipt.
    Kept 3 rules.

    lift  together    out of   share   overall  rule
    2.00         1         1  100.0%         2  gin and ice suggest limes
    2.00         1         1  100.0%         2  gin and limes suggest ice
    2.00         1         1  100.0%         2  ice and limes suggest gin

    """
  expect_report("-m 1", "gin,ice,limes\ngin\nice\nlimes\n", stdout)
}

test "a rule that only ties with a shorter form, or with chance, isn't shown" {
  stdout = """
    Read 4 receipts with 4 products.
    Found 8 sets of up to 4 products on at least 1 receipt.
    Kept 2 rules.

    lift  together    out of   share   overall  rule
    2.00         2         2  100.0%         2  eggs suggests ham
    2.00         2         2  100.0%         2  ham suggests eggs

    """
  expect_report("-m 1", "ham,bread,eggs\nham,eggs\nbread\nsoap\n", stdout)
}

test "an empty pile has an empty report" {
  stdout = """
    Read 0 receipts with 0 products.
    Found 0 sets of up to 4 products on at least 1 receipt.
    Kept 0 rules.

    """
  expect_report("-m 1", "", stdout)
}

fn listed(baskets: [Basket], names: [Text]) -> Text {
  ordered = names.sorted_by(name => (-model.count_of(baskets, [copy name]), name[..]))
  if ordered.size == 1 { return ordered[0] }
  "{ordered[..ordered.size - 1].join(", ")} and {ordered[ordered.size - 1]}"
}

// Returns a rule's line, with one space between columns.
fn expected_line(baskets: [Basket], premise: [Text], product: Text) -> Text {
  together = model.count_of(baskets, premise + [copy product])
  out_of = model.count_of(baskets, premise)
  overall = model.count_of(baskets, [copy product])
  lift = (F64(100 * together * baskets.size) / F64(out_of * overall)).round() / 100.0
  share = (F64(1000 * together) / F64(out_of)).round() / 10.0
  numbers = "{lift.to_fixed(2)} {together} {out_of} {share.to_fixed(1)}% {overall}"
  verb = if premise.size == 1 { "suggests" } else { "suggest" }
  "{numbers} {listed(baskets, premise)} {verb} {product}"
}

test "the printed rules match the model" (choices: List<u8>, least: u8, most: u8) {
  baskets = model.small_shop(choices.map(choice => choice % 32))
  (min_count, max_size) = (Int(least % 3) + 1, Int(most % 4) + 2)
  sets = model.frequent_sets(baskets, min_count, max_size)
  expected = model.useful_rules(baskets, sets).map(rule => expected_line(baskets, rule.0, rule.1))
  with_tool(() => {
    result = run_command("-m {min_count} -s {max_size}", input: model.as_input(baskets))
    expect result.exit_code == 0

    lines = result.stdout.lines()
    rows = lines[min(5, lines.size)..].map(line => line.words().list())
    expect rows.map(row => row.join(" ")).sorted() == expected.sorted()
    expect rows
      .map(row => (row[0].to_float() else 0.0, row[1].to_int() else 0))
      .reversed()
      .is_sorted()
  })
}

test "the limits are 4 products and 100000 million steps unless others are asked for" {
  options = Options { files: [], min_count: 1, sets: false }
  expect options.max_size == 4 and options.max_work == 100_000
}

test "a large size limit is searched in full" {
  stdout = """
    Read 1 receipt with 9 products.
    Found 511 sets of up to 9 products on at least 1 receipt.
    Kept 0 rules.

    """
  expect_report("-m 1 -s 9", "a,b,c,d,e,f,g,h,i\n", stdout)
}

test "a set that's just under a large minimum isn't reported" {
  stdout = """
    Read 65,535 receipts with 1 product.
    Found 0 sets of up to 4 products on at least 65,536 receipts.
    Kept 0 rules.

    """
  expect_report("-m 65536", "a\n".repeat(65_535), stdout)
}

test "a report that the work limit cut short says so, and so does the exit code" {
  with_tool(() => {
    result = run_command("-m 1 --max-work 1 {each("", "--sets")}", input: "a,b,c,d,e,f,g,h\n")
    expect result.exit_code == 1
    expect result.stdout.lines()[0]
      == "INCOMPLETE: the work limit was reached. Sets and rules of 3 or more products may be missing."
    expect result.stderr == incomplete
  })
}

test "a reader that goes away ends the tool with 141" {
  with_tool(() => {
    process = start_command("-m 1 in")
    process.close_output()
    expect process.wait_for_exit(1m) == 141
  })
}
