// These tests run the real main on a simulated machine.
import server/scenarios { CommandResult, run_command, start_command }
import ./model { Basket }

with scenarios

const bakery: [u8] = embed "../examples/bakery.csv"

const incomplete = "together: the report is incomplete; raise --max-work or --min-count\n"

fn with_tool(scene: fn()) {
  scenarios.run(main, autostart: false, files: [("in", "tea,jam\ntea\n")], scene)
}

fn repeated(rows: [(Int, Str)]) -> Text {
  rows.map(((times, row)) => "{row}\n".repeat(times)).join("")
}

fn expect_report(options: Str, input: [u8], take stdout: Text) {
  with_tool(() => {
    expect run_command(options, input: input) == CommandResult { stdout }
  })
}

fn refused(message: Str) -> CommandResult {
  CommandResult { exit_code: 2, stderr: "together: {message}\n" }
}

// The options are bad, and the message has to contain `named`. It's called inside `with_tool`.
fn expect_refusal(options: Str, named: Str) {
  result = run_command("-m 1 {options}", input: "tea,jam\nmilk\n")
  expect result.exit_code == 2 and result.stdout == "" and result.stderr.contains(named)
}

test "flour and eggs suggest sugar" {
  stdout = """
    Read 12 receipts with 7 products.
    Found 9 sets of up to 4 products on at least 4 receipts.
    Kept 7 rules.

    lift  together    out of   share   overall  rule
    2.40         4         4  100.0%         5  eggs and flour suggest sugar
    1.71         4         4  100.0%         7  eggs and sugar suggest flour
    1.71         4         4  100.0%         7  flour and sugar suggest eggs
    1.37         4         7   57.1%         5  eggs suggests sugar
    1.37         4         5   80.0%         7  sugar suggests eggs
    1.37         4         7   57.1%         5  flour suggests sugar
    1.37         4         5   80.0%         7  sugar suggests flour

    """
  expect_report("-m 4", bakery, stdout)
}

test "receipts come from a file or from standard input" {
  stdout = """
    Read 2 receipts with 2 products.
    Found 3 sets of up to 4 products on at least 1 receipt.

    receipts  set
           2  tea
           1  jam
           1  tea and jam

    """
  with_tool(() => {
    expected = CommandResult { stdout }
    expect run_command("-m 1 --sets in") == expected
    expect run_command("-m 1 --sets -", input: "tea,jam\ntea\n") == expected
    expect run_command("-m 1 --sets --separator tab", input: "tea\tjam\ntea\n") == expected
    expect run_command("-m 1 --sets --separator space", input: "tea  jam \ntea\n") == expected
    expect run_command("-m 1 --sets --separator semicolon", input: "tea;jam\ntea\n") == expected
  })
}

test "exports that each begin with a byte-order mark and a quote can be joined" {
  first = "\u{feff}\"tea\",\"jam, red\"\r\n\"milk\"\r\n"
  second = "\u{feff}\"tea\",\"jam, red\"\r\n\"bread\",\"milk\"\r\n"
  stdout = """
    Read 4 receipts with 4 products.
    Found 4 sets of up to 4 products on at least 2 receipts.
    Kept 2 rules.

    lift  together    out of   share   overall  rule
    2.00         2         2  100.0%         2  "jam, red" suggests tea
    2.00         2         2  100.0%         2  tea suggests "jam, red"

    """
  expect_report("-m 2", first + second, stdout)
}

test "the end of a file ends its last row" {
  stdout = """
    Read 4 receipts with 3 products.
    Found 5 sets of up to 4 products on at least 1 receipt.

    receipts  set
           4  tea
           2  jam
           2  milk
           2  tea and jam
           2  tea and milk

    """
  with_tool(() => {
    scenarios.write_file("monday.csv", "tea,jam\ntea,milk")
    scenarios.write_file("tuesday.csv", "tea,jam\ntea,milk\n")
    expect run_command("-m 1 --sets monday.csv tuesday.csv") == CommandResult { stdout }
  })
}

test "a file that's named twice counts twice, beside an empty one and standard input" {
  stdout = """
    Read 6 receipts with 4 products.
    Found 4 sets of up to 4 products on at least 2 receipts.
    Kept 2 rules.

    lift  together    out of   share   overall  rule
    2.00         2         3   66.7%         2  gin suggests tonic
    2.00         2         2  100.0%         3  tonic suggests gin

    """
  with_tool(() => {
    scenarios.write_file("monday.csv", "\u{feff}\"gin\",\"tonic\"\r\n\"milk\"")
    scenarios.write_file("closed.csv", "")
    expect run_command("-m 2 monday.csv closed.csv - monday.csv", input: "gin\nmilk,tea")
      == CommandResult { stdout }
  })
}

test "standard input can't be named twice" {
  files = each("- -", "- in -", "gone.csv - -")  // It's refused before any file is opened.
  with_tool(() => expect_refusal(files, "standard input can only be named once"))
}

test "of several files, the first fault is named with its file and its own line" {
  (files, fault) = each(
    ("in bare.csv", `"bare.csv": line 2: an unquoted cell contains a quote`),
    ("open.csv close.csv gone.csv", `"open.csv": line 2: a quote isn't closed`),
    ("in gone.csv bare.csv", `"gone.csv": no such file or folder`),
    ("in - bare.csv", `"standard input": line 3: a CR isn't followed by an LF`),
    ("close.csv -", `"close.csv": line 1: an unquoted cell contains a quote`),
    ("bare.csv", "line 2: an unquoted cell contains a quote"),
  )
  with_tool(() => {
    scenarios.write_file("bare.csv", "tea,jam\n12\" pizza,cola\n")
    scenarios.write_file("open.csv", "tea,jam\ntea,\"large")
    scenarios.write_file("close.csv", "pizza 12\",cola\n")
    expect run_command("-m 1 {files}", input: "tea\njam\ntea\r") == refused(fault)
  })
}

table Line | text: Str {
  pair     | "tea,jam"
  single   | "milk"
  quoted   | "\u{feff}\"tea\",\"milk\""
  blank    | ""
  with_cr  | "jam\r"
  opening  | "tea,\"large"
  long     | "gin"
}

// A long line makes its file large enough to be shared among the cores.
fn Line.written(self) -> Text { "{@text}{" ".repeat(if self is :long { 5000 } else { 0 })}" }

// Each file's last line has no LF, unless a blank one follows it.
test "several files give the report of one that has all their receipts, or the first one's refusal" (
  files: List<List<Line>>,
  piped: u8,
) {
  texts = files.first_items(4)
      .map(lines => lines.first_items(3).map(line => line.written()).join("\n"))
    + ["tea", "jam"]
  names = List.filled_by(texts.size, at => if at == piped % 8 { "-" } else { "day{at}" })
  with_tool(() => {
    for at, text in texts { scenarios.write_file("day{at}", text) }
    together = run_command("-m 1 --sets {names.join(" ")}", input: texts.get(piped % 8) else "")
    for at, name in names {
      alone = run_command("-m 1 --sets day{at}")
      if alone.exit_code == 0 { continue }
      source = if name == "-" { `"standard input"` } else { "\"{name}\"" }
      expect together
        == CommandResult { ..alone, stderr: alone.stderr.replace("line", "{source}: line") }
      return
    }

    expect together == run_command("-m 1 --sets", input: texts.join("\n"))
  })
}

test "spaces around a cell's quotes are dropped" {
  input = "tea, \"jam, red\" ,\"12\"\" pizza\"\t\n"
    + " \u{feff}\u{a0}\"tea\"\u{a0},\"jam, red\", \"\" \n"
    + " \"12\"\" pizza\" , tea,\"tea\" "
  stdout = """
    Read 3 receipts with 3 products.
    Found 5 sets of up to 4 products on at least 2 receipts.

    receipts  set
           3  tea
           2  "12\\" pizza"
           2  "jam, red"
           2  tea and "12\\" pizza"
           2  tea and "jam, red"

    """
  expect_report("-m 2 --sets", input, stdout)
}

test "a separator beside a quote still separates, even if it's a space" {
  input = " \"tea\" \t \"jam, red\" \n\"tea\"\t\t\"milk\" \r\n \"\" \n"
  stdout = """
    Read 2 receipts with 3 products.
    Found 5 sets of up to 4 products on at least 1 receipt.

    receipts  set
           2  tea
           1  "jam, red"
           1  milk
           1  tea and "jam, red"
           1  tea and milk

    """
  expect_report("-m 1 --sets --separator tab", input, stdout)
}

test "any other text beside a quote is refused, and so is a mark after one" {
  with_tool(() => {
    expect run_command("-m 1", input: "tea, \"jam\"\n\u{feff}\"milk\"\ntea, 12\" pizza\n")
      == refused("line 3: an unquoted cell contains a quote")

    unended = "\u{feff}\"tea\" ,\"jam\"\n\"tea\",\"milk\""
    expect run_command("-m 1", input: unended + "\u{feff}\"tea\",\"jam\"\n")
      == refused("line 2: there's text after a cell's closing quote")
  })
}

test "an empty pile has an empty report" {
  stdout = """
    Read 0 receipts with 0 products.
    Found 0 sets of up to 4 products on at least 1 receipt.
    Kept 0 rules.

    """
  expect_report("-m 1", "", stdout)
}

test "a report that the work limit cut short says so, and so does the exit code" {
  with_tool(() => {
    result = run_command("-m 1 --max-work 1 {each("", "--sets")}", input: "a,b,c,d,e,f,g,h\n")
    expect result.exit_code == 1
    expect result.stdout.lines()[0]
      == "INCOMPLETE: the work limit was reached. Sets and rules of 3 or more products may be missing."
    expect result.stderr == incomplete
  })
}

test "input that can't be read is refused, and nothing is printed" {
  with_tool(() => {
    expect run_command("-m 1 x") == refused("\"x\": no such file or folder")
    expect run_command("-m 1", input: "tea\n\"jam\n") == refused("line 2: a quote isn't closed")
  })
}

test "a quote that doesn't close on its own line is refused at that line" {
  (input, line) = each(
    ("tea,\"large\n" + "tea,jam\n".repeat(1000) + "pizza 12\",cola\n", 1),
    ("tea,jam\ntea,\"large\n" + "tea,jam\n".repeat(5) + "pizza 12\",cola\n", 2),
    ("tea,jam\r\nmilk\r\njam,\"tea\r\n\"\r\n", 3),
    ("\"tea\n\"", 1),
  )
  with_tool(() => {
    expect run_command("-m 2", input: input) == refused("line {line}: a quote isn't closed")
  })
}

test "numbers that are out of range are refused, and the largest are accepted" {
  with_tool(() => {
    for options in [
      "",
      "-m 0",
      "-m 1 -s 0",
      "-m 1 --max-work -1",
      "-m 1 --max-work 9223372036855",
    ] {
      result = run_command("in {options}")
      expect result.exit_code == 2 and result.stdout == ""
    }

    largest = Int.max_value()
    expect run_command("in -m 1 -s {largest} --max-work 9223372036854").exit_code == 0
    expect run_command("in -m {largest}").exit_code == 0
  })
}

test "the limits are 4 products and 100000 million steps unless others are asked for" {
  options = Options { files: [], min_count: 1, sets: false }
  expect options.max_size == 4 and options.max_work == 100_000
}

test "a large size limit is searched in full" {
  stdout = """
    Read 1 receipt with 9 products.
    Found 511 sets of up to 9 products on at least 1 receipt.
    Kept 0 rules.

    """
  expect_report("-m 1 -s 9", "a,b,c,d,e,f,g,h,i\n", stdout)
}

test "a set that's just under a large minimum isn't reported" {
  stdout = """
    Read 65,535 receipts with 1 product.
    Found 0 sets of up to 4 products on at least 65,536 receipts.
    Kept 0 rules.

    """
  expect_report("-m 65536", "a\n".repeat(65_535), stdout)
}

test "a reader that goes away ends the tool with 141" {
  with_tool(() => {
    process = start_command("-m 1 in")
    process.close_output()
    expect process.wait_for_exit(1m) == 141
  })
}

fn listed(baskets: [Basket], names: [Text]) -> Text {
  ordered = names.sorted_by(name => (-model.count_of(baskets, [copy name]), name[..]))
  if ordered.size == 1 { return ordered[0] }
  "{ordered[..ordered.size - 1].join(", ")} and {ordered[ordered.size - 1]}"
}

// Returns a rule's line, with one space between columns.
fn expected_line(baskets: [Basket], premise: [Text], product: Text) -> Text {
  together = model.count_of(baskets, premise + [copy product])
  out_of = model.count_of(baskets, premise)
  overall = model.count_of(baskets, [copy product])
  lift = (F64(100 * together * baskets.size) / F64(out_of * overall)).round() / 100.0
  share = (F64(1000 * together) / F64(out_of)).round() / 10.0
  numbers = "{lift.to_fixed(2)} {together} {out_of} {share.to_fixed(1)}% {overall}"
  verb = if premise.size == 1 { "suggests" } else { "suggest" }
  "{numbers} {listed(baskets, premise)} {verb} {product}"
}

test "the printed rules match the model" (choices: List<u8>, least: u8, most: u8) {
  baskets = model.small_shop(choices.map(choice => choice % 32))
  (min_count, max_size) = (Int(least % 3) + 1, Int(most % 4) + 2)
  sets = model.frequent_sets(baskets, min_count, max_size)
  expected = model.useful_rules(baskets, sets).map(rule => expected_line(baskets, rule.0, rule.1))
  with_tool(() => {
    result = run_command("-m {min_count} -s {max_size}", input: model.as_input(baskets))
    expect result.exit_code == 0

    lines = result.stdout.lines()
    rows = lines[min(5, lines.size)..].map(line => line.words().list())
    expect rows.map(row => row.join(" ")).sorted() == expected.sorted()
    expect rows
      .map(row => (row[0].to_float() else 0.0, row[1].to_int() else 0))
      .reversed()
      .is_sorted()
  })
}

test "a gain that's exactly at its bar is kept" {
  stdout = """
    Read 12 receipts with 7 products.
    Found 9 sets of up to 4 products on at least 4 receipts.
    Kept 1 rule.
    Set aside 6 rules with a gain under 1.75.

    lift  gain     z  together    out of   share   overall  rule
    2.40  1.75  2.65         4         4  100.0%         5  eggs and flour suggest sugar

    """
  expect_report("-m 4 --min-gain 1.75", bakery, stdout)
}

test "sorting alone adds the columns, and sets nothing aside" {
  input = repeated([(3, "gin,tonic,limes"), (2, "tonic"), (1, "gin,tonic"), (1, "limes")])
  stdout = """
    Read 7 receipts with 3 products.
    Found 7 sets of up to 4 products on at least 2 receipts.
    Kept 5 rules.

    lift  gain     z  together    out of   share   overall  rule
    1.75  1.33  1.73         3         3  100.0%         4  tonic and limes suggest gin
    1.17  1.17  1.25         4         6   66.7%         4  tonic suggests gin
    1.17  1.17  1.25         4         4  100.0%         6  gin suggests tonic
    1.31  1.31  1.10         3         4   75.0%         4  gin suggests limes
    1.31  1.31  1.10         3         4   75.0%         4  limes suggests gin

    """
  expect_report("-m 2 --sort z", input, stdout)
}

test "a z that's exactly at its bar is kept" {
  input = repeated([
    (4, "tea,jam"),
    (4, "gin,tonic"),
    (1, "gin"),
    (1, "tonic"),
    (2, "ham,eggs"),
    (1, "ham"),
    (1, "eggs"),
    (2, "milk"),
  ])
  stdout = """
    Read 16 receipts with 7 products.
    Found 10 sets of up to 4 products on at least 2 receipts.
    Kept 2 rules.
    Set aside 4 rules with a z under 4.00.

    lift  gain     z  together    out of   share   overall  rule
    4.00  4.00  4.00         4         4  100.0%         4  jam suggests tea
    4.00  4.00  4.00         4         4  100.0%         4  tea suggests jam

    """
  expect_report("-m 2 --min-z 4", input, stdout)
}

test "a z that only rounds up to its bar is set aside" {
  input = repeated([(2, "tea,jam"), (5, "milk")])
  stdout = """
    Read 7 receipts with 3 products.
    Found 4 sets of up to 4 products on at least 2 receipts.
    Kept 0 rules.
    Set aside 0 rules with a gain under 1.00.
    Set aside 2 rules with a z under 2.65.

    """
  expect_report("-m 2 --min-z 2.65 --min-gain 1", input, stdout)
}

test "both bars are counted, and each column is as wide as its widest entry" {
  input = repeated([
    (30, "tea,jam"),
    (6, "nori,rice,wasabi"),
    (2, "nori,rice"),
    (8, "nori"),
    (12, "rice"),
    (2, "wasabi"),
    (20, "milk,bread"),
    (15, "milk"),
    (15, "bread"),
    (2, "figs,brie"),
    (5, "figs"),
    (6, "brie"),
  ])
  stdout = """
    Read 123 receipts with 9 products.
    Found 16 sets of up to 4 products on at least 2 receipts.
    Kept 11 rules.
    Set aside 2 rules with a gain under 2.00.
    Set aside 2 rules with a z under 3.00.

     lift  gain      z  together    out of   share   overall  rule
     5.77  5.77   5.39         6        16   37.5%         8  nori suggests wasabi
     5.77  5.77   5.39         6         8   75.0%        16  wasabi suggests nori
     4.61  4.61   4.66         6        20   30.0%         8  rice suggests wasabi
     4.61  4.61   4.66         6         8   75.0%        20  wasabi suggests rice
     4.10  4.10  11.09        30        30  100.0%        30  jam suggests tea
     4.10  4.10  11.09        30        30  100.0%        30  tea suggests jam
     3.08  3.08   3.92         8        20   40.0%        16  rice suggests nori
     3.08  3.08   3.92         8        16   50.0%        20  nori suggests rice
     2.01  2.01   4.45        20        35   57.1%        35  bread suggests milk
     2.01  2.01   4.45        20        35   57.1%        35  milk suggests bread
    11.53  2.00   3.10         6         8   75.0%         8  rice and nori suggest wasabi

    """
  expect_report("-m 2 --min-gain 2 --min-z 3 --sort gain", input, stdout)
}

test "bars apply to an incomplete report" {
  stdout = """
    INCOMPLETE: the work limit was reached. Sets and rules of 2 or more products may be missing.
    Read 12 receipts with 7 products.
    Found 5 sets of up to 4 products on at least 4 receipts.
    Kept 0 rules.
    Set aside 0 rules with a z under 0.00.

    """
  with_tool(() => {
    result = run_command("-m 4 --max-work 0 --min-z 0", input: bakery)
    expect result.exit_code == 1 and result.stdout == stdout
  })
}

test "a bad bar or column is refused by its option's name" {
  with_tool(() => {
    for bar in ["1.255", "0.99", "0", "1000.01", "-1", "2x", ""] {
      expect_refusal("--min-gain={bar}", "--min-gain")
    }

    for bar in ["0.001", "1000.01", "-0", ".5", ""] { expect_refusal("--min-z {bar}", "--min-z") }
    expect_refusal("--sort share", "--sort")
    expect run_command("in -m 1 --min-gain 1000 --min-z 1000.00").stdout
      .ends_with("gain under 1000.00.\nSet aside 0 rules with a z under 1000.00.\n")
  })
}

test "sets can't be sifted or sorted" {
  with_tool(() => {
    for option in ["--sort lift", "--min-gain 1", "--min-z 0"] {
      expect_refusal("--sets {option}", "--sets")
    }
  })
}

test "as CSV, a rule's two sides have a column each" {
  stdout = """
    lift,together,out of,share,overall,bought,suggests
    2.40,4,4,100.0%,5,eggs and flour,sugar
    1.71,4,4,100.0%,7,eggs and sugar,flour
    1.71,4,4,100.0%,7,flour and sugar,eggs
    1.37,4,7,57.1%,5,eggs,sugar
    1.37,4,5,80.0%,7,sugar,eggs
    1.37,4,7,57.1%,5,flour,sugar
    1.37,4,5,80.0%,7,sugar,flour

    """
  with_tool(() => {
    scenarios.write_file("till.csv", bakery)
    expect run_command("-m 4 --csv till.csv") == CommandResult { stdout }
  })
}

test "as CSV, gain and z follow lift, and what's set aside isn't counted" {
  stdout = """
    lift,gain,z,together,out of,share,overall,bought,suggests
    2.40,1.75,2.65,4,4,100.0%,5,eggs and flour,sugar
    1.37,1.37,1.29,4,7,57.1%,5,eggs,sugar
    1.37,1.37,1.29,4,5,80.0%,7,sugar,eggs
    1.37,1.37,1.29,4,7,57.1%,5,flour,sugar
    1.37,1.37,1.29,4,5,80.0%,7,sugar,flour

    """
  expect_report("-m 4 --min-gain 1.3 --sort z --csv", bakery, stdout)
}

test "as CSV, a set of three is quoted for its comma" {
  stdout = """
    receipts,set
    7,eggs
    7,flour
    5,coffee
    5,sugar
    4,milk
    4,eggs and flour
    4,eggs and sugar
    4,flour and sugar
    4,"eggs, flour and sugar"

    """
  expect_report("-m 4 --sets --csv", bakery, stdout)
}

test "as CSV, names keep the table's quotes and escapes" {
  input = repeated([
    (2, "fish,salt and vinegar"),
    (2, `"12"" pizza","cola, large"`),
    (1, `"12"" pizza"`),
    (2, "crème fraîche,\"two\rlines\""),
  ])
  rows = [
    `lift,together,out of,share,overall,bought,suggests`,
    `3.50,2,2,100.0%,2,fish,"""salt and vinegar"""`,
    `3.50,2,2,100.0%,2,"""salt and vinegar""",fish`,
    `3.50,2,2,100.0%,2,crème fraîche,"""two\u{d}lines"""`,
    `3.50,2,2,100.0%,2,"""two\u{d}lines""",crème fraîche`,
    `2.33,2,3,66.7%,2,"""12\"" pizza""","""cola, large"""`,
    `2.33,2,2,100.0%,3,"""cola, large""","""12\"" pizza"""`,
  ]
  with_tool(() => {
    expect run_command("-m 2 --csv", input: input)
      == CommandResult { stdout: rows.join("\n") + "\n" }
    expect run_command("-m 2 --csv", input: input.replace("\r", "\n"))
      == refused("line 6: a quote isn't closed")
  })
}

test "CSV has commas, whatever separates the input" {
  input = "tea;jam;scones;cream\ntea;jam;scones;cream\ntea;jam;scones\ntea\njam\nscones\nsoap\n"
  stdout = """
    lift,together,out of,share,overall,bought,suggests
    2.33,2,3,66.7%,2,jam and scones,cream
    2.33,2,3,66.7%,2,jam and tea,cream
    2.33,2,3,66.7%,2,scones and tea,cream
    1.75,3,3,100.0%,4,jam and scones,tea
    1.75,3,3,100.0%,4,jam and tea,scones
    1.75,3,3,100.0%,4,scones and tea,jam
    1.75,2,4,50.0%,2,jam,cream
    1.75,2,2,100.0%,4,cream,jam
    1.75,2,4,50.0%,2,scones,cream
    1.75,2,2,100.0%,4,cream,scones
    1.75,2,4,50.0%,2,tea,cream
    1.75,2,2,100.0%,4,cream,tea
    1.31,3,4,75.0%,4,jam,scones
    1.31,3,4,75.0%,4,scones,jam
    1.31,3,4,75.0%,4,jam,tea
    1.31,3,4,75.0%,4,tea,jam
    1.31,3,4,75.0%,4,scones,tea
    1.31,3,4,75.0%,4,tea,scones

    """
  expect_report("-m 2 --separator semicolon --csv", input, stdout)
}

test "CSV with no rows still has its headings" {
  with_tool(() => {
    expect run_command("-m 4 --min-z 5 --csv", input: bakery)
      == CommandResult { stdout: "lift,gain,z,together,out of,share,overall,bought,suggests\n" }
    expect run_command("-m 1 --csv", input: "")
      == CommandResult { stdout: "lift,together,out of,share,overall,bought,suggests\n" }
    expect run_command("-m 1 --sets --csv", input: "") == CommandResult { stdout: "receipts,set\n" }
  })
}

test "a refusal writes no CSV, not even the headings" {
  with_tool(() => {
    expect run_command("-m 1 --csv", input: "tea,jam\n12\" pizza,cola\n")
      == refused("line 2: an unquoted cell contains a quote")

    expect_refusal("--csv --sets --sort z", "--sets")
  })
}

test "CSV that the work limit cut short still says so" {
  warning =
    "INCOMPLETE: the work limit was reached. Sets and rules of 2 or more products may be missing.\n"
  (options, table) = each(
    ("--sets", "receipts,set\n2,tea\n1,jam\n"),
    ("", "lift,together,out of,share,overall,bought,suggests\n"),
  )
  with_tool(() => {
    expect run_command("in -m 1 --max-work 0 --csv {options}")
      == CommandResult { exit_code: 1, stdout: warning + table, stderr: incomplete }
  })
}

test "a space can separate quoted names, and a capital makes another product" {
  input = "tea  \"jam, red\" \nTea tea tea\n \n\"iced tea\" tea \"jam, red\"\n"
  stdout = """
    Read 3 receipts with 4 products.
    Found 8 sets of up to 2 products on at least 1 receipt.

    receipts  set
           3  tea
           2  "jam, red"
           1  Tea
           1  iced tea
           2  tea and "jam, red"
           1  tea and Tea
           1  tea and iced tea
           1  "jam, red" and iced tea

    """
  expect_report("-m 1 -s 2 --sets --separator space", input, stdout)
}

test "a longer rule is shown even if its shorter forms are no better than chance" {
  stdout = """
    Read 4 receipts with 3 products.
    Found 7 sets of up to 4 products on at least 1 receipt.
    Kept 3 rules.

    lift  together    out of   share   overall  rule
    2.00         1         1  100.0%         2  gin and ice suggest limes
    2.00         1         1  100.0%         2  gin and limes suggest ice
    2.00         1         1  100.0%         2  ice and limes suggest gin

    """
  expect_report("-m 1", "gin,ice,limes\ngin\nice\nlimes\n", stdout)
}

test "a rule that only ties with a shorter form, or with chance, isn't shown" {
  stdout = """
    Read 4 receipts with 4 products.
    Found 8 sets of up to 4 products on at least 1 receipt.
    Kept 2 rules.

    lift  together    out of   share   overall  rule
    2.00         2         2  100.0%         2  eggs suggests ham
    2.00         2         2  100.0%         2  ham suggests eggs

    """
  expect_report("-m 1", "ham,bread,eggs\nham,eggs\nbread\nsoap\n", stdout)
}

test "a bar may have zeros before it, and sifted rules quote odd names" {
  input = repeated([(2, `salt and vinegar,a\b`), (2, "\"a\tb\",we suggest"), (1, "\"a\tb\"")])
  stdout = """
    Read 5 receipts with 4 products.
    Found 6 sets of up to 4 products on at least 2 receipts.
    Kept 4 rules.
    Set aside 0 rules with a gain under 1.50.

    lift  gain     z  together    out of   share   overall  rule
    2.50  2.50  2.24         2         2  100.0%         2  a\\b suggests "salt and vinegar"
    2.50  2.50  2.24         2         2  100.0%         2  "salt and vinegar" suggests a\\b
    1.67  1.67  1.49         2         3   66.7%         2  "a\\u\{9}b" suggests "we suggest"
    1.67  1.67  1.49         2         2  100.0%         3  "we suggest" suggests "a\\u\{9}b"

    """
  expect_report("-m 2 --min-gain 001.5", input, stdout)
}

test "as CSV, a name that looks like a formula or a number is unaltered" {
  stdout = """
    lift,gain,z,together,out of,share,overall,bought,suggests
    1.33,1.33,1.15,2,3,66.7%,2,007,=A1
    1.33,1.33,1.15,2,2,100.0%,3,=A1,007

    """
  expect_report("-m 2 --sort gain --csv", "=A1,007\n=A1,007\n007\nmilk\n", stdout)
}

test "with no work, CSV still lists the single products that reach the minimum" {
  stdout = """
    INCOMPLETE: the work limit was reached. Sets and rules of 2 or more products may be missing.
    receipts,set
    3,tea
    2,jam

    """
  with_tool(() => {
    expect run_command("-m 2 --max-work 0 --sets --csv", input: "tea,jam\ntea,jam\ntea,milk\n")
      == CommandResult { exit_code: 1, stdout, stderr: incomplete }
  })
}

test "a fault in standard input comes before a later file that's missing" {
  with_tool(() => {
    scenarios.write_file("monday.csv", "tea,jam\nmilk\nbread\n")
    expect run_command("-m 1 monday.csv - gone.csv", input: "tea\njam\rmilk\n")
      == refused(`"standard input": line 2: a CR isn't followed by an LF`)
  })
}
