// How the command reads its input, from one file or from several.
import server/scenarios { CommandResult, run_command }
import ../main { expect_report, with_tool }

with scenarios

test "receipts come from a file or from standard input" {
  stdout = """
    Read 2 receipts with 2 products.
    Found 3 sets of up to 4 products on at least 1 receipt.

    receipts  set
           2  tea
           1  jam
           1  tea and jam

    """
  with_tool(() => {
    expected = CommandResult { stdout }
    expect run_command("-m 1 --sets in") == expected
    expect run_command("-m 1 --sets -", input: "tea,jam\ntea\n") == expected
    expect run_command("-m 1 --sets --separator tab", input: "tea\tjam\ntea\n") == expected
    expect run_command("-m 1 --sets --separator space", input: "tea  jam \ntea\n") == expected
    expect run_command("-m 1 --sets --separator semicolon", input: "tea;jam\ntea\n") == expected
  })
}

test "spaces around a cell's quotes are dropped" {
  input = "tea, \"jam, red\" ,\"12\"\" pizza\"\t\n"
    + " \u{feff}\u{a0}\"tea\"\u{a0},\"jam, red\", \"\" \n"
    + " \"12\"\" pizza\" , tea,\"tea\" "
  stdout = """
    Read 3 receipts with 3 products.
    Found 5 sets of up to 4 products on at least 2 receipts.

    receipts  set
           3  tea
           2  "12\\" pizza"
           2  "jam, red"
           2  tea and "12\\" pizza"
           2  tea and "jam, red"

    """
  expect_report("-m 2 --sets", input, stdout)
}

test "a separator beside a quote still separates, even if it's a space" {
  input = " \"tea\" \t \"jam, red\" \n\"tea\"\t\t\"milk\" \r\n \"\" \n"
  stdout = """
    Read 2 receipts with 3 products.
    Found 5 sets of up to 4 products on at least 1 receipt.

    receipts  set
           2  tea
           1  "jam, red"
           1  milk
           1  tea and "jam, red"
           1  tea and milk

    """
  expect_report("-m 1 --sets --separator tab", input, stdout)
}

test "a space can separate quoted names, and a capital makes another product" {
  input = "tea  \"jam, red\" \nTea tea tea\n \n\"iced tea\" tea \"jam, red\"\n"
  stdout = """
    Read 3 receipts with 4 products.
    Found 8 sets of up to 2 products on at least 1 receipt.

    receipts  set
           3  tea
           2  "jam, red"
           1  Tea
           1  iced tea
           2  tea and "jam, red"
           1  tea and Tea
           1  tea and iced tea
           1  "jam, red" and iced tea

    """
  expect_report("-m 1 -s 2 --sets --separator space", input, stdout)
}

test "exports that each begin with a byte-order mark and a quote can be joined" {
  first = "\u{feff}\"tea\",\"jam, red\"\r\n\"milk\"\r\n"
  second = "\u{feff}\"tea\",\"jam, red\"\r\n\"bread\",\"milk\"\r\n"
  stdout = """
    Read 4 receipts with 4 products.
    Found 4 sets of up to 4 products on at least 2 receipts.
    Kept 2 rules.

    lift  together    out of   share   overall  rule
    2.00         2         2  100.0%         2  "jam, red" suggests tea
    2.00         2         2  100.0%         2  tea suggests "jam, red"

    """
  expect_report("-m 2", first + second, stdout)
}

test "the end of a file ends its last row" {
  stdout = """
    Read 4 receipts with 3 products.
    Found 5 sets of up to 4 products on at least 1 receipt.

    receipts  set
           4  tea
           2  jam
           2  milk
           2  tea and jam
           2  tea and milk

    """
  with_tool(() => {
    scenarios.write_file("monday.csv", "tea,jam\ntea,milk")
    scenarios.write_file("tuesday.csv", "tea,jam\ntea,milk\n")
    expect run_command("-m 1 --sets monday.csv tuesday.csv") == CommandResult { stdout }
  })
}

test "a file that's named twice counts twice, beside an empty one and standard input" {
  stdout = """
    Read 6 receipts with 4 products.
    Found 4 sets of up to 4 products on at least 2 receipts.
    Kept 2 rules.

    lift  together    out of   share   overall  rule
    2.00         2         3   66.7%         2  gin suggests tonic
    2.00         2         2  100.0%         3  tonic suggests gin

    """
  with_tool(() => {
    scenarios.write_file("monday.csv", "\u{feff}\"gin\",\"tonic\"\r\n\"milk\"")
    scenarios.write_file("closed.csv", "")
    expect run_command("-m 2 monday.csv closed.csv - monday.csv", input: "gin\nmilk,tea")
      == CommandResult { stdout }
  })
}

table Line | text: Str {
  pair     | "tea,jam"
  single   | "milk"
  quoted   | "\u{feff}\"tea\",\"milk\""
  blank    | ""
  with_cr  | "jam\r"
  opening  | "tea,\"large"
  long     | "gin"
}

// A long line makes its file large enough to be shared among the cores.
fn Line.written(self) -> Text { "{@text}{" ".repeat(if self is :long { 5000 } else { 0 })}" }

// Each file's last line has no LF, unless a blank one follows it.
test "several files give the report of one that has all their receipts, or the first one's refusal" (
  files: List<List<Line>>,
  piped: u8,
) {
  texts = files.first_items(4)
      .map(lines => lines.first_items(3).map(line => line.written()).join("\n"))
    + ["tea", "jam"]
  names = List.filled_by(texts.size, at => if at == piped % 8 { "-" } else { "day{at}" })
  with_tool(() => {
    for at, text in texts { scenarios.write_file("day{at}", text) }
    together = run_command("-m 1 --sets {names.join(" ")}", input: texts.get(piped % 8) else "")
    for at, name in names {
      alone = run_command("-m 1 --sets day{at}")
      if alone.exit_code == 0 { continue }
      source = if name == "-" { `"standard input"` } else { "\"{name}\"" }
      expect together
        == CommandResult { ..alone, stderr: alone.stderr.replace("line", "{source}: line") }
      return
    }

    expect together == run_command("-m 1 --sets", input: texts.join("\n"))
  })
}
