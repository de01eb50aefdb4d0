// The command's report with --csv.
import server/scenarios { CommandResult, run_command }
import ../main { bakery, expect_report, incomplete, refused, repeated, with_tool }

with scenarios

test "as CSV, a rule's two sides have a column each" {
  stdout = """
    lift,together,out of,share,overall,bought,suggests
    2.40,4,4,100.0%,5,eggs and flour,sugar
    1.71,4,4,100.0%,7,eggs and sugar,flour
    1.71,4,4,100.0%,7,flour and sugar,eggs
    1.37,4,7,57.1%,5,eggs,sugar
    1.37,4,5,80.0%,7,sugar,eggs
    1.37,4,7,57.1%,5,flour,sugar
    1.37,4,5,80.0%,7,sugar,flour

    """
  with_tool(() => {
    scenarios.write_file("till.csv", bakery)
    expect run_command("-m 4 --csv till.csv") == CommandResult { stdout }
  })
}

test "as CSV, gain and z follow lift, and what's set aside isn't counted" {
  stdout = """
    lift,gain,z,together,out of,share,overall,bought,suggests
    2.40,1.75,2.65,4,4,100.0%,5,eggs and flour,sugar
    1.37,1.37,1.29,4,7,57.1%,5,eggs,sugar
    1.37,1.37,1.29,4,5,80.0%,7,sugar,eggs
    1.37,1.37,1.29,4,7,57.1%,5,flour,sugar
    1.37,1.37,1.29,4,5,80.0%,7,sugar,flour

    """
  expect_report("-m 4 --min-gain 1.3 --sort z --csv", bakery, stdout)
}

test "as CSV, a set of three is quoted for its comma" {
  stdout = """
    receipts,set
    7,eggs
    7,flour
    5,coffee
    5,sugar
    4,milk
    4,eggs and flour
    4,eggs and sugar
    4,flour and sugar
    4,"eggs, flour and sugar"

    """
  expect_report("-m 4 --sets --csv", bakery, stdout)
}

test "as CSV, names keep the table's quotes and escapes" {
  input = repeated([
    (2, "fish,salt and vinegar"),
    (2, `"12"" pizza","cola, large"`),
    (1, `"12"" pizza"`),
    (2, "crème fraîche,\"two\rlines\""),
  ])
  rows = [
    `lift,together,out of,share,overall,bought,suggests`,
    `3.50,2,2,100.0%,2,fish,"""salt and vinegar"""`,
    `3.50,2,2,100.0%,2,"""salt and vinegar""",fish`,
    `3.50,2,2,100.0%,2,crème fraîche,"""two\u{d}lines"""`,
    `3.50,2,2,100.0%,2,"""two\u{d}lines""",crème fraîche`,
    `2.33,2,3,66.7%,2,"""12\"" pizza""","""cola, large"""`,
    `2.33,2,2,100.0%,3,"""cola, large""","""12\"" pizza"""`,
  ]
  with_tool(() => {
    expect run_command("-m 2 --csv", input: input)
      == CommandResult { stdout: rows.join("\n") + "\n" }
    expect run_command("-m 2 --csv", input: input.replace("\r", "\n"))
      == refused("line 6: a quote isn't closed")
  })
}

test "as CSV, a name that looks like a formula or a number is unaltered" {
  stdout = """
    lift,gain,z,together,out of,share,overall,bought,suggests
    1.33,1.33,1.15,2,3,66.7%,2,007,=A1
    1.33,1.33,1.15,2,2,100.0%,3,=A1,007

    """
  expect_report("-m 2 --sort gain --csv", "=A1,007\n=A1,007\n007\nmilk\n", stdout)
}

test "CSV has commas, whatever separates the input" {
  input = "tea;jam;scones;cream\ntea;jam;scones;cream\ntea;jam;scones\ntea\njam\nscones\nsoap\n"
  stdout = """
    lift,together,out of,share,overall,bought,suggests
    2.33,2,3,66.7%,2,jam and scones,cream
    2.33,2,3,66.7%,2,jam and tea,cream
    2.33,2,3,66.7%,2,scones and tea,cream
    1.75,3,3,100.0%,4,jam and scones,tea
    1.75,3,3,100.0%,4,jam and tea,scones
    1.75,3,3,100.0%,4,scones and tea,jam
    1.75,2,4,50.0%,2,jam,cream
    1.75,2,2,100.0%,4,cream,jam
    1.75,2,4,50.0%,2,scones,cream
    1.75,2,2,100.0%,4,cream,scones
    1.75,2,4,50.0%,2,tea,cream
    1.75,2,2,100.0%,4,cream,tea
    1.31,3,4,75.0%,4,jam,scones
    1.31,3,4,75.0%,4,scones,jam
    1.31,3,4,75.0%,4,jam,tea
    1.31,3,4,75.0%,4,tea,jam
    1.31,3,4,75.0%,4,scones,tea
    1.31,3,4,75.0%,4,tea,scones

    """
  expect_report("-m 2 --separator semicolon --csv", input, stdout)
}

test "CSV with no rows still has its headings" {
  with_tool(() => {
    expect run_command("-m 4 --min-z 5 --csv", input: bakery)
      == CommandResult { stdout: "lift,gain,z,together,out of,share,overall,bought,suggests\n" }
    expect run_command("-m 1 --csv", input: "")
      == CommandResult { stdout: "lift,together,out of,share,overall,bought,suggests\n" }
    expect run_command("-m 1 --sets --csv", input: "") == CommandResult { stdout: "receipts,set\n" }
  })
}

test "CSV that the work limit cut short still says so" {
  warning =
    "INCOMPLETE: the work limit was reached. Sets and rules of 2 or more products may be missing.\n"
  (options, table) = each(
    ("--sets", "receipts,set\n2,tea\n1,jam\n"),
    ("", "lift,together,out of,share,overall,bought,suggests\n"),
  )
  with_tool(() => {
    expect run_command("in -m 1 --max-work 0 --csv {options}")
      == CommandResult { exit_code: 1, stdout: warning + table, stderr: incomplete }
  })
}

test "with no work, CSV still lists the single products that reach the minimum" {
  stdout = """
    INCOMPLETE: the work limit was reached. Sets and rules of 2 or more products may be missing.
    receipts,set
    3,tea
    2,jam

    """
  with_tool(() => {
    expect run_command("-m 2 --max-work 0 --sets --csv", input: "tea,jam\ntea,jam\ntea,milk\n")
      == CommandResult { exit_code: 1, stdout, stderr: incomplete }
  })
}
