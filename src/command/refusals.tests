// What the command refuses: first bad options, and then bad input.
import server/scenarios { run_command }
import ../main { expect_refusal, refused, with_tool }

with scenarios

test "numbers that are out of range are refused, and the largest are accepted" {
  with_tool(() => {
    for options in [
      "",
      "-m 0",
      "-m 1 -s 0",
      "-m 1 --max-work -1",
      "-m 1 --max-work 9223372036855",
    ] {
      result = run_command("in {options}")
      expect result.exit_code == 2 and result.stdout == ""
    }

    largest = Int.max_value()
    expect run_command("in -m 1 -s {largest} --max-work 9223372036854").exit_code == 0
    expect run_command("in -m {largest}").exit_code == 0
  })
}

test "a bad bar or column is refused by its option's name" {
  with_tool(() => {
    for bar in ["1.255", "0.99", "0", "1000.01", "-1", "2x", ""] {
      expect_refusal("--min-gain={bar}", "--min-gain")
    }

    for bar in ["0.001", "1000.01", "-0", ".5", ""] { expect_refusal("--min-z {bar}", "--min-z") }
    expect_refusal("--sort share", "--sort")
    expect run_command("in -m 1 --min-gain 1000 --min-z 1000.00").stdout
      .ends_with("gain under 1000.00.\nSet aside 0 rules with a z under 1000.00.\n")
  })
}

test "sets can't be sifted or sorted" {
  with_tool(() => {
    for option in ["--sort lift", "--min-gain 1", "--min-z 0"] {
      expect_refusal("--sets {option}", "--sets")
    }
  })
}

test "standard input can't be named twice" {
  files = each("- -", "- in -", "gone.csv - -")  // It's refused before any file is opened.
  with_tool(() => expect_refusal(files, "standard input can only be named once"))
}

test "input that can't be read is refused, and nothing is printed" {
  with_tool(() => {
    expect run_command("-m 1 x") == refused("\"x\": no such file or folder")
    expect run_command("-m 1", input: "tea\n\"jam\n") == refused("line 2: a quote isn't closed")
  })
}

test "any other text beside a quote is refused, and so is a mark after one" {
  with_tool(() => {
    expect run_command("-m 1", input: "tea, \"jam\"\n\u{feff}\"milk\"\ntea, 12\" pizza\n")
      == refused("line 3: an unquoted cell contains a quote")

    unended = "\u{feff}\"tea\" ,\"jam\"\n\"tea\",\"milk\""
    expect run_command("-m 1", input: unended + "\u{feff}\"tea\",\"jam\"\n")
      == refused("line 2: there's text after a cell's closing quote")
  })
}

test "a quote that doesn't close on its own line is refused at that line" {
  (input, line) = each(
    ("tea,\"large\n" + "tea,jam\n".repeat(1000) + "pizza 12\",cola\n", 1),
    ("tea,jam\ntea,\"large\n" + "tea,jam\n".repeat(5) + "pizza 12\",cola\n", 2),
    ("tea,jam\r\nmilk\r\njam,\"tea\r\n\"\r\n", 3),
    ("\"tea\n\"", 1),
  )
  with_tool(() => {
    expect run_command("-m 2", input: input) == refused("line {line}: a quote isn't closed")
  })
}

test "of several files, the first fault is named with its file and its own line" {
  (files, fault) = each(
    ("in bare.csv", `"bare.csv": line 2: an unquoted cell contains a quote`),
    ("open.csv close.csv gone.csv", `"open.csv": line 2: a quote isn't closed`),
    ("in gone.csv bare.csv", `"gone.csv": no such file or folder`),
    ("in - bare.csv", `"standard input": line 3: a CR isn't followed by an LF`),
    ("close.csv -", `"close.csv": line 1: an unquoted cell contains a quote`),
    ("bare.csv", "line 2: an unquoted cell contains a quote"),
  )
  with_tool(() => {
    scenarios.write_file("bare.csv", "tea,jam\n12\" pizza,cola\n")
    scenarios.write_file("open.csv", "tea,jam\ntea,\"large")
    scenarios.write_file("close.csv", "pizza 12\",cola\n")
    expect run_command("-m 1 {files}", input: "tea\njam\ntea\r") == refused(fault)
  })
}

test "a fault in standard input comes before a later file that's missing" {
  with_tool(() => {
    scenarios.write_file("monday.csv", "tea,jam\nmilk\nbread\n")
    expect run_command("-m 1 monday.csv - gone.csv", input: "tea\njam\rmilk\n")
      == refused(`"standard input": line 2: a CR isn't followed by an LF`)
  })
}

test "a refusal writes no CSV, not even the headings" {
  with_tool(() => {
    expect run_command("-m 1 --csv", input: "tea,jam\n12\" pizza,cola\n")
      == refused("line 2: an unquoted cell contains a quote")

    expect_refusal("--csv --sets --sort z", "--sets")
  })
}
