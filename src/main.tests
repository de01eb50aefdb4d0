// These tests run the real main on a simulated machine.
import server/scenarios { CommandResult, run_command }

fn with_tool(scene: fn()) {
  scenarios.run(main, autostart: false, files: [("in", "tea,jam\ntea\n")], scene)
}

test "receipts come from a file or from standard input" with scenarios {
  with_tool(() => {
    expected = CommandResult { stdout: "2 receipts, 2 products\n" }
    expect run_command("in") == expected
    expect run_command("-", input: "tea,jam\ntea\n") == expected
    expect run_command("--separator tab", input: "tea\tjam\ntea\n") == expected
  })
}

test "input that can't be read is refused, and nothing is printed" with scenarios {
  with_tool(() => {
    expect run_command("x")
      == CommandResult { exit_code: 2, stderr: "together: \"x\": no such file or folder\n" }
    expect run_command("", input: "tea\n\"jam\n")
      == CommandResult { exit_code: 2, stderr: "together: line 2: a quote isn't closed\n" }
  })
}
