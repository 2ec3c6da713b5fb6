// These tests run the real main on a simulated machine.
import server/scenarios { CommandResult, run_command, start_command }

const small: Str = embed "../test/small.json"
const small_report: Str = embed "../test/small.out"

fn with_tool(scene: fn()) {
  scenarios.run(main, autostart: false, files: [("small.json", small)], scene)
}

test "the network comes from a file or from standard input" with scenarios {
  with_tool(() => {
    expect run_command("small.json") == CommandResult { stdout: small_report }
    expect run_command("-", input: small) == CommandResult { stdout: small_report }
  })
}

test "input that can't be used gives a message, exit code 2 and no report" with scenarios {
  with_tool(() => {
    expect run_command("x")
      == CommandResult { exit_code: 2, stderr: "drift: \"x\": no such file or folder\n" }
    expect run_command("-", input: small.replace(`"r2"`, `"r1"`))
      == CommandResult { exit_code: 2, stderr: "drift: two requests are named \"r1\"\n" }
    expect run_command("").exit_code == 2
    expect run_command("--help").stdout.contains("usage")
  })
}

test "a reader that goes away ends the tool with 141" with scenarios {
  with_tool(() => {
    process = start_command("small.json")
    process.close_output()
    expect process.wait_for_exit(1m) == 141
  })
}
