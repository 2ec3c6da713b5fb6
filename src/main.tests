// These tests run the real main on a simulated machine. Those in this file are about the command
// line. The plans that it prints are tested in cases/, with a file for each topic.
import json
import server/scenarios { CommandResult, run_command, start_command }
import ./cases/builder { Grid, Input, east, local, metro }

const small: Str = embed "../test/small.json"
const small_report: Str = embed "../test/small.out"
const example: Str = embed "../examples/metro.json"
const example_report: Str = embed "../test/metro.out"
const overlap_example: Str = embed "../examples/overlap.json"
const readme: Str = embed "../README.md"

fn with_tool(scene: fn()) {
  scenarios.run(main, autostart: false, files: [("small.json", small)], scene)
}

fn expect_result(input: Input, expected: CommandResult) {
  with_tool(() => {
    expect run_command("-", input: json.encode(input)) == expected
  })
}

pub fn expect_report(input: Input, stdout: Str) { expect_result(input, CommandResult { stdout }) }

pub fn expect_report_ending(input: Input, ending: Str) {
  with_tool(() => {
    expect run_command("-", input: json.encode(input)).stdout.ends_with(ending)
  })
}

pub fn expect_refusal(input: Input, message: Str) {
  expect_result(input, CommandResult { exit_code: 2, stderr: "drift: {message}\n" })
}

test "the network comes from a file or from standard input" with scenarios {
  with_tool(() => {
    expect run_command("small.json") == CommandResult { stdout: small_report }
    expect run_command("-", input: small) == CommandResult { stdout: small_report }
  })
}

test "the example shows a route of two arcs, and two reasons for leaving a request unplaced"
    with scenarios {
  with_tool(() => {
    expect run_command("-", input: example) == CommandResult { stdout: example_report }
  })
}

test "README.md shows the example, and all that each example prints" with scenarios {
  shown = readme.replace("\n    ", "\n")
  expect shown.contains(example)
  with_tool(() => {
    finished = run_command("-", input: each(example, overlap_example))
    expect finished.exit_code == 0 and shown.contains("\n\n{finished.stdout}\n")
  })
}

test "a network with no requests has nothing placed or unplaced" with scenarios {
  grid = Grid { first_thz: 193.0, spacing_ghz: 50.0, channels: 1 }
  empty = Input { grid, spans: [], arcs: [], requests: none }
  expect_report(empty, "Placed: 0 of 0\n\nUnplaced: 0 of 0\n")
}

test "a network with arcs but no requests has its tables, from a file in a folder" with scenarios {
  survey = json.encode(Input { ..metro(2, [east, local], []), requests: none })
  expected = """
    Arc east (3 spans, forward)
    channel        THz       nm  DGD ps  lightpath  blocked by
          1  193.10000  1552.52   3.168
          2  193.20000  1551.72   2.081

    Arc local (1 span, forward)
    channel        THz       nm  DGD ps  lightpath  blocked by
          1  193.10000  1552.52   1.820
          2  193.20000  1551.72   1.820

    Placed: 0 of 0

    Unplaced: 0 of 0

    """
  with_tool(() => {
    scenarios.write_file("plans/survey.json", survey)
    expect run_command("plans/survey.json") == CommandResult { stdout: expected }
  })
}

test "input that can't be used gives a message, exit code 2 and no report" with scenarios {
  with_tool(() => {
    expect run_command("x")
      == CommandResult { exit_code: 2, stderr: "drift: \"x\": no such file or folder\n" }
    expect run_command("-", input: small.replace(`"r2"`, `"r1"`))
      == CommandResult { exit_code: 2, stderr: "drift: two requests are named \"r1\"\n" }
    expect run_command("").exit_code == 2
    expect run_command("--help").stdout.contains("usage")
  })
}

test "a misspelled field of a request is refused" with scenarios {
  input = small.replace(`"budget_ps": 7.25`, `"budget_ps": 7.25, "chanel": 2`)
  stderr = "drift: \"requests[0]\": line 12: chanel isn't allowed here. Did you mean channel?\n"
  with_tool(() => {
    expect run_command("-", input: input) == CommandResult { exit_code: 2, stderr }
  })
}

test "a reader that goes away ends the tool with 141" with scenarios {
  with_tool(() => {
    process = start_command("small.json")
    process.close_output()
    expect process.wait_for_exit(1m) == 141
  })
}
