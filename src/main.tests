// These tests run the real main on a simulated machine.
import server/scenarios { CommandResult, run_command, start_command }

const small: Str = embed "../test/small.json"
const small_report: Str = embed "../test/small.out"
const metro: Str = embed "../examples/metro.json"
const metro_report: Str = embed "../test/metro.out"

fn with_tool(scene: fn()) {
  scenarios.run(main, autostart: false, files: [("small.json", small)], scene)
}

test "the network comes from a file or from standard input" with scenarios {
  with_tool(() => {
    expect run_command("small.json") == CommandResult { stdout: small_report }
    expect run_command("-", input: small) == CommandResult { stdout: small_report }
  })
}

test "the example shows a route of two arcs, and each reason for refusing" with scenarios {
  with_tool(() => {
    expect run_command("-", input: metro) == CommandResult { stdout: metro_report }
  })
}

test "a network with no requests has nothing placed or unplaced" with scenarios {
  empty = `{"grid": {"first_thz": 193, "spacing_ghz": 50, "channels": 1}, "spans": [], "arcs": []}`
  with_tool(() => {
    expect run_command("-", input: empty)
      == CommandResult { stdout: "Placed: 0 of 0\n\nUnplaced: 0 of 0\n" }
  })
}

test "input that can't be used gives a message, exit code 2 and no report" with scenarios {
  with_tool(() => {
    expect run_command("x")
      == CommandResult { exit_code: 2, stderr: "drift: \"x\": no such file or folder\n" }
    expect run_command("-", input: small.replace(`"r2"`, `"r1"`))
      == CommandResult { exit_code: 2, stderr: "drift: two requests are named \"r1\"\n" }
    expect run_command("").exit_code == 2
    expect run_command("--help").stdout.contains("usage")
  })
}

test "a reader that goes away ends the tool with 141" with scenarios {
  with_tool(() => {
    process = start_command("small.json")
    process.close_output()
    expect process.wait_for_exit(1m) == 141
  })
}

// Returns a network on the example's four spans. `arcs` and `requests` are the items of its lists.
fn metro_with(channels: Int, arcs: Str, requests: Str) -> Text {
  (grid_and_spans, _) = metro.cut_text(`"arcs"`)
  grid_and_spans.replace(`"channels": 4`, "\"channels\": {channels}")
    + "\"arcs\": [{arcs}], \"requests\": [{requests}]}"
}

test "arcs that pass a span the same way can't both use a channel" with scenarios {
  input = metro_with(
    2,
    `{"name": "express", "spans": ["dock", "river", "mill"], "direction": "forward"},`
      + `{"name": "local", "spans": ["dock"], "direction": "forward"}`,
    `{"name": "bank", "route": ["express"], "rate_gbps": 400, "budget_ps": 2.1},`
      + `{"name": "studio", "route": ["local"], "rate_gbps": 100, "budget_ps": 5},`
      + `{"name": "campus", "route": ["local"], "rate_gbps": 10, "budget_ps": 5}`,
  )
  outcomes = """
    Placed: 2 of 3
    request  Gb/s  budget ps  channel  DGD ps
    bank      400      2.100        2   2.081
    studio    100      5.000        1   1.820

    Unplaced: 1 of 3
    request  Gb/s  budget ps  reason
    campus     10      5.000  all 2 channels within budget are taken

    """
  with_tool(() => {
    expect run_command("-", input: input).stdout.ends_with(outcomes)
  })
}
