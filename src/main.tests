// These tests run the real main on a simulated machine.
import server/scenarios { CommandResult, run_command, start_command }

const small: Str = embed "../test/small.json"
const small_report: Str = embed "../test/small.out"
const metro: Str = embed "../examples/metro.json"
const metro_report: Str = embed "../test/metro.out"

fn with_tool(scene: fn()) {
  scenarios.run(main, autostart: false, files: [("small.json", small)], scene)
}

test "the network comes from a file or from standard input" with scenarios {
  with_tool(() => {
    expect run_command("small.json") == CommandResult { stdout: small_report }
    expect run_command("-", input: small) == CommandResult { stdout: small_report }
  })
}

test "the example shows a route of two arcs, and each reason for refusing" with scenarios {
  with_tool(() => {
    expect run_command("-", input: metro) == CommandResult { stdout: metro_report }
  })
}

test "a network with no requests has nothing placed or unplaced" with scenarios {
  empty = `{"grid": {"first_thz": 193, "spacing_ghz": 50, "channels": 1}, "spans": [], "arcs": []}`
  with_tool(() => {
    expect run_command("-", input: empty)
      == CommandResult { stdout: "Placed: 0 of 0\n\nUnplaced: 0 of 0\n" }
  })
}

test "input that can't be used gives a message, exit code 2 and no report" with scenarios {
  with_tool(() => {
    expect run_command("x")
      == CommandResult { exit_code: 2, stderr: "drift: \"x\": no such file or folder\n" }
    expect run_command("-", input: small.replace(`"r2"`, `"r1"`))
      == CommandResult { exit_code: 2, stderr: "drift: two requests are named \"r1\"\n" }
    expect run_command("").exit_code == 2
    expect run_command("--help").stdout.contains("usage")
  })
}

test "a reader that goes away ends the tool with 141" with scenarios {
  with_tool(() => {
    process = start_command("small.json")
    process.close_output()
    expect process.wait_for_exit(1m) == 141
  })
}

// Returns a network on the example's four spans. `arcs` and `requests` are the items of its lists.
fn metro_with(channels: Int, arcs: Str, requests: Str) -> Text {
  (grid_and_spans, _) = metro.cut_text(`"arcs"`)
  grid_and_spans.replace(`"channels": 4`, "\"channels\": {channels}")
    + "\"arcs\": [{arcs}], \"requests\": [{requests}]}"
}

fn expect_report(input: Str, stdout: Str) {
  with_tool(() => {
    expect run_command("-", input: input) == CommandResult { stdout }
  })
}

test "arcs that pass a span the same way can't both use a channel" with scenarios {
  input = metro_with(
    2,
    `{"name": "express", "spans": ["dock", "river", "mill"], "direction": "forward"},`
      + `{"name": "local", "spans": ["dock"], "direction": "forward"}`,
    `{"name": "bank", "route": ["express"], "rate_gbps": 400, "budget_ps": 2.1},`
      + `{"name": "studio", "route": ["local"], "rate_gbps": 100, "budget_ps": 5},`
      + `{"name": "campus", "route": ["local"], "rate_gbps": 10, "budget_ps": 5}`,
  )
  expected = """
    Arc express (3 spans, forward)
    channel        THz       nm  DGD ps  lightpath  blocked by
          1  193.10000  1552.52   3.168             studio
          2  193.20000  1551.72   2.081  bank

    Arc local (1 span, forward)
    channel        THz       nm  DGD ps  lightpath  blocked by
          1  193.10000  1552.52   1.820  studio
          2  193.20000  1551.72   1.820             bank

    Placed: 2 of 3
    request  Gb/s  budget ps  channel  DGD ps
    bank      400      2.100        2   2.081
    studio    100      5.000        1   1.820

    Unplaced: 1 of 3
    request  Gb/s  budget ps  reason
    campus     10      5.000  all 2 channels within budget are taken

    """
  expect_report(input, expected)
}

test "a table names the first lightpath to block a channel, and never one going back"
    with scenarios {
  input = metro_with(
    3,
    `{"name": "express", "spans": ["dock", "river", "mill"], "direction": "forward"},`
      + `{"name": "home", "spans": ["dock", "river", "mill"], "direction": "backward"},`
      + `{"name": "near", "spans": ["dock"], "direction": "forward"},`
      + `{"name": "far", "spans": ["river", "mill"], "direction": "forward"}`,
    `{"name": "clinic", "route": ["near"], "rate_gbps": 100, "budget_ps": 5},`
      + `{"name": "school", "route": ["far"], "rate_gbps": 400, "budget_ps": 5},`
      + `{"name": "bank", "route": ["express"], "rate_gbps": 40, "budget_ps": 2.1},`
      + `{"name": "lab", "route": ["express"], "rate_gbps": 10, "budget_ps": 2.1},`
      + `{"name": "studio", "route": ["express"], "rate_gbps": 10, "budget_ps": 2.11},`
      + `{"name": "bank-return", "route": ["home"], "rate_gbps": 40, "budget_ps": 2.1}`,
  )
  expected = """
    Arc express (3 spans, forward)
    channel        THz       nm  DGD ps  lightpath  blocked by
          1  193.10000  1552.52   3.168             school
          2  193.20000  1551.72   2.081  bank
          3  193.30000  1550.92   2.102  studio

    Arc home (3 spans, backward)
    channel        THz       nm  DGD ps  lightpath
          1  193.10000  1552.52   3.168
          2  193.20000  1551.72   2.081  bank-return
          3  193.30000  1550.92   2.102

    Arc near (1 span, forward)
    channel        THz       nm  DGD ps  lightpath  blocked by
          1  193.10000  1552.52   1.820  clinic
          2  193.20000  1551.72   1.820             bank
          3  193.30000  1550.92   1.820             studio

    Arc far (2 spans, forward)
    channel        THz       nm  DGD ps  lightpath  blocked by
          1  193.10000  1552.52   1.816  school
          2  193.20000  1551.72   1.816             bank
          3  193.30000  1550.92   1.816             studio

    Placed: 5 of 6
    request      Gb/s  budget ps  channel  DGD ps
    school        400      5.000        1   1.816
    clinic        100      5.000        1   1.820
    bank           40      2.100        2   2.081
    bank-return    40      2.100        2   2.081
    studio         10      2.110        3   2.102

    Unplaced: 1 of 6
    request  Gb/s  budget ps  reason
    lab        10      2.100  the only channel within budget is taken

    """
  expect_report(input, expected)
}

test "a channel that's only blocked on an arc doesn't block it on the next" with scenarios {
  input = metro_with(
    1,
    `{"name": "a", "spans": ["dock", "river"], "direction": "backward"},`
      + `{"name": "b", "spans": ["river", "mill"], "direction": "backward"},`
      + `{"name": "c", "spans": ["mill", "hill"], "direction": "backward"}`,
    `{"name": "bank", "route": ["a"], "rate_gbps": 400, "budget_ps": 9},`
      + `{"name": "lab", "route": ["b"], "rate_gbps": 100, "budget_ps": 9},`
      + `{"name": "campus", "route": ["c"], "rate_gbps": 10, "budget_ps": 9}`,
  )
  expected = """
    Arc a (2 spans, backward)
    channel        THz       nm  DGD ps  lightpath  blocked by
          1  193.10000  1552.52   3.230  bank

    Arc b (2 spans, backward)
    channel        THz       nm  DGD ps  lightpath  blocked by
          1  193.10000  1552.52   1.816             bank

    Arc c (2 spans, backward)
    channel        THz       nm  DGD ps  lightpath  blocked by
          1  193.10000  1552.52   0.663  campus

    Placed: 2 of 3
    request  Gb/s  budget ps  channel  DGD ps
    bank      400      9.000        1   3.230
    campus     10      9.000        1   0.663

    Unplaced: 1 of 3
    request  Gb/s  budget ps  reason
    lab       100      9.000  the only channel within budget is taken

    """
  expect_report(input, expected)
}

test "a route that would pass a span twice the same way is refused" with scenarios {
  input = metro_with(
    2,
    `{"name": "express", "spans": ["dock", "river", "mill"], "direction": "forward"},`
      + `{"name": "tail", "spans": ["mill", "hill"], "direction": "forward"}`,
    `{"name": "campus", "route": ["express", "tail"], "rate_gbps": 10, "budget_ps": 10}`,
  )
  stderr = "drift: request \"campus\" would pass span \"mill\" twice in the same direction\n"
  with_tool(() => {
    expect run_command("-", input: input) == CommandResult { exit_code: 2, stderr }
  })
}

test "a route may go out and back over the same spans" with scenarios {
  input = metro_with(
    1,
    `{"name": "out", "spans": ["dock", "river"], "direction": "forward"},`
      + `{"name": "home", "spans": ["dock", "river"], "direction": "backward"}`,
    `{"name": "loop", "route": ["out", "home"], "rate_gbps": 100, "budget_ps": 20}`,
  )
  expected = """
    Arc out (2 spans, forward)
    channel        THz       nm  DGD ps  lightpath
          1  193.10000  1552.52   3.230  loop

    Arc home (2 spans, backward)
    channel        THz       nm  DGD ps  lightpath
          1  193.10000  1552.52   3.230  loop

    Placed: 1 of 1
    request  Gb/s  budget ps  channel  DGD ps
    loop      100     20.000        1   5.791

    Unplaced: 0 of 1

    """
  expect_report(input, expected)
}

// Returns a network with one arc over these spans, and one request on it.
fn one_arc_on(grid: Str, spans: [(F64, Int)], budget_ps: Str) -> Text {
  entries = List.filled_by(spans.size, at => {
    "\{\"name\": \"s{at}\", \"strength_ps\": {spans[at].0}, \"axis_degrees\": {spans[at].1}}"
  })

  names = List.filled_by(spans.size, at => "\"s{at}\"")
  "\{\"grid\": {grid}, \"spans\": [{entries.join(", ")}],"
    + "\"arcs\": [\{\"name\": \"spur\", \"direction\": \"forward\", \"spans\": [{names.join(", ")}]}],"
    + `"requests": [{"name": "bank", "route": ["spur"], "rate_gbps": 400,`
    + "\"budget_ps\": {budget_ps}}]}"
}

test "a grid that runs past 1000 THz is refused" with scenarios {
  grid = each(
    // The delay on its last channel is 1637.27602 ps, but would be computed as within the budget.
    `{"first_thz": 193.1, "spacing_ghz": 99999.7, "channels": 477}`,
    `{"first_thz": 1000, "spacing_ghz": 1, "channels": 2}`,
  )
  input = one_arc_on(grid, [(999.123, 0), (987.654, 40), (976.543, 105)], "1637.276")
  stderr = "drift: \"grid\": its last channel must be at most 1000 THz\n"
  with_tool(() => {
    expect run_command("-", input: input) == CommandResult { exit_code: 2, stderr }
  })
}

test "a grid may end at 1000 THz" with scenarios {
  input = one_arc_on(`{"first_thz": 999.7, "spacing_ghz": 100, "channels": 4}`, [(0.91, 20)], "1")
  expected = """
    Arc spur (1 span, forward)
    channel         THz      nm  DGD ps  lightpath
          1   999.70000  299.88   0.910  bank
          2   999.80000  299.85   0.910
          3   999.90000  299.82   0.910
          4  1000.00000  299.79   0.910

    Placed: 1 of 1
    request  Gb/s  budget ps  channel  DGD ps
    bank      400      1.000        1   0.910

    Unplaced: 0 of 1

    """
  expect_report(input, expected)
}

const east: Str = `{"name": "east", "spans": ["dock", "river", "mill"], "direction": "forward"}`
const west: Str = `{"name": "west", "spans": ["dock", "river", "mill"], "direction": "backward"}`
const spur: Str = `{"name": "spur", "spans": ["hill"], "direction": "forward"}`

// Returns a request in JSON. `route` has the names of its arcs, with spaces between them.
fn signal(name: Str, route: Str, rate_gbps: Int, budget_ps: F64, width_ghz: F64? = none) -> Text {
  arcs = route.words().map(arc => "\"{arc}\"").join(", ")
  width = if width_ghz is some(given) { ", \"width_ghz\": {given}" } else { "" }
  "\{\"name\": \"{name}\", \"route\": [{arcs}], \"rate_gbps\": {rate_gbps},"
    + " \"budget_ps\": {budget_ps}{width}}"
}

test "a width that's out of range is refused" with scenarios {
  input = metro_with(4, east, signal("bank", "east", 400, 3.0, each(0.0, 1000.001)))
  stderr = "drift: \"requests[0].width_ghz\": must be above 0 and at most 1000\n"
  with_tool(() => {
    expect run_command("-", input: input) == CommandResult { exit_code: 2, stderr }
  })
}

test "one width, even an unplaced request's, gives both tables of requests the column"
    with scenarios {
  requests = [signal("bank", "spur", 400, 1.0), signal("lab", "spur", 100, 1.0, 37.5)]
  expected = """
    Arc spur (1 span, forward)
    channel        THz       nm  DGD ps  lightpath
          1  193.10000  1552.52   0.910  bank

    Placed: 1 of 2
    request  Gb/s  width GHz  budget ps  channel  DGD ps
    bank      400          -      1.000        1   0.910

    Unplaced: 1 of 2
    request  Gb/s  width GHz  budget ps  reason
    lab       100       37.5      1.000  the only channel within budget is taken

    """
  expect_report(metro_with(1, spur, requests.join(",")), expected)
}

test "the delay across a signal's width is held against its budget, and picks its channel"
    with scenarios {
  requests = [
    signal("bank", "east", 400, 2.1, 75.0),
    signal("bank-return", "west", 400, 3.0, 75.0),
    signal("studio", "east", 100, 2.1),
    signal("lab", "west", 100, 3.0, 37.5),
  ]
  expected = """
    Arc east (3 spans, forward)
    channel        THz       nm  DGD ps  lightpath
          1  193.10000  1552.52   3.168
          2  193.20000  1551.72   2.081  studio
          3  193.30000  1550.92   2.102
          4  193.40000  1550.12   3.184

    Arc west (3 spans, backward)
    channel        THz       nm  DGD ps  lightpath
          1  193.10000  1552.52   3.168
          2  193.20000  1551.72   2.081  lab
          3  193.30000  1550.92   2.102  bank-return
          4  193.40000  1550.12   3.184

    Placed: 3 of 4
    request      Gb/s  width GHz  budget ps  channel  DGD ps
    bank-return   400         75      3.000        3   2.542
    studio        100          -      2.100        2   2.081
    lab           100       37.5      3.000        2   2.289

    Unplaced: 1 of 4
    request  Gb/s  width GHz  budget ps  reason
    bank      400         75      2.100  over budget on every channel; the best is channel 2 at 2.516 ps

    """
  expect_report(metro_with(4, "{east}, {west}", requests.join(",")), expected)
}

test "a width counts from end to end on a route, however small it is" with scenarios {
  requests = [
    signal("campus", "east spur", 100, 3.2, 50.0),
    signal("tiny", "east spur", 10, 3.3, 0.001),
    signal("full", "spur", 10, 1.0, 100.0),
  ]
  expected = """
    Arc east (3 spans, forward)
    channel        THz       nm  DGD ps  lightpath
          1  193.10000  1552.52   3.168
          2  193.20000  1551.72   2.081
          3  193.30000  1550.92   2.102  campus
          4  193.40000  1550.12   3.184  tiny

    Arc spur (1 span, forward)
    channel        THz       nm  DGD ps  lightpath
          1  193.10000  1552.52   0.910  full
          2  193.20000  1551.72   0.910
          3  193.30000  1550.92   0.910  campus
          4  193.40000  1550.12   0.910  tiny

    Placed: 3 of 3
    request  Gb/s  width GHz  budget ps  channel  DGD ps
    campus    100         50      3.200        3   2.883
    tiny       10      0.001      3.300        4   3.257
    full       10        100      1.000        1   0.910

    Unplaced: 0 of 3

    """
  expect_report(metro_with(4, "{east}, {spur}", requests.join(",")), expected)
}

// Returns a network like `metro_with`'s, on a grid with this spacing.
fn spaced(spacing_ghz: F64, channels: Int, arcs: Str, requests: [Text]) -> Text {
  metro_with(channels, arcs, requests.join(","))
    .replace(`"spacing_ghz": 100`, "\"spacing_ghz\": {spacing_ghz}")
}

test "the best channel in a reason is never one where the slot would stick out" with scenarios {
  // Channel 4 has less delay than channel 3.
  requests = [signal("lab", "east", 400, 1.0, 100.0), signal("huge", "east", 100, 9.0, 200.0)]
  expected = """
    Unplaced: 2 of 2
    request  Gb/s  width GHz  budget ps  reason
    lab       400        100      1.000  over budget on every channel; the best is channel 3 at 2.659 ps
    huge      100        200      9.000  too wide for the grid

    """
  with_tool(() => {
    expect run_command("-", input: spaced(50.0, 4, east, requests)).stdout.ends_with(expected)
  })
}

test "two slots may share a channel's spacing, and the first is named there" with scenarios {
  requests = [
    signal("bank", "spur", 400, 1.0, 75.0),
    signal("lab", "spur", 400, 1.0, 75.0),
    signal("studio", "spur", 100, 1.0),
    signal("third", "spur", 40, 1.0, 75.0),
    signal("campus", "spur", 10, 1.0, 50.0),
    signal("late", "spur", 10, 1.0),
  ]
  expected = """
    Arc spur (1 span, forward)
    channel        THz       nm  DGD ps  lightpath  blocked by
          1  193.10000  1552.52   0.910             bank
          2  193.15000  1552.12   0.910  bank
          3  193.20000  1551.72   0.910             bank
          4  193.25000  1551.32   0.910  lab
          5  193.30000  1550.92   0.910             lab
          6  193.35000  1550.52   0.910  studio
          7  193.40000  1550.12   0.910  campus

    Placed: 4 of 6
    request  Gb/s  width GHz  budget ps  channel  DGD ps
    bank      400         75      1.000        2   0.910
    lab       400         75      1.000        4   0.910
    studio    100          -      1.000        6   0.910
    campus     10         50      1.000        7   0.910

    Unplaced: 2 of 6
    request  Gb/s  width GHz  budget ps  reason
    third      40         75      1.000  all 5 channels within budget are taken
    late       10          -      1.000  all 7 channels within budget are taken

    """
  expect_report(spaced(50.0, 7, spur, requests), expected)
}

test "a slot blocks its channels on an overlapping arc, but not on the way back" with scenarios {
  local = `{"name": "local", "spans": ["dock"], "direction": "forward"}`
  requests = [
    signal("bank", "east", 400, 5.0, 150.0),
    signal("studio", "local", 100, 2.0),
    signal("back", "west", 100, 5.0, 50.001),
    signal("campus", "local", 10, 2.0, 100.0),
  ]
  expected = """
    Arc east (3 spans, forward)
    channel        THz       nm  DGD ps  lightpath  blocked by
          1  193.10000  1552.52   3.168             bank
          2  193.15000  1552.12   2.659  bank
          3  193.20000  1551.72   2.081             bank
          4  193.25000  1551.32   1.804             studio
          5  193.30000  1550.92   2.102
          6  193.35000  1550.52   2.684

    Arc west (3 spans, backward)
    channel        THz       nm  DGD ps  lightpath  blocked by
          1  193.10000  1552.52   3.168             back
          2  193.15000  1552.12   2.659  back
          3  193.20000  1551.72   2.081             back
          4  193.25000  1551.32   1.804
          5  193.30000  1550.92   2.102
          6  193.35000  1550.52   2.684

    Arc local (1 span, forward)
    channel        THz       nm  DGD ps  lightpath  blocked by
          1  193.10000  1552.52   1.820             bank
          2  193.15000  1552.12   1.820             bank
          3  193.20000  1551.72   1.820             bank
          4  193.25000  1551.32   1.820  studio
          5  193.30000  1550.92   1.820
          6  193.35000  1550.52   1.820

    Placed: 3 of 4
    request  Gb/s  width GHz  budget ps  channel  DGD ps
    bank      400        150      5.000        2   3.330
    studio    100          -      2.000        4   1.820
    back      100     50.001      5.000        2   2.948

    Unplaced: 1 of 4
    request  Gb/s  width GHz  budget ps  reason
    campus     10        100      2.000  all 4 channels within budget are taken

    """
  expect_report(spaced(50.0, 6, "{east}, {west}, {local}", requests), expected)
}

test "a reason leaves out the channels where the slot would stick out" with scenarios {
  requests = [
    signal("huge", "spur", 800, 1.0, 200.0),
    signal("lab", "east", 400, 1.0, 100.0),
    signal("bank", "spur", 400, 1.0, 150.0),
    signal("studio", "spur", 100, 1.0, 75.0),
  ]
  expected = """
    Arc east (3 spans, forward)
    channel        THz       nm  DGD ps  lightpath  blocked by
          1  193.10000  1552.52   3.168
          2  193.15000  1552.12   2.659
          3  193.20000  1551.72   2.081
          4  193.25000  1551.32   1.804

    Arc spur (1 span, forward)
    channel        THz       nm  DGD ps  lightpath  blocked by
          1  193.10000  1552.52   0.910             bank
          2  193.15000  1552.12   0.910  bank
          3  193.20000  1551.72   0.910             bank
          4  193.25000  1551.32   0.910

    Placed: 1 of 4
    request  Gb/s  width GHz  budget ps  channel  DGD ps
    bank      400        150      1.000        2   0.910

    Unplaced: 3 of 4
    request  Gb/s  width GHz  budget ps  reason
    huge      800        200      1.000  too wide for the grid
    lab       400        100      1.000  over budget on every channel; the best is channel 3 at 2.659 ps
    studio    100         75      1.000  all 2 channels within budget are taken

    """
  expect_report(spaced(50.0, 4, "{east}, {spur}", requests), expected)
}

test "a width that's an exact multiple of the spacing isn't rounded up" with scenarios {
  requests = [
    signal("bank", "spur", 400, 1.0, 99.9),
    signal("lab", "spur", 400, 1.0, 99.901),
    signal("studio", "spur", 100, 1.0, 99.9),
    signal("campus", "spur", 10, 1.0, 33.3),
  ]
  expected = """
    Arc spur (1 span, forward)
    channel        THz       nm  DGD ps  lightpath  blocked by
          1  193.10000  1552.52   0.910             bank
          2  193.13330  1552.26   0.910  bank
          3  193.16660  1551.99   0.910             bank
          4  193.19990  1551.72   0.910             studio
          5  193.23320  1551.45   0.910  studio
          6  193.26650  1551.19   0.910             studio
          7  193.29980  1550.92   0.910  campus

    Placed: 3 of 4
    request  Gb/s  width GHz  budget ps  channel  DGD ps
    bank      400       99.9      1.000        2   0.910
    studio    100       99.9      1.000        5   0.910
    campus     10       33.3      1.000        7   0.910

    Unplaced: 1 of 4
    request  Gb/s  width GHz  budget ps  reason
    lab       400     99.901      1.000  all 3 channels within budget are taken

    """
  expect_report(spaced(33.3, 7, spur, requests), expected)
}

test "a wide slot gives every arc's table the column, even if it isn't placed" with scenarios {
  expected = """
    Arc spur (1 span, forward)
    channel        THz       nm  DGD ps  lightpath  blocked by
          1  193.10000  1552.52   0.910

    Placed: 0 of 1

    Unplaced: 1 of 1
    request  Gb/s  width GHz  budget ps  reason
    huge      800       1000      1.000  too wide for the grid

    """
  expect_report(spaced(50.0, 1, spur, [signal("huge", "spur", 800, 1.0, 1000.0)]), expected)
}

// Returns the request with this JSON as its channel.
fn lit_on(channel: Str, request: Str) -> Text {
  "{request.trim_suffix("}")}, \"channel\": {channel}}"
}

test "a channel that isn't in the grid is refused" with scenarios {
  (channel, message) = each(
    ("5", `request "campus" gives "channel" 5, which must be 1 to 4`),
    ("0", `request "campus" gives "channel" 0, which must be 1 to 4`),
    ("2.5", `"requests[0].channel": must be a whole number`),
  )
  input = metro_with(4, east, lit_on(channel, signal("campus", "east", 10, 10.0)))
  with_tool(() => {
    expect run_command("-", input: input)
      == CommandResult { exit_code: 2, stderr: "drift: {message}\n" }
  })
}

test "a lit request stays on its channel, and one with null chooses its own" with scenarios {
  requests = [
    lit_on("2", signal("campus", "east", 10, 10.0)),
    lit_on("null", signal("depot", "east", 10, 10.0)),
  ]
  expected = """
    Arc east (3 spans, forward)
    channel        THz       nm  DGD ps  lightpath
          1  193.10000  1552.52   3.168
          2  193.20000  1551.72   2.081  campus
          3  193.30000  1550.92   2.102
          4  193.40000  1550.12   3.184  depot

    Placed: 2 of 2
    request  Gb/s  budget ps  channel  DGD ps
    campus     10     10.000        2   2.081
    depot      10     10.000        4   3.184

    Unplaced: 0 of 2

    """
  expect_report(metro_with(4, east, requests.join(",")), expected)
}

test "a lit request that's over budget on its channel is unplaced, and isn't moved" with scenarios {
  requests = [
    lit_on("1", signal("bank", "east", 400, 3.167)),
    lit_on("4", signal("lab", "east", 400, 3.184)),
    lit_on("4", signal("clinic", "east", 400, 3.0)),

    // Its center is within the budget, but its edge isn't.
    lit_on("2", signal("studio", "east", 100, 2.1, 75.0)),
    signal("campus", "east", 10, 10.0),
  ]
  expected = """
    Arc east (3 spans, forward)
    channel        THz       nm  DGD ps  lightpath  blocked by
          1  193.10000  1552.52   3.168             bank
          2  193.20000  1551.72   2.081             studio
          3  193.30000  1550.92   2.102  campus
          4  193.40000  1550.12   3.184  lab

    Placed: 2 of 5
    request  Gb/s  width GHz  budget ps  channel  DGD ps
    lab       400          -      3.184        4   3.184
    campus     10          -     10.000        3   2.102

    Unplaced: 3 of 5
    request  Gb/s  width GHz  budget ps  reason
    bank      400          -      3.167  over budget on channel 1 at 3.168 ps
    clinic    400          -      3.000  channel 4 is taken
    studio    100         75      2.100  over budget on channel 2 at 2.516 ps

    """
  expect_report(metro_with(4, east, requests.join(",")), expected)
}

test "a lit lightpath keeps its channel from a higher rate that isn't lit" with scenarios {
  requests = [
    signal("bank", "east", 400, 2.1),
    signal("lab", "east", 400, 2.2),
    lit_on("2", signal("campus", "east", 10, 10.0)),
  ]
  expected = """
    Arc east (3 spans, forward)
    channel        THz       nm  DGD ps  lightpath
          1  193.10000  1552.52   3.168
          2  193.20000  1551.72   2.081  campus
          3  193.30000  1550.92   2.102  lab
          4  193.40000  1550.12   3.184

    Placed: 2 of 3
    request  Gb/s  budget ps  channel  DGD ps
    campus     10     10.000        2   2.081
    lab       400      2.200        3   2.102

    Unplaced: 1 of 3
    request  Gb/s  budget ps  reason
    bank      400      2.100  the only channel within budget is taken

    """
  expect_report(metro_with(4, east, requests.join(",")), expected)
}

test "lit requests are listed first, and the others are placed around them" with scenarios {
  requests = [
    signal("lab", "east", 800, 10.0),
    lit_on("4", signal("campus", "east spur", 10, 10.0)),
    lit_on("2", signal("bank", "east", 400, 2.1)),
    lit_on("2", signal("bank-return", "west", 400, 2.1)),
    signal("depot", "spur", 10, 10.0),
  ]
  expected = """
    Arc east (3 spans, forward)
    channel        THz       nm  DGD ps  lightpath
          1  193.10000  1552.52   3.168  lab
          2  193.20000  1551.72   2.081  bank
          3  193.30000  1550.92   2.102
          4  193.40000  1550.12   3.184  campus

    Arc west (3 spans, backward)
    channel        THz       nm  DGD ps  lightpath
          1  193.10000  1552.52   3.168
          2  193.20000  1551.72   2.081  bank-return
          3  193.30000  1550.92   2.102
          4  193.40000  1550.12   3.184

    Arc spur (1 span, forward)
    channel        THz       nm  DGD ps  lightpath
          1  193.10000  1552.52   0.910  depot
          2  193.20000  1551.72   0.910
          3  193.30000  1550.92   0.910
          4  193.40000  1550.12   0.910  campus

    Placed: 5 of 5
    request      Gb/s  budget ps  channel  DGD ps
    bank          400      2.100        2   2.081
    bank-return   400      2.100        2   2.081
    campus         10     10.000        4   3.254
    lab           800     10.000        1   3.168
    depot          10     10.000        1   0.910

    Unplaced: 0 of 5

    """
  expect_report(metro_with(4, "{east}, {west}, {spur}", requests.join(",")), expected)
}

test "of two lit requests that clash, the higher rate or the first listed stays" with scenarios {
  local = `{"name": "local", "spans": ["dock"], "direction": "forward"}`
  requests = [
    lit_on("3", signal("studio", "local", 100, 5.0)),
    lit_on("3", signal("bank", "east", 400, 5.0)),
    lit_on("1", signal("depot", "local", 10, 5.0)),
    lit_on("1", signal("clinic", "local", 10, 5.0)),
    signal("lab", "local", 800, 5.0),
  ]
  expected = """
    Arc east (3 spans, forward)
    channel        THz       nm  DGD ps  lightpath  blocked by
          1  193.10000  1552.52   3.168             depot
          2  193.20000  1551.72   2.081             lab
          3  193.30000  1550.92   2.102  bank
          4  193.40000  1550.12   3.184

    Arc local (1 span, forward)
    channel        THz       nm  DGD ps  lightpath  blocked by
          1  193.10000  1552.52   1.820  depot
          2  193.20000  1551.72   1.820  lab
          3  193.30000  1550.92   1.820             bank
          4  193.40000  1550.12   1.820

    Placed: 3 of 5
    request  Gb/s  budget ps  channel  DGD ps
    bank      400      5.000        3   2.102
    depot      10      5.000        1   1.820
    lab       800      5.000        2   1.820

    Unplaced: 2 of 5
    request  Gb/s  budget ps  reason
    studio    100      5.000  channel 3 is taken
    clinic     10      5.000  channel 1 is taken

    """
  expect_report(metro_with(4, "{east}, {local}", requests.join(",")), expected)
}

test "a lit request's slot can't stick out of the grid or overlap an earlier one" with scenarios {
  requests = [
    lit_on("2", signal("bank", "spur", 400, 5.0, 75.0)),
    lit_on("3", signal("lab", "spur", 400, 5.0, 75.0)),
    lit_on("4", signal("studio", "spur", 400, 5.0, 75.0)),
    lit_on("1", signal("clinic", "spur", 100, 5.0, 75.0)),
    lit_on("5", signal("depot", "spur", 10, 5.0)),
    signal("campus", "spur", 800, 5.0),
  ]
  expected = """
    Arc spur (1 span, forward)
    channel        THz       nm  DGD ps  lightpath  blocked by
          1  193.10000  1552.52   0.910             bank
          2  193.15000  1552.12   0.910  bank
          3  193.20000  1551.72   0.910             bank
          4  193.25000  1551.32   0.910  studio
          5  193.30000  1550.92   0.910             studio
          6  193.35000  1550.52   0.910  campus
          7  193.40000  1550.12   0.910

    Placed: 3 of 6
    request  Gb/s  width GHz  budget ps  channel  DGD ps
    bank      400         75      5.000        2   0.910
    studio    400         75      5.000        4   0.910
    campus    800          -      5.000        6   0.910

    Unplaced: 3 of 6
    request  Gb/s  width GHz  budget ps  reason
    lab       400         75      5.000  channel 3 is taken
    clinic    100         75      5.000  too wide for channel 1
    depot      10          -      5.000  channel 5 is taken

    """
  expect_report(spaced(50.0, 7, spur, requests), expected)
}

test "the channel of a lit request that's over budget isn't given to new traffic" with scenarios {
  requests = [
    lit_on("4", signal("live", "east", 100, 3.0)),
    signal("new", "east", 100, 10.0),
    signal("back", "west", 100, 10.0),
  ]
  expected = """
    Arc east (3 spans, forward)
    channel        THz       nm  DGD ps  lightpath  blocked by
          1  193.10000  1552.52   3.168  new
          2  193.20000  1551.72   2.081
          3  193.30000  1550.92   2.102
          4  193.40000  1550.12   3.184             live

    Arc west (3 spans, backward)
    channel        THz       nm  DGD ps  lightpath  blocked by
          1  193.10000  1552.52   3.168
          2  193.20000  1551.72   2.081
          3  193.30000  1550.92   2.102
          4  193.40000  1550.12   3.184  back

    Placed: 2 of 3
    request  Gb/s  budget ps  channel  DGD ps
    new       100     10.000        1   3.168
    back      100     10.000        4   3.184

    Unplaced: 1 of 3
    request  Gb/s  budget ps  reason
    live      100      3.000  over budget on channel 4 at 3.184 ps

    """
  expect_report(metro_with(4, "{east}, {west}", requests.join(",")), expected)
}

test "a lit request whose channel is taken on one arc reserves it on the others" with scenarios {
  requests = [
    lit_on("4", signal("first", "spur", 100, 10.0)),
    lit_on("4", signal("live", "east spur", 100, 10.0)),
    signal("new", "east", 400, 10.0),
  ]
  expected = """
    Arc east (3 spans, forward)
    channel        THz       nm  DGD ps  lightpath  blocked by
          1  193.10000  1552.52   3.168  new
          2  193.20000  1551.72   2.081
          3  193.30000  1550.92   2.102
          4  193.40000  1550.12   3.184             live

    Arc spur (1 span, forward)
    channel        THz       nm  DGD ps  lightpath  blocked by
          1  193.10000  1552.52   0.910
          2  193.20000  1551.72   0.910
          3  193.30000  1550.92   0.910
          4  193.40000  1550.12   0.910  first

    Placed: 2 of 3
    request  Gb/s  budget ps  channel  DGD ps
    first     100     10.000        4   0.910
    new       400     10.000        1   3.168

    Unplaced: 1 of 3
    request  Gb/s  budget ps  reason
    live      100     10.000  channel 4 is taken

    """
  expect_report(metro_with(4, "{east}, {spur}", requests.join(",")), expected)
}

test "a lit request that's too wide reserves the part of its slot that's in the grid"
    with scenarios {
  requests = [
    lit_on("1", signal("live", "spur", 100, 10.0, 150.0)),
    signal("new", "spur", 400, 10.0, 75.0),
    signal("more", "spur", 100, 10.0),
    signal("late", "spur", 10, 10.0),
  ]
  expected = """
    Arc spur (1 span, forward)
    channel        THz       nm  DGD ps  lightpath  blocked by
          1  193.10000  1552.52   0.910             live
          2  193.15000  1552.12   0.910             live
          3  193.20000  1551.72   0.910             new
          4  193.25000  1551.32   0.910  new
          5  193.30000  1550.92   0.910             new

    Placed: 1 of 4
    request  Gb/s  width GHz  budget ps  channel  DGD ps
    new       400         75     10.000        4   0.910

    Unplaced: 3 of 4
    request  Gb/s  width GHz  budget ps  reason
    live      100        150     10.000  too wide for channel 1
    more      100          -     10.000  all 5 channels within budget are taken
    late       10          -     10.000  all 5 channels within budget are taken

    """
  expect_report(spaced(50.0, 5, spur, requests), expected)
}

test "a reservation holds on overlapping arcs, but not against another lit request" with scenarios {
  local = `{"name": "local", "spans": ["dock"], "direction": "forward"}`
  requests = [
    lit_on("2", signal("bank", "east", 400, 2.0)),
    lit_on("2", signal("depot", "local", 10, 10.0)),
    lit_on("3", signal("clinic", "local", 100, 1.0)),
    lit_on("3", signal("ward", "east", 10, 2.0)),
    signal("lab", "east", 800, 2.2),
  ]
  expected = """
    Arc east (3 spans, forward)
    channel        THz       nm  DGD ps  lightpath  blocked by
          1  193.10000  1552.52   3.168
          2  193.20000  1551.72   2.081             bank
          3  193.30000  1550.92   2.102             clinic
          4  193.40000  1550.12   3.184

    Arc local (1 span, forward)
    channel        THz       nm  DGD ps  lightpath  blocked by
          1  193.10000  1552.52   1.820
          2  193.20000  1551.72   1.820  depot
          3  193.30000  1550.92   1.820             clinic
          4  193.40000  1550.12   1.820

    Placed: 1 of 5
    request  Gb/s  budget ps  channel  DGD ps
    depot      10     10.000        2   1.820

    Unplaced: 4 of 5
    request  Gb/s  budget ps  reason
    bank      400      2.000  over budget on channel 2 at 2.081 ps
    clinic    100      1.000  over budget on channel 3 at 1.820 ps
    ward       10      2.000  over budget on channel 3 at 2.102 ps
    lab       800      2.200  all 2 channels within budget are taken

    """
  expect_report(metro_with(4, "{east}, {local}", requests.join(",")), expected)
}

fn expect_refusal(input: Str, message: Str) {
  with_tool(() => {
    expect run_command("-", input: input)
      == CommandResult { exit_code: 2, stderr: "drift: {message}\n" }
  })
}

test "one path can't be written two ways, which would let it be booked twice" with scenarios {
  twin = `{"name": "twin", "spans": ["mill", "river", "dock"], "direction": "backward"}`
  requests = [signal("bank", "east", 100, 10.0), signal("lab", "twin", 100, 10.0)]
  expect_refusal(
    metro_with(4, "{east}, {twin}", requests.join(",")),
    `arc "east" lists span "river" just before "mill", but arc "twin" lists it just after`,
  )
}

test "opposite orders are refused in the same direction too, and with no request" with scenarios {
  home = `{"name": "home", "spans": ["hill", "mill", "river"], "direction": "forward"}`
  expect_refusal(
    metro_with(4, "{east}, {home}", ""),
    `arc "east" lists span "river" just before "mill", but arc "home" lists it just after`,
  )
}

test "spans that aren't side by side may come in either order, as on a ring" with scenarios {
  round = `{"name": "round", "spans": ["mill", "hill", "dock"], "direction": "forward"}`
  requests = [signal("bank", "east", 100, 10.0), signal("lab", "round", 100, 10.0)]
  expected = """
    Arc east (3 spans, forward)
    channel        THz       nm  DGD ps  lightpath  blocked by
          1  193.10000  1552.52   3.168  bank
          2  193.20000  1551.72   2.081             lab

    Arc round (3 spans, forward)
    channel        THz       nm  DGD ps  lightpath  blocked by
          1  193.10000  1552.52   1.475             bank
          2  193.20000  1551.72   1.351  lab

    Placed: 2 of 2
    request  Gb/s  budget ps  channel  DGD ps
    bank      100     10.000        1   3.168
    lab       100     10.000        2   1.351

    Unplaced: 0 of 2

    """
  expect_report(metro_with(2, "{east}, {round}", requests.join(",")), expected)
}

test "an exact sum of many strong spans isn't rounded up, so a budget of that sum is enough"
    with scenarios {
  grid = `{"first_thz": 191.95, "spacing_ghz": 50, "channels": 2}`
  input = one_arc_on(grid, List.filled(100, (999.123, 17)), `99912.3, "channel": 1`)
  expected = """
    Arc spur (100 spans, forward)
    channel        THz       nm     DGD ps  lightpath
          1  191.95000  1561.83  99912.300  bank
          2  192.00000  1561.42  99912.300

    Placed: 1 of 1
    request  Gb/s  budget ps  channel     DGD ps
    bank      400  99912.300        1  99912.300

    Unplaced: 0 of 1

    """
  expect_report(input, expected)
}
