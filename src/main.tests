// These tests run the real main on a simulated machine.
import json
import server/scenarios { CommandResult, run_command, start_command }
import ./cases/builder {
  Grid, Input, Signal, arc, east, local, metro, one_arc, signal, spelled, spur, west,
}

const small: Str = embed "../test/small.json"
const small_report: Str = embed "../test/small.out"
const example: Str = embed "../examples/metro.json"
const example_report: Str = embed "../test/metro.out"

fn with_tool(scene: fn()) {
  scenarios.run(main, autostart: false, files: [("small.json", small)], scene)
}

fn expect_result(input: Input, expected: CommandResult) {
  with_tool(() => {
    expect run_command("-", input: json.encode(input)) == expected
  })
}

pub fn expect_report(input: Input, stdout: Str) { expect_result(input, CommandResult { stdout }) }

pub fn expect_refusal(input: Input, message: Str) {
  expect_result(input, CommandResult { exit_code: 2, stderr: "drift: {message}\n" })
}

test "the network comes from a file or from standard input" with scenarios {
  with_tool(() => {
    expect run_command("small.json") == CommandResult { stdout: small_report }
    expect run_command("-", input: small) == CommandResult { stdout: small_report }
  })
}

test "the example shows a route of two arcs, and each reason for refusing" with scenarios {
  with_tool(() => {
    expect run_command("-", input: example) == CommandResult { stdout: example_report }
  })
}

test "a network with no requests has nothing placed or unplaced" with scenarios {
  grid = Grid { first_thz: 193.0, spacing_ghz: 50.0, channels: 1 }
  empty = Input { grid, spans: [], arcs: [], requests: none }
  expect_report(empty, "Placed: 0 of 0\n\nUnplaced: 0 of 0\n")
}

test "input that can't be used gives a message, exit code 2 and no report" with scenarios {
  with_tool(() => {
    expect run_command("x")
      == CommandResult { exit_code: 2, stderr: "drift: \"x\": no such file or folder\n" }
    expect run_command("-", input: small.replace(`"r2"`, `"r1"`))
      == CommandResult { exit_code: 2, stderr: "drift: two requests are named \"r1\"\n" }
    expect run_command("").exit_code == 2
    expect run_command("--help").stdout.contains("usage")
  })
}

test "a reader that goes away ends the tool with 141" with scenarios {
  with_tool(() => {
    process = start_command("small.json")
    process.close_output()
    expect process.wait_for_exit(1m) == 141
  })
}

test "arcs that pass a span the same way can't both use a channel" with scenarios {
  arcs = [arc("express", "dock river mill"), local]
  requests = [
    signal("bank", "express", 400, 2.1),
    signal("studio", "local", 100, 5.0),
    signal("campus", "local", 10, 5.0),
  ]
  input = metro(2, arcs, requests)
  expected = """
    Arc express (3 spans, forward)
    channel        THz       nm  DGD ps  lightpath  blocked by
          1  193.10000  1552.52   3.168             studio
          2  193.20000  1551.72   2.081  bank

    Arc local (1 span, forward)
    channel        THz       nm  DGD ps  lightpath  blocked by
          1  193.10000  1552.52   1.820  studio
          2  193.20000  1551.72   1.820             bank

    Placed: 2 of 3
    request  Gb/s  budget ps  channel  DGD ps
    bank      400      2.100        2   2.081
    studio    100      5.000        1   1.820

    Unplaced: 1 of 3
    request  Gb/s  budget ps  reason
    campus     10      5.000  all 2 channels within budget are taken

    """
  expect_report(input, expected)
}

test "a table names the first lightpath to block a channel, and never one going back"
    with scenarios {
  arcs = [
    arc("express", "dock river mill"),
    arc("home", "dock river mill", "backward"),
    arc("near", "dock"),
    arc("far", "river mill"),
  ]
  requests = [
    signal("clinic", "near", 100, 5.0),
    signal("school", "far", 400, 5.0),
    signal("bank", "express", 40, 2.1),
    signal("lab", "express", 10, 2.1),
    signal("studio", "express", 10, 2.11),
    signal("bank-return", "home", 40, 2.1),
  ]
  input = metro(3, arcs, requests)
  expected = """
    Arc express (3 spans, forward)
    channel        THz       nm  DGD ps  lightpath  blocked by
          1  193.10000  1552.52   3.168             school
          2  193.20000  1551.72   2.081  bank
          3  193.30000  1550.92   2.102  studio

    Arc home (3 spans, backward)
    channel        THz       nm  DGD ps  lightpath
          1  193.10000  1552.52   3.168
          2  193.20000  1551.72   2.081  bank-return
          3  193.30000  1550.92   2.102

    Arc near (1 span, forward)
    channel        THz       nm  DGD ps  lightpath  blocked by
          1  193.10000  1552.52   1.820  clinic
          2  193.20000  1551.72   1.820             bank
          3  193.30000  1550.92   1.820             studio

    Arc far (2 spans, forward)
    channel        THz       nm  DGD ps  lightpath  blocked by
          1  193.10000  1552.52   1.816  school
          2  193.20000  1551.72   1.816             bank
          3  193.30000  1550.92   1.816             studio

    Placed: 5 of 6
    request      Gb/s  budget ps  channel  DGD ps
    school        400      5.000        1   1.816
    clinic        100      5.000        1   1.820
    bank           40      2.100        2   2.081
    bank-return    40      2.100        2   2.081
    studio         10      2.110        3   2.102

    Unplaced: 1 of 6
    request  Gb/s  budget ps  reason
    lab        10      2.100  the only channel within budget is taken

    """
  expect_report(input, expected)
}

test "a channel that's only blocked on an arc doesn't block it on the next" with scenarios {
  arcs = [
    arc("a", "dock river", "backward"),
    arc("b", "river mill", "backward"),
    arc("c", "mill hill", "backward"),
  ]
  requests = [
    signal("bank", "a", 400, 9.0),
    signal("lab", "b", 100, 9.0),
    signal("campus", "c", 10, 9.0),
  ]
  input = metro(1, arcs, requests)
  expected = """
    Arc a (2 spans, backward)
    channel        THz       nm  DGD ps  lightpath  blocked by
          1  193.10000  1552.52   3.230  bank

    Arc b (2 spans, backward)
    channel        THz       nm  DGD ps  lightpath  blocked by
          1  193.10000  1552.52   1.816             bank

    Arc c (2 spans, backward)
    channel        THz       nm  DGD ps  lightpath  blocked by
          1  193.10000  1552.52   0.663  campus

    Placed: 2 of 3
    request  Gb/s  budget ps  channel  DGD ps
    bank      400      9.000        1   3.230
    campus     10      9.000        1   0.663

    Unplaced: 1 of 3
    request  Gb/s  budget ps  reason
    lab       100      9.000  the only channel within budget is taken

    """
  expect_report(input, expected)
}

test "a route that would pass a span twice the same way is refused" with scenarios {
  arcs = [arc("express", "dock river mill"), arc("tail", "mill hill")]
  requests = [signal("campus", "express tail", 10, 10.0)]
  input = metro(2, arcs, requests)
  expect_refusal(input, `request "campus" would pass span "mill" twice in the same direction`)
}

test "a route may go out and back over the same spans" with scenarios {
  arcs = [arc("out", "dock river"), arc("home", "dock river", "backward")]
  requests = [signal("loop", "out home", 100, 20.0)]
  input = metro(1, arcs, requests)
  expected = """
    Arc out (2 spans, forward)
    channel        THz       nm  DGD ps  lightpath
          1  193.10000  1552.52   3.230  loop

    Arc home (2 spans, backward)
    channel        THz       nm  DGD ps  lightpath
          1  193.10000  1552.52   3.230  loop

    Placed: 1 of 1
    request  Gb/s  budget ps  channel  DGD ps
    loop      100     20.000        1   5.791

    Unplaced: 0 of 1

    """
  expect_report(input, expected)
}

test "a grid that runs past 1000 THz is refused" with scenarios {
  grid = each(
    // The delay on its last channel is 1637.27602 ps, but would be computed as within the budget.
    Grid { first_thz: 193.1, spacing_ghz: 99999.7, channels: 477 },
    Grid { first_thz: 1000.0, spacing_ghz: 1.0, channels: 2 },
  )
  spans = [(999.123, 0), (987.654, 40), (976.543, 105)]
  input = one_arc(grid, spans, signal("bank", "spur", 400, 1637.276))
  expect_refusal(input, `"grid": its last channel must be at most 1000 THz`)
}

test "a grid may end at 1000 THz" with scenarios {
  grid = Grid { first_thz: 999.7, spacing_ghz: 100.0, channels: 4 }
  input = one_arc(grid, [(0.91, 20)], signal("bank", "spur", 400, 1.0))
  expected = """
    Arc spur (1 span, forward)
    channel         THz      nm  DGD ps  lightpath
          1   999.70000  299.88   0.910  bank
          2   999.80000  299.85   0.910
          3   999.90000  299.82   0.910
          4  1000.00000  299.79   0.910

    Placed: 1 of 1
    request  Gb/s  budget ps  channel  DGD ps
    bank      400      1.000        1   0.910

    Unplaced: 0 of 1

    """
  expect_report(input, expected)
}

test "a width that's out of range is refused" with scenarios {
  input = metro(4, [east], [signal("bank", "east", 400, 3.0, each(0.0, 1000.001))])
  expect_refusal(input, `"requests[0].width_ghz": must be above 0 and at most 1000`)
}

test "one width, even an unplaced request's, gives both tables of requests the column"
    with scenarios {
  requests = [signal("bank", "spur", 400, 1.0), signal("lab", "spur", 100, 1.0, 37.5)]
  expected = """
    Arc spur (1 span, forward)
    channel        THz       nm  DGD ps  lightpath
          1  193.10000  1552.52   0.910  bank

    Placed: 1 of 2
    request  Gb/s  width GHz  budget ps  channel  DGD ps
    bank      400          -      1.000        1   0.910

    Unplaced: 1 of 2
    request  Gb/s  width GHz  budget ps  reason
    lab       100       37.5      1.000  the only channel within budget is taken

    """
  expect_report(metro(1, [spur], requests), expected)
}

test "the delay across a signal's width is held against its budget, and picks its channel"
    with scenarios {
  requests = [
    signal("bank", "east", 400, 2.1, 75.0),
    signal("bank-return", "west", 400, 3.0, 75.0),
    signal("studio", "east", 100, 2.1),
    signal("lab", "west", 100, 3.0, 37.5),
  ]
  expected = """
    Arc east (3 spans, forward)
    channel        THz       nm  DGD ps  lightpath
          1  193.10000  1552.52   3.168
          2  193.20000  1551.72   2.081  studio
          3  193.30000  1550.92   2.102
          4  193.40000  1550.12   3.184

    Arc west (3 spans, backward)
    channel        THz       nm  DGD ps  lightpath
          1  193.10000  1552.52   3.168
          2  193.20000  1551.72   2.081  lab
          3  193.30000  1550.92   2.102  bank-return
          4  193.40000  1550.12   3.184

    Placed: 3 of 4
    request      Gb/s  width GHz  budget ps  channel  DGD ps
    bank-return   400         75      3.000        3   2.542
    studio        100          -      2.100        2   2.081
    lab           100       37.5      3.000        2   2.289

    Unplaced: 1 of 4
    request  Gb/s  width GHz  budget ps  reason
    bank      400         75      2.100  over budget on every channel; the best is channel 2 at 2.516 ps

    """
  expect_report(metro(4, [east, west], requests), expected)
}

test "a width counts from end to end on a route, however small it is" with scenarios {
  requests = [
    signal("campus", "east spur", 100, 3.2, 50.0),
    signal("tiny", "east spur", 10, 3.3, 0.001),
    signal("full", "spur", 10, 1.0, 100.0),
  ]
  expected = """
    Arc east (3 spans, forward)
    channel        THz       nm  DGD ps  lightpath
          1  193.10000  1552.52   3.168
          2  193.20000  1551.72   2.081
          3  193.30000  1550.92   2.102  campus
          4  193.40000  1550.12   3.184  tiny

    Arc spur (1 span, forward)
    channel        THz       nm  DGD ps  lightpath
          1  193.10000  1552.52   0.910  full
          2  193.20000  1551.72   0.910
          3  193.30000  1550.92   0.910  campus
          4  193.40000  1550.12   0.910  tiny

    Placed: 3 of 3
    request  Gb/s  width GHz  budget ps  channel  DGD ps
    campus    100         50      3.200        3   2.883
    tiny       10      0.001      3.300        4   3.257
    full       10        100      1.000        1   0.910

    Unplaced: 0 of 3

    """
  expect_report(metro(4, [east, spur], requests), expected)
}

test "the best channel in a reason is never one where the slot would stick out" with scenarios {
  // Channel 4 has less delay than channel 3.
  requests = [signal("lab", "east", 400, 1.0, 100.0), signal("huge", "east", 100, 9.0, 200.0)]
  expected = """
    Unplaced: 2 of 2
    request  Gb/s  width GHz  budget ps  reason
    lab       400        100      1.000  over budget on every channel; the best is channel 3 at 2.659 ps
    huge      100        200      9.000  too wide for the grid

    """
  input = json.encode(metro(4, [east], requests, spacing_ghz: 50.0))
  with_tool(() => {
    expect run_command("-", input: input).stdout.ends_with(expected)
  })
}

test "two slots may share a channel's spacing, and the first is named there" with scenarios {
  requests = [
    signal("bank", "spur", 400, 1.0, 75.0),
    signal("lab", "spur", 400, 1.0, 75.0),
    signal("studio", "spur", 100, 1.0),
    signal("third", "spur", 40, 1.0, 75.0),
    signal("campus", "spur", 10, 1.0, 50.0),
    signal("late", "spur", 10, 1.0),
  ]
  expected = """
    Arc spur (1 span, forward)
    channel        THz       nm  DGD ps  lightpath  blocked by
          1  193.10000  1552.52   0.910             bank
          2  193.15000  1552.12   0.910  bank
          3  193.20000  1551.72   0.910             bank
          4  193.25000  1551.32   0.910  lab
          5  193.30000  1550.92   0.910             lab
          6  193.35000  1550.52   0.910  studio
          7  193.40000  1550.12   0.910  campus

    Placed: 4 of 6
    request  Gb/s  width GHz  budget ps  channel  DGD ps
    bank      400         75      1.000        2   0.910
    lab       400         75      1.000        4   0.910
    studio    100          -      1.000        6   0.910
    campus     10         50      1.000        7   0.910

    Unplaced: 2 of 6
    request  Gb/s  width GHz  budget ps  reason
    third      40         75      1.000  all 5 channels within budget are taken
    late       10          -      1.000  all 7 channels within budget are taken

    """
  expect_report(metro(7, [spur], requests, spacing_ghz: 50.0), expected)
}

test "a slot blocks its channels on an overlapping arc, but not on the way back" with scenarios {
  requests = [
    signal("bank", "east", 400, 5.0, 150.0),
    signal("studio", "local", 100, 2.0),
    signal("back", "west", 100, 5.0, 50.001),
    signal("campus", "local", 10, 2.0, 100.0),
  ]
  expected = """
    Arc east (3 spans, forward)
    channel        THz       nm  DGD ps  lightpath  blocked by
          1  193.10000  1552.52   3.168             bank
          2  193.15000  1552.12   2.659  bank
          3  193.20000  1551.72   2.081             bank
          4  193.25000  1551.32   1.804             studio
          5  193.30000  1550.92   2.102
          6  193.35000  1550.52   2.684

    Arc west (3 spans, backward)
    channel        THz       nm  DGD ps  lightpath  blocked by
          1  193.10000  1552.52   3.168             back
          2  193.15000  1552.12   2.659  back
          3  193.20000  1551.72   2.081             back
          4  193.25000  1551.32   1.804
          5  193.30000  1550.92   2.102
          6  193.35000  1550.52   2.684

    Arc local (1 span, forward)
    channel        THz       nm  DGD ps  lightpath  blocked by
          1  193.10000  1552.52   1.820             bank
          2  193.15000  1552.12   1.820             bank
          3  193.20000  1551.72   1.820             bank
          4  193.25000  1551.32   1.820  studio
          5  193.30000  1550.92   1.820
          6  193.35000  1550.52   1.820

    Placed: 3 of 4
    request  Gb/s  width GHz  budget ps  channel  DGD ps
    bank      400        150      5.000        2   3.330
    studio    100          -      2.000        4   1.820
    back      100     50.001      5.000        2   2.948

    Unplaced: 1 of 4
    request  Gb/s  width GHz  budget ps  reason
    campus     10        100      2.000  all 4 channels within budget are taken

    """
  expect_report(metro(6, [east, west, local], requests, spacing_ghz: 50.0), expected)
}

test "a reason leaves out the channels where the slot would stick out" with scenarios {
  requests = [
    signal("huge", "spur", 800, 1.0, 200.0),
    signal("lab", "east", 400, 1.0, 100.0),
    signal("bank", "spur", 400, 1.0, 150.0),
    signal("studio", "spur", 100, 1.0, 75.0),
  ]
  expected = """
    Arc east (3 spans, forward)
    channel        THz       nm  DGD ps  lightpath  blocked by
          1  193.10000  1552.52   3.168
          2  193.15000  1552.12   2.659
          3  193.20000  1551.72   2.081
          4  193.25000  1551.32   1.804

    Arc spur (1 span, forward)
    channel        THz       nm  DGD ps  lightpath  blocked by
          1  193.10000  1552.52   0.910             bank
          2  193.15000  1552.12   0.910  bank
          3  193.20000  1551.72   0.910             bank
          4  193.25000  1551.32   0.910

    Placed: 1 of 4
    request  Gb/s  width GHz  budget ps  channel  DGD ps
    bank      400        150      1.000        2   0.910

    Unplaced: 3 of 4
    request  Gb/s  width GHz  budget ps  reason
    huge      800        200      1.000  too wide for the grid
    lab       400        100      1.000  over budget on every channel; the best is channel 3 at 2.659 ps
    studio    100         75      1.000  all 2 channels within budget are taken

    """
  expect_report(metro(4, [east, spur], requests, spacing_ghz: 50.0), expected)
}

test "a width that's an exact multiple of the spacing isn't rounded up" with scenarios {
  requests = [
    signal("bank", "spur", 400, 1.0, 99.9),
    signal("lab", "spur", 400, 1.0, 99.901),
    signal("studio", "spur", 100, 1.0, 99.9),
    signal("campus", "spur", 10, 1.0, 33.3),
  ]
  expected = """
    Arc spur (1 span, forward)
    channel        THz       nm  DGD ps  lightpath  blocked by
          1  193.10000  1552.52   0.910             bank
          2  193.13330  1552.26   0.910  bank
          3  193.16660  1551.99   0.910             bank
          4  193.19990  1551.72   0.910             studio
          5  193.23320  1551.45   0.910  studio
          6  193.26650  1551.19   0.910             studio
          7  193.29980  1550.92   0.910  campus

    Placed: 3 of 4
    request  Gb/s  width GHz  budget ps  channel  DGD ps
    bank      400       99.9      1.000        2   0.910
    studio    100       99.9      1.000        5   0.910
    campus     10       33.3      1.000        7   0.910

    Unplaced: 1 of 4
    request  Gb/s  width GHz  budget ps  reason
    lab       400     99.901      1.000  all 3 channels within budget are taken

    """
  expect_report(metro(7, [spur], requests, spacing_ghz: 33.3), expected)
}

test "a wide slot gives every arc's table the column, even if it isn't placed" with scenarios {
  expected = """
    Arc spur (1 span, forward)
    channel        THz       nm  DGD ps  lightpath  blocked by
          1  193.10000  1552.52   0.910

    Placed: 0 of 1

    Unplaced: 1 of 1
    request  Gb/s  width GHz  budget ps  reason
    huge      800       1000      1.000  too wide for the grid

    """
  expect_report(
    metro(1, [spur], [signal("huge", "spur", 800, 1.0, 1000.0)], spacing_ghz: 50.0),
    expected,
  )
}

test "a channel that isn't in the grid is refused" with scenarios {
  (channel, message) = each(
    ("5", `request "campus" gives "channel" 5, which must be 1 to 4`),
    ("0", `request "campus" gives "channel" 0, which must be 1 to 4`),
    ("2.5", `"requests[0].channel": must be a whole number`),
  )
  request = Signal { ..signal("campus", "east", 10, 10.0), channel: spelled(channel) }
  expect_refusal(metro(4, [east], [request]), message)
}

test "a lit request stays on its channel, and one with null chooses its own" with scenarios {
  requests = [
    signal("campus", "east", 10, 10.0, channel: 2),
    Signal { ..signal("depot", "east", 10, 10.0), channel: spelled("null") },
  ]
  expected = """
    Arc east (3 spans, forward)
    channel        THz       nm  DGD ps  lightpath
          1  193.10000  1552.52   3.168
          2  193.20000  1551.72   2.081  campus
          3  193.30000  1550.92   2.102
          4  193.40000  1550.12   3.184  depot

    Placed: 2 of 2
    request  Gb/s  budget ps  channel  DGD ps
    campus     10     10.000        2   2.081
    depot      10     10.000        4   3.184

    Unplaced: 0 of 2

    """
  expect_report(metro(4, [east], requests), expected)
}

test "a lit request that's over budget on its channel is unplaced, and isn't moved" with scenarios {
  requests = [
    signal("bank", "east", 400, 3.167, channel: 1),
    signal("lab", "east", 400, 3.184, channel: 4),
    signal("clinic", "east", 400, 3.0, channel: 4),

    // Its center is within the budget, but its edge isn't.
    signal("studio", "east", 100, 2.1, 75.0, channel: 2),
    signal("campus", "east", 10, 10.0),
  ]
  expected = """
    Arc east (3 spans, forward)
    channel        THz       nm  DGD ps  lightpath  blocked by
          1  193.10000  1552.52   3.168             bank
          2  193.20000  1551.72   2.081             studio
          3  193.30000  1550.92   2.102  campus
          4  193.40000  1550.12   3.184  lab

    Placed: 2 of 5
    request  Gb/s  width GHz  budget ps  channel  DGD ps
    lab       400          -      3.184        4   3.184
    campus     10          -     10.000        3   2.102

    Unplaced: 3 of 5
    request  Gb/s  width GHz  budget ps  reason
    bank      400          -      3.167  over budget on channel 1 at 3.168 ps
    clinic    400          -      3.000  channel 4 is taken
    studio    100         75      2.100  over budget on channel 2 at 2.516 ps

    """
  expect_report(metro(4, [east], requests), expected)
}

test "a lit lightpath keeps its channel from a higher rate that isn't lit" with scenarios {
  requests = [
    signal("bank", "east", 400, 2.1),
    signal("lab", "east", 400, 2.2),
    signal("campus", "east", 10, 10.0, channel: 2),
  ]
  expected = """
    Arc east (3 spans, forward)
    channel        THz       nm  DGD ps  lightpath
          1  193.10000  1552.52   3.168
          2  193.20000  1551.72   2.081  campus
          3  193.30000  1550.92   2.102  lab
          4  193.40000  1550.12   3.184

    Placed: 2 of 3
    request  Gb/s  budget ps  channel  DGD ps
    campus     10     10.000        2   2.081
    lab       400      2.200        3   2.102

    Unplaced: 1 of 3
    request  Gb/s  budget ps  reason
    bank      400      2.100  the only channel within budget is taken

    """
  expect_report(metro(4, [east], requests), expected)
}

test "lit requests are listed first, and the others are placed around them" with scenarios {
  requests = [
    signal("lab", "east", 800, 10.0),
    signal("campus", "east spur", 10, 10.0, channel: 4),
    signal("bank", "east", 400, 2.1, channel: 2),
    signal("bank-return", "west", 400, 2.1, channel: 2),
    signal("depot", "spur", 10, 10.0),
  ]
  expected = """
    Arc east (3 spans, forward)
    channel        THz       nm  DGD ps  lightpath
          1  193.10000  1552.52   3.168  lab
          2  193.20000  1551.72   2.081  bank
          3  193.30000  1550.92   2.102
          4  193.40000  1550.12   3.184  campus

    Arc west (3 spans, backward)
    channel        THz       nm  DGD ps  lightpath
          1  193.10000  1552.52   3.168
          2  193.20000  1551.72   2.081  bank-return
          3  193.30000  1550.92   2.102
          4  193.40000  1550.12   3.184

    Arc spur (1 span, forward)
    channel        THz       nm  DGD ps  lightpath
          1  193.10000  1552.52   0.910  depot
          2  193.20000  1551.72   0.910
          3  193.30000  1550.92   0.910
          4  193.40000  1550.12   0.910  campus

    Placed: 5 of 5
    request      Gb/s  budget ps  channel  DGD ps
    bank          400      2.100        2   2.081
    bank-return   400      2.100        2   2.081
    campus         10     10.000        4   3.254
    lab           800     10.000        1   3.168
    depot          10     10.000        1   0.910

    Unplaced: 0 of 5

    """
  expect_report(metro(4, [east, west, spur], requests), expected)
}

test "of two lit requests that clash, the higher rate or the first listed stays" with scenarios {
  requests = [
    signal("studio", "local", 100, 5.0, channel: 3),
    signal("bank", "east", 400, 5.0, channel: 3),
    signal("depot", "local", 10, 5.0, channel: 1),
    signal("clinic", "local", 10, 5.0, channel: 1),
    signal("lab", "local", 800, 5.0),
  ]
  expected = """
    Arc east (3 spans, forward)
    channel        THz       nm  DGD ps  lightpath  blocked by
          1  193.10000  1552.52   3.168             depot
          2  193.20000  1551.72   2.081             lab
          3  193.30000  1550.92   2.102  bank
          4  193.40000  1550.12   3.184

    Arc local (1 span, forward)
    channel        THz       nm  DGD ps  lightpath  blocked by
          1  193.10000  1552.52   1.820  depot
          2  193.20000  1551.72   1.820  lab
          3  193.30000  1550.92   1.820             bank
          4  193.40000  1550.12   1.820

    Placed: 3 of 5
    request  Gb/s  budget ps  channel  DGD ps
    bank      400      5.000        3   2.102
    depot      10      5.000        1   1.820
    lab       800      5.000        2   1.820

    Unplaced: 2 of 5
    request  Gb/s  budget ps  reason
    studio    100      5.000  channel 3 is taken
    clinic     10      5.000  channel 1 is taken

    """
  expect_report(metro(4, [east, local], requests), expected)
}

test "a lit request's slot can't stick out of the grid or overlap an earlier one" with scenarios {
  requests = [
    signal("bank", "spur", 400, 5.0, 75.0, channel: 2),
    signal("lab", "spur", 400, 5.0, 75.0, channel: 3),
    signal("studio", "spur", 400, 5.0, 75.0, channel: 4),
    signal("clinic", "spur", 100, 5.0, 75.0, channel: 1),
    signal("depot", "spur", 10, 5.0, channel: 5),
    signal("campus", "spur", 800, 5.0),
  ]
  expected = """
    Arc spur (1 span, forward)
    channel        THz       nm  DGD ps  lightpath  blocked by
          1  193.10000  1552.52   0.910             bank
          2  193.15000  1552.12   0.910  bank
          3  193.20000  1551.72   0.910             bank
          4  193.25000  1551.32   0.910  studio
          5  193.30000  1550.92   0.910             studio
          6  193.35000  1550.52   0.910  campus
          7  193.40000  1550.12   0.910

    Placed: 3 of 6
    request  Gb/s  width GHz  budget ps  channel  DGD ps
    bank      400         75      5.000        2   0.910
    studio    400         75      5.000        4   0.910
    campus    800          -      5.000        6   0.910

    Unplaced: 3 of 6
    request  Gb/s  width GHz  budget ps  reason
    lab       400         75      5.000  channel 3 is taken
    clinic    100         75      5.000  too wide for channel 1
    depot      10          -      5.000  channel 5 is taken

    """
  expect_report(metro(7, [spur], requests, spacing_ghz: 50.0), expected)
}

test "the channel of a lit request that's over budget isn't given to new traffic" with scenarios {
  requests = [
    signal("live", "east", 100, 3.0, channel: 4),
    signal("new", "east", 100, 10.0),
    signal("back", "west", 100, 10.0),
  ]
  expected = """
    Arc east (3 spans, forward)
    channel        THz       nm  DGD ps  lightpath  blocked by
          1  193.10000  1552.52   3.168  new
          2  193.20000  1551.72   2.081
          3  193.30000  1550.92   2.102
          4  193.40000  1550.12   3.184             live

    Arc west (3 spans, backward)
    channel        THz       nm  DGD ps  lightpath  blocked by
          1  193.10000  1552.52   3.168
          2  193.20000  1551.72   2.081
          3  193.30000  1550.92   2.102
          4  193.40000  1550.12   3.184  back

    Placed: 2 of 3
    request  Gb/s  budget ps  channel  DGD ps
    new       100     10.000        1   3.168
    back      100     10.000        4   3.184

    Unplaced: 1 of 3
    request  Gb/s  budget ps  reason
    live      100      3.000  over budget on channel 4 at 3.184 ps

    """
  expect_report(metro(4, [east, west], requests), expected)
}

test "a lit request whose channel is taken on one arc reserves it on the others" with scenarios {
  requests = [
    signal("first", "spur", 100, 10.0, channel: 4),
    signal("live", "east spur", 100, 10.0, channel: 4),
    signal("new", "east", 400, 10.0),
  ]
  expected = """
    Arc east (3 spans, forward)
    channel        THz       nm  DGD ps  lightpath  blocked by
          1  193.10000  1552.52   3.168  new
          2  193.20000  1551.72   2.081
          3  193.30000  1550.92   2.102
          4  193.40000  1550.12   3.184             live

    Arc spur (1 span, forward)
    channel        THz       nm  DGD ps  lightpath  blocked by
          1  193.10000  1552.52   0.910
          2  193.20000  1551.72   0.910
          3  193.30000  1550.92   0.910
          4  193.40000  1550.12   0.910  first

    Placed: 2 of 3
    request  Gb/s  budget ps  channel  DGD ps
    first     100     10.000        4   0.910
    new       400     10.000        1   3.168

    Unplaced: 1 of 3
    request  Gb/s  budget ps  reason
    live      100     10.000  channel 4 is taken

    """
  expect_report(metro(4, [east, spur], requests), expected)
}

test "a lit request that's too wide reserves the part of its slot that's in the grid"
    with scenarios {
  requests = [
    signal("live", "spur", 100, 10.0, 150.0, channel: 1),
    signal("new", "spur", 400, 10.0, 75.0),
    signal("more", "spur", 100, 10.0),
    signal("late", "spur", 10, 10.0),
  ]
  expected = """
    Arc spur (1 span, forward)
    channel        THz       nm  DGD ps  lightpath  blocked by
          1  193.10000  1552.52   0.910             live
          2  193.15000  1552.12   0.910             live
          3  193.20000  1551.72   0.910             new
          4  193.25000  1551.32   0.910  new
          5  193.30000  1550.92   0.910             new

    Placed: 1 of 4
    request  Gb/s  width GHz  budget ps  channel  DGD ps
    new       400         75     10.000        4   0.910

    Unplaced: 3 of 4
    request  Gb/s  width GHz  budget ps  reason
    live      100        150     10.000  too wide for channel 1
    more      100          -     10.000  all 5 channels within budget are taken
    late       10          -     10.000  all 5 channels within budget are taken

    """
  expect_report(metro(5, [spur], requests, spacing_ghz: 50.0), expected)
}

test "a reservation holds on overlapping arcs, but not against another lit request" with scenarios {
  requests = [
    signal("bank", "east", 400, 2.0, channel: 2),
    signal("depot", "local", 10, 10.0, channel: 2),
    signal("clinic", "local", 100, 1.0, channel: 3),
    signal("ward", "east", 10, 2.0, channel: 3),
    signal("lab", "east", 800, 2.2),
  ]
  expected = """
    Arc east (3 spans, forward)
    channel        THz       nm  DGD ps  lightpath  blocked by
          1  193.10000  1552.52   3.168
          2  193.20000  1551.72   2.081             bank
          3  193.30000  1550.92   2.102             clinic
          4  193.40000  1550.12   3.184

    Arc local (1 span, forward)
    channel        THz       nm  DGD ps  lightpath  blocked by
          1  193.10000  1552.52   1.820
          2  193.20000  1551.72   1.820  depot
          3  193.30000  1550.92   1.820             clinic
          4  193.40000  1550.12   1.820

    Placed: 1 of 5
    request  Gb/s  budget ps  channel  DGD ps
    depot      10     10.000        2   1.820

    Unplaced: 4 of 5
    request  Gb/s  budget ps  reason
    bank      400      2.000  over budget on channel 2 at 2.081 ps
    clinic    100      1.000  over budget on channel 3 at 1.820 ps
    ward       10      2.000  over budget on channel 3 at 2.102 ps
    lab       800      2.200  all 2 channels within budget are taken

    """
  expect_report(metro(4, [east, local], requests), expected)
}

test "one path can't be written two ways, which would let it be booked twice" with scenarios {
  twin = arc("twin", "mill river dock", "backward")
  requests = [signal("bank", "east", 100, 10.0), signal("lab", "twin", 100, 10.0)]
  expect_refusal(
    metro(4, [east, twin], requests),
    `arc "east" lists span "river" just before "mill", but arc "twin" lists it just after`,
  )
}

test "opposite orders are refused in the same direction too, and with no request" with scenarios {
  home = arc("home", "hill mill river")
  expect_refusal(
    metro(4, [east, home], []),
    `arc "east" lists span "river" just before "mill", but arc "home" lists it just after`,
  )
}

test "spans that aren't side by side may come in either order, as on a ring" with scenarios {
  round = arc("round", "mill hill dock")
  requests = [signal("bank", "east", 100, 10.0), signal("lab", "round", 100, 10.0)]
  expected = """
    Arc east (3 spans, forward)
    channel        THz       nm  DGD ps  lightpath  blocked by
          1  193.10000  1552.52   3.168  bank
          2  193.20000  1551.72   2.081             lab

    Arc round (3 spans, forward)
    channel        THz       nm  DGD ps  lightpath  blocked by
          1  193.10000  1552.52   1.475             bank
          2  193.20000  1551.72   1.351  lab

    Placed: 2 of 2
    request  Gb/s  budget ps  channel  DGD ps
    bank      100     10.000        1   3.168
    lab       100     10.000        2   1.351

    Unplaced: 0 of 2

    """
  expect_report(metro(2, [east, round], requests), expected)
}

test "an exact sum of many strong spans isn't rounded up, so a budget of that sum is enough"
    with scenarios {
  grid = Grid { first_thz: 191.95, spacing_ghz: 50.0, channels: 2 }
  request = signal("bank", "spur", 400, 99912.3, channel: 1)
  input = one_arc(grid, List.filled(100, (999.123, 17)), request)
  expected = """
    Arc spur (100 spans, forward)
    channel        THz       nm     DGD ps  lightpath
          1  191.95000  1561.83  99912.300  bank
          2  192.00000  1561.42  99912.300

    Placed: 1 of 1
    request  Gb/s  budget ps  channel     DGD ps
    bank      400  99912.300        1  99912.300

    Unplaced: 0 of 1

    """
  expect_report(input, expected)
}
