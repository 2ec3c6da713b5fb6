// Input that the command refuses, and what it accepts just short of that.
import server/scenarios
import ../main { expect_refusal, expect_report }
import ./builder { Grid, Signal, arc, east, metro, one_arc, signal, spelled }

test "a grid that runs past 1000 THz is refused" with scenarios {
  grid = each(
    // The delay on its last channel is 1637.27602 ps, but would be computed as within the budget.
    Grid { first_thz: 193.1, spacing_ghz: 99999.7, channels: 477 },
    Grid { first_thz: 1000.0, spacing_ghz: 1.0, channels: 2 },
  )
  spans = [(999.123, 0), (987.654, 40), (976.543, 105)]
  input = one_arc(grid, spans, signal("bank", "spur", 400, 1637.276))
  expect_refusal(input, `"grid": its last channel must be at most 1000 THz`)
}

test "a grid may end at 1000 THz" with scenarios {
  grid = Grid { first_thz: 999.7, spacing_ghz: 100.0, channels: 4 }
  input = one_arc(grid, [(0.91, 20)], signal("bank", "spur", 400, 1.0))
  expected = """
    Arc spur (1 span, forward)
    channel         THz      nm  DGD ps  lightpath
          1   999.70000  299.88   0.910  bank
          2   999.80000  299.85   0.910
          3   999.90000  299.82   0.910
          4  1000.00000  299.79   0.910

    Placed: 1 of 1
    request  Gb/s  budget ps  channel  DGD ps
    bank      400      1.000        1   0.910

    Unplaced: 0 of 1

    """
  expect_report(input, expected)
}

test "a width that's out of range is refused" with scenarios {
  input = metro(4, [east], [signal("bank", "east", 400, 3.0, each(0.0, 1000.001))])
  expect_refusal(input, `"requests[0].width_ghz": must be above 0 and at most 1000`)
}

test "a channel that isn't in the grid is refused" with scenarios {
  (channel, message) = each(
    ("5", `request "campus" gives "channel" 5, which must be 1 to 4`),
    ("0", `request "campus" gives "channel" 0, which must be 1 to 4`),
    ("2.5", `"requests[0].channel": must be a whole number`),
  )
  request = Signal { ..signal("campus", "east", 10, 10.0), channel: spelled(channel) }
  expect_refusal(metro(4, [east], [request]), message)
}

test "a route that would pass a span twice the same way is refused" with scenarios {
  arcs = [arc("express", "dock river mill"), arc("tail", "mill hill")]
  requests = [signal("campus", "express tail", 10, 10.0)]
  input = metro(2, arcs, requests)
  expect_refusal(input, `request "campus" would pass span "mill" twice in the same direction`)
}

test "a route may go out and back over the same spans" with scenarios {
  arcs = [arc("out", "dock river"), arc("home", "dock river", "backward")]
  requests = [signal("loop", "out home", 100, 20.0)]
  input = metro(1, arcs, requests)
  expected = """
    Arc out (2 spans, forward)
    channel        THz       nm  DGD ps  lightpath
          1  193.10000  1552.52   3.230  loop

    Arc home (2 spans, backward)
    channel        THz       nm  DGD ps  lightpath
          1  193.10000  1552.52   3.230  loop

    Placed: 1 of 1
    request  Gb/s  budget ps  channel  DGD ps
    loop      100     20.000        1   5.791

    Unplaced: 0 of 1

    """
  expect_report(input, expected)
}

test "one path can't be written two ways, which would let it be booked twice" with scenarios {
  twin = arc("twin", "mill river dock", "backward")
  requests = [signal("bank", "east", 100, 10.0), signal("lab", "twin", 100, 10.0)]
  expect_refusal(
    metro(4, [east, twin], requests),
    `arc "east" lists span "river" just before "mill", but arc "twin" lists it just after`,
  )
}

test "opposite orders are refused in the same direction too, and with no request" with scenarios {
  home = arc("home", "hill mill river")
  expect_refusal(
    metro(4, [east, home], []),
    `arc "east" lists span "river" just before "mill", but arc "home" lists it just after`,
  )
}

test "spans that aren't side by side may come in either order, as on a ring" with scenarios {
  round = arc("round", "mill hill dock")
  requests = [signal("bank", "east", 100, 10.0), signal("lab", "round", 100, 10.0)]
  expected = """
    Arc east (3 spans, forward)
    channel        THz       nm  DGD ps  lightpath  blocked by
          1  193.10000  1552.52   3.168  bank
          2  193.20000  1551.72   2.081             lab

    Arc round (3 spans, forward)
    channel        THz       nm  DGD ps  lightpath  blocked by
          1  193.10000  1552.52   1.475             bank
          2  193.20000  1551.72   1.351  lab

    Placed: 2 of 2
    request  Gb/s  budget ps  channel  DGD ps
    bank      100     10.000        1   3.168
    lab       100     10.000        2   1.351

    Unplaced: 0 of 2

    """
  expect_report(metro(2, [east, round], requests), expected)
}

test "two requests whose names look the same are refused" with scenarios {
  requests = [signal("bank", "east", 400, 3.0), signal("bank\u{200b}", "east", 100, 3.0)]
  expect_refusal(
    metro(4, [east], requests),
    `the names of requests[0] and requests[1] both look like "bank"`,
  )
}

test "a route over an unknown arc is refused" with scenarios {
  input = metro(4, [east], [signal("bank", "east spur", 400, 3.0)])
  expect_refusal(input, `request "bank" lists the unknown arc "spur"`)
}
