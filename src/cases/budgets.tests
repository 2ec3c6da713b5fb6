// Which delay is held against a request's budget.
import server/scenarios
import ../main { expect_report }
import ./builder {
  Grid, Input, Signal, Span, arc, east, local, metro, metro_spans, one_arc, signal, spelled, spur,
  west,
}

test "the delay across a signal's width is held against its budget, and picks its channel"
    with scenarios {
  requests = [
    signal("bank", "east", 400, 2.1, 75.0),
    signal("bank-return", "west", 400, 3.0, 75.0),
    signal("studio", "east", 100, 2.1),
    signal("lab", "west", 100, 3.0, 37.5),
  ]
  expected = """
    Arc east (3 spans, forward)
    channel        THz       nm  DGD ps  lightpath
          1  193.10000  1552.52   3.168
          2  193.20000  1551.72   2.081  studio
          3  193.30000  1550.92   2.102
          4  193.40000  1550.12   3.184

    Arc west (3 spans, backward)
    channel        THz       nm  DGD ps  lightpath
          1  193.10000  1552.52   3.168
          2  193.20000  1551.72   2.081  lab
          3  193.30000  1550.92   2.102  bank-return
          4  193.40000  1550.12   3.184

    Placed: 3 of 4
    request      Gb/s  width GHz  budget ps  channel  DGD ps
    bank-return   400         75      3.000        3   2.542
    studio        100          -      2.100        2   2.081
    lab           100       37.5      3.000        2   2.289

    Unplaced: 1 of 4
    request  Gb/s  width GHz  budget ps  reason
    bank      400         75      2.100  over budget on every channel; the best is channel 2 at 2.516 ps

    """
  expect_report(metro(4, [east, west], requests), expected)
}

test "a width counts from end to end on a route, however small it is" with scenarios {
  requests = [
    signal("campus", "east spur", 100, 3.2, 50.0),
    signal("tiny", "east spur", 10, 3.3, 0.001),
    signal("full", "spur", 10, 1.0, 100.0),
  ]
  expected = """
    Arc east (3 spans, forward)
    channel        THz       nm  DGD ps  lightpath
          1  193.10000  1552.52   3.168
          2  193.20000  1551.72   2.081
          3  193.30000  1550.92   2.102  campus
          4  193.40000  1550.12   3.184  tiny

    Arc spur (1 span, forward)
    channel        THz       nm  DGD ps  lightpath
          1  193.10000  1552.52   0.910  full
          2  193.20000  1551.72   0.910
          3  193.30000  1550.92   0.910  campus
          4  193.40000  1550.12   0.910  tiny

    Placed: 3 of 3
    request  Gb/s  width GHz  budget ps  channel  DGD ps
    campus    100         50      3.200        3   2.883
    tiny       10      0.001      3.300        4   3.257
    full       10        100      1.000        1   0.910

    Unplaced: 0 of 3

    """
  expect_report(metro(4, [east, spur], requests), expected)
}

test "an exact sum of many strong spans isn't rounded up, so a budget of that sum is enough"
    with scenarios {
  grid = Grid { first_thz: 191.95, spacing_ghz: 50.0, channels: 2 }
  request = signal("bank", "spur", 400, 99912.3, channel: 1)
  input = one_arc(grid, List.filled(100, (999.123, 17)), request)
  expected = """
    Arc spur (100 spans, forward)
    channel        THz       nm     DGD ps  lightpath
          1  191.95000  1561.83  99912.300  bank
          2  192.00000  1561.42  99912.300

    Placed: 1 of 1
    request  Gb/s  budget ps  channel     DGD ps
    bank      400  99912.300        1  99912.300

    Unplaced: 0 of 1

    """
  expect_report(input, expected)
}

test "a route's way back has the same delays, across a width too" with scenarios {
  arcs = [east, spur, west, arc("spur-back", "hill", "backward")]
  requests = [
    signal("out", "east spur", 2.5, 2.883, 50.0),
    signal("home", "spur-back west", 2.5, 2.883, 50.0),
    Signal { ..signal("tight", "spur-back west", 10.709, 2.5), width_ghz: spelled("null") },
  ]
  expected = """
    Arc east (3 spans, forward)
    channel        THz       nm  DGD ps  lightpath
          1  193.10000  1552.52   3.168
          2  193.20000  1551.72   2.081
          3  193.30000  1550.92   2.102  out
          4  193.40000  1550.12   3.184

    Arc spur (1 span, forward)
    channel        THz       nm  DGD ps  lightpath
          1  193.10000  1552.52   0.910
          2  193.20000  1551.72   0.910
          3  193.30000  1550.92   0.910  out
          4  193.40000  1550.12   0.910

    Arc west (3 spans, backward)
    channel        THz       nm  DGD ps  lightpath
          1  193.10000  1552.52   3.168
          2  193.20000  1551.72   2.081
          3  193.30000  1550.92   2.102  home
          4  193.40000  1550.12   3.184

    Arc spur-back (1 span, backward)
    channel        THz       nm  DGD ps  lightpath
          1  193.10000  1552.52   0.910
          2  193.20000  1551.72   0.910
          3  193.30000  1550.92   0.910  home
          4  193.40000  1550.12   0.910

    Placed: 2 of 3
    request  Gb/s  width GHz  budget ps  channel  DGD ps
    out       2.5         50      2.883        3   2.883
    home      2.5         50      2.883        3   2.883

    Unplaced: 1 of 3
    request    Gb/s  width GHz  budget ps  reason
    tight    10.709          -      2.500  over budget on every channel; the best is channel 2 at 2.625 ps

    """
  expect_report(metro(4, arcs, requests), expected)
}

test "arcs that cancel still count alone, whether or not the request is lit" with scenarios {
  coil = Span { name: "coil", strength_ps: 1.5, axis_degrees: 90 }
  requests = [
    signal("lit", "local trim", 100, 1.819, channel: 1),
    Signal { ..signal("held", "local trim", 100, 1.82, 50.0), channel: spelled("2.0") },
    signal("new", "local trim", 400, 1.819),
    signal("fits", "local trim", 10, 1.82),
  ]
  input = Input { ..metro(3, [local, arc("trim", "coil")], requests), spans: metro_spans + [coil] }
  expected = """
    Arc local (1 span, forward)
    channel        THz       nm  DGD ps  lightpath  blocked by
          1  193.10000  1552.52   1.820             lit
          2  193.20000  1551.72   1.820  held
          3  193.30000  1550.92   1.820  fits

    Arc trim (1 span, forward)
    channel        THz       nm  DGD ps  lightpath  blocked by
          1  193.10000  1552.52   1.500             lit
          2  193.20000  1551.72   1.500  held
          3  193.30000  1550.92   1.500  fits

    Placed: 2 of 4
    request  Gb/s  width GHz  budget ps  channel  DGD ps
    held      100         50      1.820        2   1.820
    fits       10          -      1.820        3   1.820

    Unplaced: 2 of 4
    request  Gb/s  width GHz  budget ps  reason
    lit       100          -      1.819  over budget on channel 1 at 1.820 ps
    new       400          -      1.819  over budget on every channel; the best is channel 1 at 1.820 ps

    """
  expect_report(input, expected)
}

test "a lit request is measured across its own width, beside narrower ones that aren't lit"
    with scenarios {
  requests = [
    signal("campus", "east spur", 100, 3.2, 50.0, channel: 3),
    signal("bank", "east", 400, 2.1, 75.0, channel: 2),
    signal("depot", "spur", 10, 1.0, 20.0),
    signal("lab", "east spur", 800, 9.0, 4.0),
  ]
  expected = """
    Arc east (3 spans, forward)
    channel        THz       nm  DGD ps  lightpath  blocked by
          1  193.10000  1552.52   3.168
          2  193.20000  1551.72   2.081             bank
          3  193.30000  1550.92   2.102  campus
          4  193.40000  1550.12   3.184  lab

    Arc spur (1 span, forward)
    channel        THz       nm  DGD ps  lightpath  blocked by
          1  193.10000  1552.52   0.910  depot
          2  193.20000  1551.72   0.910
          3  193.30000  1550.92   0.910  campus
          4  193.40000  1550.12   0.910  lab

    Placed: 3 of 4
    request  Gb/s  width GHz  budget ps  channel  DGD ps
    campus    100         50      3.200        3   2.883
    lab       800          4      9.000        4   3.261
    depot      10         20      1.000        1   0.910

    Unplaced: 1 of 4
    request  Gb/s  width GHz  budget ps  reason
    bank      400         75      2.100  over budget on channel 2 at 2.516 ps

    """
  expect_report(metro(4, [east, spur], requests), expected)
}
