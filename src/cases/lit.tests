// What becomes of a request that gives its channel.
import server/scenarios
import ../main { expect_report }
import ./builder { Signal, east, local, metro, signal, spelled, spur, west }

test "a lit request stays on its channel, and one with null chooses its own" with scenarios {
  requests = [
    signal("campus", "east", 10, 10.0, channel: 2),
    Signal { ..signal("depot", "east", 10, 10.0), channel: spelled("null") },
  ]
  expected = """
    Arc east (3 spans, forward)
    channel        THz       nm  DGD ps  lightpath
          1  193.10000  1552.52   3.168
          2  193.20000  1551.72   2.081  campus
          3  193.30000  1550.92   2.102
          4  193.40000  1550.12   3.184  depot

    Placed: 2 of 2
    request  Gb/s  budget ps  channel  DGD ps
    campus     10     10.000        2   2.081
    depot      10     10.000        4   3.184

    Unplaced: 0 of 2

    """
  expect_report(metro(4, [east], requests), expected)
}

test "lit requests are listed first, and the others are placed around them" with scenarios {
  requests = [
    signal("lab", "east", 800, 10.0),
    signal("campus", "east spur", 10, 10.0, channel: 4),
    signal("bank", "east", 400, 2.1, channel: 2),
    signal("bank-return", "west", 400, 2.1, channel: 2),
    signal("depot", "spur", 10, 10.0),
  ]
  expected = """
    Arc east (3 spans, forward)
    channel        THz       nm  DGD ps  lightpath
          1  193.10000  1552.52   3.168  lab
          2  193.20000  1551.72   2.081  bank
          3  193.30000  1550.92   2.102
          4  193.40000  1550.12   3.184  campus

    Arc west (3 spans, backward)
    channel        THz       nm  DGD ps  lightpath
          1  193.10000  1552.52   3.168
          2  193.20000  1551.72   2.081  bank-return
          3  193.30000  1550.92   2.102
          4  193.40000  1550.12   3.184

    Arc spur (1 span, forward)
    channel        THz       nm  DGD ps  lightpath
          1  193.10000  1552.52   0.910  depot
          2  193.20000  1551.72   0.910
          3  193.30000  1550.92   0.910
          4  193.40000  1550.12   0.910  campus

    Placed: 5 of 5
    request      Gb/s  budget ps  channel  DGD ps
    bank          400      2.100        2   2.081
    bank-return   400      2.100        2   2.081
    campus         10     10.000        4   3.254
    lab           800     10.000        1   3.168
    depot          10     10.000        1   0.910

    Unplaced: 0 of 5

    """
  expect_report(metro(4, [east, west, spur], requests), expected)
}

test "a lit lightpath keeps its channel from a higher rate that isn't lit" with scenarios {
  requests = [
    signal("bank", "east", 400, 2.1),
    signal("lab", "east", 400, 2.2),
    signal("campus", "east", 10, 10.0, channel: 2),
  ]
  expected = """
    Arc east (3 spans, forward)
    channel        THz       nm  DGD ps  lightpath
          1  193.10000  1552.52   3.168
          2  193.20000  1551.72   2.081  campus
          3  193.30000  1550.92   2.102  lab
          4  193.40000  1550.12   3.184

    Placed: 2 of 3
    request  Gb/s  budget ps  channel  DGD ps
    campus     10     10.000        2   2.081
    lab       400      2.200        3   2.102

    Unplaced: 1 of 3
    request  Gb/s  budget ps  reason
    bank      400      2.100  the only channel within budget is taken

    """
  expect_report(metro(4, [east], requests), expected)
}

test "a lit request that's over budget on its channel is unplaced, and isn't moved" with scenarios {
  requests = [
    signal("bank", "east", 400, 3.167, channel: 1),
    signal("lab", "east", 400, 3.184, channel: 4),
    signal("clinic", "east", 400, 3.0, channel: 4),

    // Its center is within the budget, but its edge isn't.
    signal("studio", "east", 100, 2.1, 75.0, channel: 2),
    signal("campus", "east", 10, 10.0),
  ]
  expected = """
    Arc east (3 spans, forward)
    channel        THz       nm  DGD ps  lightpath  blocked by
          1  193.10000  1552.52   3.168             bank
          2  193.20000  1551.72   2.081             studio
          3  193.30000  1550.92   2.102  campus
          4  193.40000  1550.12   3.184  lab

    Placed: 2 of 5
    request  Gb/s  width GHz  budget ps  channel  DGD ps
    lab       400          -      3.184        4   3.184
    campus     10          -     10.000        3   2.102

    Unplaced: 3 of 5
    request  Gb/s  width GHz  budget ps  reason
    bank      400          -      3.167  over budget on channel 1 at 3.168 ps
    clinic    400          -      3.000  channel 4 is taken
    studio    100         75      2.100  over budget on channel 2 at 2.516 ps

    """
  expect_report(metro(4, [east], requests), expected)
}

test "of two lit requests that clash, the higher rate or the first listed stays" with scenarios {
  requests = [
    signal("studio", "local", 100, 5.0, channel: 3),
    signal("bank", "east", 400, 5.0, channel: 3),
    signal("depot", "local", 10, 5.0, channel: 1),
    signal("clinic", "local", 10, 5.0, channel: 1),
    signal("lab", "local", 800, 5.0),
  ]
  expected = """
    Arc east (3 spans, forward)
    channel        THz       nm  DGD ps  lightpath  blocked by
          1  193.10000  1552.52   3.168             depot
          2  193.20000  1551.72   2.081             lab
          3  193.30000  1550.92   2.102  bank
          4  193.40000  1550.12   3.184

    Arc local (1 span, forward)
    channel        THz       nm  DGD ps  lightpath  blocked by
          1  193.10000  1552.52   1.820  depot
          2  193.20000  1551.72   1.820  lab
          3  193.30000  1550.92   1.820             bank
          4  193.40000  1550.12   1.820

    Placed: 3 of 5
    request  Gb/s  budget ps  channel  DGD ps
    bank      400      5.000        3   2.102
    depot      10      5.000        1   1.820
    lab       800      5.000        2   1.820

    Unplaced: 2 of 5
    request  Gb/s  budget ps  reason
    studio    100      5.000  channel 3 is taken
    clinic     10      5.000  channel 1 is taken

    """
  expect_report(metro(4, [east, local], requests), expected)
}

test "a lit request's slot can't stick out of the grid or overlap an earlier one" with scenarios {
  requests = [
    signal("bank", "spur", 400, 5.0, 75.0, channel: 2),
    signal("lab", "spur", 400, 5.0, 75.0, channel: 3),
    signal("studio", "spur", 400, 5.0, 75.0, channel: 4),
    signal("clinic", "spur", 100, 5.0, 75.0, channel: 1),
    signal("depot", "spur", 10, 5.0, channel: 5),
    signal("campus", "spur", 800, 5.0),
  ]
  expected = """
    Arc spur (1 span, forward)
    channel        THz       nm  DGD ps  lightpath  blocked by
          1  193.10000  1552.52   0.910             bank
          2  193.15000  1552.12   0.910  bank
          3  193.20000  1551.72   0.910             bank
          4  193.25000  1551.32   0.910  studio
          5  193.30000  1550.92   0.910             studio
          6  193.35000  1550.52   0.910  campus
          7  193.40000  1550.12   0.910

    Placed: 3 of 6
    request  Gb/s  width GHz  budget ps  channel  DGD ps
    bank      400         75      5.000        2   0.910
    studio    400         75      5.000        4   0.910
    campus    800          -      5.000        6   0.910

    Unplaced: 3 of 6
    request  Gb/s  width GHz  budget ps  reason
    lab       400         75      5.000  channel 3 is taken
    clinic    100         75      5.000  too wide for channel 1
    depot      10          -      5.000  channel 5 is taken

    """
  expect_report(metro(7, [spur], requests, spacing_ghz: 50.0), expected)
}
