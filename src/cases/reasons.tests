// Why a request is said to be unplaced.
import server/scenarios
import ../main { expect_report, expect_report_ending }
import ./builder { east, metro, signal, spur }

test "each reason has its own words" with scenarios {
  requests = [
    signal("placed", "spur", 100, 1.0, channel: 3),
    signal("edge", "spur", 100, 1.0, 150.0, channel: 1),
    signal("second", "spur", 100, 1.0, channel: 3),
    signal("worn", "spur", 100, 0.5, channel: 4),
    signal("huge", "spur", 100, 1.0, 600.0),
    signal("tight", "spur", 100, 0.5),
    signal("full", "spur", 100, 1.0, 500.0),
    signal("wide", "spur", 100, 1.0, 300.0),
  ]
  expected = """
    Unplaced: 7 of 8
    request  Gb/s  width GHz  budget ps  reason
    edge      100        150      1.000  too wide for channel 1
    second    100          -      1.000  channel 3 is taken
    worn      100          -      0.500  over budget on channel 4 at 0.910 ps
    huge      100        600      1.000  too wide for the grid
    tight     100          -      0.500  over budget on every channel; the best is channel 1 at 0.910 ps
    full      100        500      1.000  the only channel within budget is taken
    wide      100        300      1.000  all 3 channels within budget are taken

    """
  expect_report_ending(metro(5, [spur], requests), expected)
}

test "a reason leaves out the channels where the slot would stick out" with scenarios {
  requests = [
    signal("huge", "spur", 800, 1.0, 200.0),
    signal("lab", "east", 400, 1.0, 100.0),
    signal("bank", "spur", 400, 1.0, 150.0),
    signal("studio", "spur", 100, 1.0, 75.0),
  ]
  expected = """
    Arc east (3 spans, forward)
    channel        THz       nm  DGD ps  lightpath  blocked by
          1  193.10000  1552.52   3.168
          2  193.15000  1552.12   2.659
          3  193.20000  1551.72   2.081
          4  193.25000  1551.32   1.804

    Arc spur (1 span, forward)
    channel        THz       nm  DGD ps  lightpath  blocked by
          1  193.10000  1552.52   0.910             bank
          2  193.15000  1552.12   0.910  bank
          3  193.20000  1551.72   0.910             bank
          4  193.25000  1551.32   0.910

    Placed: 1 of 4
    request  Gb/s  width GHz  budget ps  channel  DGD ps
    bank      400        150      1.000        2   0.910

    Unplaced: 3 of 4
    request  Gb/s  width GHz  budget ps  reason
    huge      800        200      1.000  too wide for the grid
    lab       400        100      1.000  over budget on every channel; the best is channel 3 at 2.659 ps
    studio    100         75      1.000  all 2 channels within budget are taken

    """
  expect_report(metro(4, [east, spur], requests, spacing_ghz: 50.0), expected)
}

test "the best channel in a reason is never one where the slot would stick out" with scenarios {
  // Channel 4 has less delay than channel 3.
  requests = [signal("lab", "east", 400, 1.0, 100.0), signal("huge", "east", 100, 9.0, 200.0)]
  expected = """
    Unplaced: 2 of 2
    request  Gb/s  width GHz  budget ps  reason
    lab       400        100      1.000  over budget on every channel; the best is channel 3 at 2.659 ps
    huge      100        200      9.000  too wide for the grid

    """
  expect_report_ending(metro(4, [east], requests, spacing_ghz: 50.0), expected)
}
