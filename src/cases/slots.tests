// How much of the grid a width takes, and how the report shows that.
import server/scenarios
import ../main { expect_report }
import ./builder { metro, signal, spur }

test "one width, even an unplaced request's, gives both tables of requests the column"
    with scenarios {
  requests = [signal("bank", "spur", 400, 1.0), signal("lab", "spur", 100, 1.0, 37.5)]
  expected = """
    Arc spur (1 span, forward)
    channel        THz       nm  DGD ps  lightpath
          1  193.10000  1552.52   0.910  bank

    Placed: 1 of 2
    request  Gb/s  width GHz  budget ps  channel  DGD ps
    bank      400          -      1.000        1   0.910

    Unplaced: 1 of 2
    request  Gb/s  width GHz  budget ps  reason
    lab       100       37.5      1.000  the only channel within budget is taken

    """
  expect_report(metro(1, [spur], requests), expected)
}

test "a wide slot gives every arc's table the column, even if it isn't placed" with scenarios {
  expected = """
    Arc spur (1 span, forward)
    channel        THz       nm  DGD ps  lightpath  blocked by
          1  193.10000  1552.52   0.910

    Placed: 0 of 1

    Unplaced: 1 of 1
    request  Gb/s  width GHz  budget ps  reason
    huge      800       1000      1.000  too wide for the grid

    """
  expect_report(
    metro(1, [spur], [signal("huge", "spur", 800, 1.0, 1000.0)], spacing_ghz: 50.0),
    expected,
  )
}

test "two slots may share a channel's spacing, and the first is named there" with scenarios {
  requests = [
    signal("bank", "spur", 400, 1.0, 75.0),
    signal("lab", "spur", 400, 1.0, 75.0),
    signal("studio", "spur", 100, 1.0),
    signal("third", "spur", 40, 1.0, 75.0),
    signal("campus", "spur", 10, 1.0, 50.0),
    signal("late", "spur", 10, 1.0),
  ]
  expected = """
    Arc spur (1 span, forward)
    channel        THz       nm  DGD ps  lightpath  blocked by
          1  193.10000  1552.52   0.910             bank
          2  193.15000  1552.12   0.910  bank
          3  193.20000  1551.72   0.910             bank
          4  193.25000  1551.32   0.910  lab
          5  193.30000  1550.92   0.910             lab
          6  193.35000  1550.52   0.910  studio
          7  193.40000  1550.12   0.910  campus

    Placed: 4 of 6
    request  Gb/s  width GHz  budget ps  channel  DGD ps
    bank      400         75      1.000        2   0.910
    lab       400         75      1.000        4   0.910
    studio    100          -      1.000        6   0.910
    campus     10         50      1.000        7   0.910

    Unplaced: 2 of 6
    request  Gb/s  width GHz  budget ps  reason
    third      40         75      1.000  all 5 channels within budget are taken
    late       10          -      1.000  all 7 channels within budget are taken

    """
  expect_report(metro(7, [spur], requests, spacing_ghz: 50.0), expected)
}

test "a width that's an exact multiple of the spacing isn't rounded up" with scenarios {
  requests = [
    signal("bank", "spur", 400, 1.0, 99.9),
    signal("lab", "spur", 400, 1.0, 99.901),
    signal("studio", "spur", 100, 1.0, 99.9),
    signal("campus", "spur", 10, 1.0, 33.3),
  ]
  expected = """
    Arc spur (1 span, forward)
    channel        THz       nm  DGD ps  lightpath  blocked by
          1  193.10000  1552.52   0.910             bank
          2  193.13330  1552.26   0.910  bank
          3  193.16660  1551.99   0.910             bank
          4  193.19990  1551.72   0.910             studio
          5  193.23320  1551.45   0.910  studio
          6  193.26650  1551.19   0.910             studio
          7  193.29980  1550.92   0.910  campus

    Placed: 3 of 4
    request  Gb/s  width GHz  budget ps  channel  DGD ps
    bank      400       99.9      1.000        2   0.910
    studio    100       99.9      1.000        5   0.910
    campus     10       33.3      1.000        7   0.910

    Unplaced: 1 of 4
    request  Gb/s  width GHz  budget ps  reason
    lab       400     99.901      1.000  all 3 channels within budget are taken

    """
  expect_report(metro(7, [spur], requests, spacing_ghz: 33.3), expected)
}
