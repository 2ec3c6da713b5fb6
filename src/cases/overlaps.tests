// Which channels a lightpath takes on the arcs that overlap its own.
import server/scenarios
import ../main { expect_report }
import ./builder { arc, east, local, metro, signal, west }

test "arcs that pass a span the same way can't both use a channel" with scenarios {
  arcs = [arc("express", "dock river mill"), local]
  requests = [
    signal("bank", "express", 400, 2.1),
    signal("studio", "local", 100, 5.0),
    signal("campus", "local", 10, 5.0),
  ]
  input = metro(2, arcs, requests)
  expected = """
    Arc express (3 spans, forward)
    channel        THz       nm  DGD ps  lightpath  blocked by
          1  193.10000  1552.52   3.168             studio
          2  193.20000  1551.72   2.081  bank

    Arc local (1 span, forward)
    channel        THz       nm  DGD ps  lightpath  blocked by
          1  193.10000  1552.52   1.820  studio
          2  193.20000  1551.72   1.820             bank

    Placed: 2 of 3
    request  Gb/s  budget ps  channel  DGD ps
    bank      400      2.100        2   2.081
    studio    100      5.000        1   1.820

    Unplaced: 1 of 3
    request  Gb/s  budget ps  reason
    campus     10      5.000  all 2 channels within budget are taken

    """
  expect_report(input, expected)
}

test "a table names the first lightpath to block a channel, and never one going back"
    with scenarios {
  arcs = [
    arc("express", "dock river mill"),
    arc("home", "dock river mill", "backward"),
    arc("near", "dock"),
    arc("far", "river mill"),
  ]
  requests = [
    signal("clinic", "near", 100, 5.0),
    signal("school", "far", 400, 5.0),
    signal("bank", "express", 40, 2.1),
    signal("lab", "express", 10, 2.1),
    signal("studio", "express", 10, 2.11),
    signal("bank-return", "home", 40, 2.1),
  ]
  input = metro(3, arcs, requests)
  expected = """
    Arc express (3 spans, forward)
    channel        THz       nm  DGD ps  lightpath  blocked by
          1  193.10000  1552.52   3.168             school
          2  193.20000  1551.72   2.081  bank
          3  193.30000  1550.92   2.102  studio

    Arc home (3 spans, backward)
    channel        THz       nm  DGD ps  lightpath
          1  193.10000  1552.52   3.168
          2  193.20000  1551.72   2.081  bank-return
          3  193.30000  1550.92   2.102

    Arc near (1 span, forward)
    channel        THz       nm  DGD ps  lightpath  blocked by
          1  193.10000  1552.52   1.820  clinic
          2  193.20000  1551.72   1.820             bank
          3  193.30000  1550.92   1.820             studio

    Arc far (2 spans, forward)
    channel        THz       nm  DGD ps  lightpath  blocked by
          1  193.10000  1552.52   1.816  school
          2  193.20000  1551.72   1.816             bank
          3  193.30000  1550.92   1.816             studio

    Placed: 5 of 6
    request      Gb/s  budget ps  channel  DGD ps
    school        400      5.000        1   1.816
    clinic        100      5.000        1   1.820
    bank           40      2.100        2   2.081
    bank-return    40      2.100        2   2.081
    studio         10      2.110        3   2.102

    Unplaced: 1 of 6
    request  Gb/s  budget ps  reason
    lab        10      2.100  the only channel within budget is taken

    """
  expect_report(input, expected)
}

test "a channel that's only blocked on an arc doesn't block it on the next" with scenarios {
  arcs = [
    arc("a", "dock river", "backward"),
    arc("b", "river mill", "backward"),
    arc("c", "mill hill", "backward"),
  ]
  requests = [
    signal("bank", "a", 400, 9.0),
    signal("lab", "b", 100, 9.0),
    signal("campus", "c", 10, 9.0),
  ]
  input = metro(1, arcs, requests)
  expected = """
    Arc a (2 spans, backward)
    channel        THz       nm  DGD ps  lightpath  blocked by
          1  193.10000  1552.52   3.230  bank

    Arc b (2 spans, backward)
    channel        THz       nm  DGD ps  lightpath  blocked by
          1  193.10000  1552.52   1.816             bank

    Arc c (2 spans, backward)
    channel        THz       nm  DGD ps  lightpath  blocked by
          1  193.10000  1552.52   0.663  campus

    Placed: 2 of 3
    request  Gb/s  budget ps  channel  DGD ps
    bank      400      9.000        1   3.230
    campus     10      9.000        1   0.663

    Unplaced: 1 of 3
    request  Gb/s  budget ps  reason
    lab       100      9.000  the only channel within budget is taken

    """
  expect_report(input, expected)
}

test "a slot blocks its channels on an overlapping arc, but not on the way back" with scenarios {
  requests = [
    signal("bank", "east", 400, 5.0, 150.0),
    signal("studio", "local", 100, 2.0),
    signal("back", "west", 100, 5.0, 50.001),
    signal("campus", "local", 10, 2.0, 100.0),
  ]
  expected = """
    Arc east (3 spans, forward)
    channel        THz       nm  DGD ps  lightpath  blocked by
          1  193.10000  1552.52   3.168             bank
          2  193.15000  1552.12   2.659  bank
          3  193.20000  1551.72   2.081             bank
          4  193.25000  1551.32   1.804             studio
          5  193.30000  1550.92   2.102
          6  193.35000  1550.52   2.684

    Arc west (3 spans, backward)
    channel        THz       nm  DGD ps  lightpath  blocked by
          1  193.10000  1552.52   3.168             back
          2  193.15000  1552.12   2.659  back
          3  193.20000  1551.72   2.081             back
          4  193.25000  1551.32   1.804
          5  193.30000  1550.92   2.102
          6  193.35000  1550.52   2.684

    Arc local (1 span, forward)
    channel        THz       nm  DGD ps  lightpath  blocked by
          1  193.10000  1552.52   1.820             bank
          2  193.15000  1552.12   1.820             bank
          3  193.20000  1551.72   1.820             bank
          4  193.25000  1551.32   1.820  studio
          5  193.30000  1550.92   1.820
          6  193.35000  1550.52   1.820

    Placed: 3 of 4
    request  Gb/s  width GHz  budget ps  channel  DGD ps
    bank      400        150      5.000        2   3.330
    studio    100          -      2.000        4   1.820
    back      100     50.001      5.000        2   2.948

    Unplaced: 1 of 4
    request  Gb/s  width GHz  budget ps  reason
    campus     10        100      2.000  all 4 channels within budget are taken

    """
  expect_report(metro(6, [east, west, local], requests, spacing_ghz: 50.0), expected)
}
