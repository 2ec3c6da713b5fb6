// The slot that an unplaced lit request keeps from new traffic.
import server/scenarios
import ../main { expect_report }
import ./builder { east, local, metro, signal, spur, west }

test "the channel of a lit request that's over budget isn't given to new traffic" with scenarios {
  requests = [
    signal("live", "east", 100, 3.0, channel: 4),
    signal("new", "east", 100, 10.0),
    signal("back", "west", 100, 10.0),
  ]
  expected = """
    Arc east (3 spans, forward)
    channel        THz       nm  DGD ps  lightpath  blocked by
          1  193.10000  1552.52   3.168  new
          2  193.20000  1551.72   2.081
          3  193.30000  1550.92   2.102
          4  193.40000  1550.12   3.184             live

    Arc west (3 spans, backward)
    channel        THz       nm  DGD ps  lightpath  blocked by
          1  193.10000  1552.52   3.168
          2  193.20000  1551.72   2.081
          3  193.30000  1550.92   2.102
          4  193.40000  1550.12   3.184  back

    Placed: 2 of 3
    request  Gb/s  budget ps  channel  DGD ps
    new       100     10.000        1   3.168
    back      100     10.000        4   3.184

    Unplaced: 1 of 3
    request  Gb/s  budget ps  reason
    live      100      3.000  over budget on channel 4 at 3.184 ps

    """
  expect_report(metro(4, [east, west], requests), expected)
}

test "a lit request whose channel is taken on one arc reserves it on the others" with scenarios {
  requests = [
    signal("first", "spur", 100, 10.0, channel: 4),
    signal("live", "east spur", 100, 10.0, channel: 4),
    signal("new", "east", 400, 10.0),
  ]
  expected = """
    Arc east (3 spans, forward)
    channel        THz       nm  DGD ps  lightpath  blocked by
          1  193.10000  1552.52   3.168  new
          2  193.20000  1551.72   2.081
          3  193.30000  1550.92   2.102
          4  193.40000  1550.12   3.184             live

    Arc spur (1 span, forward)
    channel        THz       nm  DGD ps  lightpath  blocked by
          1  193.10000  1552.52   0.910
          2  193.20000  1551.72   0.910
          3  193.30000  1550.92   0.910
          4  193.40000  1550.12   0.910  first

    Placed: 2 of 3
    request  Gb/s  budget ps  channel  DGD ps
    first     100     10.000        4   0.910
    new       400     10.000        1   3.168

    Unplaced: 1 of 3
    request  Gb/s  budget ps  reason
    live      100     10.000  channel 4 is taken

    """
  expect_report(metro(4, [east, spur], requests), expected)
}

test "a lit request that's too wide reserves the part of its slot that's in the grid"
    with scenarios {
  requests = [
    signal("live", "spur", 100, 10.0, 150.0, channel: 1),
    signal("new", "spur", 400, 10.0, 75.0),
    signal("more", "spur", 100, 10.0),
    signal("late", "spur", 10, 10.0),
  ]
  expected = """
    Arc spur (1 span, forward)
    channel        THz       nm  DGD ps  lightpath  blocked by
          1  193.10000  1552.52   0.910             live
          2  193.15000  1552.12   0.910             live
          3  193.20000  1551.72   0.910             new
          4  193.25000  1551.32   0.910  new
          5  193.30000  1550.92   0.910             new

    Placed: 1 of 4
    request  Gb/s  width GHz  budget ps  channel  DGD ps
    new       400         75     10.000        4   0.910

    Unplaced: 3 of 4
    request  Gb/s  width GHz  budget ps  reason
    live      100        150     10.000  too wide for channel 1
    more      100          -     10.000  all 5 channels within budget are taken
    late       10          -     10.000  all 5 channels within budget are taken

    """
  expect_report(metro(5, [spur], requests, spacing_ghz: 50.0), expected)
}

test "a reservation holds on overlapping arcs, but not against another lit request" with scenarios {
  requests = [
    signal("bank", "east", 400, 2.0, channel: 2),
    signal("depot", "local", 10, 10.0, channel: 2),
    signal("clinic", "local", 100, 1.0, channel: 3),
    signal("ward", "east", 10, 2.0, channel: 3),
    signal("lab", "east", 800, 2.2),
  ]
  expected = """
    Arc east (3 spans, forward)
    channel        THz       nm  DGD ps  lightpath  blocked by
          1  193.10000  1552.52   3.168
          2  193.20000  1551.72   2.081             bank
          3  193.30000  1550.92   2.102             clinic
          4  193.40000  1550.12   3.184

    Arc local (1 span, forward)
    channel        THz       nm  DGD ps  lightpath  blocked by
          1  193.10000  1552.52   1.820
          2  193.20000  1551.72   1.820  depot
          3  193.30000  1550.92   1.820             clinic
          4  193.40000  1550.12   1.820

    Placed: 1 of 5
    request  Gb/s  budget ps  channel  DGD ps
    depot      10     10.000        2   1.820

    Unplaced: 4 of 5
    request  Gb/s  budget ps  reason
    bank      400      2.000  over budget on channel 2 at 2.081 ps
    clinic    100      1.000  over budget on channel 3 at 1.820 ps
    ward       10      2.000  over budget on channel 3 at 2.102 ps
    lab       800      2.200  all 2 channels within budget are taken

    """
  expect_report(metro(4, [east, local], requests), expected)
}

test "a slot that sticks out of the top of the grid is reserved on overlapping arcs"
    with scenarios {
  requests = [
    signal("edge", "east", 100, 9.0, 100.0, channel: 6),
    signal("new", "local", 400, 2.0, 150.0),
    signal("one", "local", 100, 2.0),
    signal("late", "local", 10, 2.0),
    signal("back", "west", 10, 2.7),
  ]
  expected = """
    Arc east (3 spans, forward)
    channel        THz       nm  DGD ps  lightpath  blocked by
          1  193.10000  1552.52   3.168             new
          2  193.15000  1552.12   2.659             new
          3  193.20000  1551.72   2.081             new
          4  193.25000  1551.32   1.804             one
          5  193.30000  1550.92   2.102             edge
          6  193.35000  1550.52   2.684             edge

    Arc local (1 span, forward)
    channel        THz       nm  DGD ps  lightpath  blocked by
          1  193.10000  1552.52   1.820             new
          2  193.15000  1552.12   1.820  new
          3  193.20000  1551.72   1.820             new
          4  193.25000  1551.32   1.820  one
          5  193.30000  1550.92   1.820             edge
          6  193.35000  1550.52   1.820             edge

    Arc west (3 spans, backward)
    channel        THz       nm  DGD ps  lightpath  blocked by
          1  193.10000  1552.52   3.168
          2  193.15000  1552.12   2.659
          3  193.20000  1551.72   2.081
          4  193.25000  1551.32   1.804
          5  193.30000  1550.92   2.102
          6  193.35000  1550.52   2.684  back

    Placed: 3 of 5
    request  Gb/s  width GHz  budget ps  channel  DGD ps
    new       400        150      2.000        2   1.820
    one       100          -      2.000        4   1.820
    back       10          -      2.700        6   2.684

    Unplaced: 2 of 5
    request  Gb/s  width GHz  budget ps  reason
    edge      100        100      9.000  too wide for channel 6
    late       10          -      2.000  all 6 channels within budget are taken

    """
  expect_report(metro(6, [east, local, west], requests, spacing_ghz: 50.0), expected)
}
