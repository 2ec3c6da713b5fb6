Arc east (2 spans, forward)
channel        THz       nm  DGD ps  lightpath
      1  194.00000  1545.32   3.906  r1
      2  194.20000  1543.73   3.906
      3  194.40000  1542.14   3.906

Arc west (1 span, backward)
channel        THz       nm  DGD ps  lightpath
      1  194.00000  1545.32   3.000  r1
      2  194.20000  1543.73   3.000
      3  194.40000  1542.14   3.000

Placed: 1 of 2
request  Gb/s  budget ps  channel  DGD ps
r1        100      7.250        1   6.500

Unplaced: 1 of 2
request  Gb/s  budget ps  reason
r2        2.5      0.000  over budget on every channel; the best is channel 1 at 3.906 ps
