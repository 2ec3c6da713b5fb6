Arc east (3 spans, forward)
channel        THz       nm  DGD ps  lightpath
      1  193.10000  1552.52   3.168
      2  193.20000  1551.72   2.081  bank
      3  193.30000  1550.92   2.102
      4  193.40000  1550.12   3.184  campus

Arc west (3 spans, backward)
channel        THz       nm  DGD ps  lightpath
      1  193.10000  1552.52   3.168
      2  193.20000  1551.72   2.081  bank-return
      3  193.30000  1550.92   2.102
      4  193.40000  1550.12   3.184

Arc spur (1 span, forward)
channel        THz       nm  DGD ps  lightpath
      1  193.10000  1552.52   0.910
      2  193.20000  1551.72   0.910
      3  193.30000  1550.92   0.910
      4  193.40000  1550.12   0.910  campus

Placed: 3 of 5
request      Gb/s  budget ps  channel  DGD ps
bank          400      2.100        2   2.081
bank-return   400      2.100        2   2.081
campus         10     10.000        4   3.254

Unplaced: 2 of 5
request  Gb/s  budget ps  reason
lab       800      1.000  over budget on every channel; the best is channel 2 at 2.081 ps
studio    100      2.100  the only channel within budget is taken
