Arc east (2 spans, forward)
channel        THz       nm  DGD ps
      1  194.00000  1545.32   3.906
      2  194.20000  1543.73   3.906
      3  194.40000  1542.14   3.906

Arc west (1 span, backward)
channel        THz       nm  DGD ps
      1  194.00000  1545.32   3.000
      2  194.20000  1543.73   3.000
      3  194.40000  1542.14   3.000
