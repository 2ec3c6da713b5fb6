#!/bin/sh
# Plans a lightpath between every two nodes of a ring, on a flexible grid, within a limit on CPU
# time. No two routes are the same, and they cross up to 30 arcs of 20 spans each.
set -eu

awk -v nodes=60 -v spans=20 '
  function comma(i) { return i ? "," : "" }
  BEGIN {
    printf "{\"grid\":{\"first_thz\":191.3,\"spacing_ghz\":6.25,\"channels\":768},\"spans\":["
    for (i = 0; i < nodes * spans; i++)
      printf "%s{\"name\":\"s%d\",\"strength_ps\":0.%03d,\"axis_degrees\":%d}",
        comma(i), i, i * 379 % 1000, i * i % 179
    printf "],\"arcs\":["
    for (i = 0; i < nodes; i++) {
      printf "%s{\"name\":\"a%d\",\"direction\":\"forward\",\"spans\":[", comma(i), i
      for (j = 0; j < spans; j++) printf "%s\"s%d\"", comma(j), i * spans + j
      printf "]}"
    }
    printf "],\"requests\":["
    for (i = 0; i < nodes * nodes / 2; i++) {
      printf "%s{\"name\":\"r%d\",\"rate_gbps\":400,\"budget_ps\":10,\"route\":[", comma(i), i
      for (j = 0; j <= int(i / nodes); j++) printf "%s\"a%d\"", comma(j), (i + j) % nodes
      printf "]}"
    }
    print "]}"
  }' > ring.json

# It takes about 2 s. Composing each request's spans afresh would take most of a minute.
(ulimit -t 15 && exec "$PROGRAM" ring.json > out) || { echo "it failed, or took over 15 s"; exit 1; }
grep '^Placed: ' out
