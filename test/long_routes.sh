#!/bin/sh
# Checks that a request costs no more when its arcs have many spans. It compares two runs, since
# the time itself depends on the machine, and on whether $PROGRAM is optimized.
set -eu

# Prints a ring whose arcs have this many spans, and a request for each route of up to 30 arcs.
ring() {
  awk -v nodes=60 -v spans="$1" '
    function comma(i) { return i ? "," : "" }
    BEGIN {
      printf "{\"grid\":{\"first_thz\":191.3,\"spacing_ghz\":25,\"channels\":192},\"spans\":["
      for (i = 0; i < nodes * spans; i++)
        printf "%s{\"name\":\"s%d\",\"strength_ps\":0.%03d,\"axis_degrees\":%d}",
          comma(i), i, i * 379 % 1000, i * i % 179
      printf "],\"arcs\":["
      for (i = 0; i < nodes; i++) {
        printf "%s{\"name\":\"a%d\",\"direction\":\"forward\",\"spans\":[", comma(i), i
        for (j = 0; j < spans; j++) printf "%s\"s%d\"", comma(j), i * spans + j
        printf "]}"
      }
      printf "],\"requests\":["
      for (i = 0; i < nodes * 30; i++) {
        printf "%s{\"name\":\"r%d\",\"rate_gbps\":400,\"budget_ps\":10,\"route\":[", comma(i), i
        for (j = 0; j <= int(i / nodes); j++) printf "%s\"a%d\"", comma(j), (i + j) % nodes
        printf "]}"
      }
      print "]}"
    }'
}

# Prints the CPU time that planning such a ring takes, in milliseconds.
cpu_ms() {
  ring "$1" > ring.json
  ("$PROGRAM" ring.json > out && times > used) || return 1
  awk -F '[ms]' 'NR == 2 { printf "%d", ($1 * 60 + $2) * 1000 }' used
}

short=$(cpu_ms 1)
long=$(cpu_ms 20)
if [ "$long" -gt $((4 * short)) ]; then
  echo "arcs of 20 spans took $long ms, and arcs of one span took $short ms"
  exit 1
fi
