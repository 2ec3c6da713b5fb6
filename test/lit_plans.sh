#!/bin/sh
# Checks that a kept plan costs little more on a flexible grid than on a grid of just the channels
# that it uses. It compares runs, since the time itself depends on the machine, and on whether
# $PROGRAM is optimized.
set -eu

# This size suits a build that isn't optimized. slow/widths.sh passes a larger one.
nodes=${1:-16}

# Prints a ring, both ways, on the `coarse` or the `flexible` grid. Each run of four arcs has this
# many lit lightpaths of 150 GHz, and the first run has this many more requests that aren't lit.
ring() {
  awk -v nodes="$nodes" -v grid="$1" -v lit="$2" -v new="$3" '
    function comma(i) { return i ? "," : "" }
    function way(back) { return back ? "backward" : "forward" }
    function request(name, back, first, channel,    j) {
      printf "%s{\"name\":\"%s\",\"rate_gbps\":800,\"budget_ps\":10,", comma(requests++), name
      printf "\"width_ghz\":150,\"channel\":%s,\"route\":[", channel
      for (j = 0; j < 4; j++) printf "%s\"%s%d\"", comma(j), way(back), first + (back ? 3 - j : j)
      printf "]}"
    }
    BEGIN {
      if (grid == "coarse") fields = "\"first_thz\":186.075,\"spacing_ghz\":150,\"channels\":48"
      else fields = "\"first_thz\":186,\"spacing_ghz\":6.25,\"channels\":1536"
      printf "{\"grid\":{%s},\"spans\":[", fields
      for (i = 0; i < nodes * 3; i++)
        printf "%s{\"name\":\"s%d\",\"strength_ps\":0.%03d,\"axis_degrees\":%d}",
          comma(i), i, i * 379 % 1000, i * i % 179
      printf "],\"arcs\":["
      for (back = 0; back < 2; back++)
        for (i = 0; i < nodes; i++)
          printf "%s{\"name\":\"%s%d\",\"direction\":\"%s\",\"spans\":[\"s%d\",\"s%d\",\"s%d\"]}",
            comma(back + i), way(back), i, way(back), 3 * i, 3 * i + 1, 3 * i + 2
      printf "],\"requests\":["
      for (back = 0; back < 2; back++)
        for (i = 0; i < nodes; i += 4)
          for (k = 0; k < lit; k++)
            request(way(back) i "-" k, back, i, grid == "coarse" ? k + 1 : 13 + 24 * k)
      for (k = 0; k < new; k++) request("new" k, 0, 0, "null")
      print "]}"
    }'
}

# Plans such a ring, saves its report under a name, and prints the CPU time in milliseconds.
cpu_ms() {
  ring "$2" "$3" "$4" > ring.json
  ("$PROGRAM" ring.json > "$1" && times > used) || return 1
  awk -F '[ms]' 'NR == 2 { printf "%d", ($1 * 60 + $2) * 1000 }' used
}

# Prints the name and the delay of each request that a report places.
delays_in() { awk '/^Placed:/, NF == 0 { if (NF == 6) print $1, $6 }' "$1"; }

coarse=$(cpu_ms coarse.out coarse 48 0)
flexible=$(cpu_ms flexible.out flexible 48 0)
echo "the plan took $coarse ms on the coarse grid, and $flexible ms on the flexible one"
grep -qx "Unplaced: 0 of $((24 * nodes))" flexible.out
delays_in coarse.out > delays
delays_in flexible.out | diff delays -

# It should be under twice as long. The rest is for a machine that's busy.
[ "$flexible" -le $((3 * coarse)) ]

# A request that isn't lit has to be measured on every channel, but the lit ones still don't.
alone=$(cpu_ms alone.out flexible 0 1)
together=$(cpu_ms together.out flexible 48 1)
echo "one more request took $alone ms alone, and $together ms with the plan"
grep -qx "Unplaced: 0 of $((24 * nodes + 1))" together.out
[ "$together" -le $((2 * (flexible + alone))) ]
