#!/bin/sh
# Checks that a kept plan costs little more on a flexible grid than on a grid of just the channels
# that it uses. It compares runs, since the time itself depends on the machine, and on whether
# $PROGRAM is optimized.
set -eu
. "$(dirname "$0")/helpers.sh"

# This size suits a build that isn't optimized. slow/widths.sh passes a larger one.
nodes=${1:-16}

# Prints a ring, both ways, on the `coarse` or the `flexible` grid. Each run of four arcs has this
# many lit lightpaths of 150 GHz, and the first run has this many more requests that aren't lit.
kept_plan() {
  print_ring '
    if (kind == "coarse") grid(186.075, 150, 48); else grid(186, 6.25, 1536)
    weak_spans(3 * nodes)
    way[0] = "forward"; way[1] = "backward"
    for (back = 0; back < 2; back++)
      for (i = 0; i < nodes; i++) arc(way[back] i, way[back], 3 * i, 3)
    for (back = 0; back < 2; back++)
      for (i = 0; i < nodes; i += 4) {
        route = names(way[back], back ? i + 3 : i, 4, nodes, back ? -1 : 1)
        for (k = 0; k < lit; k++)
          request(way[back] i "-" k, route, 800, 10, 150, kind == "coarse" ? k + 1 : 13 + 24 * k)
      }
    for (k = 0; k < new; k++) request("new" k, names("forward", 0, 4, nodes, 1), 800, 10, 150)
  ' -v nodes="$nodes" -v kind="$1" -v lit="$2" -v new="$3"
}

# Prints the name and the delay of each request that a report places.
delays_in() { awk '/^Placed:/, NF == 0 { if (NF == 6) print $1, $6 }' "$1"; }

coarse=$(kept_plan coarse 48 0 | cpu_ms coarse.out)
flexible=$(kept_plan flexible 48 0 | cpu_ms flexible.out)
echo "the plan took $coarse ms on the coarse grid, and $flexible ms on the flexible one"
grep -qx "Unplaced: 0 of $((24 * nodes))" flexible.out
delays_in coarse.out > delays
delays_in flexible.out | diff delays -

# It should be under twice as long. The rest is for a machine that's busy.
[ "$flexible" -le $((3 * coarse)) ]

# A request that isn't lit has to be measured on every channel, but the lit ones still don't.
alone=$(kept_plan flexible 0 1 | cpu_ms alone.out)
together=$(kept_plan flexible 48 1 | cpu_ms together.out)
echo "one more request took $alone ms alone, and $together ms with the plan"
grep -qx "Unplaced: 0 of $((24 * nodes + 1))" together.out
[ "$together" -le $((2 * (flexible + alone))) ]
