#!/bin/sh
# Runs $PROGRAM on a large network and on the largest grid, and checks that the report adds up.
set -eu
. "$(dirname "$0")/helpers.sh"

# Prints a ring of arcs with ten spans each, and requests that cross one to three of them.
mixed_routes() {
  print_ring '
    grid(191.3, 6.25, channels)
    for (i = 0; i < arcs * 10; i++) span(i % 2 + i * 37 % 100 / 100, i * 67 % 180)
    for (i = 0; i < arcs; i++) arc("a" i, i % 3 ? "forward" : "backward", i * 10, 10)
    for (i = 0; i < requests; i++)
      request("r" i, names("a", i, 1 + i % 3, arcs, 1), 100 * (1 + i % 4), 1 + i % 7)
  ' -v channels="$1" -v arcs="$2" -v requests="$3"
}

check() {
  mixed_routes "$@" | "$PROGRAM" - > out
  awk -v rows="$(($1 * $2))" -v requests="$3" '
    /^(Arc|Placed:|Unplaced:) / { section = $1; getline; next }
    NF == 0 { next }
    section == "Arc" { rows--; if (NF == 5) cells[$5]++; next }
    seen[$1]++ { print $1 " is listed twice"; bad = 1 }
    { requests--; hops = 1 + substr($1, 2) % 3 }
    section == "Placed:" { placed++ }
    section == "Placed:" && ($5 > $3 || cells[$1] != hops) { print "bad placement: " $0; bad = 1 }
    section == "Unplaced:" && cells[$1] { print $1 " is unplaced, but has a channel"; bad = 1 }
    END {
      if (rows || requests || !placed) { print "rows or requests are missing"; bad = 1 }
      exit bad
    }' out
}

check 96 200 10000
check 10000 5 40
