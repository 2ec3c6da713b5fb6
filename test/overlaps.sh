#!/bin/sh
# Runs $PROGRAM on large rings whose arcs overlap, and checks the report against the spans.
set -eu
. "$(dirname "$0")/helpers.sh"

# Prints a ring with an arc each way for every run of spans up to a given length. An arc's name has
# its direction, its first span and its length, and a request's name begins with its arc's.
overlapping_arcs() {
  print_ring '
    grid(191.3, 6.25, channels)
    for (i = 0; i < spans; i++) span(i * 37 % 100 / 100, i * 67 % 180)
    arcs = 2 * spans * longest
    for (i = 0; i < arcs; i++) {
      direction = i % 2 ? "backward" : "forward"
      first = int(i / 2) % spans
      count = 1 + int(i / 2 / spans)
      arc_names[i] = direction "-" first "-" count
      arc(arc_names[i], direction, first, count)
    }
    for (i = 0; i < requests; i++) {
      own = arc_names[i % arcs]
      request(own "-" i, "\"" own "\"", 100 * (1 + i % 3), 1 + i % 7)
    }
  ' -v channels="$1" -v spans="$2" -v longest="$3" -v requests="$4"
}

# Reads the report twice: for the spans that the lightpaths use, and then for the arcs' tables.
check() {
  overlapping_arcs "$@" | "$PROGRAM" - > out
  awk -v spans="$2" '
    function lane(part, at) { return part[1] " s" (part[2] + at) % spans }
    /^(Arc|Placed:|Unplaced:) / { section = $1; arc = $2; getline; next }
    NF == 0 { next }
    NR == FNR && section == "Placed:" {
      placed++
      split($1, part, "-")
      for (at = 0; at < part[3]; at++)
        if (used[lane(part, at), $4]++) { print $1 " collides in " lane(part, at); bad = 1 }
    }
    NR != FNR && section == "Arc" {
      split(arc, part, "-")
      is_taken = 0
      for (at = 0; at < part[3]; at++) if ((lane(part, at), $1) in used) is_taken = 1
      if (is_taken != (NF == 5)) { print "wrong row for " arc ": " $0; bad = 1 }
    }
    END { exit bad || !placed }' out out
}

check 96 60 15 10000
check 10000 4 3 200
