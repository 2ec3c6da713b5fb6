#!/bin/sh
# Runs $PROGRAM on rings of wide signals, checks their slots against the report, and then checks
# that the plan can be kept.
set -eu
. "$(dirname "$0")/helpers.sh"

# Prints a ring with an arc from each node to the next. A request's name has its first arc and how
# many it crosses. If a file of names and channels is given last, those requests are lit, and a new
# one of a higher rate is added.
wide_signals() {
  print_ring '
    grid(191.3, spacing, channels)
    weak_spans(3 * nodes)
    for (i = 0; i < nodes; i++) arc(i, "forward", 3 * i, 3)
    if (kept) {
      while ((getline < kept) > 0) lit_on[$1] = $2
      request("new", names("", 0, 1, nodes, 1), 800, 9)
    }
    for (i = 0; i < requests; i++) {
      first = i * 7 % nodes
      hops = 1 + (i + int(i / nodes)) % int((nodes + 1) / 2)
      name = first "-" hops "-" i
      route = names("", first, hops, nodes, 1)
      request(name, route, 100 * (1 + i % 3), 1 + i % 7, width, lit_on[name])
    }
  ' -v nodes="$1" -v channels="$2" -v spacing="$3" -v requests="$4" -v width="$5" -v kept="${6-}"
}

# Reads the report twice: for the half spacings that the slots use, and then for the arcs' tables.
check() {
  wide_signals "$@" > network.json
  "$PROGRAM" network.json > out
  awk -v nodes="$1" -v channels="$2" -v spacing="$3" -v requests="$4" '
    /^(Arc|Placed:|Unplaced:) / { section = $1; arc = $2; getline; next }
    NF == 0 { next }
    NR == FNR && section != "Arc" { requests-- }
    NR == FNR && section == "Placed:" {
      placed++
      slot = int(($3 + spacing - 0.001) / spacing)
      low = 2 * $5 - 1 - slot
      if (low < 0 || low + 2 * slot > 2 * channels || $6 > $4) { print "bad placement: " $0; bad = 1 }
      split($1, part, "-")
      for (hop = 0; hop < part[2]; hop++)
        for (half = low; half < low + 2 * slot; half++)
          if (used[(part[1] + hop) % nodes, half]++) { print $1 " overlaps another slot"; bad = 1 }
    }
    NR != FNR && section == "Arc" {
      is_taken = (arc, 2 * $1 - 2) in used || (arc, 2 * $1 - 1) in used
      if (is_taken != (NF == 5)) { print "wrong row for arc " arc ": " $0; bad = 1 }
    }
    END { exit bad || requests || !placed }' out out
  check_kept "$@"
}

# Prints the name and the channel of each request that a report places.
channels_in() { awk '/^Placed:/, NF == 0 { if (NF == 6) print $1, $5 }' "$1"; }

# Copies each channel into its request, adds one of a higher rate, and checks that nothing moves.
check_kept() {
  channels_in out > before
  wide_signals "$@" before | "$PROGRAM" - > kept
  channels_in kept | grep -v '^new ' | diff before -
}

# These sizes suit a build that isn't optimized. slow/widths.sh passes larger ones.
if [ $# -gt 0 ]; then
  check "$@"
else
  check 10 48 50 200 75
  check 1 100 12.5 3 1000
fi
