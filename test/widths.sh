#!/bin/sh
# Runs $PROGRAM on rings of wide signals, checks their slots against the report, and then checks
# that the plan can be kept.
set -eu

# Prints a ring with an arc from each node to the next. A request's name has its first arc and how
# many it crosses.
ring() {
  awk -v nodes="$1" -v channels="$2" -v spacing="$3" -v requests="$4" -v width="$5" '
    function comma(i) { return i ? "," : "" }
    BEGIN {
      printf "{\"grid\":{\"first_thz\":191.3,\"spacing_ghz\":%s,\"channels\":%d},", spacing, channels
      printf "\"spans\":["
      for (i = 0; i < nodes * 3; i++)
        printf "%s{\"name\":\"s%d\",\"strength_ps\":0.%03d,\"axis_degrees\":%d}",
          comma(i), i, i * 379 % 1000, i * i % 179
      printf "],\"arcs\":["
      for (i = 0; i < nodes; i++)
        printf "%s{\"name\":\"%d\",\"direction\":\"forward\",\"spans\":[\"s%d\",\"s%d\",\"s%d\"]}",
          comma(i), i, 3 * i, 3 * i + 1, 3 * i + 2
      printf "],\"requests\":["
      for (i = 0; i < requests; i++) {
        first = i * 7 % nodes
        hops = 1 + (i + int(i / nodes)) % int((nodes + 1) / 2)
        printf "%s{\"name\":\"%d-%d-%d\",\"rate_gbps\":%d,\"budget_ps\":%d,\"width_ghz\":%s,",
          comma(i), first, hops, i, 100 * (1 + i % 3), 1 + i % 7, width
        printf "\"route\":["
        for (j = 0; j < hops; j++) printf "%s\"%d\"", comma(j), (first + j) % nodes
        printf "]}"
      }
      print "]}"
    }'
}

# Reads the report twice: for the half spacings that the slots use, and then for the arcs' tables.
check() {
  ring "$@" > network.json
  "$PROGRAM" network.json > out
  awk -v nodes="$1" -v channels="$2" -v spacing="$3" -v requests="$4" '
    /^(Arc|Placed:|Unplaced:) / { section = $1; arc = $2; getline; next }
    NF == 0 { next }
    NR == FNR && section != "Arc" { requests-- }
    NR == FNR && section == "Placed:" {
      placed++
      slot = int(($3 + spacing - 0.001) / spacing)
      low = 2 * $5 - 1 - slot
      if (low < 0 || low + 2 * slot > 2 * channels || $6 > $4) { print "bad placement: " $0; bad = 1 }
      split($1, part, "-")
      for (hop = 0; hop < part[2]; hop++)
        for (half = low; half < low + 2 * slot; half++)
          if (used[(part[1] + hop) % nodes, half]++) { print $1 " overlaps another slot"; bad = 1 }
    }
    NR != FNR && section == "Arc" {
      is_taken = (arc, 2 * $1 - 2) in used || (arc, 2 * $1 - 1) in used
      if (is_taken != (NF == 5)) { print "wrong row for arc " arc ": " $0; bad = 1 }
    }
    END { exit bad || requests || !placed }' out out
  check_kept
}

# Prints the name and the channel of each request that a report places.
channels_in() { awk '/^Placed:/, NF == 0 { if (NF == 6) print $1, $5 }' "$1"; }

# Copies each channel into its request, adds one of a higher rate, and checks that nothing moves.
check_kept() {
  channels_in out > before
  awk -F'"' '
    NR == FNR { split($0, pair, " "); channel[pair[1]] = pair[2]; next }
    FNR == 1 { next }
    { printf "{%s%s", ($4 in channel ? "\"channel\":" channel[$4] "," : ""), $0 }
    /"requests":/ {
      printf "{\"name\":\"new\",\"route\":[\"0\"],\"rate_gbps\":800,\"budget_ps\":9},"
    }' before RS='{' network.json | "$PROGRAM" - > kept
  channels_in kept | grep -v '^new ' | diff before -
}

# These sizes suit a build that isn't optimized. slow/widths.sh passes larger ones.
if [ $# -gt 0 ]; then
  check "$@"
else
  check 10 48 50 200 75
  check 1 100 12.5 3 1000
fi
