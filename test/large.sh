#!/bin/sh
# Runs $PROGRAM on a large network and on the largest grid, and checks that the report adds up.
set -eu

# Prints a ring of arcs with ten spans each, and requests that cross one to three of them.
ring() {
  awk -v channels="$1" -v arcs="$2" -v requests="$3" '
    function comma(i) { return i ? "," : "" }
    BEGIN {
      printf "{\"grid\":{\"first_thz\":191.3,\"spacing_ghz\":6.25,\"channels\":%d},", channels
      printf "\"spans\":["
      for (i = 0; i < arcs * 10; i++)
        printf "%s{\"name\":\"s%d\",\"strength_ps\":%d.%02d,\"axis_degrees\":%d}",
          comma(i), i, i % 2, i * 37 % 100, i * 67 % 180
      printf "],\"arcs\":["
      for (i = 0; i < arcs; i++) {
        printf "%s{\"name\":\"a%d\",\"direction\":\"%s\",\"spans\":[",
          comma(i), i, i % 3 ? "forward" : "backward"
        for (j = 0; j < 10; j++) printf "%s\"s%d\"", comma(j), i * 10 + j
        printf "]}"
      }
      printf "],\"requests\":["
      for (i = 0; i < requests; i++) {
        printf "%s{\"name\":\"r%d\",\"rate_gbps\":%d,\"budget_ps\":%d,\"route\":[",
          comma(i), i, 100 * (1 + i % 4), 1 + i % 7
        for (j = 0; j <= i % 3; j++) printf "%s\"a%d\"", comma(j), (i + j) % arcs
        printf "]}"
      }
      print "]}"
    }'
}

check() {
  ring "$@" | "$PROGRAM" - > out
  awk -v rows="$(($1 * $2))" -v requests="$3" '
    /^(Arc|Placed:|Unplaced:) / { section = $1; getline; next }
    NF == 0 { next }
    section == "Arc" { rows--; if (NF == 5) cells[$5]++; next }
    seen[$1]++ { print $1 " is listed twice"; bad = 1 }
    { requests--; hops = 1 + substr($1, 2) % 3 }
    section == "Placed:" { placed++ }
    section == "Placed:" && ($5 > $3 || cells[$1] != hops) { print "bad placement: " $0; bad = 1 }
    section == "Unplaced:" && cells[$1] { print $1 " is unplaced, but has a channel"; bad = 1 }
    END {
      if (rows || requests || !placed) { print "rows or requests are missing"; bad = 1 }
      exit bad
    }' out
}

check 96 200 10000
check 10000 5 40
