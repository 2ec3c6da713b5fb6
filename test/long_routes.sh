#!/bin/sh
# Checks that a request costs no more when its arcs have many spans. It compares two runs, since
# the time itself depends on the machine, and on whether $PROGRAM is optimized.
set -eu
. "$(dirname "$0")/helpers.sh"

# Prints a ring whose arcs have this many spans, and a request for each route of up to 30 arcs.
long_routes() {
  print_ring '
    grid(191.3, 25, 192)
    weak_spans(nodes * spans)
    for (i = 0; i < nodes; i++) arc("a" i, "forward", i * spans, spans)
    for (i = 0; i < nodes * 30; i++)
      request("r" i, names("a", i, 1 + int(i / nodes), nodes, 1), 400, 10)
  ' -v nodes=60 -v spans="$1"
}

short=$(long_routes 1 | cpu_ms out)
long=$(long_routes 20 | cpu_ms out)
if [ "$long" -gt $((4 * short)) ]; then
  echo "arcs of 20 spans took $long ms, and arcs of one span took $short ms"
  exit 1
fi
