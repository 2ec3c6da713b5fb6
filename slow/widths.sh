#!/bin/sh
# Checks and times the largest networks with widths. Without optimizing, they take several minutes.
#
#     stet build && PROGRAM=$PWD/tmp/main slow/widths.sh
set -eu
tests=$(cd "$(dirname "$0")/../test" && pwd)
check=$tests/widths.sh
folder=$(mktemp -d)
trap 'rm -r "$folder"' EXIT
cd "$folder"

# A ring of 40 nodes and 96 channels, with 3,000 requests of up to 20 arcs, each 75 GHz wide.
start=$(date +%s)
"$check" 40 96 50 3000 75
seconds=$(($(date +%s) - start))
echo "planning the ring of 40 nodes, and then keeping the plan, took $seconds s"
[ "$seconds" -lt 60 ]

# The widest signals on the largest and finest grid.
"$check" 1 10000 1 12 1000

# A ring of 100 nodes and 1,536 channels, with 2,400 lit lightpaths of 150 GHz.
"$tests/lit_plans.sh" 100
