# What the scripts in this folder share.

# Prints the network that some awk statements describe, with the functions of ring.awk. Any other
# arguments are for awk, as in `-v nodes=10`.
print_ring() {
  statements=$1
  shift
  awk "$@" "$(cat "$(dirname "$0")/ring.awk")
    BEGIN { $statements; finish() }"
}

# Plans the network on standard input, saves its report under a name, and prints the CPU time that
# $PROGRAM took in milliseconds.
cpu_ms() {
  cat > ring.json
  ("$PROGRAM" ring.json > "$1" && times > used) || return 1
  awk -F '[ms]' 'NR == 2 { printf "%d", ($1 * 60 + $2) * 1000 }' used
}
