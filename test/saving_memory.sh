#!/bin/sh
# Saving and loading a network has to take little memory for the weights that were never trained.
set -e
work=$(mktemp -d)
trap 'rm -rf "$work"' EXIT
stet build tests/programs/saving_memory.stet -o "$work/saving_memory"

# Takes the weights to set.
check_memory() {
  "$work/saving_memory" "$@" > "$work/report"
  echo "with $*:" $(cat "$work/report")
  test "$(sed -n 's/ MB at most$//p' "$work/report")" -lt 100
}

# The lowest and highest weights decide how all are saved. These are at each width's edges.
for lowest in -32768 -129 -128 -1 0; do
  for highest in 32767 256 255 128 127 0; do check_memory $lowest $highest; done
done

# Takes one weight, and the size that the network then saves as.
check_size() {
  check_memory "$1"
  grep -qx "it saves as $2 bytes, and then scores $1" "$work/report"
}

check_size 0 268435510
check_size -128 268435511
check_size 1000 536870967
check_size -129 536870967
