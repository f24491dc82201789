#!/bin/sh
# Saving and loading a network has to take little memory for the weights that were never trained.
set -e
work=$(mktemp -d)
trap 'rm -rf "$work"' EXIT
stet build bench/saving_memory.stet -o "$work/saving_memory"

# Takes the weight to set, and the size that the network then saves as.
check() {
  "$work/saving_memory" "$1" > "$work/report"
  cat "$work/report"
  grep -qx "it saves as $2 bytes, and then scores $1" "$work/report"
  test "$(sed -n 's/ MB at most$//p' "$work/report")" -lt 100
}

check 0 268435510
check -128 268435511
check 1000 536870967
check -129 536870967
