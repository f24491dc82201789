#!/bin/sh
# Runs the 2048 example, optimized. Games 10,001 to 20,000 have to average over 20,000 points.
set -e
work=$(mktemp -d)
trap 'rm -rf "$work"' EXIT
stet build examples/twenty48.stet -o "$work/twenty48"
"$work/twenty48" 20000 > "$work/rounds"
cat "$work/rounds"
points=$(sed -n 's/^games 10001 to 20000 average \([0-9]*\) points$/\1/p' "$work/rounds")
test "$points" -gt 20000
