#!/bin/sh
# A large table with 720 mirrors has to be set, saved and loaded in under 10 seconds, optimized.
set -e
work=$(mktemp -d)
trap 'rm -rf "$work"' EXIT
stet build tests/programs/many_mirrors.stet -o "$work/many_mirrors"
"$work/many_mirrors" > "$work/report"
cat "$work/report"
grep -qx 'the loaded network scores 1000' "$work/report"
test "$(sed -n 's/ ms on a core$//p' "$work/report")" -lt 10000
