#!/bin/sh
# Runs the whole of load/, optimized. Its answers have to be those that the package gave before it
# was tuned, down to the checksums of the saved networks.
set -e
work=$(mktemp -d)
trap 'rm -rf "$work"' EXIT
stet build load/main.stet -o "$work/load"
"$work/load" > "$work/answers"
diff test/load.expected "$work/answers"
