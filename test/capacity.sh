#!/bin/sh
# Changes the capacity of rings of a million steps, through the built benchmark.
set -eu

work=$(mktemp -d)
trap 'rm -rf "$work"' EXIT
stet build bench/capacity.stet -o "$work/capacity"
"$work/capacity" > "$work/printed"
cat "$work/printed"
test "$(sed -n 3p "$work/printed")" = '    999000 evicted, and 969 windows weigh 1938, from 999000'

echo "Cutting one weighted episode to a thousand steps takes a few seconds at most."
test "$(sed -n '2s/  to 1000: \([0-9]*\) ms/\1/p' "$work/printed")" -lt 3000
