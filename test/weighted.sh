#!/bin/sh
# Runs a learner's rounds on weighted rings of a million steps, through the built benchmark.
set -eu

work=$(mktemp -d)
trap 'rm -rf "$work"' EXIT
stet build bench/weighted.stet -o "$work/weighted"
"$work/weighted" > "$work/printed"
cat "$work/printed"
test "$(sed -n 2p "$work/printed")" = '  999969 windows weigh 1999938, from 500000 to 1499968'

echo "With one episode, all the rounds together take a few seconds at most."
test "$(sed -n '4s/  all rounds: \([0-9]*\) ms/\1/p' "$work/printed")" -lt 8000
