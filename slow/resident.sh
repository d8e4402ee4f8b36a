#!/bin/sh
# Checks the resident memory of full-sized rings, on Linux. It needs 1 GB, and over a minute.
set -eu

work=$(mktemp -d)
trap 'rm -rf "$work"' EXIT
stet build bench/memory.stet -o "$work/memory"

run() {
  echo "$1"
  "$work/memory" "$1" > "$work/printed"
  sed 's/^/  /' "$work/printed"
}

value() { sed -n "s/^$1: //p" "$work/printed"; }
at_most() { test "$(value "$1")" -le "$2"; }

# The cut takes a few seconds at most, and the ring takes at most $2 MB from then on.
expect_cut() {
  run "$1"
  at_most 'cut ms' 3000
  at_most 'cut MB' "$2"
  at_most 'later MB' "$2"
}

expect_cut halved 325
test "$(value cut)" = '249969 windows weigh 249969, from 250000'
at_most 'cut peak MB' $(($(value 'full peak MB') + 250))
expect_cut deep 164
test "$(value cut)" = '129969 windows weigh 129969, from 370000'
expect_cut sixteen 366
expect_cut gradual 366

run weighted
test "$(value cut)" = '8721000 windows weigh 17442000, from 0'
at_most 'cut peak MB' $(($(value 'full MB') * 11 / 10))

run only-long
only_long=$(value 'full MB')
run short-then-long
test "$(value full)" = '1000000 windows weigh 1000000, from 0'
at_most 'full MB' $((only_long * 3 / 2))

# This is README.md's bound for 100,000 steps of 1,024 bytes.
for pattern in joining roomiest; do
  run $pattern
  at_most 'full peak MB' $((10 * (1024 + 16) * 100000 / 1048576))
done
