#!/bin/sh
# Checks that the README's examples print what their comments say.
set -eu

mkdir -p tmp
work=$(mktemp -d tmp/readme_XXXXXX)
trap 'rm -rf "$work"' EXIT
for heading in Start 'Drawing by weight' 'Changing the capacity'; do
  sed -n "/^## $heading\$/,/^## /p" README.md | sed -n '/^```stet$/,/^```$/p' | grep -v '^```' |
    sed 's|lab/episodes|/episodes|' > "$work/main.stet"
  sed -n 's|.*Console.print.*  // ||p' "$work/main.stet" > "$work/expected"
  stet run "$work/main.stet" > "$work/printed"
  diff "$work/expected" "$work/printed"
done
