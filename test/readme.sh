#!/bin/sh
# Checks that the README's examples print what their comments say.
set -eu
. test/readme-examples.sh

mkdir -p tmp
work=$(mktemp -d tmp/readme_XXXXXX)
trap 'rm -rf "$work"' EXIT
check_readme_examples README.md "$work/main.stet" /episodes
