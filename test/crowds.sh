#!/bin/sh
# Scores studies of many readers in a built program, which fails if the search wastes much time on them.
set -eu
out=$(mktemp -d)
trap 'rm -rf "$out"' EXIT

stet build bench/crowds.stet -o "$out/crowds"
"$out/crowds"
