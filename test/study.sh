#!/bin/sh
# Runs large studies through a built program, which fails if one takes much longer than its texts do.
set -eu
out=$(mktemp -d)
trap 'rm -rf "$out"' EXIT

stet build bench/study.stet -o "$out/study"
"$out/study"
