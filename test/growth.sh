#!/bin/sh
# Runs large inputs through a built program, which fails if its time grows much faster than they do.
set -eu
out=$(mktemp -d)
trap 'rm -rf "$out"' EXIT

stet build bench/growth.stet -o "$out/growth"
"$out/growth"
