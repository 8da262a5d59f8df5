#!/bin/sh
# Joins a million spans in a built program, which fails if that's slow or leaves the wrong number.
set -eu
out=$(mktemp -d)
trap 'rm -rf "$out"' EXIT

stet build bench/joining.stet -o "$out/joining"
"$out/joining"
