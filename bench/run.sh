#!/bin/sh
# Builds the benchmark bench/NAME.stet with optimization, and runs it: sh bench/run.sh NAME
#
# Each script in test/ runs one in this way. They're separate so that the gate runs them side by
# side. The tests of what the package answers are in tests/, and beside the modules.
set -eu
out=$(mktemp -d)
trap 'rm -rf "$out"' EXIT

stet build "bench/$1.stet" -o "$out/$1"
"$out/$1"
