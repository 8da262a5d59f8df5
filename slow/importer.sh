#!/bin/sh
# Runs the README's examples from a project of their own, and proves that project. An importer has to
# prove this package's guards with fewer facts than our own proof has, so it can fail where ours passes.
# It takes about three minutes with nothing cached, so the gate leaves it out. Run it after a change.
set -eu
package=$PWD
user=$(mktemp -d)
trap 'rm -rf "$user"' EXIT

# Prints the README's nth block in a language.
block() {
  awk -v fence='```'"$1" -v nth="$2" '
    /^```/ { is_inside = $0 == fence && ++seen == nth; next }
    is_inside' "$package/README.md"
}

run_example() {
  block stet "$1" > "$2"
  block text "$1" > expected.txt
  stet run "$2" > printed.txt
  diff expected.txt printed.txt
}

cd "$user"
stet new . tool empty
stet add "$package" team/agreement
mkdir src/study src/joining
run_example 1 src/main.stet
run_example 2 src/study/main.stet
run_example 3 src/joining/main.stet
stet prove --thorough
