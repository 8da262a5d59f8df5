#!/bin/sh
# Runs the README's example from a project of its own, and proves that project. An importer has to
# prove this package's guards with fewer facts than our own proof has, so it can fail where ours passes.
# It takes about three minutes with nothing cached, so the gate leaves it out. Run it after a change.
set -eu
package=$PWD
user=$(mktemp -d)
trap 'rm -rf "$user"' EXIT

block() { sed -n "/^\`\`\`$1\$/,/^\`\`\`\$/p" "$package/README.md" | grep -v '^```'; }

cd "$user"
stet new . tool empty
stet add "$package" team/agreement
block stet > src/main.stet
block text > expected.txt
stet run src/main.stet > printed.txt
diff expected.txt printed.txt
stet prove --thorough
