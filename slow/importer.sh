#!/bin/sh
# Releases the README's example as a user would, and checks what it prints. A user's release proves
# some of this package's claims again, without proofs/found/, so a proof that only just passes here
# can fail there. Run this from the project's top after changing a proof.
set -eu

package=$PWD
work=$(mktemp -d)
trap 'rm -rf "$work"' EXIT

block() { sed -n "/^\`\`\`$1\$/,/^\`\`\`\$/p" "$package/README.md" | grep -v '^```'; }

stet new "$work/user" tool empty > /dev/null
cd "$work/user"
stet add "$package" local/flowtrace > "$work/added"
cat "$work/added"
if grep -q 'unproved guard\|may not terminate' "$work/added"; then exit 1; fi

block stet > src/main.stet
stet release
block text > "$work/expected"
out/main | diff "$work/expected" -
