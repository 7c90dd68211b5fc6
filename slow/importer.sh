#!/bin/sh
# Releases the README's examples as a user would, and checks what they print. A user's release
# proves some of this package's claims again, without proofs/found/, so a proof that only just
# passes here can fail there. Run this from the project's top after changing a proof.
set -eu

package=$PWD
work=$(mktemp -d)
trap 'rm -rf "$work"' EXIT

# Prints the README's nth block of a kind.
block() {
  awk -v fence="\`\`\`$1" -v n="$2" \
    '/^```/ { inside = ($0 == fence && ++seen == n); next } inside' "$package/README.md"
}

stet new "$work/user" tool empty > /dev/null
cd "$work/user"
stet add "$package" local/flowtrace > "$work/added"
cat "$work/added"
if grep -q 'unproved guard\|may not terminate' "$work/added"; then exit 1; fi

for n in 1 2; do
  block stet "$n" > src/main.stet
  stet release
  block text "$n" > "$work/expected"
  out/main | diff "$work/expected" -
done
