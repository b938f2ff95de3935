#!/bin/sh
# Adds the package to a new program just as README.md says, and runs its first example there.
set -e
package=$PWD
scratch=$(mktemp -d)
trap 'rm -rf "$scratch"' EXIT
cd "$scratch"

stet new program tool empty
cd program
stet add "$package" local/rowmem
grep '^  may ' "$package/README.md" >> package.stet
awk '/^```/ && inside { exit } inside { print } /^```stet$/ { inside = 1 }' "$package/README.md" \
  > src/main.stet

stet run > ../printed
diff - ../printed <<END
[29900, 1290, 30550]
[0, 0, 1]
351 row activations (78 copies, 30 inversions, 45 majorities)
END
