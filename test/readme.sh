#!/bin/sh
# Adds the package to a new program just as README.md says, and runs each of its examples there.
set -e
package=$PWD
scratch=$(mktemp -d)
trap 'rm -rf "$scratch"' EXIT
cd "$scratch"

stet new program tool empty
cd program
stet add "$package" local/rowmem
grep '^  may ' "$package/README.md" >> package.stet

run_example() {
  awk -v wanted="$1" '/^```/ && inside { exit } inside { print } /^```stet$/ { inside = ++seen == wanted }' \
    "$package/README.md" > src/main.stet
  stet run > ../printed
}

run_example 1
diff - ../printed <<END
[29900, 1290, 30550]
[0, 0, 1]
351 row activations (78 copies, 30 inversions, 45 majorities)
END

run_example 2
diff - ../printed <<END
[2, 3, 5]
136400
END

run_example 3
diff - ../printed <<END
[29900, 1290, 29550, 31000, 500, 31000]
[2, 3, 5]
[3, 5]
END

run_example 4
diff - ../printed <<END
[8]
command 0 was refused, because it combines rows from different sections
END

if [ "$(grep -c '^```stet$' "$package/README.md")" != 4 ]; then
  echo "README.md has an example that this script doesn't run" >&2
  exit 1
fi
