#!/bin/sh
# Adds the package to a new program that is the README's example, and runs and proves that. An
# importer proves the package's claims again, and a proof that passes here can fail there.
set -eu

package=$(pwd)
game=$(mktemp -d)
trap 'rm -rf "$game"' EXIT

cd "$game"
stet new . tool empty
stet add "$package" games/overworld
rm -f src/main.tests
sed -n '/^```stet$/,/^```$/p' "$package/README.md" | grep -v '^```' > src/main.stet

stet run src/main.stet > printed
diff printed - <<'END'
loading at x = 0, after 256 bytes
on_time at x = 776, after 0 bytes
on_time at x = 1576, after 0 bytes
The door opened on frame 600
END

stet prove --thorough
