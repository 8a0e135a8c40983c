#!/bin/sh
# Adds the package to a new program that is the README's example, and runs that. With the
# argument `prove`, it proves it too.
set -eu

package=$(pwd)
game=$(mktemp -d)
trap 'rm -rf "$game"' EXIT

cd "$game"
stet new . tool empty
stet add "$package" games/overworld
rm -f src/main.tests
sed -n '/^```stet$/,/^```$/p' "$package/README.md" | grep -v '^```' > src/main.stet

stet run src/main.stet > printed
diff printed - <<'END'
loading at x = 0, after 192 bytes
  and 64 for sprites
on_time at x = 768, after 0 bytes
  and 64 for sprites
on_time at x = 1568, after 0 bytes
  and 64 for sprites
The door opened on frame 600
END

if [ "${1-}" = prove ]; then stet prove --thorough; fi
