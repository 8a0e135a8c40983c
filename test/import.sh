#!/bin/sh
# Adds the package to a new program that is the README's example, and checks that it prints what the
# README shows. With the argument `prove`, it proves it too.
set -eu

package=$(pwd)
game=$(mktemp -d)
trap 'rm -rf "$game"' EXIT

cd "$game"
stet new . tool empty
stet add "$package" games/overworld
rm -f src/main.tests
sed -n '/^```stet$/,/^```$/p' "$package/README.md" | grep -v '^```' > src/main.stet

stet run src/main.stet > printed
sed -n '/^```text$/,/^```$/p' "$package/README.md" | grep -v '^```' | diff printed -

if [ "${1-}" = prove ]; then stet prove --thorough; fi
