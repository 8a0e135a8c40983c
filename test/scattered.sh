#!/bin/sh
# Builds and runs bench/scattered.stet, which fails if a scattered change is slow to ask for.
set -eu

built=$(mktemp -d)
trap 'rm -rf "$built"' EXIT

stet build bench/scattered.stet -o "$built/scattered"
"$built/scattered"
