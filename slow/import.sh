#!/bin/sh
# Proves the README's example in a project of its own. An importer proves the package's claims
# again, and a proof that passes here can fail there. Run it from the project's top.
exec sh test/import.sh prove
