#!/bin/sh
# Proves the README's example in a project of its own. An importer proves this package's claims
# again, without proofs/found/ and with a shorter search, so a proof that only just passes here can
# stop their release. Run this from the project's top after changing a proof.
set -e
package=$PWD
project=$(mktemp -d)
trap 'rm -rf "$project"' EXIT
cd "$project"
stet new . tool empty >/dev/null
rm -f src/*.tests
stet add "$package" story/leftbehind
sed -n '/^```stet$/,/^```$/p' "$package/README.md" | grep -v '^```' >src/main.stet
stet prove --fresh
