#!/bin/sh
# Runs README.md's examples as they're shown, in a copy of the package. It runs in the package's
# folder.
set -e

out=$(mktemp -d)
trap 'rm -rf "$out"' EXIT
cp -R README.md package.stet steel.stet examples hosts proofs src tables "$out"
cd "$out"

# Prints what's in README.md's code blocks of one language.
blocks() { awk -v fence="\`\`\`$1" '/^```/ { inside = $0 == fence; next } inside' README.md; }

blocks cpp | diff - examples/first_lift.cpp
blocks sh > commands
sh -e commands > printed
blocks output | diff - printed
cmp dist/b1.ifc examples/lift-b1.ifc
dist/lift examples/stand.ifc tables/ifc.txt '#100' '#200' '#300' --without '#320' |
  cmp - dist/first_lift.ifc
