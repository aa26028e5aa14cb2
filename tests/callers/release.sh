#!/bin/sh
# Releases tests/callers/NAME.stet as a user would: from a new project that has only added the
# package, with no proofs kept from earlier work. Then runs it, and compares what it prints with
# standard input.
set -eu

package=$PWD
scratch=$(mktemp -d)
trap 'rm -rf "$scratch"' EXIT
cd "$scratch"
cat > expected

{
  stet new caller tool empty &&
    cd caller &&
    stet add "$package" local/outward &&
    sed 's|^import outward|import local/outward|' "$package/tests/callers/$1.stet" > src/main.stet &&
    stet release --fresh
} > log 2>&1 || { echo "$1 wasn't released:"; cat "$scratch/log"; exit 1; }

out/main | diff ../expected -
