#!/bin/sh
# Checks that a loop over lists of intervals is vectorized, and that it gives the right answers.
set -eu

notes=$(stet build tests/vector_loops.stet -o tmp/vector_loops -v 2>&1) || { echo "$notes"; exit 1; }
if echo "$notes" | grep 'not vectorized'; then exit 1; fi
tmp/vector_loops
