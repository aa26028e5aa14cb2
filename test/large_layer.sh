#!/bin/sh
# Checks that a built program gives the right answers for layers, up to 4,096 rows by 4,096 inputs.
set -eu

stet build tests/large_layer.stet -o tmp/large_layer
tmp/large_layer
