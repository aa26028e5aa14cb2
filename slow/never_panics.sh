#!/bin/sh
# Checks that a user's program which promises never to panic can call anything, and be released.
set -eu

tests/callers/release.sh model_without_panics <<'END'
[11, 11]
[11.5, 11.5]
END

tests/callers/release.sh everything_without_panics < /dev/null
