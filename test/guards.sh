#!/bin/sh
# Checks that no guard is left for a user's release to refuse. slow/never_panics.sh makes such
# releases, which takes minutes.
set -eu

# The package's own `must not panic` accepts a guard that only its claims rule out. A user's release
# may not, so every guard has to be proved without them.
notes=$(stet check -v outward.stet 2>&1) || { echo "$notes"; exit 1; }
echo "$notes" | grep -q '^Guards  *[0-9]* proved, 0 remain$' || { echo "$notes"; exit 1; }

# The slow script's program has to call each public function, even one that's added later.
program=tests/callers/everything_without_panics.stet
for name in $(grep -l '^pub module\|^part of outward' *.stet | while read -r file; do
  sed -n 's/^pub \(inline \)\?fn \(Interval\.\)\?\([a-z_0-9]*\).*/\3/p' "$file"
done); do
  grep -q "\.$name(" $program || { echo "$program doesn't call $name"; exit 1; }
done
