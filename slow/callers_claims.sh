#!/bin/sh
# Checks that a user's claims can rely on the package's. A user's release proves those again, without
# proofs/found, and its searches don't go just as the package's own do.
#
# The small programs repeat functions of every_claim.stet on purpose. A release proves only the
# lemmas that its own claims need, so a proof can pass in the large program and fail in a small one.
# The small ones are also run, and every_claim.stet prints nothing.
set -u

status=0

tests/callers/release.sh operation_claims <<'END' || status=1
[5.99609375, 6.00390625]
[1.4990234375, 1.5009765625]
[8.9921875, 9.0078125]
END

echo '[6.9921875, 7.0078125]' | tests/callers/release.sh formula_claim || status=1
echo '[3, 3]' | tests/callers/release.sh sum_claim || status=1
echo '[11, 11]' | tests/callers/release.sh dot_claim || status=1
echo '[11.5, 11.5]' | tests/callers/release.sh layer_claim || status=1

tests/callers/release.sh every_claim < /dev/null || status=1

exit $status
