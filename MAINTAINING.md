# Maintaining the package
NOTES.md has the rules that a change has to keep.

## Where the code is
Callers can import three modules, so every `pub` name in them has to stay.
- outward.stet has the type `Interval`, and lists the parts that hold each feature.
- steps.stet steps and scales one half float.
- exact.stet has the unrounded arithmetic that claims are written in.

The other modules are private. decimals.stet places a decimal among the half floats, and tallies.stet adds up products exactly. layout.stet has a half float's numbers for the code, and ieee.stet has them for the claims. Each claim is on the function that it's about, and proofs/ has the lemmas.

## Where the tests are
| Where | What's there | What runs it |
|-|-|-|
| NAME.tests | Tests that can see the private names of NAME.stet | `stet test` |
| tests/ | Tests that see the package as a user does, the plain version and the samples, and the programs that scripts build | `stet test`, for the .tests files |
| test/ | Quick scripts that check optimized builds and guards. Stet looks for them under this name | `stet test --scripts` |
| slow/ | Checks that take too long to run on every change | You do |

## After a change
Run `stet prove --thorough`, and then `stet test --thorough --scripts`. Then run the slow checks, from the top of the package.

```sh
slow/callers_claims.sh  # Releases programs whose claims rely on the package's.
slow/never_panics.sh    # Releases programs that say `must not panic`.
stet build slow/every_pair.stet -o tmp/every_pair && tmp/every_pair
```

A user's release repeats the proofs that it needs, and its searches don't go just as the package's own do. So a proof can pass here and fail there.
- Run slow/callers_claims.sh after you change, move or prune a proof. Nothing quicker would notice.
- `stet prove --prune` removes any step that the package's own proof can do without, unless it has a comment. So a comment on a step also keeps it, for a reader or for a user's release. Put a step back with one if either needs it.
- A user's release doesn't get proofs/found. If a proof starts to need a file there, give it another step.
