#!/bin/sh
# Runs the built program, $PROGRAM, at far more than the size of a real class.
set -eu

# Hands in each of the 420 printed states of two spins as it is, negated, and doubled.
"$PROGRAM" states 10 19/2 > states
{
  echo 'spins 10 19/2'
  sed -n 's/^|J=\([^,]*\), M=\([^ ]*\)⟩ = /\1 \2 /p' states | while read -r j m sum; do
    printf 'state %s %s\nAda: %s\nBen: -(%s)\nCy: 2(%s)\n' "$j" "$m" "$sum" "$sum" "$sum"
  done
} > sheet

status=0
"$PROGRAM" grade sheet > grades || status=$?
test "$status" = 1
test "$(tail -n 1 grades)" = '840 accepted, 420 rejected, 0 unreadable'
test "$(grep -c '^Ben: accepted (every sign is reversed' grades)" = 420
test "$(grep -c 'Wrong scaling: the coefficients are 2 times' grades)" = 420

# The same sheet gets the same report with en dashes, no-break spaces, comments and lone CRs.
sed -e 's/-/–/g' -e "s/ /$(printf '\302\240')/g" -e 's/^Ben:/# late\n&/' sheet | tr '\n' '\r' > pasted
status=0
"$PROGRAM" grade pasted > pasted-grades || status=$?
test "$status" = 1
cmp grades pasted-grades

# Half a percent too large is always close, and is right at the limit for a state of one term.
sed -e '/^Ada:/d' -e '/^Ben:/d' -e 's/^Cy: 2/Cy: 1.005/' sheet > close-sheet
status=0
"$PROGRAM" grade close-sheet > close-grades || status=$?
test "$status" = 1
test "$(tail -n 1 close-grades)" = '0 accepted, 420 rejected, 0 unreadable'
test "$(grep -c '^  Not exact: ' close-grades)" = 420

# A hundred lowerings lose nothing, though the fractions are far too large for a machine word.
"$PROGRAM" derive 100 100 100 0 > derivation
grep -q '^Step 101: lower to M = 0$' derivation
test "$(tail -n 1 derivation)" = 'The probabilities add to exactly 1.'
