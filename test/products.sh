#!/bin/sh
# Runs the built program, $PROGRAM, on product states that are far larger than any homework's.
set -eu

# The 50 terms of |1,-1/2⟩ are handed in as they're printed, negated, and for the other order.
"$PROGRAM" product 25 49/2 1 -1/2 > right
"$PROGRAM" product 49/2 25 -1/2 1 > exchanged
test "$(grep -c '^  |J=' right)" = 50
test "$(tail -n 1 right)" = 'The probabilities add to exactly 1.'
{
  printf 'spins 25 49/2\nproduct 1 -1/2\n'
  sed -n 's#^  |1,-1/2⟩ = #Ada: #p' right
  sed -n 's#^  |1,-1/2⟩ = \(.*\)#Ben: -(\1)#p' right
  sed -n 's#^  |-1/2,1⟩ = #Cy: #p' exchanged
} > product-sheet

status=0
"$PROGRAM" grade product-sheet > product-grades || status=$?
test "$status" = 1
test "$(tail -n 1 product-grades)" = '2 accepted, 1 rejected, 0 unreadable'
grep -q '^Cy: rejected$' product-grades
grep -q '^  These signs would be right with the spins in the other order\.$' product-grades
