# Notes

## Open questions
None.

## Rules that must always hold
1. The squared coefficients of every derived state add to exactly one.
2. Every derived coefficient is the true Clebsch-Gordan coefficient, with nothing rounded.
3. In either kind of problem, the right answer is accepted, and so is the one with every sign
   reversed. Nothing else is.
4. An answer with only some signs reversed is rejected, and is told that its relative signs are wrong.
5. A rejected answer is always told why, and every reason is true of it and of its own problem.
6. An impossible combination of spins or projections is refused with a true reason. A possible one
   isn't refused.
7. However a sheet's lines end, each is blank, a comment, a heading or an answer that's reported and
   counted once, or else the sheet is refused.
8. An ambiguous answer is neither accepted nor rejected, whatever was meant by it, and the rest of
   the class is still graded. Rules 3 and 4 are about answers that can be read.
9. Each coefficient of a product state is exactly the one, sign included, that its ket has in that
   combined state, and their squares add to exactly one.
10. An answer is told that its signs suit the spins in the other order just if it's rejected, and is
    exactly the product state of the exchanged spins, or that with every sign reversed.
11. A close answer is never accepted. That's one with just the right kets, where some size is wrong,
    and every size is within 0.005 of the right one. A difference of exactly 0.005 is within it.
12. Closeness is judged exactly, however many digits an answer has. A close answer is told
    `Not exact` in place of `Wrong scaling`, and no other answer is.
13. Swapping one kind of line ending, space or minus for another changes no verdict, reason or
    position. Nor does adding an invisible character to an answer.

## Other rules
- Signs follow Condon and Shortley's convention.
- The top of each ladder is solved from J₊|J, J⟩ = 0, since lowering can't reach it.
- Go does a derivation's arithmetic, and each fraction is copied back for proved code to check.
- There's no limit on work. Spins near a billion can take hours, and an answer of 100 kB that's built
  to be slow can hold up a sheet for minutes.
- A repeated heading's state is derived again each time.
- A decimal is taken exactly as it's written, so 0.707 for √(1/2) is rejected as not exact.
- A small coefficient that's rounded to 0 leaves its term missing, so that answer isn't close.
- A spin or a projection is written as a whole number, a decimal or a fraction over 2, so `6/4` is
  refused.
- Coefficients are real. An answer with a phase such as `i` is unreadable.
- An answer with a sum in a coefficient, such as `√(1 - 1/3)`, or a leading `|1,0> =` is unreadable.
- An answer that could mean two things, such as `1/2√3` or `1 1/2`, is unreadable, and isn't guessed at.
- An answer is read from left to right, and is told of just the first mistake that's met. So
  `|0,0>/0 +- |1,1>` is told that it divides by zero.
- A term's signs are one sign, `+ -`, or between terms `+ +`. Any other run is unreadable, and at the
  start of an answer or after `(` its second sign is blamed, even in `+ - -`.
- An answer that's nested 200 levels deep or more is unreadable.
- A repeated ket is collected, from left to right. If its coefficients don't add to a single root,
  the answer is unreadable, even if they'd cancel later. A term whose coefficient is zero is ignored.
- In a named ket, each name may be in either case, so `|J=1, m=0>` is read. Spaces may surround a
  name, `=` or a number, but as in any ket they can't split a number, so `M = - 1` is unreadable.
- A ket that obeys the selection rules, but whose true coefficient is zero, is a forbidden term.
- An answer with forbidden or missing terms isn't also blamed for its overall scale, if its own
  squares add to one.
- Answers and headings are read as they look. Any kind of space is a space, and an invisible
  character is ignored, and isn't counted in a mistake's position.
- In a sheet, spaces and invisible characters at either end of an answer are no part of it. On the
  command line, those spaces count toward a mistake's position.
- An unreadable answer is counted apart from the rejected ones, and the rest are still graded.
- Any other bad line refuses the whole sheet before anyone is graded. So does having no answers.
- A refusal names the first bad line, and blames a name that isn't UTF-8 only if nothing else is wrong
  with that line. A name with U+FFFD itself, saved as UTF-8, is graded.
- A sheet's refusals that list its headings always list `product` too.
- In a sheet, a line whose first word is `spins`, `state` or `product`, in any case and with or
  without a colon, is never taken for a student's.
- A line such as `Next state: J=1` is also taken for a mistyped heading, and refuses the sheet. That's
  any whose name has the word spin, spins, state, states, product or products, and whose answer has
  a digit but no ket.
- A colon doesn't part the words of a mistyped heading, so `Problem 2: state:1 -1` passes for a
  student.
- The two numbers that mark a mistyped heading both come after the line's first colon, so
  `Student 1 : 0` is just an unreadable answer.
- `check` and `check-product` refuse `-h` or `--help` after their numbers, so that no answer gets
  help's exit code of 0. Put `--` before an answer to have it checked whatever it is.
- A combined state's probabilities are for measuring m1 and m2, and a product state's are for
  measuring J. Outcomes that can't happen aren't listed.
