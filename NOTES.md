# Notes

## Open questions
None.

## Rules that must always hold
1. The squared coefficients of every state that's derived, combined or product, add to exactly one.
2. Every derived coefficient is the true Clebsch-Gordan coefficient, with nothing rounded. So a
   product state's is exactly the one, sign included, that its ket has in that combined state.
3. An impossible combination of spins or projections is refused with a true reason. A possible one
   isn't refused.
4. In either kind of problem, the right answer is accepted, and so is the one with every sign
   reversed. Any other answer that can be read is rejected.
5. An ambiguous or otherwise unreadable answer is neither accepted nor rejected, whatever was meant
   by it, and the rest of the class is still graded.
6. A rejected answer is always told why, and every reason is true of it and of its own problem. One
   with only some signs reversed is told that its relative signs are wrong.
7. An answer is told that its signs suit the spins in the other order just if it's rejected, and is
   exactly the product state of the exchanged spins, or that with every sign reversed.
8. A close answer is rejected, and is told `Not exact` in place of `Wrong scaling`. No other answer
   is told that. An answer is close if it has just the right kets, some size is wrong, and every
   size is at most 0.005 from the right one. That's judged exactly, however many digits it has.
9. However a sheet's lines end, each is blank, a comment, a heading or an answer that's reported and
   counted once, or else the sheet is refused.
10. Swapping one kind of line ending, space or minus for another changes no verdict, reason or
    position. Nor does adding an invisible character to an answer.

## Other rules
### Commands
- A spin or a projection is written as a whole number, a decimal or a fraction over 2, so `6/4` is
  refused.
- `derive` solves the top of each ladder from J₊|J, J⟩ = 0, since lowering can't reach it.
- A table of probabilities leaves out the outcomes that can't happen.
- `check` and `check-product` refuse `-h` or `--help` after their numbers, so that no answer gets
  help's exit code of 0. Put `--` before an answer to have it checked whatever it is.
- There's no limit on work. Spins near a billion can take hours, and an answer of 100 kB that's
  built to be slow can hold up a sheet for minutes.

### Reading an answer
- An answer is unreadable if it has a phase such as `i`, a sum in a coefficient such as
  `√(1 - 1/3)`, a leading `|1,0> =`, or nesting that's 200 levels deep or more. So is one that could
  mean two things, such as `1/2√3` or `1 1/2`.
- A term's signs are one sign, `+ -`, or between terms `+ +`. Any other run is unreadable, and at
  the start of an answer or after `(` its second sign is blamed.
- Spaces can't split a number in a ket, so `M = - 1` is unreadable.
- A repeated ket is collected, from left to right. If its coefficients don't add to a single root,
  the answer is unreadable, even if they'd cancel later.
- An answer is read from left to right, and is told of just the first mistake that's met. So
  `|0,0>/0 +- |1,1>` is told that it divides by zero.
- A mistake's position counts no invisible character. It counts the spaces at the ends of an answer
  on the command line, but not in a sheet.

### Feedback
- A term whose coefficient is zero is ignored. So a small coefficient that's rounded to 0 leaves its
  term missing, and that answer isn't close.
- A ket that obeys the selection rules, but whose true coefficient is zero, is a forbidden term.
- An answer with forbidden or missing terms isn't also blamed for its overall scale, if its own
  squares add to one.

### Reading a sheet
- A heading is read as it looks, as an answer is, so an invisible character in it is ignored.
- A line is a heading if its first word is `spins`, `state` or `product`, in any
  case and with or without a colon. It's never taken for a student's.
- A `NAME: ANSWER` line with no `|` in its answer is refused as a mistyped heading in two cases. One
  is that its name has the word spin, state or product, or a plural of one, and its answer has a
  digit, as in `Next state: J=1`. The other is that its answer ends in two numbers. Those both come
  after the first colon, and only spaces part them from other words, so `Student 1 : 0` and
  `Problem 2: state:1 -1` pass for students.
- A bad line refuses the whole sheet before anyone is graded, and so does having no answers. The
  refusal names the first bad line, and blames a name that isn't UTF-8 only if nothing else is wrong
  with that line. A name with U+FFFD itself, saved as UTF-8, isn't bad.
