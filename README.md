# spins

`spins` is a command for people who teach or study how two quantum spins add. It works out each
combined state exactly, by stepwise lowering, and grades students' expansions against it. It tells
each student who is wrong whether the trouble is a forbidden or missing term, the scaling or the
relative signs. It also works the other way, from a product state to the combined ones.

Every Clebsch-Gordan coefficient is kept as the signed square root of a fraction, so nothing is
rounded. Go's math/big does the arithmetic on those fractions, in a sandbox.

## Grading a class
Build the program with `stet build -o tmp/spins`, which needs Go and a C compiler. If you move it,
keep the folder spins.foreign beside it.

Then give `grade` a sheet, which names the two spins, sets a problem and lists the answers. This one
asks for the state |J=0, M=0⟩ of two spins of 1/2, in terms of the kets `|m1,m2>`. The `-` reads the
sheet from standard input, and you can put a file's name in its place.

```console
$ tmp/spins grade - <<'END'
spins 1/2 1/2
state 0 0
Ada: (|1/2,-1/2> - |-1/2,1/2>) / sqrt(2)
Ben: sqrt(1/2)|-1/2,1/2> - sqrt(1/2)|1/2,-1/2>
Cy: (|1/2,-1/2> + |-1/2,1/2>) / sqrt(2)
Dee: 1/2 |1/2,-1/2> - 1/2 |-1/2,1/2>
Eve: (|1/2,-1/2> - |1/2,1/2>) / √2
END
For j1 = 1/2 and j2 = 1/2, |J=0, M=0⟩ = √(1/2) |1/2,-1/2⟩ - √(1/2) |-1/2,1/2⟩
Ada: accepted
Ben: accepted (every sign is reversed, which is the same state)
Cy: rejected
  Read as: √(1/2) |1/2,-1/2⟩ + √(1/2) |-1/2,1/2⟩
  Wrong relative signs: the sign is reversed on |-1/2,1/2⟩, but not on |1/2,-1/2⟩.
Dee: rejected
  Read as: 1/2 |1/2,-1/2⟩ - 1/2 |-1/2,1/2⟩
  Wrong scaling: the coefficients are √(1/2) times the size they should be.
    Their squares add to 1/2, and not to 1.
Eve: rejected
  Read as: √(1/2) |1/2,-1/2⟩ - √(1/2) |1/2,1/2⟩
  Forbidden term: |1/2,1/2⟩, because m1 + m2 = 1, but M = 0.
  Missing term: |-1/2,1/2⟩.

2 accepted, 3 rejected, 0 unreadable
```

A `spins J1 J2` line gives the spins, a `state J M` or `product M1 M2` line starts a problem, and a
`NAME: ANSWER` line is one student's answer. Each answer belongs to the spins and the problem above
it, and a sheet may have any number of each. [The fine print](#the-fine-print) has the other rules.

## The commands
| Command | What it prints |
|-|-|
| `spins grade SHEET` | feedback on a class's answers |
| `spins check J1 J2 J M ANSWER` | feedback on one answer for a combined state |
| `spins check-product J1 J2 M1 M2 ANSWER` | feedback on one answer for a product state |
| `spins states J1 J2` | every combined state of two spins |
| `spins derive J1 J2 J M` | a worked derivation of one state, and its measurement probabilities |
| `spins measure J1 J2 J M` | just the state and its probabilities |
| `spins product J1 J2 M1 M2` | a product state as a sum of combined states, and the probability of each J |

A command exits with 1 if any answer isn't accepted, and with 2 if the request is impossible or
malformed.

### Combined states
Given J and M, `measure` prints the state, and says how likely each m1 and m2 is. `derive` shows the
working as well.

```console
$ tmp/spins measure 1 1/2 1/2 -1/2
|J=1/2, M=-1/2⟩ = √(1/3) |0,-1/2⟩ - √(2/3) |-1,1/2⟩

Measuring the z component of each spin gives:
  m1    m2  probability
   0  -1/2  1/3          ≈ 33.33%
  -1   1/2  2/3          ≈ 66.67%
The probabilities add to exactly 1.
```

An impossible request is refused with the reason.

```console
$ tmp/spins derive 1 1/2 1 0
spins: J = 1 is impossible: it must differ from j1 + j2 = 3/2 by a whole number
```

### Product states
Given m1 and m2, `product` says which total spins can be measured, and how likely each is.

```console
$ tmp/spins product 1 1/2 0 -1/2
The combined states of j1 = 1 and j2 = 1/2 with M = -1/2:
  |J=3/2, M=-1/2⟩ = √(2/3) |0,-1/2⟩ + √(1/3) |-1,1/2⟩
  |J=1/2, M=-1/2⟩ = √(1/3) |0,-1/2⟩ - √(2/3) |-1,1/2⟩
Take the coefficient of |0,-1/2⟩ in each:
  |0,-1/2⟩ = √(2/3) |J=3/2, M=-1/2⟩ + √(1/3) |J=1/2, M=-1/2⟩

Measuring the total spin gives:
    J  J(J+1)  probability
  3/2    15/4  2/3          ≈ 66.67%
  1/2     3/4  1/3          ≈ 33.33%
The probabilities add to exactly 1.
```

In an answer to `check-product`, or under a sheet's `product M1 M2`, a ket is `|J,M>`.

```console
$ tmp/spins check-product 1/2 1 1/2 0 '(√2|3/2,1/2> + |1/2,1/2>)/√3'
|1/2,0⟩ = √(2/3) |J=3/2, M=1/2⟩ + √(1/3) |J=1/2, M=1/2⟩
Answer: accepted
```

Both kinds of problem mix freely in a sheet. Signs follow Condon and Shortley, with the spins in the
order given, though printed tables put the larger spin first. An answer that would be accepted only
with the spins exchanged is rejected, and is told so.

```console
$ tmp/spins grade - <<'END'
spins 1/2 1
state 3/2 3/2
Ada: |1/2,1>
product 1/2 0
Ada: √(2/3) |J=3/2, M=1/2> - √(1/3) |J=1/2, M=1/2>
END
For j1 = 1/2 and j2 = 1, |J=3/2, M=3/2⟩ = |1/2,1⟩
Ada: accepted

For j1 = 1/2 and j2 = 1, |1/2,0⟩ = √(2/3) |J=3/2, M=1/2⟩ + √(1/3) |J=1/2, M=1/2⟩
Ada: rejected
  Read as: √(2/3) |J=3/2, M=1/2⟩ - √(1/3) |J=1/2, M=1/2⟩
  Wrong relative signs: the sign is reversed on |J=1/2, M=1/2⟩, but not on |J=3/2, M=1/2⟩.
  These signs would be right with the spins in the other order.

1 accepted, 1 rejected, 0 unreadable
```

## Writing an answer
An answer is a sum of kets in any order. It may use whole numbers, decimals, `sqrt` or `√`, `*`, `/`
and parentheses. A root covers only what comes next, so `√2/3` is always a third of √2, even if the
student meant `√(2/3)`.

Exact values are wanted, and a decimal is taken just as it's written, so a rounded answer is
rejected. An answer is *close* if it has just the right kets, some coefficient has the wrong size,
and every size is within 0.005 of the right one, counting a difference of exactly 0.005. That goes
by value, however the answer is written. In either kind of problem, a close answer is told
`Not exact` in place of `Wrong scaling`.

```console
$ tmp/spins check 1 1/2 1/2 1/2 '0.816|1,-1/2> - 0.577|0,1/2>'
|J=1/2, M=1/2⟩ = √(2/3) |1,-1/2⟩ - √(1/3) |0,1/2⟩
Answer: rejected
  Read as: 102/125 |1,-1/2⟩ - 577/1000 |0,1/2⟩
  Not exact: every size is within 0.005 of the right one, but exact values are wanted.
```

That's its only reason, unless just some of its signs are reversed. Rounding can't explain that, so
`Wrong relative signs` follows.

## The fine print
### Answers
An ambiguous answer is unreadable, so it's neither accepted nor rejected. Two cases are easy to
write by accident.
- Outside a ket, a plus can't be followed at once by any minus, since `+-` may stand for ±. With a
  space between them, `+ -` is a minus, between terms, at the start of an answer and just after `(`.
- `√` or `sqrt` can't be followed by a bare `1`, a `/` and a digit, with or without spaces, since
  `√1/2` may stand for `√(1/2)`. `√2/2`, `√11/6`, `sqrt(1)/2` and `√1/√2` are read as written.

A ket `|J,M>` may also be written as it's printed, `|J=3/2, M=1/2⟩`, in either case and with any
spaces, but with both names and in that order. A named ket is unreadable in `check` and under
`state`, where the kets are `|m1,m2>`.

A minus may be `-`, the typeset `−` or an en dash `–` (U+2013), in an answer, a heading or a
command's numbers. No other dash is a minus, and a name keeps its dashes.

### Comments
In a sheet, a line that starts with `#` is a comment, unless a digit from 0 to 9 follows at once. So
`# 2` and `#Ada: |1,0>` are comments, `#1042: |1,0>` is the answer of student `#1042`, and
`#2 singlet` is a bad line, which refuses the sheet.

### Mistyped headings
If a heading is missed, the answers below it are graded against the wrong problem. So a
`NAME: ANSWER` line refuses the sheet if its answer has no `|`, and ends in two words that are
numbers that a heading could hold. That catches `Stat: 1 -1` and `Problem 2: state 1 -1`, and also a
student who answers `1 0`, but not one who answers `0.707 0.707`.

Some headings are still missed, and in each of these cases the answers below are graded against the
wrong problem:
- `Stat: 1,-1` shows as a student with an unreadable answer.
- `Problem 2: |1,-1>` shows as a rejected student.
- `## Problem 2: state 1 -1` is a comment, and leaves no sign.
- If `cat` joins a sheet that has no final line break to another, the second's heading shows as the
  last student's unreadable answer.

The report starts each problem with a line `For j1 = …`, so check that those are the problems you
set.

### Line endings and encodings
A line ends with LF, CR LF, a lone CR, a vertical tab, a form feed, U+0085, U+2028 or U+2029, in any
mix, and a refusal's line number counts them all. In an answer on the command line, they're spaces.

Save a sheet as UTF-8. A student's name with any byte that isn't valid UTF-8 refuses the sheet. Such
a byte is ignored in a comment, and in an answer it makes just that answer unreadable.

### Large spins
Work grows quickly with the spins. `measure 100 100 100 0` takes about a second, and
`measure 500 500 500 0` a minute or two. A product state needs a derivation for every J, so
`product 25 25 0 0` takes about three seconds, and `product 80 80 0 0` about two minutes.

A repeated heading repeats its derivation, so with large spins it pays to put all of a problem's
answers under one heading.

## How sure it is
Some of the program is proved for every input, some is checked each time it runs, and the rest is
only tested. `stet prove --thorough` checks the proofs, and `stet test --thorough --scripts` runs
the tests. No proof trusts Go's arithmetic, or needs a fraction to be in lowest terms. None says
that a command finishes.

### What is proved
- A choice of spins, with J and M or with m1 and m2, is refused exactly when it's impossible, or the
  spins add to more than a billion. The rule that's blamed is one that it breaks, and the numbers
  that are given for the reason are right. Reading the numbers, and putting the reason into words,
  are only tested.
- A product state is made from every combined state with M = m1 + m2, and has no other term. Each
  coefficient is exactly the one, sign included, that its ket has in that combined state.
- In either kind of problem, once an answer is read, it's accepted exactly when its coefficients
  have the values of the derived state's, or are all their negatives. Reading it is only tested.
- A reason is found for every rejection, and each is true of the answer as it was read. That every
  reason is then printed, with the right words and numbers, is only tested.
  - A term is called forbidden or missing exactly when it is. If a selection rule is named, the term
    breaks that rule. For a product state, it's the first rule that the term breaks.
  - Relative signs are blamed exactly when some signs match and some are reversed, and the right
    kets are named as each.
  - Every close answer is rejected as not exact, and no other answer is. Closeness is judged by a
    formula on the squares of the sizes, with nothing rounded. That the formula means "within 0.005"
    is only tested, on decimals of up to 1,000 places.
  - Scaling is blamed only if a size is wrong, and the answer isn't close. If a factor is named,
    every term that the answer shares with the state is off by that factor. If the terms are called
    out of proportion, no one factor fits them all, and exactly the wrong sizes are listed.
  - A wrong size goes unmentioned only if the answer has forbidden or missing terms, its other terms
    are in proportion, and all its squares add to one. That such an answer is never blamed for
    scaling is only tested.
- The verdict that a student reads, whether accepted, rejected or unreadable, is the one that's
  counted. `check` and `check-product` print it, and choose the exit code 0 just if it's accepted.
- Once a sheet is read, `grade` checks every answer against its own problem's state, and prints the
  feedback beside that student's name. Its last line counts the verdicts, and it chooses the exit
  code 0 just if all are accepted. That each answer is reported and counted exactly once, in order
  and under its own problem, is only tested.

### What is checked as it runs
Every combined state that's derived has to pass three checks, which are proved to let nothing else
through. If one ever failed, the program would stop without printing that state.
- Its squared coefficients add to exactly one, and it has no term that a selection rule forbids.
- Applying J² multiplies it by J(J+1), so it has no wrong relative sign or weight.
- The term with the highest m1 is positive.

Only the true Clebsch-Gordan coefficients pass all of those. That's textbook physics, as is the
formula for J², and neither is proved here.

Two more things are checked on every call: that a product state's squared coefficients add to
exactly one, and that the factor for wrong scaling keeps its value when Go reduces it.

### What is only tested
- No proof says that a derivation passes its checks. Its result is compared with Racah's formula for
  every state of spins up to 4, and a few up to 50.
- The printing of states, working and probabilities is tested against lines that are made from
  Racah's formula. That covers every line of `derive` and `product` for spins up to 5/2, and a few
  derivations for spins up to 7.
- It's proved that an answer is compared exactly with the product state's terms, each times
  (-1)^(j1+j2-J). That this is the state of the exchanged spins, and that the student is told so,
  are only tested, on every choice of signs for spins up to 2.
- What a written answer means, and whether it's ambiguous, are tested on generated answers whose
  exact values are worked out separately.
- Reading a sheet is tested on written and generated sheets. That covers where its lines end, which
  are comments, mistyped headings or answers, whose and for which problem the answers are, and what
  happens to bytes that aren't UTF-8.
- Generated answers and sheets are used to test that other kinds of line ending, space or minus, and
  invisible characters in an answer, change no feedback.
- The way from the command line to each command, and from the code that it chooses to the exit, is
  tested by running the whole program.
- The words of refusals and of feedback are tested against plain models, for small spins and for
  over a thousand answers to one problem. Whole sheets are generated and graded too.
- Go's arithmetic is tested, and so is its returning lowest terms, which reading and printing rely
  on.
