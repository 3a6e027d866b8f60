# spins

Adds two quantum spins exactly. It derives each combined state by stepwise lowering, keeping every
Clebsch-Gordan coefficient as the signed square root of a fraction, and checks students' expansions
against it. Go's math/big does the arithmetic on those fractions, in a sandbox.

Build it with `stet build -o tmp/spins`, which needs Go and a C compiler. If you move the program,
keep the folder spins.foreign beside it.

| Command | What it prints |
|-|-|
| `spins states J1 J2` | every combined state of two spins |
| `spins derive J1 J2 J M` | a worked derivation of one state, and its measurement probabilities |
| `spins measure J1 J2 J M` | just the state and its probabilities |
| `spins check J1 J2 J M ANSWER` | feedback on one answer |
| `spins grade SHEET` | feedback on a class's answers, from a file, or `-` for standard input |

It exits with 1 if any answer isn't accepted, and with 2 if the request is impossible or malformed.

```console
$ tmp/spins measure 1 1/2 1/2 -1/2
|J=1/2, M=-1/2⟩ = √(1/3) |0,-1/2⟩ - √(2/3) |-1,1/2⟩

Measuring the z component of each spin gives:
  m1    m2  probability
   0  -1/2  1/3          ≈ 33.33%
  -1   1/2  2/3          ≈ 66.67%
The probabilities add to exactly 1.
```

```console
$ tmp/spins derive 1 1/2 1 0
spins: J = 1 is impossible: it must differ from j1 + j2 = 3/2 by a whole number
```

## Checking answers
A sheet has `spins J1 J2` lines, `state J M` lines and `NAME: ANSWER` lines. Each answer belongs to
the spins and the state above it. A line that starts with `#` is a comment.

```console
$ tmp/spins grade - <<'END'
spins 1/2 1/2
state 0 0
Ada: (|1/2,-1/2> - |-1/2,1/2>) / sqrt(2)
Ben: sqrt(1/2)|-1/2,1/2> - sqrt(1/2)|1/2,-1/2>
Cy: (|1/2,-1/2> + |-1/2,1/2>) / sqrt(2)
Dee: 1/2 |1/2,-1/2> - 1/2 |-1/2,1/2>
Eve: (|1/2,-1/2> - |1/2,1/2>) / √2
END
For j1 = 1/2 and j2 = 1/2, |J=0, M=0⟩ = √(1/2) |1/2,-1/2⟩ - √(1/2) |-1/2,1/2⟩
Ada: accepted
Ben: accepted (every sign is reversed, which is the same state)
Cy: rejected
  Read as: √(1/2) |1/2,-1/2⟩ + √(1/2) |-1/2,1/2⟩
  Wrong relative signs: the sign is reversed on |-1/2,1/2⟩, but not on |1/2,-1/2⟩.
Dee: rejected
  Read as: 1/2 |1/2,-1/2⟩ - 1/2 |-1/2,1/2⟩
  Wrong scaling: the coefficients are √(1/2) times the size they should be.
    Their squares add to 1/2, and not to 1.
Eve: rejected
  Read as: √(1/2) |1/2,-1/2⟩ - √(1/2) |1/2,1/2⟩
  Forbidden term: |1/2,1/2⟩, because m1 + m2 = 1, but M = 0.
  Missing term: |-1/2,1/2⟩.

2 accepted, 3 rejected, 0 unreadable
```

An answer is a sum of kets, `|m1,m2>`, in any order. It may use whole numbers, decimals, `sqrt` or
`√`, `*`, `/` and parentheses. A root covers only what comes next, so `√2/3` isn't `√(2/3)`.

Work grows quickly with the spins. `measure 100 100 100 0` takes about a second, and
`measure 500 500 500 0` about a minute.

## How sure it is
**Proved:**
- A choice of spins, J and M is refused exactly when it's impossible, or the spins add to more than
  a billion. When J or M is refused, the rule that's blamed is one that it breaks.
- Once an answer is read, it's accepted exactly when its coefficients are the derived state's, or
  are all their negatives. That equal numbers are always read as the same fraction is only tested.
- An answer with one coefficient right and another negated is rejected for its relative signs.
- Every rejection has a reason, and lists exactly the terms that are extra or missing.

**Checked on every derived state:** its squared coefficients add to exactly one, and it has no term
that a selection rule forbids. The check is proved right and doesn't trust Go. If it ever failed,
the program would stop without printing that state.

**Only tested:** that the derived coefficients are the true ones, against Racah's formula for every
state of spins up to 4 and a few up to 50. So are Go's arithmetic, reading answers and sheets, the
diagnosis of wrong scaling, which signs are called reversed, and all of the printed text.
