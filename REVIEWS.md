# Reviews

## 2027-01-08, of 32d1348
**No bug was found.**

### What was tried
- 56,700 answers to all 4,050 problems of both kinds with spins up to 4, against a separate model
  that uses Racah's formula. They were right, reversed, rescaled, rounded, 0.005 off give or take
  10⁻³⁰, or had a term added or dropped, and were written in many ways. Every verdict agreed, and so
  did the kinds of reason. 8,886 were close, and 2,208 suited the other order of the spins.
- Odd answers: ones that look like options, `±` in several spellings, invisible characters, bytes
  that aren't UTF-8, huge kets, nesting at the limit and a million deep, 10,000 terms and 20,000 digits.
- Spins of 0, spins that add to a billion and just over, and the times that README.md gives.
- Sheets that were doubled, joined, cut short, in UTF-16, or had other line endings or mistyped
  headings. Sheets through a link or a slow pipe, the output piped back in, and a full disk.

### For the owner to decide
These follow the rules as they're written, or fall outside them, but could hurt a user. Worst first.
The sheets all begin with `spins 1/2 1/2` and `state 1 1`.

1. **A comment can hide students, if it ends in an unusual line break.** Only LF and CR LF end a
   line, which no page says. `Ada: |1/2,1/2>\n# late\rBen: |-1/2,-1/2>\rCy: |-1/2,-1/2>\r` prints
   `1 accepted, 0 rejected, 0 unreadable` and exits with 0, with no word of Ben or Cy, who are wrong.
   U+2028, U+2029, U+0085, a vertical tab and a form feed do the same as that lone CR, and a heading
   can be hidden too. It takes mixed endings, as from pasting, since a sheet with only CRs is
   refused. Should such a break end the line, or refuse the sheet?
2. **Some natural headings still pass for students.** After each of these, `Ada: |-1/2,-1/2>` is
   right, but is rejected against the problem before. README.md names this gap, but it's wider than
   its example suggests.
   - `Problem 2: |1,-1>` and `Next state: |1,-1>` show as *rejected* students. The totals say
     `0 unreadable`, so the sign that README.md says to look for isn't there.
   - `2. state 1 -1:`, `Problem 2 (state 1 -1):`, `Problem 2: J=1, M=-1` and
     `Problem 2: state 1 -1.` show as unreadable answers.
3. **A close answer with only some signs reversed gets two reasons, where the ticket on rounding
   asks for one.** `check 1/2 1/2 0 0 '.707(|1/2,-1/2>+|-1/2,1/2>)'` prints `Not exact` and then
   `Wrong relative signs`. Both are true. This is the open question in NOTES.md.

These gaps are already settled, and behave as they're described:
- `check 1 1/2 1/2 1/2 '√2/3|1,-1/2> - √(1/3)|0,1/2>'` is rejected as out of proportion, though the
  student surely meant `√(2/3)`.
- A student `#A12` is skipped as a comment, and one who answers `1 0` refuses the whole sheet.
- Work has no limit. `measure 500 500 1000 -1000` takes two minutes to reach a single ket. An answer
  of 14 kB, with 1,000 kets in parentheses and then `*1` 3,000 times, holds up a sheet for 20 seconds.
