# Reviews

## 2027-01-08, of 32d1348
**No bug was found.**

### What was tried
- 56,700 answers to all 4,050 problems of both kinds with spins up to 4, against a separate model
  that uses Racah's formula. They were right, reversed, rescaled, rounded, 0.005 off give or take
  10⁻³⁰, or had a term added or dropped, and were written in many ways. Every verdict agreed, and so
  did the kinds of reason. 8,886 were close, and 2,208 suited the other order of the spins.
- Odd answers: ones that look like options, `±` in several spellings, invisible characters, bytes
  that aren't UTF-8, huge kets, nesting at the limit and a million deep, 10,000 terms and 20,000 digits.
- Spins of 0, spins that add to a billion and just over, and the times that README.md gives.
- Sheets that were doubled, joined, cut short, in UTF-16, or had other line endings or mistyped
  headings. Sheets through a link or a slow pipe, the output piped back in, and a full disk.

### For the owner to decide
These follow the rules as they're written, or fall outside them, but could hurt a user. Worst first.
The sheets all begin with `spins 1/2 1/2` and `state 1 1`.

1. **A comment can hide students, if it ends in an unusual line break.** Only LF and CR LF end a
   line, which no page says. `Ada: |1/2,1/2>\n# late\rBen: |-1/2,-1/2>\rCy: |-1/2,-1/2>\r` prints
   `1 accepted, 0 rejected, 0 unreadable` and exits with 0, with no word of Ben or Cy, who are wrong.
   U+2028, U+2029, U+0085, a vertical tab and a form feed do the same as that lone CR, and a heading
   can be hidden too. It takes mixed endings, as from pasting, since a sheet with only CRs is
   refused. Should such a break end the line, or refuse the sheet?
2. **Some natural headings still pass for students.** After each of these, `Ada: |-1/2,-1/2>` is
   right, but is rejected against the problem before. README.md names this gap, but it's wider than
   its example suggests.
   - `Problem 2: |1,-1>` and `Next state: |1,-1>` show as *rejected* students. The totals say
     `0 unreadable`, so the sign that README.md says to look for isn't there.
   - `2. state 1 -1:`, `Problem 2 (state 1 -1):`, `Problem 2: J=1, M=-1` and
     `Problem 2: state 1 -1.` show as unreadable answers.
3. **A close answer with only some signs reversed gets two reasons, where the ticket on rounding
   asks for one.** `check 1/2 1/2 0 0 '.707(|1/2,-1/2>+|-1/2,1/2>)'` prints `Not exact` and then
   `Wrong relative signs`. Both are true. This is the open question in NOTES.md.

These gaps are already settled, and behave as they're described:
- `check 1 1/2 1/2 1/2 '√2/3|1,-1/2> - √(1/3)|0,1/2>'` is rejected as out of proportion, though the
  student surely meant `√(2/3)`.
- A student `#A12` is skipped as a comment, and one who answers `1 0` refuses the whole sheet.
- Work has no limit. `measure 500 500 1000 -1000` takes two minutes to reach a single ket. An answer
  of 14 kB, with 1,000 kets in parentheses and then `*1` 3,000 times, holds up a sheet for 20 seconds.

## 2027-01-08, of ed1f553
This review looked where the one above didn't. **It found two small bugs,** both in reading an answer.
The sheets below begin with `spins 1/2 1/2` and `state 1 1`, unless they give their own spins.

### Bugs
1. **A right answer that starts with `+ -` is unreadable.** A script that prints `+ ` before every
   term would write one.
   - Input: `check 1/2 1/2 0 0 '+ -√(1/2)|1/2,-1/2> + √(1/2)|-1/2,1/2>'`
   - Right answer: `accepted (every sign is reversed, which is the same state)`, and exit code 0.
     README.md says that "`+ -` is a minus", with no exception. The same terms in the other order,
     `+ √(1/2)|-1/2,1/2> + -√(1/2)|1/2,-1/2>`, are accepted.
   - What it did: `unreadable at character 3 of the answer: expected a number, a square root or a
     ket`, and exit code 1. It's also unreadable in a sheet, and just after a `(`, as in
     `check-product 1/2 1/2 -1/2 1/2 '(+ -|0,0> + |1,0>)/√2'`.
2. **An unusual space or an invisible character after a name's colon moves a mistake's position.**
   No grade changes.
   - Input: the sheet `Ada: x\nBen:\u{a0}x\nCy:\u{200b} x\n`, whose three answers look the same.
   - Right answer: all three are unreadable at character 1. NOTES.md says that any kind of space is a
     space, and that an invisible character is ignored.
   - What it did: Ada is told character 1, but Ben and Cy are told character 2.

### What was tried
Nothing else went wrong in any of these.
- The commands that only print, against a separate model that uses Racah's formula. That was 9,379
  lines of `states`, for all spins up to 6 and a few up to 101/2, and 300 random problems each for
  `derive`, `measure` and `product`, with spins up to 15, including working and percentages.
- 116,175 answers with random typing mistakes. None panicked, and each was reported once, in order.
  The 4,134 readable ones had the values that a separate evaluator gave them.
- The same answers through the builds from before the last two tickets. Only close ones changed.
- 600 printed states given back as answers, which were all accepted, and 3,522 `Read as:` lines,
  which all got the same feedback again.
- Numbers on both sides of powers of two, up to 2²⁶²¹⁴⁵, on their way to Go and back.
- Go's process killed or paused during a class of 30,000, its folder missing, one core, and twelve
  runs at once. The program moved, reached through a link, and run with no environment or no input.

### For the owner to decide
These follow the rules as they're written, or fall outside them. Worst first. The three points of the
review above are still open.

1. **Two more ways to lose a heading, and misgrade those below it.**
   - A Markdown heading is a comment, so it leaves no sign at all. After `## Problem 2: state 1 -1`,
     `Ben: |1/2,1/2>` is wrong, but is accepted, with exit code 0.
   - If `cat` joins two sheets, and the first has no final line break, the second's heading joins an
     answer. `Ada: |1/2,1/2>spins 1 1` shows only as Ada's unreadable answer, and a `state 1 1` below
     it is graded for the old spins. Should an answer that ends in a heading refuse the sheet?
2. **A sheet that isn't UTF-8 can lose its names, with no warning.** In Windows-1251,
   `Иван: |1/2,1/2>` and `Олег: |-1/2,-1/2>` give `����: accepted` and `����: rejected`, so only their
   order tells them apart. Should such a name refuse the sheet?
3. **An en dash isn't a minus,** though word processors turn ` - ` into ` – ` as one types.
   `check 1/2 1/2 0 0 '(|1/2,-1/2> – |-1/2,1/2>)/√2'` is unreadable, with ``expected `)` ``, which
   doesn't point the student to the dash. The typeset minus `−` is read.
4. **A repeated heading costs its whole derivation again,** as in a sheet that's laid out by student.
   Sixty answers to `spins 25 25` and `product 0 0` take 1 second under one heading, and 103 seconds
   with a heading each. Usual spins are fine: 300 such headings for spins of 9/2 take 2 seconds.
