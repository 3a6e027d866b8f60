// How an answer is read, on the command line and in a sheet.
import random
import server/scenarios { run_command }
import /src/half
import /src/pasting
import /src/written
import ./tool { not_accepted, printed, singlet, unreadable, with_tool }

test "each unreadable answer is told of its first mistake, in either kind of problem"
    with scenarios {
  input = """
    spins 1 1
    state 2 2
    Ada: 1/2√4|1,1>
    Ben: √2|1,1> + √3|1,1>
    Cy: |1,1>/0 +- |0,0>
    Dee: |1,1> + 1
    Eve: 0|0,0> + + |1,1>
    product 1 1
    Ada: |M=2, J=2>
    Ben: 1
    """
  expected = """
    For j1 = 1 and j2 = 1, |J=2, M=2⟩ = |1,1⟩
    Ada: unreadable at character 4 of the answer: a/b c is ambiguous, so write a/(b c) or (a/b) c
    Ben: unreadable at character 11 of the answer: the coefficients of |1,1⟩ don't add to a single root
    Cy: unreadable at character 6 of the answer: can't divide by zero
    Dee: unreadable at character 9 of the answer: this term has no ket
    Eve: accepted

    For j1 = 1 and j2 = 1, |1,1⟩ = |J=2, M=2⟩
    Ada: unreadable at character 2 of the answer: expected J and then M, as in |3/2,1/2> or |J=3/2, M=1/2>
    Ben: unreadable at character 2 of the answer: expected a ket, such as |J=3/2, M=1/2>

    1 accepted, 0 rejected, 6 unreadable
    """
  with_tool(() => {
    expect run_command("grade -", input: input) == not_accepted(expected)
  })
}

// Signs

test "an answer may start with + -" with scenarios {
  with_tool(() => {
    expect run_command("check 1/2 1/2 0 0 '+ -√(1/2)|1/2,-1/2> + √(1/2)|-1/2,1/2>'")
      == printed("{singlet}\nAnswer: accepted (every sign is reversed, which is the same state)")
  })
}

test "grade reads + - at the start of any sum, but not +- or - -" with scenarios {
  input = """
    spins 1/2 1/2
    product -1/2 1/2
    Ada: (+ -|0,0> + |1,0>)/√2
    Ben: + -|0,0>/√2 + -|1,0>/√2
    Cy: (+-|0,0> + |1,0>)/√2
    Dee: - -(|1,0> - |0,0>)/√2
    """
  expected = """
    For j1 = 1/2 and j2 = 1/2, |-1/2,1/2⟩ = √(1/2) |J=1, M=0⟩ - √(1/2) |J=0, M=0⟩
    Ada: accepted
    Ben: rejected
      Read as: -√(1/2) |J=0, M=0⟩ - √(1/2) |J=1, M=0⟩
      Wrong relative signs: the sign is reversed on |J=1, M=0⟩, but not on |J=0, M=0⟩.
      These signs would be right with the spins in the other order.
    Cy: unreadable at character 2 of the answer: +- is ambiguous, so write + or -
    Dee: unreadable at character 3 of the answer: expected a number, a square root or a ket

    1 accepted, 1 rejected, 2 unreadable
    """
  with_tool(() => {
    expect run_command("grade -", input: input) == not_accepted(expected)
  })
}

// Ambiguous answers

test "+- doesn't earn the mark" with scenarios {
  with_tool(() => {
    expect run_command("check 1/2 1/2 0 0 '√(1/2)|1/2,-1/2> +- √(1/2)|-1/2,1/2>'")
      == unreadable(singlet, 18, "+- is ambiguous, so write + or -")
  })
}

test "√1/2 isn't blamed for its scaling" with scenarios {
  reason = "√1/b is ambiguous, so write √(1/b)"
  halves = "√1/2|1/2,-1/2> - √1/2|-1/2,1/2>"
  doublet = "|J=1/2, M=1/2⟩ = √(2/3) |1,-1/2⟩ - √(1/3) |0,1/2⟩"
  input = "spins 1/2 1/2\nstate 0 0\nAda: {halves}\nBen: (|1/2,-1/2> - |-1/2,1/2>)/√2"
  with_tool(() => {
    expect run_command("check 1/2 1/2 0 0 '{halves}'") == unreadable(singlet, 1, reason)
    expect run_command("check 1 1/2 1/2 1/2 '√2/3|1,-1/2> - sqrt 1 / 3|0,1/2>'")
      == unreadable(doublet, 16, reason)
    expect run_command("grade -", input: input).stdout.lines()[1..] == [
      "Ada: unreadable at character 1 of the answer: {reason}",
      "Ben: accepted",
      "",
      "1 accepted, 0 rejected, 1 unreadable",
    ]
  })
}

test "grade goes on past an ambiguous answer" with scenarios {
  input = """
    spins 1/2 1/2
    state 0 0
    Ada: √2/2|1/2,-1/2> + -√1/√2|-1/2,1/2>
    Ben: (|1/2,-1/2>+−|-1/2,1/2>)/√2
    Cy: 0.707 0.707
    Dee: √2*sqrt(1)/2*(|1/2,-1/2> - |-1/2,1/2>)
    """
  expected = """
    For j1 = 1/2 and j2 = 1/2, {singlet}
    Ada: accepted
    Ben: unreadable at character 12 of the answer: +- is ambiguous, so write + or -
    Cy: unreadable at character 7 of the answer: expected +, - or the end of the answer
    Dee: accepted

    2 accepted, 0 rejected, 2 unreadable
    """
  with_tool(() => {
    expect run_command("grade -", input: input) == not_accepted(expected)
  })
}

// Kets

test "check can't read a named ket" with scenarios {
  with_tool(() => {
    expect run_command("check 1/2 1/2 0 0 '|J=0, M=0>'")
      == unreadable(singlet, 2, "m {half.requirement}")
  })
}

// Pasted text

test "a word processor's en dash is a minus" with scenarios {
  expected = """
    |J=1, M=-1⟩ = |-1/2,-1/2⟩
    Answer: accepted (every sign is reversed, which is the same state)
    """
  with_tool(() => {
    expect run_command("check 1/2 1/2 0 0 '(|1/2,-1/2> – |-1/2,1/2>)/√2'")
      == printed("{singlet}\nAnswer: accepted")
    expect run_command("check 1/2 1/2 1 –1 '–|–1/2,\u{2028}–1/2>'") == printed(expected)
  })
}

test "in a sheet, an en dash is a minus outside a name, and an em dash isn't" with scenarios {
  input = """
    spins 1/2 1/2
    state 0 0
    Ada: (|1/2,-1/2> – |-1/2,1/2>)/√2
    Ben: (|1/2,-1/2>+–|-1/2,1/2>)/√2
    Cy: (|1/2,-1/2> — |-1/2,1/2>)/√2
    state 1 –1
    Dee–Ann: |–1/2,−1/2>
    """
  expected = """
    For j1 = 1/2 and j2 = 1/2, {singlet}
    Ada: accepted
    Ben: unreadable at character 12 of the answer: +- is ambiguous, so write + or -
    Cy: unreadable at character 13 of the answer: expected `)`

    For j1 = 1/2 and j2 = 1/2, |J=1, M=-1⟩ = |-1/2,-1/2⟩
    Dee–Ann: accepted

    2 accepted, 0 rejected, 2 unreadable
    """
  with_tool(() => {
    expect run_command("grade -", input: input) == not_accepted(expected)
  })
}

test "answers that look alike are told the same position" with scenarios {
  input = """
    spins 1/2 1/2
    state 1 1
    Ada: x
    Ben:\u{a0}x
    Cy:\u{200b} x
    Dee: |1/2,1/2
    Eve: |1/2,1/2\u{a0}\u{200b}
    Fay: \u{a0}
    """
  expected = """
    For j1 = 1/2 and j2 = 1/2, |J=1, M=1⟩ = |1/2,1/2⟩
    Ada: unreadable at character 1 of the answer: expected a number, a square root or a ket
    Ben: unreadable at character 1 of the answer: expected a number, a square root or a ket
    Cy: unreadable at character 1 of the answer: expected a number, a square root or a ket
    Dee: unreadable at character 9 of the answer: expected `>`
    Eve: unreadable at character 9 of the answer: expected `>`
    Fay: unreadable at character 1 of the answer: expected a number, a square root or a ket

    0 accepted, 0 rejected, 6 unreadable
    """
  with_tool(() => {
    expect run_command("grade -", input: input) == not_accepted(expected)
  })
}

test "spaces at the ends of an answer still count on the command line" with scenarios {
  space = each(" ", "\u{a0}", "\u{200b} ", "\n", "\u{2028}")
  with_tool(() => {
    expect run_command("check 1/2 1/2 0 0 '{space}|1/2,1/2{space}'")
      == unreadable(singlet, 11, "expected `>`")
  })
}

test "a pasted answer in a sheet gets the feedback that check gives it as typed" (seed: u64)
    with scenarios {
  var rng = random.new(seed)
  chars = written.any_answer(edit rng, 2).text.char_list()

  // One that's cut short may be told of its very end.
  kept = if rng.below(2) == 0 { chars.size } else { rng.below(chars.size) }
  typed = chars[..kept].map(char => "{char}").join("").trim()
  padded = " ".repeat(rng.below(3)) + typed + " ".repeat(rng.below(3))
  lines: List<Text> = ["spins 1 3/2", "state 3/2 1/2", "Ada:" + pasting.lookalike(edit rng, padded)]
  input = pasting.join_lines(edit rng, lines)
  with_tool(() => {
    checked = run_command("check 1 3/2 3/2 1/2 -- '{typed}'")
    graded = run_command("grade -", input: input)
    expect graded.stdout.contains(checked.stdout.replace("\nAnswer: ", "\nAda: ") + "\n")
    expect checked.stdout != "" and graded.exit_code == checked.exit_code
  })
}
