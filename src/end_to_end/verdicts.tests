// What students are told of their answers, and how `grade` counts them.
import server/scenarios { run_command }
import ./tool { not_accepted, printed, refused, singlet, with_tool }

// Verdicts and totals

test "grade goes on past an unreadable answer, and counts the outcomes" with scenarios {
  input = """
    spins 1/2 1/2
    state 0 0
    Ada: no idea
    Ben: (|1/2,-1/2> + |-1/2,1/2>) / sqrt(2)
    state 1 -1
    Ada: |-1/2,-1/2>
    Ben: -|-1/2,-1/2>
    """
  expected = """
    For j1 = 1/2 and j2 = 1/2, |J=0, M=0⟩ = √(1/2) |1/2,-1/2⟩ - √(1/2) |-1/2,1/2⟩
    Ada: unreadable at character 1 of the answer: expected a number, a square root or a ket
    Ben: rejected
      Read as: √(1/2) |1/2,-1/2⟩ + √(1/2) |-1/2,1/2⟩
      Wrong relative signs: the sign is reversed on |-1/2,1/2⟩, but not on |1/2,-1/2⟩.

    For j1 = 1/2 and j2 = 1/2, |J=1, M=-1⟩ = |-1/2,-1/2⟩
    Ada: accepted
    Ben: accepted (every sign is reversed, which is the same state)

    2 accepted, 1 rejected, 1 unreadable
    """
  with_tool(() => {
    expect run_command("grade -", input: input) == not_accepted(expected)
  })
}

test "both kinds of problem mix in a sheet, and share its totals" with scenarios {
  input = """
    spins 1/2 1/2
    state 1 1
    Ada: |1,1>
    Product: 1/2 1/2
    Ada: |1,1>
    Ben: |J=1, M=1>/2 + |1,1>/2
    state 1 -1
    Ada: |-1/2,-1/2>
    """
  expected = """
    For j1 = 1/2 and j2 = 1/2, |J=1, M=1⟩ = |1/2,1/2⟩
    Ada: rejected
      Read as: |1,1⟩
      Forbidden term: |1,1⟩, because a spin of 1/2 has no m1 = 1.
      Missing term: |1/2,1/2⟩.

    For j1 = 1/2 and j2 = 1/2, |1/2,1/2⟩ = |J=1, M=1⟩
    Ada: accepted
    Ben: accepted

    For j1 = 1/2 and j2 = 1/2, |J=1, M=-1⟩ = |-1/2,-1/2⟩
    Ada: accepted

    3 accepted, 1 rejected, 0 unreadable
    """
  with_tool(() => {
    expect run_command("grade -", input: input) == not_accepted(expected)
  })
}

// Each of these states is a single ket.
table Task | spins: Str | state: Str | name: Str        | answer: Str {
  up       | "1/2 1/2"  | "1 1"      | "|J=1, M=1⟩"     | "|1/2,1/2⟩"
  down     | "1/2 1/2"  | "1 -1"     | "|J=1, M=-1⟩"    | "|-1/2,-1/2⟩"
  first    | "1 1/2"    | "3/2 3/2"  | "|J=3/2, M=3/2⟩" | "|1,1/2⟩"
  second   | "1/2 1"    | "3/2 3/2"  | "|J=3/2, M=3/2⟩" | "|1/2,1⟩"
}

type Attempt = right | negated | copied_from(Task) | blank
type Class = List<(Task, List<Attempt>)> where it.size <= 6

// Returns what's handed in, and the first line of what should be said about it.
fn hand_in(task: Task, attempt: Attempt) -> (Text, Text) {
  match attempt {
    :right => (task.answer, "accepted")
    :negated => ("-{task.answer}", "accepted (every sign is reversed, which is the same state)")
    :copied_from(other) => (other.answer, if other == task { "accepted" } else { "rejected" })
    :blank =>
      ("", "unreadable at character 1 of the answer: expected a number, a square root or a ket")
  }
}

test "each student's verdict, the totals and the exit code follow the sheet" (class: Class)
    with scenarios {
  var input = "", spins = "", expected = List<Text>(), verdicts = List<Text>()
  for (task, attempts) in class {
    if task.spins != spins { input.add("spins {task.spins}\n") }
    spins = task.spins
    input.add("state {task.state}\n")
    expected.push("For j1 = {spins.replace(" ", " and j2 = ")}, {task.name} = {task.answer}")
    for attempt in attempts {
      (answer, verdict) = hand_in(task, attempt)
      input.add("Student {verdicts.size}: {answer}\n")
      expected.push("Student {verdicts.size}: {verdict}")
      verdicts.push(verdict)
    }

    expected.push("")
  }

  accepted = verdicts.count(verdict => verdict.starts_with("accepted"))
  rejected = verdicts.count(verdict => verdict.starts_with("rejected"))
  unreadable = verdicts.count(verdict => verdict.starts_with("unreadable"))
  expected.push("{accepted} accepted, {rejected} rejected, {unreadable} unreadable")

  with_tool(() => {
    result = run_command("grade -", input: input)
    if verdicts.is_empty() {
      expect result == refused("the sheet has no answers")
    } else {
      unindented = result.stdout.lines().filter(line => not line.starts_with("  "))
      expect unindented.join("\n") == expected.join("\n")
      expect result.exit_code == if accepted == verdicts.size { 0 } else { 1 }
    }
  })
}

// Product states

test "check-product prints the right sum and the feedback" with scenarios {
  answer = "√(8/15)|j=3/2, m=1/2> - |1/2,1/2>/√6 - √(3/10) |J=5/2, M=1/2⟩"
  expected = """
    |-1/2,1⟩ = √(3/10) |J=5/2, M=1/2⟩ - √(8/15) |J=3/2, M=1/2⟩ + √(1/6) |J=1/2, M=1/2⟩
    Answer: accepted (every sign is reversed, which is the same state)
    """
  with_tool(() => {
    expect run_command("check-product 3/2 1 -1/2 1 '{answer}'") == printed(expected)
  })
}

test "grade says why each term is forbidden in a product state" with scenarios {
  input = """
    spins 1 1
    product 0 0
    Ada: (|2,0> + |1,0> - |0,0>)/√3
    Ben: (|3,4> + |0,1> + |2,1> + |2,0>)/2
    Cy: √(2/3)|2,0> + √(1/3)|0,0>
    """
  expected = """
    For j1 = 1 and j2 = 1, |0,0⟩ = √(2/3) |J=2, M=0⟩ - √(1/3) |J=0, M=0⟩
    Ada: rejected
      Read as: √(1/3) |J=2, M=0⟩ + √(1/3) |J=1, M=0⟩ - √(1/3) |J=0, M=0⟩
      Forbidden term: |J=1, M=0⟩, because its coefficient cancels to zero in this state.
      Wrong scaling: the terms are out of proportion.
        |J=2, M=0⟩ should have size √(2/3), and not √(1/3).
    Ben: rejected
      Read as: 1/2 |J=3, M=4⟩ + 1/2 |J=0, M=1⟩ + 1/2 |J=2, M=1⟩ + 1/2 |J=2, M=0⟩
      Forbidden term: |J=3, M=4⟩, because these spins can't add to J = 3.
      Forbidden term: |J=0, M=1⟩, because a spin of 0 has no M = 1.
      Forbidden term: |J=2, M=1⟩, because m1 + m2 = 0, but M = 1.
      Missing term: |J=0, M=0⟩.
    Cy: rejected
      Read as: √(2/3) |J=2, M=0⟩ + √(1/3) |J=0, M=0⟩
      Wrong relative signs: the sign is reversed on |J=0, M=0⟩, but not on |J=2, M=0⟩.

    0 accepted, 3 rejected, 0 unreadable
    """
  with_tool(() => {
    expect run_command("grade -", input: input) == not_accepted(expected)
  })
}

test "grade notices spins that were taken in the wrong order" with scenarios {
  input = """
    spins 1/2 1
    product 1/2 0
    Ada: (√2|3/2,1/2> + |1/2,1/2>)/√3
    Ben: √(2/3)|3/2,1/2> - √(1/3)|1/2,1/2>
    Cy: √2|3/2,1/2> - |1/2,1/2>
    Dee: 2/3|3/2,1/2> + 1/3|1/2,1/2>
    """
  expected = """
    For j1 = 1/2 and j2 = 1, |1/2,0⟩ = √(2/3) |J=3/2, M=1/2⟩ + √(1/3) |J=1/2, M=1/2⟩
    Ada: accepted
    Ben: rejected
      Read as: √(2/3) |J=3/2, M=1/2⟩ - √(1/3) |J=1/2, M=1/2⟩
      Wrong relative signs: the sign is reversed on |J=1/2, M=1/2⟩, but not on |J=3/2, M=1/2⟩.
      These signs would be right with the spins in the other order.
    Cy: rejected
      Read as: √2 |J=3/2, M=1/2⟩ - |J=1/2, M=1/2⟩
      Wrong scaling: the coefficients are √3 times the size they should be.
        Their squares add to 3, and not to 1.
      Wrong relative signs: the sign is reversed on |J=1/2, M=1/2⟩, but not on |J=3/2, M=1/2⟩.
    Dee: rejected
      Read as: 2/3 |J=3/2, M=1/2⟩ + 1/3 |J=1/2, M=1/2⟩
      Wrong scaling: the terms are out of proportion.
        |J=3/2, M=1/2⟩ should have size √(2/3), and not 2/3.
        |J=1/2, M=1/2⟩ should have size √(1/3), and not 1/3.

    1 accepted, 3 rejected, 0 unreadable
    """
  with_tool(() => {
    expect run_command("grade -", input: input) == not_accepted(expected)
  })
}

// Close answers

test "rounded decimals are only inexact" with scenarios {
  answer = "0.816|1,-1/2> - 0.577|0,1/2>"
  expected = """
    |J=1/2, M=1/2⟩ = √(2/3) |1,-1/2⟩ - √(1/3) |0,1/2⟩
    Answer: rejected
      Read as: 102/125 |1,-1/2⟩ - 577/1000 |0,1/2⟩
      Not exact: every size is within 0.005 of the right one, but exact values are wanted.
    """
  with_tool(() => {
    expect run_command("check 1 1/2 1/2 1/2 '{answer}'") == not_accepted(expected)
  })
}

test "dividing by a rounded root is only inexact" with scenarios {
  answer = "(|1/2,-1/2> + |-1/2,1/2>)/1.414"
  expected = """
    |J=1, M=0⟩ = √(1/2) |1/2,-1/2⟩ + √(1/2) |-1/2,1/2⟩
    Answer: rejected
      Read as: 500/707 |1/2,-1/2⟩ + 500/707 |-1/2,1/2⟩
      Not exact: every size is within 0.005 of the right one, but exact values are wanted.
    """
  with_tool(() => {
    expect run_command("check 1/2 1/2 1 0 '{answer}'") == not_accepted(expected)
  })
}

test "a product state's answer may mix exact and rounded coefficients" with scenarios {
  answer = "√(2/3)|J=3/2, M=-1/2> + 0.58|J=1/2, M=-1/2>"
  expected = """
    |0,-1/2⟩ = √(2/3) |J=3/2, M=-1/2⟩ + √(1/3) |J=1/2, M=-1/2⟩
    Answer: rejected
      Read as: √(2/3) |J=3/2, M=-1/2⟩ + 29/50 |J=1/2, M=-1/2⟩
      Not exact: every size is within 0.005 of the right one, but exact values are wanted.
    """
  with_tool(() => {
    expect run_command("check-product 1 1/2 0 -1/2 '{answer}'") == not_accepted(expected)
  })
}

test "a close answer with only some signs reversed is told of both mistakes" with scenarios {
  expected = """
    {singlet}
    Answer: rejected
      Read as: 707/1000 |1/2,-1/2⟩ + 707/1000 |-1/2,1/2⟩
      Not exact: every size is within 0.005 of the right one, but exact values are wanted.
      Wrong relative signs: the sign is reversed on |-1/2,1/2⟩, but not on |1/2,-1/2⟩.
    """
  with_tool(() => {
    expect run_command("check 1/2 1/2 0 0 '0.707|1/2,-1/2> + 0.707|-1/2,1/2>'")
      == not_accepted(expected)
  })
}

test "a difference of exactly 0.005 is close, and any more isn't" with scenarios {
  input = """
    spins 3/2 1/2
    state 2 1
    Ada: 0.5|3/2,-1/2> + √(3/4)|1/2,1/2>
    Ben: 0.505|3/2,-1/2> + √(3/4)|1/2,1/2>
    Cy: 0.495|3/2,-1/2> + √(3/4)|1/2,1/2>
    Dee: 0.50500000000000000001|3/2,-1/2> + √(3/4)|1/2,1/2>
    """
  expected = """
    For j1 = 3/2 and j2 = 1/2, |J=2, M=1⟩ = 1/2 |3/2,-1/2⟩ + √(3/4) |1/2,1/2⟩
    Ada: accepted
    Ben: rejected
      Read as: 101/200 |3/2,-1/2⟩ + √(3/4) |1/2,1/2⟩
      Not exact: every size is within 0.005 of the right one, but exact values are wanted.
    Cy: rejected
      Read as: 99/200 |3/2,-1/2⟩ + √(3/4) |1/2,1/2⟩
      Not exact: every size is within 0.005 of the right one, but exact values are wanted.
    Dee: rejected
      Read as: 50500000000000000001/100000000000000000000 |3/2,-1/2⟩ + √(3/4) |1/2,1/2⟩
      Wrong scaling: the terms are out of proportion.
        |3/2,-1/2⟩ should have size 1/2, and not 50500000000000000001/100000000000000000000.

    1 accepted, 3 rejected, 0 unreadable
    """
  with_tool(() => {
    expect run_command("grade -", input: input) == not_accepted(expected)
  })
}

test "an answer with a forbidden or missing term isn't close" with scenarios {
  input = """
    spins 1/2 1/2
    product 1/2 -1/2
    Ada: 0.71|1,0> + 0.71|0,0>
    Ben: 0.7|1,0> + 0.7|0,0>
    Cy: 0.707|1,0>
    Dee: (|1,0> + |0,0>)/√2 + 0.001|1,1>
    """
  expected = """
    For j1 = 1/2 and j2 = 1/2, |1/2,-1/2⟩ = √(1/2) |J=1, M=0⟩ + √(1/2) |J=0, M=0⟩
    Ada: rejected
      Read as: 71/100 |J=1, M=0⟩ + 71/100 |J=0, M=0⟩
      Not exact: every size is within 0.005 of the right one, but exact values are wanted.
    Ben: rejected
      Read as: 7/10 |J=1, M=0⟩ + 7/10 |J=0, M=0⟩
      Wrong scaling: the coefficients are √(49/50) times the size they should be.
        Their squares add to 49/50, and not to 1.
    Cy: rejected
      Read as: 707/1000 |J=1, M=0⟩
      Missing term: |J=0, M=0⟩.
      Wrong scaling: the coefficients are √(499849/500000) times the size they should be.
        Their squares add to 499849/1000000, and not to 1.
    Dee: rejected
      Read as: √(1/2) |J=1, M=0⟩ + √(1/2) |J=0, M=0⟩ + 1/1000 |J=1, M=1⟩
      Forbidden term: |J=1, M=1⟩, because m1 + m2 = 0, but M = 1.

    0 accepted, 4 rejected, 0 unreadable
    """
  with_tool(() => {
    expect run_command("grade -", input: input) == not_accepted(expected)
  })
}
