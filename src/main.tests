// These tests run the real main, with the real Go, on a simulated machine.
import printf
import random
import unicode
import server/scenarios { CommandResult, run_command }
import ./end_to_end/tool { not_accepted, printed, refused, singlet, unreadable, with_tool }
import ./plain
import ./sheet { heading_advice, line_advice, order_advice }
import ./written

test "an impossible request prints only its reason" with scenarios {
  with_tool(() => {
    expect run_command("measure 1 1/2 5/2 1/2")
      == refused("J = 5/2 is impossible: it can't exceed j1 + j2 = 3/2")
    expect run_command("states -1/2 1")
      == refused("a spin of -1/2 is impossible: a spin can't be negative")

    third = run_command("states 1/3 1")
    expect third.exit_code == 2 and third.stdout == ""
    expect third.stderr.contains("must be a multiple of 1/2")
  })
}

test "check takes an answer that starts with a minus" with scenarios {
  expected = """
    |J=1, M=1⟩ = |1/2,1/2⟩
    Answer: accepted (every sign is reversed, which is the same state)
    """
  with_tool(() => {
    expect run_command("check 1/2 1/2 1 1 '-|1/2,1/2>'") == printed(expected)
  })
}

// Returns the usual ways to write a number, which is given doubled.
fn spellings(twice: Int) -> List<Text> {
  size = twice.abs()
  decimal = "{size / 2}.{5 * (size % 2)}"
  sizes: List<Text> = [
    plain.halved(size),
    "{size}/2",
    decimal,
    "{decimal}0",
    decimal.trim_prefix("0"),
  ]
  signs = if twice < 0 { ["-", "−", "–"][..] } else { ["", "+"][..] }
  signs.flat_map(sign => sizes.map(digits => "{sign}{digits}"))
}

test "a number means the same in a command, a heading and a ket" with scenarios {
  twice = each(-3..=3)
  j = "{twice.abs()}/2"
  with_tool(() => {
    for m in spellings(twice) {
      checked = run_command("check {j} 0 {j} {m} '|{twice}/2,0>'")
      expect checked.stdout.ends_with("Answer: accepted\n")
      expect run_command("measure {j} 0 {j} {m}") == run_command("measure {j} 0 {j} {twice}/2")

      input = "spins {j} 0\nstate {j} {m}\nAda: |{twice}/2,0>\nBen: |{m},0>"
      expect run_command("grade -", input: input).stdout.contains("Ada: accepted\nBen: accepted\n")
    }
  })
}

test "check exits with 1 unless the answer is accepted" with scenarios {
  with_tool(() => {
    expect run_command("check 1 1 1 1 '(|1,0> + |0,1>)/sqrt(2)'").exit_code == 1
    expect run_command("check 1 1 1 1 unsure").exit_code == 1
  })
}

test "check doesn't exit with 0 for an answer of --help" with scenarios {
  with_tool(() => {
    expect run_command("check 1 1 1 1 --help")
      == refused("no answer was checked. For help, run just `spins check --help`")
  })
}

test "no answer that looks like an option exits with 0" with scenarios {
  letters = "abcdefghijklmnopqrstuvwxyzHV?".char_list().map(letter => "{letter}")
  (command, dashes) = (each("check", "check-product"), each("", "-", "--"))
  with_tool(
    () => for name in letters + ["help", "version", "completions", "hh", "help=1"] {
      answer = "{dashes}{name}"
      exit_code = if answer is "-h" | "-help" | "--help" { 2 } else { 1 }
      expect run_command("{command} 1 1 1 -1 '{answer}'").exit_code == exit_code
      expect run_command("{command} 1 1 1 -1 -- '{answer}'").exit_code == 1

      // A script may have left the answer unquoted.
      expect run_command("{command} 1 1 1 -1 '|0,0>' '{answer}'").exit_code == 2
    }
  )
}

test "help is printed when that's all that's asked for" with scenarios {
  request = each(
    "--help",
    "help",
    "help check",
    "check -h",
    "check --help",
    "check-product -h",
    "derive 1 1 --help",
  )
  with_tool(() => {
    result = run_command(request)
    expect result.exit_code == 0 and result.stdout.starts_with("usage: spins ")
  })
}

test "grade goes on past an unreadable answer, and counts the outcomes" with scenarios {
  input = """
    spins 1/2 1/2
    state 0 0
    Ada: no idea
    Ben: (|1/2,-1/2> + |-1/2,1/2>) / sqrt(2)
    state 1 -1
    Ada: |-1/2,-1/2>
    Ben: -|-1/2,-1/2>
    """
  expected = """
    For j1 = 1/2 and j2 = 1/2, |J=0, M=0⟩ = √(1/2) |1/2,-1/2⟩ - √(1/2) |-1/2,1/2⟩
    Ada: unreadable at character 1 of the answer: expected a number, a square root or a ket
    Ben: rejected
      Read as: √(1/2) |1/2,-1/2⟩ + √(1/2) |-1/2,1/2⟩
      Wrong relative signs: the sign is reversed on |-1/2,1/2⟩, but not on |1/2,-1/2⟩.

    For j1 = 1/2 and j2 = 1/2, |J=1, M=-1⟩ = |-1/2,-1/2⟩
    Ada: accepted
    Ben: accepted (every sign is reversed, which is the same state)

    2 accepted, 1 rejected, 1 unreadable
    """
  with_tool(() => {
    expect run_command("grade -", input: input) == not_accepted(expected)
  })
}

// Each of these states is a single ket.
table Task | spins: Str | state: Str | name: Str        | answer: Str {
  up       | "1/2 1/2"  | "1 1"      | "|J=1, M=1⟩"     | "|1/2,1/2⟩"
  down     | "1/2 1/2"  | "1 -1"     | "|J=1, M=-1⟩"    | "|-1/2,-1/2⟩"
  first    | "1 1/2"    | "3/2 3/2"  | "|J=3/2, M=3/2⟩" | "|1,1/2⟩"
  second   | "1/2 1"    | "3/2 3/2"  | "|J=3/2, M=3/2⟩" | "|1/2,1⟩"
}

type Attempt = right | negated | copied_from(Task) | blank
type Class = List<(Task, List<Attempt>)> where it.size <= 6

// Returns what's handed in, and the first line of what should be said about it.
fn hand_in(task: Task, attempt: Attempt) -> (Text, Text) {
  match attempt {
    :right => (task.answer, "accepted")
    :negated => ("-{task.answer}", "accepted (every sign is reversed, which is the same state)")
    :copied_from(other) => (other.answer, if other == task { "accepted" } else { "rejected" })
    :blank =>
      ("", "unreadable at character 1 of the answer: expected a number, a square root or a ket")
  }
}

test "each student's verdict, the totals and the exit code follow the sheet" (class: Class)
    with scenarios {
  var input = "", spins = "", expected = List<Text>(), verdicts = List<Text>()
  for (task, attempts) in class {
    if task.spins != spins { input.add("spins {task.spins}\n") }
    spins = task.spins
    input.add("state {task.state}\n")
    expected.push("For j1 = {spins.replace(" ", " and j2 = ")}, {task.name} = {task.answer}")
    for attempt in attempts {
      (answer, verdict) = hand_in(task, attempt)
      input.add("Student {verdicts.size}: {answer}\n")
      expected.push("Student {verdicts.size}: {verdict}")
      verdicts.push(verdict)
    }

    expected.push("")
  }

  accepted = verdicts.count(verdict => verdict.starts_with("accepted"))
  rejected = verdicts.count(verdict => verdict.starts_with("rejected"))
  unreadable = verdicts.count(verdict => verdict.starts_with("unreadable"))
  expected.push("{accepted} accepted, {rejected} rejected, {unreadable} unreadable")

  with_tool(() => {
    result = run_command("grade -", input: input)
    if verdicts.is_empty() {
      expect result == refused("the sheet has no answers")
    } else {
      unindented = result.stdout.lines().filter(line => not line.starts_with("  "))
      expect unindented.join("\n") == expected.join("\n")
      expect result.exit_code == if accepted == verdicts.size { 0 } else { 1 }
    }
  })
}

test "grade reads a file whose comment has a byte that isn't UTF-8" with scenarios {
  with_tool(() => {
    scenarios.write_file("class", concat(["spins 0 0\nstate 0 0\n# Zo", [0xeb], "\nZoë: |0,0>"]))
    result = run_command("grade class")
    expect result.exit_code == 0 and result.stdout.contains("Zoë: accepted\n")
  })
}

const encoding_advice = "this name isn't UTF-8, so save the sheet as UTF-8"

test "a name that isn't UTF-8 refuses the sheet" with scenarios {
  // These are Иван and Олег in Windows-1251, and Zoë in Latin-1.
  russian = concat([
    "spins 1/2 1/2\nstate 1 1\n",
    [0xc8, 0xe2, 0xe0, 0xed],
    ": |1/2,1/2>\n",
    [0xce, 0xeb, 0xe5, 0xe3],
    ": |-1/2,-1/2>\n",
  ])
  with_tool(() => {
    expect run_command("grade -", input: russian) == refused("line 3: {encoding_advice}")
    scenarios.write_file("class", concat(["spins 0 0\nstate 0 0\nZo", [0xeb], ": |0,0>"]))
    expect run_command("grade class") == refused("line 3: {encoding_advice}")
  })
}

// Alone, 0x85 isn't a line break, and 0xa0 isn't a space. The longer ones are a character that's
// cut off, an overlong colon, a surrogate and a code that's too high.
const invalid_sequences: List<List<u8>> = [
  [0x85],
  [0xa0],
  [0xff],
  [0xe2, 0x80],
  [0xc0, 0xba],
  [0xed, 0xa0, 0x80],
  [0xf4, 0x90, 0x80, 0x80],
]

// Returns every way to put invalid bytes into the text.
fn damaged(text: Str) -> List<List<u8>> {
  var versions = List<List<u8>>()
  for bytes in invalid_sequences {
    for at in 0..=text.size {
      versions.push(concat([text.bytes[..at], bytes, text.bytes[at..]]))
    }
  }

  versions
}

fn grade_line(line: [u8]) -> CommandResult {
  run_command("grade -", input: concat(["spins 0 0\nstate 0 0\n", line, "\nBen: |0,0>"]))
}

test "a name is reported as it was saved, or else the sheet is refused" with scenarios {
  name = each("Ada", "#1042", "Олег", "李 \u{fffd}")
  with_tool(() => {
    expect grade_line("{name}: |0,0>").stdout.contains("\n{name}: accepted\n")
    for bytes in damaged(name) {
      result = grade_line(concat([bytes, ": |0,0>"]))
      is_comment = bytes[0] == '#' and not bytes[1].is_digit()
      expect result
        == if is_comment { grade_line("") } else { refused("line 3: {encoding_advice}") }
    }
  })
}

test "invalid bytes are ignored in a comment, and spoil just their own answer" with scenarios {
  with_tool(() => {
    for bytes in damaged(" Ada: x") { expect grade_line(concat(["#", bytes])) == grade_line("") }
    for bytes in damaged(" |0,0⟩ ") {
      report = grade_line(concat(["Ada:", bytes])).stdout.lines()
      expect report[1].starts_with("Ada: unreadable at character ")
      expect report[2..] == ["Ben: accepted", "", "1 accepted, 0 rejected, 1 unreadable"]
    }
  })
}

test "a line's encoding is blamed only if nothing else is wrong with it" with scenarios {
  (above, name, rest, reason) = each(
    ("", "Ada", ": |0,0>", "line 1: an answer needs a `spins` line"),
    ("spins 0 0\nstate 0 0\n", "Ada", " |0,0>", "line 3: expected `spins J1 J2`, `state J M`"),
    ("spins 0 0\nstate 0 0\n", "Stat", ": 0 0", "line 3: this looks like a heading"),
    ("spins 0 0\nstate 0 0\n", "", " state: J=0", "line 3: this looks like a heading"),
    ("spins 0 0\nstate ", "", ": |0,0> 0", "line 2: expected `state J M`"),
  )
  with_tool(() => {
    for bytes in damaged(name) {
      result = run_command("grade -", input: concat([above, bytes, rest]))
      expect result.exit_code == 2 and result.stderr.starts_with("spins: {reason}")
    }
  })
}

test "a bad sheet is refused before anyone is graded" with scenarios {
  with_tool(() => {
    expect run_command("grade -", input: "spins 0 0\nstate 0 0\nAda: |0,0>\nstate 0 1")
      == refused("line 4: M = 1 is impossible: |M| can't exceed J = 0")
    expect run_command("grade -", input: "") == refused("the sheet has no answers")
    expect run_command("grade absent") == refused("\"absent\": no such file or folder")
  })
}

test "a heading with a typo doesn't misgrade those below it" with scenarios {
  above = "spins 1/2 1/2\nstate 1 1\nAda: |1/2,1/2>\n"
  heading = each("Problem 2: state 1 -1", "Stat: 1 -1")
  with_tool(() => {
    expect run_command("grade -", input: "{above}{heading}\nAda: |-1/2,-1/2>\n")
      == refused("line 4: {heading_advice}")
    expect run_command("grade -", input: "{above}\nSpns: 1 1\nstate 1 1\nAda: (|1,0> - |0,1>)/√2\n")
      == refused("line 5: {heading_advice}")
  })
}

test "a student whose name is a number is graded" with scenarios {
  input = """
    # 2 problems were set
    spins 1/2 1/2
    state 1 1
    #1041: |1/2,1/2>
    #1042: |-1/2,-1/2>
    #Ada: |1,0>
    """
  expected = """
    For j1 = 1/2 and j2 = 1/2, |J=1, M=1⟩ = |1/2,1/2⟩
    #1041: accepted
    #1042: rejected
      Read as: |-1/2,-1/2⟩
      Forbidden term: |-1/2,-1/2⟩, because m1 + m2 = -1, but M = 1.
      Missing term: |1/2,1/2⟩.

    1 accepted, 1 rejected, 0 unreadable
    """
  with_tool(() => {
    expect run_command("grade -", input: input) == not_accepted(expected)
  })
}

test "a line that starts with # and a digit can be a bad line" with scenarios {
  input = "spins 1/2 1/2\n#2 singlet\nstate 0 0\nAda: (|1/2,-1/2> - |-1/2,1/2>)/√2\n"
  with_tool(() => {
    expect run_command("grade -", input: input) == refused("line 2: {line_advice}")
  })
}

table Line       | text: Str            | is_answer: Bool {
  blank          | " "                  | false
  bare_comment   | "#"                  | false
  spaced_comment | "# 2: |0,0>"         | false
  struck_out     | "#Ada: |0,0>"        | false
  struck_number  | "##1042: |0,0>"      | false
  heading        | "state 0 0"          | false
  named          | "Ada #2: |0,0>"      | true
  numbered       | "#1042: |0,0>"       | true
  indented       | "  #0 (late): |0,0>" | true
}

test "every line but a blank, a comment or a heading is reported and counted once" (
  lines: List<Line>,
  seed: u64,
) with scenarios {
  var rng = random.new(seed), texts: List<Text> = ["spins 0 0", "state 0 0", "First: |0,0>"]
  var names: List<Text> = ["First"]
  for line in lines {
    text = written.pasted(edit rng, line.text)
    texts.push(text)
    (name, _) = text.trim_prefix("\u{feff}").cut(':')
    if line.is_answer { names.push(printf.replace_control_chars(unicode.trim(name))) }
  }

  input = written.joined(edit rng, texts)
  with_tool(() => {
    report = run_command("grade -", input: input).stdout.lines()
    expect report.filter_map(line => line.strip_suffix(": accepted")).join("\n") == names.join("\n")
    expect report.last() == "{names.size} accepted, 0 rejected, 0 unreadable"
  })
}

test "product refuses an impossible projection" with scenarios {
  with_tool(() => {
    expect run_command("product 1 1/2 3/2 0")
      == refused("m1 = 3/2 is impossible: |m1| can't exceed j1 = 1")
  })
}

test "check-product prints the right sum and the feedback" with scenarios {
  answer = "√(8/15)|j=3/2, m=1/2> - |1/2,1/2>/√6 - √(3/10) |J=5/2, M=1/2⟩"
  expected = """
    |-1/2,1⟩ = √(3/10) |J=5/2, M=1/2⟩ - √(8/15) |J=3/2, M=1/2⟩ + √(1/6) |J=1/2, M=1/2⟩
    Answer: accepted (every sign is reversed, which is the same state)
    """
  with_tool(() => {
    expect run_command("check-product 3/2 1 -1/2 1 '{answer}'") == printed(expected)
  })
}

test "check-product has the exit codes of check" with scenarios {
  with_tool(() => {
    expect run_command("check-product 1 1 1 1 '-|2,2>'").exit_code == 0
    expect run_command("check-product 1 1 1 1 '|1,1>'").exit_code == 1
    expect run_command("check-product 1 1 1 1 '|J=2,2>'").exit_code == 1
    expect run_command("check-product 1 1 1 2 '|2,2>'")
      == refused("m2 = 2 is impossible: |m2| can't exceed j2 = 1")
    expect run_command("check-product 1 1 1 1 -h")
      == refused("no answer was checked. For help, run just `spins check-product --help`")
  })
}

test "grade notices spins that were taken in the wrong order" with scenarios {
  input = """
    spins 1/2 1
    product 1/2 0
    Ada: (√2|3/2,1/2> + |1/2,1/2>)/√3
    Ben: √(2/3)|3/2,1/2> - √(1/3)|1/2,1/2>
    Cy: √2|3/2,1/2> - |1/2,1/2>
    Dee: 2/3|3/2,1/2> + 1/3|1/2,1/2>
    """
  expected = """
    For j1 = 1/2 and j2 = 1, |1/2,0⟩ = √(2/3) |J=3/2, M=1/2⟩ + √(1/3) |J=1/2, M=1/2⟩
    Ada: accepted
    Ben: rejected
      Read as: √(2/3) |J=3/2, M=1/2⟩ - √(1/3) |J=1/2, M=1/2⟩
      Wrong relative signs: the sign is reversed on |J=1/2, M=1/2⟩, but not on |J=3/2, M=1/2⟩.
      These signs would be right with the spins in the other order.
    Cy: rejected
      Read as: √2 |J=3/2, M=1/2⟩ - |J=1/2, M=1/2⟩
      Wrong scaling: the coefficients are √3 times the size they should be.
        Their squares add to 3, and not to 1.
      Wrong relative signs: the sign is reversed on |J=1/2, M=1/2⟩, but not on |J=3/2, M=1/2⟩.
    Dee: rejected
      Read as: 2/3 |J=3/2, M=1/2⟩ + 1/3 |J=1/2, M=1/2⟩
      Wrong scaling: the terms are out of proportion.
        |J=3/2, M=1/2⟩ should have size √(2/3), and not 2/3.
        |J=1/2, M=1/2⟩ should have size √(1/3), and not 1/3.

    1 accepted, 3 rejected, 0 unreadable
    """
  with_tool(() => {
    expect run_command("grade -", input: input) == not_accepted(expected)
  })
}

test "grade says why each term is forbidden in a product state" with scenarios {
  input = """
    spins 1 1
    product 0 0
    Ada: (|2,0> + |1,0> - |0,0>)/√3
    Ben: (|3,4> + |0,1> + |2,1> + |2,0>)/2
    Cy: √(2/3)|2,0> + √(1/3)|0,0>
    """
  expected = """
    For j1 = 1 and j2 = 1, |0,0⟩ = √(2/3) |J=2, M=0⟩ - √(1/3) |J=0, M=0⟩
    Ada: rejected
      Read as: √(1/3) |J=2, M=0⟩ + √(1/3) |J=1, M=0⟩ - √(1/3) |J=0, M=0⟩
      Forbidden term: |J=1, M=0⟩, because its coefficient cancels to zero in this state.
      Wrong scaling: the terms are out of proportion.
        |J=2, M=0⟩ should have size √(2/3), and not √(1/3).
    Ben: rejected
      Read as: 1/2 |J=3, M=4⟩ + 1/2 |J=0, M=1⟩ + 1/2 |J=2, M=1⟩ + 1/2 |J=2, M=0⟩
      Forbidden term: |J=3, M=4⟩, because these spins can't add to J = 3.
      Forbidden term: |J=0, M=1⟩, because a spin of 0 has no M = 1.
      Forbidden term: |J=2, M=1⟩, because m1 + m2 = 0, but M = 1.
      Missing term: |J=0, M=0⟩.
    Cy: rejected
      Read as: √(2/3) |J=2, M=0⟩ + √(1/3) |J=0, M=0⟩
      Wrong relative signs: the sign is reversed on |J=0, M=0⟩, but not on |J=2, M=0⟩.

    0 accepted, 3 rejected, 0 unreadable
    """
  with_tool(() => {
    expect run_command("grade -", input: input) == not_accepted(expected)
  })
}

test "both kinds of problem mix in a sheet, and share its totals" with scenarios {
  input = """
    spins 1/2 1/2
    state 1 1
    Ada: |1,1>
    Product: 1/2 1/2
    Ada: |1,1>
    Ben: |J=1, M=1>/2 + |1,1>/2
    state 1 -1
    Ada: |-1/2,-1/2>
    """
  expected = """
    For j1 = 1/2 and j2 = 1/2, |J=1, M=1⟩ = |1/2,1/2⟩
    Ada: rejected
      Read as: |1,1⟩
      Forbidden term: |1,1⟩, because a spin of 1/2 has no m1 = 1.
      Missing term: |1/2,1/2⟩.

    For j1 = 1/2 and j2 = 1/2, |1/2,1/2⟩ = |J=1, M=1⟩
    Ada: accepted
    Ben: accepted

    For j1 = 1/2 and j2 = 1/2, |J=1, M=-1⟩ = |-1/2,-1/2⟩
    Ada: accepted

    3 accepted, 1 rejected, 0 unreadable
    """
  with_tool(() => {
    expect run_command("grade -", input: input) == not_accepted(expected)
  })
}

test "an impossible product state refuses the sheet" with scenarios {
  input = "spins 1 1/2\nstate 3/2 3/2\nAda: |1,1/2>\nproduct 1 0\nAda: |3/2,1/2>\n"
  with_tool(() => {
    expect run_command("grade -", input: input)
      == refused("line 4: m2 = 0 is impossible: it must differ from j2 = 1/2 by a whole number")
  })
}

test "a sheet's refusals list the product heading too" with scenarios {
  (input, reason) = each(
    ("spins 1 1\nprodct 1 1\nAda: |2,2>\n", "line 2: {line_advice}"),
    ("spins 1 1\nstate 2 2\nProdct: 1 1\nAda: |2,2>\n", "line 3: {heading_advice}"),
    ("spins 1 1\nAda: |2,2>\n", "line 2: {order_advice}"),
  )
  with_tool(() => {
    expect run_command("grade -", input: input) == refused(reason)
  })
}

test "the help describes both product commands, and the heading" with scenarios {
  usage = each("  product J1 J2 M1 M2 ", "  check-product J1 J2 M1 M2 ANSWER", "`product M1 M2`")
  with_tool(() => { expect run_command("--help").stdout.contains(usage) })
}

test "rounded decimals are only inexact" with scenarios {
  answer = "0.816|1,-1/2> - 0.577|0,1/2>"
  expected = """
    |J=1/2, M=1/2⟩ = √(2/3) |1,-1/2⟩ - √(1/3) |0,1/2⟩
    Answer: rejected
      Read as: 102/125 |1,-1/2⟩ - 577/1000 |0,1/2⟩
      Not exact: every size is within 0.005 of the right one, but exact values are wanted.
    """
  with_tool(() => {
    expect run_command("check 1 1/2 1/2 1/2 '{answer}'") == not_accepted(expected)
  })
}

test "a close answer with only some signs reversed is told of both mistakes" with scenarios {
  expected = """
    {singlet}
    Answer: rejected
      Read as: 707/1000 |1/2,-1/2⟩ + 707/1000 |-1/2,1/2⟩
      Not exact: every size is within 0.005 of the right one, but exact values are wanted.
      Wrong relative signs: the sign is reversed on |-1/2,1/2⟩, but not on |1/2,-1/2⟩.
    """
  with_tool(() => {
    expect run_command("check 1/2 1/2 0 0 '0.707|1/2,-1/2> + 0.707|-1/2,1/2>'")
      == not_accepted(expected)
  })
}

test "dividing by a rounded root is only inexact" with scenarios {
  answer = "(|1/2,-1/2> + |-1/2,1/2>)/1.414"
  expected = """
    |J=1, M=0⟩ = √(1/2) |1/2,-1/2⟩ + √(1/2) |-1/2,1/2⟩
    Answer: rejected
      Read as: 500/707 |1/2,-1/2⟩ + 500/707 |-1/2,1/2⟩
      Not exact: every size is within 0.005 of the right one, but exact values are wanted.
    """
  with_tool(() => {
    expect run_command("check 1/2 1/2 1 0 '{answer}'") == not_accepted(expected)
  })
}

test "a product state's answer may mix exact and rounded coefficients" with scenarios {
  answer = "√(2/3)|J=3/2, M=-1/2> + 0.58|J=1/2, M=-1/2>"
  expected = """
    |0,-1/2⟩ = √(2/3) |J=3/2, M=-1/2⟩ + √(1/3) |J=1/2, M=-1/2⟩
    Answer: rejected
      Read as: √(2/3) |J=3/2, M=-1/2⟩ + 29/50 |J=1/2, M=-1/2⟩
      Not exact: every size is within 0.005 of the right one, but exact values are wanted.
    """
  with_tool(() => {
    expect run_command("check-product 1 1/2 0 -1/2 '{answer}'") == not_accepted(expected)
  })
}

test "a difference of exactly 0.005 is close, and any more isn't" with scenarios {
  input = """
    spins 3/2 1/2
    state 2 1
    Ada: 0.5|3/2,-1/2> + √(3/4)|1/2,1/2>
    Ben: 0.505|3/2,-1/2> + √(3/4)|1/2,1/2>
    Cy: 0.495|3/2,-1/2> + √(3/4)|1/2,1/2>
    Dee: 0.50500000000000000001|3/2,-1/2> + √(3/4)|1/2,1/2>
    """
  expected = """
    For j1 = 3/2 and j2 = 1/2, |J=2, M=1⟩ = 1/2 |3/2,-1/2⟩ + √(3/4) |1/2,1/2⟩
    Ada: accepted
    Ben: rejected
      Read as: 101/200 |3/2,-1/2⟩ + √(3/4) |1/2,1/2⟩
      Not exact: every size is within 0.005 of the right one, but exact values are wanted.
    Cy: rejected
      Read as: 99/200 |3/2,-1/2⟩ + √(3/4) |1/2,1/2⟩
      Not exact: every size is within 0.005 of the right one, but exact values are wanted.
    Dee: rejected
      Read as: 50500000000000000001/100000000000000000000 |3/2,-1/2⟩ + √(3/4) |1/2,1/2⟩
      Wrong scaling: the terms are out of proportion.
        |3/2,-1/2⟩ should have size 1/2, and not 50500000000000000001/100000000000000000000.

    1 accepted, 3 rejected, 0 unreadable
    """
  with_tool(() => {
    expect run_command("grade -", input: input) == not_accepted(expected)
  })
}

test "an answer with a forbidden or missing term isn't close" with scenarios {
  input = """
    spins 1/2 1/2
    product 1/2 -1/2
    Ada: 0.71|1,0> + 0.71|0,0>
    Ben: 0.7|1,0> + 0.7|0,0>
    Cy: 0.707|1,0>
    Dee: (|1,0> + |0,0>)/√2 + 0.001|1,1>
    """
  expected = """
    For j1 = 1/2 and j2 = 1/2, |1/2,-1/2⟩ = √(1/2) |J=1, M=0⟩ + √(1/2) |J=0, M=0⟩
    Ada: rejected
      Read as: 71/100 |J=1, M=0⟩ + 71/100 |J=0, M=0⟩
      Not exact: every size is within 0.005 of the right one, but exact values are wanted.
    Ben: rejected
      Read as: 7/10 |J=1, M=0⟩ + 7/10 |J=0, M=0⟩
      Wrong scaling: the coefficients are √(49/50) times the size they should be.
        Their squares add to 49/50, and not to 1.
    Cy: rejected
      Read as: 707/1000 |J=1, M=0⟩
      Missing term: |J=0, M=0⟩.
      Wrong scaling: the coefficients are √(499849/500000) times the size they should be.
        Their squares add to 499849/1000000, and not to 1.
    Dee: rejected
      Read as: √(1/2) |J=1, M=0⟩ + √(1/2) |J=0, M=0⟩ + 1/1000 |J=1, M=1⟩
      Forbidden term: |J=1, M=1⟩, because m1 + m2 = 0, but M = 1.

    0 accepted, 4 rejected, 0 unreadable
    """
  with_tool(() => {
    expect run_command("grade -", input: input) == not_accepted(expected)
  })
}

test "a comment that ends in an unusual line break hides nobody" with scenarios {
  input = "spins 1/2 1/2\nstate 1 1\r\nAda: |1/2,1/2>\n"
    + "# late\rBen: |-1/2,-1/2>\r# later\u{2028}Cy: |-1/2,-1/2>\u{2029}"
    + "# next\u{c}state 1 -1\u{85}# last\u{b}Åsa: |-1/2,-1/2>\r"
  expected = """
    For j1 = 1/2 and j2 = 1/2, |J=1, M=1⟩ = |1/2,1/2⟩
    Ada: accepted
    Ben: rejected
      Read as: |-1/2,-1/2⟩
      Forbidden term: |-1/2,-1/2⟩, because m1 + m2 = -1, but M = 1.
      Missing term: |1/2,1/2⟩.
    Cy: rejected
      Read as: |-1/2,-1/2⟩
      Forbidden term: |-1/2,-1/2⟩, because m1 + m2 = -1, but M = 1.
      Missing term: |1/2,1/2⟩.

    For j1 = 1/2 and j2 = 1/2, |J=1, M=-1⟩ = |-1/2,-1/2⟩
    Åsa: accepted

    2 accepted, 2 rejected, 0 unreadable
    """
  with_tool(() => {
    expect run_command("grade -", input: input) == not_accepted(expected)
  })
}

test "a mistyped heading with an en dash refuses the sheet" with scenarios {
  above = "spins 1/2 1/2\rstate 1 1\r\n\rAda: |1/2,1/2>\u{2028}# next\u{b}"
  with_tool(() => {
    expect run_command("grade -", input: "{above}Problem 2: state 1 –1\nAda: |-1/2,-1/2>\n")
      == refused("line 6: {heading_advice}")
  })
}
