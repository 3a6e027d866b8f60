// How `grade` reads a sheet's lines, and when it refuses one.
import printf
import random
import unicode
import server/scenarios { CommandResult, run_command }
import /src/pasting
import /src/sheet { heading_advice, line_advice, order_advice }
import ./tool { not_accepted, refused, with_tool }

// Refusals

test "a bad sheet is refused before anyone is graded" with scenarios {
  with_tool(() => {
    expect run_command("grade -", input: "spins 0 0\nstate 0 0\nAda: |0,0>\nstate 0 1")
      == refused("line 4: M = 1 is impossible: |M| can't exceed J = 0")
    expect run_command("grade -", input: "") == refused("the sheet has no answers")
    expect run_command("grade absent") == refused("\"absent\": no such file or folder")
  })
}

test "an impossible product state refuses the sheet" with scenarios {
  input = "spins 1 1/2\nstate 3/2 3/2\nAda: |1,1/2>\nproduct 1 0\nAda: |3/2,1/2>\n"
  with_tool(() => {
    expect run_command("grade -", input: input)
      == refused("line 4: m2 = 0 is impossible: it must differ from j2 = 1/2 by a whole number")
  })
}

test "a sheet's refusals list the product heading too" with scenarios {
  (input, reason) = each(
    ("spins 1 1\nprodct 1 1\nAda: |2,2>\n", "line 2: {line_advice}"),
    ("spins 1 1\nstate 2 2\nProdct: 1 1\nAda: |2,2>\n", "line 3: {heading_advice}"),
    ("spins 1 1\nAda: |2,2>\n", "line 2: {order_advice}"),
  )
  with_tool(() => {
    expect run_command("grade -", input: input) == refused(reason)
  })
}

// Mistyped headings

test "a heading with a typo doesn't misgrade those below it" with scenarios {
  above = "spins 1/2 1/2\nstate 1 1\nAda: |1/2,1/2>\n"
  heading = each("Problem 2: state 1 -1", "Stat: 1 -1")
  with_tool(() => {
    expect run_command("grade -", input: "{above}{heading}\nAda: |-1/2,-1/2>\n")
      == refused("line 4: {heading_advice}")
    expect run_command("grade -", input: "{above}\nSpns: 1 1\nstate 1 1\nAda: (|1,0> - |0,1>)/√2\n")
      == refused("line 5: {heading_advice}")
  })
}

test "a mistyped heading with an en dash refuses the sheet" with scenarios {
  above = "spins 1/2 1/2\rstate 1 1\r\n\rAda: |1/2,1/2>\u{2028}# next\u{b}"
  with_tool(() => {
    expect run_command("grade -", input: "{above}Problem 2: state 1 –1\nAda: |-1/2,-1/2>\n")
      == refused("line 6: {heading_advice}")
  })
}

// README.md warns of each of these. Ben's answer is right for the problem that was meant.
test "a heading that's too far off is missed, and leaves the problem above in force"
    with scenarios {
  (heading, sign) = each(
    ("\nStat: 1,-1", "\nStat: unreadable "),
    ("\nProblem 2: |1,-1>", "\nProblem 2: rejected\n"),
    ("\n## Problem 2: state 1 -1", "\nAda: accepted\nBen: "),
    ("state 1 -1", "\nAda: unreadable "),
  )
  input = "spins 1/2 1/2\nstate 1 1\nAda: |1/2,1/2>{heading}\nBen: |-1/2,-1/2>\n"
  with_tool(() => {
    report = run_command("grade -", input: input).stdout
    expect report.contains(sign) and report.contains("\nBen: rejected\n")
    expect report.count("For j1 = ") == 1
  })
}

// Comments and line endings

test "a student whose name is a number is graded" with scenarios {
  input = """
    # 2 problems were set
    spins 1/2 1/2
    state 1 1
    #1041: |1/2,1/2>
    #1042: |-1/2,-1/2>
    #Ada: |1,0>
    """
  expected = """
    For j1 = 1/2 and j2 = 1/2, |J=1, M=1⟩ = |1/2,1/2⟩
    #1041: accepted
    #1042: rejected
      Read as: |-1/2,-1/2⟩
      Forbidden term: |-1/2,-1/2⟩, because m1 + m2 = -1, but M = 1.
      Missing term: |1/2,1/2⟩.

    1 accepted, 1 rejected, 0 unreadable
    """
  with_tool(() => {
    expect run_command("grade -", input: input) == not_accepted(expected)
  })
}

test "a line that starts with # and a digit can be a bad line" with scenarios {
  input = "spins 1/2 1/2\n#2 singlet\nstate 0 0\nAda: (|1/2,-1/2> - |-1/2,1/2>)/√2\n"
  with_tool(() => {
    expect run_command("grade -", input: input) == refused("line 2: {line_advice}")
  })
}

test "a comment that ends in an unusual line break hides nobody" with scenarios {
  input = "spins 1/2 1/2\nstate 1 1\r\nAda: |1/2,1/2>\n"
    + "# late\rBen: |-1/2,-1/2>\r# later\u{2028}Cy: |-1/2,-1/2>\u{2029}"
    + "# next\u{c}state 1 -1\u{85}# last\u{b}Åsa: |-1/2,-1/2>\r"
  expected = """
    For j1 = 1/2 and j2 = 1/2, |J=1, M=1⟩ = |1/2,1/2⟩
    Ada: accepted
    Ben: rejected
      Read as: |-1/2,-1/2⟩
      Forbidden term: |-1/2,-1/2⟩, because m1 + m2 = -1, but M = 1.
      Missing term: |1/2,1/2⟩.
    Cy: rejected
      Read as: |-1/2,-1/2⟩
      Forbidden term: |-1/2,-1/2⟩, because m1 + m2 = -1, but M = 1.
      Missing term: |1/2,1/2⟩.

    For j1 = 1/2 and j2 = 1/2, |J=1, M=-1⟩ = |-1/2,-1/2⟩
    Åsa: accepted

    2 accepted, 2 rejected, 0 unreadable
    """
  with_tool(() => {
    expect run_command("grade -", input: input) == not_accepted(expected)
  })
}

test "sheets that were saved on Windows and joined are graded as one" with scenarios {
  sheet = "\u{feff}Spins: 2 1\r\nstate 3 3\r\nSTATE: 2 0\r\n"
    + "Ada: (|1,-1> + |0,0> - |-1,1>)/sqrt(3)\r\nBen: |1,-1> + |3,0> + |2,-2>\r\n"
    + "\u{feff}spins 0 .5\r\nstate 1/2 -0.5\r\n\u{feff}Cy: |0,-1/2>/2 + 0.5|0,-1/2>"
  expected = """
    For j1 = 2 and j2 = 1, |J=3, M=3⟩ = |2,1⟩

    For j1 = 2 and j2 = 1, |J=2, M=0⟩ = √(1/2) |1,-1⟩ - √(1/2) |-1,1⟩
    Ada: rejected
      Read as: √(1/3) |1,-1⟩ + √(1/3) |0,0⟩ - √(1/3) |-1,1⟩
      Forbidden term: |0,0⟩, because its coefficient cancels to zero in this state.
    Ben: rejected
      Read as: |1,-1⟩ + |3,0⟩ + |2,-2⟩
      Forbidden term: |3,0⟩, because a spin of 2 has no m1 = 3.
      Forbidden term: |2,-2⟩, because a spin of 1 has no m2 = -2.
      Missing term: |-1,1⟩.
      Wrong scaling: the coefficients are √2 times the size they should be.
        Their squares add to 3, and not to 1.

    For j1 = 0 and j2 = 1/2, |J=1/2, M=-1/2⟩ = |0,-1/2⟩
    Cy: accepted

    1 accepted, 2 rejected, 0 unreadable
    """
  with_tool(() => {
    scenarios.write_file("week7.txt", sheet)
    expect run_command("grade week7.txt") == not_accepted(expected)
  })
}

table Line       | text: Str            | is_answer: Bool {
  blank          | " "                  | false
  bare_comment   | "#"                  | false
  spaced_comment | "# 2: |0,0>"         | false
  struck_out     | "#Ada: |0,0>"        | false
  struck_number  | "##1042: |0,0>"      | false
  heading        | "state 0 0"          | false
  named          | "Ada #2: |0,0>"      | true
  numbered       | "#1042: |0,0>"       | true
  indented       | "  #0 (late): |0,0>" | true
}

test "every line but a blank, a comment or a heading is reported and counted once" (
  lines: List<Line>,
  seed: u64,
) with scenarios {
  var rng = random.new(seed), texts: List<Text> = ["spins 0 0", "state 0 0", "First: |0,0>"]
  var names: List<Text> = ["First"]
  for line in lines {
    text = pasting.lookalike(edit rng, line.text)
    texts.push(text)
    (name, _) = text.trim_prefix("\u{feff}").cut(':')
    if line.is_answer { names.push(printf.replace_control_chars(unicode.trim(name))) }
  }

  input = pasting.join_lines(edit rng, texts)
  with_tool(() => {
    report = run_command("grade -", input: input).stdout.lines()
    expect report.filter_map(line => line.strip_suffix(": accepted")).join("\n") == names.join("\n")
    expect report.last() == "{names.size} accepted, 0 rejected, 0 unreadable"
  })
}

// Bytes that aren't UTF-8

const encoding_advice = "this name isn't UTF-8, so save the sheet as UTF-8"

test "grade reads a file whose comment has a byte that isn't UTF-8" with scenarios {
  with_tool(() => {
    scenarios.write_file("class", concat(["spins 0 0\nstate 0 0\n# Zo", [0xeb], "\nZoë: |0,0>"]))
    result = run_command("grade class")
    expect result.exit_code == 0 and result.stdout.contains("Zoë: accepted\n")
  })
}

test "a name that isn't UTF-8 refuses the sheet" with scenarios {
  // These are Иван and Олег in Windows-1251, and Zoë in Latin-1.
  russian = concat([
    "spins 1/2 1/2\nstate 1 1\n",
    [0xc8, 0xe2, 0xe0, 0xed],
    ": |1/2,1/2>\n",
    [0xce, 0xeb, 0xe5, 0xe3],
    ": |-1/2,-1/2>\n",
  ])
  with_tool(() => {
    expect run_command("grade -", input: russian) == refused("line 3: {encoding_advice}")
    scenarios.write_file("class", concat(["spins 0 0\nstate 0 0\nZo", [0xeb], ": |0,0>"]))
    expect run_command("grade class") == refused("line 3: {encoding_advice}")
  })
}

// Alone, 0x85 isn't a line break, and 0xa0 isn't a space. The longer ones are a character that's
// cut off, an overlong colon, a surrogate and a code that's too high.
const invalid_sequences: List<List<u8>> = [
  [0x85],
  [0xa0],
  [0xff],
  [0xe2, 0x80],
  [0xc0, 0xba],
  [0xed, 0xa0, 0x80],
  [0xf4, 0x90, 0x80, 0x80],
]

// Returns every way to put invalid bytes into the text.
fn damaged(text: Str) -> List<List<u8>> {
  var versions = List<List<u8>>()
  for bytes in invalid_sequences {
    for at in 0..=text.size {
      versions.push(concat([text.bytes[..at], bytes, text.bytes[at..]]))
    }
  }

  versions
}

fn grade_line(line: [u8]) -> CommandResult {
  run_command("grade -", input: concat(["spins 0 0\nstate 0 0\n", line, "\nBen: |0,0>"]))
}

test "a name is reported as it was saved, or else the sheet is refused" with scenarios {
  name = each("Ada", "#1042", "Олег", "李 \u{fffd}")
  with_tool(() => {
    expect grade_line("{name}: |0,0>").stdout.contains("\n{name}: accepted\n")
    for bytes in damaged(name) {
      result = grade_line(concat([bytes, ": |0,0>"]))
      is_comment = bytes[0] == '#' and not bytes[1].is_digit()
      expect result
        == if is_comment { grade_line("") } else { refused("line 3: {encoding_advice}") }
    }
  })
}

test "invalid bytes are ignored in a comment, and spoil just their own answer" with scenarios {
  with_tool(() => {
    for bytes in damaged(" Ada: x") { expect grade_line(concat(["#", bytes])) == grade_line("") }
    for bytes in damaged(" |0,0⟩ ") {
      report = grade_line(concat(["Ada:", bytes])).stdout.lines()
      expect report[1].starts_with("Ada: unreadable at character ")
      expect report[2..] == ["Ben: accepted", "", "1 accepted, 0 rejected, 1 unreadable"]
    }
  })
}

test "a line's encoding is blamed only if nothing else is wrong with it" with scenarios {
  (above, name, rest, reason) = each(
    ("", "Ada", ": |0,0>", "line 1: an answer needs a `spins` line"),
    ("spins 0 0\nstate 0 0\n", "Ada", " |0,0>", "line 3: expected `spins J1 J2`, `state J M`"),
    ("spins 0 0\nstate 0 0\n", "Stat", ": 0 0", "line 3: this looks like a heading"),
    ("spins 0 0\nstate 0 0\n", "", " state: J=0", "line 3: this looks like a heading"),
    ("spins 0 0\nstate ", "", ": |0,0> 0", "line 2: expected `state J M`"),
  )
  with_tool(() => {
    for bytes in damaged(name) {
      result = run_command("grade -", input: concat([above, bytes, rest]))
      expect result.exit_code == 2 and result.stderr.starts_with("spins: {reason}")
    }
  })
}
