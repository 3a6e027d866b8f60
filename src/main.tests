// The command line: its numbers, refusals, exit codes and help. The other tests of the whole
// program are in end_to_end/, by subject.
import server/scenarios { run_command }
import ./end_to_end/tool { printed, refused, with_tool }
import ./plain

// Numbers

// Returns the usual ways to write a number, which is given doubled.
fn spellings(twice: Int) -> List<Text> {
  size = twice.abs()
  decimal = "{size / 2}.{5 * (size % 2)}"
  sizes: List<Text> = [
    plain.halved(size),
    "{size}/2",
    decimal,
    "{decimal}0",
    decimal.trim_prefix("0"),
  ]
  signs = if twice < 0 { ["-", "−", "–"][..] } else { ["", "+"][..] }
  signs.flat_map(sign => sizes.map(digits => "{sign}{digits}"))
}

test "a number means the same in a command, a heading and a ket" with scenarios {
  twice = each(-3..=3)
  j = "{twice.abs()}/2"
  with_tool(() => {
    for m in spellings(twice) {
      checked = run_command("check {j} 0 {j} {m} '|{twice}/2,0>'")
      expect checked.stdout.ends_with("Answer: accepted\n")
      expect run_command("measure {j} 0 {j} {m}") == run_command("measure {j} 0 {j} {twice}/2")

      input = "spins {j} 0\nstate {j} {m}\nAda: |{twice}/2,0>\nBen: |{m},0>"
      expect run_command("grade -", input: input).stdout.contains("Ada: accepted\nBen: accepted\n")
    }
  })
}

// Refusals

test "an impossible request prints only its reason" with scenarios {
  with_tool(() => {
    expect run_command("measure 1 1/2 5/2 1/2")
      == refused("J = 5/2 is impossible: it can't exceed j1 + j2 = 3/2")
    expect run_command("states -1/2 1")
      == refused("a spin of -1/2 is impossible: a spin can't be negative")

    third = run_command("states 1/3 1")
    expect third.exit_code == 2 and third.stdout == ""
    expect third.stderr.contains("must be a multiple of 1/2")
  })
}

test "a request that breaks two rules is refused for the first" with scenarios {
  with_tool(() => {
    expect run_command("measure 2 1/2 1/2 3/2")
      == refused("J = 1/2 is impossible: it can't be less than |j1 - j2| = 3/2")
    expect run_command("derive 1 1 1 -3/2")
      == refused("M = -3/2 is impossible: |M| can't exceed J = 1")
  })
}

test "product refuses an impossible projection" with scenarios {
  with_tool(() => {
    expect run_command("product 1 1/2 3/2 0")
      == refused("m1 = 3/2 is impossible: |m1| can't exceed j1 = 1")
  })
}

// Exit codes

test "check exits with 1 unless the answer is accepted" with scenarios {
  with_tool(() => {
    expect run_command("check 1 1 1 1 '(|1,0> + |0,1>)/sqrt(2)'").exit_code == 1
    expect run_command("check 1 1 1 1 unsure").exit_code == 1
  })
}

test "check-product has the exit codes of check" with scenarios {
  with_tool(() => {
    expect run_command("check-product 1 1 1 1 '-|2,2>'").exit_code == 0
    expect run_command("check-product 1 1 1 1 '|1,1>'").exit_code == 1
    expect run_command("check-product 1 1 1 1 '|J=2,2>'").exit_code == 1
    expect run_command("check-product 1 1 1 2 '|2,2>'")
      == refused("m2 = 2 is impossible: |m2| can't exceed j2 = 1")
    expect run_command("check-product 1 1 1 1 -h")
      == refused("no answer was checked. For help, run just `spins check-product --help`")
  })
}

// Answers that look like options

test "check takes an answer that starts with a minus" with scenarios {
  expected = """
    |J=1, M=1⟩ = |1/2,1/2⟩
    Answer: accepted (every sign is reversed, which is the same state)
    """
  with_tool(() => {
    expect run_command("check 1/2 1/2 1 1 '-|1/2,1/2>'") == printed(expected)
  })
}

test "check doesn't exit with 0 for an answer of --help or -h" with scenarios {
  answer = each("--help", "-h")
  with_tool(() => {
    expect run_command("check 1 1 1 1 {answer}")
      == refused("no answer was checked. For help, run just `spins check --help`")
  })
}

test "no answer that looks like an option exits with 0" with scenarios {
  letters = "abcdefghijklmnopqrstuvwxyzHV?".char_list().map(letter => "{letter}")
  (command, dashes) = (each("check", "check-product"), each("", "-", "--"))
  with_tool(
    () => for name in letters + ["help", "version", "completions", "hh", "help=1"] {
      answer = "{dashes}{name}"
      exit_code = if answer is "-h" | "-help" | "--help" { 2 } else { 1 }
      expect run_command("{command} 1 1 1 -1 '{answer}'").exit_code == exit_code
      expect run_command("{command} 1 1 1 -1 -- '{answer}'").exit_code == 1

      // A script may have left the answer unquoted.
      expect run_command("{command} 1 1 1 -1 '|0,0>' '{answer}'").exit_code == 2
    }
  )
}

// Help

test "help is printed when that's all that's asked for" with scenarios {
  request = each(
    "--help",
    "help",
    "help check",
    "check -h",
    "check --help",
    "check-product -h",
    "derive 1 1 --help",
  )
  with_tool(() => {
    result = run_command(request)
    expect result.exit_code == 0 and result.stdout.starts_with("usage: spins ")
  })
}

test "the help describes both product commands, and the heading" with scenarios {
  usage = each("  product J1 J2 M1 M2 ", "  check-product J1 J2 M1 M2 ANSWER", "`product M1 M2`")
  with_tool(() => { expect run_command("--help").stdout.contains(usage) })
}
