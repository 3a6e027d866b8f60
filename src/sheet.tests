import random { Rng }
import ./pasting
import ./samples

// The tests of the whole program expect these sentences too.
pub const line_advice = "expected `spins J1 J2`, `state J M`, `product M1 M2` or `NAME: ANSWER`"

pub const heading_advice =
  "this looks like a heading, so write `spins J1 J2`, `state J M` or `product M1 M2`"

pub const order_advice =
  "an answer needs a `spins` line and then a `state` or `product` line above it"

fn combined_problem(numbers: Str, answers: [(Str, Str)]) -> Problem {
  submissions = answers.map(((student, answer)) => Submission { student, answer })
  Problem { question: :combined_to_product(samples.combined_label(numbers)), submissions }
}

test "each answer belongs to the spins and the state above it" {
  text = """
    # Week 7: adding spins
    spins 1 1/2
    state 3/2 1/2
      Ada Lovelace : |1,0>
      Émilie:

    State: 1/2 -1/2
    Statesman: see: my notes
    spins 1 1
    state 0 0
    """
  expect parse(text) == [
    combined_problem("1 1/2 3/2 1/2", [("Ada Lovelace", "|1,0>"), ("Émilie", "")]),
    combined_problem("1 1/2 1/2 -1/2", [("Statesman", "see: my notes")]),
    combined_problem("1 1 0 0", []),
  ]
}

test "a sheet that was saved on Windows is read" {
  expect parse("\u{feff}spins 0 0\r\nstate 0 0\r\nAda: x\r\n")
    == [combined_problem("0 0 0 0", [("Ada", "x")])]
}

test "a name can't control the instructor's terminal" {
  expect parse("spins 0 0\nstate 0 0\n\x1b[2J: x")
    == [combined_problem("0 0 0 0", [("\u{fffd}[2J", "x")])]
}

fn complaint(text: Str) -> Text {
  _ = parse(text) catch e { return "{e.number}: {e.reason}" }
  "none"
}

test "an instructor's mistake is reported with its line" {
  expect complaint("spins 1 1\n\nstate 3 0")
    == "3: J = 3 is impossible: it can't exceed j1 + j2 = 2"
  expect complaint("spins 1 1/3") == "1: 1/3 {half.requirement}"
  expect complaint("spins 1 1 1") == "1: expected `spins J1 J2`"
  expect complaint("state 1 1") == "1: a state needs a `spins` line above it"
  expect complaint("Ada |1,0>") == "1: {line_advice}"
  expect complaint(each(" :", "\u{a0}\u{200e}:")) == "1: an answer needs a student's name"
}

test "new spins don't inherit the last state" {
  expect complaint("spins 1 1\nstate 1 0\nspins 2 1\nAda: x") == "4: {order_advice}"
}

test "a heading with a no-break space is still a heading" {
  expect parse("spins 1 0\nstate 1 1\nAda: x\nState\u{a0}: 1 -1\nBen: y")
    == [combined_problem("1 0 1 1", [("Ada", "x")]), combined_problem("1 0 1 -1", [("Ben", "y")])]
}

test "sheets that were saved on Windows can be joined" {
  first = "\u{feff}Spins: 1 0\r\nState: 1 1\r\nAda: x\r\n"
  second = "\u{feff}Spins: 0 1\r\nState: 1 1\r\n"
  expect parse(first + second + "\u{feff}Ben: y\r\n")
    == [combined_problem("1 0 1 1", [("Ada", "x")]), combined_problem("0 1 1 1", [("Ben", "y")])]
}

fn any_heading(edit rng: Rng, word: Str, first: Half, second: Half) -> Text {
  spelled = samples.pick(edit rng, [word, word.upper_ascii()])
  indent = samples.pick(edit rng, ["", "  "])
  separator = samples.pick(edit rng, [" ", ":", ": ", " : "])
  pasting.lookalike(edit rng, "{indent}{spelled}{separator}{first} {second} ")
}

// Returns a sheet's lines, and the problems that someone who looked at them would see.
fn any_sheet(edit rng: Rng) -> (List<Text>, List<Problem>) {
  var lines = List<Text>(), problems = List<Problem>()
  for _ in 0..=rng.below(4) {
    (first, second) = (rng.below(4), rng.below(4))
    questions = samples.all_combined_labels(first, second)
        .map(label => Question.combined_to_product(label))
      + samples.all_product_labels(first, second).map(label => Question.product_to_combined(label))
    question = questions[rng.below(questions.size)]
    lines.push(any_heading(edit rng, "spins", Half { twice: first }, Half { twice: second }))
    lines.push(match question {
      :combined_to_product(label) => any_heading(edit rng, "state", label.total, label.projection)
      :product_to_combined(label) => any_heading(edit rng, "product", label.first, label.second)
    })

    var submissions = List<Submission>()
    for _ in 0..rng.below(4) {
      ignored = samples.pick(edit rng, ["", "  ", "# Week 2: more", " # state 0 0"])
      lines.push(pasting.lookalike(edit rng, ignored))

      // Some names need a dash, or a character that can't be seen.
      names = ["Ada", "Spinelli", "Jo (Ohio State)", "Dee–Ann", "Ali\u{200c}reza"]
      student = samples.pick(edit rng, names)
      answer = "|{lines.size},0>"
      gap = samples.pick(edit rng, ["", " ", "\u{a0}"])
      (before, after) = (pasting.lookalike(edit rng, "  "), pasting.lookalike(edit rng, "  "))
      lines.push("{gap}{student}{gap}:{before}{answer}{after}")
      submissions.push(Submission { student, answer })
    }

    problems.push(Problem { question, submissions })
  }

  (lines, problems)
}

test "each answer belongs to the headings that can be seen above it" (seed: u64) {
  var rng = random.new(seed)
  (lines, problems) = any_sheet(edit rng)
  expect parse(lines.join(each("\n", "\r\n"))) == problems
  expect parse(pasting.join_lines(edit rng, lines)) == problems
}

test "a refusal's line number counts every kind of line ending once" (seed: u64) {
  var rng = random.new(seed)
  (lines, _) = any_sheet(edit rng)
  at = rng.below(lines.size + 1)
  var mistyped = lines
  mistyped.insert(at, "spins 1")
  expect complaint(pasting.join_lines(edit rng, mistyped)) == "{at + 1}: expected `spins J1 J2`"
}

test "a character ends a line just if it's a line break" {
  for code in 0..=0x3000 {
    char = Char.of(u32(code)) else panic("these are all below the surrogates")
    is_break = pasting.line_breaks.contains("{char}")
    expect complaint("# late{char}spins 1")
      == if is_break { "2: expected `spins J1 J2`" } else { "none" }
  }
}

test "however a name starts, its line is a comment or is read just once" {
  chars =
    List.filled_by(95, at => "{Char(u8(32 + at))}").filter(char => char != ":") + ["é", "٣", "²"]
  first = each(chars)
  for second in chars {
    name = "{first}{second}7".trim()
    is_comment = name.starts_with("#") and not "0123456789".has(name[1])
    between = if is_comment { List<(Str, Str)>() } else { [(name, "y")] }
    expect parse("spins 0 0\nstate 0 0\nAda: x\n{first}{second}7: y\nBen: z")
      == [combined_problem("0 0 0 0", [("Ada", "x")] + between + [("Ben", "z")])]
  }
}

test "a mistyped heading isn't taken for a student" {
  expect complaint("spins 1 0\nstate 1 1\nStates: 1 -1\nBen: |-1,0>") == "3: {heading_advice}"
}

test "a heading that's slightly off refuses the sheet at its line" (seed: u64) {
  var rng = random.new(seed)
  (lines, _) = any_sheet(edit rng)

  // U+FFFD is what becomes of a no-break space that wasn't saved as UTF-8.
  before = samples.pick(edit rng, ["", "2) ", "- ", "Next ", "**", "\u{fffd}"])
  word = samples.pick(edit rng, ["spin", "Spins", "STATE", "States"])
  after = samples.pick(edit rng, ["2", "(b)", "**", ".", "\u{fffd}"])
  numbers = samples.pick(edit rng, ["1 0", "1/2, 1/2", "J=1 M=0"])
  heading = pasting.lookalike(edit rng, "{before}{word}{after}: {numbers}")
  text = (lines + [heading, "Ben: |0,0>"]).join("\n")
  expect complaint(text) == "{lines.size + 1}: {heading_advice}"
}

test "a heading that keeps its numbers refuses the sheet, whatever its words" (
  seed: u64,
  first: Half,
  second: Half,
) {
  var rng = random.new(seed)
  (lines, _) = any_sheet(edit rng)

  name = samples.pick(edit rng, ["Stat", "Spns", "Sate", "Problem 2", "(b)", "J M", "Zustand"])
  gap = samples.pick(edit rng, ["", " ", " state ", " now try: spins "])
  numbers = samples.pick(edit rng, ["{first} {second}", "{first.twice}/2  {second.twice}/2 "])
  at = rng.below(lines.size + 1)
  var mistyped = lines
  mistyped.insert(at, pasting.lookalike(edit rng, "{name}:{gap}{numbers}"))
  expect complaint(mistyped.join("\n")) == "{at + 1}: {heading_advice}"
}

const heading_numbers = ["0", "-1", "+3/2", "−.5", "–1", "1000000000"]
const other_words = ["", "0.707", "1/3", "1,", "1:0", "M=0", "1000000001", "√2", "—1"]

test "an answer is taken for a heading just if it has no ket and ends in two numbers" {
  opening = each("", "maybe ", "|1,0> ", "| ")
  for first in heading_numbers[..] + other_words[..] {
    for second in heading_numbers[..] + other_words[..] {
      answer = "{opening}{first} {second}"
      text = "spins 0 0\nstate 0 0\nStudent 1 : {answer}"
      if not opening.has('|') and heading_numbers.has(first) and heading_numbers.has(second) {
        expect complaint(text).starts_with("3: this looks like a heading")
      } else {
        expect parse(text) == [combined_problem("0 0 0 0", [("Student 1", answer.trim())])]
      }
    }
  }
}

test "nothing else in an answer makes a line a heading" (answer: Text) {
  parts = unicode.split_where(answer, char => pasting.line_breaks.contains("{char}"))
  line = each(parts.join(" "), "1 0", "1 0 or so", "the state is 1/2")
  text = "spins 0 0\nstate 0 0\nSpinelli: {line}"
  seen = pasted.as_seen(line)
  numbers = seen.words().list().last_items(2).count(word => half.parse(word) is not none)
  if numbers == 2 and not line.has('|') {
    expect complaint(text).starts_with("3: this looks like a heading")
  } else {
    trimmed = unicode.trim_where(line, char => pasted.as_seen("{char}").is_blank())
    expect parse(text) == [combined_problem("0 0 0 0", [("Spinelli", trimmed)])]
  }
}

test "a name alone doesn't make a line a mistyped heading" {
  answer = each("|0,0>", "no idea", "")
  expect parse("spins 0 0\nstate 0 0\nJo (Ohio State): {answer}")
    == [combined_problem("0 0 0 0", [("Jo (Ohio State)", answer)])]
}

test "a product heading is refused for the same mistakes as a state's" {
  expect complaint("product 0 0") == "1: a product needs a `spins` line above it"
  expect complaint("spins 1 1\n" + each("product 0", "product 1 1 0 0", "PRODUCT: |2,0>"))
    == "2: expected `product M1 M2`"
  expect complaint("spins 1 1\nproduct 0 1/3") == "2: 1/3 {half.requirement}"
  expect complaint("spins 1 1\nproduct 1 0\nspins 2 1\nAda: x") == "4: {order_advice}"
}

test "a mistyped product heading refuses the sheet, and is told how to write one" {
  heading = each("Products: 1,0", "Next product: m1=1", "2) PRODUCT(b): 1", "Part 2: product 1 0")
  expect complaint("spins 1 1\nstate 0 0\n{heading}\nBen: |2,1>") == "3: {heading_advice}"
}

test "a name that's only like a product heading is a student's" {
  (name, answer) = each(
    ("Production", "1"),
    ("Byproduct", "1"),
    ("Productss", "1"),
    ("Products", "|0,0>"),
    ("Jo (product design)", "no idea"),
  )
  expect parse("spins 0 0\nstate 0 0\n{name}: {answer}")
    == [combined_problem("0 0 0 0", [(name, answer)])]
}
