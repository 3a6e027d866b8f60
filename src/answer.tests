import random
import ./pasting
import ./samples { product_sum, signed_root }
import ./written { Surd }

test "the usual ways to write the singlet all mean the same" {
  text = each(
    "sqrt(1/2)|1/2,-1/2> - sqrt(1/2)|-1/2,1/2>",
    "1/sqrt(2) (|+1/2,-1/2> - |-1/2,+1/2>)",
    "(|0.5, -0.5> - | -0.5 , 0.5 >) / sqrt2",
    "−√2/2 |−1/2,1/2⟩ + 1/√2 * |1/2,−1/2⟩",
    " +√0.5|1/2,-1/2> + -2/(2√2)|-1/2,1/2> ",
    "(1/2)√2 |1/2,-1/2> - 1/2*√2 |-1/2,1/2> + 0|1/2,1/2>",
    "√(1/8) (|1/2,-1/2> - 2|-1/2,1/2> + |1/2,-1/2>)",
    "-(|-1/2,1/2> - |1/2,-1/2>) / 2 / √(1/2)",
  )
  expect parse(text, :product) == product_sum([("1/2 -1/2", 1, 2), ("-1/2 1/2", -1, 2)])
}

test "an answer may be pasted with a typeset page's spaces" {
  expect parse("(|1,\u{2009}0⟩\u{a0}−\u{a0}|0,\u{2009}1⟩) / √2\u{200b}", :product)
    == product_sum([("1 0", 1, 2), ("0 1", -1, 2)])
}

test "a root covers only the next factor" {
  expect parse("√2/3 |0,0>", :product) == product_sum([("0 0", 2, 9)])
}

test "a decimal is exact" {
  expect parse("0.707|0,0>", :product) == product_sum([("0 0", 499_849, 1_000_000)])
}

// Returns the sum that the answer is read as, or else its mistake's column and message.
fn reading(text: Str, basis: Basis) -> Text {
  parse(text, basis).format() catch e { "{e.column}: {e.message}" }
}

test "a mistake is reported with its column" {
  expect reading(each("", "i|0,0>", "1.2.3|0,0>", "."), :product)
    == "1: expected a number, a square root or a ket"
  expect reading("1/2", :product) == "4: expected a ket, such as |1,-1/2>"
  expect reading("1 + |0,0>", :product) == "1: this term has no ket"
  expect reading("−|0,0⟩ + 1", :product) == "10: this term has no ket"
  expect reading(each("1 1/2|0,0>", "1\u{2009}1/2|0,0>"), :product)
    == "3: expected +, - or the end of the answer"
  expect reading("1/2√3 |0,0>", :product) == "4: a/b c is ambiguous, so write a/(b c) or (a/b) c"
  expect reading("|0,0>/0", :product) == "6: can't divide by zero"
  expect reading("1/|0,0>", :product) == "2: can't divide by a ket"
  expect reading("|0,0> |1,1>", :product) == "7: expected + or - between two kets"
  expect reading("|1/3,0>", :product) == "2: m {half.requirement}"
  expect reading("√2|0,0> + √3|0,0>", :product)
    == "11: the coefficients of |0,0⟩ don't add to a single root"
  expect reading(each("√(-1)", "√√2", "√|0,0>"), :product)
    == "1: what's under a root must be a fraction that isn't negative"
  expect reading(each("(", "√").repeat(100_000), :product) == "201: this is nested too deeply"
}

test "nesting is limited to 199 levels" {
  expect reading("(".repeat(199) + "|0,0>" + ")".repeat(199), :product) == "|0,0⟩"
  expect reading("(".repeat(200) + "|0,0>" + ")".repeat(200), :product)
    == "201: this is nested too deeply"
}

fn is_equal(found: Root, meant: Surd) -> Bool {
  numerator = meant.numerator.mul(meant.numerator.abs()).mul_int(meant.radicand)
  denominator = meant.denominator.mul(meant.denominator.abs())
  square = found.signed_square
  square.numerator.mul(denominator) == numerator.mul(square.denominator.to_integer())
}

// Returns what's wrong with how the answer is read, or none if it's read as it was meant.
fn misreading(text: Str, meaning: List<Surd>?) -> Text? {
  found = parse(text, :product) catch e {
    is_expected = meaning is none and e.message.ends_with("don't add to a single root")
    return if is_expected { none } else { "{text} is refused: {e.message}" }
  }

  values = meaning else return "{text} should be refused"
  kets = written.kets.map(names => samples.product_ket(names[0]))
  is_right = found.terms.all((ket, _) => kets.has(ket))
    and [0, 1, 2].all(at => is_equal(found.coefficient(kets[at]), values[at]))
  if is_right { none } else { "{text} is read as {found.format()}" }
}

// Rewrites whatever is ambiguous in a generated answer, to say what was meant.
fn clarified(text: Str) -> Text {
  var clear = text.replace("+-", "+ -").replace("+−", "+ −")
  for root in ["√", "sqrt", "sqrt "] {
    for over in ["/", " / "] {
      for digit in 0..=9 {
        clear = clear.replace("{root}1{over}{digit}", "{root}(1){over}{digit}")
      }
    }
  }

  clear
}

test "an answer means what school algebra says" (seed: u64) {
  var rng = random.new(seed)
  for depth in 1..=5 {
    for _ in 0..4 {
      answer = written.any_answer(edit rng, depth)
      expect misreading(clarified(answer.text), answer.values) is none
    }
  }
}

test "a pasted answer means what it looks like" (seed: u64) {
  var rng = random.new(seed)
  answer = written.any_answer(edit rng, 3)
  text = pasting.lookalike(edit rng, clarified(answer.text), pasting.line_breaks)
  expect misreading(text, answer.values) is none
}

test "a plus before the first term of any sum changes nothing" (seed: u64) {
  var rng = random.new(seed)
  for depth in 1..=5 {
    answer = written.any_answer(edit rng, depth)
    text = "+ " + clarified(answer.text).replace("(", "(+ ")
    expect misreading(pasting.lookalike(edit rng, text), answer.values) is none
  }
}

const plus_minus = "+- is ambiguous, so write + or -"
const root_of_one = "√1/b is ambiguous, so write √(1/b)"

// Finds a generated answer's mistake by searching its text. Its kets have no +-.
fn first_ambiguity(text: Str) -> Text? {
  chars = text.replace("−", "-").char_list()
  for at in 0..chars.size {
    if chars[at..] is ['+', '-', ..] { return "{at + 1}: {plus_minus}" }
    if chars[at] is not '√' | 's' { continue }

    rest = chars[at..].filter(char => char != ' ')
    under = if rest[0] == '√' { rest[1..] } else { rest["sqrt".size..] }
    if under is ['1', '/', '0'..='9', ..] { return "{at + 1}: {root_of_one}" }
  }

  none
}

test "a well-formed answer is unreadable just at its first ambiguity" (seed: u64) {
  var rng = random.new(seed)
  for depth in 1..=5 {
    for _ in 0..4 {
      answer = written.any_answer(edit rng, depth)
      text = pasting.lookalike(edit rng, answer.text, pasting.line_breaks)
      found = reading(text, :product)

      // Unlike roots may be met first.
      if answer.values is none and found.ends_with("don't add to a single root") { continue }

      match first_ambiguity(answer.text) {
        some(mistake) => { expect found == mistake }
        none => { expect parse(text, :product) succeeds }
      }
    }
  }
}

test "+- is ambiguous wherever it's put outside a ket" {
  tokens = "- ( 2 * √ ( 1 / 2 ) |+1,-1> + sqrt 3 |0,0> - |-1,1> ) / 2".words().list()
  at = each(0..=tokens.size)
  before = tokens[..at].join(each("", " "))
  expect reading(before + each("+-", "+−", "+–", "+\u{200b}-") + tokens[at..].join(""), :product)
    == "{before.char_count() + 1}: {plus_minus}"
}

test "+- isn't blamed inside a ket, or after another mistake" {
  expect reading("|+-1,0>", :product) == "2: m {half.requirement}"
  expect reading("|0, +-1>", :product) == "5: m {half.requirement}"
  expect reading("|0,0>/0 +- |1,1>", :product) == "6: can't divide by zero"
}

test "a root before a slash is ambiguous just if it's of a bare 1, and a digit follows" {
  (under, square) = each(("1", 1), ("(1)", 1), ("1.0", 1), ("01", 1), ("2", 2), ("11", 11))
  (divisor, times) = each(("2", 4), ("10", 100), ("3.0", 9), ("(2)", 4), ("√2", 2), ("sqrt3", 3))
  for root in ["√", "sqrt"] {
    for gaps in 0..8 {
      gap = [1, 2, 4].map(bit => if gaps & bit == 0 { "" } else { " \u{a0}" })
      text = "|0,0> {root}{gap[0]}{under}{gap[1]}/{gap[2]}{divisor}"
      if under == "1" and divisor[0].is_digit() {
        expect reading(text, :product) == "7: {root_of_one}"
      } else {
        expect parse(text, :product) == product_sum([("0 0", square, times)])
      }
    }
  }
}

test "√1/b is reported at its own root, wherever that is" {
  expect reading(each("1/√1/2|0,0>", "(-√1/2)|0,0>", "2√√1/4|0,0>", "2 √1/0|0,0>"), :product)
    == "3: {root_of_one}"
}

test "a root of 1 is read if no digit is its divisor" {
  expect parse(each("√1|0,0>", "√1/.5|0,0>/2", "(√1)/2*2|0,0>"), :product)
    == product_sum([("0 0", 1, 1)])
}

test "what's printed reads back" (terms: List<(Ket, Int, u16)>, basis: Basis) {
  var sum = Expansion()
  for (ket, numerator, denominator) in terms {
    sum.set(Ket { ..ket, basis }, signed_root(numerator, denominator + 1))
  }

  if not sum.terms.is_empty() { expect parse(sum.format(), basis) == sum }
}

const pieces = ["|1,0>", "|0,1⟩", "|", "(", ")", "√", "+", "-", "*", "/", "0", "2", ".", " ", "é"]

test "any jumble is read or refused, without a panic" (choices: List<u8>) {
  _ = reading(choices.map(choice => pieces[Int(choice) % pieces.size]).join(""), :product)
}

test "a combined ket is the same with its names or without them" {
  text = each(
    "|3/2,-1/2>",
    "|J=3/2, M=-1/2⟩",
    "|j=1.5,m=−.5>",
    "|  J = +3/2 ,\u{a0}m\u{200b} =\t-1/2 >",
    "|J=3/2, M=-1/2>/2 + |3/2,-1/2>/2",
  )
  expect parse(text, :combined).format() == "|J=3/2, M=-1/2⟩"
}

test "any other naming is unreadable" {
  reason = "expected J and then M, as in |3/2,1/2> or |J=3/2, M=1/2>"
  for text in ["|M=0, J=1>", "|S=1, M=0>", "|j1=1, m=0>", "|J 1, M 0>", "|JJ=1, M=0>", "|J,M>"] {
    expect reading(text, :combined) == "2: {reason}"
  }

  for text in ["|J=1, 0>", "|J=1, J=0>", "|J=1, Mz=0>", "|J=1, M:0>", "|1.0, M=0>"] {
    expect reading(text, :combined) == "7: {reason}"
  }
}

test "a product ket can't be named" {
  expect reading(each("|J=1, M=0>", "|m1=1, m2=0>"), :product) == "2: m {half.requirement}"
}

test "a mistake in a combined ket speaks of J and M" {
  expect reading("|1/3,0>", :combined) == "2: J {half.requirement}"
  expect reading("|1,1/3>", :combined) == "4: M {half.requirement}"
  expect reading("|J= 0.7, M=0>", :combined) == "5: J {half.requirement}"
  expect reading(each("|J=1, M=+-1>", "|J=1, M=- 1>"), :combined) == "9: M {half.requirement}"
  expect reading("1/2", :combined) == "4: expected a ket, such as |J=3/2, M=1/2>"
  expect reading("√2|0,0> + √3|J=0,M=0>", :combined)
    == "11: the coefficients of |J=0, M=0⟩ don't add to a single root"
}

test "but for its kets' names, an answer is read alike in either basis" (seed: u64) {
  var rng = random.new(seed)
  for depth in 1..=4 {
    answer = written.any_answer(edit rng, depth)
    text = pasting.lookalike(edit rng, answer.text, pasting.line_breaks)
    expect reading(text, :combined).replace("J=", "").replace(" M=", "") == reading(text, :product)
  }
}

const ket_pieces = ["J=1", "m=0", "j", "M", "=", ",", "1/2", "-", " ", "é", ">", "+|"]

test "any jumble in a combined ket is read or refused, without a panic" (choices: List<u8>) {
  jumble = choices.map(choice => ket_pieces[Int(choice) % ket_pieces.size]).join("")
  _ = reading("|{jumble}", :combined)
}

// Returns every way to write `count` signs, with or without a space after each.
fn sign_runs(count: Int) -> List<Text> {
  if count == 0 { return [""] }
  sign_runs(count - 1).flat_map(run => ["+", "+ ", "-", "- "].map(sign => "{run}{sign}"))
}

test "a term's signs are one sign or + -, or between terms + +" {
  (before, after) = each(("", ""), (" ", ""), ("(", ")"), ("√(1)( ", ")"), ("0|1,1> ", ""))
  is_between = before.has('|')
  for run in sign_runs(each(1..=4)) {
    signs = run.replace(" ", "")
    found = reading("{before}{run}|0,0>{after}", :product)
    if run.starts_with("+-") {
      expect found == "{before.char_count() + 1}: {plus_minus}"
    } else if signs is "+" | "-" | "+-" or (is_between and signs == "++") {
      expect found == if signs.ends_with("-") { "-|0,0⟩" } else { "|0,0⟩" }
    } else {
      // The second sign is blamed, not counting a plus that joins two terms.
      places = List.filled_by(run.size, at => at).filter(at => run[at] != ' ')
      is_joined = is_between and run.starts_with("+")
      blamed = if is_joined and not run[places[1]..].starts_with("+-") { 2 } else { 1 }
      is_ambiguous = run[places[blamed]..].starts_with("+-")
      reason = if is_ambiguous { plus_minus } else { "expected a number, a square root or a ket" }
      expect found == "{before.char_count() + places[blamed] + 1}: {reason}"
    }
  }
}

test "a mistake after + - is reported as it is after a minus" {
  before = each("", "(", "|1,1> ")
  rest = each("", "x", "1 + |0,0>", "√1/2|0,0>", "|0,0>/0")
  expect reading("{before}+ -{rest}", :product) == reading("{before}  -{rest}", :product)
}
