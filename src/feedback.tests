import ./plain { fraction_text, root_text }
import ./question { Question }
import ./samples

fn solved_combined(numbers: Str) -> Solution {
  Question.combined_to_product(samples.combined_label(numbers)).solve()
}

fn solved_product(numbers: Str) -> Solution {
  Question.product_to_combined(samples.product_label(numbers)).solve()
}

// The right answer is (|1,-1> - |-1,1>) / √2.
fn reviewed(written: Str) -> Feedback { review(solved_combined("2 1 2 0"), written) }

fn rejection(details: Str) -> Feedback {
  Feedback { outcome: :rejected, text: "rejected\n{details}".replace("\n", "\n  ") }
}

test "an overall sign is accepted, and pointed out" {
  expect reviewed("(|1,-1> - |-1,1>) / √2") == Feedback { outcome: :accepted, text: "accepted" }

  text = "accepted (every sign is reversed, which is the same state)"
  expect reviewed("(|-1,1> - |1,-1>) / √2") == Feedback { outcome: :accepted, text }
}

test "each forbidden term has its reason" {
  details = """
    Read as: √(1/2) |1,-1⟩ + |3,0⟩ + |2,-2⟩ + |1,1⟩ + |0,0⟩
    Forbidden term: |3,0⟩, because a spin of 2 has no m1 = 3.
    Forbidden term: |2,-2⟩, because a spin of 1 has no m2 = -2.
    Forbidden term: |1,1⟩, because m1 + m2 = 2, but M = 0.
    Forbidden term: |0,0⟩, because its coefficient cancels to zero in this state.
    Missing term: |-1,1⟩.
    """
  expect reviewed("|1,-1>/√2 + |3,0> + |2,-2> + |1,1> + |0,0>") == rejection(details)
}

test "a decimal that's rounded too far is scaled wrongly" {
  details = """
    Read as: 7/10 |1,-1⟩ - 7/10 |-1,1⟩
    Wrong scaling: the coefficients are √(49/50) times the size they should be.
      Their squares add to 49/50, and not to 1.
    """
  expect reviewed("0.7|1,-1> - 0.7|-1,1>") == rejection(details)
}

const not_exact =
  "Not exact: every size is within 0.005 of the right one, but exact values are wanted."

test "a close answer may have every sign reversed" {
  expect reviewed("0.71|-1,1> - 0.71|1,-1>")
    == rejection("Read as: 71/100 |-1,1⟩ - 71/100 |1,-1⟩\n{not_exact}")
}

test "rounding doesn't hide wrong relative signs" {
  details = """
    Read as: 71/100 |1,-1⟩ + 71/100 |-1,1⟩
    {not_exact}
    Wrong relative signs: the sign is reversed on |-1,1⟩, but not on |1,-1⟩.
    """
  expect reviewed("0.71|1,-1> + 0.71|-1,1>") == rejection(details)
}

test "an answer that lacks a term isn't close, even if the term is under 0.005" {
  solution = solved_combined("5 5 10 0")
  smallest = samples.product_ket("5 -5")
  expect solution.expansion().coefficient(smallest) == samples.signed_root(1, 184_756)

  rest = "{solution.expansion().format()} - {smallest}/√184756"
  expect review(solution, "{rest} + 0.00{smallest}").text.lines()[2..]
    == ["  Missing term: |5,-5⟩."]
  expect review(solution, "{rest} + 0.002{smallest}").text.lines()[2..] == ["  {not_exact}"]
}

test "proportions and signs are explained separately" {
  details = """
    Read as: 3/5 |1,-1⟩ + 4/5 |-1,1⟩
    Wrong scaling: the terms are out of proportion.
      |1,-1⟩ should have size √(1/2), and not 3/5.
      |-1,1⟩ should have size √(1/2), and not 4/5.
    Wrong relative signs: the sign is reversed on |-1,1⟩, but not on |1,-1⟩.
    """
  expect reviewed("(3|1,-1> + 4|-1,1>) / 5") == rejection(details)
}

test "an answer that can't be read isn't called wrong" {
  text = "unreadable at character 7 of the answer: can't divide by zero"
  expect reviewed("|1,-1>/0") == Feedback { outcome: :unreadable, text }
  expect reviewed("\n|1,1>/0") == Feedback { outcome: :unreadable, text }
}

// What follows is a plain model of the feedback on |J=2, M=0⟩ of two spins of 1, which is
// (|1,-1⟩ + 2|0,0⟩ + |-1,1⟩) / √6. It uses only Ints, and floats for closeness, since none of its
// answers is within a rounding error of that limit.
const names = ["|1,-1⟩", "|0,0⟩", "|-1,1⟩", "|1,1⟩"]
const right_numerators = [1, 2, 1, 0]

// The answer's coefficients are the numerators over √divisor.
fn scaling_lines(numerators: [Int], divisor: Int) -> List<Text> {
  squares = numerators.map(numerator => numerator.pow(2))
  right = right_numerators.map(numerator => numerator.pow(2))
  shared = [0, 1, 2].filter(at => squares[at] != 0)
  wrong = shared.filter(at => 6 * squares[at] != divisor * right[at])
  first = wrong.first() else return []

  errors =
    shared.map(at => (F64(squares[at]) / F64(divisor)).sqrt() - (F64(right[at]) / 6.0).sqrt())
  if shared.size == 3 and squares[3] == 0 and errors.all(error => error.abs() <= 0.005) {
    return [not_exact]
  }

  if shared.any(at => squares[at] * right[first] != squares[first] * right[at]) {
    return ["Wrong scaling: the terms are out of proportion."] + wrong.map(at => {
      (size, right_size) = (root_text(squares[at], divisor), root_text(right[at], 6))
      "  {names[at]} should have size {right_size}, and not {size}."
    })
  }

  if squares.sum() == divisor { return [] }

  factor = root_text(6 * squares[first], divisor * right[first])
  [
    "Wrong scaling: the coefficients are {factor} times the size they should be.",
    "  Their squares add to {fraction_text(squares.sum(), divisor)}, and not to 1.",
  ]
}

fn mistake_lines(numerators: [Int], divisor: Int) -> List<Text> {
  var lines = List<Text>()
  if numerators[3] != 0 {
    lines.push("Forbidden term: |1,1⟩, because m1 + m2 = 2, but M = 0.")
  }

  for at in 0..3 {
    if numerators[at] == 0 { lines.push("Missing term: {names[at]}.") }
  }

  lines.append(scaling_lines(numerators, divisor))
  kept = [0, 1, 2].filter(at => numerators[at] > 0).map(at => names[at]).join(" and ")
  flipped = [0, 1, 2].filter(at => numerators[at] < 0).map(at => names[at]).join(" and ")
  if kept != "" and flipped != "" {
    lines.push("Wrong relative signs: the sign is reversed on {flipped}, but not on {kept}.")
  }

  lines
}

test "every small answer is told just the mistakes that it made" {
  state = solved_combined("1 1 2 0")
  (first, middle) = (each(-2..=2), each(-4, -2, -1, 0, 1, 2, 4))
  for last in -2..=2 {
    for extra in 0..=1 {
      numerators = [first, middle, last, extra]
      sum = [3, 1, 2, 0].map(at => "{numerators[at]}{names[at]}").join(" + ")
      for divisor in [1, 6, 24, max(1, numerators.sum(numerator => numerator.pow(2)))] {
        feedback = review(state, "({sum}) / √{divisor}")
        (said, mistakes) = (feedback.text.lines(), mistake_lines(numerators, divisor))
        if mistakes.is_empty() {
          comment = if first > 0 {
            ""
          } else {
            " (every sign is reversed, which is the same state)"
          }

          expect feedback == Feedback { outcome: :accepted, text: "accepted{comment}" }
        } else {
          expect feedback.outcome is :rejected and said[0] == "rejected"
          expect said[2..].join("\n") == mistakes.map(line => "  {line}").join("\n")
        }
      }
    }
  }
}

// The right sizes are 0.40824… and 0.81649….
test "every answer in thousandths near the limits is told just the mistakes that it made" {
  state = solved_combined("1 1 2 0")
  (first, middle) = (each(0, 403, 404, -408, 413, 414), each(811, 812, -816, 821, 822))
  for last in [-414, -413, 0, 403, 408] {
    for extra in 0..=1 {
      numerators = [first, middle, last, extra]
      sum = [3, 1, 2, 0].map(at => "{numerators[at]}{names[at]}").join(" + ")
      feedback = review(state, "({sum}) / 1000")
      expect feedback.outcome is :rejected
      expect feedback.text.lines()[2..].join("\n")
        == mistake_lines(numerators, 1000 * 1000).map(line => "  {line}").join("\n")
    }
  }
}

test "a term that a product state lacks gets the first reason that's true" {
  (ket, reason) = each(
    ("|J=4, M=5⟩", "these spins can't add to J = 4"),
    ("|J=0, M=0⟩", "these spins can't add to J = 0"),
    ("|J=-1, M=0⟩", "these spins can't add to J = -1"),
    ("|J=3/2, M=1/2⟩", "these spins can't add to J = 3/2"),
    ("|J=1000000000, M=1000000000⟩", "these spins can't add to J = 1000000000"),
    ("|J=1, M=-2⟩", "a spin of 1 has no M = -2"),
    ("|J=1, M=1/2⟩", "a spin of 1 has no M = 1/2"),
    ("|J=2, M=-2⟩", "m1 + m2 = 0, but M = -2"),
    ("|J=2, M=0⟩", "its coefficient cancels to zero in this state"),
  )
  sum = "√(3/5) |J=3, M=0⟩ - √(2/5) |J=1, M=0⟩ + {ket}"
  expect review(solved_product("2 1 0 0"), sum)
    == rejection("Read as: {sum}\nForbidden term: {ket}, because {reason}.")
}

const other_order = "\n  These signs would be right with the spins in the other order."

// The exchanged problem is derived afresh here, without the program's rule for its signs.
test "of all the ways to reverse signs, just those of the exchanged spins are told so" {
  set_time_limit(120s)
  (j1, j2) = (each(0..5), each(0..5))
  for label in samples.all_product_labels(j1, j2) {
    solution = Question.product_to_combined(label).solve()
    exchanged = solved_product("{j2}/2 {j1}/2 {label.second} {label.first}")
    all_reversed = (1 << solution.expansion().terms.size) - 1
    for pattern in 0..=all_reversed {
      given = samples.with_signs_reversed(solution.expansion(), pattern)
      is_right = pattern == 0 or pattern == all_reversed
      negated = samples.with_signs_reversed(given, all_reversed)
      is_exchanged = [given, negated].has(exchanged.expansion())

      feedback = review(solution, given.format())
      expect feedback.outcome == if is_right { Outcome.accepted } else { Outcome.rejected }
      expect feedback.text.contains("Wrong relative signs") == not is_right
      expect feedback.text.ends_with(other_order) == (is_exchanged and not is_right)
    }
  }
}

test "the order of the spins isn't blamed if anything else is wrong" {
  solution = solved_product("1 1 1 -1")
  exchanged = "|2,0>/√6 - |1,0>/√2 + |0,0>/√3"
  expect review(solution, exchanged).text.ends_with(other_order)

  wrong = each(
    "2({exchanged})",
    "1.001({exchanged})",
    "{exchanged} + |3,0>",
    "|2,0>/√6 - |1,0>/√2",
    "|2,0>/√3 - |1,0>/√2 + |0,0>/√6",
    "0|0,0>",
  )
  feedback = review(solution, wrong)
  expect feedback.outcome is :rejected and not feedback.text.contains(other_order)
}
