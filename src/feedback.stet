// Turns an answer, as the student wrote it, into what the student is told.
import ./answer
import ./exclusion
import ./expansion { Expansion }
import ./grading { Mistakes, Scaling, Signs }
import ./half { Half }
import ./ket { Ket }
import ./label { CombinedLabel, ProductLabel }
import ./product_state { ProductState }
import ./question { Solution }

pub type Outcome = accepted | rejected | unreadable

// The text is a one-line verdict, and then any details, which are indented.
pub type Feedback { pub readonly outcome: Outcome, pub readonly text: Text }
  // What the student reads is what's counted.
  claim @text.starts_with(@outcome.name)

fn Feedback.new(outcome: Outcome, comment: Str, details: [Text] = []) -> Feedback {
  var text = "{outcome.name}{comment}"
  for detail in details { text.add("\n  {detail}") }
  Feedback { outcome, text }
}

pub fn review(solution: Solution, written: Str) -> Feedback {
  claim (result.outcome is :unreadable) == answer.parse failed _
  claim result.outcome is :unreadable or answer.parse returned _
  claim before answer.parse(text, basis) {
    text == written and (basis is :combined) == (solution is :product_to_combined(_))
  }

  claim every answer.parse(_, _) returned given {
    (result.outcome is :accepted)
      == (grading.agrees(solution.expansion(), given, 1)
        or grading.agrees(solution.expansion(), given, -1))
  }

  given = answer.parse(written, solution.basis()) catch e {
    return Feedback(:unreadable, " at character {e.column} of the answer: {e.message}")
  }

  match grading.grade(solution.expansion(), given) {
    :correct => Feedback(:accepted, "")
    :correct_but_for_sign =>
      Feedback(:accepted, " (every sign is reversed, which is the same state)")
    :rejected(mistakes) => Feedback(:rejected, "", explain(solution, given, mistakes))
  }
}

fn explain(solution: Solution, given: Expansion, mistakes: Mistakes) -> List<Text> {
  var lines: List<Text> = ["Read as: {given.format()}"]
  for ket in mistakes.forbidden {
    lines.push("Forbidden term: {ket}, because {why_forbidden(solution, ket)}.")
  }

  for ket in mistakes.missing { lines.push("Missing term: {ket}.") }
  if mistakes.scaling is some(scaling) {
    lines.append(explain_scaling(solution.expansion(), given, scaling))
  }

  if mistakes.signs is some(signs) { lines.push(explain_signs(signs)) }
  if solution is :product_to_combined(product) and is_right_if_exchanged(product, given) {
    lines.push("These signs would be right with the spins in the other order.")
  }

  lines
}

fn is_right_if_exchanged(product: ProductState, given: Expansion) -> Bool {
  spec exchanged = product.exchanged_expansion()
  claim result == (grading.agrees(exchanged, given, 1) or grading.agrees(exchanged, given, -1))

  grading.grade(product.exchanged_expansion(), given) is not :rejected(_)
}

fn why_forbidden(solution: Solution, ket: Ket) -> Text {
  broken_rule = match solution {
    :combined_to_product(state) => explain_combined_exclusion(state.label, ket)
    :product_to_combined(state) => explain_product_exclusion(state.label, ket)
  }

  broken_rule else "its coefficient cancels to zero in this state"
}

fn explain_combined_exclusion(label: CombinedLabel, ket: Ket) -> Text? {
  match try exclusion.from_combined(label, ket) {
    :no_such_first => "a spin of {label.spins.first} has no m1 = {ket.first}"
    :no_such_second => "a spin of {label.spins.second} has no m2 = {ket.second}"
    :wrong_sum => {
      sum = Half { twice: ket.first.twice + ket.second.twice }
      "m1 + m2 = {sum}, but M = {label.projection}"
    }
  }
}

fn explain_product_exclusion(label: ProductLabel, ket: Ket) -> Text? {
  match try exclusion.from_product(label, ket) {
    :no_such_total => "these spins can't add to J = {ket.first}"
    :no_such_projection => "a spin of {ket.first} has no M = {ket.second}"
    :wrong_sum => "m1 + m2 = {label.projection()}, but M = {ket.second}"
  }
}

fn explain_scaling(expected: Expansion, given: Expansion, scaling: Scaling) -> List<Text> {
  match scaling {
    :inexact => [
      "Not exact: every size is within 0.005 of the right one, but exact values are wanted.",
    ]
    :overall(factor) => [
      "Wrong scaling: the coefficients are {factor.format()} times the size they should be.",
      "  Their squares add to {given.sum_of_squares()}, and not to 1.",
    ]
    :uneven(kets) => {
      var lines: List<Text> = ["Wrong scaling: the terms are out of proportion."]
      for ket in kets {
        (size, right_size) = (given.coefficient(ket).abs(), expected.coefficient(ket).abs())
        lines.push("  {ket} should have size {right_size.format()}, and not {size.format()}.")
      }

      lines
    }
  }
}

fn explain_signs(signs: Signs) -> Text {
  (reversed, matching) = (list_kets(signs.reversed), list_kets(signs.matching))
  "Wrong relative signs: the sign is reversed on {reversed}, but not on {matching}."
}

fn list_kets(kets: [Ket]) -> Text { kets.map(ket => "{ket}").join(" and ") }
