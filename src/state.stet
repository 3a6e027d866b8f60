// A combined state, written in terms of its parts. Nothing can be proved about the Go that works
// out the coefficients, so they're checked here, and the claims say that no State skips the check.
import big { Nat }
import ./coupling { Label }
import ./expansion { Expansion }
import ./rational { MathBig }

pub type State {
  pub readonly label: Label,
  pub readonly expansion: Expansion,
  common_denominator: Nat,  // of the squared coefficients
}
  // The squared coefficients add to exactly one.
  claim rational.add_to_one(@expansion.squares(), @common_denominator.value())

  // No term breaks a selection rule.
  claim every ket, _ in @expansion.terms { @label.allows(ket) }

// Returns none if the sum isn't normalized, or has a ket that the label rules out.
pub fn State.checked(label: Label, take sum: Expansion) -> State? {
  claim if result is some(state) { state.label == label and identical(state.expansion, old sum) }

  if sum.terms.any((ket, _) => label.exclusion(ket) is not none) { return none }

  probabilities = sum.squares()
  common_denominator = MathBig.common_denominator(probabilities)
  if not rational.is_sum_one(probabilities, common_denominator) { return none }

  State { label, expansion: sum, common_denominator }
}

pub fn State.format(self) -> Text { "{@label} = {@expansion.format()}" }
