// A combined state, written in terms of its parts. Nothing can be proved about the Go that works
// out the coefficients, so they're checked here, and the claims say that nothing skips the check.
import big { Nat }
import ./exclusion
import ./expansion { Expansion }
import ./half { Half }
import ./ket { Ket }
import ./label { CombinedLabel }
import ./rational { MathBig }
import ./total_spin

pub type CombinedState {
  pub readonly label: CombinedLabel,
  pub readonly expansion: Expansion,
  common_denominator: Nat,  // of the squared coefficients
}
  // The squared coefficients add to exactly one.
  claim rational.add_to_one(@expansion.squares(), @common_denominator.value())

  // No term breaks a selection rule.
  claim every ket, _ in @expansion.terms { @label.allows(ket) }

  // The total spin is J.
  claim total_spin.is_eigenstate(@label, @expansion, @common_denominator.value())

  // The overall sign is Condon and Shortley's, so the term with the highest m1 is positive.
  claim every ket: Ket {
    if is_highest(@label, ket) {
      @expansion.terms.get(ket) is some(leading) and leading.signed_square.numerator.value() > 0
    }
  }

// Whether the ket is allowed, and its m1 can't go any higher, or its m2 any lower.
spec fn is_highest(label: CombinedLabel, ket: Ket) -> Bool {
  label.allows(ket)
    and (ket.first.twice == label.spins.first.twice
      or ket.second.twice == -label.spins.second.twice)
}

fn highest_ket(label: CombinedLabel) -> Ket {
  claim every ket: Ket { is_highest(label, ket) == (ket == result) }

  first = min(label.spins.first.twice, label.projection.twice + label.spins.second.twice)
  second = label.projection.twice - first
  Ket { first: Half { twice: first }, second: Half { twice: second }, basis: :product }
}

// Returns none unless the sum is the state that the label names.
pub fn CombinedState.checked(label: CombinedLabel, take sum: Expansion) -> CombinedState? {
  claim if result is some(state) { state.label == label and identical(state.expansion, old sum) }

  if sum.terms.any((ket, _) => exclusion.from_combined(label, ket) is not none) { return none }

  probabilities = sum.squares()
  common_denominator = MathBig.common_denominator(probabilities)
  if not rational.is_sum_one(probabilities, common_denominator) { return none }
  if not total_spin.has_total_spin(label, sum, common_denominator) { return none }

  leading = try sum.terms.get(highest_ket(label))
  if leading.is_negative() { return none }

  CombinedState { label, expansion: sum, common_denominator }
}

pub fn CombinedState.format(self) -> Text { "{@label} = {@expansion.format()}" }
