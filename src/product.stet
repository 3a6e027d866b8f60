// A product state, written in terms of the combined states. The Clebsch-Gordan coefficients make a
// real orthogonal matrix, so each one is just read off the combined state that it multiplies.
import big { Nat }
import ./coupling { Ket, ProductLabel }
import ./expansion { Expansion }
import ./ladder
import ./rational { MathBig }
import ./state { State }

pub type Product {
  pub readonly label: ProductLabel,
  pub readonly combined_states: List<State>,
  pub readonly expansion: Expansion,
  common_denominator: Nat,  // of the squared coefficients
}
  // Every combined state with M = m1 + m2 is here, even one that lacks this ket.
  claim @combined_states.map(state => state.label) == @label.combined_labels()

  // Each one's coefficient is exactly the one that this ket has in it, and there's no other term.
  claim every state in @combined_states {
    @expansion.terms.get(state.label.ket()) == state.expansion.terms.get(@label.ket())
  }

  claim every ket, _ in @expansion.terms {
    any state in @combined_states { state.label.ket() == ket }
  }

  // The squared coefficients add to exactly one.
  claim rational.add_to_one(@expansion.squares(), @common_denominator.value())

pub fn Product.new(label: ProductLabel) -> Product {
  claim result.label == label

  combined_states = label.combined_labels().map(combined => ladder.state_of(combined))
  var sum = Expansion()
  for state in combined_states {
    sum.set(state.label.ket(), state.expansion.coefficient(label.ket()))
  }

  probabilities = sum.squares()
  common_denominator = MathBig.common_denominator(probabilities)
  if not rational.is_sum_one(probabilities, common_denominator) {
    panic("a product state's probabilities add to one")
  }

  Product { label, combined_states, expansion: sum, common_denominator }
}

// Returns the expansion with j1 and j2 exchanged, and m1 and m2, which multiplies each coefficient
// by (-1)^(j1 + j2 - J).
pub fn Product.exchanged_expansion(self) -> Expansion {
  spec highest = @label.spins.first.twice + @label.spins.second.twice
  claim every ket: Ket { result.terms.has(ket) == @expansion.terms.has(ket) }
  claim every ket, coefficient in @expansion.terms {
    result.terms.get(ket)
      == if (highest - ket.first.twice) % 4 == 0 { coefficient } else { coefficient.negated() }
  }

  var exchanged = Expansion()
  for ket, coefficient in @expansion.terms {
    steps = (@label.spins.highest_total().twice - ket.first.twice) / 2
    exchanged.set(ket, if steps % 2 == 0 { coefficient } else { coefficient.negated() })
  }

  exchanged
}

pub fn Product.format(self) -> Text { "{@label.ket()} = {@expansion.format()}" }
