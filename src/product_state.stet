// A product state, written in terms of the combined states. The Clebsch-Gordan coefficients make a
// real orthogonal matrix, so each one is just read off the combined state that it multiplies.
import big { Nat }
import ./combined_state { CombinedState }
import ./expansion { Expansion }
import ./ket { Ket }
import ./label { CombinedLabel, ProductLabel }
import ./ladder
import ./rational { MathBig }
import ./root { Root }

pub type ProductState {
  pub readonly label: ProductLabel,
  pub readonly combined_states: List<CombinedState>,
  pub readonly expansion: Expansion,
  common_denominator: Nat,  // of the squared coefficients
}
  // Every combined state with M = m1 + m2 is here, even one that lacks this ket.
  claim @combined_states.map(state => state.label) == @label.combined_labels()

  // Each one's coefficient is exactly the one that this ket has in it, and there's no other term.
  claim every state in @combined_states {
    @expansion.terms.get(Ket {
      first: state.label.total,
      second: state.label.projection,
      basis: :combined,
    })
      == state.expansion.terms.get(Ket {
        first: @label.first,
        second: @label.second,
        basis: :product,
      })
  }

  claim every ket, _ in @expansion.terms {
    any state in @combined_states { state.label.ket() == ket }
  }

  // The squared coefficients add to exactly one.
  claim rational.add_to_one(@expansion.squares(), @common_denominator.value())

pub fn ProductState.new(label: ProductLabel) -> ProductState {
  claim result.label == label

  combined_states = derive_all(label.combined_labels())
  sum = read_off(combined_states, label.ket())

  probabilities = sum.squares()
  common_denominator = MathBig.common_denominator(probabilities)
  if not rational.is_sum_one(probabilities, common_denominator) {
    panic("a product state's probabilities add to one")
  }

  ProductState { label, combined_states, expansion: sum, common_denominator }
}

fn derive_all(labels: [CombinedLabel]) -> List<CombinedState> {
  claim result.map(state => state.label) == labels

  labels.map(label => ladder.state_of(label))
}

// Returns the sum of the states, each times the coefficient that `ket` has in it.
fn read_off(states: [CombinedState], ket: Ket) -> Expansion {
  proved require every at, state in states {
    every earlier in states[..at] { earlier.label.total != state.label.total }
  }

  claim every state in states {
    result.terms.get(state.label.ket()) == state.expansion.terms.get(ket)
  }

  claim every term, _ in result.terms {
    any state in states { state.label.ket() == term }
  }

  var sum = Expansion()
  for at, state in states {
    invariant every done in states[..at] {
      sum.terms.get(done.label.ket()) == done.expansion.terms.get(ket)
    }

    invariant every term, _ in sum.terms {
      any done in states[..at] { done.label.ket() == term }
    }

    sum.set(state.label.ket(), state.expansion.coefficient(ket))
  }

  sum
}

// Exchanging j1 with j2, and m1 with m2, multiplies each coefficient by (-1)^(j1 + j2 - J).
spec fn ProductState.exchanged_coefficient(self, ket: Ket, coefficient: Root) -> Root {
  twice_power = @label.spins.first.twice + @label.spins.second.twice - ket.first.twice
  if twice_power % 4 == 0 { coefficient } else { coefficient.negated() }
}

pub fn ProductState.exchanged_expansion(self) -> Expansion {
  claim every ket: Ket { result.terms.has(ket) == @expansion.terms.has(ket) }
  claim every ket, coefficient in @expansion.terms {
    result.terms.get(ket) == @exchanged_coefficient(ket, coefficient)
  }

  var exchanged = Expansion()
  for ket, coefficient in @expansion.terms {
    invariant every other: Ket {
      exchanged.terms.has(other) == (@expansion.terms.has(other) and not _rest.has(other))
    }

    invariant every done, changed in exchanged.terms {
      @expansion.terms.get(done) is some(right) and changed == @exchanged_coefficient(done, right)
    }

    steps = (@label.spins.highest_total().twice - ket.first.twice) / 2
    exchanged.set(ket, if steps % 2 == 0 { coefficient } else { coefficient.negated() })
  }

  exchanged
}

pub fn ProductState.format(self) -> Text { "{@label.ket()} = {@expansion.format()}" }
