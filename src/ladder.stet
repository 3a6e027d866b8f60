// Derives combined states as a student would: find |J, M=J⟩, and lower it a step at a time.
// Each step keeps its working, so that it can be printed.
import ./combined_state { CombinedState }
import ./coupling { Spins }
import ./expansion { Expansion }
import ./half { Half }
import ./ket { Ket }
import ./label { CombinedLabel }
import ./rational { Rational }
import ./root { Root }

pub data Step { working: Working, state: CombinedState }
pub type Working = top(Top) | lowering(Lowering)

// The working for J+ |J, M=J⟩ = 0.
pub data Top { balances: List<Balance>, unscaled: Expansion, norm: Root }

// Two neighboring terms are both raised to `ket`, where they have to cancel:
// known_factor × the known coefficient + next_factor × next_coefficient = 0.
pub data Balance { ket: Ket, known_factor: Root, next_factor: Root, next_coefficient: Root }

// The working for J- |J, M⟩ = factor |J, M-1⟩.
pub data Lowering {
  above: CombinedLabel,
  factor: Root,
  images: List<(Ket, Expansion)>,  // what J- makes of each ket in the state above
  collected: Expansion,            // the images, weighted by those kets' coefficients and added up
}

// Calls `visit` with each step from the top of the ladder down to `target`, and returns that state.
pub fn derive<E>(target: CombinedLabel, visit: fn(Step) fails E) -> CombinedState {
  claim if succeeds { result.label == target }

  var step = find_top(target.top())
  visit(step)
  while step.state.label != target {
    step = lower(step.state)
    visit(step)
  }

  step.state
}

pub fn state_of(label: CombinedLabel) -> CombinedState {
  claim result.label == label

  derive(label, _ => {})
}

fn find_top(label: CombinedLabel) -> Step {
  spins = label.spins

  // The Condon-Shortley convention makes the term with the highest m1 positive.
  var ket = Ket {
    first: spins.first,
    second: Half { twice: label.total.twice - spins.first.twice },
    basis: :product,
  }

  var coefficient = Root.one(), unscaled = Expansion(), balances = List<Balance>()
  unscaled.set(ket, coefficient)

  while ket.second != spins.second {
    next = Ket { first: ket.first.plus(-1), second: ket.second.plus(1), basis: :product }
    known_factor = raising_factor(spins.second, ket.second)
    next_factor = raising_factor(spins.first, next.first)
    coefficient = coefficient.times(known_factor).over(next_factor).negated()

    raised = Ket { first: ket.first, second: next.second, basis: :product }
    balances.push(Balance { ket: raised, known_factor, next_factor, next_coefficient: coefficient })
    unscaled.set(next, coefficient)
    ket = next
  }

  norm = Root.sqrt(unscaled.sum_of_squares())
  top = checked_state(label, unscaled.over(norm))
  Step { working: :top(Top { balances, unscaled, norm }), state: top }
}

fn lower(above: CombinedState) -> Step {
  label = above.label
  var images = List<(Ket, Expansion)>(), collected = Expansion()
  for ket, coefficient in above.expansion.terms {
    image = lower_ket(label.spins, ket)
    collected.add_all(image.times(coefficient)) catch _ {
      panic("by Racah's formula, the two paths to a ket add to a single root")
    }

    images.push((ket, image))
  }

  factor = lowering_factor(label.total, label.projection)
  below = checked_state(label.lowered(), collected.over(factor))
  Step { working: :lowering(Lowering { above: label, factor, images, collected }), state: below }
}

// Applies J- = J1- + J2-. Taking the second spin first keeps every state's terms in order of m1.
fn lower_ket(spins: Spins, ket: Ket) -> Expansion {
  var image = Expansion()
  if ket.second != spins.second.negated() {
    image.set(Ket { ..ket, second: ket.second.plus(-1) }, lowering_factor(spins.second, ket.second))
  }

  if ket.first != spins.first.negated() {
    image.set(Ket { ..ket, first: ket.first.plus(-1) }, lowering_factor(spins.first, ket.first))
  }

  image
}

// Returns √((j + m)(j - m + 1)), which is √(j(j+1) - m(m-1)).
fn lowering_factor(spin: Half, projection: Half) -> Root {
  rungs_below = (spin.twice + projection.twice) / 2
  rungs_above = (spin.twice - projection.twice) / 2
  Root.sqrt(Rational.from_int(rungs_below * (rungs_above + 1)))
}

fn raising_factor(spin: Half, projection: Half) -> Root {
  lowering_factor(spin, projection.negated())
}

fn checked_state(label: CombinedLabel, take sum: Expansion) -> CombinedState {
  CombinedState.checked(label, sum) else panic("a derived state is the one that its label names")
}
