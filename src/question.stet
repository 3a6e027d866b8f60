// The two kinds of problem that students are set, and their right answers.
import ./coupling { Basis, CombinedLabel, ProductLabel, Spins }
import ./expansion { Expansion }
import ./ladder
import ./product_state { ProductState }
import ./combined_state { CombinedState }

// A combined state is to be expanded in product states, or a product state in combined ones.
pub type Question = state(CombinedLabel) | product(ProductLabel)
pub type Solution = state(CombinedState) | product(ProductState)

pub fn Question.spins(self) -> Spins {
  match self {
    :state(label) => label.spins
    :product(label) => label.spins
  }
}

pub fn Question.solve(self) -> Solution {
  claim result.question() == self

  match self {
    :state(label) => :state(ladder.state_of(label))
    :product(label) => :product(ProductState(label))
  }
}

pub spec fn Solution.question(self) -> Question {
  match self {
    :state(state) => :state(state.label)
    :product(product) => :product(product.label)
  }
}

pub fn Solution.expansion(self) -> read Expansion {
  match self {
    :state(state) => state.expansion
    :product(product) => product.expansion
  }
}

// The basis of the kets in the expansion, and so in a student's answer.
pub fn Solution.basis(self) -> Basis {
  match self {
    :state(_) => :product
    :product(_) => :combined
  }
}

pub fn Solution.format(self) -> Text {
  match self {
    :state(state) => state.format()
    :product(product) => product.format()
  }
}
