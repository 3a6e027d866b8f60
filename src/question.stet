// The two kinds of problem that students are set, and their right answers.
import ./combined_state { CombinedState }
import ./coupling { Spins }
import ./expansion { Expansion }
import ./ket { Basis }
import ./label { CombinedLabel, ProductLabel }
import ./ladder
import ./product_state { ProductState }

// A combined state is to be expanded in product states, or a product state in combined ones.
pub type Question = combined_to_product(CombinedLabel) | product_to_combined(ProductLabel)
pub type Solution = combined_to_product(CombinedState) | product_to_combined(ProductState)

pub fn Question.spins(self) -> Spins {
  match self {
    :combined_to_product(label) => label.spins
    :product_to_combined(label) => label.spins
  }
}

pub fn Question.solve(self) -> Solution {
  claim result.question() == self

  match self {
    :combined_to_product(label) => :combined_to_product(ladder.state_of(label))
    :product_to_combined(label) => :product_to_combined(ProductState(label))
  }
}

pub spec fn Solution.question(self) -> Question {
  match self {
    :combined_to_product(state) => :combined_to_product(state.label)
    :product_to_combined(state) => :product_to_combined(state.label)
  }
}

pub fn Solution.expansion(self) -> read Expansion {
  match self {
    :combined_to_product(state) => state.expansion
    :product_to_combined(state) => state.expansion
  }
}

// The basis of the kets in the expansion, and so in a student's answer.
pub fn Solution.basis(self) -> Basis {
  match self {
    :combined_to_product(_) => :product
    :product_to_combined(_) => :combined
  }
}

pub fn Solution.format(self) -> Text {
  match self {
    :combined_to_product(state) => state.format()
    :product_to_combined(state) => state.format()
  }
}
