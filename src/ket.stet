// Kets, in either basis.
import ./half { Half }

// What a ket's two numbers are: m1 and m2, or J and M.
pub type Basis = product | combined

// A term of a sum, |m1, m2⟩ or |J, M⟩. It may be one that a student made up.
pub data Ket { first: Half, second: Half, basis: Basis }

// J and M are named, so that a combined state can't be mistaken for a product state.
pub Ket is Shown {
  fn text(self) -> Text {
    match @basis {
      :product => "|{@first},{@second}⟩"
      :combined => "|J={@first}, M={@second}⟩"
    }
  }
}
