// Which selection rule, if any, keeps a ket from being a term of a state.
import ./coupling { can_add_to, is_projection_of, projection_refusal, total_refusal }
import ./ket { Ket }
import ./label { CombinedLabel, ProductLabel }

// The selection rule that keeps a ket |m1, m2⟩ out of a combined state.
pub type CombinedExclusion = no_such_first | no_such_second | wrong_sum

pub fn from_combined(label: CombinedLabel, ket: Ket) -> CombinedExclusion? {
  require ket.basis is :product
  claim (result is none) == label.allows(ket)

  // The rule that's named is one that the ket breaks.
  claim if result == :no_such_first { not is_projection_of(label.spins.first, ket.first) }
  claim if result == :no_such_second { not is_projection_of(label.spins.second, ket.second) }
  claim if result == :wrong_sum { ket.first.twice + ket.second.twice != label.projection.twice }

  if projection_refusal(:first, label.spins.first, ket.first) is not none { return :no_such_first }
  if projection_refusal(:second, label.spins.second, ket.second) is not none {
    return :no_such_second
  }

  if ket.first.twice + ket.second.twice != label.projection.twice { return :wrong_sum }
  none
}

// The selection rule that keeps a ket |J, M⟩ out of a product state.
pub type ProductExclusion = no_such_total | no_such_projection | wrong_sum

pub fn from_product(label: ProductLabel, ket: Ket) -> ProductExclusion? {
  require ket.basis is :combined

  // The rule that's named is the first that the ket breaks.
  spec couples = can_add_to(label.spins, ket.first)
  spec is_state = couples and is_projection_of(ket.first, ket.second)
  claim (result == :no_such_total) == not couples
  claim (result == :no_such_projection) == (couples and not is_state)
  claim (result == :wrong_sum)
    == (is_state and ket.second.twice != label.first.twice + label.second.twice)

  if total_refusal(label.spins, ket.first) is not none { return :no_such_total }
  if projection_refusal(:total, ket.first, ket.second) is not none { return :no_such_projection }
  if ket.second != label.projection() { return :wrong_sum }
  none
}
