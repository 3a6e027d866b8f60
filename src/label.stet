// The names of the states that two spins have. An impossible one can't be made.
import ./coupling { Spins, can_add_to, is_projection_of, projection_refusal, total_refusal }
import ./half { Half }
import ./ket { Ket }
import ./refusal { Refusal, Role }

// The name of a combined state that exists, |J, M⟩.
pub type CombinedLabel {
  pub readonly spins: Spins,
  pub readonly total: Half,
  pub readonly projection: Half,
}
  claim can_add_to(@spins, @total) and is_projection_of(@total, @projection)

pub fn CombinedLabel.new(spins: Spins, total: Half, projection: Half) -> CombinedLabel {
  claim succeeds == (can_add_to(spins, total) and is_projection_of(total, projection))
  claim if succeeds {
    result.spins == spins and result.total == total and result.projection == projection
  }

  // The rule that's blamed is broken, and the numbers that are quoted are the right ones.
  spec sum = spins.first.twice + spins.second.twice
  spec difference = (spins.first.twice - spins.second.twice).abs()
  claim if fails Refusal.total_too_high(quoted, limit) {
    quoted == total and limit.twice == sum and total.twice > sum
  }

  claim if fails Refusal.total_too_low(quoted, limit) {
    quoted == total and limit.twice == difference and total.twice < difference
  }

  claim if fails Refusal.total_out_of_step(quoted, limit) {
    quoted == total and limit.twice == sum and (sum - total.twice) % 2 != 0
  }

  claim if fails Refusal.projection_too_large(role, quoted, limit) {
    role is :total
      and quoted == projection
      and limit == total
      and projection.twice.abs() > total.twice
  }

  claim if fails Refusal.projection_out_of_step(role, quoted, limit) {
    role is :total
      and quoted == projection
      and limit == total
      and (total.twice - projection.twice) % 2 != 0
  }

  // The spins are known to be good, so they're never blamed.
  claim not fails Refusal.negative_spin(_) and not fails Refusal.too_large

  if total_refusal(spins, total) is some(refusal) { fail refusal }
  if projection_refusal(:total, total, projection) is some(refusal) { fail refusal }
  CombinedLabel { spins, total, projection }
}

pub fn CombinedLabel.ket(self) -> Ket {
  Ket { first: @total, second: @projection, basis: :combined }
}

pub fn CombinedLabel.top(self) -> CombinedLabel { CombinedLabel { ..self, projection: @total } }

pub fn CombinedLabel.lowered(self) -> CombinedLabel {
  require @projection != @total.negated()

  CombinedLabel { ..self, projection: @projection.plus(-1) }
}

// Whether the selection rules let the ket be a term of this state.
pub spec fn CombinedLabel.allows(self, ket: Ket) -> Bool {
  ket.basis is :product
    and is_projection_of(@spins.first, ket.first)
    and is_projection_of(@spins.second, ket.second)
    and ket.first.twice + ket.second.twice == @projection.twice
}

pub CombinedLabel is Shown {
  fn text(self) -> Text { "{@ket()}" }
}

// The name of a product state that exists, |m1, m2⟩.
pub type ProductLabel {
  pub readonly spins: Spins,
  pub readonly first: Half,
  pub readonly second: Half,
}
  claim is_projection_of(@spins.first, @first) and is_projection_of(@spins.second, @second)

pub fn ProductLabel.new(spins: Spins, first: Half, second: Half) -> ProductLabel {
  claim succeeds
    == (is_projection_of(spins.first, first) and is_projection_of(spins.second, second))
  claim if succeeds {
    result.spins == spins and result.first == first and result.second == second
  }

  // The first rule that's broken is blamed, and the numbers that are quoted are the right ones.
  spec culprit = if is_projection_of(spins.first, first) {
    (Role.second, second, spins.second)
  } else {
    (Role.first, first, spins.first)
  }

  claim if fails Refusal(refusal) {
    match refusal {
      :projection_too_large(role, m, spin) =>
        (role, m, spin) == culprit and m.twice.abs() > spin.twice
      :projection_out_of_step(role, m, spin) => (role, m, spin) == culprit
        and m.twice.abs() <= spin.twice
        and (spin.twice - m.twice) % 2 != 0
      else => false
    }
  }

  if projection_refusal(:first, spins.first, first) is some(refusal) { fail refusal }
  if projection_refusal(:second, spins.second, second) is some(refusal) { fail refusal }
  ProductLabel { spins, first, second }
}

pub fn ProductLabel.ket(self) -> Ket { Ket { first: @first, second: @second, basis: :product } }

// Returns M, which is m1 + m2.
pub fn ProductLabel.projection(self) -> Half { Half { twice: @first.twice + @second.twice } }

// Returns every combined state of the same spins with M = m1 + m2, from the highest J down.
pub fn ProductLabel.combined_labels(self) -> List<CombinedLabel> {
  claim every label: CombinedLabel {
    result.has(label)
      == (label.spins == @spins and label.projection.twice == @first.twice + @second.twice)
  }

  claim every at, label in result {
    label.total.twice == @spins.first.twice + @spins.second.twice - 2 * at
  }

  (highest, projection) = (@spins.highest_total(), @projection())
  lowest = max(@spins.lowest_total().twice, projection.twice.abs())
  count = (highest.twice - lowest) / 2 + 1
  labels = List.filled_by(count, steps => CombinedLabel {
    spins: @spins,
    total: highest.plus(-steps),
    projection,
  })

  prove every label: CombinedLabel {
    if label.spins == @spins and label.projection == projection {
      labels[(highest.twice - label.total.twice) / 2] == label
    }
  }

  labels
}
