// The selection rules, which say what two spins can add up to, and which kets can take part.
import ./half { Half }

// The two spins that are being added, j1 and j2.
pub type Spins { pub readonly first: Half, pub readonly second: Half }
  claim @first.twice >= 0 and @second.twice >= 0
  claim @first.twice + @second.twice <= 2 * half.max_size

// The name of a combined state that exists, |J, M⟩.
pub type CombinedLabel {
  pub readonly spins: Spins,
  pub readonly total: Half,
  pub readonly projection: Half,
}
  claim can_add_to(@spins, @total) and is_projection_of(@total, @projection)

// The name of a product state that exists, |m1, m2⟩.
pub type ProductLabel {
  pub readonly spins: Spins,
  pub readonly first: Half,
  pub readonly second: Half,
}
  claim is_projection_of(@spins.first, @first) and is_projection_of(@spins.second, @second)

// What a ket's two numbers are: m1 and m2, or J and M.
pub type Basis = product | combined

// A term of a sum, |m1, m2⟩ or |J, M⟩. It may be one that a student made up.
pub data Ket { first: Half, second: Half, basis: Basis }

// Whether `number` is one of highest, highest - 1, …, lowest. All three are doubled.
pub spec fn is_in_series(number: Int, lowest: Int, highest: Int) -> Bool {
  lowest <= number <= highest and (highest - number) % 2 == 0
}

pub spec fn is_projection_of(spin: Half, projection: Half) -> Bool {
  is_in_series(projection.twice, -spin.twice, spin.twice)
}

// Three spins couple if they make a triangle whose perimeter is whole.
pub spec fn can_add_to(spins: Spins, total: Half) -> Bool {
  (a, b, c) = (spins.first.twice, spins.second.twice, total.twice)
  a <= b + c and b <= a + c and c <= a + b and (a + b + c) % 2 == 0
}

pub type Refusal =
  | negative_spin(Half)
  | too_large
  | total_too_high(total: Half, highest: Half)
  | total_too_low(total: Half, lowest: Half)
  | total_out_of_step(total: Half, highest: Half)
  | projection_too_large(role: Role, projection: Half, spin: Half)
  | projection_out_of_step(role: Role, projection: Half, spin: Half)

// Which of a problem's three spins a projection belongs to.
pub table Role | spin_name: Str | projection_name: Str {
  first        | "j1"           | "m1"
  second       | "j2"           | "m2"
  total        | "J"            | "M"
}

pub fn Refusal.reason(self) -> Text {
  match self {
    :negative_spin(spin) => "a spin of {spin} is impossible: a spin can't be negative"
    :too_large => "spins that add to more than {half.max_size.with_commas()} aren't supported"
    :total_too_high(total, highest) =>
      "J = {total} is impossible: it can't exceed j1 + j2 = {highest}"
    :total_too_low(total, lowest) =>
      "J = {total} is impossible: it can't be less than |j1 - j2| = {lowest}"
    :total_out_of_step(total, highest) =>
      "J = {total} is impossible: it must differ from j1 + j2 = {highest} by a whole number"
    :projection_too_large(role, projection, spin) => {
      (j, m) = (role.spin_name, role.projection_name)
      "{m} = {projection} is impossible: |{m}| can't exceed {j} = {spin}"
    }
    :projection_out_of_step(role, projection, spin) => {
      (j, m) = (role.spin_name, role.projection_name)
      "{m} = {projection} is impossible: it must differ from {j} = {spin} by a whole number"
    }
  }
}

pub fn Spins.new(first: Half, second: Half) -> Spins {
  claim succeeds == (first.twice >= 0 and 0 <= second.twice <= 2_000_000_000 - first.twice)
  claim if succeeds { result.first == first and result.second == second }

  // The reason that's given is true, and is about the spins.
  claim if fails Refusal(refusal) {
    match refusal {
      :negative_spin(spin) => spin.twice < 0 and (spin == first or spin == second)
      :too_large => first.twice + second.twice > 2_000_000_000
      else => false
    }
  }

  if first.twice < 0 { fail Refusal.negative_spin(first) }
  if second.twice < 0 { fail Refusal.negative_spin(second) }
  if first.twice + second.twice > 2 * half.max_size { fail Refusal.too_large }
  Spins { first, second }
}

pub fn Spins.highest_total(self) -> Half { Half { twice: @first.twice + @second.twice } }
pub fn Spins.lowest_total(self) -> Half { Half { twice: (@first.twice - @second.twice).abs() } }

// Returns why the spins can't add to `total`, or none if they can.
pub fn total_refusal(spins: Spins, total: Half) -> Refusal? {
  claim (result is none) == can_add_to(spins, total)

  (lowest, highest) = (spins.lowest_total(), spins.highest_total())
  if total.twice > highest.twice { return :total_too_high(total, highest) }
  if total.twice < lowest.twice { return :total_too_low(total, lowest) }
  if total.is_whole() != highest.is_whole() { return :total_out_of_step(total, highest) }
  none
}

// Returns why the spin can't have that projection, or none if it can.
pub fn projection_refusal(role: Role, spin: Half, projection: Half) -> Refusal? {
  claim (result is none) == is_projection_of(spin, projection)

  if projection.twice.abs() > spin.twice { return :projection_too_large(role, projection, spin) }
  if projection.is_whole() != spin.is_whole() {
    return :projection_out_of_step(role, projection, spin)
  }

  none
}

pub fn CombinedLabel.new(spins: Spins, total: Half, projection: Half) -> CombinedLabel {
  claim succeeds == (can_add_to(spins, total) and is_projection_of(total, projection))
  claim if succeeds {
    result.spins == spins and result.total == total and result.projection == projection
  }

  // The rule that's blamed is broken, and the numbers that are quoted are the right ones.
  spec sum = spins.first.twice + spins.second.twice
  spec difference = (spins.first.twice - spins.second.twice).abs()
  claim if fails Refusal.total_too_high(quoted, limit) {
    quoted == total and limit.twice == sum and total.twice > sum
  }

  claim if fails Refusal.total_too_low(quoted, limit) {
    quoted == total and limit.twice == difference and total.twice < difference
  }

  claim if fails Refusal.total_out_of_step(quoted, limit) {
    quoted == total and limit.twice == sum and (sum - total.twice) % 2 != 0
  }

  claim if fails Refusal.projection_too_large(role, quoted, limit) {
    role is :total
      and quoted == projection
      and limit == total
      and projection.twice.abs() > total.twice
  }

  claim if fails Refusal.projection_out_of_step(role, quoted, limit) {
    role is :total
      and quoted == projection
      and limit == total
      and (total.twice - projection.twice) % 2 != 0
  }

  // The spins are known to be good, so they're never blamed.
  claim not fails Refusal.negative_spin(_) and not fails Refusal.too_large

  if total_refusal(spins, total) is some(refusal) { fail refusal }
  if projection_refusal(:total, total, projection) is some(refusal) { fail refusal }
  CombinedLabel { spins, total, projection }
}

pub fn CombinedLabel.ket(self) -> Ket {
  Ket { first: @total, second: @projection, basis: :combined }
}

pub fn CombinedLabel.top(self) -> CombinedLabel { CombinedLabel { ..self, projection: @total } }

pub fn CombinedLabel.lowered(self) -> CombinedLabel {
  require @projection != @total.negated()

  CombinedLabel { ..self, projection: @projection.plus(-1) }
}

pub fn ProductLabel.new(spins: Spins, first: Half, second: Half) -> ProductLabel {
  claim succeeds
    == (is_projection_of(spins.first, first) and is_projection_of(spins.second, second))
  claim if succeeds {
    result.spins == spins and result.first == first and result.second == second
  }

  // The first rule that's broken is blamed, and the numbers that are quoted are the right ones.
  spec culprit = if is_projection_of(spins.first, first) {
    (Role.second, second, spins.second)
  } else {
    (Role.first, first, spins.first)
  }

  claim if fails Refusal(refusal) {
    match refusal {
      :projection_too_large(role, m, spin) =>
        (role, m, spin) == culprit and m.twice.abs() > spin.twice
      :projection_out_of_step(role, m, spin) => (role, m, spin) == culprit
        and m.twice.abs() <= spin.twice
        and (spin.twice - m.twice) % 2 != 0
      else => false
    }
  }

  if projection_refusal(:first, spins.first, first) is some(refusal) { fail refusal }
  if projection_refusal(:second, spins.second, second) is some(refusal) { fail refusal }
  ProductLabel { spins, first, second }
}

pub fn ProductLabel.ket(self) -> Ket { Ket { first: @first, second: @second, basis: :product } }

// Returns M, which is m1 + m2.
pub fn ProductLabel.projection(self) -> Half { Half { twice: @first.twice + @second.twice } }

// Returns every combined state of the same spins with M = m1 + m2, from the highest J down.
pub fn ProductLabel.combined_labels(self) -> List<CombinedLabel> {
  claim every label: CombinedLabel {
    result.has(label)
      == (label.spins == @spins and label.projection.twice == @first.twice + @second.twice)
  }

  claim every at, label in result {
    label.total.twice == @spins.first.twice + @spins.second.twice - 2 * at
  }

  (highest, projection) = (@spins.highest_total(), @projection())
  lowest = max(@spins.lowest_total().twice, projection.twice.abs())
  count = (highest.twice - lowest) / 2 + 1
  labels = List.filled_by(count, steps => CombinedLabel {
    spins: @spins,
    total: highest.plus(-steps),
    projection,
  })

  prove every label: CombinedLabel {
    if label.spins == @spins and label.projection == projection {
      labels[(highest.twice - label.total.twice) / 2] == label
    }
  }

  labels
}

// The selection rule that keeps a ket out of a state.
pub type CombinedExclusion = no_such_first | no_such_second | wrong_sum

pub spec fn CombinedLabel.allows(self, ket: Ket) -> Bool {
  ket.basis is :product
    and is_projection_of(@spins.first, ket.first)
    and is_projection_of(@spins.second, ket.second)
    and ket.first.twice + ket.second.twice == @projection.twice
}

pub fn CombinedLabel.exclusion(self, ket: Ket) -> CombinedExclusion? {
  require ket.basis is :product
  claim (result is none) == @allows(ket)

  // The rule that's named is one that the ket breaks.
  claim if result == :no_such_first { not is_projection_of(@spins.first, ket.first) }
  claim if result == :no_such_second { not is_projection_of(@spins.second, ket.second) }
  claim if result == :wrong_sum { ket.first.twice + ket.second.twice != @projection.twice }

  if projection_refusal(:first, @spins.first, ket.first) is not none { return :no_such_first }
  if projection_refusal(:second, @spins.second, ket.second) is not none { return :no_such_second }
  if ket.first.twice + ket.second.twice != @projection.twice { return :wrong_sum }
  none
}

// The selection rule that keeps a ket |J, M⟩ out of a product state.
pub type ProductExclusion = no_such_total | no_such_projection | wrong_sum

pub fn ProductLabel.exclusion(self, ket: Ket) -> ProductExclusion? {
  require ket.basis is :combined

  // The rule that's named is the first that the ket breaks.
  spec couples = can_add_to(@spins, ket.first)
  spec is_state = couples and is_projection_of(ket.first, ket.second)
  claim (result == :no_such_total) == not couples
  claim (result == :no_such_projection) == (couples and not is_state)
  claim (result == :wrong_sum) == (is_state and ket.second.twice != @first.twice + @second.twice)

  if total_refusal(@spins, ket.first) is not none { return :no_such_total }
  if projection_refusal(:total, ket.first, ket.second) is not none { return :no_such_projection }
  if ket.second != @projection() { return :wrong_sum }
  none
}

pub Spins is Shown {
  fn text(self) -> Text { "j1 = {@first} and j2 = {@second}" }
}

pub CombinedLabel is Shown {
  fn text(self) -> Text { "{@ket()}" }
}

// J and M are named, so that a combined state can't be mistaken for a product state.
pub Ket is Shown {
  fn text(self) -> Text {
    match @basis {
      :product => "|{@first},{@second}⟩"
      :combined => "|J={@first}, M={@second}⟩"
    }
  }
}
