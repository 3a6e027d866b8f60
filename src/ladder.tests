import ./plain { expect_racah }
import ./samples

fn derived(numbers: Str) -> Text { state_of(samples.combined_label(numbers)).expansion.format() }

test "states match the standard tables" {
  expect derived("0 0 0 0") == "|0,0⟩"
  expect derived("1/2 1/2 1 0") == "√(1/2) |1/2,-1/2⟩ + √(1/2) |-1/2,1/2⟩"
  expect derived("1/2 1/2 0 0") == "√(1/2) |1/2,-1/2⟩ - √(1/2) |-1/2,1/2⟩"
  expect derived("1 1/2 1/2 -1/2") == "√(1/3) |0,-1/2⟩ - √(2/3) |-1,1/2⟩"
  expect derived("1 1 1 0") == "√(1/2) |1,-1⟩ - √(1/2) |-1,1⟩"
  expect derived("2 1 1 0") == "√(3/10) |1,-1⟩ - √(2/5) |0,0⟩ + √(3/10) |-1,1⟩"
}

test "the largest spins don't overflow" {
  expect derived("500000000 500000000 1000000000 999999999")
    == "√(1/2) |500000000,499999999⟩ + √(1/2) |499999999,500000000⟩"
}

test "each step is one lower than the last" {
  var projections = List<Text>()
  _ = derive(
    samples.combined_label("2 1/2 5/2 -1/2"),
    step => projections.push("{step.state.label.projection}"),
  )
  expect projections == ["5/2", "3/2", "1/2", "-1/2"]
}

fn expect_true_coefficients(label: CombinedLabel) {
  terms = state_of(label).expansion.terms
  for m1 in -label.spins.first.twice..=label.spins.first.twice by 2 {
    m2 = label.projection.twice - m1
    if m2.abs() > label.spins.second.twice { continue }

    ket = Ket { first: Half { twice: m1 }, second: Half { twice: m2 }, basis: :product }
    expect_racah(terms.get(ket) else Root.zero(), label, m1, m2)
  }
}

test "every state of spins up to 4 matches Racah's formula" {
  set_time_limit(120s)
  for label in samples.all_combined_labels(each(0..9), each(0..9)) {
    expect_true_coefficients(label)
  }
}

test "states whose fractions don't fit an Int match Racah's formula" {
  set_time_limit(120s)
  expect_true_coefficients(
    samples.combined_label(each("40 61/2 71/2 -3/2", "50 50 100 0", "35 35 37 0"))
  )
}
