import ./plain { expect_racah }
import ./samples

fn expanded(numbers: Str) -> Text { ProductState(samples.product_label(numbers)).format() }

test "the signs depend on the order of the spins" {
  expect expanded("1 1/2 0 1/2") == "|0,1/2⟩ = √(2/3) |J=3/2, M=1/2⟩ - √(1/3) |J=1/2, M=1/2⟩"
  expect expanded("1/2 1 1/2 0") == "|1/2,0⟩ = √(2/3) |J=3/2, M=1/2⟩ + √(1/3) |J=1/2, M=1/2⟩"
}

test "a product state whose fractions don't fit an Int matches Racah's formula" {
  set_time_limit(120s)
  terms = ProductState(samples.product_label("60 81/2 50 71/2")).expansion.terms
  labels = samples.all_combined_labels(120, 81).filter(label => label.projection.twice == 171)
  expect terms.keys() == labels.reversed().map(label => label.ket())
  for label in labels { expect_racah(terms[label.ket()], label, 100, 71) }
}
