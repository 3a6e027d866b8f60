import ./samples

test "a ket is excluded by the rule that it breaks" {
  label = samples.combined_label("1 1/2 3/2 1/2")
  expect from_combined(label, samples.product_ket(each("1 -1/2", "0 1/2"))) is none
  expect from_combined(label, samples.product_ket(each("2 -3/2", "1/2 0"))) == :no_such_first
  expect from_combined(label, samples.product_ket(each("-1 3/2", "1 0"))) == :no_such_second
  expect from_combined(label, samples.product_ket("1 1/2")) == :wrong_sum
}
