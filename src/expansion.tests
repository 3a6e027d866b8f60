import ./samples { fraction, product_sum, signed_root }

test "a sum is written with its signs between the terms" {
  expect product_sum([("1 0", -1, 1), ("0 1", 1, 4), ("1 1", -2, 3)]).format()
    == "-|1,0⟩ + 1/2 |0,1⟩ - √(2/3) |1,1⟩"
  expect Expansion().format() == "0"
}

test "like terms are collected, and vanish if they cancel" {
  expect product_sum([("1 0", 2, 1), ("1 0", 2, 1)]) == product_sum([("1 0", 8, 1)])
  expect product_sum([("1 0", 2, 1), ("0 1", 1, 1), ("1 1", 1, 1), ("1 0", -2, 1)]).format()
    == "|0,1⟩ + |1,1⟩"
  expect product_sum([("1 0", 2, 1), ("1 0", 3, 1)]) fails UnlikeRoots { .. }
}

test "scaling changes every term" {
  sum = product_sum([("1 0", 1, 1), ("0 1", -2, 1)])
  expect sum.sum_of_squares() == fraction(3)
  expect sum.over(signed_root(-3)) == product_sum([("0 1", 2, 3), ("1 0", -1, 3)])
  expect sum.times(Root.zero()) == Expansion()
}
