import ./ladder
import ./samples { product_sum }

fn is_state(terms: [(Str, Int, Int)]) -> Bool {
  CombinedState.checked(samples.combined_label("1 1 2 0"), product_sum(terms)) is not none
}

test "the squares have to add to exactly one" {
  expect is_state([("1 -1", 1, 6), ("0 0", 2, 3), ("-1 1", 1, 6)])
  expect not is_state([("1 -1", 1, 7), ("0 0", 4, 7), ("-1 1", 1, 7)])
  expect not is_state([("1 -1", 1, 5), ("0 0", 4, 5), ("-1 1", 1, 5)])
  expect not is_state([
    ("1 -1", 1, 2),
    ("0 0", each(499_999_999_999, 500_000_000_001), 1_000_000_000_000),
  ])
  expect not is_state([])
}

test "every ket has to be allowed" { expect not is_state([(each("1 1", "2 -2"), 1, 1)]) }

test "no sign may be reversed, and nor may all of them" {
  for label in samples.all_combined_labels(each(0..5), each(0..5)) {
    right = ladder.state_of(label).expansion
    for pattern in 0..(1 << right.terms.size) {
      sum = samples.with_signs_reversed(right, pattern)
      expect (CombinedState.checked(label, sum) is not none) == (pattern == 0)
    }
  }
}

test "the weights of another J are refused" {
  labels = samples.all_combined_labels(each(0..6), each(0..6))
  for source in labels {
    sum = ladder.state_of(source).expansion
    for label in labels {
      expect (CombinedState.checked(label, sum) is not none) == (label == source)
    }
  }
}

test "a sign is checked even for the largest spins" {
  label = samples.combined_label("500000000 500000000 {each(1_000_000_000, 999_999_999)} 999999999")
  sign = each(1, -1)
  sum = product_sum([("500000000 499999999", 1, 2), ("499999999 500000000", sign, 2)])
  is_symmetric = label.total == label.spins.highest_total()
  expect (CombinedState.checked(label, sum) is not none) == (is_symmetric == (sign == 1))
}

test "a wrong common denominator from Go can't pass a bad state" {
  MathBig.common_denominator.answer_next(Nat.from_u64(each(0, 1, 2)))
  expect not is_state([("1 -1", 1, 1), ("0 0", 1, 3)])
}

test "nor can it pass a multiple of the right one" {
  MathBig.common_denominator.answer_next(Nat.from_u64(each(0, 1, 6, 7, 42)))
  expect not is_state([("1 -1", 1, 7), ("0 0", 4, 7), ("-1 1", 1, 7)])
}
