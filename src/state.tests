import ./samples { sum_of }

fn is_state(terms: [(Str, Int, Int)]) -> Bool {
  State.checked(samples.label("1 1 2 0"), sum_of(terms)) is not none
}

test "the squares have to add to exactly one" {
  expect is_state([("1 -1", 1, 6), ("0 0", 2, 3), ("-1 1", -1, 6)])
  expect not is_state([
    ("1 -1", 1, 2),
    ("0 0", each(499_999_999_999, 500_000_000_001), 1_000_000_000_000),
  ])
  expect not is_state([])
}

test "every ket has to be allowed" { expect not is_state([(each("1 1", "2 -2"), 1, 1)]) }

test "a wrong common denominator from Go can't pass a bad state" {
  MathBig.common_denominator.answer_next(Nat.from_u64(each(0, 1, 2)))
  expect not is_state([("1 -1", 1, 1), ("0 0", 1, 3)])
}
