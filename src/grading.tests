import big { Nat }
import ./answer
import ./ladder
import ./samples { signed_root }

fn kets(names: [Str]) -> List<Ket> { names.map(name => samples.product_ket(name)) }

fn rejection(
  take forbidden: List<Ket> = [],
  take missing: List<Ket> = [],
  take scaling: Scaling? = none,
  take signs: Signs? = none,
) -> Verdict {
  :rejected(Mistakes { forbidden, missing, scaling, signs })
}

// The right answer is (|1,-1> + 2|0,0> + |-1,1>) / √6.
fn graded(text: Str) -> Verdict {
  grade(ladder.state_of(samples.combined_label("1 1 2 0")).expansion, answer.parse(text, :product))
}

test "of all the ways to reverse signs, only none and all are accepted" {
  for label in samples.all_combined_labels(each(0..5), each(0..5)) {
    right = ladder.state_of(label).expansion
    all_kets = right.terms.keys()
    for pattern in 0..(1 << all_kets.size) {
      given = samples.with_signs_reversed(right, pattern)
      signs = Signs {
        matching: all_kets.filter(ket => given.coefficient(ket) == right.coefficient(ket)),
        reversed: all_kets.filter(ket => given.coefficient(ket) != right.coefficient(ket)),
      }

      expect grade(right, given) == match (signs.matching.size, signs.reversed.size) {
        (_, 0) => Verdict.correct
        (0, _) => Verdict.correct_but_for_sign
        else => rejection(signs: signs)
      }
    }
  }
}

// Multiplies the numerator and the denominator of each square by a different number.
fn unreduced(sum: Expansion) -> Expansion {
  var same = Expansion(), multiplier: u64 = 2
  for ket, coefficient in sum.terms {
    square = coefficient.signed_square
    signed_square = Rational {
      numerator: square.numerator.mul_int(Int(multiplier)),
      denominator: square.denominator.mul(Nat.from_u64(multiplier)),
    }

    same.set(ket, Root { signed_square })
    multiplier += 1
  }

  same
}

test "a grade doesn't depend on fractions being in lowest terms" {
  text = each(
    "(|1,-1> + 2|0,0> + |-1,1>) / √6",
    "-(|1,-1> + 2|0,0> + |-1,1>) / √6",
    "(|1,-1> - 2|0,0> + |-1,1>) / √6",
    "|1,-1> + 2|0,0> + |-1,1>",
    "(2|1,-1> + |0,0> + |-1,1>) / √6",
    "(|1,-1> + 2|0,0>) / √5",
    "0.41|1,-1> + 0.82|0,0> + |-1,1>/√6",
  )
  state = ladder.state_of(samples.combined_label("1 1 2 0"))
  expect grade(state.expansion, unreduced(answer.parse(text, :product))) == graded(text)
}

test "a multiple of the state is only scaled wrongly" (numerator: i16, denominator: u16) {
  (numbers, largest_square) = each(("1 1/2 3/2 3/2", 1.0), ("2 1 1 0", 0.4))
  state = ladder.state_of(samples.combined_label(numbers))
  factor = signed_root(numerator, denominator + 1)
  if factor.is_zero() or factor.abs() == Root.one() { return }

  // No factor of so few digits is near enough to the limit for a float to misjudge it.
  size = (F64(numerator).abs() / (F64(denominator) + 1.0)).sqrt()
  error = (size - 1.0).abs() * largest_square.sqrt()
  scaling = if error <= 0.005 { Scaling.inexact } else { Scaling.overall(factor.abs()) }
  expect grade(state.expansion, state.expansion.times(factor)) == rejection(scaling: scaling)
}

test "a multiple of the state is close just if its largest term is" {
  state = "(|1,-1> + 2|0,0> + |-1,1>) / √6"
  expect graded("{each("1.006", "-0.994")}{state}") == rejection(scaling: :inexact)
  expect graded("1.007{state}")
    == rejection(scaling: :overall(signed_root(1007 * 1007, 1000 * 1000)))
}

test "a normalized answer can have the wrong proportions" {
  expect graded("(2|1,-1> + |0,0> + |-1,1>) / √6")
    == rejection(scaling: :uneven(kets(["1 -1", "0 0"])))
}

test "a wrong term isn't also called wrong scaling" {
  expect graded("(|1,-1> + 2|0,0> + |-1,1> + |1,1>) / √{each(6, 7)}")
    == rejection(forbidden: kets(["1 1"]))
  expect graded("-(|1,-1> + 2|0,0>) / √{each(5, 6)}") == rejection(missing: kets(["-1 1"]))
}

test "an answer of zero lacks every term" {
  expect graded("0|0,0>") == rejection(missing: kets(["1 -1", "0 0", "-1 1"]))
}

test "one mistake doesn't hide another" {
  expect graded("|1,-1> - 2|0,0> + |2,-2>")
    == rejection(
      forbidden: kets(["2 -2"]),
      missing: kets(["-1 1"]),
      scaling: :overall(signed_root(6)),
      signs: Signs { matching: kets(["1 -1"]), reversed: kets(["0 0"]) },
    )
}
