// What the claims in grading.stet mean, and two lemmas for their proofs. None of this runs. It's
// kept apart from the code that it judges, however alike they look, so that one slip can't change
// both.
part of grading

// Whether both have the ket, and its coefficient in `given` is `sign` times the one in `expected`.
// The fractions are cross-multiplied, so they needn't be in lowest terms.
spec fn agrees_at(expected: Expansion, given: Expansion, ket: Ket, sign: Int) -> Bool {
  opaque

  expected.terms.get(ket) is some(right)
    and given.terms.get(ket) is some(written)
    and written.signed_square.numerator.value() * right.signed_square.denominator.value()
      == sign * right.signed_square.numerator.value() * written.signed_square.denominator.value()
}

// Whether `given` is `sign` times `expected`.
pub spec fn agrees(expected: Expansion, given: Expansion, sign: Int) -> Bool {
  every ket: Ket {
    if expected.terms.has(ket) or given.terms.has(ket) { agrees_at(expected, given, ket, sign) }
  }
}

spec fn is_shared(expected: Expansion, given: Expansion, ket: Ket) -> Bool {
  expected.terms.has(ket) and given.terms.has(ket)
}

spec fn has_same_kets(expected: Expansion, given: Expansion) -> Bool {
  every ket: Ket { expected.terms.has(ket) == given.terms.has(ket) }
}

// This is 1 if the ket has the same sign in both, -1 if it's reversed, and 0 if either lacks it.
spec fn relative_sign(expected: Expansion, given: Expansion, ket: Ket) -> Int {
  right = expected.terms.get(ket) else return 0
  written = given.terms.get(ket) else return 0
  is_alike =
    (right.signed_square.numerator.value() > 0) == (written.signed_square.numerator.value() > 0)
  if is_alike { 1 } else { -1 }
}

// Signs are blamed just when some match and some are reversed, and each ket is in the right list.
spec fn is_true_of_signs(expected: Expansion, given: Expansion, blame: Signs?) -> Bool {
  opaque

  signs = blame else return every kept: Ket, flipped: Ket {
    not (relative_sign(expected, given, kept) == 1
      and relative_sign(expected, given, flipped) == -1)
  }

  not signs.matching.is_empty() and not signs.reversed.is_empty() and every ket: Ket {
    signs.matching.has(ket) == (relative_sign(expected, given, ket) == 1)
      and signs.reversed.has(ket) == (relative_sign(expected, given, ket) == -1)
  }
}

// The ratio of two squared coefficients.
spec data Ratio { above: Int, below: Int }

spec fn Ratio.equals(self, other: Ratio) -> Bool {
  opaque

  @above * other.below == other.above * @below
}

spec fn ratio_of(fraction: Rational) -> Ratio {
  Ratio { above: fraction.numerator.value(), below: fraction.denominator.value() }
}

// How many times as large a shared ket's square is in `given` as in `expected`.
spec fn size_ratio(expected: Expansion, given: Expansion, ket: Ket) -> Ratio {
  opaque

  right = expected.terms.get(ket) else return Ratio { above: 0, below: 1 }
  written = given.terms.get(ket) else return Ratio { above: 0, below: 1 }
  Ratio {
    above: written.signed_square.numerator.value().abs() * right.signed_square.denominator.value(),
    below: right.signed_square.numerator.value().abs() * written.signed_square.denominator.value(),
  }
}

spec fn is_wrong_size(expected: Expansion, given: Expansion, ket: Ket) -> Bool {
  ratio = size_ratio(expected, given, ket)
  is_shared(expected, given, ket) and ratio.above != ratio.below
}

spec fn is_scaled_by(expected: Expansion, given: Expansion, ratio: Ratio) -> Bool {
  every ket: Ket {
    if is_shared(expected, given, ket) { size_ratio(expected, given, ket).equals(ratio) }
  }
}

spec fn is_out_of_proportion(expected: Expansion, given: Expansion) -> Bool {
  any one: Ket, other: Ket {
    is_shared(expected, given, one)
      and is_shared(expected, given, other)
      and not size_ratio(expected, given, one).equals(size_ratio(expected, given, other))
  }
}

// An answer with the wrong terms may be scaled by any one factor that makes its squares add to one.
spec fn is_scale_excused(expected: Expansion, given: Expansion) -> Bool {
  (any ket: Ket { expected.terms.has(ket) != given.terms.has(ket) })
    and (any ket: Ket {
      is_scaled_by(expected, given, size_ratio(expected, given, ket))
    })
    and any common: Nat { rational.add_to_one(given.squares(), common.value()) }
}

spec fn is_close_at(expected: Expansion, given: Expansion, ket: Ket) -> Bool {
  opaque

  expected.terms.get(ket) is some(right)
    and given.terms.get(ket) is some(written)
    and closeness.sizes_are_close(right, written)
}

spec fn is_close_at_every_ket(expected: Expansion, given: Expansion) -> Bool {
  opaque

  every ket: Ket {
    if expected.terms.has(ket) or given.terms.has(ket) { is_close_at(expected, given, ket) }
  }
}

// It has just the right kets, and a wrong size, but none that's far off. Its signs don't count.
spec fn is_close(expected: Expansion, given: Expansion) -> Bool {
  is_close_at_every_ket(expected, given) and any ket: Ket { is_wrong_size(expected, given, ket) }
}

spec fn is_true_of_scaling(expected: Expansion, given: Expansion, blame: Scaling?) -> Bool {
  opaque

  has_wrong_size = any ket: Ket { is_wrong_size(expected, given, ket) }
  match blame {
    none => not has_wrong_size or is_scale_excused(expected, given)
    some(:inexact) => is_close(expected, given)
    some(:overall(factor)) =>
      has_wrong_size and is_scaled_by(expected, given, ratio_of(factor.signed_square))
    some(:uneven(kets)) => is_out_of_proportion(expected, given)
      and every ket: Ket { kets.has(ket) == is_wrong_size(expected, given, ket) }
  }
}

proof fn equal_ratios_chain(first: Ratio, middle: Ratio, last: Ratio) {
  require middle.below > 0, first.equals(middle), last.equals(middle)
  claim first.equals(last)
}

proof fn by_size_and_sign(expected: Expansion, given: Expansion, ket: Ket) {
  claim agrees_at(expected, given, ket, 1)
    == (is_shared(expected, given, ket)
      and has_same_size(expected, given, ket)
      and has_same_sign(expected, given, ket))
  claim agrees_at(expected, given, ket, -1)
    == (is_shared(expected, given, ket)
      and has_same_size(expected, given, ket)
      and not has_same_sign(expected, given, ket))
}
