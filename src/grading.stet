// Compares a student's expansion with the derived state, and says what's wrong with it.
import ./coupling { Ket }
import ./expansion { Expansion }
import ./rational { Rational }
import ./root { Root }
import ./state { State }

pub type Verdict = correct | correct_but_for_sign | rejected(Mistakes)

// Each kind is found apart from the others, so that one doesn't hide another.
pub data Mistakes {
  forbidden: List<Ket>,  // in the answer, but not in the state
  missing: List<Ket>,    // in the state, but not in the answer
  scaling: Scaling?,
  signs: Signs?,  // only if some match and some are reversed
}

pub type Scaling =
  | overall(factor: Root)    // Every size is this many times what it should be.
  | uneven(kets: List<Ket>)  // These sizes are wrong, and no one factor would put them right.

pub data Signs { matching: List<Ket>, reversed: List<Ket> }

fn Mistakes.is_empty(self) -> Bool {
  @forbidden.is_empty() and @missing.is_empty() and @scaling is none and @signs is none
}

// Whether both have the ket, and its coefficient in `given` is `sign` times the one in `expected`.
// The fractions are cross-multiplied, so they needn't be in lowest terms.
spec fn agrees_at(expected: Expansion, given: Expansion, ket: Ket, sign: Int) -> Bool {
  opaque

  expected.terms.get(ket) is some(right)
    and given.terms.get(ket) is some(written)
    and written.signed_square.numerator.value() * right.signed_square.denominator.value()
      == sign * right.signed_square.numerator.value() * written.signed_square.denominator.value()
}

spec fn agrees(expected: Expansion, given: Expansion, sign: Int) -> Bool {
  every ket: Ket {
    if expected.terms.has(ket) or given.terms.has(ket) { agrees_at(expected, given, ket, sign) }
  }
}

spec fn is_shared(expected: Expansion, given: Expansion, ket: Ket) -> Bool {
  expected.terms.has(ket) and given.terms.has(ket)
}

// This is 1 if the ket has the same sign in both, -1 if it's reversed, and 0 if either lacks it.
spec fn relative_sign(expected: Expansion, given: Expansion, ket: Ket) -> Int {
  right = expected.terms.get(ket) else return 0
  written = given.terms.get(ket) else return 0
  is_alike =
    (right.signed_square.numerator.value() > 0) == (written.signed_square.numerator.value() > 0)
  if is_alike { 1 } else { -1 }
}

// Signs are blamed just when some match and some are reversed, and each ket is in the right list.
spec fn is_true_of_signs(expected: Expansion, given: Expansion, blame: Signs?) -> Bool {
  opaque

  signs = blame else return every kept: Ket, flipped: Ket {
    not (relative_sign(expected, given, kept) == 1
      and relative_sign(expected, given, flipped) == -1)
  }

  not signs.matching.is_empty() and not signs.reversed.is_empty() and every ket: Ket {
    signs.matching.has(ket) == (relative_sign(expected, given, ket) == 1)
      and signs.reversed.has(ket) == (relative_sign(expected, given, ket) == -1)
  }
}

pub fn grade(state: State, given: Expansion) -> Verdict {
  // The state is accepted, and so is its negative, and nothing else is.
  claim (result is :correct) == agrees(state.expansion, given, 1)
  claim (result is :correct_but_for_sign) == agrees(state.expansion, given, -1)

  // Reversing only some signs is reported as that, whatever else is right or wrong.
  claim every kept: Ket, flipped: Ket {
    if agrees_at(state.expansion, given, kept, 1)
        and agrees_at(state.expansion, given, flipped, -1) {
      result is :rejected(found) and found.signs is not none
    }
  }

  // Nobody is rejected without a reason.
  claim if result is :rejected(found) { not found.is_empty() }

  // A term is called forbidden or missing exactly when it is.
  claim if result is :rejected(found) {
    every ket: Ket {
      found.forbidden.has(ket) == (given.terms.has(ket) and not state.expansion.terms.has(ket))
        and found.missing.has(ket) == (state.expansion.terms.has(ket) and not given.terms.has(ket))
    }
  }

  // What's said of the signs is true.
  claim if result is :rejected(found) { is_true_of_signs(state.expansion, given, found.signs) }

  expected = state.expansion
  shared = expected.terms.keys().filter(ket => given.terms.has(ket))
  signs = compare_signs(expected, given, shared)
  mistakes = Mistakes {
    forbidden: given.kets_not_in(expected),
    missing: expected.kets_not_in(given),
    scaling: find_scaling(expected, given, shared),
    signs: signs.if_mixed(),
  }

  // A state is never zero, so it's never its own negative.
  prove expected.terms.size > 0
  prove expected.terms.has(expected.terms.keys()[0])
  prove if mistakes.missing.is_empty() { shared.has(expected.terms.keys()[0]) }

  // A right answer has none of the mistakes.
  spec is_right = agrees(expected, given, 1) or agrees(expected, given, -1)
  prove if is_right {
    every ket in shared { has_same_size(expected, given, ket) }
  }

  prove if is_right {
    mistakes.forbidden.is_empty() and mistakes.missing.is_empty()
  }

  prove if agrees(expected, given, 1) { signs.reversed.is_empty() }
  prove if agrees(expected, given, -1) { signs.matching.is_empty() }
  prove if is_right { mistakes.is_empty() }

  if not mistakes.is_empty() { return :rejected(mistakes) }
  if signs.reversed.is_empty() { :correct } else { :correct_but_for_sign }
}

fn compare_signs(expected: Expansion, given: Expansion, shared: [Ket]) -> Signs {
  proved require every ket: Ket {
    shared.has(ket) == (expected.terms.has(ket) and given.terms.has(ket))
  }

  // Two coefficients are equal, or opposite, just when their sizes and signs say so.
  claim every ket: Ket {
    agrees_at(expected, given, ket, 1)
        == (result.matching.has(ket) and has_same_size(expected, given, ket))
      and agrees_at(expected, given, ket, -1)
        == (result.reversed.has(ket) and has_same_size(expected, given, ket))
  } by {
    by_size_and_sign(expected, given, ket)
  }

  claim every ket in result.reversed { shared.has(ket) and not result.matching.has(ket) }
  claim every ket in result.matching { shared.has(ket) and not result.reversed.has(ket) }
  claim every ket in shared { result.matching.has(ket) or result.reversed.has(ket) }

  claim is_true_of_signs(expected, given, result.if_mixed())

  Signs {
    matching: shared.filter(ket => has_same_sign(expected, given, ket)),
    reversed: shared.filter(ket => not has_same_sign(expected, given, ket)),
  }
}

fn Signs.if_mixed(self) -> Signs? {
  if @matching.is_empty() or @reversed.is_empty() { none } else { self }
}

fn has_same_sign(expected: Expansion, given: Expansion, ket: Ket) -> Bool {
  given.coefficient(ket).is_negative() == expected.coefficient(ket).is_negative()
}

fn has_same_size(expected: Expansion, given: Expansion, ket: Ket) -> Bool {
  given.coefficient(ket).square().has_same_value(expected.coefficient(ket).square())
}

// Compares the sizes of the coefficients of the kets that both expansions have.
fn find_scaling(expected: Expansion, given: Expansion, shared: [Ket]) -> Scaling? {
  spec has_right_sizes = every ket in shared { has_same_size(expected, given, ket) }
  claim if has_right_sizes { result is none }
  claim if given.kets_not_in(expected).is_empty()
      and expected.kets_not_in(given).is_empty()
      and result is none {
    has_right_sizes
  }

  wrong = shared.filter(ket => not has_same_size(expected, given, ket))
  if wrong.is_empty() { return none }

  ratios = shared.map(ket => given.coefficient(ket).over(expected.coefficient(ket)).abs())
  if ratios.any(ratio => not ratio.square().has_same_value(ratios[0].square())) {
    return :uneven(wrong)
  }

  // A student who had the wrong terms, and normalized those correctly, has made only one mistake.
  has_wrong_terms =
    not given.kets_not_in(expected).is_empty() or not expected.kets_not_in(given).is_empty()
  if has_wrong_terms and given.sum_of_squares().has_same_value(Rational.from_int(1)) { return none }

  :overall(ratios[0])
}

proof fn by_size_and_sign(expected: Expansion, given: Expansion, ket: Ket) {
  claim agrees_at(expected, given, ket, 1)
    == (is_shared(expected, given, ket)
      and has_same_size(expected, given, ket)
      and has_same_sign(expected, given, ket))
  claim agrees_at(expected, given, ket, -1)
    == (is_shared(expected, given, ket)
      and has_same_size(expected, given, ket)
      and not has_same_sign(expected, given, ket))
}
