// Compares a student's expansion with the derived state, and says what's wrong with it. The spec
// functions that its claims use are in grading_spec.stet.
part grading_spec

import big { Nat }
import ./closeness
import ./expansion { Expansion }
import ./ket { Ket }
import ./rational { MathBig, Rational }
import ./root { Root }

pub type Verdict = correct | correct_but_for_sign | rejected(Mistakes)

// An answer may have several kinds at once. Only `scaling` depends on the others: an answer with
// forbidden or missing terms is never close, and isn't blamed for its overall scale if its own
// squares add to one.
pub data Mistakes {
  forbidden: List<Ket>,  // in the answer, but not in the state
  missing: List<Ket>,    // in the state, but not in the answer
  scaling: Scaling?,
  signs: Signs?,  // only if some match and some are reversed
}

pub type Scaling =
  | inexact                  // The answer is close, as one with rounded decimals is.
  | overall(factor: Root)    // Every size is this many times what it should be.
  | uneven(kets: List<Ket>)  // These sizes are wrong, and no one factor would put them right.

pub data Signs { matching: List<Ket>, reversed: List<Ket> }

fn Mistakes.is_empty(self) -> Bool {
  @forbidden.is_empty() and @missing.is_empty() and @scaling is none and @signs is none
}

pub fn grade(expected: Expansion, given: Expansion) -> Verdict {
  proved require expected.terms.size > 0

  // The state is accepted, and so is its negative, and nothing else is.
  claim (result is :correct) == agrees(expected, given, 1)
  claim (result is :correct_but_for_sign) == agrees(expected, given, -1)

  // Reversing only some signs is reported as that, whatever else is right or wrong.
  claim every kept: Ket, flipped: Ket {
    if agrees_at(expected, given, kept, 1) and agrees_at(expected, given, flipped, -1) {
      result is :rejected(found) and found.signs is not none
    }
  }

  // Nobody is rejected without a reason.
  claim if result is :rejected(found) { not found.is_empty() }

  // A term is called forbidden or missing exactly when it is.
  claim if result is :rejected(found) {
    every ket: Ket {
      found.forbidden.has(ket) == (given.terms.has(ket) and not expected.terms.has(ket))
        and found.missing.has(ket) == (expected.terms.has(ket) and not given.terms.has(ket))
    }
  }

  // What's said of the signs and of the scaling is true.
  claim if result is :rejected(found) { is_true_of_signs(expected, given, found.signs) }
  claim if result is :rejected(found) { is_true_of_scaling(expected, given, found.scaling) }

  // A close answer is rejected as inexact, and no other answer is called that.
  claim (result is :rejected(found) and found.scaling is some(:inexact))
    == is_close(expected, given)

  shared = expected.terms.keys().filter(ket => given.terms.has(ket))
  (forbidden, missing) = (given.kets_not_in(expected), expected.kets_not_in(given))
  has_right_kets = forbidden.is_empty() and missing.is_empty()
  signs = compare_signs(expected, given, shared)
  scaling = find_scaling(expected, given, shared, has_right_kets)
  mistakes = Mistakes { forbidden, missing, scaling, signs: signs.if_mixed() }

  // A state is never zero, so it's never its own negative.
  prove expected.terms.has(expected.terms.keys()[0])
  prove if mistakes.missing.is_empty() { shared.has(expected.terms.keys()[0]) }

  // A right answer has none of the mistakes.
  spec is_right = agrees(expected, given, 1) or agrees(expected, given, -1)
  prove if is_right {
    mistakes.forbidden.is_empty() and mistakes.missing.is_empty()
  }

  prove if is_right { mistakes.is_empty() }

  if not mistakes.is_empty() { return :rejected(mistakes) }
  if signs.reversed.is_empty() { :correct } else { :correct_but_for_sign }
}

fn compare_signs(expected: Expansion, given: Expansion, shared: [Ket]) -> Signs {
  proved require every ket: Ket {
    shared.has(ket) == (expected.terms.has(ket) and given.terms.has(ket))
  }

  // Two coefficients are equal, or opposite, just when their sizes and signs say so.
  claim every ket: Ket {
    agrees_at(expected, given, ket, 1)
        == (result.matching.has(ket) and has_same_size(expected, given, ket))
      and agrees_at(expected, given, ket, -1)
        == (result.reversed.has(ket) and has_same_size(expected, given, ket))
  } by {
    by_size_and_sign(expected, given, ket)
  }

  claim every ket in result.reversed { shared.has(ket) and not result.matching.has(ket) }
  claim every ket in result.matching { shared.has(ket) and not result.reversed.has(ket) }
  claim every ket in shared { result.matching.has(ket) or result.reversed.has(ket) }

  claim if agrees(expected, given, 1) { result.reversed.is_empty() }
  claim if agrees(expected, given, -1) { result.matching.is_empty() } by {
    // Naming one ket keeps the search short.
    if result.matching.first() is some(ket) {
      by_size_and_sign(expected, given, ket)
      prove agrees_at(expected, given, ket, -1)
    }
  }

  claim if agrees(expected, given, 1) or agrees(expected, given, -1) {
    every ket in shared { has_same_size(expected, given, ket) }
  }

  claim is_true_of_signs(expected, given, result.if_mixed())

  Signs {
    matching: shared.filter(ket => has_same_sign(expected, given, ket)),
    reversed: shared.filter(ket => not has_same_sign(expected, given, ket)),
  }
}

fn Signs.if_mixed(self) -> Signs? {
  if @matching.is_empty() or @reversed.is_empty() { none } else { self }
}

fn has_same_sign(expected: Expansion, given: Expansion, ket: Ket) -> Bool {
  given.coefficient(ket).is_negative() == expected.coefficient(ket).is_negative()
}

fn has_same_size(expected: Expansion, given: Expansion, ket: Ket) -> Bool {
  claim if is_shared(expected, given, ket) { result == not is_wrong_size(expected, given, ket) }

  given.coefficient(ket).square().has_same_value(expected.coefficient(ket).square())
}

fn has_nearly_same_size(expected: Expansion, given: Expansion, ket: Ket) -> Bool {
  claim if is_shared(expected, given, ket) { result == is_close_at(expected, given, ket) }

  closeness.has_close_size(expected.coefficient(ket), given.coefficient(ket))
}

fn has_nearly_same_sizes(expected: Expansion, given: Expansion) -> Bool {
  proved require has_same_kets(expected, given)
  claim result == is_close_at_every_ket(expected, given)

  expected.terms.keys().all(ket => has_nearly_same_size(expected, given, ket))
}

// Compares the sizes of the coefficients of the kets that both expansions have.
fn find_scaling(
  expected: Expansion,
  given: Expansion,
  shared: [Ket],
  has_right_kets: Bool,
) -> Scaling? {
  proved require every ket: Ket { shared.has(ket) == is_shared(expected, given, ket) }
  proved require has_right_kets == has_same_kets(expected, given)

  claim is_true_of_scaling(expected, given, result)
  claim (result is some(:inexact)) == is_close(expected, given)

  spec has_right_sizes = every ket in shared { has_same_size(expected, given, ket) }
  claim if has_right_sizes { result is none }
  claim if has_right_kets and result is none { has_right_sizes }

  // An answer with a forbidden or missing term is never close.
  prove if is_close_at_every_ket(expected, given) { has_right_kets }

  wrong = shared.filter(ket => not has_same_size(expected, given, ket))
  if wrong.is_empty() { return none }
  if has_right_kets and has_nearly_same_sizes(expected, given) { return :inexact }

  ratio = squared_ratio(expected, given, wrong[0])
  if shared.any(ket => not squared_ratio(expected, given, ket).has_same_value(ratio)) {
    return :uneven(wrong)
  }

  prove is_scaled_by(expected, given, size_ratio(expected, given, wrong[0]))

  // A student who had the wrong terms, and normalized those correctly, has made only one mistake.
  if not has_right_kets and is_normalized(given) { return none }

  factor = Root { signed_square: ratio.reduced() }
  prove every ket in shared {
    size_ratio(expected, given, ket).equals(ratio_of(factor.signed_square))
  } by {
    equal_ratios_chain(
      size_ratio(expected, given, ket),
      ratio_of(ratio),
      ratio_of(factor.signed_square),
    )
  }

  :overall(factor)
}

// This doesn't call Go, so that the result is proved. It isn't in lowest terms.
fn squared_ratio(expected: Expansion, given: Expansion, ket: Ket) -> Rational {
  require expected.terms.has(ket) and given.terms.has(ket)
  claim ratio_of(result) == size_ratio(expected, given, ket)

  (right, written) = (expected.coefficient(ket).square(), given.coefficient(ket).square())
  Rational {
    numerator: written.numerator.mul(right.denominator.to_integer()),
    denominator: right.numerator.magnitude.mul(written.denominator),
  }
}

fn is_normalized(sum: Expansion) -> Bool {
  claim if result {
    any common: Nat { rational.add_to_one(sum.squares(), common.value()) }
  }

  squares = sum.squares()
  rational.is_sum_one(squares, MathBig.common_denominator(squares))
}
