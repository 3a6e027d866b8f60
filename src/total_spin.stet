// Checks that a sum of kets has the total spin that its label says, by applying J² to it.
//
// For given spins and M, there's just one state with each J. So a sum that passes, and whose
// squares add to one, has the true Clebsch-Gordan coefficients, however it was derived. This shares
// no formula with the ladder, and doesn't call Go.
import big { Integer, Nat }
import ./expansion { Expansion }
import ./half { Half, Twice }
import ./ket { Ket }
import ./label { CombinedLabel }

// Whether J² multiplies the sum by J(J+1). Every square has to fit over `common`.
pub spec fn is_eigenstate(label: CombinedLabel, sum: Expansion, common: Int) -> Bool {
  every ket: Ket {
    if label.allows(ket) { balances_at(label, sum, common, ket) }
  }
}

// One ket's share of that equation, with J² = J1² + J2² + 2 J1z J2z + J1- J2+ + J1+ J2-. The last
// two bring in the ket's neighbors. All the quantum numbers are doubled, so both sides are 4 times
// what they are in a textbook.
spec fn balances_at(label: CombinedLabel, sum: Expansion, common: Int, ket: Ket) -> Bool {
  opaque

  (m1, m2) = (ket.first.twice, ket.second.twice)
  (j1, j2, j) = (label.spins.first.twice, label.spins.second.twice, label.total.twice)
  gap = j * (j + 2) - j1 * (j1 + 2) - j2 * (j2 + 2) - 2 * m1 * m2
  from_above = (j1 * (j1 + 2) - m1 * (m1 + 2)) * (j2 * (j2 + 2) - m2 * (m2 - 2))
  from_below = (j1 * (j1 + 2) - m1 * (m1 - 2)) * (j2 * (j2 + 2) - m2 * (m2 + 2))
  roots_add_to(
    from_above * weight(sum, common, m1 + 2, m2 - 2),
    from_below * weight(sum, common, m1 - 2, m2 + 2),
    gap * gap.abs() * weight(sum, common, m1, m2),
  )
}

// The numerator of a coefficient's signed square, when that's written over `common`.
spec fn weight(sum: Expansion, common: Int, m1: Int, m2: Int) -> Int {
  opaque

  first = Twice.of(m1) else return 0
  second = Twice.of(m2) else return 0
  ket = Ket { first: Half { twice: first }, second: Half { twice: second }, basis: :product }
  coefficient = sum.terms.get(ket) else return 0
  coefficient.signed_square.numerator_over(common)
}

// Whether a + b = c, given their signed squares. That's so when c² - a² - b² = 2ab, and c has the
// sign of a + b.
spec fn roots_add_to(a: Int, b: Int, c: Int) -> Bool {
  opaque

  cross = c.abs() - a.abs() - b.abs()
  cross * cross.abs() == 4 * a * b and c.sign() == (a + b).sign()
}

// That definition agrees with plain addition, for any three multiples of √unit.
pub proof fn multiples_of_a_root_add(a: Int, b: Int, c: Int, unit: Int) {
  require unit > 0
  claim roots_add_to(unit * a * a.abs(), unit * b * b.abs(), unit * c * c.abs()) == (a + b == c)

  (x, y, z) = (unit * a * a.abs(), unit * b * b.abs(), unit * c * c.abs())
  prove x.abs() == unit * a * a
  prove y.abs() == unit * b * b
  prove z.abs() == unit * c * c

  // The first condition fixes the size of c.
  (cross, product) = (z.abs() - x.abs() - y.abs(), 2 * unit * a * b)
  signed_squares_keep_order(cross, product, 1)
  prove (cross == product) == (c * c == (a + b) * (a + b))

  // The second fixes its sign.
  signed_squares_keep_order(c, 0, unit)
  signed_squares_keep_order(a, -b, unit)
  signed_squares_keep_order(c, a + b, 1)
}

proof fn signed_squares_keep_order(a: Int, b: Int, unit: Int) {
  require unit > 0
  claim (unit * a * a.abs() < unit * b * b.abs()) == (a < b)
  claim (unit * a * a.abs() == unit * b * b.abs()) == (a == b)
}

pub fn has_total_spin(label: CombinedLabel, sum: Expansion, common: Nat) -> Bool {
  claim result == is_eigenstate(label, sum, common.value())

  (j1, j2, m) = (label.spins.first.twice, label.spins.second.twice, label.projection.twice)
  var m1 = max(-j1, m - j2)
  while m1 <= min(j1, m + j2) {
    invariant m1 >= max(-j1, m - j2) and (j1 - m1) % 2 == 0
    invariant every done: Ket {
      if label.allows(done) and done.first.twice < m1 {
        balances_at(label, sum, common.value(), done)
      }
    }

    ket = Ket { first: Half { twice: m1 }, second: Half { twice: m - m1 }, basis: :product }
    if not is_balanced_at(label, sum, common, ket) { return false }
    m1 += 2
  }

  true
}

fn is_balanced_at(label: CombinedLabel, sum: Expansion, common: Nat, ket: Ket) -> Bool {
  claim result == balances_at(label, sum, common.value(), ket)

  (m1, m2) = (ket.first.twice, ket.second.twice)
  (j1, j2, j) = (label.spins.first.twice, label.spins.second.twice, label.total.twice)
  (square1, square2) = (j1 * (j1 + 2), j2 * (j2 + 2))
  gap = j * (j + 2) - square1 - square2 - 2 * m1 * m2
  above = weight_of(sum, common, m1 + 2, m2 - 2)
  below = weight_of(sum, common, m1 - 2, m2 + 2)
  is_sum_of_roots(
    scaled(above, square1 - m1 * (m1 + 2), square2 - m2 * (m2 - 2)),
    scaled(below, square1 - m1 * (m1 - 2), square2 - m2 * (m2 + 2)),
    scaled(weight_of(sum, common, m1, m2), gap, gap.abs()),
  )
}

// The two factors are applied in turn, since their product may not fit an Int.
fn scaled(number: Integer, first: Int, second: Int) -> Integer {
  claim result.value() == first * second * number.value()

  number.mul_int(first).mul_int(second)
}

fn weight_of(sum: Expansion, common: Nat, m1: Int, m2: Int) -> Integer {
  claim result.value() == weight(sum, common.value(), m1, m2)

  first = Twice.of(m1) else return Integer.from_int(0)
  second = Twice.of(m2) else return Integer.from_int(0)
  ket = Ket { first: Half { twice: first }, second: Half { twice: second }, basis: :product }
  coefficient = sum.terms.get(ket) else return Integer.from_int(0)
  square = coefficient.signed_square
  division = common.div_rem(square.denominator) else panic("a denominator is never zero")
  square.numerator.mul(division.quotient.to_integer())
}

fn is_sum_of_roots(a: Integer, b: Integer, c: Integer) -> Bool {
  claim result == roots_add_to(a.value(), b.value(), c.value())

  cross = c.abs().sub(a.abs()).sub(b.abs())
  prove cross.value() == c.value().abs() - a.value().abs() - b.value().abs()

  (left, right) = (cross.mul(cross.abs()), a.mul_int(4).mul(b))
  prove left.value() == cross.value() * cross.value().abs()
  prove right.value() == 4 * a.value() * b.value()
  left.compare(right) == 0 and c.sign() == a.add(b).sign()
}
