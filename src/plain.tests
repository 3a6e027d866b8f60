// Slow, plain versions for the tests to compare with. They use none of the program's arithmetic or
// printing.
import big { Integer }
import ./label { CombinedLabel }
import ./root { Root }

// Writes a doubled number.
pub fn halved(twice: Int) -> Text {
  if twice % 2 == 0 { "{twice / 2}" } else { "{twice}/2" }
}

pub fn fraction_text(above: Int, below: Int) -> Text {
  shared = above.gcd(below)
  if below == shared { "{above / shared}" } else { "{above / shared}/{below / shared}" }
}

pub fn root_text(above: Int, below: Int) -> Text {
  root = (above * below).isqrt()
  if root * root == above * below { return fraction_text(root, below) }

  square = fraction_text(above, below)
  if square.contains("/") { "√({square})" } else { "√{square}" }
}

// Returns the product of the factorials of some numbers, which are given doubled.
fn factorials(doubled: [Int]) -> Integer {
  var product = Integer.from_int(1)
  for number in doubled {
    for factor in 1..=number / 2 { product = product.mul_int(factor) }
  }

  product
}

// Racah's closed formula, which uses neither lowering nor Go. It returns the numerator and the
// denominator of the coefficient's square, with the coefficient's sign.
pub fn racah(label: CombinedLabel, m1: Int, m2: Int) -> (Integer, Integer) {
  (j1, j2) = (label.spins.first.twice, label.spins.second.twice)
  (j, m) = (label.total.twice, label.projection.twice)

  var sum = Integer.from_int(0), sum_denominator = Integer.from_int(1)
  for k in 0..=j1 + j2 - j by 2 {
    numbers = [k, j1 + j2 - j - k, j1 - m1 - k, j2 + m2 - k, j - j2 + m1 + k, j - j1 - m2 + k]
    if numbers.any(number => number < 0) { continue }

    divisor = factorials(numbers)
    sum = sum.mul(divisor).add(sum_denominator.mul_int(if k % 4 == 0 { 1 } else { -1 }))
    sum_denominator = sum_denominator.mul(divisor)
  }

  triangle = factorials([j + j1 - j2, j - j1 + j2, j1 + j2 - j]).mul_int(j + 1)
  projections = factorials([j + m, j - m, j1 + m1, j1 - m1, j2 + m2, j2 - m2])
  numerator = triangle.mul(projections).mul(sum).mul(sum.abs())
  (numerator, factorials([j1 + j2 + j + 2]).mul(sum_denominator.pow(2)))
}

// Expects `found` to be the coefficient of |m1, m2⟩ in the state. Both numbers are doubled.
pub fn expect_racah(found: Root, label: CombinedLabel, m1: Int, m2: Int) {
  (numerator, denominator) = racah(label, m1, m2)
  square = found.signed_square
  expect square.numerator.mul(denominator) == numerator.mul(square.denominator.to_integer())
}
