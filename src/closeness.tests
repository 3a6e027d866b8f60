import big { Nat }
import ./rational { Rational }
import ./samples { fraction, signed_root }

fn thousandths(count: Int) -> Root { Root.from_rational(fraction(count, 1000)) }

test "fractions are close just if their sizes differ by 0.005 or less" {
  one = each(0, 1, -2, 3, 5, 6, 500, -1000)
  for gap in -12..=12 {
    for other in [one + gap, -one - gap] {
      expect has_close_size(thousandths(one), thousandths(other))
        == ((one.abs() - other.abs()).abs() <= 5)
    }
  }
}

test "two unlike roots can be close" {
  // √(1/2) ± 0.005 are the roots of 0.49295… and 0.50709….
  square = each(4929, 4930, 5070, 5071)
  expect has_close_size(signed_root(square, 10_000), signed_root(1, 2)) == (square is 4930 | 5070)
}

fn decimal(digits: Nat, scale: Nat) -> Root {
  Root.from_rational(Rational { numerator: digits.to_integer(), denominator: scale })
}

test "the last digit decides, however many there are" {
  scale = Nat.from_u64(10).pow(each(3, 17, 40, 1000))
  gap = scale.div_rem(Nat.from_u64(200))?.quotient else panic("200 isn't zero")

  // Over `scale`, these are the decimals on each side of √2.
  under = scale.pow(2).shl(1).sqrt()
  over = under.add(Nat.from_u64(1))
  for digits in [under, over] {
    lowered = digits.checked_sub(gap) else panic("√2 is above 0.005")
    expect has_close_size(decimal(lowered, scale), signed_root(2)) == (digits == over)
    expect has_close_size(decimal(digits.add(gap), scale), signed_root(2)) == (digits == under)
  }
}
