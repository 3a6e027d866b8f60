// Whether two coefficients have nearly the same size. It works on their squares, with Stet's proved
// integers, so nothing is rounded.
import big { Integer }
import ./root { Root }

// Whether the two sizes differ by 0.005 or less. That's 1/200, so the three squares are written
// over 200² times both denominators.
pub spec fn sizes_are_close(one: Root, other: Root) -> Bool {
  opaque

  (a, b) = (one.signed_square, other.signed_square)
  roots_are_within(
    200 * 200 * a.numerator.value().abs() * b.denominator.value(),
    200 * 200 * b.numerator.value().abs() * a.denominator.value(),
    a.denominator.value() * b.denominator.value(),
  )
}

// Whether |√a - √b| ≤ √limit. Squaring both sides gives a + b - limit ≤ 2√(ab).
spec fn roots_are_within(a: Int, b: Int, limit: Int) -> Bool {
  opaque

  excess = a + b - limit
  excess <= 0 or excess * excess <= 4 * a * b
}

// That definition holds just when √square, rational or not, is from size - gap to size + gap.
pub proof fn close_roots_lie_between(size: Int, square: Int, gap: Int) {
  require size >= 0, square >= 0, gap >= 0

  spec lowest = max(size - gap, 0)
  spec highest = size + gap
  claim roots_are_within(size * size, square, gap * gap)
    == (lowest * lowest <= square <= highest * highest)

  excess = size * size + square - gap * gap
  (low, high) = ((size - gap) * (size - gap), highest * highest)

  // The definition tests a quadratic in `square`, whose zeros are the squares of size ± gap.
  prove excess * excess - 4 * (size * size) * square == (square - low) * (square - high)
  positive_outside_zeros(square, low, high)
}

proof fn positive_outside_zeros(x: Int, low: Int, high: Int) {
  require low <= high
  claim ((x - low) * (x - high) > 0) == (x < low or x > high)
}

pub fn has_close_size(one: Root, other: Root) -> Bool {
  claim result == sizes_are_close(one, other)

  (a, b) = (one.square(), other.square())
  (below_a, below_b) = (a.denominator.to_integer(), b.denominator.to_integer())
  is_root_within(
    a.numerator.mul_int(200 * 200).mul(below_b),
    b.numerator.mul_int(200 * 200).mul(below_a),
    below_a.mul(below_b),
  )
}

fn is_root_within(a: Integer, b: Integer, limit: Integer) -> Bool {
  claim result == roots_are_within(a.value(), b.value(), limit.value())

  excess = a.add(b).sub(limit)
  (left, right) = (excess.mul(excess), a.mul_int(4).mul(b))
  excess.sign() <= 0 or left.compare(right) <= 0
}
