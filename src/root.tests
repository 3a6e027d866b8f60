import ./samples { fraction, signed_root }

test "a root is written as a fraction when it is one" {
  roots = [signed_root(-1, 4), signed_root(3), signed_root(-2, 3), Root.one(), Root.zero()]
  expect roots.map(root => root.format()) == ["-1/2", "√3", "-√(2/3)", "1", "0"]
}

test "products and quotients keep their signs" {
  expect signed_root(-2).times(signed_root(-3)) == signed_root(6)
  expect signed_root(2).over(signed_root(-3)) == signed_root(-2, 3)
  expect Root.zero().negated() == Root.zero()
}

fn multiple(count: Int, unit: Root) -> Root { Root.from_rational(fraction(count)).times(unit) }

test "multiples of one root add as their multipliers do" (a: i16, b: i16, square: u8) {
  unit = signed_root(square, 7)
  expect multiple(a, unit).plus(multiple(b, unit)) == multiple(a + b, unit)
  expect unit.plus(unit.negated()) == Root.zero()
}

test "unlike roots don't add to a single root" {
  expect signed_root(2).plus(signed_root(3)) is none
}
