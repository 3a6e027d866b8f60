// Short ways for tests to write the program's values, or to draw them.
import random { Rng }
import ./coupling { Spins }
import ./expansion { Expansion }
import ./half { Half }
import ./ket { Ket }
import ./label { CombinedLabel, ProductLabel }
import ./rational { MathBig, Rational }
import ./root { Root }

pub fn pick(edit rng: Rng, choices: [Str]) -> Text { choices[rng.below(choices.size)] }

pub fn number(text: Str) -> Half { half.parse(text) else panic("a sample isn't a half") }

// Takes "m1 m2".
pub fn product_ket(text: Str) -> Ket {
  numbers = text.words().map(word => number(word))
  Ket { first: numbers[0], second: numbers[1], basis: :product }
}

// Takes "j1 j2 J M".
pub fn combined_label(text: Str) -> CombinedLabel {
  numbers = text.words().map(word => number(word))
  CombinedLabel(Spins(numbers[0], numbers[1]), numbers[2], numbers[3])
}

// Takes "j1 j2 m1 m2".
pub fn product_label(text: Str) -> ProductLabel {
  numbers = text.words().map(word => number(word))
  ProductLabel(Spins(numbers[0], numbers[1]), numbers[2], numbers[3])
}

pub fn fraction(numerator: Int, denominator: Int = 1) -> Rational {
  MathBig.divide(Rational.from_int(numerator), Rational.from_int(denominator))
}

// The sign goes outside the root, so `signed_root(-2, 3)` is -√(2/3).
pub fn signed_root(numerator: Int, denominator: Int = 1) -> Root {
  Root { signed_square: fraction(numerator, denominator) }
}

// Returns a sum of product kets. Each term has its "m1 m2", and the numerator and denominator of
// its signed root.
pub fn product_sum(terms: [(Str, Int, Int)]) -> Expansion {
  var sum = Expansion()
  for (name, numerator, denominator) in terms {
    sum.add(product_ket(name), signed_root(numerator, denominator))
  }

  sum
}

// Reverses the sign of each term whose bit is set in `pattern`.
pub fn with_signs_reversed(sum: Expansion, pattern: Int) -> Expansion {
  var changed = sum
  for at, ket in sum.terms.keys() {
    if ((pattern >> at) & 1) == 1 { changed.set(ket, sum.coefficient(ket).negated()) }
  }

  changed
}

// Returns every combined state of two spins, which are given doubled.
pub fn all_combined_labels(first: Int, second: Int) -> List<CombinedLabel> {
  spins = Spins(Half { twice: first }, Half { twice: second })
  var labels = List<CombinedLabel>()
  for total in (first - second).abs()..=first + second by 2 {
    for projection in -total..=total by 2 {
      labels.push(CombinedLabel(spins, Half { twice: total }, Half { twice: projection }))
    }
  }

  labels
}

// Returns every product state of two spins, which are given doubled.
pub fn all_product_labels(first: Int, second: Int) -> List<ProductLabel> {
  spins = Spins(Half { twice: first }, Half { twice: second })
  var labels = List<ProductLabel>()
  for m1 in -first..=first by 2 {
    for m2 in -second..=second by 2 {
      labels.push(ProductLabel(spins, Half { twice: m1 }, Half { twice: m2 }))
    }
  }

  labels
}
