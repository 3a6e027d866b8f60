// What a measurement can give, and how likely each outcome is. A combined state has the z
// components of its two spins measured, and a product state its total spin.
import unicode
import ./combined_state { CombinedState }
import ./expansion { Expansion }
import ./half { Half }
import ./ket { Ket }
import ./product_state { ProductState }
import ./rational { MathBig, Rational }

pub fn format_combined(state: CombinedState) -> Text {
  "Measuring the z component of each spin gives:\n"
    + format_outcomes(state.expansion, ["m1", "m2"], ket => ["{ket.first}", "{ket.second}"])
}

pub fn format_product(state: ProductState) -> Text {
  "Measuring the total spin gives:\n" + format_outcomes(state.expansion, ["J", "J(J+1)"], ket => [
    "{ket.first}",
    "{eigenvalue(ket.first)}",
  ])
}

// Returns J(J+1).
fn eigenvalue(total: Half) -> Rational {
  MathBig.divide(Rational.from_int(total.twice * (total.twice + 2)), Rational.from_int(4))
}

// Each term gets a row, which starts with the cells that `describe` gives for its ket.
fn format_outcomes(sum: Expansion, headings: List<Text>, describe: fn(Ket) -> List<Text>) -> Text {
  var rows: List<List<Text>> = [headings + ["probability"]]
  for ket, coefficient in sum.terms {
    probability = coefficient.square()
    rows.push(describe(ket) + ["{probability}", percentage(probability)])
  }

  var text = ""
  for line in unicode.format_table(rows, [:right, :right]).lines() { text.add("  {line}\n") }
  text + "The probabilities add to exactly {sum.sum_of_squares()}."
}

// This is the only number that's ever rounded, so it says when it has been.
fn percentage(probability: Rational) -> Text {
  hundred = Rational.from_int(100)
  percent = MathBig.multiply(probability, hundred)
  relation = if MathBig.multiply(percent, hundred).is_whole() { "=" } else { "≈" }
  "{relation} {MathBig.to_decimal(percent, 2)}%"
}
