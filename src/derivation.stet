// Writes out a worked solution: the ladder's steps, or how a product state is read off.
import ./combined_state { CombinedState }
import ./label { CombinedLabel }
import ./ladder { Lowering, Step, Top }
import ./product_state { ProductState }
import ./root { Root }

pub fn introduce_ladder(label: CombinedLabel) -> Text {
  """
    Deriving {label} for {label.spins}, in terms of |m1,m2⟩.
    J± = J1± + J2±, and each acts by J± |j,m⟩ = √(j(j+1) - m(m±1)) |j,m±1⟩.
    """
}

pub fn format_ladder_step(number: Int, step: Step) -> Text {
  (goal, lines) = match step.working {
    :top(top) => ("find the top of the ladder", top_lines(top, step.state))
    :lowering(lowering) =>
      ("lower to M = {step.state.label.projection}", lowering_lines(lowering, step.state))
  }

  "Step {number}: {goal}\n  " + lines.join("\n  ")
}

fn top_lines(top: Top, state: CombinedState) -> List<Text> {
  if top.balances.is_empty() {
    return ["Only one product state has m1 + m2 = {state.label.projection}:", "  {state.format()}"]
  }

  var unknowns = List<Text>()
  for index, ket in top.unscaled.terms.keys() { unknowns.push("c{index + 1} {ket}") }

  var lines: List<Text> = [
    "Write {state.label} as {unknowns.join(" + ")}.",
    "By convention c1 is positive, so start from c1 = 1.",
    "The state can't be raised, so each ket that J+ makes has to cancel:",
  ]

  for index, balance in top.balances {
    (known, next) = ("c{index + 1}", "c{index + 2}")
    sum = "{balance.known_factor.format_times(known)} + {balance.next_factor.format_times(next)}"
    lines.push("  {balance.ket}: {sum} = 0, so {next} = {balance.next_coefficient.format()}")
  }

  lines + [
    "The squares add to {top.norm.square()}, so divide by {top.norm.format()}:",
    "  {state.format()}",
  ]
}

fn lowering_lines(lowering: Lowering, state: CombinedState) -> List<Text> {
  lowered = lowering.factor.format_times("{state.label}")
  var lines: List<Text> = [
    "Apply J- to the combined state, and to each of its kets:",
    "  J- {lowering.above} = {lowered}",
  ]

  for (ket, image) in lowering.images { lines.push("  J- {ket} = {image.format()}") }

  lines.push("Multiply by those kets' coefficients, and collect like terms:")
  lines.push("  {lowered} = {lowering.collected.format()}")
  if lowering.factor == Root.one() { return lines }

  lines + ["Divide by {lowering.factor.format()}:", "  {state.format()}"]
}

pub fn format_product(product: ProductState) -> Text {
  label = product.label
  var text = "The combined states of {label.spins} with M = {label.projection()}:\n"
  for state in product.combined_states { text.add("  {state.format()}\n") }
  text + "Take the coefficient of {label.ket()} in each:\n  {product.format()}"
}
