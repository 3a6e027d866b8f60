// Why a choice of spins or quantum numbers is refused, and how that's put into words.
import ./half { Half }

pub type Refusal =
  | negative_spin(Half)
  | too_large
  | total_too_high(total: Half, highest: Half)
  | total_too_low(total: Half, lowest: Half)
  | total_out_of_step(total: Half, highest: Half)
  | projection_too_large(role: Role, projection: Half, spin: Half)
  | projection_out_of_step(role: Role, projection: Half, spin: Half)

// Which of a problem's three spins a projection belongs to.
pub table Role | spin_name: Str | projection_name: Str {
  first        | "j1"           | "m1"
  second       | "j2"           | "m2"
  total        | "J"            | "M"
}

pub fn Refusal.reason(self) -> Text {
  match self {
    :negative_spin(spin) => "a spin of {spin} is impossible: a spin can't be negative"
    :too_large => "spins that add to more than {half.max_size.with_commas()} aren't supported"
    :total_too_high(total, highest) =>
      "J = {total} is impossible: it can't exceed j1 + j2 = {highest}"
    :total_too_low(total, lowest) =>
      "J = {total} is impossible: it can't be less than |j1 - j2| = {lowest}"
    :total_out_of_step(total, highest) =>
      "J = {total} is impossible: it must differ from j1 + j2 = {highest} by a whole number"
    :projection_too_large(role, projection, spin) => {
      (j, m) = (role.spin_name, role.projection_name)
      "{m} = {projection} is impossible: |{m}| can't exceed {j} = {spin}"
    }
    :projection_out_of_step(role, projection, spin) => {
      (j, m) = (role.spin_name, role.projection_name)
      "{m} = {projection} is impossible: it must differ from {j} = {spin} by a whole number"
    }
  }
}
