// The selection rules, which say what two spins can add up to, and which projections a spin has.
import ./half { Half }
import ./refusal { Refusal, Role }

// The two spins that are being added, j1 and j2.
pub type Spins { pub readonly first: Half, pub readonly second: Half }
  claim @first.twice >= 0 and @second.twice >= 0
  claim @first.twice + @second.twice <= 2 * half.max_size

pub fn Spins.new(first: Half, second: Half) -> Spins {
  claim succeeds == (first.twice >= 0 and 0 <= second.twice <= 2_000_000_000 - first.twice)
  claim if succeeds { result.first == first and result.second == second }

  // The reason that's given is true, and is about the spins.
  claim if fails Refusal(refusal) {
    match refusal {
      :negative_spin(spin) => spin.twice < 0 and (spin == first or spin == second)
      :too_large => first.twice + second.twice > 2_000_000_000
      else => false
    }
  }

  if first.twice < 0 { fail Refusal.negative_spin(first) }
  if second.twice < 0 { fail Refusal.negative_spin(second) }
  if first.twice + second.twice > 2 * half.max_size { fail Refusal.too_large }
  Spins { first, second }
}

pub fn Spins.highest_total(self) -> Half { Half { twice: @first.twice + @second.twice } }
pub fn Spins.lowest_total(self) -> Half { Half { twice: (@first.twice - @second.twice).abs() } }

pub Spins is Shown {
  fn text(self) -> Text { "j1 = {@first} and j2 = {@second}" }
}

// Whether `number` is one of highest, highest - 1, …, lowest. All three are doubled.
pub spec fn is_in_series(number: Int, lowest: Int, highest: Int) -> Bool {
  lowest <= number <= highest and (highest - number) % 2 == 0
}

pub spec fn is_projection_of(spin: Half, projection: Half) -> Bool {
  is_in_series(projection.twice, -spin.twice, spin.twice)
}

// Three spins couple if they make a triangle whose perimeter is whole.
pub spec fn can_add_to(spins: Spins, total: Half) -> Bool {
  (a, b, c) = (spins.first.twice, spins.second.twice, total.twice)
  a <= b + c and b <= a + c and c <= a + b and (a + b + c) % 2 == 0
}

// Returns why the spins can't add to `total`, or none if they can.
pub fn total_refusal(spins: Spins, total: Half) -> Refusal? {
  claim (result is none) == can_add_to(spins, total)

  (lowest, highest) = (spins.lowest_total(), spins.highest_total())
  if total.twice > highest.twice { return :total_too_high(total, highest) }
  if total.twice < lowest.twice { return :total_too_low(total, lowest) }
  if total.is_whole() != highest.is_whole() { return :total_out_of_step(total, highest) }
  none
}

// Returns why the spin can't have that projection, or none if it can.
pub fn projection_refusal(role: Role, spin: Half, projection: Half) -> Refusal? {
  claim (result is none) == is_projection_of(spin, projection)

  if projection.twice.abs() > spin.twice { return :projection_too_large(role, projection, spin) }
  if projection.is_whole() != spin.is_whole() {
    return :projection_out_of_step(role, projection, spin)
  }

  none
}
