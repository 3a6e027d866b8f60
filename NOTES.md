# Notes

## Open questions
- **Which sign convention does the course use?** SPEC.md names none, so this uses Condon and
  Shortley's, as most tables do. Another would only change a state's overall sign, and so no grade.
- **How is the top of each ladder found?** Lowering never changes J, so it can't reach |J, M=J⟩.
  That state is solved from J₊|J, J⟩ = 0. Some books use orthogonality to every higher J, which
  gives the same state by a longer road.

## Rules that must always hold
1. The squared coefficients of every derived state add to exactly one.
2. Every derived coefficient is the true Clebsch-Gordan coefficient, with nothing rounded.
3. The right answer is accepted, and so is the one with every sign reversed. Nothing else is.
4. An answer with only some signs reversed is rejected, and is told that its relative signs are wrong.
5. A rejected answer is always told why, and is never blamed for a mistake that it didn't make.
6. An impossible combination of spins is refused with a true reason. A possible one isn't refused.
