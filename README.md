# spins

Adds two quantum spins exactly, and checks students' Clebsch-Gordan expansions.
