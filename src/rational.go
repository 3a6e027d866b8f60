// The Go side of rational.stet. stet adds its types and a main function to this package.
package main

import "math/big"

func toRat(a Rational) *big.Rat {
	return new(big.Rat).SetFrac(a.Numerator, a.Denominator)
}

func fromRat(a *big.Rat) Rational {
	return Rational{Numerator: a.Num(), Denominator: a.Denom()}
}

func Add(a Rational, b Rational) Rational {
	return fromRat(new(big.Rat).Add(toRat(a), toRat(b)))
}

func Multiply(a Rational, b Rational) Rational {
	return fromRat(new(big.Rat).Mul(toRat(a), toRat(b)))
}

func Divide(a Rational, b Rational) Rational {
	return fromRat(new(big.Rat).Quo(toRat(a), toRat(b)))
}

// A fraction in lowest terms is a square only if its numerator and its denominator both are.
func ExactSqrt(a Rational) *Rational {
	numerator, denominator := wholeSqrt(a.Numerator), wholeSqrt(a.Denominator)
	if numerator == nil || denominator == nil {
		return nil
	}
	return &Rational{Numerator: numerator, Denominator: denominator}
}

// Returns nil unless n is a perfect square.
func wholeSqrt(n *big.Int) *big.Int {
	if n.Sign() < 0 {
		return nil
	}
	root := new(big.Int).Sqrt(n)
	if new(big.Int).Mul(root, root).Cmp(n) != 0 {
		return nil
	}
	return root
}

func CommonDenominator(fractions []Rational) *big.Int {
	common := big.NewInt(1)
	for _, fraction := range fractions {
		shared := new(big.Int).GCD(nil, nil, common, fraction.Denominator)
		common.Mul(common, new(big.Int).Quo(fraction.Denominator, shared))
	}
	return common
}

func ToDecimal(a Rational, places uint8) string {
	return toRat(a).FloatString(int(places))
}
