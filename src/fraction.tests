expect Fraction(1, 3).plus(Fraction(1, 6)).equals(Fraction(1, 2))
expect Fraction(1, 3).distance(Fraction(1, 2)).equals(Fraction(1, 6))
expect Fraction(2, 3).times(Fraction(3, 4)).equals(Fraction(1, 2))
expect Fraction(2, 3).over(Fraction(4, 3)).equals(Fraction(1, 2))
expect Fraction(1, 3).is_below(Fraction(1, 2)) and not Fraction(2, 4).is_below(Fraction(1, 2))
expect Fraction(7, 3).split() == (Nat.from_u64(2), Fraction(1, 3))
expect Fraction(6, 8).in_lowest_terms() == Fraction(3, 4)
expect Fraction(0, 8).in_lowest_terms() == Fraction(0)

test "lowest terms keep the value" (fraction: Fraction) {
  expect fraction.in_lowest_terms().equals(fraction)
}

test "lowest terms have no common factor left" (fraction: Fraction, factor: Positive) {
  lowest = fraction.times(factor).over(factor).in_lowest_terms()
  expect lowest.numerator.gcd(lowest.denominator) == Nat.from_u64(1)
}
