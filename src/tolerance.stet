// How far an amount may stray either way, as a share of what it should be.
import ./fraction { Fraction }
import ./numerals

// At 100%, an ingredient could be left out altogether.
pub type Tolerance = Fraction where it.numerator.compare(it.denominator) < 0

// Reads a percentage such as 5% or 12 1/2%.
pub fn parse(text: Str) -> Tolerance? {
  percent = try numerals.parse(try text.trim().strip_suffix("%"))
  Tolerance.of(percent.times(Fraction(1, 100)))
}

pub fn percent(share: Fraction) -> Text { "{numerals.rounded(share.times(Fraction(100)))}%" }

// Says that ideal × (1 - tolerance) <= actual <= ideal × (1 + tolerance).
pub spec fn is_within(actual: Fraction, ideal: Fraction, tolerance: Tolerance) -> Bool {
  lowest = ideal.top() * actual.bottom() * (tolerance.bottom() - tolerance.top())
  highest = ideal.top() * actual.bottom() * (tolerance.bottom() + tolerance.top())
  lowest <= actual.top() * ideal.bottom() * tolerance.bottom() <= highest
}

pub fn allows(tolerance: Tolerance, actual: Fraction, ideal: Fraction) -> Bool {
  claim result == is_within(actual, ideal, tolerance)

  // No tolerance lets something that's needed go missing.
  claim if result and ideal.top() > 0 { actual.top() > 0 }

  // The gap and the ideal are put over the same denominator, which then cancels.
  gap = actual.distance(ideal).numerator
  whole = ideal.numerator.mul(actual.denominator)
  gap.mul(tolerance.denominator).compare(whole.mul(tolerance.numerator)) <= 0
}
