// How far an amount may stray either way, as a share of what it should be.
import big { Nat }
import ./fraction { Fraction }
import ./numerals

// At 100%, an ingredient could be left out altogether.
pub type Tolerance = Fraction where it.numerator.compare(it.denominator) < 0

// Reads a percentage such as 5% or 12 1/2%.
pub fn parse(text: Str) -> Tolerance? {
  percent = try numerals.parse(try text.trim().strip_suffix("%"))
  Tolerance.of(percent.times(Fraction(1, 100)))
}

pub fn percent(share: Fraction) -> Text { "{numerals.rounded(share.times(Fraction(100)))}%" }

// Says that ideal × (1 - tolerance) <= actual <= ideal × (1 + tolerance).
pub spec fn is_within(actual: Fraction, ideal: Fraction, tolerance: Tolerance) -> Bool {
  lowest = ideal.top() * actual.bottom() * (tolerance.bottom() - tolerance.top())
  highest = ideal.top() * actual.bottom() * (tolerance.bottom() + tolerance.top())
  lowest <= actual.top() * ideal.bottom() * tolerance.bottom() <= highest
}

pub fn allows(tolerance: Tolerance, actual: Fraction, ideal: Fraction) -> Bool {
  claim result == is_within(actual, ideal, tolerance)

  // No tolerance lets something that's needed go missing.
  claim if result and ideal.top() > 0 { actual.top() > 0 }

  // The gap and the ideal are put over the same denominator, which then cancels.
  gap = actual.distance(ideal).numerator
  whole = ideal.numerator.mul(actual.denominator)
  gap.mul(tolerance.denominator).compare(whole.mul(tolerance.numerator)) <= 0
}

// Says that no whole number is within the tolerance of top / bottom.
pub spec fn no_whole_number_within(top: Int, bottom: Int, tolerance: Tolerance) -> Bool {
  opaque
  every count: Nat { not is_whole_within(count.value(), top, bottom, tolerance) }
}

spec fn is_whole_within(count: Int, top: Int, bottom: Int, tolerance: Tolerance) -> Bool {
  (count * bottom - top).abs() * tolerance.bottom() <= top * tolerance.top()
}

pub fn allows_a_whole_number(tolerance: Tolerance, ideal: Fraction) -> Bool {
  claim result == not no_whole_number_within(ideal.top(), ideal.bottom(), tolerance)

  below = ideal.split().0
  above = below.add(Nat.from_u64(1))
  proof neighbors_decide(below, above, ideal.top(), ideal.bottom(), tolerance)
  allows_whole(tolerance, below, ideal) or allows_whole(tolerance, above, ideal)
}

fn allows_whole(tolerance: Tolerance, count: Nat, ideal: Fraction) -> Bool {
  claim result == is_whole_within(count.value(), ideal.top(), ideal.bottom(), tolerance)

  allows(tolerance, Fraction.whole(count), ideal)
}

// If any whole number is within range, so is one of the two on each side of the ideal.
proof fn neighbors_decide(below: Nat, above: Nat, top: Int, bottom: Int, tolerance: Tolerance) {
  require bottom > 0, above.value() == below.value() + 1
  require below.value() * bottom <= top <= above.value() * bottom
  claim no_whole_number_within(top, bottom, tolerance)
    == not (is_whole_within(below.value(), top, bottom, tolerance)
      or is_whole_within(above.value(), top, bottom, tolerance))

  prove every count: Nat {
    if is_whole_within(count.value(), top, bottom, tolerance) {
      is_whole_within(below.value(), top, bottom, tolerance)
        or is_whole_within(above.value(), top, bottom, tolerance)
    }
  }
}
