// Exact fractions of any size, from zero up. Their claims are cross-multiplied, so that they only
// speak of whole numbers.
import big { Nat }

// It needn't be in its lowest terms, so compare two with `equals`, and not with `==`.
pub data Fraction { numerator: Nat, denominator: Nat } where not denominator.is_zero()

// A fraction that's more than zero.
pub type Positive = Fraction where not it.numerator.is_zero()

pub spec fn Fraction.top(self) -> Int { @numerator.value() }

pub spec fn Fraction.bottom(self) -> Int { @denominator.value() }

// Claims compare fractions by these three, and code by `is_below` and `equals`.
pub spec fn is_less(a: Fraction, b: Fraction) -> Bool {
  a.top() * b.bottom() < b.top() * a.bottom()
}

pub spec fn is_at_most(a: Fraction, b: Fraction) -> Bool {
  a.top() * b.bottom() <= b.top() * a.bottom()
}

pub spec fn differ(a: Fraction, b: Fraction) -> Bool {
  a.top() * b.bottom() != b.top() * a.bottom()
}

pub fn Fraction.new(numerator: u64, denominator: u64 = 1) -> Fraction {
  require denominator > 0
  claim result.top() == numerator and result.bottom() == denominator

  Fraction { numerator: Nat.from_u64(numerator), denominator: Nat.from_u64(denominator) }
}

pub fn Fraction.whole(count: Nat) -> Fraction {
  claim result.top() == count.value() and result.bottom() == 1

  Fraction { numerator: count, denominator: Nat.from_u64(1) }
}

pub fn Fraction.is_zero(self) -> Bool { @numerator.is_zero() }

pub fn Fraction.is_below(self, other: Fraction) -> Bool {
  claim result == (@top() * other.bottom() < other.top() * @bottom())

  @numerator.mul(other.denominator).compare(other.numerator.mul(@denominator)) < 0
}

pub fn Fraction.equals(self, other: Fraction) -> Bool {
  claim result == (@top() * other.bottom() == other.top() * @bottom())

  @numerator.mul(other.denominator).compare(other.numerator.mul(@denominator)) == 0
}

pub fn Fraction.plus(self, other: Fraction) -> Fraction {
  claim result.top() == @top() * other.bottom() + other.top() * @bottom()
  claim result.bottom() == @bottom() * other.bottom()

  Fraction {
    numerator: @numerator.mul(other.denominator).add(other.numerator.mul(@denominator)),
    denominator: @denominator.mul(other.denominator),
  }
}

// Returns the larger of the two minus the smaller.
pub fn Fraction.distance(self, other: Fraction) -> Fraction {
  claim result.top() == (@top() * other.bottom() - other.top() * @bottom()).abs()
  claim result.bottom() == @bottom() * other.bottom()

  left = @numerator.mul(other.denominator)
  right = other.numerator.mul(@denominator)
  numerator = left.checked_sub(right) else right.checked_sub(left) else panic("one is no larger")
  Fraction { numerator, denominator: @denominator.mul(other.denominator) }
}

pub fn Fraction.times(self, other: Fraction) -> Fraction {
  claim result.top() == @top() * other.top() and result.bottom() == @bottom() * other.bottom()

  Fraction {
    numerator: @numerator.mul(other.numerator),
    denominator: @denominator.mul(other.denominator),
  }
}

pub fn Fraction.over(self, divisor: Positive) -> Fraction {
  claim result.top() == @top() * divisor.bottom() and result.bottom() == @bottom() * divisor.top()

  Fraction {
    numerator: @numerator.mul(divisor.denominator),
    denominator: @denominator.mul(divisor.numerator),
  }
}

// Returns the whole part, and the fraction that's left over.
pub fn Fraction.split(self) -> (Nat, Fraction) {
  claim result.0.value() * @bottom() + result.1.top() == @top()
  claim result.1.top() < result.1.bottom() == @bottom()

  division = @numerator.div_rem(@denominator) else panic("a denominator isn't zero")
  (division.quotient, Fraction { numerator: division.remainder, denominator: @denominator })
}

pub fn Fraction.in_lowest_terms(self) -> Fraction {
  claim result.top() * @bottom() == @top() * result.bottom()

  common = greatest_common_divisor(@numerator, @denominator)
  Fraction {
    numerator: divide_exactly(@numerator, common),
    denominator: divide_exactly(@denominator, common),
  }
}

// Returns the smallest and the largest.
pub fn extremes(numbers: [Fraction]) -> (Fraction, Fraction)? {
  claim (result is none) == numbers.is_empty()
  claim if result is some((least, most)) {
    numbers.has(least)
      and numbers.has(most)
      and every number in numbers { is_at_most(least, number) and is_at_most(number, most) }
  }

  var least = try numbers.first(), most = least
  for number in numbers {
    if number.is_below(least) { least = number }
    if most.is_below(number) { most = number }
  }

  (least, most)
}

// `Nat.gcd` isn't proved, and a wrong divisor here would change a printed amount.
fn greatest_common_divisor(a: Nat, b: Nat) -> Nat {
  claim result.value() == euclid(a.value(), b.value())

  var larger = a, smaller = b
  while larger.div_rem(smaller) is some(division) {
    invariant euclid(larger.value(), smaller.value()) == euclid(a.value(), b.value())

    larger = replace(edit smaller, division.remainder)
  }

  larger
}

spec fn euclid(a: Int, b: Int) -> Int {
  require a >= 0, b >= 0
  decreases b
  claim if a > 0 or b > 0 { result > 0 and a % result == 0 and b % result == 0 }

  if b == 0 { a } else { euclid(b, a % b) }
}

fn divide_exactly(number: Nat, divisor: Nat) -> Nat {
  proved require divisor.value() > 0 and number.value() % divisor.value() == 0
  claim result.value() * divisor.value() == number.value()

  division = number.div_rem(divisor) else panic("a common divisor isn't zero")
  division.quotient
}
