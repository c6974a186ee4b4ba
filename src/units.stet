// Cups and spoons. Everywhere else, a volume is a number of teaspoons.
import ./fraction { Fraction }
import ./numerals

pub table Unit | teaspoons: u64 | plural: Str | long_name: Str {
  cup          | 48             | "cups"      | "cup"
  tbsp         | 3              | "tbsp"      | "tablespoon"
  tsp          | 1              | "tsp"       | "teaspoon"
}

// Reads a unit's name in either case, with or without a plural's s or an abbreviation's period.
pub fn Unit.parse(word: Str) -> Unit? {
  lower = word.lower_ascii()
  singular = lower.trim_suffix(".").trim_suffix("s")
  for unit in Unit.all {
    if singular == unit.name or singular == unit.long_name { return unit }
  }

  none
}

pub fn Unit.volume(self, count: Fraction) -> Fraction { count.times(Fraction(@teaspoons)) }

// Writes a number of this unit, as in "1 1/2 cups".
pub fn Unit.describe(self, count: Fraction) -> Text {
  name = if Fraction(1).is_below(count) { @plural } else { @name }
  "{numerals.mixed(count)} {name}"
}

// Writes a volume exactly. It's in cups if it's a whole number of quarters or thirds of one, and is
// otherwise broken down, as in "1 cup + 2 tbsp + 1/2 tsp".
pub fn describe_volume(volume: Fraction) -> Text {
  cups = volume.over(Unit.cup.volume(Fraction(1)))
  if is_whole(cups.times(Fraction(4))) or is_whole(cups.times(Fraction(3))) {
    return Unit.cup.describe(cups)
  }

  var parts = List<Text>(), left = volume
  for unit in [Unit.cup, Unit.tbsp] {
    (count, part) = left.over(unit.volume(Fraction(1))).split()
    if not count.is_zero() { parts.push(unit.describe(Fraction.whole(count))) }
    left = unit.volume(part)
  }

  if not left.is_zero() { parts.push(Unit.tsp.describe(left)) }
  parts.join(" + ")
}

fn is_whole(number: Fraction) -> Bool { number.split().1.is_zero() }
