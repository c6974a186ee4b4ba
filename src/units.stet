// The units that a cook writes. Everywhere else, a volume is a number of millilitres, and a
// weight is a number of milligrams.
import big { Nat }
import ./fraction { Fraction }
import ./numerals
import ./reading { says_measure, says_volume, come_to }

pub type Kind = whole | volume | weight

pub table Unit | kind: Kind | size: u64 | is_cup_or_spoon: Bool | plural: Str | long_name: Str {
  cup          | :volume    | 240       | true                  | "cups"      | "cup"
  tbsp         | :volume    | 15        | true                  | "tbsp"      | "tablespoon"
  tsp          | :volume    | 5         | true                  | "tsp"       | "teaspoon"
  ml           | :volume    | 1         | false                 | "ml"        | "millilitre"
  l            | :volume    | 1000      | false                 | "l"         | "litre"
  g            | :weight    | 1000      | false                 | "g"         | "gram"
  kg           | :weight    | 1_000_000 | false                 | "kg"        | "kilogram"
  oz           | :weight    | 28_350    | false                 | "oz"        | "ounce"
  lb           | :weight    | 453_600   | false                 | "lb"        | "pound"
}

pub type VolumeUnit = Unit where it.kind is :volume

// Reads a unit's name in either case, with or without a plural's s or an abbreviation's period.
pub fn Unit.parse(word: Str) -> Unit? {
  lower = word.lower_ascii().replace("liter", "litre")
  singular = lower.trim_suffix(".").trim_suffix("s")
  for unit in Unit.all {
    if singular == unit.name or singular == unit.long_name { return unit }
  }

  none
}

// Splits "1 1/2 cups" or "250ml" before its unit. A cup or a spoon can't touch its number.
pub fn split_unit(text: Str) -> (Str, Unit)? {
  at = try text.bytes.find_where(byte => byte.is_letter())
  number = text[..at]
  unit = try Unit.parse(text[at..])
  if unit.is_cup_or_spoon and not number.is_empty() and not number.ends_with(" ") { return none }
  (number, unit)
}

pub fn Unit.amount(self, count: Fraction) -> Fraction { count.times(Fraction(@size)) }

// Writes a number of this unit, as in "1 1/2 cups".
pub fn Unit.describe(self, count: Fraction) -> Text {
  claim if @kind is :volume { says_measure(result, count, @size) }

  name = if Fraction(1).is_below(count) { @plural } else { @name }
  proof if @kind is :volume { reading.measure_reads_back(numerals.mixed(count), name) }
  "{numerals.mixed(count)} {name}"
}

// Writes an amount exactly in this one unit.
pub fn Unit.describe_amount(self, amount: Fraction) -> Text {
  claim if @kind is :volume { says_volume(result, amount) }

  count = amount.over(Fraction(@size))
  proof if @kind is :volume {
    reading.one_more_term([], 0, @describe(count), count, @size)
    reading.terms_read_back([@describe(count)], " + ")
  }

  @describe(count)
}

// Writes a volume exactly. It's in cups if it's a whole number of quarters or thirds of one, and is
// otherwise broken down, as in "1 cup + 2 tbsp + 1/2 tsp".
pub fn describe_volume(volume: Fraction) -> Text {
  claim says_volume(result, volume)

  cups = volume.over(Unit.cup.amount(Fraction(1)))
  if is_whole(cups.times(Fraction(4))) or is_whole(cups.times(Fraction(3))) {
    return Unit.cup.describe_amount(volume)
  }

  var parts = List<Text>(), left = volume
  spec var written = 0
  for unit in [Unit.cup, Unit.tbsp] {
    invariant every part in parts { reading.is_term(part) }
    invariant come_to(parts, written, 1)
    invariant written * left.bottom() + left.top() == volume.top()
      and left.bottom() == volume.bottom()

    (count, rest) = unit.fill(left)
    if not count.is_zero() {
      part = unit.describe(Fraction.whole(count))
      proof reading.one_more_term(parts, written, part, Fraction.whole(count), unit.size)
      parts.push(part)
    }

    left = rest
    spec written += count.value() * unit.size
  }

  if not left.is_zero() {
    teaspoons = left.over(Fraction(Unit.tsp.size))
    part = Unit.tsp.describe(teaspoons)
    proof reading.one_more_term(parts, written, part, teaspoons, 5)
    parts.push(part)
  }

  prove come_to(parts, volume.top(), volume.bottom())
  proof reading.terms_read_back(parts, " + ")
  parts.join(" + ")
}

// Returns how many times the volume fills this unit, and the volume that's left over.
fn Unit.fill(self, volume: Fraction) -> (Nat, Fraction) {
  claim result.0.value() * @size * volume.bottom() + result.1.top() == volume.top()
  claim result.1.bottom() == volume.bottom()

  (count, part) = volume.over(Fraction(@size)).split()
  (count, Fraction { numerator: part.numerator, denominator: volume.denominator })
}

fn is_whole(number: Fraction) -> Bool { number.split().1.is_zero() }
