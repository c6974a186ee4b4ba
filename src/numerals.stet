// Reads and writes numbers as a cook writes them.
import big { Nat }
import system
import unicode
import ./fraction { Fraction, Positive }
import ./reading { says_decimal, says_number, says_rounded, whole_in }

const glyphs: List<(Text, Text)> = [
  ("½", "1/2"),
  ("⅓", "1/3"),
  ("⅔", "2/3"),
  ("¼", "1/4"),
  ("¾", "3/4"),
  ("⅛", "1/8"),
  ("⅜", "3/8"),
  ("⅝", "5/8"),
  ("⅞", "7/8"),
]

// Reads a number such as 2, 1.5, 3/4, 1 1/2 or 1½.
pub fn parse(text: Str) -> Fraction? {
  var spelled = copy text
  for (glyph, digits) in glyphs { spelled = spelled.replace(glyph, " {digits} ") }

  match spelled.words().list() {
    [word] => if word.has('/') { parse_slashed(word) } else { parse_decimal(word) }
    [whole, rest] => {
      part = try parse_slashed(rest)
      if not part.is_below(Fraction(1)) { return none }
      Fraction.whole(try parse_digits(whole)).plus(part)
    }
    else => none
  }
}

pub fn parse_positive(text: Str) -> Positive? { Positive.of(try parse(text)) }

// Says whether the text is a fraction such as 11/2, which may be 1 1/2 without its space.
pub fn may_lack_space(text: Str) -> Bool {
  word = text.trim()
  parse_slashed(word) is some(number) and Fraction(1).is_below(number) and word.cut('/').0.size >= 2
}

// Says whether the text is a decimal such as 1.500, which may be 1500 with a thousands point.
pub fn may_be_thousands(text: Str) -> Bool {
  word = text.trim()
  (whole, some(places)) = word.cut('.') else return false
  parse_decimal(word) is not none
    and 1 <= whole.size <= 3
    and not whole.starts_with("0")
    and places.size == 3
}

// Says whether the character is a digit of any script, or a fraction such as ½.
pub fn is_numeral(c: Char) -> Bool { is_digit(c) or is_glyph(c) }

// These two know more than `parse` does, since a cook also reads ⅕ and ２ as amounts.
pub fn is_glyph(c: Char) -> Bool { c is '¼'..='¾' | '⅐'..='⅞' }

pub fn is_digit(c: Char) -> Bool {
  unicode.category(c) is :decimal_number | :other_number and not is_glyph(c)
}

// A number whose decimal places come to an end, since its denominator is a power of ten.
pub type Terminating = Fraction where "{it.denominator}".trim_chars("0") == "1"

// Reads a number such as 2 or 1.5, but not 3/4.
pub fn parse_terminating(text: Str) -> Terminating? {
  Terminating.of(try parse_decimal(text.trim()))
}

fn parse_digits(text: Str) -> Nat? { Nat.parse_decimal(text, system.no_limit) }

fn parse_slashed(word: Str) -> Fraction? {
  (above, below) = word.cut('/')
  denominator = try parse_digits(try below)
  if denominator.is_zero() { return none }
  Fraction { numerator: try parse_digits(above), denominator }
}

fn parse_decimal(word: Str) -> Fraction? {
  (whole, some(places)) = word.cut('.') else return Fraction.whole(try parse_digits(word))
  if places.is_empty() { return none }
  Fraction {
    numerator: try parse_digits("{whole}{places}"),
    denominator: Nat.from_u64(10).pow(places.size),
  }
}

// Writes a number exactly, as in 2, 3/4 or 1 1/2.
pub fn mixed(number: Fraction) -> Text {
  claim says_number(result, number)

  // A whole number is never written with a fraction, as 6/3 or 2 0/3 would be.
  claim if number.bottom() == 1 { whole_in(result) == some(number.top()) }

  (whole, part) = number.in_lowest_terms().split()
  proof reading.digits_read_back(whole.value(), part.top(), part.bottom())
  if part.is_zero() { return "{whole}" }
  slashed = "{part.numerator}/{part.denominator}"
  if whole.is_zero() { slashed } else { "{whole} {slashed}" }
}

// Writes a number exactly, with no trailing zeros, as in 200 or 26.5.
pub fn exact_decimal(number: Terminating) -> Text {
  claim says_decimal(result, number)

  (whole, part) = number.split()
  var places = "", left = part
  while not left.is_zero() {
    // This is long division, so the places so far and what's left always come to the number.
    invariant left.top() < left.bottom() == number.bottom()
    invariant reading.with_places(whole.value(), places) is some(read)
      and read.bottom > 0
      and read.top * number.bottom() + left.top() == number.top() * read.bottom

    (digit, rest) = left.times(Fraction(10)).split()
    proof reading.one_more_place(whole.value(), places, digit.value())
    places.add("{digit}")
    left = rest
  }

  proof reading.decimal_reads_back(whole.value(), places)
  if places.is_empty() { "{whole}" } else { "{whole}.{places}" }
}

// Rounds to one decimal place, with a half going up.
pub fn nearest_tenth(number: Fraction) -> Terminating {
  claim result.bottom() == 10 and reading.is_nearest(result.top(), number)

  (tenths, _) = number.times(Fraction(10)).plus(Fraction(1, 2)).split()
  Fraction { numerator: tenths, denominator: Nat.from_u64(10) }
}

// Writes a number to one decimal place, and says so if that isn't exact, as in "about 3.3".
pub fn rounded(number: Fraction) -> Text {
  claim says_rounded(result, number)

  nearest = nearest_tenth(number)
  if nearest.equals(number) { return exact_decimal(nearest) }
  if nearest.is_zero() { "under 0.1" } else { "about {exact_decimal(nearest)}" }
}
