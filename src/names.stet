// What an ingredient may be called. A name is printed as it was written, whatever the batch's size,
// so it can't hold a number that might be an amount.
import unicode
import ./fraction { Fraction }
import ./numerals

pub type Name = Text where not has_amount(it)

// Any number counts as an amount, unless it's written as in "2% milk", "14-oz can" or "V8 juice".
fn has_amount(text: Str) -> Bool {
  var rest = text
  loop {
    (before, from_number) = unicode.split_prefix_where(rest, c => not is_numeral(c))
    if from_number.is_empty() { return false }

    rest = skip_number(from_number)
    if not (rest.starts_with("%") or starts_with_size(rest) or ends_with_letter(before)) {
      return true
    }
  }
}

fn starts_with_size(text: Str) -> Bool {
  text.chars.first() is some('-' | '\u{2010}' | '\u{2011}')
    and text.chars.get(1) is some(c)
    and unicode.is_letter(c)
}

fn ends_with_letter(text: Str) -> Bool { text.chars.last() is some(c) and unicode.is_letter(c) }

// Returns what follows the number that `text` starts with, such as 2, 1.5, 3/4, 1 1/2 or 1½.
fn skip_number(text: Str) -> Str {
  if split_fraction(text) is some((_, after)) { return after }

  rest = skip_digits(text) else panic("the text starts with a number")
  if rest.strip_prefix(".") is some(places) { return skip_digits(places) else rest }

  // Only a fraction below 1 belongs to the digits before it, so "2 80/20-blend" has two numbers.
  (part, after) = split_fraction(rest.trim_prefix(" ")) else return rest
  if numerals.parse(part) is some(value) and not value.is_below(Fraction(1)) { rest } else { after }
}

// Splits off a fraction such as 3/4 or ¾, if `text` starts with one.
fn split_fraction(text: Str) -> (Str, Str)? {
  first = try text.chars.first()
  if is_glyph(first) {
    return (text[..first.utf8_size()], text[first.utf8_size()..])
  }

  from_slash = try skip_digits(text)
  after =
    try skip_digits(try (from_slash.strip_prefix("/") else from_slash.strip_prefix("\u{2044}")))
  (text[..text.size - after.size], after)
}

fn skip_digits(text: Str) -> Str? {
  (digits, rest) = unicode.split_prefix_where(text, c => is_digit(c))
  if digits.is_empty() { none } else { rest }
}

// Says whether the character is a digit of any script, or a fraction such as ½.
pub fn is_numeral(c: Char) -> Bool { is_digit(c) or is_glyph(c) }

// These two know more than numerals.parse does, since a cook also reads ⅕ and ２ as amounts.
fn is_glyph(c: Char) -> Bool { c is '¼'..='¾' | '⅐'..='⅞' }

fn is_digit(c: Char) -> Bool {
  unicode.category(c) is :decimal_number | :other_number and not is_glyph(c)
}
